# Notes

## Open questions
- **Does a spine entry pass if its chain reaches a content document, but is faulty elsewhere?** SPEC.md
  only says when an entry can't pass. Here it passes, even if an earlier item's file is missing or the
  chain goes on into a cycle. Those faults are errors of their own, so the book still fails.
- **Does a remote XHTML or SVG document "exist"?** Here it doesn't: nothing is fetched, and EPUB wants
  content documents inside the book.

## Rules that must always hold
1. A spine entry passes exactly when its item, or one along its fallback chain, is declared as XHTML or
   SVG and its file is in the book.
2. Every cycle of fallbacks or refinements is rejected, once, naming its members and nothing else.
3. No book hangs or crashes the checker, however long its chains or damaged its XML.
4. One broken reference never hides an unrelated fault.
5. Every fault says where it is, and a book with an error never exits with 0.
6. The checker changes nothing, and reads nothing outside the book's folder.
