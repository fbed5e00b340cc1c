#!/bin/sh
# Tests the output and exit codes of the built program, $PROGRAM. It runs in an empty folder.
set -eu

# Runs a command, saves what it prints in the files out and err, and checks its exit code.
expect_exit() {
  expected_code=$1
  shift
  code=0
  "$@" > out 2> err || code=$?
  if [ "$code" != "$expected_code" ]; then
    echo "$*: expected exit code $expected_code, but got $code: $(cat err)"
    exit 1
  fi
}

expect_text() {
  grep -qF -- "$2" "$1" || { echo "expected '$2' in $1, but got: $(cat "$1")"; exit 1; }
}

examples=$(dirname "$0")/../examples
example=$examples/tides
expect_exit 1 "$PROGRAM" "$example"
diff "$example.txt" out

# README.md's example of --pending.
expect_exit 0 "$PROGRAM" -q --pending EPUB/cover.jpg --pending EPUB/audio/ "$examples/harbor"
diff - out <<END
EPUB/package.opf:11:22: warning: the file EPUB/cover.jpg is pending
EPUB/package.opf:12:22: warning: the file EPUB/audio/gulls.mp3 is pending
Passed: 0 errors, 2 warnings
END

# With its three mistakes mended, the first example passes.
cp -R "$example" book
sed -e 's/Chapter1/chapter1/' -e 's/#editor/#author/' -e 's/fallback="notes"/fallback="one"/' \
  "$example/EPUB/package.opf" > book/EPUB/package.opf
expect_exit 0 "$PROGRAM" book
expect_text out '4. notes (not linear) -> EPUB/chapter1.xhtml (by fallback)'

# A named pipe would block whoever opened it, and a link could lead anywhere.
mv book/EPUB/chart.svg outside.svg
ln -s ../../outside.svg book/EPUB/chart.svg
rm book/EPUB/chapter1.xhtml
mkfifo book/EPUB/chapter1.xhtml
expect_exit 1 "$PROGRAM" book
expect_text out "EPUB/chart.svg is reached by a symbolic link"
expect_text out "EPUB/chapter1.xhtml isn't a regular file"
expect_text out "Failed: 5 errors"

# Neither is pending.
mv out without_pending
expect_exit 1 "$PROGRAM" --pending EPUB/ book
diff without_pending out

# Nor is a file behind a link that's spelled another way.
mkdir book/r
: > book/r/1.csv
ln -s ../r book/EPUB/Data
sed "s|tides.csv|data/1.csv|" "$example/EPUB/package.opf" > book/EPUB/package.opf
expect_exit 1 "$PROGRAM" --pending EPUB/ book
expect_text out "error: the file EPUB/data/1.csv doesn't exist"

# In an argument, U+10FE80 is how the byte 0x80 is held, but a PATH that has one isn't the other.
odd_name=$(printf '\364\217\272\200')
shown_name=$(printf '\357\277\275')
sed "s/tides.csv/$odd_name/" "$example/EPUB/package.opf" > book/EPUB/package.opf
expect_exit 1 "$PROGRAM" --pending "EPUB/$odd_name" book
expect_text out "warning: the file EPUB/$shown_name is pending"
expect_exit 1 "$PROGRAM" --pending "EPUB/$(printf '\200')" book
expect_text out "error: the file EPUB/$shown_name doesn't exist"

mkdir empty
expect_exit 1 "$PROGRAM" empty
expect_text out "the package document can't be found"

expect_exit 2 "$PROGRAM" missing
expect_text err 'no such file or folder'

expect_exit 0 "$PROGRAM" --help
expect_text out usage
expect_text out '--pending PATH'
