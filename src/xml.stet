// An XML document, as the checks see it. `parse`, in xml/reader.stet, makes one from a file.
part xml/reader

import ./encoding
import ./findings { Findings, Position }
import ./xml/cursor { Cursor, Malformed }
import ./xml/declaration
import ./xml/doctype
import ./xml/syntax { is_comment, white_space }

pub data Attribute { value: Text, at: Position }

pub data Element {
  namespace: Frozen<Text>,
  name: Text,  // without its prefix
  tag: Text,   // as it's written
  at: Position,
  attributes: Map<Text, Attribute>,
  text: Text = "",  // the text that's directly inside it
  children: List<Size> = [],
}

// The elements are in the order of their start tags, so the root is first. A child is an index.
pub type Document { pub readonly elements: List<Element> }
  claim not @elements.is_empty() and has_every_child(@elements)

spec fn has_every_child(elements: [Element]) -> Bool {
  every element in elements {
    every child in element.children { child < elements.size }
  }
}

pub fn Element.is_named(self, namespace: Str, name: Str) -> Bool {
  @name == name and @namespace[..] == namespace
}

pub fn Element.is_one_of(self, namespace: Str, names: [Text]) -> Bool {
  names.any(name => @is_named(namespace, name))
}

// Trims the value, as the types of all the attributes that EPUB defines require.
pub fn Element.attribute(self, name: Str) -> Attribute? {
  claim (result is not none) == @attributes.has(name)
  claim if result is some(found) {
    found.value == @attributes[name].value.trim() and found.at == @attributes[name].at
  }

  found = try @attributes.get(name)
  Attribute { value: found.value.trim(), at: found.at }
}

pub fn Document.children_named(self, parent: Size, namespace: Str, name: Str) -> List<Size> {
  proved require parent < @elements.size
  claim never panics
  claim every child in result { child < @elements.size }

  @elements[parent].children.filter(child => @elements[child].is_named(namespace, name))
}
