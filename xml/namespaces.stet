// Which namespace each prefix stands for, at one point in a document.

must only panic explicitly

import ./chars
import ./fault { Fault }
import ./tags { Attribute, Name, StartTag }

const xml_uri = "http://www.w3.org/XML/1998/namespace"
const xmlns_uri = "http://www.w3.org/2000/xmlns/"

// Up to this many attributes, comparing each pair is quicker than sorting them.
const few_attributes = 8

// The empty prefix stands for the default namespace, and the empty URI for no namespace.
pub type Scope { uris: Map<List<u8>, List<u8>>, replaced: List<Replaced> }

// What a prefix stood for before a declaration, so that the element's end can put it back.
type Replaced { prefix: List<u8>, uri: List<u8>? }

pub fn Scope.new() -> Scope {
  Scope { uris: Map.of_pairs([([], []), (copy "xml".bytes, copy xml_uri.bytes)]), replaced: [] }
}

// Returns a level to which `restore` can go back.
pub fn Scope.level(self) -> Size { @replaced.size }

// Undoes the declarations that were made since `level`.
pub fn Scope.restore(edit self, level: Size) {
  while @replaced.size > level {
    Replaced { prefix, uri } = @replaced.remove(@replaced.size - 1)
    if uri is some(earlier) { @uris[prefix] = earlier } else { @uris.swap_remove(prefix) }
  }
}

pub fn Scope.uri(self, prefix: [u8]) -> [u8]? { (try @uris.get(prefix))[..] }

// Applies a tag's declarations, and checks its names against them. Some of the declarations may
// be in force even if it fails.
pub fn Scope.enter(edit self, tag: StartTag, attributes: [Attribute]) {
  for attribute in attributes {
    if declared_prefix(attribute.name) is some(prefix) { @declare(prefix, attribute) }
  }

  if not tag.name.prefix.is_empty() and not @uris.has(tag.name.prefix) {
    fail Fault { problem: :unbound_prefix, at: tag.start + 1 }
  }

  for attribute in attributes {
    if @attribute_uri(attribute.name) is none {
      fail Fault { problem: :unbound_prefix, at: attribute.at }
    }
  }

  if attributes.size > 1 and @has_duplicate(attributes) {
    fail Fault { problem: :duplicate_attribute, at: tag.start }
  }
}

fn declared_prefix(name: Name) -> [u8]? {
  if name.prefix == "xmlns" {
    name.local
  } else if name.whole == "xmlns" {
    name.prefix
  } else {
    none
  }
}

fn Scope.declare(edit self, prefix: [u8], attribute: Attribute) {
  uri = chars.decode_value(attribute.value)
  if not can_declare(prefix, uri) { fail Fault { problem: :bad_declaration, at: attribute.at } }
  @replaced.push(Replaced { prefix, uri: @uris.put(copy prefix, uri) })
}

fn can_declare(prefix: [u8], uri: [u8]) -> Bool {
  if prefix == "xmlns" or uri == xmlns_uri { return false }
  (prefix == "xml") == (uri == xml_uri) and (prefix.is_empty() or not uri.is_empty())
}

// The default namespace doesn't apply to attributes.
fn Scope.attribute_uri(self, name: Name) -> [u8]? {
  if name.prefix.is_empty() { return "".bytes }
  if name.prefix == "xmlns" { xmlns_uri.bytes } else { @uri(name.prefix) }
}

fn Scope.has_duplicate(self, attributes: [Attribute]) -> Bool {
  if attributes.size <= few_attributes {
    for i, a in attributes {
      if attributes[..i].any(b => @is_same_attribute(a.name, b.name)) { return true }
    }

    return false
  }

  var names = attributes.map(attribute => attribute.name)
  names.sort_by(name => (name.local, @attribute_uri(name) else panic("its prefix was checked")))
  for i in 1..names.size {
    if @is_same_attribute(names[i - 1], names[i]) { return true }
  }

  false
}

fn Scope.is_same_attribute(self, a: Name, b: Name) -> Bool {
  a.local == b.local and @attribute_uri(a) == @attribute_uri(b)
}
