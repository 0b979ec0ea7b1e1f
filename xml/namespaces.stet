// Which namespace each prefix stands for, at one point in a document.

must only panic explicitly

import ./chars
import ./fault { Fault }
import ./tags { Attribute, Name, StartTag }

const xml_uri = "http://www.w3.org/XML/1998/namespace"
const xmlns_uri = "http://www.w3.org/2000/xmlns/"

// Up to this many attributes, comparing each pair is quicker than sorting them.
const few_attributes = 8

// The empty prefix stands for the default namespace, and the empty URI for no namespace.
pub type Scope {
  uris: Map<List<u8>, List<u8>>,
  replaced: List<Replaced>,
  // The declarations in force, from the outermost in.
  pub readonly declared: ProofOnly<List<Declaration>> = proof_only([]),
}
  // A prefix's meaning depends on those alone, and not on any that came and went.
  claim every prefix: List<u8> { @uris.get(prefix) == meaning(prefix, @declared) }
  claim @replaced.size == @declared.size and every level, each in @replaced {
    each.prefix == @declared[level].prefix and each.uri == meaning(each.prefix, @declared[..level])
  }

// The value is as it's written.
pub data Declaration { prefix: List<u8>, value: List<u8> }

// The innermost declaration of a prefix wins.
pub spec fn meaning(prefix: [u8], declared: [Declaration]) -> List<u8>? {
  if declared.last() is some(last) {
    if last.prefix == prefix {
      uri_in(last.value)
    } else {
      meaning(prefix, declared[..declared.size - 1])
    }
  } else if prefix == "xml".bytes {
    xml_uri.bytes
  } else if prefix.is_empty() {
    prefix
  } else {
    none
  }
}

pub spec fn declarations(attributes: [Attribute]) -> [Declaration] {
  last = attributes.last() else return []
  earlier = declarations(attributes[..attributes.size - 1])
  prefix = declared_prefix(last.name) else return earlier
  earlier + [Declaration { prefix, value: last.value }]
}

// What a prefix stood for before a declaration, so that the element's end can put it back.
type Replaced { prefix: List<u8>, uri: List<u8>? }

pub fn Scope.new() -> Scope {
  Scope { uris: Map.of_pairs([([], []), (copy "xml".bytes, copy xml_uri.bytes)]), replaced: [] }
}

// Returns a level to which `restore` can go back.
pub fn Scope.level(self) -> Size {
  claim result == @declared.size

  @replaced.size
}

// Undoes the declarations that were made since `level`.
pub fn Scope.restore(edit self, level: Size) {
  claim @declared == (old @declared)[..min(level, (old @declared).size)]

  while @replaced.size > level {
    invariant @declared.is_prefix_of(old @declared)
      and @declared.size >= min(level, (old @declared).size)
    invariant every prefix: List<u8> { @uris.get(prefix) == meaning(prefix, @declared) }
    invariant @replaced.size == @declared.size and @replaced.is_prefix_of(old @replaced)

    @declared = proof_only(@declared[..@declared.size - 1])
    Replaced { prefix, uri } = @replaced.remove(@replaced.size - 1)
    if uri is some(earlier) { @uris[prefix] = earlier } else { @uris.swap_remove(prefix) }
  }
}

pub fn Scope.uri(self, prefix: [u8]) -> [u8]? {
  claim result == meaning(prefix, @declared)

  (try @uris.get(prefix))[..]
}

// Applies a tag's declarations, and checks its names against them. Some of the declarations may
// be in force even if it fails.
pub fn Scope.enter(edit self, tag: StartTag, attributes: [Attribute]) {
  claim (old @declared).is_prefix_of(@declared)
  claim if succeeds { @declared == old @declared + declarations(attributes) }

  for done, attribute in attributes {
    invariant @declared == old @declared + declarations(attributes[..done])

    if declared_prefix(attribute.name) is some(prefix) { @declare(prefix, attribute) }
  }

  if not tag.name.prefix.is_empty() and not @uris.has(tag.name.prefix) {
    fail Fault { problem: :unbound_prefix, at: tag.start + 1 }
  }

  for attribute in attributes {
    if @attribute_uri(attribute.name) is none {
      fail Fault { problem: :unbound_prefix, at: attribute.at }
    }
  }

  if attributes.size > 1 and @has_duplicate(attributes) {
    fail Fault { problem: :duplicate_attribute, at: tag.start }
  }
}

pub fn declared_prefix(name: Name) -> [u8]? {
  if name.prefix == "xmlns" {
    name.local
  } else if name.whole == "xmlns" {
    name.prefix
  } else {
    none
  }
}

fn Scope.declare(edit self, prefix: [u8], attribute: Attribute) {
  refused = Fault { problem: :bad_declaration, at: attribute.at }
  uri = uri_in(attribute.value) else fail refused
  if not can_declare(prefix, uri) { fail refused }
  @replaced.push(Replaced { prefix, uri: @uris.put(copy prefix, uri) })
  @declared = proof_only(@declared + [Declaration { prefix, value: attribute.value }])
}

fn uri_in(value: [u8]) -> List<u8>? {
  chars.decode_value(value) catch _ { none }
}

fn can_declare(prefix: [u8], uri: [u8]) -> Bool {
  if prefix == "xmlns" or uri == xmlns_uri { return false }
  (prefix == "xml") == (uri == xml_uri) and (prefix.is_empty() or not uri.is_empty())
}

// The default namespace doesn't apply to attributes.
fn Scope.attribute_uri(self, name: Name) -> [u8]? {
  if name.prefix.is_empty() { return "".bytes }
  if name.prefix == "xmlns" { xmlns_uri.bytes } else { @uri(name.prefix) }
}

fn Scope.has_duplicate(self, attributes: [Attribute]) -> Bool {
  if attributes.size <= few_attributes {
    for i, a in attributes {
      if attributes[..i].any(b => @is_same_attribute(a.name, b.name)) { return true }
    }

    return false
  }

  var names = attributes.map(attribute => attribute.name)
  names.sort_by(name => (name.local, @attribute_uri(name) else panic("its prefix was checked")))
  for i in 1..names.size {
    if @is_same_attribute(names[i - 1], names[i]) { return true }
  }

  false
}

fn Scope.is_same_attribute(self, a: Name, b: Name) -> Bool {
  a.local == b.local and @attribute_uri(a) == @attribute_uri(b)
}
