// The syntax of start tags.

must only panic explicitly

import ./chars { spaces }
import ./fault { Fault }
import ./grammar

// A name as it's written, such as `ota:Hotel`. The prefix is empty if there's none.
pub data Name { whole: [u8], prefix: [u8], local: [u8] }

// The value is as it's written, without its quotes.
pub data Attribute { name: Name, value: [u8], at: Size }

pub data StartTag { name: Name, is_empty: Bool, start: Size, end: Size }

// Reads the name that begins at `from`, or returns none if no name does.
pub fn read_name(bytes: [u8], from: Size) -> Name? {
  require from <= bytes.size
  claim if result is some(name) { 0 < name.whole.size <= bytes.size - from }
  claim if result is some(name) {
    name.whole == bytes[from..from + name.whole.size] and grammar.is_name(name.whole)
  }

  claim if result is some(name) {
    grammar.is_local_name(name.local)
      and name.whole
        == if name.prefix.is_empty() { name.local } else { name.prefix + ":".bytes + name.local }
  }

  colon = chars.skip_name(bytes, from)
  if colon == from { return none }

  first = bytes[from..colon]
  end = if bytes.get(colon) == ':' { chars.skip_name(bytes, colon + 1) } else { colon }
  if end <= colon + 1 {
    return Name { whole: first, prefix: first[..0], local: first }
  }

  Name { whole: bytes[from..end], prefix: first, local: bytes[colon + 1..end] }
}

// Reads the tag whose < is at `start`, and replaces `attributes` with the tag's own. The caller
// lends that list so that a tag costs no allocation.
pub fn read_start_tag(take bytes: [u8], start: Size, edit attributes: List<Attribute>) -> StartTag {
  require start < bytes.size
  claim if succeeds { result.start == start and start < result.end <= bytes.size }
  claim if succeeds and bytes[start] == '<' {
    grammar.is_tag(
      bytes[start..result.end],
      result.name.whole,
      if result.is_empty { "/>" } else { ">" },
    )
  }

  name = read_name(bytes, start + 1) else fail Fault { problem: :bad_tag, at: start + 1 }
  attributes.clear()

  var at = start + 1 + name.whole.size
  spec after_name = at
  loop {
    // All that's been read since the name is spaces and whole attributes.
    invariant after_name <= at <= bytes.size and grammar.is_attribute_list(bytes[after_name..at])

    if bytes.get(at) == '>' {
      return StartTag { name, is_empty: false, start, end: at + 1 }
    }

    if bytes[at..].starts_with("/>") {
      return StartTag { name, is_empty: true, start, end: at + 2 }
    }

    next = bytes.skip(at, spaces)
    if next == at { fail Fault { problem: :bad_tag, at } }
    proof grammar.add_spaces(bytes, after_name, at, next - 1)
    proof grammar.add_spaces(bytes, after_name, at, next)
    at = next

    if read_name(bytes, at) is some(attribute) {
      (from, to) = find_value(bytes, at + attribute.whole.size)
      attributes.push(Attribute { name: attribute, value: bytes[from..to], at })
      at = to + 1
    }
  }
}

// Reads a tag that's all of `bytes`.
pub fn read_lone_tag(bytes: [u8]) -> (StartTag, List<Attribute>) {
  require bytes.size > 0
  claim if succeeds { read_name(bytes, 1) == result.0.name }
  claim if succeeds and bytes[0] == '<' and not bytes.ends_with("/>") {
    grammar.is_tag(bytes, result.0.name.whole, ">")
  }

  claim if succeeds and bytes[0] == '<' and result.0.is_empty {
    grammar.is_tag(bytes, result.0.name.whole, "/>")
  }

  var attributes = List<Attribute>()
  tag = read_start_tag(bytes, 0, edit attributes)
  if tag.end < bytes.size { fail Fault { problem: :bad_tag, at: tag.end } }
  (tag, attributes)
}

// Tells whether `bytes` are one well-formed empty tag.
pub fn is_empty_tag(bytes: [u8]) -> Bool {
  require bytes.starts_with("<")
  claim if result {
    read_name(bytes, 1) is some(name) and grammar.is_tag(bytes, name.whole, "/>")
  }

  (tag, _) = read_lone_tag(bytes) catch _ { return false }
  tag.is_empty
}

// Checks the `="…"` after an attribute's name, and returns the range between the quotes.
fn find_value(bytes: [u8], after_name: Size) -> (Size, Size) {
  require after_name <= bytes.size
  claim if succeeds { after_name < result.0 <= result.1 < bytes.size }
  claim if succeeds { grammar.is_equals(bytes[after_name..result.0 - 1]) }
  claim if succeeds { grammar.is_value(bytes[result.0 - 1..result.1 + 1]) }

  equals = bytes.skip(after_name, spaces)
  if bytes.get(equals) != '=' { fail Fault { problem: :bad_tag, at: equals } }

  opening = bytes.skip(equals + 1, spaces)
  if bytes.get(opening) != '"' and bytes.get(opening) != '\'' {
    fail Fault { problem: :bad_tag, at: opening }
  }

  closing = chars.skip_value(bytes, opening + 1, bytes[opening])
  if bytes.get(closing) != bytes[opening] { fail Fault { problem: :bad_tag, at: closing } }
  (opening + 1, closing)
}
