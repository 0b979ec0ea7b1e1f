// Characters, names and references, as XML 1.0 (fifth edition) defines them. Each function passes
// over runs of ordinary ASCII in bulk, and decodes only what's left.

must only panic explicitly

import ./fault { Fault }
import ./grammar

pub const spaces = ascii_set(" \t\r\n")

const allowed_ascii = ascii_set_where(c => is_allowed(Int(c)))
const plain_text = allowed_ascii.without("<&]")
const plain_value = allowed_ascii.without("<&\"'")
const name_ascii = ascii_set_where(c => is_name_part(Int(c)))
const hex_digits = ascii_set("0123456789abcdefABCDEF")

fn is_allowed(code: Int) -> Bool {
  code is 0x9 | 0xA | 0xD | 0x20..=0xD7FF | 0xE000..=0xFFFD | 0x10000..=0x10FFFF
}

// The colon is left out, since namespaces give it a meaning of its own.
table is_name_start(code: Int) -> Bool {
  0x41..=0x5A or 0x5F or 0x61..=0x7A         => true
  0xC0..=0xD6 or 0xD8..=0xF6 or 0xF8..=0x2FF => true
  0x370..=0x37D or 0x37F..=0x1FFF or 0x200C..=0x200D => true
  0x2070..=0x218F or 0x2C00..=0x2FEF or 0x3001..=0xD7FF => true
  0xF900..=0xFDCF or 0xFDF0..=0xFFFD or 0x10000..=0xEFFFF => true
  else                                       => false
}

fn is_name_part(code: Int) -> Bool {
  is_name_start(code) or code is 0x2D | 0x2E | 0x30..=0x39 | 0xB7 | 0x300..=0x36F | 0x203F | 0x2040
}

// Returns the end of the name that begins at `from`, or `from` if none does. A colon ends it.
pub fn skip_name(bytes: [u8], from: Size) -> Size {
  require from <= bytes.size
  claim from <= result <= bytes.size
  claim result == from or grammar.is_local_name(bytes[from..result])

  (first, first_size) = bytes.decode_char(from) else return from
  if not is_name_start(Int(first)) { return from }

  var at = from + first_size
  loop {
    proof grammar.add_ascii(bytes, from + first_size, at, bytes.skip(at, name_ascii), :name_part)
    at = bytes.skip(at, name_ascii)
    proof grammar.make_local_name(bytes, from, from + first_size, at)
    if at == bytes.size or bytes[at] < 0x80 { return at }
    (char, size) = bytes.decode_char(at) else return at
    if not is_name_part(Int(char)) { return at }
    proof grammar.decoded(bytes, at)
    proof grammar.add_character(bytes, from + first_size, at, at + size, :name_part)
    at += size
  }
}

// Returns the characters at the end of checked text that a name could have.
pub fn last_word(text: [u8]) -> [u8] {
  for at in reverse 0..text.size {
    if text.decode_char(at) is some((char, size)) and not is_name_part(Int(char)) {
      return text[at + size..]
    }
  }

  text
}

fn skip_character(bytes: [u8], at: Size) -> Size {
  claim if succeeds { at < result <= bytes.size }
  claim if succeeds {
    grammar.code_of(bytes[at..result]) is some(code)
      and grammar.is_character(code)
      and (code == bytes[at] or code >= 0x80)
      and every i in at + 1..result { bytes[i] >= 0x80 }
  }

  if bytes.decode_char(at) is some((char, size)) and is_allowed(Int(char)) { return at + size }
  fail Fault { problem: :invalid_character, at }
}

// Checks the rest of `bytes`, in which markup has no meaning.
pub fn check_characters(bytes: [u8], from: Size) {
  require from <= bytes.size
  claim if succeeds { grammar.is_run(bytes[from..], :character) }

  var at = bytes.skip(from, allowed_ascii)
  proof grammar.add_ascii(bytes, from, from, at, :character)
  while at < bytes.size {
    next = skip_character(bytes, at)
    at = bytes.skip(next, allowed_ascii)
    proof grammar.add_ascii(bytes, from, next, at, :character)
  }
}

// Checks an element's text, and returns the position of the next <, or the end of `bytes`.
pub fn skip_text(bytes: [u8], from: Size) -> Size {
  require from <= bytes.size
  claim if succeeds { from <= result <= bytes.size }
  claim if succeeds { grammar.is_text(bytes[from..result]) }
  claim if succeeds { result == bytes.size or bytes[result] == '<' }

  var at = bytes.skip(from, plain_text)
  proof grammar.add_ascii(bytes, from, from, at, :text)
  while at < bytes.size {
    invariant from <= at <= bytes.size and grammar.is_run(bytes[from..at], :text)
    invariant every i in from..at { not appears_at(bytes, "]]>", i) }

    match bytes[at] {
      '<' => break
      '&' => at = read_reference(bytes, at).end
      ']' if bytes[at..].starts_with("]]>") => fail Fault { problem: :stray_cdata_end, at }
      else => at = skip_character(bytes, at)
    }

    spec next = at
    if at < bytes.size and bytes[at] < 0x80 { at = bytes.skip(at, plain_text) }
    proof grammar.add_ascii(bytes, from, next, at, :text)
  }

  at
}

// Checks an attribute's value, and returns the position of the next `quote` or <, or the end of
// `bytes`.
pub fn skip_value(bytes: [u8], from: Size, quote: u8) -> Size {
  require from <= bytes.size
  proved require quote is '"' | '\''
  claim if succeeds { from <= result <= bytes.size }
  claim if succeeds { grammar.is_run(bytes[from..result], :quoted(quote)) }

  var at = bytes.skip(from, plain_value)
  proof grammar.add_ascii(bytes, from, from, at, :quoted(quote))
  while at < bytes.size and bytes[at] != quote and bytes[at] != '<' {
    invariant from <= at <= bytes.size and grammar.is_run(bytes[from..at], :quoted(quote))

    at = if bytes[at] == '&' { read_reference(bytes, at).end } else { skip_character(bytes, at) }
    proof grammar.add_ascii(bytes, from, at, bytes.skip(at, plain_value), :quoted(quote))
    at = bytes.skip(at, plain_value)
  }

  at
}

// Returns what a checked value means: references are replaced, and each tab or line break becomes
// a space.
pub fn decode_value(value: [u8]) -> List<u8> {
  var decoded = List<u8>(), at = 0
  while at < value.size {
    if value[at] == '&' {
      reference = read_reference(value, at)
      decoded.extend("{reference.char}")
      at = reference.end
    } else {
      decoded.push(if spaces.has(value[at]) { ' ' } else { value[at] })
      at += if value[at..].starts_with("\r\n") { 2 } else { 1 }
    }
  }

  decoded
}

type Reference { char: Char, end: Size }

// Reads the reference whose & is at `at`.
fn read_reference(bytes: [u8], at: Size) -> Reference {
  require at < bytes.size
  claim if succeeds { at < result.end <= bytes.size }
  claim if succeeds and bytes[at] == '&' { grammar.is_reference(bytes[at..result.end]) }

  malformed = Fault { problem: :bad_reference, at }
  if bytes.get(at + 1) == '#' {
    (from, radix) = if bytes.get(at + 2) == 'x' { (at + 3, 16) } else { (at + 2, 10) }
    end = bytes.skip(from, hex_digits)
    code = bytes[from..end].parse_digits(radix) else fail malformed
    if bytes.get(end) != ';' or not is_allowed(code) { fail malformed }
    char = Char.of(u32(code)) else panic("XML allows only Unicode's characters")
    return Reference { char, end: end + 1 }
  }

  end = skip_name(bytes, at + 1)
  if end == at + 1 or bytes.get(end) != ';' { fail malformed }
  char = predefined_entity(bytes[at + 1..end]) else fail Fault { problem: :unknown_entity, at }
  Reference { char, end: end + 1 }
}

fn predefined_entity(name: [u8]) -> Char? {
  match name {
    "amp" => '&'
    "lt" => '<'
    "gt" => '>'
    "quot" => '"'
    "apos" => '\''
    else => none
  }
}
