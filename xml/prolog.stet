// What only comes before the root element: a byte-order mark, the XML declaration and a DOCTYPE.
// They aren't copied to the documents, so any that would change a listing's meaning is refused.

must only panic explicitly

import ./chars { spaces }
import ./fault { Fault }

// `other` is anything that the lexer reads.
pub type Piece = passed(Size) | incomplete | other

const byte_order_mark = "\u{FEFF}"
const utf8_names: List<Text> = ["utf-8", "utf8", "us-ascii", "ascii"]
const before_value = ascii_set(" \t\r\n=\"'")
const quotes = ascii_set("\"'")
const doctype_marks = ascii_set("<>\"'")

pub spec fn is_piece(bytes: [u8]) -> Bool {
  bytes == byte_order_mark.bytes or bytes.starts_with("<?xml") or bytes.starts_with("<!DOCTYPE")
}

// Reads the piece at the start of `bytes`. `is_first` says that they begin the feed.
pub fn read(bytes: [u8], is_first: Bool) -> Piece fails Fault {
  claim if succeeds {
    if result is :passed(size) { 0 < size <= bytes.size }
  }

  claim if succeeds and result is :passed(size) { is_piece(bytes[..size]) }

  if is_first {
    if bytes.size < byte_order_mark.size { return :incomplete }
    if bytes.starts_with(byte_order_mark) { return :passed(byte_order_mark.size) }

    // UTF-16 and UTF-32 begin with their own mark, or have a zero in their first character.
    if bytes[0] >= 0xFE or bytes[..2].has(0) {
      fail Fault { problem: :unsupported_encoding, at: 0 }
    }
  }

  if "<?xml".bytes.starts_with(bytes) or "<!DOCTYPE".bytes.starts_with(bytes) { return :incomplete }
  if bytes.starts_with("<?xml") and spaces.has(bytes[5]) { return read_declaration(bytes) }
  if bytes.starts_with("<!DOCTYPE") { read_doctype(bytes) } else { :other }
}

fn read_declaration(bytes: [u8]) -> Piece {
  require bytes.starts_with("<?xml")
  claim if succeeds and result is :passed(size) { "<?xml".size <= size <= bytes.size }

  // It can't hold a <, so one that has lost its end doesn't swallow the root.
  limit = 1 + bytes[1..].find_or_end('<')
  end = bytes[..limit].find_bytes("?>") else {
    if limit == bytes.size { return :incomplete }
    fail Fault { problem: :bad_instruction, at: 0 }
  }

  if bytes[..end].cut_bytes("encoding").1 is some(rest) {
    (name, _) = rest.trim_start_chars(before_value).cut_in(quotes)
    if not utf8_names.any(known => name.equals_no_case_ascii(known)) {
      fail Fault { problem: :unsupported_encoding, at: 0 }
    }
  }

  :passed(end + 2)
}

// An entity could stand for whole listings, and an attribute's default could be a namespace.
// An attribute's type only changes the spaces in its value, and no external file is fetched.
fn read_doctype(bytes: [u8]) -> Piece {
  require bytes.starts_with("<!DOCTYPE")
  claim if succeeds and result is :passed(size) { "<!DOCTYPE".size <= size <= bytes.size }

  var at: Size = "<!DOCTYPE".size, depth = 1, is_in_attribute_list = false
  loop {
    at += bytes[at..].find_in(doctype_marks) else return :incomplete
    rest = bytes[at..]
    is_quote = quotes.has(rest[0])
    if rest.starts_with("<!ENTITY") or (is_quote and is_in_attribute_list) {
      fail Fault { problem: :unsupported_doctype, at }
    }

    // It can't hold a tag, so one that has lost its end doesn't swallow the root.
    if rest is ['<', next, ..] and next is not ('!' | '?') { fail Fault { problem: :bad_tag, at } }

    size = if is_quote {
      size_through(rest, 1, rest[..1])
    } else if rest.starts_with("<!--") {
      size_through(rest, 4, "-->")
    } else if rest.starts_with("<?") {
      size_through(rest, 2, "?>")
    } else {
      depth += if rest[0] == '<' { 1 } else { -1 }
      is_in_attribute_list = rest.starts_with("<!ATTLIST")
      some(1)
    }

    at += size else return :incomplete
    if depth == 0 { return :passed(at) }
  }
}

// Returns the position after the first `ending` that's at or after `from`.
fn size_through(bytes: [u8], from: Size, ending: [u8]) -> Size? {
  require from <= bytes.size

  from + (try bytes[from..].find_bytes(ending)) + ending.size
}
