// XML 1.0's grammar for an element, for claims to use. It follows the standard's productions, whose
// numbers are in brackets, and shares no code with the checker. The rules that prefixes are
// declared and that attributes differ aren't here, and `is_literal` asks more than XML does.

part grammar_steps

// [39] An element's end tag has its start tag's name.
pub spec fn is_element(bytes: [u8]) -> Bool {
  decreases (bytes.size, 0)

  (any size in 0..bytes.size { is_tag(bytes, bytes[1..1 + size], "/>") })
    or any from in 1..bytes.size {
      any to in from..bytes.size {
        are_paired(bytes[..from], bytes[to..]) and is_content(bytes[from..to])
      }
    }
}

pub spec fn are_paired(start_tag: [u8], end_tag: [u8]) -> Bool {
  opaque

  any size in 0..start_tag.size {
    is_tag(start_tag, start_tag[1..1 + size], ">") and is_end_tag(end_tag, start_tag[1..1 + size])
  }
}

// [43] Text, and then any number of nodes, each with more text after it.
pub spec fn is_content(bytes: [u8]) -> Bool {
  decreases (bytes.size, 2)

  is_text(bytes) or any from in 0..bytes.size {
    any to in from..=bytes.size {
      is_content(bytes[..from]) and is_node(bytes[from..to]) and is_text(bytes[to..])
    }
  }
}

// Any number of elements, with nothing between them.
pub spec fn are_elements(bytes: [u8]) -> Bool {
  decreases bytes.size

  bytes.size == 0
    or any at in 0..bytes.size { are_elements(bytes[..at]) and is_element(bytes[at..]) }
}

pub spec fn is_node(bytes: [u8]) -> Bool {
  decreases (bytes.size, 1)

  is_element(bytes) or is_comment(bytes) or is_literal(bytes) or is_instruction(bytes)
}

// [14] with references.
pub spec fn is_text(bytes: [u8]) -> Bool {
  opaque

  is_run(bytes, :text) and every at in 0..bytes.size { not appears_at(bytes, "]]>", at) }
}

// [15] A comment runs to its first --, whatever tags are before that.
pub spec fn is_comment(bytes: [u8]) -> Bool {
  opaque

  bytes.size >= 7
    and appears_at(bytes, "<!--", 0)
    and runs_to_first(bytes[4..bytes.size - 1], "--")
    and bytes[bytes.size - 1] == '>'
}

// CDATA sections of which none has run over. One may hold an opening only if another follows it.
pub spec fn is_literal(bytes: [u8]) -> Bool {
  opaque

  appears_at(bytes, "<![CDATA[", 0) and any last in 0..bytes.size {
    is_cdata_run(bytes[..last]) and is_cdata(bytes[last..]) and opens_once(bytes[last..])
  }
}

pub spec fn opens_once(section: [u8]) -> Bool {
  every at in 9..section.size { not appears_at(section, "<![CDATA[", at) }
}

pub spec fn is_cdata_run(bytes: [u8]) -> Bool {
  decreases bytes.size

  bytes.size == 0 or any at in 0..bytes.size { is_cdata_run(bytes[..at]) and is_cdata(bytes[at..]) }
}

// [18]
pub spec fn is_cdata(bytes: [u8]) -> Bool {
  opaque

  appears_at(bytes, "<![CDATA[", 0) and runs_to_first(bytes[9..], "]]>")
}

// [16]
pub spec fn is_instruction(bytes: [u8]) -> Bool {
  opaque

  appears_at(bytes, "<?", 0)
    and any end in 2..bytes.size { is_target(bytes[2..end]) and is_after_target(bytes[end..]) }
}

// [17]
pub spec fn is_target(bytes: [u8]) -> Bool {
  is_local_name(bytes)
    and not (bytes.size == 3
      and bytes[0] is 'x' | 'X'
      and bytes[1] is 'm' | 'M'
      and bytes[2] is 'l' | 'L')
}

pub spec fn is_after_target(bytes: [u8]) -> Bool {
  bytes == "?>".bytes or (bytes.size > 0 and is_space(bytes[0]) and runs_to_first(bytes, "?>"))
}

// Characters, and then the first `ending`.
pub spec fn runs_to_first(bytes: [u8], ending: [u8]) -> Bool {
  opaque

  end = bytes.size - ending.size
  end >= 0
    and is_run(bytes[..end], :character)
    and appears_at(bytes, ending, end)
    and every at in 0..end { not appears_at(bytes, ending, at) }
}

// [40] and [44], whose endings are > and />.
pub spec fn is_tag(bytes: [u8], name: [u8], ending: [u8]) -> Bool {
  opaque

  (from, to) = (1 + name.size, bytes.size - ending.size)
  from <= to
    and bytes[0] == '<'
    and bytes[1..from] == name
    and is_name(name)
    and is_attribute_list(bytes[from..to])
    and bytes[to..] == ending
}

// [42]
pub spec fn is_end_tag(bytes: [u8], name: [u8]) -> Bool {
  opaque

  (from, to) = (2 + name.size, bytes.size - 1)
  from <= to
    and bytes[0] == '<'
    and bytes[1] == '/'
    and bytes[2..from] == name
    and is_blank(bytes[from..to])
    and bytes[to] == '>'
}

// Spaces and attributes, with a space before each attribute.
pub spec fn is_attribute_list(bytes: [u8]) -> Bool {
  decreases bytes.size

  bytes.size == 0 or any at in 0..bytes.size {
    is_attribute_list(bytes[..at])
      and is_space(bytes[at])
      and (at + 1 == bytes.size or is_attribute(bytes[at + 1..]))
  }
}

// [41]
pub spec fn is_attribute(bytes: [u8]) -> Bool {
  opaque

  any from in 0..bytes.size {
    any to in from..bytes.size {
      is_name(bytes[..from]) and is_equals(bytes[from..to]) and is_value(bytes[to..])
    }
  }
}

// [25]
pub spec fn is_equals(bytes: [u8]) -> Bool {
  opaque

  any at in 0..bytes.size {
    is_blank(bytes[..at]) and bytes[at] == '=' and is_blank(bytes[at + 1..])
  }
}

// [10]
pub spec fn is_value(bytes: [u8]) -> Bool {
  opaque

  last = bytes.size - 1
  last >= 1
    and bytes[0] is '"' | '\''
    and bytes[last] == bytes[0]
    and is_run(bytes[1..last], :quoted(bytes[0]))
}

// [7] of Namespaces in XML.
pub spec fn is_name(bytes: [u8]) -> Bool {
  opaque

  is_local_name(bytes) or any at in 0..bytes.size {
    is_local_name(bytes[..at]) and bytes[at] == ':' and is_local_name(bytes[at + 1..])
  }
}

// [5] without the colon.
pub spec fn is_local_name(bytes: [u8]) -> Bool {
  opaque

  any at in 0..=bytes.size {
    is_one(bytes[..at], :name_start) and is_run(bytes[at..], :name_part)
  }
}

// [3]
pub spec fn is_space(byte: u8) -> Bool { byte is 0x20 | 0x9 | 0xD | 0xA }

pub spec fn is_blank(bytes: [u8]) -> Bool {
  every byte in bytes { is_space(byte) }
}

// The kinds of character. Text and a quoted value may have a reference in place of one.
pub type Class = character | name_start | name_part | text | quoted(u8)

pub spec fn is_run(bytes: [u8], class: Class) -> Bool {
  decreases bytes.size

  bytes.size == 0
    or any at in 0..bytes.size { is_run(bytes[..at], class) and is_one(bytes[at..], class) }
}

pub spec fn is_one(bytes: [u8], class: Class) -> Bool {
  opaque

  (code_of(bytes) is some(code) and is_in(code, class))
    or (class is :text | :quoted(_) and is_reference(bytes))
}

// The code point, if these bytes are the UTF-8 of exactly one.
pub spec fn code_of(bytes: [u8]) -> Int? {
  opaque

  if bytes.size <= 4 and bytes.decode_char(0) is some((char, size)) and size == bytes.size {
    Int(char)
  } else {
    none
  }
}

pub spec fn is_in(code: Int, class: Class) -> Bool {
  match class {
    :character => is_character(code)
    :name_start => is_name_start(code)
    :name_part => is_name_start(code)
      or code is 0x2D | 0x2E | 0x30..=0x39 | 0xB7 | 0x300..=0x36F | 0x203F..=0x2040
    :text => is_character(code) and code != Int('<') and code != Int('&')
    :quoted(quote) => is_character(code) and code != Int('<') and code != Int('&') and code != quote
  }
}

// Any byte of a character beyond ASCII counts. The colon doesn't.
pub spec fn may_be_in_name(byte: u8) -> Bool { byte >= 0x80 or is_in(byte, :name_part) }

// [2]
pub spec fn is_character(code: Int) -> Bool {
  code is 0x9 | 0xA | 0xD | 0x20..=0xD7FF | 0xE000..=0xFFFD | 0x10000..=0x10FFFF
}

// [4]
pub spec fn is_name_start(code: Int) -> Bool {
  code is 0x41..=0x5A | 0x5F | 0x61..=0x7A | 0xC0..=0xD6 | 0xD8..=0xF6 | 0xF8..=0x2FF
    or code is 0x370..=0x37D | 0x37F..=0x1FFF | 0x200C..=0x200D | 0x2070..=0x218F | 0x2C00..=0x2FEF
    or code is 0x3001..=0xD7FF | 0xF900..=0xFDCF | 0xFDF0..=0xFFFD | 0x10000..=0xEFFFF
}

// [67], in a document that declares no entities.
pub spec fn is_reference(bytes: [u8]) -> Bool {
  opaque

  last = bytes.size - 1
  if last < 3 or bytes[0] != '&' or bytes[last] != ';' { return false }
  if bytes[1] != '#' { return is_entity(bytes[1..last]) }
  if bytes[2] == 'x' { is_code(bytes[3..last], 16) } else { is_code(bytes[2..last], 10) }
}

pub spec fn is_entity(name: [u8]) -> Bool { name is "amp" | "lt" | "gt" | "quot" | "apos" }

pub spec fn is_code(digits: [u8], radix: Int) -> Bool {
  radix is 10 | 16 and digits.parse_digits(radix) is some(code) and is_character(code)
}
