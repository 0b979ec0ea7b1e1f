// How the grammar's pieces join up. Each lemma is about stretches of `bytes` that follow one
// another.

part of grammar

pub proof fn add_one(bytes: [u8], from: Int, at: Int, to: Int, class: Class) {
  require 0 <= from <= at < to <= bytes.size
  require is_run(bytes[from..at], class), is_one(bytes[at..to], class)
  claim is_run(bytes[from..to], class)

  prove bytes[from..to][..at - from] == bytes[from..at]
  prove bytes[from..to][at - from..] == bytes[at..to]
}

pub proof fn decoded(bytes: [u8], at: Size) {
  require bytes.size <= 1 << 48
  claim if bytes.decode_char(at) is some((char, size)) {
    code_of(bytes[at..at + size]) == Int(char)
      and (if bytes[at] < 0x80 {
        Int(char) == bytes[at] and size == 1
      } else {
        Int(char) >= 0x80 and every i in at..at + size { bytes[i] >= 0x80 }
      })
  }
}

proof fn ascii(bytes: [u8]) {
  require bytes.size == 1, bytes[0] < 0x80
  claim code_of(bytes) == Int(bytes[0])
}

pub proof fn add_ascii(bytes: [u8], from: Int, at: Int, to: Int, class: Class) {
  require 0 <= from <= at <= to <= bytes.size
  require is_run(bytes[from..at], class)
  require every i in at..to { bytes[i] < 0x80 and is_in(bytes[i], class) }
  claim is_run(bytes[from..to], class)
  decreases to - at

  if at < to {
    ascii(bytes[at..at + 1])
    add_one(bytes, from, at, at + 1, class)
    add_ascii(bytes, from, at + 1, to, class)
  }
}

pub proof fn add_character(bytes: [u8], from: Int, at: Int, to: Int, class: Class) {
  require 0 <= from <= at < to <= bytes.size
  require is_run(bytes[from..at], class)
  require code_of(bytes[at..to]) is some(code) and is_in(code, class)
  claim is_run(bytes[from..to], class)

  add_one(bytes, from, at, to, class)
}

pub proof fn make_local_name(bytes: [u8], from: Int, at: Int, to: Int) {
  require 0 <= from <= at <= to <= bytes.size
  require code_of(bytes[from..at]) is some(code) and is_name_start(code)
  require is_run(bytes[at..to], :name_part)
  claim is_local_name(bytes[from..to])

  prove is_one(bytes[from..at], :name_start)
  prove bytes[from..to][..at - from] == bytes[from..at]
  prove bytes[from..to][at - from..] == bytes[at..to]
}

pub proof fn make_prefixed_name(bytes: [u8], from: Int, colon: Int, to: Int) {
  require 0 <= from <= colon < to <= bytes.size
  require is_local_name(bytes[from..colon]),
    bytes[colon] == ':',
    is_local_name(bytes[colon + 1..to])
  claim is_name(bytes[from..to])

  prove bytes[from..to][..colon - from] == bytes[from..colon]
  prove bytes[from..to][colon - from + 1..] == bytes[colon + 1..to]
}

pub proof fn make_equals(bytes: [u8], from: Int, at: Int, to: Int) {
  require 0 <= from <= at < to <= bytes.size
  require is_blank(bytes[from..at]), bytes[at] == '=', is_blank(bytes[at + 1..to])
  claim is_equals(bytes[from..to])

  prove bytes[from..to][..at - from] == bytes[from..at]
  prove bytes[from..to][at - from + 1..] == bytes[at + 1..to]
}

pub proof fn make_attribute(bytes: [u8], from: Int, after_name: Int, quote: Int, to: Int) {
  require 0 <= from <= after_name <= quote < to <= bytes.size
  require is_name(bytes[from..after_name]), is_equals(bytes[after_name..quote])
  require is_value(bytes[quote..to])
  claim is_attribute(bytes[from..to])

  prove bytes[from..to][..after_name - from] == bytes[from..after_name]
  prove bytes[from..to][after_name - from..quote - from] == bytes[after_name..quote]
  prove bytes[from..to][quote - from..] == bytes[quote..to]
}

pub proof fn add_attribute(bytes: [u8], from: Int, space: Int, to: Int) {
  require 0 <= from <= space < to <= bytes.size
  require is_attribute_list(bytes[from..space]), is_space(bytes[space])
  require to == space + 1 or is_attribute(bytes[space + 1..to])
  claim is_attribute_list(bytes[from..to])

  prove bytes[from..to][..space - from] == bytes[from..space]
  prove bytes[from..to][space - from + 1..] == bytes[space + 1..to]
}

pub proof fn add_spaces(bytes: [u8], from: Int, at: Int, to: Int) {
  require 0 <= from <= at <= to <= bytes.size
  require is_attribute_list(bytes[from..at]), every i in at..to { is_space(bytes[i]) }
  claim is_attribute_list(bytes[from..to])
  decreases to - at

  if at < to {
    add_attribute(bytes, from, at, at + 1)
    add_spaces(bytes, from, at + 1, to)
  }
}

pub proof fn make_instruction(bytes: [u8], from: Int, after_target: Int, to: Int) {
  require 0 <= from and from + 2 <= after_target < to <= bytes.size
  require bytes[from] == '<', bytes[from + 1] == '?'
  require is_target(bytes[from + 2..after_target]), is_after_target(bytes[after_target..to])
  claim is_instruction(bytes[from..to])

  prove bytes[from..to][2..after_target - from] == bytes[from + 2..after_target]
  prove bytes[from..to][after_target - from..] == bytes[after_target..to]
}

pub proof fn make_empty_element(tag: [u8], name: [u8]) {
  require is_tag(tag, name, "/>")
  claim is_element(tag)

  prove tag[1..1 + name.size] == name
}

pub proof fn make_element(bytes: [u8], from: Int, inside: Int, closing: Int, to: Int, name: [u8]) {
  require 0 <= from < inside <= closing < to <= bytes.size
  require is_tag(bytes[from..inside], name, ">"), is_content(bytes[inside..closing])
  require is_end_tag(bytes[closing..to], name)
  claim is_element(bytes[from..to])

  prove bytes[from..inside][1..1 + name.size] == name
  prove are_paired(bytes[from..inside], bytes[closing..to])
  prove bytes[from..to][..inside - from] == bytes[from..inside]
  prove bytes[from..to][inside - from..closing - from] == bytes[inside..closing]
  prove bytes[from..to][closing - from..] == bytes[closing..to]
}

pub proof fn add_node(bytes: [u8], from: Int, node: Int, text: Int, to: Int) {
  require 0 <= from <= node < text <= to <= bytes.size
  require is_content(bytes[from..node]), is_node(bytes[node..text]), is_text(bytes[text..to])
  claim is_content(bytes[from..to])

  prove bytes[from..to][..node - from] == bytes[from..node]
  prove bytes[from..to][node - from..text - from] == bytes[node..text]
  prove bytes[from..to][text - from..] == bytes[text..to]
}

pub proof fn enclose(tag: [u8], name: [u8], inner: [u8]) {
  require is_tag(tag, name, ">"), is_element(inner)
  claim is_element(tag + inner + ("</".bytes + name + ">".bytes))

  end_tag = "</".bytes + name + ">".bytes
  whole = tag + inner + end_tag
  add_node(inner, 0, 0, inner.size, inner.size)
  prove whole[..tag.size] == tag and whole[tag.size..tag.size + inner.size] == inner
  prove whole[tag.size + inner.size..] == end_tag
  make_element(whole, 0, tag.size, tag.size + inner.size, whole.size, name)
}

pub proof fn node_is_element(node: [u8]) {
  require is_node(node), node.get(1) != '!', node.get(1) != '?'
  claim is_element(node)
}
