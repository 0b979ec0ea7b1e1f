// How the grammar's pieces join up. Each lemma is about stretches of `bytes` that follow one
// another.

part of grammar

pub proof fn decoded(bytes: [u8], at: Size) {
  require bytes.size <= 1 << 48
  claim if bytes.decode_char(at) is some((char, size)) {
    code_of(bytes[at..at + size]) == Int(char)
      and (if bytes[at] < 0x80 {
        Int(char) == bytes[at] and size == 1
      } else {
        Int(char) >= 0x80 and every i in at..at + size { bytes[i] >= 0x80 }
      })
  }
}

pub proof fn add_ascii(bytes: [u8], from: Int, at: Int, to: Int, class: Class) {
  require 0 <= from <= at <= to <= bytes.size
  require is_run(bytes[from..at], class)
  require every i in at..to { bytes[i] < 0x80 and is_in(bytes[i], class) }
  claim is_run(bytes[from..to], class)
  decreases to - at

  if at < to { add_ascii(bytes, from, at + 1, to, class) }
}

pub proof fn add_character(bytes: [u8], from: Int, at: Int, to: Int, class: Class) {
  require 0 <= from <= at < to <= bytes.size
  require is_run(bytes[from..at], class)
  require code_of(bytes[at..to]) is some(code) and is_in(code, class)
  claim is_run(bytes[from..to], class)
}

pub proof fn make_local_name(bytes: [u8], from: Int, at: Int, to: Int) {
  require 0 <= from <= at <= to <= bytes.size
  require code_of(bytes[from..at]) is some(code) and is_name_start(code)
  require is_run(bytes[at..to], :name_part)
  claim is_local_name(bytes[from..to])
}

pub proof fn add_spaces(bytes: [u8], from: Int, at: Int, to: Int) {
  require 0 <= from <= at <= to <= bytes.size
  require is_attribute_list(bytes[from..at]), every i in at..to { is_space(bytes[i]) }
  claim is_attribute_list(bytes[from..to])
  decreases to - at

  if at < to { add_spaces(bytes, from, at + 1, to) }
}

pub proof fn make_element(bytes: [u8], from: Int, inside: Int, closing: Int, to: Int, name: [u8]) {
  require 0 <= from < inside <= closing < to <= bytes.size
  require is_tag(bytes[from..inside], name, ">"), is_content(bytes[inside..closing])
  require is_end_tag(bytes[closing..to], name)
  claim is_element(bytes[from..to])
}

pub proof fn add_element(earlier: [u8], last: [u8]) {
  require are_elements(earlier), is_element(last)
  claim are_elements(earlier + last)

  prove (earlier + last)[..earlier.size] == earlier and (earlier + last)[earlier.size..] == last
}

pub proof fn elements_are_content(bytes: [u8]) {
  require are_elements(bytes)
  claim is_content(bytes)
  decreases bytes.size

  prove every at in 0..bytes.size {
    if are_elements(bytes[..at]) { is_content(bytes[..at]) }
  } by {
    elements_are_content(bytes[..at])
  }
}

pub proof fn enclose(tag: [u8], name: [u8], inner: [u8]) {
  require is_tag(tag, name, ">"), is_content(inner)
  claim is_element(tag + inner + ("</".bytes + name + ">".bytes))

  end_tag = "</".bytes + name + ">".bytes
  whole = tag + inner + end_tag
  make_element(whole, 0, tag.size, tag.size + inner.size, whole.size, name)
}

pub proof fn node_is_element(node: [u8]) {
  require is_node(node), node.get(1) != '!', node.get(1) != '?'
  claim is_element(node)
}
