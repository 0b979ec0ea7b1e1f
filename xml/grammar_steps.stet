// How the grammar's pieces join up. Each lemma is about stretches of `bytes` that follow one
// another.

part of grammar

pub proof fn add_one(bytes: [u8], from: Int, at: Int, to: Int, class: Class) {
  require 0 <= from <= at < to <= bytes.size
  require is_run(bytes[from..at], class), is_one(bytes[at..to], class)
  claim is_run(bytes[from..to], class)

  prove bytes[from..to][..at - from] == bytes[from..at]
  prove bytes[from..to][at - from..] == bytes[at..to]
}

pub proof fn decoded(bytes: [u8], at: Size) {
  require bytes.size <= 1 << 48
  claim if bytes.decode_char(at) is some((char, size)) {
    code_of(bytes[at..at + size]) == Int(char)
      and (if bytes[at] < 0x80 {
        Int(char) == bytes[at] and size == 1
      } else {
        Int(char) >= 0x80 and every i in at..at + size { bytes[i] >= 0x80 }
      })
  }
}

proof fn ascii(bytes: [u8]) {
  require bytes.size == 1, bytes[0] < 0x80
  claim code_of(bytes) == Int(bytes[0])
}

pub proof fn add_ascii(bytes: [u8], from: Int, at: Int, to: Int, class: Class) {
  require 0 <= from <= at <= to <= bytes.size
  require is_run(bytes[from..at], class)
  require every i in at..to { bytes[i] < 0x80 and is_in(bytes[i], class) }
  claim is_run(bytes[from..to], class)
  decreases to - at

  if at < to {
    ascii(bytes[at..at + 1])
    add_one(bytes, from, at, at + 1, class)
    add_ascii(bytes, from, at + 1, to, class)
  }
}

pub proof fn add_character(bytes: [u8], from: Int, at: Int, to: Int, class: Class) {
  require 0 <= from <= at < to <= bytes.size
  require is_run(bytes[from..at], class)
  require code_of(bytes[at..to]) is some(code) and is_in(code, class)
  claim is_run(bytes[from..to], class)

  add_one(bytes, from, at, to, class)
}

pub proof fn make_local_name(bytes: [u8], from: Int, at: Int, to: Int) {
  require 0 <= from <= at <= to <= bytes.size
  require code_of(bytes[from..at]) is some(code) and is_name_start(code)
  require is_run(bytes[at..to], :name_part)
  claim is_local_name(bytes[from..to])

  prove is_one(bytes[from..at], :name_start)
  prove bytes[from..to][..at - from] == bytes[from..at]
  prove bytes[from..to][at - from..] == bytes[at..to]
}
