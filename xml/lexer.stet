// Finds the tags in a stream that may be damaged. It checks as little as it can, and passes over
// text, comments, CDATA sections and instructions in pieces, so those may be of any size.

must only panic explicitly

import ./fault { Fault }
import ./grammar
import ./tags { Name }

// `hidden` is a piece of a comment, a CDATA section or an instruction. `junk` is a < that begins
// nothing.
pub type Kind = text | hidden | start_tag | empty_tag | end_tag | junk

// A tag has a fault if its > wasn't found, and a comment has one if another begins inside it.
pub data Token { kind: Kind, size: Size, fault: Fault? = none }

// What a token outside the sections says of its bytes.
pub spec fn Token.describes(self, bytes: [u8]) -> Bool {
  match @kind {
    :text => not bytes.has('<')
    :hidden => false
    :start_tag => is_markup(bytes) and (@fault is not none or is_whole_start_tag(bytes))
    :empty_tag => is_markup(bytes) and bytes.ends_with("/>") and not bytes.starts_with("</")
    :end_tag => is_markup(bytes) and bytes.starts_with("</")
    :junk => is_markup(bytes) and @fault is not none
  }
}

// What it still says once `between_listings` may have mended it.
pub spec fn Token.loosely_describes(self, bytes: [u8]) -> Bool {
  @describes(bytes) or @kind is :empty_tag or (@kind is :start_tag and opens_element(bytes))
}

pub spec fn is_markup(bytes: [u8]) -> Bool {
  bytes.size <= Size.max_items() and bytes.starts_with("<") and not bytes[1..].has('<')
}

// It ends at its first > outside quotes.
pub spec fn is_whole_start_tag(bytes: [u8]) -> Bool {
  opens_element(bytes) and stops_at(bytes, bytes.size - 1)
}

// It's a whole start tag, or has an odd quote and ends at its very first >.
pub spec fn opens_element(bytes: [u8]) -> Bool {
  2 <= bytes.size <= Size.max_items()
    and bytes[0] == '<'
    and bytes[1] != '/'
    and tag_name(bytes) is not none
    and bytes.ends_with(">")
    and not bytes.ends_with("/>")
    and (stops_at(bytes, bytes.size - 1) or bytes.find('>') == bytes.size - 1)
    and every at in 1..bytes.size - 1 { not stops_at(bytes, at) }
}

// Inside the root, an instruction begins as a `target`, until its name shows how it ends. From a
// colon in that name on, it's `unsound`, as Word's `<?xml:namespace … />` is.
pub table Section | opening: Str | ending: Str {
  comment         | "<!--"       | "-->"
  cdata           | "<![CDATA["  | "]]>"
  instruction     | "<?"         | "?>"
  target          | "<?"         | "?>"
  unsound         | ":"          | ">"
}

pub spec fn Section.can_begin(self, is_in_root: Bool) -> Bool {
  self is :comment | :cdata or self == if is_in_root { :target } else { :instruction }
}

pub type Lexer { pub readonly section: Section? = none }

pub fn Lexer.new() -> Lexer { Lexer {} }

const tag_marks = ascii_set("<>\"'")

// Returns the token at the start of `bytes`, or none if it takes more bytes to tell. The caller
// then moves on by the token's size. Tags come out the same however the stream is cut up.
pub fn Lexer.next(edit self, bytes: [u8], max_tag_size: Size, is_in_root: Bool = true) -> Token? {
  require max_tag_size > 0
  claim if result is some(token) { 0 < token.size <= bytes.size } else { @section == old @section }

  // A comment or a CDATA section begins at its opening.
  claim if old @section is none and bytes.starts_with("<!--") {
    @section == :comment and result is some(token) and token.kind == :hidden and token.size == 4
  }

  claim if old @section is none and bytes.starts_with("<![CDATA[") {
    @section == :cdata and result is some(token) and token.kind == :hidden and token.size == 9
  }

  // An instruction's name is read up to its end or its first colon.
  spec is_in_name = old @section == :target
    and bytes.size > 0
    and (bytes[0] == ':' or grammar.may_be_in_name(bytes[0]))
  claim if is_in_name {
    result is some(token)
      and token.kind == :hidden
      and if bytes[0] == ':' {
        @section == :unsound and token.size == 1
      } else {
        @section == :target and every at in 0..token.size { grammar.may_be_in_name(bytes[at]) }
      }
  }

  // Nothing inside a section is a tag. It ends at its first ending and nowhere else, and until then
  // the last two bytes are kept, since they may begin that ending.
  claim if not is_in_name and old @section is some(section) {
    (result is none or result?.kind == :hidden) and match bytes.find_bytes(section.ending) {
      some(end) => @section is none and result?.size == end + section.ending.size
      none => if result is some(token) {
        token.size <= bytes.size - 2
          and @section == if section == :target { :instruction } else { section }
      }
    }
  }

  // Anywhere else, each < begins a token, so that no tag is passed over inside another token.
  claim if old @section is none and result is some(token) {
    match @section {
      some(section) => token.kind == :hidden
        and bytes[..token.size] == section.opening.bytes
        and section.can_begin(is_in_root)
      none => token.describes(bytes[..token.size])
    }
  }

  if @section == :target { return @read_target(bytes) }
  if @section is some(section) { return @read_section(section, bytes) }
  if (try bytes.first()) != '<' { return Token { kind: :text, size: bytes.find_or_end('<') } }

  match try bytes.get(1) {
    '!' => {
      for section in [Section.comment, :cdata] {
        if bytes.starts_with(section.opening) { return @open(section) }
        if section.opening.bytes.starts_with(bytes) { return none }
      }

      junk
    }
    '?' => {
      // A stray <? in a description mustn't hide the rest of the feed.
      first = try bytes.get(2)
      has_name = first.is_letter() or first == '_' or first >= 0x80 or (is_in_root and first == ':')
      if not has_name { return junk }
      @open(if is_in_root { :target } else { :instruction })
    }
    else => read_tag(bytes, max_tag_size)
  }
}

const junk = Token { kind: :junk, size: 1, fault: Fault { problem: :bad_tag, at: 0 } }

fn Lexer.open(edit self, section: Section) -> Token {
  @section = section
  Token { kind: :hidden, size: section.opening.size }
}

fn Lexer.read_target(edit self, bytes: [u8]) -> Token? {
  size = bytes.find_where(byte => not is_name_byte(byte)) else bytes.size
  if size > 0 { return Token { kind: :hidden, size } }
  if bytes.first() == ':' { @open(:unsound) } else { @read_section(:instruction, bytes) }
}

fn is_name_byte(byte: u8) -> Bool {
  byte.is_letter() or byte.is_digit() or byte is '_' | '-' | '.' or byte >= 0x80
}

// Enough bytes to hold a comment's opening and most of its ending, which the next piece may finish.
const held_back = 5

fn Lexer.read_section(edit self, section: Section, bytes: [u8]) -> Token? {
  if bytes.find_bytes(section.ending) is some(end) {
    @section = none
    fault = find_reopening(section, bytes[..end])
    return Token { kind: :hidden, size: end + section.ending.size, fault }
  }

  if bytes.size <= held_back { return none }
  @section = section
  fault = find_reopening(section, bytes[..bytes.size - 2])
  Token { kind: :hidden, size: bytes.size - held_back, fault }
}

// A second opening suggests that the comment lost its ending, and has hidden real tags since.
fn find_reopening(section: Section, contents: [u8]) -> Fault? {
  if section != :comment { return none }
  Fault { problem: :bad_comment, at: try contents.find_bytes(section.opening) }
}

fn read_tag(bytes: [u8], max_size: Size) -> Token? {
  require bytes.size >= 2, max_size > 0
  claim if result is some(token) { 0 < token.size <= bytes.size }
  claim if bytes[0] == '<' and result is some(token) { token.describes(bytes[..token.size]) }

  visible = bytes.first_items(max_size)
  stop = find_tag_stop(visible)
  if stop == visible.size and stop < max_size { return none }

  is_whole = visible.get(stop) == '>'
  size = stop + Int(is_whole)
  fault: Fault? = if is_whole {
    none
  } else {
    Fault { problem: if stop == max_size { :too_large } else { :bad_tag }, at: 0 }
  }

  if tag_name(bytes[..size]) is none { return junk }
  if bytes[1] == '/' { return Token { kind: :end_tag, size, fault } }
  Token { kind: if bytes[..size].ends_with("/>") { :empty_tag } else { :start_tag }, size, fault }
}

// Returns the token as it's read between listings. There a start tag that ran into the next < ends
// at its first >, as `<city name='L'Aquila'>` was meant to. Any other token stays as it is.
pub fn Token.between_listings(self, bytes: [u8]) -> Token {
  proved require bytes.size == @size
  claim result.size <= @size
  claim result == self
    or result.kind is :empty_tag
    or (result.kind is :start_tag and opens_element(bytes[..result.size]))

  if @fault?.problem != :bad_tag or @kind is not (:start_tag | :empty_tag) { return self }
  tag = bytes[..(bytes.find('>') else return self) + 1]
  if tag.ends_with("/>") { return Token { kind: :empty_tag, size: tag.size } }
  if tag.find_last('<') != 0 or tags.read_name(tag, 1) is none {
    panic("a start tag has one <, and a name follows it")
  }

  Token { kind: :start_tag, size: tag.size }
}

// Returns the position of the first > outside quotes. No tag can hold a <, even in quotes, so one
// of those stops the search too, and a lost quote hides nothing past it.
fn find_tag_stop(bytes: [u8]) -> Size {
  require bytes.size > 0
  claim 0 < result <= bytes.size
  claim every at in 1..result { not stops_at(bytes, at) }
  claim result == bytes.size or stops_at(bytes, result)

  var at: Size = 1, quote: u8? = none
  loop {
    invariant 1 <= at <= bytes.size and quote == open_quote(bytes, at)

    spec from = at
    at += bytes[at..].find_in_or_end(tag_marks)
    prove every each in from..=at { open_quote(bytes, each) == quote }
    mark = bytes.get(at) else return at
    if mark == '<' or (mark == '>' and quote is none) { return at }
    if quote is none { quote = mark } else if quote == mark { quote = none }
    at += 1
  }
}

spec fn stops_at(bytes: [u8], at: Int) -> Bool {
  bytes.get(at) == '<' or (bytes.get(at) == '>' and open_quote(bytes, at) is none)
}

// Returns the quote that's open just before `at`.
spec fn open_quote(bytes: [u8], at: Int) -> u8? {
  if at <= 1 or at > bytes.size { return none }
  (quote, byte) = (open_quote(bytes, at - 1), bytes[at - 1])
  if byte is not ('"' | '\'') { return quote }
  if quote is none { byte } else if quote == byte { none } else { quote }
}

// Looks for the end of a start tag that's too long for one token. The rest of it comes as text.
pub type LongTag { is_open: Bool = false, quote: u8? = none, last: u8 = '<' }

pub fn LongTag.new() -> LongTag { LongTag {} }

// Takes the first token of such a tag.
pub fn LongTag.begin(edit self, bytes: [u8]) {
  self = LongTag { is_open: true }
  _ = @read(bytes)
}

// Takes any later token. If the tag ends in it, returns the tag's kind and how many of these bytes
// are its own. A tag that runs into the next < never ends.
pub inline fn LongTag.follow(edit self, token: Token, bytes: [u8]) -> Token? {
  if not @is_open { return none }
  @is_open = token.kind is :text
  if @is_open { @read(bytes) } else { none }
}

fn LongTag.read(edit self, bytes: [u8]) -> Token? {
  for at, byte in bytes {
    if @quote is none and byte == '>' {
      @is_open = false
      return Token { kind: if @last == '/' { :empty_tag } else { :start_tag }, size: at + 1 }
    }

    if @quote == byte { @quote = none } else if byte is '"' | '\'' { @quote = @quote else byte }
    @last = byte
  }

  none
}

// Returns the name in a start tag or an end tag.
pub fn tag_name(tag: [u8]) -> Name? {
  tags.read_name(tag, if (try tag.get(1)) == '/' { 2 } else { 1 })
}

// Does the same for a tag that the lexer has found.
pub inline fn name_of(tag: [u8]) -> Name { tag_name(tag) else panic("the lexer's tags have names") }

// Tells whether `bytes` are one start tag and nothing more, even if it has an odd quote.
pub fn can_open_element(bytes: [u8]) -> Bool {
  claim result == opens_element(bytes)

  if bytes.size < 2 or bytes[0] != '<' or bytes[1] == '/' or tag_name(bytes) is none {
    return false
  }

  stop = find_tag_stop(bytes)
  end = if stop < bytes.size { stop } else { bytes.find_or_end('>') }
  end == bytes.size - 1 and bytes.ends_with(">") and not bytes.ends_with("/>")
}
