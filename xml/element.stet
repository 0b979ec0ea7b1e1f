// Checks that one whole element is well formed. Nothing is emitted that hasn't passed this check.

must only panic explicitly

import ./chars { spaces }
import ./fault { Fault }
import ./namespaces { Scope }
import ./tags { Attribute }

// `level` is the scope's level from before the element's own declarations.
type OpenElement { name: [u8], level: Size, is_listing: Bool }

// Checks the element at the start of `bytes`, and returns its size. The scope is left as it was.
// At most `max_nesting` elements with its local name may be open at once, counting itself.
pub fn check(bytes: [u8], edit scope: Scope, max_nesting: Int) -> Size fails Fault {
  require bytes.size > 0
  claim if succeeds { 0 < result <= bytes.size }

  level = scope.level()
  check_tree(bytes, edit scope, max_nesting) catch fault {
    scope.restore(level)
    fail fault
  }
}

fn check_tree(bytes: [u8], edit scope: Scope, max_nesting: Int) -> Size {
  require bytes.size > 0
  claim if succeeds { 0 < result <= bytes.size }

  listing = tags.read_name(bytes, 1) else fail Fault { problem: :bad_tag, at: 1 }
  var open = List<OpenElement>(), attributes = List<Attribute>(), nesting = 0, at: Size = 0
  loop {
    match bytes.get(at + 1) {
      some('/') => {
        element = open.pop() else panic("the first tag is a start tag")
        at = skip_end_tag(bytes, at, element.name)
        scope.restore(element.level)
        nesting -= Int(element.is_listing)
      }
      some('!') if bytes[at..].starts_with("<![CDATA[") => at = skip_cdata(bytes, at)
      some('!') if bytes[at..].starts_with("<!--") => at = skip_comment(bytes, at)
      some('?') => at = skip_instruction(bytes, at)
      else => {
        level = scope.level()
        tag = tags.read_start_tag(bytes, at, edit attributes)
        if not attributes.is_empty() or not tag.name.prefix.is_empty() {
          scope.enter(tag, attributes)
        }

        if tag.is_empty {
          scope.restore(level)
        } else {
          is_listing = tag.name.local == listing.local
          nesting += Int(is_listing)
          if nesting > max_nesting { fail Fault { problem: :nested_too_deep, at } }
          open.push(OpenElement { name: tag.name.whole, level, is_listing })
        }

        at = tag.end
      }
    }

    if open.is_empty() { return at }
    at = chars.skip_text(bytes, at)
    if at == bytes.size { fail Fault { problem: :missing_end_tag, at } }
  }
}

// Each of the functions below is given the position of a <, and returns the position after the >.

fn skip_end_tag(bytes: [u8], start: Size, name: [u8]) -> Size {
  require start + 2 <= bytes.size
  claim if succeeds { start < result <= bytes.size }

  if bytes[start + 2..].starts_with(name) {
    after_name = start + 2 + name.size
    if bytes.get(after_name) == '>' { return after_name + 1 }
    after_spaces = bytes.skip(after_name, spaces)
    if bytes.get(after_spaces) == '>' { return after_spaces + 1 }
  }

  fail Fault { problem: :mismatched_tag, at: start }
}

fn skip_cdata(bytes: [u8], start: Size) -> Size {
  require start + 9 <= bytes.size
  claim if succeeds { start < result <= bytes.size }

  check_until(bytes, start + 9, "]]>") else fail Fault { problem: :bad_cdata, at: start }
}

fn skip_comment(bytes: [u8], start: Size) -> Size {
  require start + 4 <= bytes.size
  claim if succeeds { start < result <= bytes.size }

  if check_until(bytes, start + 4, "--") is some(end) and bytes.get(end) == '>' { return end + 1 }
  fail Fault { problem: :bad_comment, at: start }
}

fn skip_instruction(bytes: [u8], start: Size) -> Size {
  require start + 2 <= bytes.size
  claim if succeeds { start < result <= bytes.size }

  malformed = Fault { problem: :bad_instruction, at: start }
  after_target = chars.skip_name(bytes, start + 2)
  target = bytes[start + 2..after_target]
  if target.is_empty() or target.equals_no_case_ascii("xml") { fail malformed }

  if bytes[after_target..].starts_with("?>") { return after_target + 2 }
  if bytes.skip(after_target, spaces) == after_target { fail malformed }
  check_until(bytes, after_target, "?>") else fail malformed
}

// Checks the characters before the next `ending`, and returns the position after it.
fn check_until(bytes: [u8], from: Size, ending: [u8]) -> Size? {
  require from <= bytes.size
  claim if succeeds {
    if result is some(end) { from + ending.size <= end <= bytes.size }
  }

  end = from + try bytes[from..].find_bytes(ending)
  chars.check_characters(bytes[..end], from)
  end + ending.size
}
