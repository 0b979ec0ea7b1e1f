// Checks that one whole element is well formed. Nothing is emitted that hasn't passed this check.

must only panic explicitly

import ./chars { spaces }
import ./fault { Fault }
import ./grammar
import ./namespaces { Scope }
import ./tags { Attribute }

// `level` is the scope's level from before the element's own declarations. `tag` is where its
// start tag begins and ends.
type OpenElement { name: [u8], level: Size, is_listing: Bool, tag: ProofOnly<(Size, Size)> }

// The bytes before `at` are these elements' start tags, each with well-formed content after it.
spec fn leaves_open(bytes: [u8], open: [OpenElement], at: Int) -> Bool {
  innermost = open.last() else return at == 0
  (start, inside) = innermost.tag
  start < inside <= at <= bytes.size
    and grammar.is_tag(bytes[start..inside], innermost.name, ">")
    and grammar.is_content(bytes[inside..at])
    and leaves_open(bytes, open[..open.size - 1], start)
}

// Checks the element at the start of `bytes`, and returns its size. The scope is left as it was.
// At most `max_nesting` elements with its local name may be open at once, counting itself.
pub fn check(bytes: [u8], edit scope: Scope, max_nesting: Int) -> Size fails Fault {
  require bytes.size > 0
  proved require bytes[0] == '<'
  claim if succeeds { 0 < result <= bytes.size }
  claim if succeeds { grammar.is_element(bytes[..result]) }
  claim scope.declared == old scope.declared

  level = scope.level()
  check_tree(bytes, edit scope, max_nesting) catch fault {
    scope.restore(level)
    fail fault
  }
}

fn check_tree(bytes: [u8], edit scope: Scope, max_nesting: Int) -> Size {
  require bytes.size > 0
  proved require bytes[0] == '<'
  claim if succeeds { 0 < result <= bytes.size }
  claim if succeeds { grammar.is_element(bytes[..result]) }
  claim (old scope.declared).is_prefix_of(scope.declared)
  claim if succeeds { scope.declared == old scope.declared }

  listing = tags.read_name(bytes, 1) else fail Fault { problem: :bad_tag, at: 1 }
  var open = List<OpenElement>(), attributes = List<Attribute>(), nesting = 0, at: Size = 0
  loop {
    invariant at < bytes.size and bytes[at] == '<' and leaves_open(bytes, open, at)

    // The proof only just manages without this.
    invariant (old scope.declared).is_prefix_of(scope.declared)
    invariant (open.first()?.level else scope.declared.size) == (old scope.declared).size
    invariant every each in open { each.level >= (old scope.declared).size }

    // Where the node that this pass finishes began, if it finishes one.
    spec var node: Int? = at
    spec start = at
    match bytes.get(at + 1) {
      some('/') => {
        element = open.pop() else panic("the first tag is a start tag")
        at = skip_end_tag(bytes, at, element.name)
        spec node = element.tag.0
        proof grammar.make_element(bytes, element.tag.0, element.tag.1, start, at, element.name)
        scope.restore(element.level)
        nesting -= Int(element.is_listing)
      }
      some('!') if bytes[at..].starts_with("<![CDATA[") => at = skip_cdata(bytes, at)
      some('!') if bytes[at..].starts_with("<!--") => at = skip_comment(bytes, at)
      some('?') => at = skip_instruction(bytes, at)
      else => {
        level = scope.level()
        tag = tags.read_start_tag(bytes, at, edit attributes)
        if not attributes.is_empty() or not tag.name.prefix.is_empty() {
          scope.enter(tag, attributes)
        }

        if tag.is_empty {
          scope.restore(level)
        } else {
          is_listing = tag.name.local == listing.local
          nesting += Int(is_listing)
          if nesting > max_nesting { fail Fault { problem: :nested_too_deep, at } }
          open.push(OpenElement {
            name: tag.name.whole,
            level,
            is_listing,
            tag: proof_only((at, tag.end)),
          })

          spec node = none
        }

        at = tag.end
      }
    }

    prove if node is some(from) {
      0 <= from < at and grammar.is_node(bytes[from..at]) and leaves_open(bytes, open, from)
    }

    // Only an element can be the outermost node, since a name follows the first <.
    prove if open.is_empty() { node == 0 and bytes[1] is not ('!' | '?') }
    proof if open.is_empty() { grammar.node_is_element(bytes[..at]) }
    if open.is_empty() { return at }

    at = chars.skip_text(bytes, at)
    if at == bytes.size { fail Fault { problem: :missing_end_tag, at } }
  }
}

// Tells whether `bytes` are one well-formed end tag with this name.
pub fn is_end_tag(bytes: [u8], name: [u8]) -> Bool {
  claim if result { grammar.is_end_tag(bytes, name) }

  if not bytes.starts_with("</") { return false }
  end = skip_end_tag(bytes, 0, name) catch _ { return false }
  end == bytes.size
}

// Each of the functions below is given the position of a <, and returns the position after the >.

fn skip_end_tag(bytes: [u8], start: Size, name: [u8]) -> Size {
  require start + 2 <= bytes.size
  proved require appears_at(bytes, "</", start)
  claim if succeeds { start < result <= bytes.size }
  claim if succeeds { grammar.is_end_tag(bytes[start..result], name) }

  if bytes[start + 2..].starts_with(name) {
    after_name = start + 2 + name.size
    if bytes.get(after_name) == '>' { return after_name + 1 }
    after_spaces = bytes.skip(after_name, spaces)
    if bytes.get(after_spaces) == '>' { return after_spaces + 1 }
  }

  fail Fault { problem: :mismatched_tag, at: start }
}

fn skip_cdata(bytes: [u8], start: Size) -> Size {
  require start + 9 <= bytes.size
  proved require appears_at(bytes, "<![CDATA[", start)
  claim if succeeds { start < result <= bytes.size }
  claim if succeeds { grammar.is_literal(bytes[start..result]) }

  var at = start
  loop {
    invariant grammar.is_cdata_run(bytes[start..at])

    (end, has_reopened) = skip_one_cdata(bytes, at)
    if not has_reopened { return end }
    at = end
  }
}

// This also tells whether the section holds a second opening. Unless another section follows it
// directly, that means that it lost its ending, and has run over into a later listing's.
fn skip_one_cdata(bytes: [u8], start: Size) -> (Size, Bool) {
  require start + 9 <= bytes.size
  proved require appears_at(bytes, "<![CDATA[", start)
  claim if succeeds {
    start < result.0 <= bytes.size and grammar.is_cdata(bytes[start..result.0])
  }

  claim if succeeds {
    (end, has_reopened) = result
    if has_reopened {
      appears_at(bytes, "<![CDATA[", end)
    } else {
      grammar.opens_once(bytes[start..end])
    }
  }

  (from, unended) = (start + 9, Fault { problem: :bad_cdata, at: start })
  end = from + (bytes[from..].find_bytes("]]>") else fail unended) + 3
  reopening = bytes[from..end].find_bytes("<![CDATA[")
  if reopening is some(inner) and not bytes[end..].starts_with("<![CDATA[") {
    chars.check_characters(bytes[..from + inner], from)
    fail Fault { problem: :bad_cdata, at: from + inner }
  }

  chars.check_characters(bytes[..end - 3], from)
  (end, reopening is not none)
}

fn skip_comment(bytes: [u8], start: Size) -> Size {
  require start + 4 <= bytes.size
  proved require appears_at(bytes, "<!--", start)
  claim if succeeds { start < result <= bytes.size }
  claim if succeeds { grammar.is_comment(bytes[start..result]) }

  if check_until(bytes, start + 4, "--") is some(end) and bytes.get(end) == '>' { return end + 1 }
  fail Fault { problem: :bad_comment, at: start }
}

fn skip_instruction(bytes: [u8], start: Size) -> Size {
  require start + 2 <= bytes.size
  proved require appears_at(bytes, "<?", start)
  claim if succeeds { start < result <= bytes.size }
  claim if succeeds { grammar.is_instruction(bytes[start..result]) }

  malformed = Fault { problem: :bad_instruction, at: start }
  after_target = chars.skip_name(bytes, start + 2)
  target = bytes[start + 2..after_target]
  if target.is_empty() or target.equals_no_case_ascii("xml") { fail malformed }

  if bytes[after_target..].starts_with("?>") { return after_target + 2 }
  if bytes.skip(after_target, spaces) == after_target { fail malformed }
  check_until(bytes, after_target, "?>") else fail malformed
}

// Checks the characters before the next `ending`, and returns the position after it.
fn check_until(bytes: [u8], from: Size, ending: [u8]) -> Size? {
  require from <= bytes.size
  claim if succeeds {
    if result is some(end) { from + ending.size <= end <= bytes.size }
  }

  claim if succeeds and result is some(end) { grammar.runs_to_first(bytes[from..end], ending) }

  end = from + try bytes[from..].find_bytes(ending)
  chars.check_characters(bytes[..end], from)
  end + ending.size
}
