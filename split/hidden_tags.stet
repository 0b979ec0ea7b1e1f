// Pairs up the tags that one comment or CDATA section hides, to see what they do to the ancestors.
//
// Tags pair by name alone, since a description's <p> and <br> needn't nest. Only the ancestors'
// names are counted, so a section may be of any size.

import ../xml/lexer { LongTag, Token }
import ./ancestors { Ancestors, Doubt }
import ./loose_tag

pub type HiddenTags {
  // The heights of the ancestors with each name, in order. It's filled in at the first tag.
  heights: Map<List<u8>, List<Size>> = Map(),
  // Whether any tag has had one of those names.
  has_ancestors_name: Bool = false,
  // How many ancestors have ended, and how many elements with each one's name are open.
  ended: Size = 0,
  open: Map<List<u8>, Int> = Map(),
  // How many elements of any name are open since the last ancestor ended, and how many of those,
  // from the outermost in, have taken the place of an ancestor with their name.
  depth: Size = 0,
  replaced: Size = 0,
  // A start tag whose end hasn't come yet, and its name.
  long_tag: LongTag = LongTag(),
  long_name: List<u8> = [],
}

pub fn HiddenTags.new() -> HiddenTags { HiddenTags {} }

// Starts on another section of the same listing.
pub fn HiddenTags.clear(edit self) { self = HiddenTags { heights: replace(edit @heights, Map()) } }

pub fn HiddenTags.step(edit self, token: Token, bytes: [u8], ancestors: Ancestors) {
  proved require bytes.size == token.size

  if @long_tag.follow(token, bytes)?.kind == :start_tag { @enter(@long_name, ancestors) }
  tag = loose_tag.read(token, bytes) else return
  if @heights.is_empty() { @heights = ancestors.heights() }

  name = tag.name.whole
  if not @has_ancestors_name { @has_ancestors_name = @heights.has(name) }
  if tag.is_end_tag() {
    @leave(name)
  } else if tag.is_overlong() {
    @long_tag.begin(bytes)
    @long_name = name
  } else if tag.opens(:in_section) {
    @enter(name, ancestors)
  }
}

fn HiddenTags.enter(edit self, name: [u8], ancestors: Ancestors) {
  if @replaced == @depth and @depth < @ended and ancestors.name(@ended - 1 - @depth) == name {
    @replaced += 1
  }

  @depth += 1
  if @heights.has(name) { @open.increment(name) }
}

fn HiddenTags.leave(edit self, name: [u8]) {
  if @depth > 0 { @depth -= 1 }
  if edit @open.get(name) is some(count) and count > 0 {
    count -= 1
  } else if @heights.get(name)?.get(@count_ended(name)) is some(height) {
    @ended = height + 1
    @depth = 0
  }

  @replaced = min(@replaced, @depth)
}

// Returns how many of the ancestors that have ended have this name.
fn HiddenTags.count_ended(self, name: [u8]) -> Int {
  @heights.get(name)?.partition_point(height => height < @ended) else 0
}

// Returns what this section leaves behind if it has run over, together with the earlier ones.
pub fn HiddenTags.doubt(self, earlier: Doubt, ancestors: Ancestors) -> Doubt {
  // If the inner of `<g><g>` has ended and isn't replaced, the outer one's end tag will go to it.
  var unsure = max(earlier.unsure, @ended)
  while ancestors.name(unsure) is some(name) and @count_ended(name) > (@open.get(name) else 0) {
    unsure += 1
  }

  // The end tags of the elements that began here are still to come. One of them may end an ancestor
  // early, as after `</city><region><city>`, and the rest then turn up further out.
  may_end_early = @open.values().sum() > @replaced
  disturbed = if may_end_early { ancestors.size() } else { 1 }
  earlier.join(Doubt { disturbed, unsure, may_hold_end: @has_ancestors_name })
}
