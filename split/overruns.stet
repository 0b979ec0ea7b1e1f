// Finds out which ancestors may have ended inside a listing's comments and CDATA sections.
//
// One that holds a second opening has run over: it lost its ending, and has hidden the feed's tags
// up to a later one's. A CDATA section that another follows directly is only quoting that opening.

import ../xml/lexer { Lexer, Section }
import ./ancestors { Ancestors, Doubt }
import ./hidden_tags { HiddenTags }
import ./options { Options }

// Where a section that ran over ends, and what it and the earlier ones leave behind.
type Overrun { end: Int, doubt: Doubt }

pub type Overruns {
  // The section that the latest token was part of, and whether that token was its last.
  section: Section? = none,
  has_ended: Bool = false,
  // Few sections run over, so their tags aren't read until one does, or has too many bytes to keep.
  unread: List<u8> = [],
  has_reopened: Bool = false,
  tags: HiddenTags,
  // Only those that added to the doubt are kept.
  found: List<Overrun> = [],
}

pub fn Overruns.new() -> Overruns { Overruns { tags: HiddenTags() } }

// Returns what the sections before an offset leave behind. Any later ones aren't this listing's.
pub fn Overruns.doubt_at(self, end: Int) -> Doubt {
  @found.last_where(each => each.end <= end)?.doubt else Doubt {}
}

// Takes the next token's bytes and offset, and the section that's open after it.
pub inline fn Overruns.step(
  edit self,
  bytes: [u8],
  start: Int,
  after: Section?,
  ancestors: Ancestors,
  options: Options,
) {
  if @has_ended { @settle(start, after, ancestors, options) }
  if @section is some(section) {
    @has_ended = after is none
    @unread.extend(if @has_ended { bytes[..bytes.size - section.ending.size] } else { bytes })
    if @unread.size / 2 >= options.max_document_bytes { @read(ancestors, options) }
  } else if after is some(:comment | :cdata) {
    @section = after
  }
}

// Decides whether the section that ended at `end` ran over, now that it's known what follows it.
fn Overruns.settle(edit self, end: Int, next: Section?, ancestors: Ancestors, options: Options) {
  section = @section else panic("a section has ended")
  is_quoting = section == :cdata and next == :cdata
  if not is_quoting and (@has_reopened or @unread.contains(section.opening)) {
    @read(ancestors, options)
    earlier = @doubt_at(end)
    doubt = @tags.doubt(earlier, ancestors)
    if doubt != earlier { @found.push(Overrun { end, doubt }) }
  }

  @section = none
  @has_ended = false
  @unread.clear()
  @has_reopened = false
  @tags.clear()
}

// Reads all but an unfinished tag. Nothing hides a tag here, so each token gets a new lexer.
fn Overruns.read(edit self, ancestors: Ancestors, options: Options) {
  var at = 0
  loop {
    var scanner = Lexer()
    token = scanner.next(@unread[at..], options.max_document_bytes) else break
    if scanner.section == @section { @has_reopened = true }
    @tags.step(token, @unread[at..at + token.size], ancestors)
    at += token.size
  }

  @unread.remove_range(0, at)
}
