// Reads on past a broken listing's end, to find out whose the next end tags are.
//
// In `<hotel><city>Nice</hotel></city>`, the last tag may be the hotel's own or its parent's. If
// it's the hotel's, the parent's is still to come, and that one will then be one too many.
//
// Several end tags in a row may be disputed here, since the search for the listing's own is over.
// During that search a cut can dispute one tag too, and cuts.stet says why that's kept apart.

import ../xml/lexer { Token }
import ./ancestors { Ancestors, Doubt, Ending }
import ./loose_tag
import ./options { Options }

pub type Leftovers {
  // Where the listing ends if the disputed tags are the ancestors'.
  pub readonly ending: Ending,
  // The offset at which the search gives up.
  limit: Int,
  // The names of the listing's elements that weren't closed, and of those that have opened since.
  unclosed: List<List<u8>>,
  opened: List<List<u8>> = [],
  // How many end tags could be either's, and where the last of them ends.
  disputed: Size = 0,
  disputed_end: Int,
  // How many ancestors have ended by now, if those tags are theirs.
  ended: Size = 0,
  // Whether a listing has followed them, and no end tag has yet shown what its parent is.
  has_neighbor: Bool = false,
}

pub fn Leftovers.new(ending: Ending, take unclosed: List<List<u8>>, options: Options) -> Leftovers {
  limit = ending.at + options.max_document_bytes
  Leftovers { ending, limit, unclosed, disputed_end: ending.at }
}

pub spec fn Leftovers.is_within(self, from: Int, to: Int) -> Bool {
  from <= @ending.at <= to and from <= @disputed_end <= to
}

// Tells whether the tags so far could be the feed's last.
pub fn Leftovers.has_closed_root(self, ancestors: Ancestors) -> Bool {
  @opened.is_empty() and ancestors.name(@ended) is none
}

// Takes the next token, and returns the listing's ending once that's known.
pub fn Leftovers.step(
  edit self,
  token: Token,
  bytes: [u8],
  end: Int,
  edit ancestors: Ancestors,
  options: Options,
) -> Ending? {
  proved require bytes.size == token.size
  claim every from: Int {
    if (old self).is_within(from, end) {
      @is_within(from, end) and (if result is some(ending) { from <= ending.at <= end })
    }
  }

  if end > @limit { return @guess() }

  tag = try loose_tag.read(token, bytes)
  name = tag.name.whole
  if tag.is_end_tag() {
    innermost = @opened.pop() else return @take_unpaired(name, end, ancestors)

    // Giving up at the next damage keeps these searches from overlapping.
    return if innermost == name { none } else { @guess() }
  }

  if @opened.is_empty() and @ended == @disputed and ancestors.is_listing(bytes, options) {
    if @disputed == 0 or @has_closed_root(ancestors) { return @after_disputed() }
    @has_neighbor = true
  }

  if tag.opens(:between_listings) { @opened.push(name) }
  none
}

// Takes an end tag whose element began before the listing's end.
fn Leftovers.take_unpaired(edit self, name: [u8], end: Int, ancestors: Ancestors) -> Ending? {
  if @unclosed.last() is some(own) and own == name {
    _ = @unclosed.pop()
    @take_own(name, end, ancestors)
    return none
  }

  if @disputed == 0 { return @ending }
  if ancestors.name(@ended) != name {
    return if ancestors.name(@ended - @disputed) == name { @after_disputed() } else { @guess() }
  }

  @unclosed.clear()
  @ended += 1
  @has_neighbor = false
  none
}

// Takes an end tag that may be the listing's own. It's disputed if it could be an ancestor's too.
pub fn Leftovers.take_own(edit self, name: [u8], end: Int, ancestors: Ancestors) {
  is_disputed = ancestors.name(@ended) == name
  @disputed = if is_disputed { @disputed + 1 } else { 0 }
  @disputed_end = end
  @ended = @disputed
  if not is_disputed { @ending.at = end }
}

fn Leftovers.after_disputed(self, unsure: Size = 0) -> Ending {
  Ending { at: @disputed_end, doubt: Doubt { ..@ending.doubt, unsure } }
}

// A neighbor is rejected sooner than given the wrong parent.
fn Leftovers.guess(self) -> Ending {
  if @has_neighbor { @after_disputed(unsure: @disputed) } else { @ending }
}
