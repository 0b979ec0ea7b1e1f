// The places where a listing may have ended, if it has lost its end tag.
//
// The tags after a cut test it. If the listing did end there, they're sound and they close the
// ancestors in order. If they don't, the cut gives way to a later one, or leaves more in doubt.

import ./ancestors { Ancestors, Ending }

pub type Cut {
  pub readonly ending: Ending,
  // How many of the elements that were open at the cut still are, and whether any has closed.
  pub readonly depth: Size,
  has_closed_own: Bool = false,
  // How many ancestors have ended by now, if the listing did end at the cut.
  pub readonly ended: Size,
  dispute: Dispute? = none,
}

// An end tag that's taken for the feed's, but is the listing's own if its parent then ends again.
// `depth` is how many elements were open there.
//
// Leftovers also waits for one end tag too many, but only once the listing's own end tag seems to
// have come, so it can take over the search, and give up at the next damage. Here a better end tag
// may be yet to come. So the search goes on, and the dispute stands or falls with its cut.
type Dispute { end: Int, depth: Size }

spec fn Cut.is_within(self, from: Int, to: Int) -> Bool {
  from <= @ending.at <= to and (if @dispute is some(tag) { from <= tag.end <= to })
}

// Takes an end tag that has to be an ancestor's if the listing ended at the cut. Returns false if
// no such ancestor is left.
fn Cut.follow(edit self, name: [u8], taken: Size, ancestors: Ancestors) -> Bool {
  height = ancestors.height_of(name, @ended) else return false

  // The end tags that should have come first are missing, so it seems that the listing took them.
  if height > @ended and taken > 0 { @ending.doubt.unsure = max(@ending.doubt.unsure, height) }
  @ended = height + 1
  true
}

// Once an ancestor has plainly ended, later damage is the feed's.
fn Cut.is_ruled_out_by_damage(self, depth: Int) -> Bool {
  @depth <= depth and (@ended == 0 or @has_closed_own)
}

pub type Cuts {
  // The first cut that hasn't been ruled out.
  pub readonly first: Cut? = none,
  // What replaces it if it is: the first cut whose open elements are all still open.
  spare: Cut? = none,
}

pub inline fn Cuts.new() -> Cuts { Cuts {} }

pub spec fn Cuts.are_within(self, from: Int, to: Int) -> Bool {
  (if @first is some(cut) { cut.is_within(from, to) })
    and (if @spare is some(spare) { spare.is_within(from, to) })
}

pub fn Cuts.need_spare(self) -> Bool { @spare is none }

pub fn Cuts.add(edit self, ending: Ending, depth: Size, ended: Size) {
  @spare = Cut { ending, depth, ended }
  @first = @first else @spare
}

// If the damaged element at this depth began after a cut, the listing went on past that cut.
pub fn Cuts.note_damage(edit self, depth: Int) {
  if @spare is some(spare) and spare.is_ruled_out_by_damage(depth) { @spare = none }
  if @first is some(cut) and cut.is_ruled_out_by_damage(depth) { @first = @spare }
}

// Takes the end tag of the element at this depth.
pub fn Cuts.note_close(edit self, name: [u8], depth: Size, taken: Size, ancestors: Ancestors) {
  if edit @first is some(cut) and depth < (cut.dispute?.depth else 0) { cut.dispute = none }

  // If an element from before a cut has closed, the listing went on past it. But an end tag with an
  // ancestor's name may be the ancestor's, until a later one turns out to be.
  if @spare is some(spare) and depth < spare.depth { @spare = none }
  if edit @first is some(cut) and depth < cut.depth {
    cut.depth = depth
    cut.has_closed_own = true
    if not cut.follow(name, taken, ancestors) { @first = none }
  }
}

// Takes an end tag that has an ancestor's name, and closes nothing in the listing.
pub fn Cuts.note_ancestors_end(edit self, name: [u8], taken: Size, ancestors: Ancestors) {
  if edit @spare is some(spare) { _ = spare.follow(name, taken, ancestors) }
  if edit @first is some(cut) and not cut.follow(name, taken, ancestors) { @first = @spare }
}

pub fn Cuts.dispute(edit self, end: Int, depth: Size) {
  if edit @first is some(cut) { cut.dispute = Dispute { end, depth } }
}

// Tells whether a tag is in dispute inside the element at this depth.
pub fn Cuts.have_dispute_in(self, depth: Size) -> Bool { (@first?.dispute?.depth else 0) > depth }

// Returns the disputed tag's end, if the parent's end tag has now come once too often.
pub fn Cuts.settle_dispute(self, name: [u8], depth: Size, ancestors: Ancestors) -> Int? {
  cut = try @first
  tag = try cut.dispute
  is_extra = ancestors.name(0) == name and ancestors.height_of(name, cut.ended) is none
  if is_extra and tag.depth == depth { tag.end } else { none }
}
