// Tells whether the feed has gone on to another city since a listing began. A city here stands for
// any ancestor.
//
// If it has, the listing lost its end tag, and one that seems to close it is an extra one, as in
// `<hotel></city><city><hotel/></hotel>`. Pairing them would put later listings in the first city.
//
// But a hotel may have a <city> of its own, or a stray </city>. So the rule is that a city has to
// have ended, and another begun that has attributes or holds a listing. `judge` applies it, and the
// methods at the end gather what it needs.

import ./ancestors { Ancestors }
import ./cuts { Cut }
import ./loose_tag { LooseTag }
import ./open_elements { Element }

pub type LaterCity {
  // How many of the open elements, from the outermost in, were open at an ancestor's end tag that
  // closed none of them, and how many hold a listing.
  pub readonly stranded: Size = 0,
  holders: Size = 0,
  // What the cities since the first cut have had, even if they've ended.
  had_attributes: Bool = false,
  had_listing: Bool = false,
}

pub fn LaterCity.new() -> LaterCity { LaterCity {} }

pub type Verdict = same_city | later_city | unclear

// Tells where an end tag is, given the depth of the element that it would close.
pub fn LaterCity.judge(
  self,
  depth: Size,
  open: [Element],
  first_cut: Cut?,
  ancestors: Ancestors,
) -> Verdict {
  if first_cut is some(cut) {
    has_gone_on = (depth < @stranded and @has_shown(depth, open, cut, ancestors))
      or (depth < cut.depth and @is_open(depth, open, cut, ancestors))
    if has_gone_on { return :later_city }
  }

  // In `<hotel></city><town><hotel/></hotel>`, the town may be a list that the hotel left open.
  if depth == 0 and 0 < @stranded < @holders { :unclear } else { :same_city }
}

// Tells whether another city has shown, given that the element at this depth holds an ancestor's
// unpaired end tag.
fn LaterCity.has_shown(self, depth: Size, open: [Element], cut: Cut, ancestors: Ancestors) -> Bool {
  if @holds_listing(@stranded, open, cut, ancestors) { return true }

  // Once a second listing has lost its end tag, what holds the later ones may have any name.
  if depth >= cut.depth and @holders > @stranded { return true }

  // That city may have ended. But `<hotel></city><city id="1"/></hotel>` has only a stray tag.
  depth == 0 and (@had_listing or (@had_attributes and open.size > 1))
}

// Tells whether another city is open, inside an element from before the cut. With no unpaired end
// tag to go by, one that has ended doesn't count, since a sound listing may have whole cities.
fn LaterCity.is_open(self, depth: Size, open: [Element], cut: Cut, ancestors: Ancestors) -> Bool {
  name = gone_name(cut, ancestors) else return false
  from = max(depth + 1, least_depth(cut))
  city = from + (open[from..].find_where(each => each.name == name) else return false)
  if open[city..].any(each => each.has_attributes) { return true }

  // An end tag that could be an ancestor's is left to test the cut.
  (city < @holders or @had_listing) and not ancestors.has(open[depth].name)
}

// Tells whether another city is open from this depth in, and holds a listing.
fn LaterCity.holds_listing(
  self,
  depth: Size,
  open: [Element],
  cut: Cut,
  ancestors: Ancestors,
) -> Bool {
  from = max(depth, least_depth(cut))
  (@stranded > 0 or gone_count(cut) > 0)
    and from < @holders
    and open[from..@holders].any(each => ancestors.has(each.name))
}

// Returns how many ancestors have ended, or may have, if the listing ended at the cut.
fn gone_count(cut: Cut) -> Size { max(cut.ended, cut.ending.doubt.unsure) }

// Returns the name of the outermost of those.
fn gone_name(cut: Cut, ancestors: Ancestors) -> [u8]? {
  ancestors.name(try Size.of(gone_count(cut) - 1))
}

// Returns the least depth of an element that has taken their place. If they're only in doubt, it
// opened before the cut.
fn least_depth(cut: Cut) -> Size {
  if cut.ended < gone_count(cut) { 0 } else { cut.depth }
}

// Forgets what followed any earlier cut, which has been ruled out.
pub fn LaterCity.note_first_cut(edit self) { self = LaterCity { holders: @holders } }

pub fn LaterCity.note_ancestors_end(edit self, depth: Size) { @stranded = depth }

pub fn LaterCity.note_listing(edit self, depth: Size) { @holders = depth }

pub fn LaterCity.note_start_tag(
  edit self,
  tag: LooseTag,
  depth: Size,
  cut: Cut,
  ancestors: Ancestors,
) {
  is_city = cut.depth == depth and gone_name(cut, ancestors) == tag.name.whole
  if is_city and tag.has_attributes() { @had_attributes = true }
}

// Takes the end tag of the element at this depth, while that's still among the open ones.
pub fn LaterCity.note_close(
  edit self,
  depth: Size,
  open: [Element],
  first_cut: Cut?,
  ancestors: Ancestors,
) {
  if depth < @holders and first_cut is some(cut) and @holds_listing(depth, open, cut, ancestors) {
    @had_listing = true
  }

  @truncate(depth)
}

// Notes that only the outermost `depth` of the elements are still open.
pub fn LaterCity.truncate(edit self, depth: Size) {
  @stranded = min(@stranded, depth)
  @holders = min(@holders, depth)
}
