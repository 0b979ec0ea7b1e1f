// Finds where a listing ends, a token at a time, however it's damaged.
//
// A listing usually ends at its own end tag, but that may be lost. The first sign is the start of
// another listing, or the end of an ancestor, and that place is noted as a cut. It isn't proof,
// since a hotel may list its neighbors or have a <city> of its own. So the search goes on, and the
// tags on the way may rule out a cut (cuts.stet). It ends in one of these ways:
// - The listing's own end tag comes, or a disputed tag turns out to have been that.
// - It falls back on the cut, because no such tag is within the limits, or the one that comes is
//   in another city (later_city.stet).
// - Leftovers takes over, because the listing seems to have ended, but the end tags there could be
//   either its own or its ancestors'.

import ../xml/lexer { LongTag, Token }
import ../xml/tags { Name }
import ./ancestors { Ancestors, Doubt, Ending }
import ./cuts { Cuts }
import ./later_city { LaterCity, Verdict }
import ./leftovers { Leftovers }
import ./loose_tag { LooseTag, Setting }
import ./open_elements { OpenElements }
import ./options { Options }

// A namesake is a tag that pairs with a listing's. An envelope has the same local name, but is in
// another namespace, as an <m:hotel> around each listing is.
type Role = namesake | envelope | other

pub type Boundary {
  open: OpenElements = OpenElements(),
  // A start tag whose end hasn't come yet.
  long_tag: LongTag = LongTag(),
  cuts: Cuts = Cuts(),
  later_city: LaterCity = LaterCity(),
  // Whether any tag has had an ancestor's name.
  has_ancestors_name: Bool = false,
  // Whether an envelope has opened. Damage may close it before its own end tag comes.
  has_envelope: Bool = false,
  // Whether the latest tag could be the feed's last.
  has_closed_root: Bool = false,
  // What takes over if the listing has ended, but may have left end tags with its ancestors' names.
  leftovers: Leftovers? = none,
}

pub inline fn Boundary.new() -> Boundary { Boundary {} }

// Returns the ending that the search may yet fall back on.
pub fn Boundary.fallback(self) -> Ending? { @leftovers?.ending else @cuts.first?.ending }

// Every ending that the search may yet fall back on is between these offsets.
pub spec fn Boundary.is_within(self, from: Int, to: Int) -> Bool {
  @cuts.are_within(from, to) and (if @leftovers is some(rest) { rest.is_within(from, to) })
}

// Reading from `start` to `end` has noted or found no ending after those bytes, and none that's
// before both them and all the earlier endings.
pub spec fn Boundary.stays_within(
  self,
  earlier: Boundary,
  found: Ending?,
  start: Int,
  end: Int,
) -> Bool {
  every from: Int {
    if from <= start and earlier.is_within(from, start) {
      @is_within(from, end) and (if found is some(ending) { from <= ending.at <= end })
    }
  }
}

// Returns where the listing ended, given that the feed has no more bytes. That's none if it's the
// download that broke, since the listing may then turn out to be sound.
pub fn Boundary.at_end_of_feed(self, ancestors: Ancestors) -> Ending? {
  has_closed_root = @leftovers?.has_closed_root(ancestors) else @has_closed_root
  if has_closed_root { @fallback() } else { none }
}

// Takes the next token, from the listing's own start tag on. Returns the listing's ending once
// that's known, which may be before this token.
pub fn Boundary.step(
  edit self,
  token: Token,
  bytes: [u8],
  start: Int,
  edit ancestors: Ancestors,
  options: Options,
) -> Ending? {
  proved require bytes.size == token.size
  claim @stays_within(old self, result, start, start + token.size)

  end = start + token.size
  if edit @leftovers is some(rest) { return rest.step(token, bytes, end, edit ancestors, options) }
  if @cuts.first is some(cut) and end - cut.ending.at > options.max_document_bytes {
    return cut.ending
  }

  if @long_tag.follow(token, bytes) is some(rest) { return @end_long_tag(rest, start) }
  if token.kind is :junk { @note_damage(@open.size() - 1) }

  found = @read_tag(try loose_tag.read(token, bytes), start, edit ancestors, options)
  if found is none and @open.namesakes > options.max_nesting { @fallback() } else { found }
}

// An overlong tag is taken to open an element, until it turns out to end in />.
fn Boundary.end_long_tag(edit self, rest: Token, start: Int) -> Ending? {
  if rest.kind is :empty_tag { @forget_innermost() }
  if @open.size() == 0 { @own_ending(start + rest.size, may_leave_tags: true) } else { none }
}

fn Boundary.read_tag(
  edit self,
  tag: LooseTag,
  start: Int,
  edit ancestors: Ancestors,
  options: Options,
) -> Ending? {
  claim @stays_within(old self, result, start, start + tag.bytes.size)

  // Only a listing that's too large anyway can have this much open, and it mustn't fill the memory.
  // While there's a spare cut, the search's own limit sees to that.
  while @cuts.need_spare() and @open.are_over(options.max_document_bytes) { @forget_innermost() }

  @has_closed_root = false
  if not @has_ancestors_name { @has_ancestors_name = ancestors.has(tag.name.whole) }

  role = @role_of(tag, edit ancestors, options)
  setting = @setting_of(role)
  if role is not :namesake and not tag.is_whole(setting) { @note_damage(@open.size()) }
  if tag.is_end_tag() { return @read_end_tag(tag, role, start, ancestors, options) }

  if @open.size() > 0 and role is not :other and ancestors.is_listing(tag.bytes, options) {
    @later_city.note_listing(@open.size())
    if @cuts.need_spare() { @cut_at(start, unsure: @open.replaced_ancestors(ancestors)) }
  }

  @enter(tag, role, setting, ancestors)
  if @open.size() > 0 { return none }
  @own_ending(start + tag.bytes.size, may_leave_tags: not tag.is_whole(setting))
}

// A tag that's spelled just like this listing's own isn't told apart from it.
fn Boundary.role_of(self, tag: LooseTag, edit ancestors: Ancestors, options: Options) -> Role {
  if tag.name.local != options.listing { return :other }
  name = tag.name.whole
  if @open.size() == 0 or @open.elements[0].name == name { return :namesake }

  is_namesake = if not tag.is_end_tag() {
    ancestors.is_listing(tag.bytes, options)
  } else if @open.innermost_called(name) is some(element) {
    element.is_namesake
  } else {
    not ancestors.has(name) and not @has_envelope
  }

  if is_namesake { :namesake } else { :envelope }
}

// If the listing did end at the cut, a tag that's in no later listing is between listings.
fn Boundary.setting_of(self, role: Role) -> Setting {
  is_between = @cuts.first is not none and @open.namesakes == 1 and role is not :namesake
  if is_between { :between_listings } else { :in_listing }
}

// Takes a start tag or an empty one.
fn Boundary.enter(edit self, tag: LooseTag, role: Role, setting: Setting, ancestors: Ancestors) {
  if @cuts.first is some(cut) {
    @later_city.note_start_tag(tag, @open.size(), cut, ancestors)
  }

  if role is :envelope { @has_envelope = true }
  if tag.is_overlong() { @long_tag.begin(tag.bytes) }
  if tag.opens(setting) or tag.is_overlong() { @open.push(tag, is_namesake: role is :namesake) }
}

fn Boundary.read_end_tag(
  edit self,
  tag: LooseTag,
  role: Role,
  start: Int,
  ancestors: Ancestors,
  options: Options,
) -> Ending? {
  claim @stays_within(old self, result, start, start + tag.bytes.size)

  (name, end) = (tag.name.whole, start + tag.bytes.size)
  may_leave_tags = @open.size() > 1 or not tag.is_whole(:in_listing)

  if @open.find_closed(name, role is :namesake) is some(depth) {
    verdict = @later_city.judge(depth, @open.elements, @cuts.first, ancestors)
    if verdict is :later_city { return @fallback() }
    if depth == 0 {
      return @close_listing(@own_ending(end, may_leave_tags), verdict, ancestors, options)
    }

    @close(name, depth, ancestors)
  } else if @may_be_misspelled(tag.name, ancestors, options) {
    var rest = Leftovers(@lost_ending(start), @open.names(), options)
    rest.take_own(name, end, ancestors)
    @leftovers = rest
  } else if @settle_dispute(name, ancestors) is some(own_end) {
    return @own_ending(own_end, may_leave_tags)
  } else {
    @close_ancestor(name, start, ancestors)

    // An envelope's end tag may be a slip for the listing's.
    if role is :envelope and @cuts.first?.ending.at == start { @cuts.dispute(end, @open.size()) }
  }

  none
}

// Takes what seems to be the listing's own end tag. Returns its ending, unless later tags have to
// decide.
fn Boundary.close_listing(
  edit self,
  ending: Ending,
  verdict: Verdict,
  ancestors: Ancestors,
  options: Options,
) -> Ending? {
  if @open.elements[1..].any(each => ancestors.has(each.name)) {
    @leftovers = Leftovers(ending, @open.names(), options)
    return none
  }

  if verdict is :same_city { return ending }

  // A second such tag isn't disputed, or a mass of them would take quadratic time.
  if @cuts.have_dispute_in(@later_city.stranded) { return @fallback() }
  @cuts.dispute(ending.at, @open.size())
  none
}

// Takes the end tag of an element inside the listing.
fn Boundary.close(edit self, name: [u8], depth: Size, ancestors: Ancestors) {
  @later_city.note_close(depth, @open.elements, @cuts.first, ancestors)
  if depth < @open.size() - 1 { @note_damage(@open.size() - 1) }
  @open.close(name, depth, ancestors)
  @cuts.note_close(name, depth, @open.taken, ancestors)
}

// Takes an end tag that closes nothing in the listing, and so may be an ancestor's.
fn Boundary.close_ancestor(edit self, name: [u8], start: Int, ancestors: Ancestors) {
  @has_closed_root = ancestors.root_is(name)
  height = ancestors.height_of(name, 0) else return
  @note_damage(@open.size() - 1)
  if @cuts.need_spare() { @cut_at(start, ended: height) }
  @later_city.note_ancestors_end(@open.size())
  @open.note_ancestors_end(name, ancestors)
  if not @is_in_second_listing() { @cuts.note_ancestors_end(name, @open.taken, ancestors) }
}

// Tells whether an ancestor's end tag could be a slip for the listing's own, as </hotels> could.
fn Boundary.may_be_misspelled(self, name: Name, ancestors: Ancestors, options: Options) -> Bool {
  is_due = @open.size() == 1 and @cuts.first is none
  is_longer = name.local.starts_with(options.listing) and name.local != options.listing
  is_due and is_longer and ancestors.has(name.whole)
}

// Returns a disputed tag's end, if this end tag shows it to be the listing's. It doesn't if it may
// belong to an envelope that has opened since.
fn Boundary.settle_dispute(self, name: [u8], ancestors: Ancestors) -> Int? {
  if @has_envelope { none } else { @cuts.settle_dispute(name, @open.size(), ancestors) }
}

// Notes damage to the element at this depth, such as a tag that's cut short or missing.
fn Boundary.note_damage(edit self, depth: Int) {
  if not @is_in_second_listing() { @cuts.note_damage(depth) }
}

// A second listing may be broken too, so what's wrong in it says nothing about the first.
fn Boundary.is_in_second_listing(self) -> Bool { @open.namesakes > 1 }

fn Boundary.forget_innermost(edit self) {
  @open.truncate(@open.size() - 1)
  @later_city.truncate(@open.size())
}

fn Boundary.cut_at(edit self, at: Int, unsure: Size = 0, ended: Size = 0) {
  if @cuts.first is none { @later_city.note_first_cut() }
  @cuts.add(@lost_ending(at, unsure), @open.size(), ended)
}

// A listing that has its own end can't have taken an ancestor's, unless a tag in it has that name.
fn Boundary.own_ending(self, at: Int, may_leave_tags: Bool) -> Ending {
  Ending { at, doubt: Doubt { disturbed: Int(may_leave_tags), may_hold_end: @has_ancestors_name } }
}

// One that has lost its end tag may have lost an ancestor's with it.
fn Boundary.lost_ending(self, at: Int, unsure: Size = 0) -> Ending {
  Ending { at, doubt: Doubt { disturbed: max(@open.taken, 1), unsure, may_hold_end: true } }
}
