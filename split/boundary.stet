// Finds where a listing ends, a token at a time, however it's damaged.
//
// A listing's own end tag ends it, whatever is wrong before that. But that tag may be lost. The
// first sign is the start of another listing, or the end of an ancestor, and that place is noted as
// a cut. It isn't proof, since a hotel may list its neighbors or have a <city> of its own, so the
// search goes on. It falls back on the cut if the end tag isn't within the limits.
//
// The tags on the way test the cut. If the listing did end there, they're sound and they close the
// ancestors in order. If they don't, the cut gives way to a later one, or leaves more in doubt.
//
// If a listing may have left behind end tags that look like its ancestors', Leftovers takes over.

import ../xml/lexer { LongTag, Token }
import ../xml/tags { Name }
import ./ancestors { Ancestors, Doubt, Ending, max_search_depth }
import ./cuts { Cuts }
import ./later_city { LaterCity }
import ./leftovers { Leftovers }
import ./loose_tag { LooseTag, Setting }
import ./open_elements { OpenElements }
import ./options { Options }

pub type Boundary {
  open: OpenElements = OpenElements(),
  // A start tag whose end hasn't come yet. It's taken to open the innermost element, until it
  // turns out to end in />.
  long_tag: LongTag = LongTag(),
  cuts: Cuts = Cuts(),
  later_city: LaterCity = LaterCity(),
  // Whether any tag has had an ancestor's name.
  has_ancestors_name: Bool = false,
  // Whether an envelope has opened. Damage may close it before its own end tag comes.
  has_envelope: Bool = false,
  // Whether the latest tag could be the feed's last.
  has_closed_root: Bool = false,
  // What takes over if the listing has ended, but may have left end tags with its ancestors' names.
  leftovers: Leftovers? = none,
}

pub fn Boundary.new() -> Boundary { Boundary {} }

// Returns the ending that the search may yet fall back on.
pub fn Boundary.fallback(self) -> Ending? { @leftovers?.ending else @cuts.first?.ending }

// Every ending that the search may yet fall back on is between these offsets.
pub spec fn Boundary.is_within(self, from: Int, to: Int) -> Bool {
  @cuts.are_within(from, to) and (if @leftovers is some(rest) { rest.is_within(from, to) })
}

// Returns where the listing ended, given that the feed has no more bytes. That's none if it's the
// download that broke, since the listing may then turn out to be sound.
pub fn Boundary.at_end_of_feed(self, ancestors: Ancestors) -> Ending? {
  has_closed_root = @leftovers?.has_closed_root(ancestors) else @has_closed_root
  if has_closed_root { @fallback() } else { none }
}

// Takes the next token, from the listing's own start tag on. Returns the listing's ending once
// that's known, which may be before this token.
pub fn Boundary.step(
  edit self,
  token: Token,
  bytes: [u8],
  start: Int,
  edit ancestors: Ancestors,
  options: Options,
) -> Ending? {
  proved require bytes.size == token.size
  claim every from: Int {
    if from <= start and (old self).is_within(from, start) {
      @is_within(from, start + token.size)
        and (if result is some(ending) { from <= ending.at <= start + token.size })
    }
  }

  end = start + token.size
  if edit @leftovers is some(rest) { return rest.step(token, bytes, end, edit ancestors, options) }
  if @cuts.first is some(cut) and end - cut.ending.at > options.max_document_bytes {
    return cut.ending
  }

  if @long_tag.follow(token, bytes) is some(rest) and rest.kind is :empty_tag {
    @truncate(@open.size() - 1)
    if @open.elements.is_empty() { return @own_ending(start + rest.size, may_leave_tags: true) }
  }

  if token.kind is :junk { @note_damage(@open.size() - 1) }
  tag = try loose_tag.read(token, bytes)
  if @cuts.need_spare() { @forget_beyond(options.max_document_bytes) }

  name = tag.name
  may_leave_tags = @open.size() > 1 or token.fault is not none
  @has_closed_root = false
  if not @has_ancestors_name { @has_ancestors_name = ancestors.has(name.whole) }
  is_namesake =
    name.local == options.listing and not @is_envelope(name, bytes, edit ancestors, options)

  // If the listing did end at the cut, this tag is between listings.
  is_between = @cuts.first is not none and @open.namesakes == 1 and not is_namesake
  setting: Setting = if is_between { :between_listings } else { :in_listing }
  if not is_namesake and not tag.is_whole(setting) { @note_damage(@open.size()) }
  if tag.is_end_tag() {
    if @open.find_closed(name.whole, is_namesake) is some(depth) {
      verdict = @later_city.judge(depth, @open.elements, @cuts.first, ancestors)
      if verdict is :later_city { return @fallback() }
      if depth == 0 and @open.elements[1..].any(open => ancestors.has(open.name)) {
        @leftovers = Leftovers(@own_ending(end, may_leave_tags), @open.names(), options)
        return none
      }

      if verdict is :unclear {
        // A second such tag isn't disputed, or a mass of them would take quadratic time.
        if @cuts.have_dispute_in(@later_city.stranded) { return @fallback() }
        @cuts.dispute(end, @open.size())
      } else {
        @close(name, depth, ancestors)
      }
    } else if @may_be_misspelled(name, ancestors, options) {
      ending = Ending {
        at: start,
        doubt: Doubt { disturbed: max(@open.taken, 1), may_hold_end: true },
      }

      var rest = Leftovers(ending, @open.names() + [copy name.whole], options)
      found = rest.step(token, bytes, end, edit ancestors, options)
      @leftovers = rest
      return found
    } else if not @has_envelope
        and @cuts.settle_dispute(name.whole, @open.size(), ancestors) is some(own_end) {
      return @own_ending(own_end, may_leave_tags)
    } else {
      @close_ancestor(name.whole, start, ancestors)

      // An envelope's end tag may be a slip for the listing's.
      if @cuts.first?.ending.at == start and name.local == options.listing {
        @cuts.dispute(end, @open.size())
      }

      @has_closed_root = ancestors.root_is(name.whole)
    }
  } else {
    if not @open.elements.is_empty() and ancestors.is_listing(bytes, options) {
      @later_city.note_listing(@open.size())
      if @cuts.need_spare() { @cut_at(start, unsure: @open.replaced_ancestors(ancestors)) }
    }

    if @cuts.first is some(cut) {
      @later_city.note_start_tag(tag, @open.size(), cut, ancestors)
    }

    if name.local == options.listing and not is_namesake { @has_envelope = true }
    if tag.is_overlong() { @long_tag.begin(bytes) }
    if tag.opens(setting) or tag.is_overlong() { @open.push(tag, is_namesake) }
  }

  if @open.elements.is_empty() { return @own_ending(end, may_leave_tags) }
  if @open.namesakes > options.max_nesting { @fallback() } else { none }
}

// A listing that has its own end can't have taken an ancestor's, unless a tag in it has that name.
fn Boundary.own_ending(self, at: Int, may_leave_tags: Bool) -> Ending {
  Ending { at, doubt: Doubt { disturbed: Int(may_leave_tags), may_hold_end: @has_ancestors_name } }
}

// Tells whether an ancestor's end tag could be a slip for the listing's own, as </hotels> could.
fn Boundary.may_be_misspelled(self, name: Name, ancestors: Ancestors, options: Options) -> Bool {
  is_due = @open.size() == 1 and @cuts.first is none
  is_longer = name.local.starts_with(options.listing) and name.local != options.listing
  is_due and is_longer and ancestors.has(name.whole)
}

// Tells whether a tag with the listings' local name is in another namespace, as an <m:hotel> around
// each listing is. One that's spelled just like this listing's own isn't told apart.
fn Boundary.is_envelope(
  self,
  name: Name,
  tag: [u8],
  edit ancestors: Ancestors,
  options: Options,
) -> Bool {
  own = @open.elements.first() else return false
  if own.name == name.whole { return false }
  if not tag.starts_with("</") { return not ancestors.is_listing(tag, options) }

  match @open.elements.last_items(max_search_depth).last_where(open => open.name == name.whole) {
    some(open) => not open.is_namesake
    none => ancestors.has(name.whole) or @has_envelope
  }
}

fn Boundary.cut_at(edit self, at: Int, unsure: Size = 0, ended: Size = 0) {
  if @cuts.first is none { @later_city.note_first_cut() }
  doubt = Doubt { disturbed: max(@open.taken, 1), unsure, may_hold_end: true }
  @cuts.add(Ending { at, doubt }, @open.size(), ended)
}

// Keeps only the outermost `depth` of the open elements.
fn Boundary.truncate(edit self, depth: Size) {
  @open.truncate(depth)
  @later_city.truncate(depth)
}

// Only a listing that's too large anyway can have this much open, and it mustn't fill the memory.
// While there's a spare cut, the search's own limit sees to that.
fn Boundary.forget_beyond(edit self, max_bytes: Size) {
  while @open.are_over(max_bytes) { @truncate(@open.size() - 1) }
}

fn Boundary.close(edit self, name: Name, depth: Size, ancestors: Ancestors) {
  @later_city.note_close(depth, @open.elements, @cuts.first, ancestors)
  if depth < @open.size() - 1 { @note_damage(@open.size() - 1) }

  @open.close(name.whole, depth, ancestors)
  @truncate(depth)
  @cuts.note_close(name.whole, depth, @open.taken, ancestors)
}

// Takes an end tag that closes nothing in the listing, and so may be an ancestor's.
fn Boundary.close_ancestor(edit self, name: [u8], start: Int, ancestors: Ancestors) {
  height = ancestors.height_of(name, 0) else return
  @note_damage(@open.size() - 1)
  if @cuts.need_spare() { @cut_at(start, ended: height) }
  @later_city.note_ancestors_end(@open.size())
  @open.note_ancestors_end(name, ancestors)

  // Inside a second broken listing, the tag says nothing about the first.
  if @open.namesakes <= 1 { @cuts.note_ancestors_end(name, @open.taken, ancestors) }
}

// Notes damage to the element at this depth, such as a tag that's cut short or missing. Inside a
// second broken listing, that says nothing about the first.
fn Boundary.note_damage(edit self, depth: Int) {
  if @open.namesakes <= 1 { @cuts.note_damage(depth) }
}
