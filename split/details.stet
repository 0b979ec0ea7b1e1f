// The open ancestors' details, which are their children with a name that's carried.

import ../xml/fault { Fault, Problem }
import ../xml/grammar
import ./ancestors { Ancestors }
import ./options { Options }

// `depth` is its parent's, which is 0 for the root.
pub data Detail { start: Int, depth: Size, xml: List<u8> } where xml.starts_with("<")

// One ancestor's details of one name, which add up and are replaced together. A group that has a
// fault can't be carried, so it keeps only its size.
pub data Group {
  name: List<u8>,
  depth: Size,
  start: Int,
  size: Size,
  kept: List<Detail> = [],
  fault: Fault? = none,
}

// Only well-formed details are kept, and none is missing unless there's a fault to report.
spec fn Group.is_sound(self) -> Bool {
  (every detail in @kept { grammar.is_element(detail.xml) })
    and (@fault is not none or @size == @kept.sum(detail => detail.xml.size))
}

// Checks one more detail as a listing would be in its place, and keeps it if it's sound.
fn Group.add(edit self, xml: [u8], start: Int, edit ancestors: Ancestors, options: Options) {
  proved require @is_sound()
  claim @is_sound() and ancestors.tags() == (old ancestors).tags()

  @size += xml.size
  if @fault is not none { return }
  size = ancestors.check(xml, options) catch fault {
    return @spoil(:broken_ancestor, start + fault.at)
  }

  if size < xml.size { return @spoil(:broken_ancestor, start + size) }
  @kept.push(Detail { start, depth: @depth, xml })
}

fn Group.spoil(edit self, problem: Problem, at: Int) {
  @fault = @fault else Fault { problem, at }
  @kept = []
}

pub type Details {
  // From the root in. Only the innermost ancestor's can change.
  groups: List<Group> = [],
  pub readonly size: Size = 0,
  // Where the latest listing began. It was inside the ancestor of each group from before it.
  listing_at: Int = 0,
  // The groups that have been replaced since then, which are all one ancestor's.
  replaced: List<Group> = [],
}
  claim @size == @groups.sum(group => group.size)
  claim every group in @groups { group.is_sound() }
  claim every group in @replaced { group.is_sound() }

pub fn Details.new() -> Details { Details {} }

pub data SavedDetails { groups: List<Group>, listing_at: Int, replaced: List<Group> }

// Tells whether these could be the details of that many ancestors.
pub fn SavedDetails.fits(self, ancestor_count: Int) -> Bool {
  @groups.map(group => group.depth).is_sorted()
    and @groups.all(group => group.depth < ancestor_count)
    and @replaced.all(
      group => group.depth < ancestor_count and @replaced.first()?.depth == group.depth
    )
}

pub fn Details.save(self) -> SavedDetails {
  SavedDetails { groups: @groups, listing_at: @listing_at, replaced: @replaced }
}

pub fn restore(saved: SavedDetails, ancestors: Ancestors, options: Options) -> Details {
  groups = check_again(saved.groups, ancestors, options)
  replaced = check_again(saved.replaced, ancestors, options)
  Details { groups, size: groups.sum(group => group.size), listing_at: saved.listing_at, replaced }
}

// As with the ancestors' tags, not even a forged checkpoint can lead to a malformed document.
fn check_again(saved: [Group], take ancestors: Ancestors, options: Options) -> List<Group> {
  claim every group in result { group.is_sound() }

  var checked = List<Group>()
  for each in reverse saved {
    while ancestors.size() > each.depth + 1 { ancestors.leave() }
    var group = Group { ..each, size: if each.fault is none { 0 } else { each.size }, kept: [] }
    for detail in each.kept { group.add(detail.xml, detail.start, edit ancestors, options) }
    checked.push(group)
  }

  checked.reverse()
  checked
}

// Adds a detail to the innermost ancestor. `xml` is none if it was too large to hold.
pub fn Details.add(
  edit self,
  name: [u8],
  start: Int,
  size: Size,
  xml: [u8]?,
  edit ancestors: Ancestors,
  options: Options,
) {
  claim ancestors.tags() == (old ancestors).tags()

  depth = ancestors.size() - 1
  var group = @take_group(name, depth) else Group { name, depth, start, size: 0 }
  if group.start < @listing_at {
    @replaced.push(group)
    group = Group { name, depth, start, size: 0 }
  }

  // The ancestor's other groups may yet be replaced by smaller ones, so they don't count here.
  outer_size = @size - @groups[@first_at(depth)..].sum(each => each.size)
  if xml is some(bytes) and outer_size + group.size + size <= options.max_document_bytes {
    group.add(bytes, start, edit ancestors, options)
  } else {
    group.spoil(:too_large, start)
    group.size += size
  }

  @push(group)
}

// Returns where the groups from this depth in begin.
fn Details.first_at(self, depth: Size) -> Size {
  (@groups.find_last_where(group => group.depth < depth) else -1) + 1
}

fn Details.take_group(edit self, name: [u8], depth: Size) -> Group? {
  first = @first_at(depth)
  group = @groups.remove(first + try @groups[first..].find_where(each => each.name == name))
  @size -= group.size
  group
}

fn Details.take_groups(edit self, depth: Size) -> List<Group> {
  taken = @groups.split_off(@first_at(depth))
  @size -= taken.sum(group => group.size)
  taken
}

fn Details.push(edit self, take group: Group) {
  proved require group.is_sound()

  @size += group.size
  @groups.push(group)
}

// Forgets the details of the ancestor at this depth, which has ended.
pub fn Details.leave(edit self, depth: Size) {
  _ = @take_groups(depth)
  @replaced.retain(group => group.depth < depth)
}

pub fn Details.note_listing(edit self, start: Int) {
  @listing_at = start
  @replaced.clear()
}

// Puts the details of the ancestor at this depth back as they were at its last listing.
pub fn Details.drop_recent(edit self, depth: Size) {
  var own = @take_groups(depth)
  own.retain(group => group.start < @listing_at)
  if @replaced.first()?.depth == depth { own.append(@replaced.take()) }
  for group in take own { @push(group) }
}

pub spec fn Details.are_whole(self) -> Bool {
  every group in @groups { group.fault is none }
}

// Returns why the listing at `start` can't carry these details in `room` bytes, if it can't.
pub fn Details.fault(self, start: Int, room: Int) -> Fault? {
  claim (result is none) == (@size <= room and @are_whole())

  too_large = Fault { problem: :too_large, at: start }
  if @size > room { return too_large }

  // A group that was let go may fit by now, if the feed was resumed with a higher limit.
  faults = @groups.filter_map(group => group.fault)
  first = try faults.min_by(each => each.at)
  if first.problem is :too_large { too_large } else { first }
}

// Returns the bytes that follow each ancestor's start tag, up to the last that has any.
pub fn Details.by_depth(self) -> List<List<u8>> {
  proved require @are_whole()
  claim every each in result { grammar.are_elements(each) }
  claim result.sum(each => each.size) == @size

  var all = @groups.flat_map(group => group.kept), joined = List<List<u8>>()
  proof none_is_missing(@groups)
  all.sort_by(detail => detail.start)
  for done, detail in all {
    invariant every each in joined { grammar.are_elements(each) }
    invariant joined.sum(each => each.size) == all[..done].sum(each => each.xml.size)

    joined.grow_to(detail.depth + 1, [])
    proof grammar.add_element(joined[detail.depth], detail.xml)
    joined[detail.depth].extend(detail.xml)
  }

  joined
}

proof fn none_is_missing(groups: [Group]) {
  require every group in groups { group.is_sound() and group.fault is none }
  claim groups.flat_map(group => group.kept).sum(each => each.xml.size)
    == groups.sum(group => group.size)

  if groups.size > 0 { none_is_missing(groups[..groups.size - 1]) }
}
