// The elements that are open around a listing, whose tags and namespaces it inherits.

import ../xml/element
import ../xml/fault { Fault }
import ../xml/grammar
import ../xml/lexer
import ../xml/namespaces { Scope }
import ../xml/tags { Name }
import ./inherited { Tag, declaration, end_tags, opening }
import ./options { Options }
import ./wrappers

// How many open elements an end tag is compared with. It only matters to where damage is taken to
// end, and it keeps a mass of stray tags from taking quadratic time.
pub const max_search_depth = 64

// What the listings inside an element have left behind, from the least doubt to the most. After an
// `untidy` one, some of its end tags may be yet to come. A `ragged` one may also have taken this
// element's. After an `unsure` one, this element may have been closed and another opened.
pub type Aftermath = no_listings | clean | untidy | ragged | unsure

// What one listing leaves behind. It disturbs some of the innermost ancestors, in which end tags
// may then turn up unpaired, and it leaves some unsure. One that's only disturbed is ragged if the
// listing may hold an ancestor's end tag, and is otherwise untidy.
pub data Doubt { disturbed: Size = 0, unsure: Size = 0, may_hold_end: Bool = false }

pub fn Doubt.join(self, other: Doubt) -> Doubt {
  Doubt {
    disturbed: max(@disturbed, other.disturbed),
    unsure: max(@unsure, other.unsure),
    may_hold_end: @may_hold_end or other.may_hold_end,
  }
}

// Where a listing ends, and what it leaves behind.
pub data Ending { at: Int, doubt: Doubt }

type Ancestor {
  tag: List<u8>,
  name: List<u8>,
  // The scope's level from before the tag's own declarations.
  level: Size,
  // Why the listings inside it can't be wrapped, if they can't.
  fault: Fault?,
  aftermath: Aftermath = :no_listings,
}

pub type Ancestors {
  open: List<Ancestor> = [],
  scope: Scope,
  // How many bytes `wrap` adds to a listing and its details, if it leaves nothing out.
  pub readonly wrapping_size: Int = declaration.size,
}
  claim @wrapping_size == declaration.size + @open.sum(each => each.tag.size + each.name.size + 3)
  claim every each in @open { each.is_as_written() }

  // A fault spoils all that's inside it.
  claim every depth in 1..@open.size {
    @open[depth].fault is not none or @open[depth - 1].fault is none
  }

  // Up to the first fault, the namespaces are just those that the open tags declare.
  claim if @open.last()?.fault is none { @scope.declared == inherited.declarations(@tags()) }
  claim every depth, each in @open {
    each.level <= (@open.get(depth + 1)?.level else @scope.declared.size)
      and each.level <= @scope.declared.size
      and (if depth == 0 or @open[depth - 1].fault is none {
        @scope.declared[..each.level] == inherited.declarations(@tags()[..depth])
      })
  }

spec fn Ancestor.is_as_written(self) -> Bool {
  lexer.opens_element(@tag)
    and @name == inherited.name_in(@tag)
    and (@fault is not none or grammar.is_tag(@tag, @name, ">"))
}

pub spec fn Ancestors.tags(self) -> [Tag] { @open.map(each => each.tag) }

pub fn Ancestors.new() -> Ancestors { Ancestors { scope: Scope() } }

pub data SavedAncestor { tag: List<u8>, fault: Fault?, aftermath: Aftermath }

pub fn Ancestors.save(self) -> List<SavedAncestor> {
  claim result.map(each => each.tag) == @tags() and @is_restored_from(result)
  claim can_restore(result)

  @open.map(each => SavedAncestor { tag: each.tag, fault: each.fault, aftermath: each.aftermath })
}

pub spec fn can_restore(saved: [SavedAncestor]) -> Bool {
  every each in saved { lexer.opens_element(each.tag) }
}

// The tags and the doubts are the same, and no fault is forgotten.
pub spec fn Ancestors.is_restored_from(self, saved: [SavedAncestor]) -> Bool {
  @open.size == saved.size and every depth, each in saved {
    @open[depth].tag == each.tag
      and @open[depth].aftermath == each.aftermath
      and (each.fault is none or @open[depth].fault == each.fault)
  }
}

// Each tag is checked again, so not even a forged checkpoint can lead to a malformed document.
pub fn restore(saved: [SavedAncestor]) -> Ancestors? {
  claim (result is not none) == can_restore(saved)
  claim if result is some(restored) { restored.is_restored_from(saved) }

  var ancestors = Ancestors()
  for done, each in saved {
    invariant can_restore(saved[..done]) and ancestors.is_restored_from(saved[..done])

    if not lexer.can_open_element(each.tag) { return none }
    ancestors.enter(each.tag, 0)
    edit entered = ancestors.open.last() else panic("it was just entered")
    entered.fault = each.fault else entered.fault
    entered.aftermath = each.aftermath
  }

  ancestors
}

pub fn Ancestors.is_empty(self) -> Bool { @open.is_empty() }

pub fn Ancestors.size(self) -> Size { @open.size }

// Returns the name of the ancestor that's `height` above the parent.
pub fn Ancestors.name(self, height: Size) -> [u8]? {
  (try @open.get(@open.size - 1 - height)).name[..]
}

// Returns the height of the innermost ancestor with this name, from the height `from` up.
pub fn Ancestors.height_of(self, name: [u8], from: Size) -> Size? {
  for height in from..min(@open.size, max_search_depth) {
    if @name(height) == name { return height }
  }

  none
}

// Returns the heights of the ancestors with each name, from the innermost out.
pub fn Ancestors.heights(self) -> Map<List<u8>, List<Size>> {
  var heights = Map<List<u8>, List<Size>>()
  for depth, each in reverse @open {
    heights.get_or_insert(each.name, []).push(@open.size - 1 - depth)
  }

  heights
}

pub fn Ancestors.root_is(self, name: [u8]) -> Bool {
  @open.first() is some(root) and root.name == name
}

pub fn Ancestors.has(self, name: [u8]) -> Bool { @height_of(name, 0) is not none }

// Returns the reason that a listing here can't be wrapped, if there is one.
pub fn Ancestors.fault(self) -> Fault? { (try @open.last()).fault }

// Opens an element whose tag begins at the offset `start`. A malformed tag spoils only the
// listings inside it.
pub fn Ancestors.enter(edit self, tag: [u8], start: Int) {
  proved require lexer.opens_element(tag)
  claim @tags() == (old self).tags() + [tag]

  name = lexer.name_of(tag).whole
  level = @scope.level()
  var fault = @fault()
  enter_scope(edit @scope, tag) catch found {
    fault = fault else Fault { problem: :broken_ancestor, at: start + found.at }
  }

  ancestor = Ancestor { tag, name, level, fault }
  @wrapping_size += ancestor.size()
  @open.push(ancestor)
}

pub fn Ancestors.leave(edit self) {
  claim @tags() == (old self).tags()[..(old self).tags().size - 1]

  ancestor = @open.pop() else panic("only an open element is closed")
  @scope.restore(ancestor.level)
  @wrapping_size -= ancestor.size()
}

// Notes how a listing in the innermost element ended.
pub fn Ancestors.note(edit self, doubt: Doubt, end: Int) {
  claim @tags() == (old self).tags()

  reach = max(max(doubt.disturbed, doubt.unsure), 1)
  for height in 0..min(reach, @open.size) {
    invariant @open.size == (old @open).size and every depth, each in @open {
      before = (old @open)[depth]
      each.tag == before.tag
        and each.name == before.name
        and each.level == before.level
        and (each.fault is none)
          == (before.fault is none and depth < @open.size - min(height, doubt.unsure))
    }

    @open[@open.size - 1 - height].note(doubt.aftermath(height), end)
  }
}

fn Doubt.aftermath(self, height: Size) -> Aftermath {
  if height < @unsure { return :unsure }
  if height >= @disturbed { :clean } else if @may_hold_end { :ragged } else { :untidy }
}

fn Ancestor.note(edit self, aftermath: Aftermath, end: Int) {
  if Int(aftermath) > Int(@aftermath) { @aftermath = aftermath }
  if aftermath is :unsure and @fault is none {
    @fault = Fault { problem: :unsure_ancestor, at: end }
  }
}

pub fn Ancestors.may_have_leftovers(self) -> Bool {
  @open.last() is some(parent) and parent.aftermath is :untidy | :ragged | :unsure
}

// What an end tag does outside the listings. Only a mismatch that a broken listing can account for
// is passed over, since any other would leave each later listing's ancestors in doubt.
pub type Closing = parent | parent_and_more | stray | mismatch

pub fn Ancestors.closing(self, name: Name, options: Options) -> Closing {
  parent = @open.last() else return :mismatch
  if parent.name == name.whole { return :parent }
  if @has(name.whole) {
    return if parent.aftermath is :ragged | :unsure { :parent_and_more } else { :mismatch }
  }

  is_extra = parent.aftermath is :clean and name.local == options.listing
  if @may_have_leftovers() or is_extra { :stray } else { :mismatch }
}

fn Ancestor.size(self) -> Int { @tag.size + "</>".size + @name.size }

fn enter_scope(edit scope: Scope, tag: [u8]) {
  (parsed, attributes) = tags.read_lone_tag(tag)
  scope.enter(parsed, attributes)
}

// Tells whether a start tag begins a listing here. If damage hides its namespace, it does, so that
// it's reported and not passed over.
pub fn Ancestors.is_listing(edit self, tag: [u8], options: Options) -> Bool {
  claim @open == old @open
  claim result or inherited.is_no_listing(@tags(), tag, options)
  claim if result { lexer.tag_name(tag)?.local == options.listing.bytes }

  name = lexer.tag_name(tag) else return false
  if name.local != options.listing { return false }
  wanted = options.namespace else return true
  if @fault() is not none { return true }

  level = @scope.level()
  is_match = {
    enter_scope(edit @scope, tag)
    @scope.uri(name.prefix) == wanted.bytes
  } catch _ {
    true
  }

  @scope.restore(level)
  is_match
}

// Checks the listing at the start of `bytes` against these namespaces, and returns its size.
pub fn Ancestors.check(edit self, bytes: [u8], options: Options) -> Size fails Fault {
  require bytes.size > 0
  require bytes[0] == '<'
  claim if succeeds { 0 < result <= bytes.size }
  claim if succeeds { grammar.is_element(bytes[..result]) }
  claim @open == old @open

  element.check(bytes, edit @scope, options.max_nesting)
}

// Returns a document in which a checked listing has the same ancestors as it had in the feed, less
// the wrappers to omit. `details` has what follows each one's start tag, from the root in.
pub fn Ancestors.wrap(self, listing: [u8], details: [List<u8>], options: Options) -> List<u8> {
  require @fault() is none, details.size <= @size()
  proved require every each in details { grammar.are_elements(each) }
  proved require details.is_empty() or not options.carry.is_empty()
  claim inherited.wraps(result, @tags(), listing, options)
  claim if grammar.is_element(listing) { inherited.is_well_formed(result) }
  claim result.size <= @wrapping_size + details.sum(each => each.size) + listing.size

  omitted: List<Bool> = if options.omit.is_empty() {
    []
  } else {
    wrappers.to_omit(@open.map(each => each.tag[..]), details, listing, options)
  }

  @write(listing, details, omitted)
}

fn Ancestors.write(self, listing: [u8], details: [List<u8>], omitted: [Bool]) -> List<u8> {
  proved require @fault() is none, details.size <= @size()
  proved require every each in details { grammar.are_elements(each) }
  proved require every depth, each in details { each.is_empty() or omitted.get(depth) != true }
  spec shown = inherited.without(omitted, @tags())
  claim result == inherited.document(shown, details, listing)
  claim if grammar.is_element(listing) { inherited.is_well_formed(result) } by {
    prove every height in 0..@open.size { @open[@open.size - 1 - height].fault is none }
    prove every each in @open { each.fault is none }
    inherited.stays_an_element(shown, details, listing)
    prove result[declaration.size..] == opening(shown, details) + listing + end_tags(shown)
  }

  claim result.size <= @wrapping_size + details.sum(each => each.size) + listing.size by {
    inherited.omitting_adds_nothing(omitted, @tags())
  }

  // A batch's limit counts only the bytes that are written, so no more than those are reserved.
  var size = @wrapping_size + details.sum(each => each.size) + listing.size
  for depth, is_omitted in omitted {
    if is_omitted { size -= @open[depth].size() }
  }

  var document = List<u8>()
  document.reserve_exact(size)
  document.extend(declaration)
  for depth, ancestor in @open {
    invariant document == declaration.bytes + opening(shown[..depth], details)

    if omitted.get(depth) != true { document.extend(ancestor.tag) }
    if details.get(depth) is some(own) { document.extend(own) }
  }

  document.extend(listing)
  for depth, ancestor in reverse @open {
    invariant document
      == declaration.bytes + opening(shown, details) + listing + end_tags(shown[depth..])

    if omitted.get(depth) == true { continue }
    document.extend("</")
    document.extend(ancestor.name)
    document.push('>')
  }

  document
}
