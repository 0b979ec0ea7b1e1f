// Turns the feed's bytes into listings, one at a time.
//
// A listing that's sound and wholly in memory is checked and wrapped in one pass. Any other is
// first followed to its end by a Boundary, and then checked.

part reader_trail

import ../xml/chars { spaces }
import ../xml/element
import ../xml/fault { Fault, Problem }
import ../xml/lexer { Lexer, Token }
import ../xml/prolog
import ../xml/tags
import ./ancestors { Ancestors, Doubt, Ending }
import ./boundary { Boundary }
import ./carrier { Carrier }
import ./checkpoint { Checkpoint, Mark, ResumeError, max_overlap }
import ./feed { Feed }
import ./listing { Document, Listing, Reject }
import ./options { Options }
import ./overruns { Overruns }
import ./trail { Place, Trail }
import ./window { Window }
import ../xml/grammar

// How much of a rejected listing's tag is quoted.
const max_quoted_bytes = 200

// A listing whose end hasn't been found yet.
type Pending { start: Int, tag: Text, boundary: Boundary, overruns: Overruns }

pub type Reader {
  pub readonly options: Options,
  window: Window,
  // The offset of the next token.
  at: Int = 0,
  lexer: Lexer,
  pub readonly ancestors: Ancestors,
  // This is none unless there are names to carry.
  carrier: Carrier?,
  pending: Pending? = none,
  has_root: Bool = false,
  // The latest place to resume from. It moves whenever the ancestors change, so they always agree.
  pub readonly mark: Mark,
  // Whether the bytes before the mark are known to be this feed's.
  is_verified: Bool = false,
  // What the listing that was just returned leaves behind. The mark is still before that listing.
  unsettled: Doubt? = none,
  // There's no use in reading again until the window reaches this offset.
  retry_at: Int = 0,
  pub readonly is_finished: Bool = false,
  is_truncated: Bool = false,
  pub readonly trail: ProofOnly<Trail>,
}
  // No listing is passed over, and each document has the ancestors that are open in the feed.
  claim @trail.accounts_for(@window.feed, @options)
  claim @has_root or @ancestors.is_empty()
  claim (@carrier is none) == @options.carry.is_empty()
  claim @mark.at <= @at
  claim if @pending is some(pending) {
    @unsettled is none
      and @mark.at <= pending.start <= @at
      and @window.feed.has(pending.start, @at)
      and pending.boundary.is_within(pending.start, @at)
  }

// The listings that were returned end by this offset, and those to come begin at or after it.
pub spec fn Reader.reached(self) -> Int {
  if @unsettled is none { @mark.at } else { @at }
}

pub spec fn Reader.feed(self) -> Feed { @window.feed }

pub fn Reader.new(options: Options) -> Reader {
  carried: Carrier? = if options.carry.is_empty() { none } else { Carrier() }
  starting_at(Mark { at: 0, overlap: [] }, Ancestors(), carried, options)
}

pub fn Reader.resume(options: Options, saved: [u8]) -> Reader fails ResumeError {
  claim if succeeds { checkpoint.resumes_at(saved, result.reached()) }
  claim if succeeds { checkpoint.holds(saved, result.ancestors, options) }
  claim succeeds == checkpoint.suits(saved, options)

  place = checkpoint.decode(saved) else fail :damaged
  if place.listing != options.listing or place.namespace != options.namespace {
    fail :other_listings
  }

  if not place.carries_the_same(options) { fail :other_carry }

  open = ancestors.restore(place.ancestors) else fail :damaged
  carried = place.carrier?.restore(place.mark.at, open, options)
  starting_at(place.mark, open, carried, options)
}

fn starting_at(
  take mark: Mark,
  take open: Ancestors,
  take carried: Carrier?,
  options: Options,
) -> Reader {
  proved require (carried is none) == options.carry.is_empty()

  Reader {
    options,
    window: Window(mark.at - mark.overlap.size),
    at: mark.at,
    lexer: Lexer(),
    trail: proof_only(trail.starting_at(mark.at, open.tags())),
    has_root: mark.at > 0 or not open.is_empty(),
    ancestors: open,
    carrier: carried,
    mark,
  }
}

// Returns a checkpoint from just before the listing that the latest call of `next` returned, or
// from after every listing so far if it returned none or failed.
pub fn Reader.checkpoint(self) -> List<u8> {
  claim checkpoint.resumes_at(result, @mark.at) and checkpoint.holds(result, @ancestors, @options)

  Options { listing, namespace, .. } = @options
  Checkpoint {
    mark: @mark,
    ancestors: @ancestors.save(),
    listing,
    namespace,
    carrier: @carrier?.save(@options),
  }.encode()
}

fn Reader.move_mark(edit self) {
  proved require @pending is none

  @mark = Mark { at: @at, overlap: @window.slice(max(@at - max_overlap, 0), @at) }
  @carrier?.record(@window, @at, @options)
}

// Returns the offset of the next byte to push.
pub fn Reader.offset(self) -> Int { @window.end() }

pub fn Reader.push(edit self, bytes: [u8]) {
  proof trail.stays_true(@trail, @feed(), bytes, @options)
  @window.push(bytes, max(@needed_from() - max_overlap, @window.start))
}

// Says that no more bytes will come. Don't call it after a failure.
pub fn Reader.finish(edit self) {
  proved require @is_on_trail()

  @is_finished = true

  // The end of the feed ends a pending listing, but a break in the download mustn't, since the
  // checkpoint would then be past it. So a copy reads on first, to see which this is.
  @is_truncated = read_to_end(self)?.problem == :truncated
}

// Returns the failure that a finished reader ends with, if any.
fn read_to_end(take reader: Reader) -> Fault? {
  proved require reader.is_on_trail()

  loop {
    found = reader.next() catch fault { return fault }
    if found is none { return none }
  }
}

// A listing's bytes are let go as soon as it's known to be too large.
fn Reader.needed_from(self) -> Int {
  pending = @pending else return @carrier?.needed_from(@at, @options) else @at
  earliest_end = pending.boundary.fallback()?.at else @at
  if earliest_end - pending.start <= @room() { pending.start } else { earliest_end }
}

// Returns the size of the largest listing that can be wrapped here.
fn Reader.room(self) -> Int { @options.max_document_bytes - @ancestors.wrapping_size }

// Returns the next listing, or none if more bytes are needed or the feed is done. Don't call it
// again after a failure.
pub fn Reader.next(edit self) -> Listing? fails Fault {
  proved require @is_on_trail()
  claim @is_mark_on_trail() and (fails or @is_on_trail())

  // Each listing on the trail is returned, and the feed isn't done until the trail is at its end.
  claim @trail.continues(old @trail, if succeeds { result } else { none })
  claim if succeeds and result is none and @is_finished { @trail.passes(@feed().end(), []) }

  claim if succeeds and result is some(:document(document)) {
    document.xml.size <= @options.max_document_bytes
  }

  claim @feed() == (old self).feed()
  claim if succeeds and result is some(:document(document)) {
    @feed().gives(document, @ancestors.tags(), @options)
  }

  // The mark is after every earlier listing and before this one, so resuming can't repeat any.
  claim (old self).reached() <= @mark.at
  claim if succeeds and result is some(found) {
    @mark.at <= found.start() <= found.end() and found.end() == @reached()
  } else {
    @mark.at == @reached()
  }

  if @unsettled.take() is some(doubt) {
    @ancestors.note(doubt, @at)
    @move_mark()
  }

  if not @verify() or (@window.end() < @retry_at and not @is_finished) { return none }

  while @next_token() is some(token) {
    // The trail keeps up with the reader, and has met no listing yet.
    invariant @is_on_trail() and @trail.continues(old @trail, none)

    found = @read_token(token)
    if found is not none { return found }
  }

  // An unfinished tag is read again from its start. Waiting until there's twice as much of it keeps
  // a long one that arrives in small pieces from taking quadratic time.
  @retry_at = @window.end() + (@window.end() - @at)
  if not @is_finished or @is_complete() { return none }

  if not @is_truncated and @pending?.boundary.at_end_of_feed(@ancestors) is some(ending) {
    found = @end_listing(ending)
    @extend_trail(proof_only(found))
    return found
  }

  fail Fault { problem: :truncated, at: @window.end() }
}

// Compares the first bytes with the checkpoint's. Returns false until they've all arrived.
fn Reader.verify(edit self) -> Bool {
  if @is_verified { return true }
  if not @mark.overlap.starts_with(@window.rest(@window.start).first_items(@mark.overlap.size)) {
    fail Fault { problem: :feed_changed, at: @window.start }
  }

  @is_verified = @window.end() >= @mark.at
  if @is_finished and not @is_verified { fail Fault { problem: :truncated, at: @window.end() } }
  @is_verified
}

fn Reader.next_token(edit self) -> Token? {
  proved require @is_on_trail() and @unsettled is none
  claim if succeeds {
    if result is some(token) { @is_next(token) } else { @is_on_trail() }
  }

  bytes = @window.rest(@at)
  max_size = @options.max_document_bytes
  if not @has_root and @lexer.section is none {
    piece = prolog.read(bytes.first_items(max_size), @at == 0) catch fault {
      fail fault.shifted(@at)
    }

    match piece {
      :passed(size) => return Token { kind: :hidden, size }
      :incomplete if bytes.size >= max_size => fail Fault { problem: :too_large, at: @at }
      :incomplete => return none
      :other => {}
    }
  }

  // This steadies the proof that a section ends at its first ending in the feed.
  proof feed.shows_the_same(@feed(), @at, bytes, @lexer.section?.ending else "")
  @lexer.next(bytes, max_size, is_in_root: @pending is not none or not @ancestors.is_empty())
}

fn Reader.is_complete(self) -> Bool {
  is_idle = @pending is none and @lexer.section is none and @at == @window.end()
  is_idle and @has_root and @ancestors.is_empty()
}

fn Reader.read_token(edit self, token: Token) -> Listing? {
  proved require @is_next(token) and @is_mark_on_trail() and @unsettled is none
  claim @is_mark_on_trail() and (fails or @is_on_trail()) and old @mark.at <= @mark.at
  claim @trail.continues(old @trail, if succeeds { result } else { none })
  claim if succeeds { @has_just_read(result) } else { @unsettled is none }

  found = if @pending is none { @read_between(@mend(token)) } else { @read_inside(token) }
  @extend_trail(proof_only(found))
  found
}

// Ends a start tag that has an odd quote at its first >, unless it's a listing's own.
inline fn Reader.mend(self, token: Token) -> Token {
  if token.fault is none { return token }
  bytes = @window.slice(@at, @at + token.size)
  if lexer.tag_name(bytes)?.local == @options.listing.bytes { return token }
  token.between_listings(bytes)
}

// Handles a token that's in no listing.
fn Reader.read_between(edit self, token: Token) -> Listing? {
  proved require @pending is none and @unsettled is none
  proved require @window.has(@at, @at + token.size)
  proved require token.kind is :hidden
    or (@lexer.section is none and token.loosely_describes(@window.slice(@at, @at + token.size)))
  claim if succeeds and token.kind is not :hidden { @follows(old self, result) }
  claim old @mark.at <= @mark.at
  claim if succeeds { @has_just_read(result) } else { @unsettled is none }

  start = @at
  bytes = @window.slice(start, start + token.size)

  if token.kind is :start_tag | :empty_tag {
    if @has_root and @ancestors.is_empty() { fail Fault { problem: :outside_root, at: start } }
    @has_root = true
    if @ancestors.is_listing(bytes, @options) { return @begin_listing(token) }
  }

  if token.kind is :junk and @ancestors.may_have_leftovers() {
    return @reject_leftover(token, :bad_tag)
  }

  if token.fault is some(fault) { fail fault.shifted(start) }

  match token.kind {
    :start_tag => return @read_start_tag(token)
    :end_tag => return @read_end_tag(token)
    :empty_tag => return @read_empty_tag(token)
    :text if @ancestors.is_empty() => {
      blank = bytes.skip(0, spaces)
      if blank < bytes.size { fail Fault { problem: :outside_root, at: start + blank } }
    }
    :text | :hidden | :junk => {}
  }

  @at += token.size
  none
}

inline fn Reader.read_start_tag(edit self, token: Token) -> Listing? {
  proved require @is_at_other_element(token)
  proved require lexer.opens_element(@feed().slice(@at, @at + token.size))
  claim if succeeds { result is none and @follows(old self, result) }

  (start, end) = (@at, @at + token.size)
  tag = @window.slice(start, end)
  @ancestors.enter(tag, start)
  if @room() < 0 {
    @ancestors.leave()  // The last checkpoint has to be good for a retry with a higher limit.
    fail Fault { problem: :too_large, at: start }
  }

  @carrier?.enter(tag, start, @ancestors, @options)
  @at = end
  @move_mark()
  none
}

inline fn Reader.read_empty_tag(edit self, token: Token) -> Listing? {
  proved require @is_at_other_element(token)
  claim @follows(old self, result)

  (start, end) = (@at, @at + token.size)
  tag = @window.slice(start, end)

  // It may be what's left of a listing, as in `<hotelid="1"/>`.
  if not tags.is_empty_tag(tag) { return @reject_leftover(token, :bad_tag) }

  prove grammar.is_tag(tag, inherited.name_in(tag), "/>") by { prove tag[1] != '/' }
  prove trail.can_pass_over(@feed().slice(start, end), @ancestors.tags(), @options)
  @carrier?.note_empty_tag(tag, start, edit @ancestors, @options)
  @at = end
  @move_mark()
  none
}

fn Reader.read_end_tag(edit self, token: Token) -> Listing? {
  proved require @pending is none and @unsettled is none and @lexer.section is none
  proved require trail.end_tag_name(@feed().slice(@at, @at + token.size)) is not none
  claim if succeeds { @follows(old self, result) }

  (start, end) = (@at, @at + token.size)
  tag = @window.slice(start, end)
  name = lexer.name_of(tag)

  match @ancestors.closing(name, @options) {
    :parent => {
      // Anything after the name may be the rest of another tag, as in `</city name="Nice">`.
      if not element.is_end_tag(tag, name.whole) { fail Fault { problem: :bad_tag, at: start } }
      @ancestors.leave()
      @at = end
    }
    :parent_and_more => @ancestors.leave()  // The tag is then read again.
    :stray => {
      @carrier?.note_stray_end_tag(@ancestors)
      return @reject_leftover(token, :stray_end_tag)
    }
    :mismatch => fail Fault { problem: :mismatched_tag, at: start }
  }

  @move_mark()
  @carrier?.leave(edit @ancestors, @options)
  none
}

fn Reader.reject_leftover(edit self, token: Token, problem: Problem) -> Listing {
  proved require @pending is none and @unsettled is none

  (start, tag) = (@at, @quote(@at, token))
  @at += token.size
  @unsettled = Doubt {}
  :reject(Reject { start, end: @at, tag, fault: Fault { problem, at: start } })
}

fn Reader.begin_listing(edit self, tag: Token) -> Listing? {
  proved require @pending is none and @unsettled is none

  start = @at
  @carrier?.note_listing(start)
  end = @check(start, min(@window.end(), start + @room())) catch _ {
    // It may only be that the rest hasn't arrived, so the verdict waits until its end is found.
    @pending = Pending {
      start,
      tag: @quote(start, tag),
      boundary: Boundary(),
      overruns: Overruns(),
    }

    return none
  }

  @unsettled = Doubt {}
  @wrap(start, end) catch fault {
    :reject(Reject { start, end, tag: @quote(start, tag), fault })
  }
}

fn Reader.quote(self, at: Int, tag: Token) -> Text {
  @window.slice(at, at + tag.size).first_items(max_quoted_bytes).trim_partial_char().utf8_lossy()
}

// Handles a token of the pending listing.
fn Reader.read_inside(edit self, token: Token) -> Listing? {
  proved require @window.has(@at, @at + token.size)
  claim @follows(old self, result) and @has_just_read(result)

  start = @at
  @at += token.size
  edit pending = @pending else panic("a listing is pending")
  bytes = @window.slice(start, @at)
  pending.overruns.step(bytes, start, @lexer.section, @ancestors, @options)
  @end_listing(try pending.boundary.step(token, bytes, start, edit @ancestors, @options))
}

fn Reader.end_listing(edit self, ending: Ending) -> Listing {
  proved require @pending is some(open) and open.start <= ending.at <= @at
  claim @follows(old self, result) and @has_just_read(result)

  pending = @pending.take() else panic("a listing is pending")

  // The search may have looked past the end, so reading starts afresh from there.
  @at = ending.at
  @lexer = Lexer()
  doubt = ending.doubt.join(pending.overruns.doubt_at(ending.at))
  @unsettled = doubt

  @wrap(pending.start, @check(pending.start, ending.at)) catch fault {
    // A malformed tag may have swallowed others, as in `<hotel id="1oom/></rooms></hotel>`.
    if fault.problem is :bad_tag { @unsettled = doubt.join(Doubt { disturbed: 1 }) }
    :reject(Reject { start: pending.start, end: @at, tag: pending.tag, fault })
  }
}

// Checks the listing that begins at `start` and ends by `limit`, and returns its end. Details play
// no part in that, so they can't change where a listing ends, or hide a fault of its own.
fn Reader.check(edit self, start: Int, limit: Int) -> Int fails Fault {
  if @ancestors.fault() is some(fault) { fail fault }
  if @room() <= 0 or limit - start > @room() { fail Fault { problem: :too_large, at: start } }

  bytes = @window.slice(start, limit)
  size = @ancestors.check(bytes, @options) catch fault { fail fault.shifted(start) }
  start + size
}

// Moves past a checked listing, and wraps it unless its details are too large or broken.
fn Reader.wrap(edit self, start: Int, end: Int) -> Listing fails Fault {
  proved require @pending is none and @mark.at <= start
  proved require @window.has(start, end) and end - start <= @room()
  proved require grammar.is_element(@feed().slice(start, end))
  claim if succeeds {
    result is :document(document) and @feed().gives(document, @ancestors.tags(), @options)
  }

  @at = end
  if @carrier?.details.fault(start, @room() - (end - start)) is some(fault) { fail fault }
  details = @carrier?.details.by_depth() else []
  xml = @ancestors.wrap(@window.slice(start, end), details, @options)
  :document(Document { start, end, xml })
}
