// Cuts one enormous XML feed into small standalone documents.
//
// Push the feed's bytes into a Splitter, and after each push call `next_batch` until it returns
// none. At the end of the download, call `finish`, and take the last batches in the same way.

pub module

import ./split/batch { Draft }
import ./split/checkpoint
import ./split/feed
import ./split/listing
import ./split/options
import ./split/reader { Reader }
import ./split/trail
import ./xml/fault

pub type Limit = options.Limit
pub type Options = options.Options
pub type Batch = batch.Batch
pub type Document = listing.Document
pub type Reject = listing.Reject
pub type Problem = fault.Problem
pub type Fault = fault.Fault
pub type ResumeError = checkpoint.ResumeError

pub type Splitter {
  reader: Reader,
  draft: Draft,
  failure: Fault? = none,
  delivered: ProofOnly<List<Batch>> = proof_only([]),
}
  // Each listing that was read is in exactly one batch, or is waiting for the next.
  claim listing.documents(@reader.trail.listings())
    == @delivered.flat_map(each => each.documents) + @draft.documents
  claim listing.rejects(@reader.trail.listings())
    == @delivered.flat_map(each => each.rejects) + @draft.rejects

  claim @draft.max_bytes == @reader.options.max_batch_bytes
  claim @draft.max_listings == @reader.options.max_batch_listings
  claim every document in @draft.documents { document.end <= @reader.reached() }
  claim every document in @draft.documents {
    @reader.feed().is_source_of(document, @reader.options)
  }
  claim every reject in @draft.rejects { reject.end <= @reader.reached() }
  claim @failure is none or @reader.mark.at == @reader.reached()
  claim @reader.is_mark_on_trail() and (@failure is not none or @reader.is_on_trail())
  claim every pub method { @reader.options == old @reader.options }
  claim every pub method except [next_batch] {
    @delivered == old @delivered and @reader.trail == old @reader.trail
  }
  claim every pub method except [push] { @reader.feed() == (old @reader).feed() }

// Returns a splitter for a feed's first byte.
export fn Splitter.new(options: Options) -> Splitter {
  claim result.reader.options == options
  claim result.reader.feed().start == 0 and result.reader.feed().bytes.is_empty()
  claim result.reader.trail == trail.starting_at(0, [])

  with_reader(Reader(options))
}

// Returns a splitter for the listings after a batch, given that batch's checkpoint. Push the feed
// from `offset` on. The limits and the names to omit may differ from before, but the listings' name
// and namespace can't, and nor can the set of names to carry.
export fn Splitter.resume(options: Options, saved: [u8]) -> Splitter fails ResumeError {
  claim if succeeds {
    result.reader.options == options and result.reader.feed().bytes.is_empty()
  }

  claim if succeeds { checkpoint.resumes_at(saved, result.reader.reached()) }
  claim if succeeds { checkpoint.holds(saved, result.reader.ancestors, options) }
  claim if succeeds { result.reader.is_at_start() }
  claim succeeds == checkpoint.suits(saved, options)

  with_reader(Reader.resume(options, saved))
}

fn with_reader(take source: Reader) -> Splitter {
  proved require source.is_on_trail() and source.is_at_start()

  draft = Draft(source.options.max_batch_bytes, source.options.max_batch_listings)
  Splitter { reader: source, draft }
}

// Returns the offset in the feed of the next byte to push.
export fn Splitter.offset(self) -> Int {
  claim result == @reader.feed().end()

  @reader.offset()
}

// Copies in the feed's next bytes, which may be cut anywhere.
export fn Splitter.push(edit self, bytes: [u8]) fails Fault {
  spec before = (old @reader).feed()
  claim @reader.feed() == if succeeds { before.followed_by(bytes) } else { before }

  if @failure is some(failure) { fail failure }
  if @reader.is_finished { fail Fault { problem: :already_finished, at: @offset() } }
  proof feed.stays_the_source(@reader.feed(), bytes, @draft.documents, @reader.options)
  @reader.push(bytes)
}

// Says that no more bytes will come, which releases the last batch even though it isn't full.
export fn Splitter.finish(edit self) {
  claim @reader.is_finished or @failure is not none

  if @failure is none { @reader.finish() }
}

// Returns the next batch, or none if more bytes are needed or the whole feed has been returned.
// If the feed can't be read any further, the listings before that point are returned first, and
// then every call fails.
export fn Splitter.next_batch(edit self) -> Batch? fails Fault {
  spec limits = (old @reader).options
  claim if succeeds and result is some(found) {
    batch.fits(found, limits.max_batch_bytes, limits.max_batch_listings)
  }

  // Each document is well formed, and holds the bytes that were pushed between its offsets.
  claim if succeeds and result is some(found) {
    every document in found.documents { @reader.feed().is_source_of(document, @reader.options) }
  }

  // The checkpoint is after each of the batch's listings, and before any that's kept for the next.
  claim if succeeds and result is some(found) {
    checkpoint.resumes_at(found.checkpoint, @reader.mark.at)
      and checkpoint.holds(found.checkpoint, @reader.ancestors, @reader.options)
      and found.documents.all(document => document.end <= @reader.mark.at)
      and found.rejects.all(reject => reject.end <= @reader.mark.at)
      and @draft.documents.all(document => document.start >= @reader.mark.at)
      and @draft.rejects.all(reject => reject.start >= @reader.mark.at)
  }

  // Nothing is skipped: the trail accounts for every byte up to the checkpoint, and to the end of
  // the feed once the caller is told that it's whole.
  claim @delivered
    == if succeeds and result is some(found) { old @delivered + [found] } else { old @delivered }
  claim (old @reader.trail).places.is_prefix_of(@reader.trail.places)
  claim if succeeds and result is none and @reader.is_finished {
    @reader.trail.passes(@reader.feed().end(), [])
  }

  // No listing that was read is still waiting when the caller is told that the feed is over.
  claim if fails or (result is none and @reader.is_finished) { @draft.is_empty() }

  while next_listing(edit @reader, edit @failure) is some(listing) {
    if not @draft.has_room(listing) {
      full = @draft.close(@reader.checkpoint())
      @delivered = proof_only(@delivered + [full])
      @draft.add(listing)
      return full
    }

    @draft.add(listing)
  }

  is_over = @reader.is_finished or @failure is not none
  if is_over and not @draft.is_empty() {
    last = @draft.close(@reader.checkpoint())
    @delivered = proof_only(@delivered + [last])
    return last
  }

  if @failure is some(failure) { fail failure }
  none
}

fn next_listing(edit source: Reader, edit failure: Fault?) -> listing.Listing? {
  proved require failure is not none or source.is_on_trail()

  if failure is not none { return none }

  source.next() catch found {
    failure = found
    none
  }
}

// Returns a problem's name, such as "bad_tag", for callers to whom it's only a number.
export fn problem_name(problem: Problem) -> Str { problem.name }

export fn problem_message(problem: Problem) -> Str { problem.message }

export fn default_options() -> Options { Options {} }

// The functions below let a caller say which option is at fault.

export fn largest_limit() -> Limit { Size.largest() }

export fn can_be_listing(name: [u8]) -> Bool { options.is_local_name(name) }

// Tells whether a name may be in `Options.carry` and `Options.omit`.
export fn can_carry_or_omit(name: [u8], listing_name: [u8]) -> Bool {
  options.can_carry_or_omit(name, listing_name)
}
