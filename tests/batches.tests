import feedsplit { Fault, Options, Splitter }
import ./helpers { split }

// A feed whose documents are 60 bytes and then each of `extras` more.
fn feed_of(extras: [u8]) -> Text {
  hotels = extras.map(extra => "<hotel>{"x".repeat(extra)}</hotel>")
  "<f>{hotels.join("")}</f>"
}

fn counts(feed: Str, options: Options) -> List<Int> {
  split(feed, options).batches.map(batch => batch.documents.size + batch.rejects.size)
}

test "a batch may be exactly as large as its limits" {
  options = Options { max_document_bytes: 100, max_batch_bytes: 180 }
  expect counts(feed_of([0, 0, 0, 0, 0, 1, 0]), options) == [3, 2, 2]
  expect counts(feed_of([0, 0, 0, 0, 0]), Options { max_batch_listings: 2 }) == [2, 2, 1]
  expect counts(feed_of([]), options).is_empty()
}

test "rejected listings count toward a batch's listings" {
  options = Options { max_document_bytes: 60, max_batch_listings: 2 }
  expect counts(feed_of([1, 1, 1, 0, 1]), options) == [2, 2, 1]
}

test "batches keep to their limits, and hold each listing once" (
  extras: List<u8>,
  spare: u8,
  n: u8,
) {
  options = Options {
    max_document_bytes: 200,
    max_batch_bytes: 200 + Int(spare),
    max_batch_listings: 1 + n % 5,
  }

  run = split(feed_of(extras), options)
  for batch in run.batches {
    expect batch.documents.sum(document => document.xml.size) <= options.max_batch_bytes
    expect 1 <= batch.documents.size + batch.rejects.size <= options.max_batch_listings
  }

  expect run.documents().map(document => document.xml.size - 60)
    == extras.filter(extra => extra <= 140).map(extra => Int(extra))
  expect run.rejects().size == extras.count(extra => extra > 140)
}

test "the listings before a failure come first, and then the failure stays" {
  var splitter = Splitter(Options {})
  splitter.push("<f><hotel/></g><hotel/></f>")
  expect splitter.next_batch() is some(batch) and batch.documents.size == 1

  for _ in 0..2 {
    expect splitter.next_batch() fails Fault { problem: :mismatched_tag, at: 11 }
  }

  expect splitter.push("more") fails Fault { problem: :mismatched_tag, at: 11 }
}

test "nothing can be pushed after the end" {
  var splitter = Splitter(Options {})
  splitter.finish()
  expect splitter.push("<f/>") fails Fault { problem: :already_finished, at: 0 }
}
