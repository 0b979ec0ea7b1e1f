// Runs short feeds, whose listings are called <h>, through a Reader.

import ./listing { Listing }
import ./options { Options }
import ./reader { Reader }

// Describes all that a feed gives when it's pushed `step` bytes at a time.
fn read_by(feed: [u8], step: Size, options: Options) -> List<Text> {
  var reader = Reader(options), found = List<Text>()
  while not reader.is_finished {
    chunk = feed[reader.offset()..].first_items(step)
    if chunk.is_empty() { reader.finish() } else { reader.push(chunk) }

    loop {
      next = reader.next() catch fault { return found + ["{fault.problem} at {fault.at}"] }
      found.push(describe(feed, next else break))
    }
  }

  found
}

fn describe(feed: [u8], listing: Listing) -> Text {
  match listing {
    :document(document) => document.xml[document.xml.find_or_end('>') + 1..].utf8_lossy()
    :reject(reject) => "{reject.fault.problem}: {feed[reject.start..reject.end].utf8_lossy()}"
  }
}

// Does the same, and expects the size of the pushes to make no difference.
pub fn read(feed: [u8], options: Options = Options { listing: "h" }) -> List<Text> {
  found = read_by(feed, feed.size, options)
  for step in [1, 2, 7] { expect read_by(feed, step, options) == found }
  found
}

pub fn limited(max_document_bytes: Size) -> Options { Options { listing: "h", max_document_bytes } }
