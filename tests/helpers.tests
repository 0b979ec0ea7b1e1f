import feedsplit { Batch, Document, Fault, Options, Reject, Splitter }

// All that a splitter gave.
pub data Run { batches: List<Batch>, failure: Fault? }

pub fn Run.documents(self) -> List<Document> { @batches.flat_map(batch => batch.documents) }

pub fn Run.rejects(self) -> List<Reject> { @batches.flat_map(batch => batch.rejects) }

pub fn Run.texts(self) -> List<Text> { @documents().map(document => document.xml.utf8_lossy()) }

// Pushes what the splitter hasn't had of a feed, `step` bytes at a time, and finishes.
pub fn run(edit splitter: Splitter, feed: [u8], step: Size) -> Run {
  var batches = List<Batch>()
  loop {
    chunk = feed[splitter.offset()..].first_items(step)
    {
      if chunk.is_empty() { splitter.finish() } else { splitter.push(chunk) }
      while splitter.next_batch() is some(batch) { batches.push(batch) }
    } catch failure {
      return Run { batches, failure }
    }

    if chunk.is_empty() { return Run { batches, failure: none } }
  }
}

pub fn split(feed: [u8], options: Options = Options {}, step: Size = 4096) -> Run {
  var splitter = Splitter(options)
  run(edit splitter, feed, step)
}

// Describes what a feed gives, in order, and then why it stops, if it does. A document is shown
// without its XML declaration.
pub fn answers(feed: [u8], options: Options = Options {}) -> List<Text> {
  whole = split(feed, options)
  expect split(feed, options, 1) == whole

  documents = whole.documents().map(each => (each.start, each.xml[38..].utf8_lossy()))
  rejects = whole.rejects().map(each => {
    (each.start, "{each.start}..{each.end}: {each.fault.problem} at {each.fault.at}")
  })

  var found = (documents + rejects).sorted().map(each => each.1)
  if whole.failure is some(fault) { found.push("stops: {fault.problem} at {fault.at}") }
  found
}

// Does the same for a feed that has to finish as whole.
pub fn outcome(feed: [u8], options: Options = Options {}) -> List<Text> {
  found = answers(feed, options)
  expect not found.any(each => each.starts_with("stops"))
  found
}
