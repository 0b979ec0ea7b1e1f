import feedsplit { Batch, Document, Fault, Options, Reject, Splitter }

// The tests don't take this from the library, so that they'd notice a change to it.
pub const declaration = `<?xml version="1.0" encoding="UTF-8"?>`

// Returns a document without its XML declaration.
pub fn root_of(document: Document) -> Text { document.xml[declaration.size..].utf8_lossy() }

// All that a splitter gave.
pub data Run { batches: List<Batch>, failure: Fault? }

pub fn Run.documents(self) -> List<Document> { @batches.flat_map(batch => batch.documents) }

pub fn Run.rejects(self) -> List<Reject> { @batches.flat_map(batch => batch.rejects) }

pub fn Run.texts(self) -> List<Text> { @documents().map(document => document.xml.utf8_lossy()) }

// Pushes what the splitter hasn't had of a feed, `step` bytes at a time, and finishes.
pub fn run(edit splitter: Splitter, feed: [u8], step: Size) -> Run {
  var batches = List<Batch>()
  loop {
    chunk = feed[splitter.offset()..].first_items(step)
    {
      if chunk.is_empty() { splitter.finish() } else { splitter.push(chunk) }
      while splitter.next_batch() is some(batch) { batches.push(batch) }
    } catch failure {
      return Run { batches, failure }
    }

    if chunk.is_empty() { return Run { batches, failure: none } }
  }
}

pub fn split(feed: [u8], options: Options = Options {}, step: Size = 4096) -> Run {
  var splitter = Splitter(options)
  run(edit splitter, feed, step)
}

// Describes what a feed gives, in order, and then why it stops, if it does. A document is shown
// without its XML declaration.
pub fn answers(feed: [u8], options: Options = Options {}) -> List<Text> {
  whole = split(feed, options)
  expect split(feed, options, 1) == whole

  documents = whole.documents().map(each => (each.start, root_of(each)))
  rejects = whole.rejects().map(each => {
    (each.start, "{each.start}..{each.end}: {each.fault.problem} at {each.fault.at}")
  })

  var found = (documents + rejects).sorted().map(each => each.1)
  if whole.failure is some(fault) { found.push("stops: {fault.problem} at {fault.at}") }
  found
}

// Does the same for a feed that has to finish as whole.
pub fn outcome(feed: [u8], options: Options = Options {}) -> List<Text> {
  found = answers(feed, options)
  expect not found.any(each => each.starts_with("stops"))
  found
}

pub fn first_checkpoint(feed: Str, options: Options) -> List<u8> {
  split(feed, Options { ..options, max_batch_listings: 1 }).batches[0].checkpoint
}

pub fn resume(checkpoint: [u8], feed: [u8], options: Options, step: Size = 5) -> Run {
  var splitter = Splitter.resume(options, checkpoint)
  run(edit splitter, feed, step)
}

// Expects each batch's checkpoint to give exactly the batches after it.
pub fn expect_resumable(feed: [u8], options: Options, step: Size) {
  whole = split(feed, options, feed.size)
  expect split(feed, options, step) == whole
  for i, batch in whole.batches {
    rest = resume(batch.checkpoint, feed, options, step)
    expect rest.batches == whole.batches[i + 1..] and rest.failure == whole.failure
  }
}

// Expects a download that breaks after `size` bytes, and is resumed, to give what a whole one does.
pub fn expect_to_survive_break(feed: [u8], size: Size, options: Options, step: Size = 5) {
  (whole, first) = (split(feed, options), split(feed[..size], options))
  last = first.batches.last() else return
  rest = resume(last.checkpoint, feed, options, step)
  expect first.documents() + rest.documents() == whole.documents()
  expect first.rejects() + rest.rejects() == whole.rejects() and rest.failure == whole.failure
}

// Returns the item that a drawn number stands for.
pub fn pick<T>(choice: u8, items: [T]) -> read T { items[Int(choice) % items.size] }

pub fn text_of(choices: [u8], pieces: [Text]) -> Text {
  choices.map(choice => pick(choice, pieces)).join("")
}
