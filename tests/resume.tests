import codec
import feedsplit { Fault, Options, Splitter }
import ./helpers { expect_resumable, expect_to_survive_break, resume, run, split, text_of }
import ./model { Step, model_of, model_options }

test "any checkpoint of a generated feed gives the batches after it" (steps: List<Step>, step: u8) {
  expect_resumable(model_of(steps).feed, model_options(), 1 + Int(step))
}

const scraps: List<Text> = [
  "<h>", "<h>", "</h>", "</h>", "<h/>", "<h>sound</h>", "<c>", "</c>", "<c n='&'>", "<a>", "</a>",
  "</f>", "<", "<h a='", "&", "<!--", "-->", "<![CDATA[", "]]>",
  "0123456789012345678901234567890123456789",
]

// Resuming from every batch takes quadratic time.
type Choices = List<u8> where it.size <= 200

test "so does one of a feed with any damage" (choices: Choices, step: u8, spare: u8) {
  middle = text_of(choices, scraps)
  options = Options {
    listing: "h",
    max_document_bytes: 60 + Int(spare),
    max_batch_listings: 1,
    max_nesting: 2,
  }

  expect_resumable("<f><c><h>{middle}</c><c><h/></c></f>", options, 1 + step % 9)
}

const sample = `<?xml version="1.0"?><f xmlns:p="urn:p"><c n="A&B"><hotel/></c><c n="é">`
  + `<p:hotel>a<!-- <hotel> --></p:hotel><!-- </c> --><hotel><c>lost</c><c><hotel/></c>`
  + `<c><hotel>lost<hotel><![CDATA[</hotel>]]></hotel></hot></c><hotel/></f>`

test "a download may break at any byte" {
  whole = split(sample)
  expect whole.failure is none and whole.documents().size == 3 and whole.rejects().size == 5

  options = Options { max_batch_listings: each(1, 3, 100) }
  batched = split(sample, options)
  expect batched.failure is none
  expect batched.documents() == whole.documents() and batched.rejects() == whole.rejects()

  for size in 0..sample.size {
    expect split(sample.bytes[..size], options).failure == Fault { problem: :truncated, at: size }
    expect_to_survive_break(sample, size, options)
  }
}

type FewChoices = List<u8> where it.size <= 12

test "so may that of a damaged feed, if it's reported as truncated" (choices: FewChoices, n: u8) {
  middle = text_of(choices, scraps)
  parent = if n % 2 == 0 { "c" } else { "f" }
  feed = "<f><{parent}><h>{middle}</h><h/></{parent}></f>"
  options = Options { listing: "h" }
  for size in 0..feed.size {
    if split(feed[..size], options).failure?.problem == :truncated {
      expect_to_survive_break(feed, size, options, step: feed.size)
    }
  }
}

fn second_checkpoint() -> List<u8> {
  split(sample, Options { max_batch_listings: 1 }).batches[1].checkpoint
}

test "a download that resumes from the wrong byte is refused" {
  var splitter = Splitter.resume(Options {}, second_checkpoint())
  splitter.push(sample.bytes[each(0, splitter.offset() - 1, splitter.offset() + 1)..])
  expect splitter.next_batch() fails Fault { problem: :feed_changed, .. }
}

test "a resumed download may break before it reaches the checkpoint" {
  var splitter = Splitter.resume(Options {}, second_checkpoint())
  found = run(edit splitter, sample.bytes[..splitter.offset() + each(0, 63)], 5)
  expect found.batches.is_empty() and found.failure?.problem == :truncated
}

test "a damaged checkpoint is refused" {
  saved = second_checkpoint()
  for at in 0..saved.size {
    var changed = copy saved
    changed[at] ^= 1
    expect Splitter.resume(Options {}, changed) fails :damaged
    expect Splitter.resume(Options {}, saved[..at]) fails :damaged
  }
}

test "so is one for other listings" {
  options = each(Options { listing: "flat" }, Options { namespace: "urn:p" })
  expect Splitter.resume(options, second_checkpoint()) fails :other_listings
}

test "a feed that stopped at a limit can go on with a higher one" {
  feed = "<f><hotel/><c a='{"x".repeat(50)}'><hotel/></c></f>"
  first = split(feed, Options { max_document_bytes: 80 })
  expect first.failure == Fault { problem: :too_large, at: 11 }

  rest = resume(first.batches[0].checkpoint, feed, Options {})
  expect first.documents() + rest.documents() == split(feed).documents()
}

test "a checkpoint from before hotels could be untidy keeps its doubt and its broken detail" {
  feed = "<f><c><name>&</name><hotel><a></hotel></a><hotel/></c><hotel/></f>"
  saved = codec.from_hex(
    "85da2314a86eb058bdd3cb82ad426dc7182658263c663e3c633e3c6e616d653e263c2f6e616d653e3c686f74"
      + "656c3e3c613e3c2f686f74656c3ea203784c64bc88bee0433c663ec0a108e0433c633ec0b622e045686f7465"
      + "6c843128da4e6a97c2aa604061446e616d65830664e19a1da0a106df30784c9f60f46138affcfa446e616d65"
      + "82373aad42c062ad0c0106600e1460d689f0bd"
  ) else panic("that's hex")

  options = Options { carry: ["name"], max_batch_listings: 1 }
  rest = resume(saved, feed, options)
  expect rest.failure is none and rest.rejects() == split(feed, options).rejects()[1..]
  expect rest.documents() == split(feed, options).documents()
}
