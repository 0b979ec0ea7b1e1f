// Splits drawn damaged feeds with Carry or Omit and without, and compares the answers.

import feedsplit { Options }
import ./helpers { expect_resumable, split, text_of }

type Choices = List<u8> where it.size <= 80

const scraps: List<Text> = [
  "<h>", "</h>", "<h/>", "<h>sound</h>", "<c>", "</c>", "<n>", "</n>", "<n>a</n>", "<n>&</n>",
  "<n/>", "<p:n/>", "<a b/>", "<", "<![CDATA[", "]]>", "<!-- -->",
  "0123456789012345678901234567890123456789",
]

test "in a feed with any damage, Carry moves no listing and changes no report" (
  choices: Choices,
  spare: u8,
  step: u8,
) {
  middle = text_of(choices, scraps)
  feed = "<f><n>b</n><c><h>{middle}</c><c><h/></c></f>"
  plain = Options {
    listing: "h",
    max_document_bytes: 60 + Int(spare),
    max_batch_listings: 1,
    max_nesting: 2,
  }

  carrying = Options { ..plain, carry: ["n", "c"] }
  (without, found) = (split(feed, plain), split(feed, carrying))
  expect found.failure == without.failure and found.batches.size == without.batches.size

  for at, batch in found.batches {
    if without.batches[at].documents.first() is some(sound) {
      expect batch.documents.all(each => each.start == sound.start and each.end == sound.end)
      expect batch.rejects.all(each => each.start == sound.start and each.end == sound.end)
      expect batch.rejects.all(each => each.fault.problem is :too_large | :broken_ancestor)
    } else {
      expect batch.rejects == without.batches[at].rejects
    }
  }

  expect_resumable(feed, carrying, 1 + step % 9)
}

test "in a feed with any damage, Omit changes nothing but the documents' tags" (
  choices: Choices,
  spare: u8,
  step: u8,
) {
  pieces =
    scraps + ["<c xmlns:p='a'>", "<p:c>", "</p:c>", "<c xml:lang='fr'>", "<c a='&'>", "<p:h/>"]
  middle = text_of(choices, pieces)
  feed = "<f><c>{each("", "<h>")}{middle}</c><c><h/></c></f>"
  plain = Options {
    listing: "h",
    max_document_bytes: 60 + Int(spare),
    max_batch_listings: 1,
    max_nesting: 2,
    carry: each([], ["n", "c"]),
  }

  omitting = Options { ..plain, omit: ["f", "c"] }
  (without, found) = (split(feed, plain), split(feed, omitting))
  expect found.failure == without.failure and found.rejects() == without.rejects()
  expect found.documents().map(each => (each.start, each.end))
    == without.documents().map(each => (each.start, each.end))
  expect found.batches.map(each => each.checkpoint) == without.batches.map(each => each.checkpoint)
  expect_resumable(feed, omitting, 1 + step % 9)
}
