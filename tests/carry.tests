import feedsplit { Options, Splitter }
import ./helpers {
  expect_resumable, expect_to_survive_break, first_checkpoint, outcome, resume, split,
}

fn carrying(carry: List<Text> = ["name", "currency"]) -> Options { Options { carry } }

fn limited(max_document_bytes: Size) -> Options { Options { ..carrying(), max_document_bytes } }

test "empty details keep the feed's order, are replaced by name, and end with their ancestor" {
  feed = `<f><c><name a="1"/><currency/><x/><name a="2"/><hotel/><name/><hotel/></c><hotel/></f>`
  expect outcome(feed, carrying()) == [
    `<f><c><name a="1"/><currency/><name a="2"/><hotel/></c></f>`,
    `<f><c><currency/><name/><hotel/></c></f>`,
    `<f><hotel/></f>`,
  ]
}

test "a detail's prefix has to be declared where the detail is" {
  expect outcome(`<f><g:name/><c xmlns:g="urn:g"><hotel/></c></f>`, carrying())
    == ["31..39: broken_ancestor at 4"]
}

test "a hotel's own fault comes first, then its size, and then its details' first fault" {
  feed = `<f><name/><p:currency/><q:name/><hotel/><hotel>&</hotel></f>`
  expect outcome(feed, limited(82))
    == ["32..40: broken_ancestor at 11", "40..56: bad_reference at 47"]
  expect outcome(feed, limited(81)) == ["32..40: too_large at 32", "40..56: bad_reference at 47"]
}

test "each ancestor's start tag is followed by its own details from before the hotel" {
  start = `<feed xmlns:g="urn:g"><country><currency>EUR</currency><city>`
  ritz = `<hotels><hotel id="1"><name>Ritz</name></hotel></hotels></city>`
  feed = "{start} <name>Nice</name> <pop>9</pop><g:name>Nizza</g:name>"
    + "<airport><name>NCE</name></airport>{ritz}"
    + `<city><hotel id="2"/><name>Pau</name></city></country></feed>`
  expect outcome(feed, carrying()) == [
    "{start}<name>Nice</name><g:name>Nizza</g:name>{ritz}</country></feed>",
    start + `<hotel id="2"/></city></country></feed>`,
  ]
}

const two_cities = `<feed><name>Nice</name><name>Nizza</name><currency/><hotel id="1"/>`
  + `<name>Lyon</name><name>Lione</name><hotel id="2"/></feed>`

test "details of one name add up, and start afresh after a listing" {
  expect outcome(two_cities, carrying()) == [
    `<feed><name>Nice</name><name>Nizza</name><currency/><hotel id="1"/></feed>`,
    `<feed><currency/><name>Lyon</name><name>Lione</name><hotel id="2"/></feed>`,
  ]
}

test "an element that holds a listing is never a detail" {
  feed = `<feed><region><name>Alps</name><hotel id="1"/></region>`
    + `<region><name>Sud</name></region><hotel id="2"/></feed>`
  expect outcome(feed, carrying(["region", "name"])) == [
    `<feed><region><name>Alps</name><hotel id="1"/></region></feed>`,
    `<feed><region><name>Sud</name></region><hotel id="2"/></feed>`,
  ]
}

test "nor is the root" {
  expect outcome(each("<name/>", "<name><name/></name>"), carrying()).is_empty()
}

test "a broken detail costs the hotels that would carry it" {
  feed = `<feed><city><name>A & B</name><hotel id="1"/><hotel id="2">&nbsp;</hotel>`
    + `<name>Pau</name><hotel id="3"/></city></feed>`
  expect outcome(feed, carrying()) == [
    "30..45: broken_ancestor at 20",
    "45..73: unknown_entity at 59",
    `<feed><city><name>Pau</name><hotel id="3"/></city></feed>`,
  ]
}

test "so does one that makes their documents too large" {
  feed = `<feed><name>Nice</name><hotel id="1"/><name>Paris</name><hotel id="2"/>`
    + "<name>{"x".repeat(500)}</name>"
    + `<hotel id="3"/><name>Pau</name><hotel id="4"/></feed>`
  expect split(feed, limited(83)).documents()[0].xml.size == 83
  expect outcome(feed, limited(83)) == [
    `<feed><name>Nice</name><hotel id="1"/></feed>`,
    "56..71: too_large at 56",
    "584..599: too_large at 584",
    `<feed><name>Pau</name><hotel id="4"/></feed>`,
  ]
}

test "details count toward a batch's bytes" {
  feed = "<f><name/><hotel/><hotel/></f>"
  expect split(feed, Options { ..limited(60), max_batch_bytes: 120 }).batches.size == 1
  expect split(feed, Options { ..limited(60), max_batch_bytes: 119 }).batches.size == 2
}

test "an element that's too large for a detail still has details of its own" {
  gap = " ".repeat(500)
  expect outcome("<f><name>{gap}<name>a</name>{gap}<hotel/></name></f>", limited(80))
    == ["<f><name><name>a</name><hotel/></name></f>"]
}

test "tags in a comment or a CDATA section neither start nor end a detail" {
  rest = `<name><![CDATA[</name><hotel>]]></name><hotel id="1"/></feed>`
  expect outcome("<feed><!-- <name>Old</name> -->{rest}", carrying()) == ["<feed>{rest}"]
}

test "a detail is broken by a section that has run over, or by too much nesting" {
  expect outcome("<f><name><![CDATA[a<name><![CDATA[b]]></name><hotel/></f>", carrying())
    == ["45..53: broken_ancestor at 25"]
  expect outcome("<f><name><name></name></name><hotel/></f>", Options {
    ..carrying(),
    max_nesting: 1,
  }) == ["29..37: broken_ancestor at 9"]
}

test "a malformed empty tag breaks the detail that it's in, and is no detail or listing itself" {
  expect outcome("<f><name><br a=1/></name><hotel/></f>", carrying())
    == ["9..18: bad_tag at 9", "25..33: broken_ancestor at 15"]
  expect outcome("<f><name/><name a=1/><name>b</name><hotel/></f>", carrying())
    == ["10..21: bad_tag at 10", "<f><name/><name>b</name><hotel/></f>"]
}

test "tags that stop the feed do so inside a detail too" {
  inside = each("<b>", "</b>", "a < b", "<!-- <!-- -->", "<b a='{"x".repeat(100)}'/>")
  feed = "<f><hotel/><name>{inside}</name><hotel/></f>"
  failure = split(feed, limited(100)).failure
  expect failure is not none and failure == split(feed, Options { max_document_bytes: 100 }).failure
}

test "a stray end tag drops the details since the last listing, and those they replaced count again" {
  feed = `<feed><city><name>Nice</name><hotel id="1"/><name>Savoy</name></hotel>`
    + `<hotel id="2"><name>Ritz</name><hotel id="3"/></city></feed>`
  expect outcome(feed, carrying()) == [
    `<feed><city><name>Nice</name><hotel id="1"/></city></feed>`,
    "62..70: stray_end_tag at 62",
    "70..101: missing_end_tag at 101",
    `<feed><city><name>Nice</name><hotel id="3"/></city></feed>`,
  ]
}

test "it leaves those of the outer ancestors alone" {
  feed = "<f><name>a</name><hotel/><name>b</name><c><hotel/><currency/></hotel><hotel/></c></f>"
  expect outcome(feed, carrying()).last() == "<f><name>b</name><c><hotel/></c></f>"
}

test "a checkpoint is for one set of names" {
  saved = first_checkpoint(two_cities, carrying())
  rest = resume(saved, two_cities, carrying(["currency", "name", "name"]))
  expect rest.failure is none and rest.documents() == split(two_cities, carrying()).documents()[1..]

  expect Splitter.resume(carrying(["name"]), saved) fails :other_carry
  expect Splitter.resume(carrying(["name", "currency", "pop"]), saved) fails :other_carry
  expect Splitter.resume(Options {}, saved) fails :other_carry
  expect Splitter.resume(carrying(), first_checkpoint(two_cities, Options {})) fails :other_carry
}

test "a download may break at any byte of a detail" {
  gap = " ".repeat(70)
  feed = `<f xmlns:g="urn:g"><name>a</name><hotel/><name>Savoy</name><x/></hotel><hotel/>`
    + "<g:name>{gap}<name>b</name><!-- c --><i>d</i></g:name><hotel/>"
    + "<currency><name>e</name>{gap}<x/><hotel/></currency>"
    + `<name><br a=1/></name><hotel/><name/><q:name/><c xmlns:q="urn:q"><hotel/></c></f>`
  options = Options { ..limited(each(100, 1000)), max_batch_listings: 1 }
  expect_resumable(feed, options, 1)
  for size in 0..feed.size { expect_to_survive_break(feed, size, options) }
}

test "after a change of limit, a hotel has all of its details or is rejected" {
  feed = "<f><hotel/><name>{"x".repeat(100)}</name><hotel/></f>"
  (before, after) = each((100, 1000), (1000, 100))
  rest = resume(first_checkpoint(feed, limited(before)), feed, limited(after))
  expect rest.documents().is_empty() and rest.rejects()[0].fault.problem == :too_large

  // This limit is too low for the hotel, but the detail alone is within it, and so was kept.
  expect resume(first_checkpoint(feed, limited(120)), feed, limited(1000)).documents().size == 1
}

test "a checkpoint doesn't grow with the feed" {
  piece = each("<name>a</name>", "<name/><hotel/>", "<c><name/></c>", "<name>&</name>", "a<b/>")
  start = each("<f><hotel/>", "<f><hotel/><name>")
  batches = split(start + piece.repeat(2000), limited(100)).batches
  expect not batches.is_empty() and batches.all(batch => batch.checkpoint.size < 600)
}
