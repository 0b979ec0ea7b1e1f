// A hotel that breaks off in a CDATA section or a comment runs over into a later hotel's.

import feedsplit { Options }
import ./helpers { expect_resumable, outcome, split }

test "a hotel that breaks off in its description doesn't get the next one's price" {
  feed = `<feed><hotel id="1"><d><![CDATA[Sea vi<hotel id="2"><d><![CDATA[Old town]]></d>`
    + `<price>90</price></hotel><hotel id="3"/></feed>`
  expect outcome(feed) == ["6..104: bad_cdata at 55", `<feed><hotel id="3"/></feed>`]
}

test "the hotels after a hidden end of their city aren't put in that city" {
  (opening, ending, first, second) = each(
    ("<![CDATA[", "]]>", "21..124: bad_cdata at 92", "124..139: unsure_ancestor at 124"),
    ("<!--", "-->", "21..114: bad_comment at 38", "114..129: unsure_ancestor at 114"),
  )
  feed = `<feed><city n="Nice"><hotel id="1"><d>[Sea vi</city><city n="Lyon"><hotel id="2">`
    + `<d>[Old town]</d></hotel><hotel id="3"/></city><city n="Pau"><hotel id="4"/></city></feed>`
  expect outcome(feed.replace("[", opening).replace("]", ending))
    == [first, second, `<feed><city n="Pau"><hotel id="4"/></city></feed>`]
}

test "a hidden hotel's own city puts no other in doubt" {
  feed = `<feed><city n="Nice"><hotel id="1"><d><![CDATA[Sea vi<hotel id="2"><city>Nice</city>`
    + `<d><![CDATA[Old town]]></d></hotel><hotel id="3"/></city></feed>`
  expect outcome(feed)
    == ["21..119: bad_cdata at 87", `<feed><city n="Nice"><hotel id="3"/></city></feed>`]
}

test "a section may quote another, if it's split at the quoted ending" {
  hotel = `<hotel id="1"><raw><![CDATA[</city><hotel><![CDATA[x]]]]><![CDATA[></hotel>]]></raw>`
    + `<?pi a > </hotel> ?></hotel>`
  expect outcome(`<feed><city>` + hotel + `<hotel id="2"/></city></feed>`)
    == ["<feed><city>{hotel}</city></feed>", `<feed><city><hotel id="2"/></city></feed>`]
}

fn verdict(contents: Str) -> Text { outcome("<hotel>{contents}</hotel>").join(", ") }

test verdict {
  "<![CDATA[<![CDATA[<![CDATA[]]>"             => "0..45: bad_cdata at 16"
  "<![CDATA[<![CDATA[]]> <![CDATA[]]>"         => "0..49: bad_cdata at 16"
  "<![CDATA[<![CDATA[]]><!---->"               => "0..43: bad_cdata at 16"
  "<![CDATA[<![CDATA[]]><![CDATA[<![CDATA[]]>" => "0..57: bad_cdata at 37"
  "<![CDATA[<![CDATA[\u{1}]]>"                 => "0..37: bad_cdata at 16"
  "<![CDATA[\u{1}<![CDATA[]]>"                 => "0..37: invalid_character at 16"
  "&<![CDATA[<![CDATA[]]>"                     => "0..37: bad_reference at 7"
  "<!--<!-- -->"                               => "0..27: bad_comment at 7"
}

// What a section may hide. `height` is that of the ancestor with the tag's name.
table Scrap    | text: Str                  | height: Size | opens: Int {
  city         | "<city n='/>'>"            | 0            | 1
  city_end     | "</city >"                 | 0            | -1
  country      | "<country>"                | 1            | 1
  country_end  | "</country>"               | 1            | -1
  feed_end     | "</feed>"                  | 2            | -1
  empty_city   | "<city n='>'/>"            | 0            | 0
  other_ends   | "</cityscape></p></hotel>" | 0            | 0
  other_starts | "<p><hotel><p:city>"       | 0            | 0
  words        | "1 < 2 <?pi it's ] "       | 0            | 0
}

type Scraps = List<Scrap> where it.size <= 12

// README.md's rule for a section that has run over: the outermost unpaired end tag counts.
fn ancestors_in_doubt(scraps: [Scrap]) -> Int {
  var unclosed = [0, 0, 0], count = 0
  for scrap in scraps {
    unclosed[scrap.height] += scrap.opens
    if unclosed[scrap.height] < 0 { count = max(count, scrap.height + 1) }
  }

  count
}

// Returns how many hotels are in doubt, of one in each of this one's three ancestors.
fn unsure_after(hotel: Str, options: Options = Options {}, step: Size = 1) -> Int {
  feed = "<feed><country><city>{hotel}<hotel/></city><hotel/></country><hotel/></feed>"
  expect_resumable(feed, Options { ..options, max_batch_listings: 1 }, step)

  run = split(feed, options)
  unsure = run.rejects().count(each => each.fault.problem == :unsure_ancestor)
  expect run.failure is none and run.texts().count(text => text.contains("<hotel/>")) == 3 - unsure
  unsure
}

test "the outermost unpaired end tag counts, however large the hotel and however it's cut up" (
  first: Scraps,
  second: Scraps,
  step: u8,
  spare: u8,
) {
  options = Options { max_document_bytes: 100 + Int(spare) }
  (a, b) = (first.map(scrap => scrap.text).join(""), second.map(scrap => scrap.text).join(""))
  together = ancestors_in_doubt(first + second)
  apart = max(ancestors_in_doubt(first), ancestors_in_doubt(second))

  for (sections, expected) in [
    ("<![CDATA[{a}<![CDATA[{b}]]>", together),
    ("<![CDATA[{a}<![CDATA[{b}]]><!---->", together),
    ("<!--{a}<!-- {b}--><!----><![CDATA[]]>", together),
    ("<!--{a}<!-- --><![CDATA[<![CDATA[{b}]]>", apart),
    ("<![CDATA[{a}<![CDATA[{b}]]><![CDATA[]]>", 0),
    ("<![CDATA[{a}<!--]]><!--{b}<![CDATA[<!-->", 0),
  ] {
    expect unsure_after("<hotel>{sections}</hotel>", options, 1 + step % 40) == expected
  }
}

test "a hidden start tag pairs however long it is, unless it's empty or cut short" {
  (ending, expected) = each((">", 0), ("/>", 1), ("", 1))
  tag = "<city n='{"/>".repeat(each(1, 200))}'{ending}"
  expect unsure_after("<hotel><!--{tag}</city><!-- --></hotel>", Options {
    max_document_bytes: 101,
  }) == expected
}

test "one with an odd quote doesn't pair either" {
  feed = "<f><city><hotel><!--<city n='L'A'></city><!-- --></hotel><hotel/></city></f>"
  reject = "9..57: bad_comment at 16"
  expect outcome(feed) == [reject, "57..65: unsure_ancestor at 57"]
  expect outcome(feed.replace("L'A", "L-A")) == [reject, "<f><city><hotel/></city></f>"]
}

test "a hidden end tag counts however far out its ancestor is" {
  inside = "{"<a>".repeat(100)}<hotel><!--</city><city><!-- --></hotel>{"</a>".repeat(100)}"
  found = outcome("<feed><city>{inside}<hotel/></city><hotel/></feed>")
  expect found[1..] == ["752..760: unsure_ancestor at 352", "<feed><hotel/></feed>"]
}

test "a section counts against its own hotel, even if that or an earlier one has lost its end tag" {
  feed = "<f><c><hotel>a<hotel/><hotel><!--</c><c><!-- --><hotel/></c></f>"
  expect outcome(feed) == [
    "6..14: missing_end_tag at 14",
    "<f><c><hotel/></c></f>",
    "22..48: bad_comment at 29",
    "48..56: unsure_ancestor at 48",
  ]
}

test "once the city in doubt has ended, an unpaired tag stops the feed again" {
  feed = "<f><c><hotel><!--</c><n>a</n><c><hotel><!-- --></hotel></c></x><hotel/></f>"
  expect split(feed).failure?.problem == :mismatched_tag
}

test "the feed goes on if the hidden start tags have the ancestors' names in another order" {
  hotel = "<hotel><!--</c></d></c><c><c><d><hotel><!-- --></hotel>"
  expect outcome("<f><c><d><c>{hotel}</d></c></c><hotel/></f>").last() == "<f><hotel/></f>"
}
