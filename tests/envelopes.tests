// An envelope is an ancestor that has the hotels' name in another namespace, such as <m:hotel>.

import feedsplit { Options }
import ./helpers { answers, expect_resumable, outcome, pick, split }

test "a hotel that has lost its end tag ends with its envelope, even one called m:hotel" {
  start = `<feed xmlns="urn:h" xmlns:m="urn:m"><city>`
  rest = `<m:hotel id="B"><hotel id="2"/></m:hotel></city></feed>`
  feed = start + `<m:hotel id="A"><hotel id="1"></m:hotel>` + rest
  expect outcome(feed, Options { namespace: "urn:h" })
    == ["58..72: missing_end_tag at 72", start + rest]
}

test "the next envelope has only its own details, even inside a wrapper" {
  (root, second) =
    (`<f xmlns="urn:h" xmlns:m="urn:m">`, `<m:hotel><name>B</name><hotel id="2"/></m:hotel>`)
  feed = root + `<hotels><m:hotel><name>A</name><hotel id="1"></m:hotel>` + second + "</hotels></f>"
  expect outcome(feed, Options { namespace: "urn:h", carry: ["name"], omit: ["hotels"] })
    == ["64..78: missing_end_tag at 78", "{root}{second}</f>"]
}

// A # is a hotel, and E is the envelopes' name.
const envelopes: List<Text> = [
  "<m:E>#</m:E>",
  "<m:E id='1'><name>a</name>##<price/></m:E>",
  "<m:E><body>#</body></m:E>",
  "<m:E><m:E>#</m:E>#</m:E>",
  "<n:E xmlns:n='urn:n'>#</n:E>",
  "<m:E/>",
  "#",
  "</city><city>",
]

const contents: List<Text> = [
  "<hotel/>", "<hotel>a</hotel>", "<hotel>", "<hotel><rooms>", "<hotel><city>Ni", "<hotel id='",
  "<hotel><hotel/>", "<hotel><br></hotel>", "<hotel/></hotel>",
]

type Choices = List<(u8, u8)> where it.size <= 8

test "the envelopes' name makes no difference" (choices: Choices, spare: u8) {
  var feed = "<f xmlns='urn:h' xmlns:m='urn:m'><city>"
  for (envelope, hotel) in choices {
    feed.add(pick(envelope, envelopes).replace("#", pick(hotel, contents)))
  }

  feed.add("</city></f>")
  options = Options {
    namespace: "urn:h",
    carry: ["name"],
    max_document_bytes: 150 + Int(spare),
    max_batch_listings: 1,
    max_nesting: each(1, 8),
  }

  (alike, unlike) = (feed.replace("E", "hotel"), feed.replace("E", "entry"))
  expect_resumable(alike, options, 7)

  // These are README.md's limits. A reject may take an envelope's start tag, as it may a
  // district's, and inside an ancestor that's in doubt, any namespace may be the listings'.
  for reject in split(unlike, options).rejects() {
    if opens_envelope(unlike[reject.start..reject.end]) { return }
    if reject.fault.problem is :unsure_ancestor { return }
  }

  // That includes an empty envelope's, even if no hotel is in doubt.
  found = answers(alike, options).filter(each => not each.contains("unsure_ancestor"))
  expected = answers(unlike, options)
  expect found.size == expected.size
  for at, answer in found {
    // By NOTES.md, an m:hotel inside a hotel counts toward MaxNesting, whether or not that's sound.
    if answer.contains("nested_too_deep") {
      expect expected[at].starts_with("<") or answer.cut(':').0 == expected[at].cut(':').0
    } else {
      expect answer == expected[at].replace("entry", "hotel")
    }
  }
}

fn opens_envelope(xml: Str) -> Bool {
  xml.count("<m:") - xml.count("entry/>") > xml.count("</m:")
    or xml.count("<n:") > xml.count("</n:")
}

test "an envelope's end tag isn't a hotel's even if an extra </hotel> has come before it" {
  first = each("<hotel>", "<m:hotel><hotel></m:hotel>")
  feed = "<f xmlns:m='urn:m'>{first}<hotel><m:hotel><hotel/></hotel></m:hotel></f>"
  expect outcome(feed, Options { namespace: "" })
    == outcome(feed.replace("m:hotel", "m:entry"), Options { namespace: "" })
}

test "a hotel's own end tag may still have the wrong prefix" {
  expect outcome(
    `<feed xmlns:m="urn:m"><city><hotel id="1"></m:hotel><hotel id="2"/></city></feed>`,
    Options { namespace: each(none, some("")) },
  ) == ["28..52: mismatched_tag at 42", `<feed xmlns:m="urn:m"><city><hotel id="2"/></city></feed>`]
}

test "even its envelope's, if the envelope's own end tag follows" {
  (start, envelope) = ("<f xmlns:m='urn:m'>", "<m:hotel><hotel/></m:hotel>")
  feed = "{start}<m:hotel><hotel></m:hotel><hotel/></m:hotel>{envelope}</f>"
  expect outcome(feed, Options { namespace: "" })
    == ["28..45: mismatched_tag at 35", "{start}{envelope}</f>", "{start}{envelope}</f>"]
}
