// Damage that could put a sound hotel in the wrong city, country or envelope.

import feedsplit { Document, Fault, Options, Reject }
import ./helpers { answers, expect_resumable, outcome, pick, split }

// Each step ends with a hotel. A town is a city by another name.
type Step = same_city | next_city | next_town | next_country
type Grouping = ungrouped | list | hotels
data Plan { steps: List<Step>, has_attributes: Bool, grouping: Grouping } where steps.size <= 5

const sound_hotel = "<hotel>{" ".repeat(40)}</hotel>"

// Returns a sound feed in pieces, each of which is a tag, a detail or a hotel.
fn Plan.pieces(self) -> List<Text> {
  var pieces: List<Text> = ["<feed>"], open: List<Text> = ["feed"]
  for id, step in [Step.next_country] + @steps {
    var path: List<Text> = ["feed", "country", if step is :next_town { "town" } else { "city" }]
    if @grouping is not :ungrouped { path.push(@grouping.name) }
    kept = if step is :same_city { open.size } else if step is :next_country { 1 } else { 2 }
    for name in open.split_off(kept).reversed() { pieces.push("</{name}>") }
    for name in path[kept..] {
      pieces.push(if @has_attributes { "<{name} id='{id}'>" } else { "<{name}>" })
      pieces.push("<name>{id}</name>")
      open.push(name)
    }

    pieces.push(sound_hotel)
  }

  pieces + open.reversed().map(name => "</{name}>")
}

// Expects that breaking the hotel at this place changes nothing for the others, or for the feed.
fn expect_no_harm(pieces: [Text], place: Size, broken: Str) {
  (before, after) = (pieces[..place].join(""), pieces[place + 1..].join(""))
  expect apart_from(before.size, before + broken.pad_end(sound_hotel.size) + after)
    == apart_from(before.size, before + sound_hotel + after)
}

// Returns all that a feed gives, but for the hotel at `start`.
fn apart_from(start: Int, feed: Str) -> (List<Document>, List<Reject>, Fault?) {
  (run, end) = (split(feed, Options { carry: ["name"] }, 23), start + sound_hotel.size)
  documents = run.documents().filter(each => each.start < start or each.end > end)
  (documents, run.rejects().filter(each => each.start < start or each.end > end), run.failure)
}

test "a lost end tag doesn't pair with an extra one in a later city that holds a hotel" {
  japan = "<country><currency>JPY</currency><city>"
  feed = `<feed><country><currency>EUR</currency><city><name>Nice</name><hotel id="1"></city>`
    + `</country>`
    + japan
    + `<name>Tokyo</name><hotel id="2"/></hotel><hotel id="3"/></city>`
    + `<city><name>Osaka</name><hotel id="4"/></city></country></feed>`
  (lost, extra) = ("62..76: missing_end_tag at 76", "165..173: stray_end_tag at 165")
  expect outcome(feed, Options { carry: ["name", "currency"] }) == [
    lost,
    "<feed>{japan}<name>Tokyo</name><hotel id=\"2\"/></city></country></feed>",
    extra,
    "<feed>{japan}<name>Tokyo</name><hotel id=\"3\"/></city></country></feed>",
    "<feed>{japan}<name>Osaka</name><hotel id=\"4\"/></city></country></feed>",
  ]
  expect outcome(feed).filter(each => not each.starts_with("<")) == [lost, extra]
}

test "wherever the extra one is after that, the others fare as if none had been lost" (plan: Plan) {
  pieces = plan.pieces()
  broken = each("<hotel>", "<hotel><rooms><room n='")
  for place, piece in pieces {
    if piece != sound_hotel { continue }

    var has_left = false, has_moved_on = false
    for at in place + 1..pieces.size {
      if pieces[at] is "</city>" | "</town>" { has_left = true }
      if pieces[at] == sound_hotel { has_moved_on = has_left }

      // A town that has ended could be the first hotel's own list of neighbors.
      if has_moved_on and (pieces[at] == sound_hotel or not plan.steps.has(:next_town)) {
        var with_extra = copy pieces
        with_extra.insert(at + 1, "</hotel>")
        expect_no_harm(with_extra, place, broken)
      }
    }
  }
}

test "a city with attributes keeps them apart too, even if it's empty" {
  pieces: List<Text> = [
    "<f><city>",
    sound_hotel,
    "</city>",
    each("<city n='1'/>", "<city n='1'></city>"),
    "<city></hotel><hotel/></city></f>",
  ]
  expect_no_harm(pieces, 1, "<hotel>")
}

test "two lost end tags don't pair with two extra ones" {
  later = each("city", "town")
  rest = "<hotel></city><{later}><name/><hotel/></hotel><hotel/></hotel><hotel/></{later}></f>"
  expect_no_harm(["<f><city>", sound_hotel, rest], 1, "<hotel>")
}

test "nor does that of a hotel that broke off in a city of its own" {
  start = "<f><city><name/><hotel><city>Ni</city><city><hotel/>"
  feed =
    start + each("</hotel></city><city>", "</city><city><hotel/></hotel>") + "<hotel/></city></f>"
  found = outcome(feed, Options { carry: ["name"] })
  expect found[..2] == ["16..44: missing_end_tag at 44", "44..52: unsure_ancestor at 44"]
  expect found.last() == "<f><city><hotel/></city></f>"
}

test "a hotel with a stray </city> keeps its own end tag, if no other city shows" {
  inside = each(
    "</city>Nice<city>",
    "</city>Nice<city><room n='1'/><city n='1'/>",
    "</city><city n='1'>Nice</city>",
    "</city><hotel/><city>",
    "</city><near><hotel/></near>",
    "</city><near><hotel/>",
    "<near></city><city><hotel/></city></near>",
    "<city><hotel/></city><city><hotel/></city><br>",
  )
  hotel = `<hotel id="1">` + inside + "</hotel>"
  found = outcome(`<feed><city n="Nice">` + hotel + `<hotel id="2"/></city></feed>`)
  expect found[0].starts_with("21..{21 + hotel.size}: ")
  expect found[1..] == [`<feed><city n="Nice"><hotel id="2"/></city></feed>`]
}

test "a sound hotel may list its neighbors by city" {
  feed = "<f><city><hotel><city>Nice</city>{"<city><hotel/></city>".repeat(2)}</hotel></city></f>"
  expect outcome(feed) == [feed]
}

test "a <br> in a hotel doesn't hide its city's lost end tag" {
  feed = `<feed><country><city n="Nice"><hotel id="1"><br></hotel><city n="Pau"><hotel id="2"/>`
    + "</city></country></feed>"
  expect answers(feed) == [
    "30..56: mismatched_tag at 48",
    `<feed><country><city n="Nice"><city n="Pau"><hotel id="2"/></city></city></country></feed>`,
    "stops: mismatched_tag at 92",
  ]
}

// Each has its own end, and no tag with an ancestor's name.
const self_contained: List<Text> = [
  "<hotel><br></hotel>",
  "<hotel><a><b></a></b></hotel>",
  "<hotel><a></hotel></a>",
  "<hotel></a>&</hotel>",
  "<hotel id=1/>",
  "<hotel id='1></hotel>",
  "<hotel>1 < 2</hotel>",
  "<hotel></hotel",
  "<hotel><hotel/><br></hotel>",
  "<hotel><br><![CDATA[</city>]]></hotel>",
  "<hotel><![CDATA[<p><![CDATA[]]></hotel>",
  "<hotel><!--</p><!-- --></hotel>",
]

test "nor does any such hotel hide any ancestor's" (plan: Plan, choice: u8) {
  (pieces, broken) = (plan.pieces(), pick(choice, self_contained))
  for lost, tag in pieces {
    if not tag.starts_with("</") { continue }
    for place, piece in pieces[..lost] {
      if piece == sound_hotel {
        expect_no_harm(pieces[..lost] + pieces[lost + 1..], place, broken)
      }
    }
  }
}

test "not even one that's too large, or that's before the checkpoint" {
  options = Options { max_document_bytes: 150, max_batch_listings: 1 }
  for hotel in self_contained + ["<hotel n='{"x".repeat(200)}'/>"] {
    feed = "<f><city>{hotel}<hotel/><hotel/></f>"
    expect split(feed, options).failure == Fault { problem: :mismatched_tag, at: feed.size - 4 }
    expect_resumable(feed, options, 7)
  }
}

test "one that holds a tag with an ancestor's name may have taken that end tag" {
  hotel = each(
    "<hotel><br></city></hotel>",
    "<hotel id='1</city></hotel>",
    "<hotel><!--<city></city><!-- --></hotel>",
  )
  expect outcome("<f><k><city>{hotel}</k><hotel/></f>")[1..] == ["<f><hotel/></f>"]
}

test "even if that's a whole city of its own" {
  feed = `<feed><country><city n="Nice"><hotel id="1"><city>Nice</city><br></hotel>`
    + `<city n="Pau"><hotel id="2"/></city></country></feed>`
  expected: List<Text> = [
    "30..73: mismatched_tag at 65",
    `<feed><country><city n="Nice"><city n="Pau"><hotel id="2"/></city></city></country></feed>`,
  ]
  expect outcome(feed) == expected
  expect answers(feed.replace("<city>Nice</city>", "<town>Nice</town>"))
    == expected + ["stops: mismatched_tag at 109"]
}

test "a hotel that has lost its end tag ends with its envelope, even one called m:hotel" {
  start = `<feed xmlns="urn:h" xmlns:m="urn:m"><city>`
  rest = `<m:hotel id="B"><hotel id="2"/></m:hotel></city></feed>`
  feed = start + `<m:hotel id="A"><hotel id="1"></m:hotel>` + rest
  expect outcome(feed, Options { namespace: "urn:h" })
    == ["58..72: missing_end_tag at 72", start + rest]
}

test "the next envelope has only its own details, even inside a wrapper" {
  (root, second) =
    (`<f xmlns="urn:h" xmlns:m="urn:m">`, `<m:hotel><name>B</name><hotel id="2"/></m:hotel>`)
  feed = root + `<hotels><m:hotel><name>A</name><hotel id="1"></m:hotel>` + second + "</hotels></f>"
  expect outcome(feed, Options { namespace: "urn:h", carry: ["name"], omit: ["hotels"] })
    == ["64..78: missing_end_tag at 78", "{root}{second}</f>"]
}

// A # is a hotel, and E is the envelopes' name.
const envelopes: List<Text> = [
  "<m:E>#</m:E>",
  "<m:E id='1'><name>a</name>##<price/></m:E>",
  "<m:E><body>#</body></m:E>",
  "<m:E><m:E>#</m:E>#</m:E>",
  "<n:E xmlns:n='urn:n'>#</n:E>",
  "<m:E/>",
  "#",
  "</city><city>",
]

const contents: List<Text> = [
  "<hotel/>", "<hotel>a</hotel>", "<hotel>", "<hotel><rooms>", "<hotel><city>Ni", "<hotel id='",
  "<hotel><hotel/>", "<hotel><br></hotel>", "<hotel/></hotel>",
]

type Choices = List<(u8, u8)> where it.size <= 8

test "the envelopes' name makes no difference" (choices: Choices, spare: u8) {
  var feed = "<f xmlns='urn:h' xmlns:m='urn:m'><city>"
  for (envelope, hotel) in choices {
    feed.add(pick(envelope, envelopes).replace("#", pick(hotel, contents)))
  }

  feed.add("</city></f>")
  options = Options {
    namespace: "urn:h",
    carry: ["name"],
    max_document_bytes: 150 + Int(spare),
    max_batch_listings: 1,
    max_nesting: each(1, 8),
  }

  (alike, unlike) = (feed.replace("E", "hotel"), feed.replace("E", "entry"))
  expect_resumable(alike, options, 7)

  // These are README.md's limits. A reject may take an envelope's start tag, as it may a
  // district's, and inside an ancestor that's in doubt, any namespace may be the listings'.
  for reject in split(unlike, options).rejects() {
    if opens_envelope(unlike[reject.start..reject.end]) { return }
    if reject.fault.problem is :unsure_ancestor { return }
  }

  // That includes an empty envelope's, even if no hotel is in doubt.
  found = answers(alike, options).filter(each => not each.contains("unsure_ancestor"))
  expected = answers(unlike, options)
  expect found.size == expected.size
  for at, answer in found {
    // By NOTES.md, an m:hotel inside a hotel counts toward MaxNesting, whether or not that's sound.
    if answer.contains("nested_too_deep") {
      expect expected[at].starts_with("<") or answer.cut(':').0 == expected[at].cut(':').0
    } else {
      expect answer == expected[at].replace("entry", "hotel")
    }
  }
}

fn opens_envelope(xml: Str) -> Bool {
  xml.count("<m:") - xml.count("entry/>") > xml.count("</m:")
    or xml.count("<n:") > xml.count("</n:")
}

test "an envelope's end tag isn't a hotel's even if an extra </hotel> has come before it" {
  first = each("<hotel>", "<m:hotel><hotel></m:hotel>")
  feed = "<f xmlns:m='urn:m'>{first}<hotel><m:hotel><hotel/></hotel></m:hotel></f>"
  expect outcome(feed, Options { namespace: "" })
    == outcome(feed.replace("m:hotel", "m:entry"), Options { namespace: "" })
}

test "a hotel's own end tag may still have the wrong prefix" {
  expect outcome(
    `<feed xmlns:m="urn:m"><city><hotel id="1"></m:hotel><hotel id="2"/></city></feed>`,
    Options { namespace: each(none, some("")) },
  ) == ["28..52: mismatched_tag at 42", `<feed xmlns:m="urn:m"><city><hotel id="2"/></city></feed>`]
}

test "even its envelope's, if the envelope's own end tag follows" {
  (start, envelope) = ("<f xmlns:m='urn:m'>", "<m:hotel><hotel/></m:hotel>")
  feed = "{start}<m:hotel><hotel></m:hotel><hotel/></m:hotel>{envelope}</f>"
  expect outcome(feed, Options { namespace: "" })
    == ["28..45: mismatched_tag at 35", "{start}{envelope}</f>", "{start}{envelope}</f>"]
}

test "an apostrophe in a city's name costs only that city's hotels" {
  rome = "<city name='Roma'><hotel id='2'/></city></feed>"
  expect outcome("<feed><airport name='O'Hare'/><city name='L'Aquila'><hotel id='1'/></city>{rome}")
    == ["6..30: bad_tag at 6", "52..67: broken_ancestor at 44", "<feed>{rome}"]
}

test "anywhere between hotels, an odd quote does what any malformed attribute does" (
  plan: Plan,
  choice: u8,
) {
  // After some of these, the search for the hotel's end reads the tag before the reader does.
  first =
    each(sound_hotel, "<hotel><br></hotel>", "<hotel><hotel/>", "<hotel><city></hotel></city>")
  var pieces = plan.pieces()
  pieces[pieces.find(sound_hotel) else panic("each plan has one")] = first

  at = Int(choice) % pieces.size
  (start, rest) = pieces[at].cut('>')
  pieces[at] = if start == "<hotel" or start.starts_with("</") {
    "<airport n=?/> <hotel/>{pieces[at]}"
  } else {
    "{start} n=?> {rest else ""}"
  }

  (feed, options) = (pieces.join(""), Options { carry: ["name"], max_batch_listings: 1 })
  odd = feed.replace("?", each("'L'A'", `"5"A"`))
  expect outcome(odd, options) == outcome(feed.replace("?", "'L'A "), options)
  expect_resumable(odd, options, 7)
}

test "such a tag ends at its first >, but a hotel's own doesn't" {
  expect outcome("<f><a b='/>' c='L'A'> <hotel n='O'H'/> <hotel/></f>")
    == ["3..11: bad_tag at 3", "22..39: bad_tag at 34", "<f><hotel/></f>"]
}

test "a tag with no > still stops the feed" {
  expect answers(`<feed><city name="Nice"<hotel id="1"/></city></feed>`) == ["stops: bad_tag at 6"]
}
