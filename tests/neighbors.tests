// Damages a hotel in feeds of many shapes. Each of the other hotels has to come out exactly as it
// was written, or else be inside a reject, and the tests say which.

import feedsplit { Document, Fault, Options }
import ./helpers { declaration, expect_resumable, pick, split }

// Its own <country> and <city> can be mistaken for the feed's.
const hotel = `<hotel id="0"><name>Hôtel &amp; Spa</name><country><city>Nice</city></country>`
  + `<rooms><room n='1'/></rooms></hotel>`

const description = "<city>Nice</city><d><![CDATA[<p>Sea<br> view</p>]]><!-- new --></d><price/>"

// In an outline, a word opens an element, a . closes one, # is a sound hotel and @ is the damaged
// one. % is a sound hotel with a description. A word that begins with < is copied.
table Shape       | outline: Str {
  among_hotels    | "country city # @ # . city # . ."
  among_others    | "country city name . # @ name . <!--<hotel>--> <map/> rooms . # name . . city # . ."
  in_items        | "country city item # . item @ . item # . . ."
  in_lists        | "country city hotels # @ . . city hotels # . . ."
  after_cities    | "country city # . @ # . country city # . ."
  in_root         | "# @ # country city # . ."
  ends_city       | "country city # @ name . . note . city name . # . city # . . country city # . ."
  ends_country    | "country city # @ . . country city # . city # . . country city # . ."
  ends_feed       | "country city # @ . ."
  then_no_city    | "country city # @ . # . country city # . ."
  then_no_country | "country city # @ . . #"
  before_cities   | "country # @ city # # . city # . # . country city # . ."
  before_district | "country city # @ district # # . # . city # . ."
  before_suburb   | "country city # @ city # # . # . city # . ."
  before_enclave  | "country city # @ country # # . # . city # . ."
}

// A feed, the damaged hotel's offsets in it, and the documents that the others should give.
data Sample { feed: List<u8> = [], start: Int = 0, end: Int = 0, others: List<Document> = [] }

fn sample_of(outline: Str, damaged: [u8]) -> Sample {
  var sample = Sample {}, start_tags = List<Text>(), end_tags = List<Text>()
  rooted = "feed {outline} ."
  for id, word in rooted.words().list() {
    start = sample.feed.size
    match word {
      "@" => {
        sample.feed.extend(damaged)
        sample.start = start
        sample.end = sample.feed.size
      }
      "#" | "%" => {
        other = "<hotel id='{id}'><p:a/>{if word == "%" { description } else { "" }}</hotel>"
        sample.feed.extend(other)
        xml = concat([declaration, start_tags.join(""), other, end_tags.reversed().join("")])
        sample.others.push(Document { start, end: sample.feed.size, xml })
      }
      "." => {
        _ = start_tags.pop()
        sample.feed.extend(end_tags.pop() else panic("the outline is balanced"))
      }
      _ if word.starts_with("<") => sample.feed.extend(word)
      else => {
        tag = "<{word} xmlns:p='urn:{id}'>"
        sample.feed.extend(tag)
        start_tags.push(tag)
        end_tags.push("</{word}>")
      }
    }
  }

  sample
}

// Returns a + for each of the other hotels that came out right, and a - for each that was rejected.
fn fates(outline: Str, damaged: [u8], options: Options = Options {}) -> Text {
  sample = sample_of(outline, damaged)
  run = split(sample.feed, options, 61)
  (documents, rejects) = (run.documents(), run.rejects())
  expect run.failure is none

  // The damaged hotel is accounted for, and no other comes out changed.
  expect rejects.any(each => each.start == sample.start)
    != documents.any(each => each.start == sample.start)
  for document in documents {
    expect sample.others.has(document)
      or (sample.start <= document.start and document.end <= sample.end)
  }

  var marks = ""
  for other in sample.others {
    is_rejected = rejects.any(each => each.start <= other.start and other.end <= each.end)
    expect is_rejected != documents.has(other)
    marks.push(if is_rejected { '-' } else { '+' })
  }

  marks
}

fn all_kept(shape: Shape) -> Text { "+".repeat(shape.outline.count("#")) }

// Where a hotel breaks off. An end tag that has lost only its > still counts.
type Place = in_city | in_country | after_end_tag | elsewhere

fn place_of(start: [u8]) -> Place {
  if start.ends_with("</hotel") { return :after_end_tag }
  if start.contains("<city") and not start.contains("</city") { return :in_city }
  if start.contains("<country") and not start.contains("</country") {
    :in_country
  } else {
    :elsewhere
  }
}

// These are the cases in NOTES.md, where nothing tells which ancestors a neighbor has.
table fates_in_doubt(shape: Shape, place: Place) -> Str? {
  _                                 | :after_end_tag        => none
  :ends_city                        | :in_city              => "+-++"
  :ends_country                     | :in_city              => "+--+"
  :then_no_city                     | :in_city              => "+-+"
  :then_no_country                  | :in_city              => "+-"
  :before_cities                    | _                     => "+---++"
  :before_suburb or :before_enclave | :in_city              => "+----"
  :before_district or :before_suburb or :before_enclave | _ => "+--++"
  _                                 | _                     => none
}

test "a hotel that breaks off costs only the neighbors whose ancestors are in doubt" {
  shape = each(Shape.all)
  for size in "<hotel".size..hotel.size {
    start = hotel.bytes[..size]
    expect fates(shape.outline, start)
      == (fates_in_doubt(shape, place_of(start)) else all_kept(shape))
  }
}

test "a second broken hotel in a later city changes nothing for the others" {
  before = each("country city # @ # .", "country city # @ .", "country city hotels @ # . .")
  later = each("city", "city # . city", ". country city")
  second = each("<hotel>&</hotel></hotel>", "<hotel><rooms></hotel></rooms></hotel>", "<hotel>")
  for size in "<hotel".size..hotel.size {
    start = hotel.bytes[..size]
    expect fates("{before} {later} # {second} # . .", start)
      == fates("{before} {later} # # . .", start)
  }
}

// With so few names, a hotel's own elements and its ancestors often share them.
type Word = country | city | district
type Step = open(Word) | close | hotel
type Steps = List<Step> where it.size <= 12

fn outline_of(before: [Step], after: [Step]) -> Text {
  var outline = "", depth = 0
  for (steps, ending) in [(before, "@ "), (after, "")] {
    for step in steps {
      match step {
        :open(word) => {
          outline.add("{word} ")
          depth += 1
        }
        :close => if depth > 0 {
          outline.add(". ")
          depth -= 1
        }
        :hotel => outline.add("# ")
      }
    }

    outline.add(ending)
  }

  outline + ". ".repeat(depth)
}

fn unfinished_hotel(steps: [Step]) -> Text {
  var text = "<hotel>", open = List<Word>()
  for step in steps {
    match step {
      :open(word) => {
        text.add("<{word}>")
        open.push(word)
      }
      :close => if open.pop() is some(word) { text.add("</{word}>") }
      // In `<hotel><city><hotel/></city><city>`, no splitter could tell that the cities are its
      // own.
      :hotel => text.add(if open.is_empty() { "<hotel/>" } else { "<near><hotel/></near>" })
    }
  }

  text
}

const last_scraps: List<Text> = ["", "text", "<", "</", "<ci", "</ci", "<city", "<city n='"]

test "wherever any hotel breaks off, no other gets the wrong ancestors, and the feed goes on" (
  before: Steps,
  own: Steps,
  after: Steps,
  last: u8,
) {
  marks = fates(outline_of(before, after), unfinished_hotel(own) + pick(last, last_scraps))
  expect marks.starts_with("+".repeat(before.count(step => step is :hotel)))
}

test "even if it seems to have gone on to another district, whose city then ends" {
  expect fates("city district city @ . . # .", "<hotel><city><district><district><city>") == "-"
}

test "a hotel that breaks off in a section costs only those that it hides or puts in doubt" {
  (outline, expected) = each(
    ("country city % @ # % % . city % . .", "+--++"),
    ("country city % @ . city % % . city % . .", "+--+"),
    ("country city @ . city # . city % % . % .", "---+"),
    ("country city @ . . country city % % . city % . . country city % . .", "---+"),
    ("country city item @ . item % . item % . . .", "-+"),
    ("country city @ . % % . %", "--+"),
    ("group group @ . group % % . group % . .", "--+"),
    ("group group @ . . group group % . % . %", "--+"),
  )
  for section in ["<![CDATA[<p>Sea<br> view</p>]]", "<!-- very new --"] {
    for size in "<![CDATA[".size..=section.size {
      expect fates(outline, "<hotel><d>{section[..size]}") == expected
    }
  }
}

// Returns the names of the elements that are open at the first `hotel_word`.
fn path_to(hotel_word: Str, outline: Str) -> Text {
  var names = List<Text>()
  for word in outline.words() {
    if word == hotel_word { break }
    if word == "." { _ = names.pop() } else if word.size > 1 { names.push("/{word}") }
  }

  names.join("")
}

test "wherever one does, the feed goes on, and no hidden end tag gives a hotel the wrong ancestors" (
  before: Steps,
  after: Steps,
) {
  (head, tail) = outline_of(before, after + [:hotel, :close, :hotel, :close, :hotel]).cut('@')
  outline = "{head}@{(tail else panic("it has an @")).replace("#", "%")}"
  for damaged in ["<hotel><d><![CDATA[<p>Sea vi", "<hotel><!-- ne"] {
    // An element that begins in the section, and replaces no ancestor, is one of README.md's
    // limits.
    if path_to("@", outline).starts_with(path_to("%", outline)) {
      expect fates(outline, damaged).starts_with("+".repeat(head.count("#")) + "-")
    } else {
      expect split(sample_of(outline, damaged).feed).failure is none
    }
  }
}

// The * is where a hotel's bulk is.
const large_hotels: List<Text> = [
  "<hotel n='*'/>",
  `<hotel m="'" n='*' />`,
  "<hotel n='*'><hotel/></hotel>",
  "<hotel><city n='*'/></hotel>",
  "<hotel><city n='*'></city></hotel>",
  "<hotel><city>*</city></hotel>",
  "<hotel><![CDATA[*]]></hotel>",
  "<hotel><near><hotel/></near>*</hotel>",
]

test "a sound hotel that's too large costs no neighbor, wherever its bulk is" (
  before: Steps,
  after: Steps,
  extra: u8,
) {
  options = Options { max_document_bytes: 1200 + Int(extra) }
  outline = outline_of(before, after)
  for form in large_hotels {
    large = form.replace("*", `/>"`.repeat(500))
    expect not fates(outline, large, options).contains("-")

    sample = sample_of(outline, large)
    expect split(sample.feed, options).rejects().map(each => (each.start, each.end))
      == [(sample.start, sample.end)]
  }
}

test "a checkpoint keeps the doubts that a broken hotel leaves" {
  start = hotel[..hotel.find_bytes(each("</name>", "<city>", "</city>")) else panic("it has those")]
  expect_resumable(
    sample_of(each(Shape.all).outline, start).feed,
    Options { max_batch_listings: 1 },
    7,
  )
}

const own_end = hotel.size - "</hotel>".size

test "an end tag that's misspelled costs no more than one that's lost" {
  shape = each(Shape.all)
  at = each(own_end + "</".size..hotel.size)
  for letter in "abcdefghijklmnopqrstuvwxyz".chars {
    expect fates(shape.outline, "{hotel[..at]}{letter}{hotel[at..]}")
      == fates(shape.outline, hotel[..own_end])
  }
}

test "nothing that's added to a hotel costs a neighbor" {
  shape = each(Shape.all)
  scrap = each(
    "<",
    ">",
    "/",
    "/>",
    "'",
    "\"",
    "&",
    "\u{0}",
    "-->",
    "]]>",
    "<!",
    "<a>",
    "</a>",
    "<city>",
    "</city>",
    "</city><city>",
    "</country>",
    "</feed>",
    "<hotel/>",
  )
  for at in "<hotel ".size..=own_end {
    damaged = concat([hotel.bytes[..at], scrap, hotel.bytes[at..]])
    expect fates(shape.outline, damaged) == all_kept(shape)
  }
}

test "nor does an end tag that comes too soon, whether or not it comes again" (
  before: Steps,
  after: Steps,
) {
  outline = outline_of(before, after)
  for at in 1..=own_end {
    if hotel[at] != '<' { continue }
    for rest in [hotel[at..], hotel[at..own_end]] {
      expect not fates(outline, "{hotel[..at]}</hotel>{rest}").contains("-")
    }
  }
}

test "nor does a stretch of it that's lost, repeated or overwritten" {
  shape = each(Shape.among_others, :in_items, :ends_country, :before_suburb)
  from = each("<hotel ".size..own_end)
  for to in from + 1..=own_end {
    stretch = hotel.bytes[from..to]
    for middle in [List<u8>(), concat([stretch, stretch]), List.filled(stretch.size, u8(0))] {
      damaged = concat([hotel.bytes[..from], middle, hotel.bytes[to..]])
      if ends_early(damaged) {
        sample = sample_of(shape.outline, damaged)
        unpaired = damaged.find_bytes("</rooms>") else panic("it ends with that")
        expect split(sample.feed).failure
          == Fault { problem: :mismatched_tag, at: sample.start + unpaired }
      } else {
        expect fates(shape.outline, damaged) == all_kept(shape)
      }
    }
  }
}

// The start tag may be joined to the <room/>'s end so neatly that they make a sound hotel. The
// </rooms> is then an unpaired tag outside the hotels, which stops the feed.
fn ends_early(damaged: [u8]) -> Bool {
  start = damaged.strip_suffix("/></rooms></hotel>") else return false
  not split(concat([start, "/>"])).documents().is_empty()
}
