// Damages a hotel in feeds of many shapes. Each of the other hotels has to come out exactly as it
// was written, or else be inside a reject, and the tests say which.

import feedsplit { Document }
import ./helpers { Run, split }

// Its own <country> and <city> can be mistaken for the feed's.
const hotel = `<hotel id="0"><name>Hôtel &amp; Spa</name><country><city>Nice</city></country>`
  + `<rooms><room n='1'/></rooms></hotel>`

// In an outline, a word opens an element, a . closes one, # is a sound hotel and @ is the damaged
// one. A word that begins with < is copied.
table Shape    | outline: Str {
  among_hotels | "country city # @ # . city # . ."
  among_others | "country city name . # @ name . <!--<hotel>--> <map/> rooms . # name . . city # . ."
  in_items     | "country city item # . item @ . item # . . ."
  in_lists     | "country city hotels # @ . . city hotels # . . ."
  after_cities | "country city # . @ # . country city # . ."
  in_root      | "# @ # country city # . ."
  ends_city    | "country city # @ name . . note . city name . # . city # . . country city # . ."
  ends_country | "country city # @ . . country city # . city # . . country city # . ."
  ends_feed    | "country city # @ . ."
}

// A feed, the damaged hotel's offsets in it, and the documents that the others should give.
data Sample { feed: List<u8> = [], start: Int = 0, end: Int = 0, others: List<Document> = [] }

fn sample_of(shape: Shape, damaged: [u8]) -> Sample {
  var sample = Sample {}, start_tags = List<Text>(), end_tags = List<Text>()
  outline = "feed {shape.outline} ."
  for id, word in outline.words().list() {
    start = sample.feed.size
    match word {
      "@" => {
        sample.feed.extend(damaged)
        sample.start = start
        sample.end = sample.feed.size
      }
      "#" => {
        other = "<hotel id='{id}'><p:a/></hotel>"
        sample.feed.extend(other)
        declaration = `<?xml version="1.0" encoding="UTF-8"?>`
        xml = concat([declaration, start_tags.join(""), other, end_tags.reversed().join("")])
        sample.others.push(Document { start, end: sample.feed.size, xml })
      }
      "." => {
        _ = start_tags.pop()
        sample.feed.extend(end_tags.pop() else panic("the outline is balanced"))
      }
      _ if word.starts_with("<") => sample.feed.extend(word)
      else => {
        tag = "<{word} xmlns:p='urn:{id}'>"
        sample.feed.extend(tag)
        start_tags.push(tag)
        end_tags.push("</{word}>")
      }
    }
  }

  sample
}

// Returns a + for each of the other hotels that came out right, and a - for each that was rejected.
fn fates(shape: Shape, damaged: [u8]) -> Text {
  sample = sample_of(shape, damaged)
  run = split(sample.feed, step: 61)
  (documents, rejects) = (run.documents(), run.rejects())
  expect run.failure is none

  // The damaged hotel is accounted for, and no other comes out changed.
  expect rejects.any(each => each.start == sample.start)
    != documents.any(each => each.start == sample.start)
  for document in documents {
    expect sample.others.has(document)
      or (sample.start <= document.start and document.end <= sample.end)
  }

  var marks = ""
  for other in sample.others {
    is_rejected = rejects.any(each => each.start <= other.start and other.end <= each.end)
    expect is_rejected != documents.has(other)
    marks.push(if is_rejected { '-' } else { '+' })
  }

  marks
}

fn all_kept(shape: Shape) -> Text { "+".repeat(shape.outline.count("#")) }

// Where a hotel breaks off.
type Place = in_city | in_country | elsewhere

fn place_of(start: [u8]) -> Place {
  if start.contains("<city") and not start.contains("</city") { return :in_city }
  if start.contains("<country") and not start.contains("</country") {
    :in_country
  } else {
    :elsewhere
  }
}

// These are the cases in NOTES.md, where nothing tells which ancestors a neighbor has.
table fates_in_doubt(shape: Shape, place: Place) -> Str? {
  :ends_city    | :in_city => "+-++"
  :ends_country | :in_city => "+--+"
  _             | _        => none
}

test "a hotel that breaks off costs only the neighbors whose ancestors are in doubt" {
  shape = each(Shape.all)
  for size in "<hotel".size..hotel.size {
    start = hotel.bytes[..size]
    expect fates(shape, start) == (fates_in_doubt(shape, place_of(start)) else all_kept(shape))
  }
}
