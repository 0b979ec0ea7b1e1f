// Damages one hotel in every small way, and looks at what becomes of the others.

import ./helpers { split }

const hotel = `<hotel id="0"><name>Hôtel &amp; Spa</name><address><city>Nice</city></address><room n='1'/></hotel>`

// The damaged hotel is the first, the middle or the last in its city.
fn feed_with(damaged: [u8], place: Int) -> List<u8> {
  var hotels: List<List<u8>> = [concat([`<hotel id="1"/>`]), concat([`<hotel id="2">b</hotel>`])]
  hotels.insert(place, copy damaged)
  concat([
    `<feed><country><city id="a">`,
    hotels[0],
    hotels[1],
    hotels[2],
    `</city><city id="b"><hotel id="3">c</hotel></city></country></feed>`,
  ])
}

// Returns the other hotels' documents.
fn others(damaged: [u8], place: Int) -> List<Text> {
  run = split(feed_with(damaged, place), step: 16)
  expect run.failure is none
  run.texts().filter(text => [1, 2, 3].any(id => text.contains("<hotel id=\"{id}\"")))
}

test "a hotel that breaks off costs none of its neighbors, unless their city is in doubt" {
  place = each(0..3)
  expected = others("", place)
  for size in "<hotel".size..hotel.size {
    start = hotel.bytes[..size]

    // The end of city a could then be the end of the hotel's own <city>.
    if place == 2 and start.contains("<city") and not start.contains("</city") {
      expect others(start, place) == expected[..2]
      last = split(feed_with(start, place)).rejects().last() else panic("there are rejects")
      expect last.tag == `<hotel id="3">` and last.fault.problem == :unsure_ancestor
    } else {
      expect others(start, place) == expected
    }
  }
}

test "a hotel that has a byte changed or lost costs none of its neighbors" {
  place = each(0..3)
  expected = others("", place)
  replacement = each("", "<", ">", "/", "\"", "&", " ", "\u{0}")
  for at in "<hotel i".size..hotel.size {
    damaged = concat([hotel.bytes[..at], replacement, hotel.bytes[at + 1..]])
    expect others(damaged, place) == expected
  }
}

// Damage to the opening can make it a start tag or an instruction, which have rules of their own.
test "a prolog that has lost any stretch changes no hotel, or stops the feed before the first" {
  (opening, rest) = each(
    ("<?xml ", `version="1.0" encoding="UTF-8"?>`),
    ("<!DOCTYPE", " f [<!ELEMENT f ANY><!ATTLIST f id CDATA #IMPLIED>]>"),
  )
  root = `<f xmlns='urn:h'><hotel id='1'/><?p?> -> -> <hotel id='2'/></f>`
  from = each(0..rest.size)
  for to in from + 1..=rest.size {
    run = split(concat([opening, rest[..from], rest[to..], root]), step: 5)
    if run.failure is some(failure) {
      expect run.batches.is_empty() and failure.at <= opening.size + rest.size - (to - from)
    } else {
      expect run.texts() == split(root).texts()
    }
  }
}
