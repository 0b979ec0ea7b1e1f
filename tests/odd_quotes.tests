// A tag between the hotels may have a quote too many, as <city name='L'Aquila'> has.

import feedsplit { Options }
import ./helpers { answers, expect_resumable, outcome }
import ./plans { Plan, sound_hotel }

test "an apostrophe in a city's name costs only that city's hotels" {
  rome = "<city name='Roma'><hotel id='2'/></city></feed>"
  expect outcome("<feed><airport name='O'Hare'/><city name='L'Aquila'><hotel id='1'/></city>{rome}")
    == ["6..30: bad_tag at 6", "52..67: broken_ancestor at 44", "<feed>{rome}"]
}

test "anywhere between hotels, an odd quote does what any malformed attribute does" (
  plan: Plan,
  choice: u8,
) {
  // After some of these, the search for the hotel's end reads the tag before the reader does.
  first =
    each(sound_hotel, "<hotel><br></hotel>", "<hotel><hotel/>", "<hotel><city></hotel></city>")
  var pieces = plan.pieces()
  pieces[pieces.find(sound_hotel) else panic("each plan has one")] = first

  at = Int(choice) % pieces.size
  (start, rest) = pieces[at].cut('>')
  pieces[at] = if start == "<hotel" or start.starts_with("</") {
    "<airport n=?/> <hotel/>{pieces[at]}"
  } else {
    "{start} n=?> {rest else ""}"
  }

  (feed, options) = (pieces.join(""), Options { carry: ["name"], max_batch_listings: 1 })
  odd = feed.replace("?", each("'L'A'", `"5"A"`))
  expect outcome(odd, options) == outcome(feed.replace("?", "'L'A "), options)
  expect_resumable(odd, options, 7)
}

test "such a tag ends at its first >, but a hotel's own doesn't" {
  expect outcome("<f><a b='/>' c='L'A'> <hotel n='O'H'/> <hotel/></f>")
    == ["3..11: bad_tag at 3", "22..39: bad_tag at 34", "<f><hotel/></f>"]
}

test "a tag with no > still stops the feed" {
  expect answers(`<feed><city name="Nice"<hotel id="1"/></city></feed>`) == ["stops: bad_tag at 6"]
}
