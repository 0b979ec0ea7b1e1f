// A hotel that has lost its end tag mustn't take an extra one from a later city.

import feedsplit { Options }
import ./helpers { outcome }
import ./plans { Plan, expect_no_harm, sound_hotel }

test "a lost end tag doesn't pair with an extra one in a later city that holds a hotel" {
  japan = "<country><currency>JPY</currency><city>"
  feed = `<feed><country><currency>EUR</currency><city><name>Nice</name><hotel id="1"></city>`
    + `</country>`
    + japan
    + `<name>Tokyo</name><hotel id="2"/></hotel><hotel id="3"/></city>`
    + `<city><name>Osaka</name><hotel id="4"/></city></country></feed>`
  (lost, extra) = ("62..76: missing_end_tag at 76", "165..173: stray_end_tag at 165")
  expect outcome(feed, Options { carry: ["name", "currency"] }) == [
    lost,
    "<feed>{japan}<name>Tokyo</name><hotel id=\"2\"/></city></country></feed>",
    extra,
    "<feed>{japan}<name>Tokyo</name><hotel id=\"3\"/></city></country></feed>",
    "<feed>{japan}<name>Osaka</name><hotel id=\"4\"/></city></country></feed>",
  ]
  expect outcome(feed).filter(each => not each.starts_with("<")) == [lost, extra]
}

test "wherever the extra one is after that, the others fare as if none had been lost" (plan: Plan) {
  pieces = plan.pieces()
  broken = each("<hotel>", "<hotel><rooms><room n='")
  for place, piece in pieces {
    if piece != sound_hotel { continue }

    var has_left = false, has_moved_on = false
    for at in place + 1..pieces.size {
      if pieces[at] is "</city>" | "</town>" { has_left = true }
      if pieces[at] == sound_hotel { has_moved_on = has_left }

      // A town that has ended could be the first hotel's own list of neighbors.
      if has_moved_on and (pieces[at] == sound_hotel or not plan.steps.has(:next_town)) {
        var with_extra = copy pieces
        with_extra.insert(at + 1, "</hotel>")
        expect_no_harm(with_extra, place, broken)
      }
    }
  }
}

test "a city with attributes keeps them apart too, even if it's empty" {
  pieces: List<Text> = [
    "<f><city>",
    sound_hotel,
    "</city>",
    each("<city n='1'/>", "<city n='1'></city>"),
    "<city></hotel><hotel/></city></f>",
  ]
  expect_no_harm(pieces, 1, "<hotel>")
}

test "two lost end tags don't pair with two extra ones" {
  later = each("city", "town")
  rest = "<hotel></city><{later}><name/><hotel/></hotel><hotel/></hotel><hotel/></{later}></f>"
  expect_no_harm(["<f><city>", sound_hotel, rest], 1, "<hotel>")
}

test "nor does that of a hotel that broke off in a city of its own" {
  start = "<f><city><name/><hotel><city>Ni</city><city><hotel/>"
  feed =
    start + each("</hotel></city><city>", "</city><city><hotel/></hotel>") + "<hotel/></city></f>"
  found = outcome(feed, Options { carry: ["name"] })
  expect found[..2] == ["16..44: missing_end_tag at 44", "44..52: unsure_ancestor at 44"]
  expect found.last() == "<f><city><hotel/></city></f>"
}

test "a hotel with a stray </city> keeps its own end tag, if no other city shows" {
  inside = each(
    "</city>Nice<city>",
    "</city>Nice<city><room n='1'/><city n='1'/>",
    "</city><city n='1'>Nice</city>",
    "</city><hotel/><city>",
    "</city><near><hotel/></near>",
    "</city><near><hotel/>",
    "<near></city><city><hotel/></city></near>",
    "<city><hotel/></city><city><hotel/></city><br>",
  )
  hotel = `<hotel id="1">` + inside + "</hotel>"
  found = outcome(`<feed><city n="Nice">` + hotel + `<hotel id="2"/></city></feed>`)
  expect found[0].starts_with("21..{21 + hotel.size}: ")
  expect found[1..] == [`<feed><city n="Nice"><hotel id="2"/></city></feed>`]
}

test "a sound hotel may list its neighbors by city" {
  feed = "<f><city><hotel><city>Nice</city>{"<city><hotel/></city>".repeat(2)}</hotel></city></f>"
  expect outcome(feed) == [feed]
}
