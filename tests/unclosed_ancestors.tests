// An ancestor's lost end tag stops the feed, unless a broken hotel may have taken it.

import feedsplit { Fault, Options }
import ./helpers { answers, expect_resumable, outcome, pick, split }
import ./plans { Plan, expect_no_harm, sound_hotel }

test "a <br> in a hotel doesn't hide its city's lost end tag" {
  feed = `<feed><country><city n="Nice"><hotel id="1"><br></hotel><city n="Pau"><hotel id="2"/>`
    + "</city></country></feed>"
  expect answers(feed) == [
    "30..56: mismatched_tag at 48",
    `<feed><country><city n="Nice"><city n="Pau"><hotel id="2"/></city></city></country></feed>`,
    "stops: mismatched_tag at 92",
  ]
}

// Each has its own end, and no tag with an ancestor's name.
const self_contained: List<Text> = [
  "<hotel><br></hotel>",
  "<hotel><a><b></a></b></hotel>",
  "<hotel><a></hotel></a>",
  "<hotel></a>&</hotel>",
  "<hotel id=1/>",
  "<hotel id='1></hotel>",
  "<hotel>1 < 2</hotel>",
  "<hotel></hotel",
  "<hotel><hotel/><br></hotel>",
  "<hotel><br><![CDATA[</city>]]></hotel>",
  "<hotel><![CDATA[<p><![CDATA[]]></hotel>",
  "<hotel><!--</p><!-- --></hotel>",
]

test "nor does any such hotel hide any ancestor's" (plan: Plan, choice: u8) {
  (pieces, broken) = (plan.pieces(), pick(choice, self_contained))
  for lost, tag in pieces {
    if not tag.starts_with("</") { continue }
    for place, piece in pieces[..lost] {
      if piece == sound_hotel {
        expect_no_harm(pieces[..lost] + pieces[lost + 1..], place, broken)
      }
    }
  }
}

test "not even one that's too large, or that's before the checkpoint" {
  options = Options { max_document_bytes: 150, max_batch_listings: 1 }
  for hotel in self_contained + ["<hotel n='{"x".repeat(200)}'/>"] {
    feed = "<f><city>{hotel}<hotel/><hotel/></f>"
    expect split(feed, options).failure == Fault { problem: :mismatched_tag, at: feed.size - 4 }
    expect_resumable(feed, options, 7)
  }
}

test "one that holds a tag with an ancestor's name may have taken that end tag" {
  hotel = each(
    "<hotel><br></city></hotel>",
    "<hotel id='1</city></hotel>",
    "<hotel><!--<city></city><!-- --></hotel>",
  )
  expect outcome("<f><k><city>{hotel}</k><hotel/></f>")[1..] == ["<f><hotel/></f>"]
}

test "even if that's a whole city of its own" {
  feed = `<feed><country><city n="Nice"><hotel id="1"><city>Nice</city><br></hotel>`
    + `<city n="Pau"><hotel id="2"/></city></country></feed>`
  expected: List<Text> = [
    "30..73: mismatched_tag at 65",
    `<feed><country><city n="Nice"><city n="Pau"><hotel id="2"/></city></city></country></feed>`,
  ]
  expect outcome(feed) == expected
  expect answers(feed.replace("<city>Nice</city>", "<town>Nice</town>"))
    == expected + ["stops: mismatched_tag at 109"]
}
