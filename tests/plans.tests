// Draws sound feeds of countries and cities, for other tests to damage one piece at a time.

import feedsplit { Document, Fault, Options, Reject }
import ./helpers { split }

// Each step ends with a hotel. A town is a city by another name.
pub type Step = same_city | next_city | next_town | next_country
pub type Grouping = ungrouped | list | hotels
pub data Plan { steps: List<Step>, has_attributes: Bool, grouping: Grouping } where steps.size <= 5

pub const sound_hotel = "<hotel>{" ".repeat(40)}</hotel>"

// Returns a sound feed in pieces, each of which is a tag, a detail or a hotel.
pub fn Plan.pieces(self) -> List<Text> {
  var pieces: List<Text> = ["<feed>"], open: List<Text> = ["feed"]
  for id, step in [Step.next_country] + @steps {
    var path: List<Text> = ["feed", "country", if step is :next_town { "town" } else { "city" }]
    if @grouping is not :ungrouped { path.push(@grouping.name) }
    kept = if step is :same_city { open.size } else if step is :next_country { 1 } else { 2 }
    for name in open.split_off(kept).reversed() { pieces.push("</{name}>") }
    for name in path[kept..] {
      pieces.push(if @has_attributes { "<{name} id='{id}'>" } else { "<{name}>" })
      pieces.push("<name>{id}</name>")
      open.push(name)
    }

    pieces.push(sound_hotel)
  }

  pieces + open.reversed().map(name => "</{name}>")
}

// Expects that breaking the hotel at this place changes nothing for the others, or for the feed.
pub fn expect_no_harm(pieces: [Text], place: Size, broken: Str) {
  (before, after) = (pieces[..place].join(""), pieces[place + 1..].join(""))
  expect apart_from(before.size, before + broken.pad_end(sound_hotel.size) + after)
    == apart_from(before.size, before + sound_hotel + after)
}

// Returns all that a feed gives, but for the hotel at `start`.
fn apart_from(start: Int, feed: Str) -> (List<Document>, List<Reject>, Fault?) {
  (run, end) = (split(feed, Options { carry: ["name"] }, 23), start + sound_hotel.size)
  documents = run.documents().filter(each => each.start < start or each.end > end)
  (documents, run.rejects().filter(each => each.start < start or each.end > end), run.failure)
}
