// A plain model. It writes a feed from generated steps, and works out what the feed should give
// from those steps alone, without reading any XML.

import feedsplit { Document, Options }
import ./helpers { declaration, split }

// An element that may be around hotels, and the namespaces that it declares.
pub table Ancestor | tag: Str   | attributes: Str                      | default_uri: Str? | p_uri: Str? {
  country          | "country"  | ` code="FR" xml:lang='fr'`           | none              | none
  city             | "city"     | "\n name='A &amp; B>'"               | none              | none
  in_hotels        | "group"    | ` xmlns="urn:h"`                     | "urn:h"           | none
  in_other         | "group"    | ` xmlns="urn:other" xmlns:p="urn:h"` | "urn:other"       | "urn:h"
  prefixed         | "p:région" | ` xmlns:p="urn:other"`               | none              | "urn:other"
}

// What may be inside a hotel.
pub table Part | text: Str                              | is_sound: Bool {
  words        | "Vue sur l'océan &lt;3 &#x2605;"       | true
  own_city     | "<address><city>Nice</city></address>" | true
  comment      | "<!-- </hotel><hotel></city> -->"      | true
  cdata        | "<![CDATA[</hotel><!-- <hotel> & ]]>"  | true
  instruction  | "<?note </hotel> ?>"                   | true
  neighbors    | "<near><hotel id='1'/><hotel>2</hotel></near>" | true
  own_prefix   | "<q:a xmlns:q='urn:q' q:b='/>'/>"      | true
  ampersand    | "B&B"                                  | false
  unclosed     | "<p><br></p>"                          | false
  unbound      | "<q:a/>"                               | false
}

pub type Step = open(Ancestor) | close | hotel(List<Part>) | prefixed_hotel | hidden_hotel | note

pub data Model {
  feed: Text = "<feed xmlns='urn:h' xmlns:p='urn:h'>",
  open: List<Ancestor> = [],
  documents: List<Document> = [],
  rejects: List<(Int, Int)> = [],
}

pub fn model_of(steps: [Step]) -> Model {
  var model = Model {}
  for step in steps { model.take_step(step) }
  while not model.open.is_empty() { model.take_step(:close) }
  model.feed.add("</feed>\n")
  model
}

fn Model.take_step(edit self, step: Step) {
  match step {
    :open(ancestor) => {
      @open.push(ancestor)
      @feed.add("<{ancestor.tag}{ancestor.attributes}>")
    }
    :close => if @open.pop() is some(ancestor) { @feed.add("</{ancestor.tag}>") }
    :hotel(parts) => {
      // The hotels inside one of another namespace might be listings themselves.
      if (@open.filter_map(ancestor => ancestor.default_uri).last() else "urn:h") == "urn:h" {
        inside = parts.map(part => part.text).join("")
        @add_hotel("<hotel>{inside}</hotel>", parts.all(part => part.is_sound))
      } else {
        @feed.add("<hotel>of another namespace</hotel>")
      }
    }
    :prefixed_hotel => {
      uri = @open.filter_map(ancestor => ancestor.p_uri).last() else "urn:h"
      if uri == "urn:h" { @add_hotel("<p:hotel/>", true) } else { @feed.add("<p:hotel/>") }
    }
    :hidden_hotel => @feed.add("<!-- <hotel/> --><![CDATA[<hotel>]]>")
    :note => @feed.add("\n<note>Prices in €</note>")
  }
}

fn Model.add_hotel(edit self, hotel: Str, is_sound: Bool) {
  (start, end) = (@feed.size, @feed.size + hotel.size)
  @feed.add(hotel)
  if not is_sound { return @rejects.push((start, end)) }

  var xml: Text = hotel
  for ancestor in reverse @open {
    xml = "<{ancestor.tag}{ancestor.attributes}>{xml}</{ancestor.tag}>"
  }

  xml = "{declaration}{Model {}.feed}{xml}</feed>"
  @documents.push(Document { start, end, xml: xml.into_bytes() })
}

pub fn model_options() -> Options { Options { namespace: "urn:h", max_batch_listings: 2 } }

test "a feed gives what the model says, however it's cut up" (steps: List<Step>, step: u8) {
  model = model_of(steps)
  run = split(model.feed, model_options(), 1 + Int(step))
  expect run.failure is none
  expect run.documents() == model.documents
  expect run.rejects().map(reject => (reject.start, reject.end)) == model.rejects
  expect run == split(model.feed, model_options(), model.feed.size)
}
