// A plain model of Carry and Omit. It writes a feed from generated steps, keeps all that has
// happened in each open element, and works out a hotel's details from that history, without reading
// any XML.

import feedsplit { Options }
import ./helpers { declaration, expect_resumable, expect_to_survive_break, outcome, pick }

// `fault` is the offset of the first thing that's wrong in it.
data Child { name: Text, xml: Text, fault: Int? }

type Event = detail(Child) | listing

data Element {
  tag: Text,
  name: Text,
  start: Int,
  fault: Int? = none,
  history: List<Event> = [],
  is_hotels_parent: Bool = false,
}

// A detail counts unless a listing follows it, and then another detail of its name.
fn Element.details(self) -> List<Child> {
  var found = List<Child>()
  for at, event in @history {
    :detail(child) = event else continue
    later = @history[at..]
    after_listing = later[(later.find(:listing) else later.size)..]
    if not after_listing.any(each => each is :detail(other) and other.name == child.name) {
      found.push(child)
    }
  }

  found
}

data Model { options: Options, feed: Text = "", open: List<Element> = [], outcome: List<Text> = [] }

fn Model.open_element(edit self, name: Str, ending: Str = ">") {
  tag = "<{name}{ending}"
  @open.push(Element { tag, name, start: @feed.size })
  @feed.add(tag)
}

fn Model.close_element(edit self) {
  element = @open.pop() else panic("an element is open")
  if not element.tag.ends_with("/>") { @feed.add("</{element.name}>") }
  name: Text = element.name.trim_prefix("g:")
  is_detail = @options.carry.has(name) and not element.history.has(:listing)
  if is_detail and edit @open.last() is some(parent) {
    parent.history.push(:detail(Child { name, xml: @feed[element.start..], fault: element.fault }))
  }
}

// Its offset tells it from the others.
fn Model.add_child(edit self, name: Str) {
  @open_element(name)
  @feed.add("{@feed.size}")
  @close_element()
}

fn Model.add_hotel(edit self, hotel: Str) {
  var xml: Text = hotel, faults = List<Int>()
  var omitted_size = 0
  for depth, element in reverse @open {
    details = element.details()
    if @options.omit.has(element.name) and depth > 0 and details.is_empty() {
      omitted_size += "{element.tag}</{element.name}>".size
      continue
    }

    xml = "{element.tag}{details.map(each => each.xml).join("")}{xml}</{element.name}>"
    faults.append(details.filter_map(each => each.fault))
  }

  start = @feed.size
  span = "{start}..{start + hotel.size}"
  @outcome.push(
    if hotel.find('&') is some(at) {
      "{span}: bad_reference at {start + at}"
    } else if declaration.size + xml.size + omitted_size > @options.max_document_bytes {
      "{span}: too_large at {start}"
    } else if faults.min() is some(at) {
      "{span}: broken_ancestor at {at}"
    } else {
      xml
    }
  )

  @feed.add(hotel)
  @open[@open.size - 1].is_hotels_parent = true
  for edit element in @open { element.history.push(:listing) }
}

// Anywhere but in a hotel's own parent, this tag would stop the feed.
fn Model.add_stray_end_tag(edit self) {
  edit parent = @open[@open.size - 1]
  if not parent.is_hotels_parent { return }
  while parent.history.last() is some(:detail(_)) { _ = parent.history.pop() }
  @outcome.push("{@feed.size}..{@feed.size + 8}: stray_end_tag at {@feed.size}")
  @feed.add("</hotel>")
}

type Step =
  | open_city
  | open_region
  | close
  | name
  | prefixed_name
  | empty_currency
  | other_child
  | hotel
  | broken_hotel
  | stray_end_tag
  | ampersand
  | comment

// With no more open than this, every hotel fits in the lowest limit without its details.
const max_depth = 5
const lowest_limit = 150

fn Model.take_step(edit self, step: Step) {
  match step {
    :open_city => if @open.size < max_depth { @open_element("city") }
    :open_region => if @open.size < max_depth { @open_element("region") }
    :close => if @open.size > 1 { @close_element() }
    :name => @add_child("name")
    :prefixed_name => @add_child("g:name")
    :empty_currency => {
      @open_element("currency", " n='{@feed.size}'/>")
      @close_element()
    }
    :other_child => @add_child("pop")
    :hotel => @add_hotel("<hotel><name/></hotel>")
    :broken_hotel => @add_hotel("<hotel>&</hotel>")
    :stray_end_tag => @add_stray_end_tag()
    :ampersand => {
      for edit element in @open { element.fault = element.fault else @feed.size }
      @feed.add("& ")
    }
    :comment => @feed.add("<!-- <name>Old</name></region><hotel/>{" ".repeat(40)}-->")
  }
}

type Choices = List<u8> where it.size <= 80

test "hotels carry what the model says, wherever the feed is cut or resumed" (
  choices: Choices,
  spare: u8,
  cut: u16,
) {
  options = Options {
    carry: ["name", "currency", "region"],
    omit: each([], ["city"], ["f", "city", "region"]),
    max_document_bytes: lowest_limit + Int(spare),
    max_batch_listings: 1,
  }

  var model = Model { options }
  model.open_element("f", " xmlns:g='g'>")
  for choice in choices { model.take_step(pick(choice, Step.all)) }
  while not model.open.is_empty() { model.close_element() }

  expect outcome(model.feed, options) == model.outcome
  expect_resumable(model.feed, options, 1 + cut % 9)
  for size in Int(cut % 40)..model.feed.size by 40 {
    expect_to_survive_break(model.feed, size, options)
  }
}
