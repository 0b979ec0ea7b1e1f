// The rules for going through a feed without skipping a listing, for claims to use.
//
// A trail is the places that a reader has been, in order. Every byte from one place to the next has
// to be accounted for, as a listing that was returned or as something that can't be one.

import ../xml/grammar
import ../xml/lexer { Section }
import ../xml/prolog
import ./feed { Feed }
import ./inherited { Tag, is_no_listing, name_in }
import ./listing { Document, Listing, Reject }
import ./options { Options }

// An offset, what's open there, and the listing that ends there if one does.
pub data Place { at: Int, section: Section?, around: List<Tag>, found: Listing? }

pub spec data Trail { places: List<Place> }

pub spec fn Trail.accounts_for(self, source: Feed, options: Options) -> Bool {
  opaque

  every i in 1..@places.size { is_step(@places[i - 1], @places[i], source, options) }
}

pub spec fn is_step(from: Place, to: Place, source: Feed, options: Options) -> Bool {
  opaque

  if not source.has(from.at, to.at) { return false }
  if from.section is not none or to.section is not none {
    return to.found is none and to.around == from.around and is_hidden(from, to, source)
  }

  if to.found is some(found) {
    return found.start() == from.at
      and found.end() == to.at
      and to.around == from.around
      and (if found is :document(document) { source.gives(document, from.around, options) })
  }

  bytes = source.slice(from.at, to.at)
  if to.around == from.around { return can_pass_over(bytes, from.around, options) }
  if to.around.size > from.around.size {
    return lexer.opens_element(bytes)
      and to.around == from.around + [bytes]
      and is_no_listing(from.around, bytes, options)
  }

  parent = from.around.last() else return false
  from.around == to.around + [parent] and closes(parent, from.at, to.at, source)
}

// A comment, a CDATA section or an instruction runs from its opening to its first ending. Inside
// the root, that's a plain > for an instruction whose name has a colon.
pub spec fn is_hidden(from: Place, to: Place, source: Feed) -> Bool {
  bytes = source.slice(from.at, to.at)
  section = from.section
    else return to.section is some(opened)
      and bytes == opened.opening.bytes
      and opened.can_begin(not from.around.is_empty())

  if section != :target { return runs_on(section, from, to, source) }
  if to.section == :unsound { return bytes == ":".bytes }
  if to.section == :target {
    return every byte in bytes { grammar.may_be_in_name(byte) }
  }

  next = bytes.first() else return false
  next != ':' and not grammar.may_be_in_name(next) and runs_on(:instruction, from, to, source)
}

pub spec fn runs_on(section: Section, from: Place, to: Place, source: Feed) -> Bool {
  end = if to.section is none { to.at - section.ending.size } else { to.at }
  (every at in from.at..end { not source.shows(section.ending, at) })
    and if to.section is none {
      from.at <= end and source.shows(section.ending, end)
    } else {
      // The two bytes after it show that no ending has begun.
      to.section == section and to.at + 2 <= source.end()
    }
}

// Text, an empty element that isn't a listing, or the XML declaration or the DOCTYPE. A tag has to
// be well formed, here and in `closes`, since a malformed one may be what's left of a listing.
pub spec fn can_pass_over(bytes: [u8], around: [Tag], options: Options) -> Bool {
  not bytes.has('<')
    or (grammar.is_tag(bytes, name_in(bytes), "/>") and is_no_listing(around, bytes, options))
    or (around.is_empty() and prolog.is_piece(bytes))
}

// An element ends with its own end tag. In a damaged feed, it may also end just before another's.
pub spec fn closes(parent: Tag, from: Int, to: Int, source: Feed) -> Bool {
  if from < to {
    return grammar.is_end_tag(source.slice(from, to), name_in(parent))
  }

  any end in from..=source.end() {
    end_tag_name(source.slice(from, end)) is some(name) and name != name_in(parent)
  }
}

pub spec fn end_tag_name(bytes: [u8]) -> [u8]? {
  if lexer.is_markup(bytes) and bytes.starts_with("</") { name_in(bytes) } else { none }
}

pub spec fn Trail.then(self, place: Place) -> Trail { Trail { places: @places + [place] } }

pub spec fn Trail.ends_at(self, place: Place) -> Bool {
  @places.last() is some(last)
    and last.at == place.at
    and last.section == place.section
    and last.around == place.around
}

// The trail passes this offset outside any comment or listing, and inside just these elements.
pub spec fn Trail.passes(self, at: Int, around: [Tag]) -> Bool {
  any place in @places {
    place.at == at and place.section is none and place.around == around
  }
}

pub spec fn starting_at(at: Size, around: [Tag]) -> Trail {
  Trail { places: [Place { at, section: none, around, found: none }] }
}

pub spec fn Trail.listings(self) -> [Listing] { @places.filter_map(place => place.found) }

// The trail goes on from an earlier one, and this is the only listing that's new.
pub spec fn Trail.continues(self, earlier: Trail, found: Listing?) -> Bool {
  earlier.places.is_prefix_of(@places)
    and @listings()
      == if found is some(added) { earlier.listings() + [added] } else { earlier.listings() }
}

// Later bytes change nothing about the earlier ones.
pub proof fn stays_true(trail: Trail, source: Feed, more: [u8], options: Options) {
  require trail.accounts_for(source, options)
  claim trail.accounts_for(source.followed_by(more), options)
}
