// What a listing inherits from the start tags around it, for claims to use. The tags are listed
// from the root in, and nothing here depends on how they were reached.

import ../xml/grammar
import ../xml/lexer
import ../xml/namespaces { Declaration }
import ../xml/tags { Attribute, Name }
import ./options { Options }

pub type Tag = List<u8>

pub const declaration = `<?xml version="1.0" encoding="UTF-8"?>`

// `details` has the bytes that follow each tag, and may stop short of the innermost. An empty tag
// stands for an ancestor that's left out.
pub spec fn document(around: [Tag], details: [List<u8>], listing: [u8]) -> [u8] {
  declaration.bytes + opening(around, details) + listing + end_tags(around)
}

// Nothing but whole elements may follow a start tag, and only if there are names to carry.
pub spec fn wraps(xml: [u8], around: [Tag], listing: [u8], options: Options) -> Bool {
  opaque

  any details: List<List<u8>> {
    any omitted: List<Bool> {
      xml == document(without(omitted, around), details, listing)
        and obeys_omit(omitted, around, details, options)
        and (details.is_empty() or not options.carry.is_empty())
        and every each in details { grammar.are_elements(each) }
    }
  }
}

pub spec fn without(omitted: [Bool], around: [Tag]) -> [Tag] {
  range_list(0, around.size)
    .map(depth => if omitted.get(depth) == true { [] } else { around[depth] })
}

// One that may be left out can stay only if its tag has the letters that begin each setting's name.
pub spec fn obeys_omit(
  omitted: [Bool],
  around: [Tag],
  details: [List<u8>],
  options: Options,
) -> Bool {
  every depth, tag in around {
    may_go = may_omit(tag, depth, details, options)
    if omitted.get(depth) == true { may_go } else { not may_go or tag.contains("xml") }
  }
}

pub spec fn may_omit(tag: Tag, depth: Int, details: [List<u8>], options: Options) -> Bool {
  depth > 0
    and details_at(details, depth).is_empty()
    and any name in options.omit { read_name(tag)?.local == name.bytes }
}

pub spec fn is_well_formed(xml: [u8]) -> Bool {
  prolog = `<?xml version="1.0" encoding="UTF-8"?>`
  appears_at(xml, prolog, 0) and grammar.is_element(xml[prolog.size..])
}

pub spec fn opening(around: [Tag], details: [List<u8>]) -> [u8] {
  claim result.size
    == around.sum(tag => tag.size)
      + details[..min(around.size, details.size)].sum(each => each.size)

  innermost = around.last() else return []
  opening(around[..around.size - 1], details) + innermost + details_at(details, around.size - 1)
}

pub spec fn details_at(details: [List<u8>], depth: Int) -> [u8] {
  if 0 <= depth < details.size { details[depth] } else { [] }
}

pub spec fn end_tags(around: [Tag]) -> [u8] {
  claim result.size == around.sum(tag => end_tag_of(tag).size)

  outermost = around.first() else return []
  end_tags(around[1..]) + end_tag_of(outermost)
}

pub spec fn end_tag_of(tag: Tag) -> [u8] {
  if tag.is_empty() { [] } else { "</".bytes + name_in(tag) + ">".bytes }
}

pub spec fn name_in(tag: Tag) -> [u8] {
  name = read_name(tag) else return []
  name.whole
}

// A proof's lists may be longer than any that code can read.
spec fn read_name(tag: Tag) -> Name? {
  if tag.size <= Size.max_items() { lexer.tag_name(tag) } else { none }
}

pub spec fn declarations(around: [Tag]) -> [Declaration] {
  innermost = around.last() else return []
  declarations(around[..around.size - 1]) + declarations_in(innermost)
}

pub spec fn declarations_in(tag: Tag) -> [Declaration] {
  if tag.size > Size.max_items() { return [] }
  attributes = attributes_in(tag) else return []
  namespaces.declarations(attributes)
}

fn attributes_in(tag: [u8]) -> List<Attribute>? {
  (tags.read_lone_tag(tag).1) catch _ { none }
}

// The tag has another name than the listings, or is in another namespace.
pub spec fn is_no_listing(around: [Tag], tag: Tag, options: Options) -> Bool {
  name = read_name(tag) else return true
  if name.local != options.listing.bytes { return true }
  wanted = options.namespace else return false
  namespaces.meaning(name.prefix, declarations(around) + declarations_in(tag)) != wanted.bytes
}

// An element inside well-formed tags is still one.
pub proof fn stays_an_element(around: [Tag], details: [List<u8>], inner: [u8]) {
  require every tag in around { tag.is_empty() or grammar.is_tag(tag, name_in(tag), ">") }
  require every each in details { grammar.are_elements(each) }
  require every depth, tag in around { not tag.is_empty() or details_at(details, depth).is_empty() }
  require grammar.is_element(inner)
  claim grammar.is_element(opening(around, details) + inner + end_tags(around))
  decreases around.size

  if around.last() is some(tag) {
    outer = around[..around.size - 1]
    own = details_at(details, outer.size)
    grammar.add_element(own, inner)
    grammar.elements_are_content(own + inner)
    if not tag.is_empty() { grammar.enclose(tag, name_in(tag), own + inner) }
    stays_an_element(outer, details, tag + (own + inner) + end_tag_of(tag))
    innermost_ends_first(around)
  }
}

proof fn innermost_ends_first(around: [Tag]) {
  require around.size > 0
  claim end_tags(around)
    == end_tag_of(around[around.size - 1]) + end_tags(around[..around.size - 1])

  if around.size > 1 { innermost_ends_first(around[1..]) }
}

pub proof fn omitting_adds_nothing(omitted: [Bool], around: [Tag]) {
  claim without(omitted, around).sum(tag => tag.size) <= around.sum(tag => tag.size)
  claim without(omitted, around).sum(tag => end_tag_of(tag).size)
    <= around.sum(tag => name_in(tag).size + 3)

  if around.size > 0 {
    omitting_adds_nothing(omitted, around[..around.size - 1])
    prove without(omitted, around)[..around.size - 1] == without(omitted, around[..around.size - 1])
  }
}
