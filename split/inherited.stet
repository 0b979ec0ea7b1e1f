// What a listing inherits from the start tags around it, for claims to use. The tags are listed
// from the root in, and nothing here depends on how they were reached.

import ../xml/grammar
import ../xml/lexer
import ../xml/namespaces { Declaration }
import ../xml/tags { Attribute, Name }
import ./options { Options }

pub type Tag = List<u8>

pub const declaration = `<?xml version="1.0" encoding="UTF-8"?>`

pub spec fn document(around: [Tag], listing: [u8]) -> [u8] {
  declaration.bytes + start_tags(around) + listing + end_tags(around)
}

pub spec fn is_well_formed(xml: [u8]) -> Bool {
  appears_at(xml, `<?xml version="1.0" encoding="UTF-8"?>`, 0) and grammar.is_element(xml[38..])
}

pub spec fn start_tags(around: [Tag]) -> [u8] {
  claim result.size == around.sum(tag => tag.size)

  innermost = around.last() else return []
  start_tags(around[..around.size - 1]) + innermost
}

pub spec fn end_tags(around: [Tag]) -> [u8] {
  claim result.size == around.sum(tag => name_in(tag).size + 3)

  outermost = around.first() else return []
  end_tags(around[1..]) + "</".bytes + name_in(outermost) + ">".bytes
}

pub spec fn name_in(tag: Tag) -> [u8] {
  name = read_name(tag) else return []
  name.whole
}

// A proof's lists may be longer than any that code can read.
spec fn read_name(tag: Tag) -> Name? {
  if tag.size <= Size.max_items() { lexer.tag_name(tag) } else { none }
}

pub spec fn declarations(around: [Tag]) -> [Declaration] {
  innermost = around.last() else return []
  declarations(around[..around.size - 1]) + declarations_in(innermost)
}

pub spec fn declarations_in(tag: Tag) -> [Declaration] {
  if tag.size > Size.max_items() { return [] }
  attributes = attributes_in(tag) else return []
  namespaces.declarations(attributes)
}

fn attributes_in(tag: [u8]) -> List<Attribute>? {
  (tags.read_lone_tag(tag).1) catch _ { none }
}

// The tag has another name than the listings, or is in another namespace.
pub spec fn is_no_listing(around: [Tag], tag: Tag, options: Options) -> Bool {
  name = read_name(tag) else return true
  if name.local != options.listing.bytes { return true }
  wanted = options.namespace else return false
  namespaces.meaning(name.prefix, declarations(around) + declarations_in(tag)) != wanted.bytes
}

// An element inside well-formed tags is still one.
pub proof fn stays_an_element(around: [Tag], inner: [u8]) {
  require every tag in around { grammar.is_tag(tag, name_in(tag), ">") }
  require grammar.is_element(inner)
  claim grammar.is_element(start_tags(around) + inner + end_tags(around))
  decreases around.size

  if around.last() is some(tag) {
    outer = around[..around.size - 1]
    end_tag = "</".bytes + name_in(tag) + ">".bytes
    grammar.enclose(tag, name_in(tag), inner)
    stays_an_element(outer, tag + inner + end_tag)
    innermost_ends_first(around)
  }
}

proof fn innermost_ends_first(around: [Tag]) {
  require around.size > 0
  claim end_tags(around)
    == "</".bytes
      + name_in(around[around.size - 1])
      + ">".bytes
      + end_tags(around[..around.size - 1])

  if around.size > 1 { innermost_ends_first(around[1..]) }
}
