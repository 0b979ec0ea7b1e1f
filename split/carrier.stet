// Follows the tags between the listings, and picks out the ancestors' details.

import ../xml/lexer
import ./ancestors { Ancestors }
import ./details { Details }
import ./options { Options }

pub type Carrier { pub readonly details: Details }

pub fn Carrier.new() -> Carrier { Carrier { details: Details() } }

// Returns a tag's name without its prefix, if that's one to carry.
fn carried_name(tag: [u8], options: Options) -> [u8]? {
  name = (try lexer.tag_name(tag)).local
  if options.carry.any(each => each.bytes == name) { name } else { none }
}

pub fn Carrier.note_empty_tag(
  edit self,
  tag: [u8],
  start: Int,
  edit ancestors: Ancestors,
  options: Options,
) {
  if not ancestors.is_empty() and carried_name(tag, options) is some(name) {
    @details.add(name, start, tag.size, tag, edit ancestors, options)
  }
}

// Takes the end of the element that the ancestors have just left.
pub fn Carrier.leave(edit self, ancestors: Ancestors) { @details.leave(ancestors.size()) }

pub fn Carrier.note_listing(edit self, start: Int) { @details.note_listing(start) }
