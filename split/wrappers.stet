// Chooses the ancestors to leave out of a listing's document.

import ../xml/lexer
import ../xml/namespaces
import ../xml/tags
import ./options { Options }

// Tells for each ancestor's start tag, from the root in, whether it's left out. `details` has what
// follows each one. The tags have to be well formed.
pub fn to_omit(around: [[u8]], details: [List<u8>], options: Options) -> List<Bool> {
  List.filled_by(around.size, depth => {
    has_details = details.get(depth) is some(own) and not own.is_empty()
    depth > 0
      and not has_details
      and is_wrapper(around[depth], options)
      and not has_settings(around[depth])
  })
}

fn is_wrapper(tag: [u8], options: Options) -> Bool {
  lexer.tag_name(tag) is some(name) and options.omit.any(each => each.bytes == name.local)
}

// Tells whether a tag declares a namespace or a language, which what's inside it may need.
fn has_settings(tag: [u8]) -> Bool {
  (_, attributes) = tags.read_lone_tag(tag) catch _ { panic("the tag was checked") }
  attributes.any(each => {
    each.name.whole == "xml:lang" or namespaces.declared_prefix(each.name) is not none
  })
}
