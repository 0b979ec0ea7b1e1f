// Finds where a listing ends, a token at a time, without checking it.

import ../xml/lexer { Token }

pub type Boundary { listing: Text, nesting: Int = 0 }

pub fn Boundary.new(listing: Str) -> Boundary { Boundary { listing } }

// Takes the next token, from the listing's own start tag on. Returns the offset of the listing's
// end once that's known.
pub fn Boundary.step(edit self, token: Token, bytes: [u8], start: Int) -> Int? {
  if token.kind is :text | :hidden | :junk { return none }

  if lexer.tag_name(bytes) is some(name) and name.local == @listing {
    if token.kind is :start_tag { @nesting += 1 }
    if token.kind is :end_tag { @nesting -= 1 }
  }

  if @nesting == 0 { start + token.size } else { none }
}
