// Reads a tag that may be damaged, for the code that looks for a broken listing's end and for what
// that listing leaves behind.

import ../xml/lexer { Token }
import ../xml/tags { Name }

// Where a tag is taken to be, which decides how much is forgiven.
pub type Setting = in_listing | between_listings | in_section

// If its > wasn't found, `bytes` run up to the next < or to the limit on a tag's size.
pub type LooseTag { token: Token, pub readonly bytes: [u8], pub readonly name: Name }
  claim @bytes.size == @token.size

// Returns none if the token isn't a tag.
pub inline fn read(token: Token, bytes: [u8]) -> LooseTag? {
  proved require bytes.size == token.size

  if token.kind is :text | :hidden | :junk { return none }
  LooseTag { token, bytes, name: lexer.name_of(bytes) }
}

pub fn LooseTag.is_end_tag(self) -> Bool { @token.kind is :end_tag }

// Tells whether it's too long for one token. A LongTag can find the rest.
pub fn LooseTag.is_overlong(self) -> Bool { @token.fault?.problem == :too_large }

// It may be too damaged to parse, so any = is taken for an attribute's.
pub fn LooseTag.has_attributes(self) -> Bool { @bytes.has('=') }

// Tells whether it has a > that ends it.
pub inline fn LooseTag.is_whole(self, setting: Setting) -> Bool {
  @token.fault is none
    or (setting is :between_listings and @token.between_listings(@bytes).fault is none)
}

// Tells whether it opens an element.
pub inline fn LooseTag.opens(self, setting: Setting) -> Bool {
  match setting {
    // Even a tag that's cut short may have an end tag to come.
    :in_listing => @token.kind is :start_tag
    // The reader will come to this tag later, and the two have to agree.
    :between_listings => @token.between_listings(@bytes).kind is :start_tag
    // A start tag here pairs with a hidden end tag, and so clears an ancestor of doubt. A wrong
    // guess would put listings in the wrong city, so not even an odd quote is forgiven.
    :in_section => @token.kind is :start_tag and @token.fault is none
  }
}
