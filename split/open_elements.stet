// The elements that have opened since a listing began, from the listing itself in, and haven't
// closed. If the listing has lost its end tag, the later ones are really the feed's.

import ./ancestors { Ancestors, max_search_depth }
import ./loose_tag { LooseTag }

pub data Element {
  name: List<u8>,
  // A namesake is an element that a listing's end tag can close, as the first one is.
  is_namesake: Bool,
  has_attributes: Bool,
  // How many ancestors may have ended inside it.
  taken: Size = 0,
}

fn Element.size(self) -> Int { @name.size + "<>".size }

pub type OpenElements {
  pub readonly elements: List<Element> = [],
  bytes: Int = 0,
  pub readonly namesakes: Int = 0,
  // How many ancestors' end tags may have been taken for the listing's own.
  pub readonly taken: Size = 0,
}

pub fn OpenElements.new() -> OpenElements { OpenElements {} }

pub fn OpenElements.size(self) -> Size { @elements.size }

pub fn OpenElements.names(self) -> List<List<u8>> { @elements.map(each => each.name) }

pub fn OpenElements.push(edit self, tag: LooseTag, is_namesake: Bool) {
  element = Element { name: tag.name.whole, is_namesake, has_attributes: tag.has_attributes() }
  @bytes += element.size()
  @namesakes += Int(is_namesake)
  @elements.push(element)
}

// Keeps only the outermost `depth` of them.
pub fn OpenElements.truncate(edit self, depth: Size) {
  for element in @elements[depth..] {
    @bytes -= element.size()
    @namesakes -= Int(element.is_namesake)
  }

  @elements.truncate(depth)
}

// Tells whether their tags are over a limit, even without the innermost.
pub fn OpenElements.are_over(self, max_bytes: Size) -> Bool {
  @elements.last() is some(last) and @bytes - last.size() > max_bytes
}

// Returns the depth of the innermost element with this name. It can't reach out of the innermost
// listing, or one stray tag could join two broken listings and all the sound ones between them.
pub fn OpenElements.find(self, name: [u8]) -> Size? {
  for depth in reverse max(@size() - max_search_depth, 0)..@size() {
    if @elements[depth].name == name { return depth }
    if @elements[depth].is_namesake { break }
  }

  none
}

// Returns the innermost element with this name, even if that's outside the innermost listing.
pub fn OpenElements.innermost_called(self, name: [u8]) -> read Element? {
  @elements.last_items(max_search_depth).last_where(each => each.name == name)
}

// Returns the depth of the element that an end tag closes, if it's one of these.
pub fn OpenElements.find_closed(self, name: [u8], is_namesake: Bool) -> Size? {
  if is_namesake { @elements.find_last_where(each => each.is_namesake) } else { @find(name) }
}

// Takes the end tag of the element at this depth.
pub fn OpenElements.close(edit self, name: [u8], depth: Size, ancestors: Ancestors) {
  var taken: Size = 0
  for element in @elements[depth..] { taken = max(taken, element.taken) }
  @truncate(depth)
  @count_taken(name, taken, ancestors)
}

// Takes an end tag that closes none of them.
pub fn OpenElements.note_ancestors_end(edit self, name: [u8], ancestors: Ancestors) {
  @count_taken(name, @elements.last()?.taken else 0, ancestors)
}

// Notes an end tag that follows those of `earlier` ancestors, and so may be the next one's.
fn OpenElements.count_taken(edit self, name: [u8], earlier: Size, ancestors: Ancestors) {
  taken = earlier + Int(earlier < max_search_depth and ancestors.name(earlier) == name)
  if edit @elements.last() is some(outer) { outer.taken = max(outer.taken, taken) }
  @taken = max(@taken, taken)
}

// Returns how many ancestors may have ended, and had others opened in their place.
// In `<hotel><city>Par</city><city><hotel>`, the first hotel may have broken off in its second
// <city>, or in its first, just before the feed went on to another city. Nothing tells which.
pub fn OpenElements.replaced_ancestors(self, ancestors: Ancestors) -> Size {
  for height in reverse 0..@taken {
    if ancestors.name(height) is some(name) and @find(name) is not none { return height + 1 }
  }

  0
}
