// Every byte that a splitter has been pushed, for claims to use. None of it is stored.

import ../xml/grammar
import ./inherited { Tag }
import ./listing { Document }
import ./options { Options }

// `start` is the first byte's offset, which is 0 unless the splitter resumed.
pub spec data Feed { start: Int, bytes: List<u8> }

pub spec fn Feed.end(self) -> Int { @start + @bytes.size }

pub spec fn Feed.has(self, from: Int, to: Int) -> Bool { @start <= from <= to <= @end() }

pub spec fn Feed.slice(self, from: Int, to: Int) -> [u8] {
  if @has(from, to) { @bytes[from - @start..to - @start] } else { [] }
}

pub spec fn Feed.shows(self, text: [u8], at: Int) -> Bool { appears_at(@bytes, text, at - @start) }

pub spec fn Feed.followed_by(self, more: [u8]) -> Feed {
  Feed { start: @start, bytes: @bytes + more }
}

// The feed's bytes between the document's offsets are one well-formed element, and the document is
// those bytes inside these tags.
pub spec fn Feed.gives(self, document: Document, around: [Tag], options: Options) -> Bool {
  opaque

  own = @slice(document.start, document.end)
  @has(document.start, document.end)
    and grammar.is_element(own)
    and inherited.wraps(document.xml, around, own, options)
    and inherited.is_well_formed(document.xml)
}

pub spec fn Feed.is_source_of(self, document: Document, options: Options) -> Bool {
  any around: List<Tag> { @gives(document, around, options) }
}

pub proof fn stays_the_source(feed: Feed, more: [u8], documents: [Document], options: Options) {
  require every document in documents { feed.is_source_of(document, options) }
  claim every document in documents { feed.followed_by(more).is_source_of(document, options) }
}

pub proof fn shows_the_same(feed: Feed, from: Int, rest: [u8], text: [u8]) {
  require feed.has(from, feed.end()), rest == feed.slice(from, feed.end())
  claim every at in from..=feed.end() { feed.shows(text, at) == appears_at(rest, text, at - from) }
}
