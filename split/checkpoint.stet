// A place in a feed from which reading can start again, and how it's saved.

import bytes { Bytes }
import crc
import ./ancestors { Ancestors, SavedAncestor }
import ./carrier { SavedCarrier }
import ./options { Options }

// A resumed download starts this far before the checkpoint, and has to repeat these bytes. That
// catches a server that ignores the range, or a feed whose contents have shifted.
pub const max_overlap = 64

// An offset between two tags, and the bytes just before it.
pub data Mark { at: Size, overlap: List<u8> } where overlap.size == min(at, max_overlap)

pub data Checkpoint is Bytes {
  mark: Mark,
  ancestors: List<SavedAncestor>,
  // Other listings would begin and end in other places, so these can't change.
  listing: Text,
  namespace: Text?,
  // This is none unless there are names to carry.
  carrier: SavedCarrier? = none,
} where carrier?.fits(mark.at, ancestors.size) else true

pub fn Checkpoint.carries_the_same(self, options: Options) -> Bool {
  if @carrier is some(saved) {
    saved.names == options.carried_names() and not options.carry.is_empty()
  } else {
    options.carry.is_empty()
  }
}

pub type ResumeError = damaged | other_listings | other_carry

pub ResumeError is Shown {
  fn text(self) -> Text {
    match self {
      :damaged => "the checkpoint is damaged"
      :other_listings => "the checkpoint is for listings of another name or namespace"
      :other_carry => "the checkpoint is for another set of names in Carry"
    }
  }
}

pub fn Checkpoint.encode(self) -> List<u8> {
  var saved = bytes.encode(self)
  saved.put_le32(crc.crc32(0, saved))
  saved
}

pub fn decode(saved: [u8]) -> Checkpoint? {
  size = saved.size - 4
  if size < 0 or saved.le32(size) != crc.crc32(0, saved[..size]) { return none }
  bytes.try_decode<Checkpoint>(saved[..size])
}

pub fn resumes_at(saved: [u8], at: Int) -> Bool { decode(saved)?.mark.at == at }

// The checkpoint is for these listings, and for a place inside just these ancestors.
pub spec fn holds(saved: [u8], open: Ancestors, options: Options) -> Bool {
  decode(saved) is some(place) and open.is_restored_from(place.ancestors) and suits(saved, options)
}

pub spec fn suits(saved: [u8], options: Options) -> Bool {
  decode(saved) is some(place)
    and ancestors.can_restore(place.ancestors)
    and place.listing == options.listing
    and place.namespace == options.namespace
    and place.carries_the_same(options)
}

pub proof fn reads_back(checkpoint: Checkpoint) { claim decode(checkpoint.encode()) == checkpoint }

// So a splitter that resumes from a checkpoint has the ancestors of the one that wrote it.
pub proof fn brings_back_ancestors(
  saved: [u8],
  writer: Ancestors,
  resumed: Ancestors,
  options: Options,
) {
  require holds(saved, writer, options), holds(saved, resumed, options)
  claim resumed.tags() == writer.tags()
}
