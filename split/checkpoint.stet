// A place in a feed from which reading can start again, and how it's saved.

import bytes { Bytes }
import crc
import ./ancestors { SavedAncestor }

// A resumed download starts this far before the checkpoint, and has to repeat these bytes. That
// catches a server that ignores the range, or a feed whose contents have shifted.
pub const max_overlap = 64

// An offset between two tags, and the bytes just before it.
pub data Mark { at: Size, overlap: List<u8> } where overlap.size == min(at, max_overlap)

pub data Checkpoint is Bytes {
  mark: Mark,
  ancestors: List<SavedAncestor>,
  // Other listings would begin and end in other places, so these can't change.
  listing: Text,
  namespace: Text?,
}

pub type ResumeError = damaged | other_listings

pub ResumeError is Shown {
  fn text(self) -> Text {
    match self {
      :damaged => "the checkpoint is damaged"
      :other_listings => "the checkpoint is for listings of another name or namespace"
    }
  }
}

pub fn Checkpoint.encode(self) -> List<u8> {
  var saved = bytes.encode(self)
  saved.put_le32(crc.crc32(0, saved))
  saved
}

pub fn decode(saved: [u8]) -> Checkpoint? {
  size = saved.size - 4
  if size < 0 or saved.le32(size) != crc.crc32(0, saved[..size]) { return none }
  bytes.try_decode<Checkpoint>(saved[..size])
}

pub fn resumes_at(saved: [u8], at: Int) -> Bool { decode(saved)?.mark.at == at }

pub proof fn reads_back(checkpoint: Checkpoint) { claim decode(checkpoint.encode()) == checkpoint }
