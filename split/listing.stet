import ../xml/fault { Fault }

// A listing as a standalone document. `start` and `end` are its offsets in the feed.
pub data Document { start: Int, end: Int, xml: List<u8> }

// A stretch of the feed that couldn't be made into a document. `tag` is the beginning of its first
// tag, which usually says which listing it was.
pub data Reject { start: Int, end: Int, tag: Text, fault: Fault }

pub type Listing = document(Document) | reject(Reject)

pub spec fn Listing.start(self) -> Int {
  match self {
    :document(document) => document.start
    :reject(reject) => reject.start
  }
}

pub spec fn Listing.end(self) -> Int {
  match self {
    :document(document) => document.end
    :reject(reject) => reject.end
  }
}

pub spec fn documents(listings: [Listing]) -> [Document] {
  listings.filter_map(each => if each is :document(document) { some(document) } else { none })
}

pub spec fn rejects(listings: [Listing]) -> [Reject] {
  listings.filter_map(each => if each is :reject(reject) { some(reject) } else { none })
}
