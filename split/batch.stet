// Groups listings into batches that keep to the limits.

import ./listing { Document, Listing, Reject }
import ./options { Limit }

// Both lists are in the feed's order. Resuming from the checkpoint gives the listings after these.
pub data Batch { documents: List<Document>, rejects: List<Reject>, checkpoint: List<u8> }

pub spec fn total_bytes(documents: [Document]) -> Int { documents.sum(each => each.xml.size) }

pub spec fn fits(batch: Batch, max_bytes: Int, max_listings: Int) -> Bool {
  total_bytes(batch.documents) <= max_bytes
    and 1 <= batch.documents.size + batch.rejects.size <= max_listings
}

// The batch that's being filled.
pub type Draft {
  pub readonly max_bytes: Limit,
  pub readonly max_listings: Limit,
  pub readonly documents: List<Document> = [],
  pub readonly rejects: List<Reject> = [],
  bytes: Size = 0,
}
  claim @bytes == total_bytes(@documents) and @bytes <= @max_bytes
  claim @documents.size + @rejects.size <= @max_listings

pub fn Draft.new(max_bytes: Limit, max_listings: Limit) -> Draft {
  Draft { max_bytes, max_listings }
}

pub fn Draft.is_empty(self) -> Bool { @documents.is_empty() and @rejects.is_empty() }

pub fn Draft.has_room(self, listing: Listing) -> Bool {
  if @documents.size + @rejects.size == @max_listings { return false }
  if listing is :document(document) { document.xml.size <= @max_bytes - @bytes } else { true }
}

pub fn Draft.add(edit self, take listing: Listing) {
  require @has_room(listing)
  claim match listing {
    :document(added) => @documents == old @documents + [added] and @rejects == old @rejects
    :reject(added) => @rejects == old @rejects + [added] and @documents == old @documents
  }

  match take listing {
    :document(document) => {
      @bytes += document.xml.size
      @documents.push(document)
    }
    :reject(reject) => @rejects.push(reject)
  }
}

// Hands over all that was added, and begins the next batch.
pub fn Draft.close(edit self, take checkpoint: List<u8>) -> Batch {
  require not @is_empty()
  claim fits(result, @max_bytes, @max_listings)
  claim result.documents == old @documents and result.rejects == old @rejects and @is_empty()

  @bytes = 0
  Batch { documents: @documents.take(), rejects: @rejects.take(), checkpoint }
}
