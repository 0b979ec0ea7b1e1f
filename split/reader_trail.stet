// How a reader's state is tied to its trail, for the proofs.

part of reader

import ./inherited

// A pending listing's bytes don't count until it's returned.
spec fn Reader.place(self, found: Listing?) -> Place {
  around = @ancestors.tags()
  if @pending is some(pending) {
    return Place { at: pending.start, section: none, around, found }
  }

  Place { at: @at, section: @lexer.section, around, found }
}

spec fn Reader.follows(self, earlier: Reader, found: Listing?) -> Bool {
  trail.is_step(earlier.place(none), @place(found), @feed(), @options)
}

// This holds between the calls of `next`, until one fails.
pub spec fn Reader.is_on_trail(self) -> Bool {
  @trail.ends_at(@place(none))
    and @is_mark_on_trail()
    and (@unsettled is none or @lexer.section is none)
}

// The ancestors that a checkpoint saves are those that are open at its offset.
pub spec fn Reader.is_mark_on_trail(self) -> Bool { @trail.passes(@mark.at, @ancestors.tags()) }

pub spec fn Reader.is_at_start(self) -> Bool {
  @unsettled is none and @trail == trail.starting_at(@mark.at, @ancestors.tags())
}

// The lexer has read this token, and nothing else has moved past it.
spec fn Reader.is_next(self, token: Token) -> Bool {
  from = @trail.places.last() else return false
  end = @at + token.size
  if not @window.has(@at, end) or from.at != @place(none).at or from.around != @ancestors.tags() {
    return false
  }

  if @pending is not none { return from.section is none }
  if token.kind is :hidden {
    return trail.is_step(from, Place { ..@place(none), at: end }, @feed(), @options)
  }

  from.section is none and @lexer.section is none and token.describes(@feed().slice(@at, end))
}

// This token is next, and neither is in a listing nor begins one.
spec fn Reader.is_at_other_element(self, token: Token) -> Bool {
  @has_root
    and @pending is none
    and @unsettled is none
    and @lexer.section is none
    and inherited.is_no_listing(@ancestors.tags(), @feed().slice(@at, @at + token.size), @options)
}

// The reader is just past this listing, if there is one, and the mark is before it.
spec fn Reader.has_just_read(self, listing: Listing?) -> Bool {
  found = listing else return @unsettled is none
  @unsettled is not none
    and @mark.at <= found.start() <= found.end()
    and found.end() == @at
    and if found is :document(document) {
      document.xml.size <= @options.max_document_bytes
        and @feed().gives(document, @ancestors.tags(), @options)
    }
}

// Records the latest step. This does nothing at run time.
fn Reader.extend_trail(edit self, found: ProofOnly<Listing?>) {
  proved require @trail.places.last() is some(from)
    and trail.is_step(from, @place(found), @feed(), @options)

  @trail = proof_only(@trail.then(@place(found)))
}
