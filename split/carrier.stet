// Follows the tags between the listings, and picks out the ancestors' details.
//
// An element with a name to carry is entered as an ancestor like any other, since it may turn out
// to hold a listing. Until it does, it's a candidate, and its bytes are recorded.

import ../xml/lexer
import ./ancestors { Ancestors }
import ./details { Details, SavedDetails }
import ./options { Options }
import ./window { Window }

pub data Candidate { name: List<u8>, depth: Size, start: Size }

pub type Carrier {
  pub readonly details: Details,
  // From the outermost in.
  candidates: List<Candidate> = [],
  // While there are any, their bytes up to the reader's mark, as far back as a document could hold.
  tape: Window,
}

pub fn Carrier.new() -> Carrier { Carrier { details: Details(), tape: Window(0) } }

// `recorded` is the candidates' bytes up to the checkpoint.
pub data SavedCarrier {
  names: List<Text>,
  details: SavedDetails,
  candidates: List<Candidate>,
  recorded: List<u8>,
}

// Tells whether this could have been saved at an offset, inside that many ancestors.
pub fn SavedCarrier.fits(self, at: Int, ancestor_count: Int) -> Bool {
  @details.fits(ancestor_count)
    and @recorded.size <= at
    and @candidates.all(each => each.start < at)
}

pub fn Carrier.save(self, options: Options) -> SavedCarrier {
  recorded =
    @candidates.filter_map(each => recorded_from(@tape, each.start, options)).first() else []
  SavedCarrier {
    names: options.carried_names(),
    details: @details.save(),
    candidates: @candidates,
    recorded,
  }
}

pub fn SavedCarrier.restore(self, at: Int, ancestors: Ancestors, options: Options) -> Carrier {
  var tape = Window(at - @recorded.size)
  tape.push(@recorded, tape.start)
  Carrier { details: details.restore(@details, ancestors, options), candidates: @candidates, tape }
}

// Returns a tag's name without its prefix, if that's one to carry.
fn carried_name(tag: [u8], options: Options) -> [u8]? {
  name = (try lexer.tag_name(tag)).local
  if options.carry.any(each => each.bytes == name) { name } else { none }
}

pub fn Carrier.note_empty_tag(
  edit self,
  tag: [u8],
  start: Int,
  edit ancestors: Ancestors,
  options: Options,
) {
  if not ancestors.is_empty() and carried_name(tag, options) is some(name) {
    @details.add(name, start, tag.size, tag, edit ancestors, options)
  }
}

// Takes the start tag that the ancestors have just entered.
pub fn Carrier.enter(edit self, tag: [u8], start: Int, ancestors: Ancestors, options: Options) {
  depth = ancestors.size() - 1
  if depth > 0 and carried_name(tag, options) is some(name) {
    if @candidates.is_empty() { @tape = Window(start) }
    @candidates.push(Candidate { name, depth, start })
  }
}

// Takes the end of the element that the ancestors have just left, once that's been recorded.
pub fn Carrier.leave(edit self, edit ancestors: Ancestors, options: Options) {
  @details.leave(ancestors.size())
  if @candidates.last()?.depth != ancestors.size() { return }

  Candidate { name, start, .. } = @candidates.remove(@candidates.size - 1)
  xml = recorded_from(@tape, start, options)
  @details.add(name, start, @tape.end() - start, xml, edit ancestors, options)
}

pub fn Carrier.note_listing(edit self, start: Int) {
  @candidates.clear()
  @details.note_listing(start)
}

// A stray end tag may follow details that are really a broken listing's children.
pub fn Carrier.note_stray_end_tag(edit self, ancestors: Ancestors) {
  @details.drop_recent(ancestors.size() - 1)
}

// Returns the first offset that `record` needs, if it's to go up to `end`.
pub fn Carrier.needed_from(self, end: Int, options: Options) -> Int {
  if @candidates.is_empty() { end } else { max(@tape.end(), end - options.max_document_bytes) }
}

pub fn Carrier.record(edit self, source: Window, end: Int, options: Options) {
  if @candidates.is_empty() { return }

  from = @needed_from(end, options)
  if from > @tape.end() { @tape = Window(from) }
  @tape.push(source.slice(from, end), max(@tape.start, end - options.max_document_bytes))
}

// Returns a candidate's bytes so far, unless it's too large for any document.
fn recorded_from(tape: Window, start: Int, options: Options) -> [u8]? {
  if start < max(tape.start, tape.end() - options.max_document_bytes) { return none }
  tape.rest(start)
}
