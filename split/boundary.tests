import ../tests/helpers { text_of }
import ../xml/lexer { Lexer }
import ./short_feeds { limited, read }

// A lost end tag.

test "a listing that has lost its end tag ends at the next one" {
  bad = each("<h>a", "<h><name>a", "<h><c>a", "<h><a b='", "<h>a</", "<h", "<h><n><h/><h>b</h></n>")
  found = read("<f><c>{bad}<h>b</h><h/></c></f>")
  expect found[0].ends_with(": {bad}")
  expect found[1..] == ["<f><c><h>b</h></c></f>", "<f><c><h/></c></f>"]
}

test "or at the end of an ancestor" {
  expect read("<f><c id='1'><h><a>a</c><c id='2'><h/></c></f>")
    == ["missing_end_tag: <h><a>a", "<f><c id='2'><h/></c></f>"]
  expect read("<f><h>a</f>") == ["missing_end_tag: <h>a"]
}

test "a listing's own end tag wins over signs that it was lost" {
  bad = each("<h></c></h>", "<h></f></h>", "<h>&<h>a</h></h>", "<h><a></c></a><n><h/></n></h>")
  found = read("<f><c>{bad}<h/></c></f>")
  expect found[0].ends_with(": {bad}") and found[1..] == ["<f><c><h/></c></f>"]
}

test "two broken listings don't take the ones between them" {
  expect read("<f><h><a><h/><h></a></h></f>")
    == ["missing_end_tag: <h><a>", "<f><h/></f>", "mismatched_tag: <h></a></h>"]
}

test "a feed that has lost every end tag gives a reject for each listing" {
  expect read("<f>{"<h>a".repeat(30)}</f>") == List.filled(30, "missing_end_tag: <h>a")
}

test "a broken listing is one reject, whichever of its elements are left open" {
  (bad, rest) = each(
    ("<h><h/><a><b></a>", "</c></k>"),
    ("<h><c><h/></c><c><</c>", "</k>"),
    ("<h><k><c>a</c><n></n></k>", ""),
  )
  found = read("<f><k><c>{bad}{rest}</f>")
  expect found.size == 1 and found[0].ends_with(": {bad}")
}

// The search's limits.

test "the search for an end tag gives up at the limit, even inside a comment" {
  comment = "<!--{"<h/>".repeat(30)}-->"
  expect read("<f><h>a<h/>{comment}<h/>", limited(60))[..3]
    == ["missing_end_tag: <h>a", "<f><h/></f>", "<f><h/></f>"]
}

test "an end tag counts if it's exactly as far from the cut as the limit" {
  bad = "<h>a<h/>{" ".repeat(52)}"
  expect read("<f>{bad}</h></f>", limited(60)) == ["too_large: {bad}</h>"]
  expect read("<f>{bad} </h></f>", limited(60))
    == ["missing_end_tag: <h>a", "<f><h/></f>", "stray_end_tag: </h>"]
}

test "the listings inside one that's too large stay there" {
  large = "<h><n><h>a</h></n>{"<a>".repeat(100)}</h>"
  expect read("<f>{large}<h/></f>", limited(60)) == ["too_large: {large}", "<f><h/></f>"]
}

test "a listing that nests more deeply than the limit is taken to have lost its end tag" {
  feed = "<f><h><h><h>a</h></h></h><h/></f>"
  expect read(feed, Options { listing: "h", max_nesting: 3 }).size == 2
  expect read(feed, Options { listing: "h", max_nesting: 2 })
    == ["missing_end_tag: <h>", "<f><h><h>a</h></h></f>", "stray_end_tag: </h>", "<f><h/></f>"]
}

// This is one of README.md's limits. The <x> may be the broken listing's own, or the next one's
// parent.
test "an element that's open for the whole search is taken for the broken listing's own" {
  start = "<f><h><x><h/>{" ".repeat(60)}"
  expect read("{start}</f>", limited(60)) == ["missing_end_tag: <h><x>", "<f><h/></f>"]
  expect read("{start}</x></f>", limited(60))
    == ["missing_end_tag: <h><x>", "<f><h/></f>", "stray_end_tag: </x>"]
}

// Overlong tags.

test "a listing that's one overlong tag ends with that tag" {
  large = "<h photo='{"x".repeat(100)}'/>"
  expect read("<f>{large} <c><h/>{" ".repeat(each(0, 100))}</c></f>", limited(60))
    == ["too_large: {large}", "<f><c><h/></c></f>"]
}

// The search gives up at the limit, so it never sees that the outer listing is sound.
test "an overlong tag after a listing's own listing is taken for the feed's" {
  expect read("<f><h><h/><a b='{"x".repeat(100)}'/></h><h/></f>", limited(60))
    == ["missing_end_tag: <h>", "<f><h/></f>", "too_large at 10"]
}

// Memory.

const scraps: List<Text> = ["<h>", "</h>", "<h/>", "<c>", "</c>", "<a>", "</a>", "< ", "<a b='"]

type Pattern = List<u8> where it.size <= 8

test "no damage that repeats without end makes the search hold more and more" (pattern: Pattern) {
  options = Options { listing: "h", max_document_bytes: 60 }
  damage = text_of(pattern, scraps)
  feed = concat(["<h>", damage.repeat(200)])

  var around = Ancestors(), boundary = Boundary(), scanner = Lexer(), at = 0
  around.enter("<c>", 0)
  while scanner.next(feed[at..], options.max_document_bytes) is some(token) {
    bytes = feed[at..at + token.size]
    if boundary.step(token, bytes, at, edit around, options) is not none { return }
    at += token.size
    expect boundary.open.elements.sum(open => open.name.size + 2) <= 4 * options.max_document_bytes
  }
}
