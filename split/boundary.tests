import ../tests/helpers { text_of }
import ../xml/lexer { Lexer }

const scraps: List<Text> = ["<h>", "</h>", "<h/>", "<c>", "</c>", "<a>", "</a>", "< ", "<a b='"]

type Pattern = List<u8> where it.size <= 8

test "no damage that repeats without end makes the search hold more and more" (pattern: Pattern) {
  options = Options { listing: "h", max_document_bytes: 60 }
  damage = text_of(pattern, scraps)
  feed = concat(["<h>", damage.repeat(200)])

  var around = Ancestors(), boundary = Boundary(), scanner = Lexer(), at = 0
  around.enter("<c>", 0)
  while scanner.next(feed[at..], options.max_document_bytes) is some(token) {
    bytes = feed[at..at + token.size]
    if boundary.step(token, bytes, at, edit around, options) is not none { return }
    at += token.size
    expect boundary.open.elements.sum(open => open.name.size + 2) <= 4 * options.max_document_bytes
  }
}
