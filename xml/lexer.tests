import ../tests/helpers { text_of }

// Lists the tags and junk in a stream that arrives `step` bytes at a time. A ! marks a fault.
fn tags_in(stream: [u8], step: Size = 1000, max_tag_size: Size = 20) -> Text {
  var lexer = Lexer(), found = List<Text>(), at = 0, arrived = 0
  while arrived < stream.size {
    arrived = min(arrived + step, stream.size)
    while lexer.next(stream[at..arrived], max_tag_size) is some(token) {
      if token.kind is not (:text | :hidden) {
        mark = if token.fault is none { "" } else { "!" }
        found.push("{token.kind}{mark} {stream[at..at + token.size].utf8_lossy()}")
      }

      at += token.size
    }
  }

  found.join(", ")
}

test tags_in {
  "a<b>c<d/></b >"                => "start_tag <b>, empty_tag <d/>, end_tag </b >"
  `<a b='>"' c="/>'">`            => `start_tag <a b='>"' c="/>'">`
  "<!-- <a> -- ]]> ?> --><b>"     => "start_tag <b>"
  "<!--><a>--><b>"                => "start_tag <b>"
  "<![CDATA[<a> --> ]] > ]]]><b>" => "start_tag <b>"
  "<?p <a> > ?><b>"               => "start_tag <b>"
  "1 < 2 <? <!x <é>"              => "junk! <, junk! <, junk! <, start_tag <é>"
  "<a b='c>d</a>"                 => "start_tag! <a b='c>d, end_tag </a>"
  "</a<b>"                        => "end_tag! </a, start_tag <b>"
  "<a b='0123456789abcdef'/><c>"  => "start_tag! <a b='0123456789abcd, start_tag <c>"
}

test "a comment that opens twice has a fault, wherever the stream is cut" {
  for (stream, expected) in [("<!-- a <!-- b -->", some(7)), ("<!-- a <!-->", none)] {
    var lexer = Lexer(), at = 0, first_fault: Int? = none
    for arrived in [min(each(0..17), stream.size), stream.size] {
      while lexer.next(stream.bytes[at..arrived], 20) is some(token) {
        first_fault = first_fault else token.fault.map(fault => at + fault.at)
        at += token.size
      }
    }

    expect first_fault == expected and at == stream.size
  }
}

const pieces: List<Text> = [
  "<", ">", "/", "'", "\"", "a", "é", " ", "<a", "</a>", "<!--", "-->", "-", "<![CDATA[", "]]>",
  "]", "<?", "?>", ":",
]

test "the tags don't depend on how the stream is cut up" (choices: List<u8>, step: u8) {
  stream = text_of(choices, pieces)
  expect tags_in(stream, 1 + step % 7, 9) == tags_in(stream, stream.size, 9)
}
