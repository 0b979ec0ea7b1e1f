import ../tests/helpers { pick }
import ./short_feeds { limited, read }

// Finding and wrapping listings.

test "each listing is wrapped in its own ancestors" {
  expect read("<f> <c id='1'><name>A & B</name><h>a</h><h/></c><c id='2'><h>b</h></c><h/></f>\n")
    == [
      "<f><c id='1'><h>a</h></c></f>",
      "<f><c id='1'><h/></c></f>",
      "<f><c id='2'><h>b</h></c></f>",
      "<f><h/></f>",
    ]
}

expect read("<f/>").is_empty()
expect read("<h>the root</h>") == ["<h>the root</h>"]
expect read("<f><h><near><h>b</h></near></h></f>") == ["<f><h><near><h>b</h></near></h></f>"]

test "tags in comments, CDATA sections and instructions don't split" {
  (opening, ending) = each(("<!--", "-->"), ("<![CDATA[", "]]>"), ("<?p ", "?>"))
  hidden = opening + each("<h>", "</h>", "<h/>", "</f>", "</h><h>", "<c>") + ending
  expect read("<f>{hidden}<h>{hidden}</h>{hidden}</f>") == ["<f><h>{hidden}</h></f>"]
  expect read("<f><h>&{hidden}</h></f>") == ["bad_reference: <h>&{hidden}</h>"]
}

test "a listing with a fault is rejected, and its neighbors aren't" {
  (bad, problem) = each(
    ("<h>B&B</h>", Problem.bad_reference),
    ("<h><br></h>", :mismatched_tag),
    ("<h id=1/>", :bad_tag),
    ("<h id='1>a</h>", :bad_tag),
    ("<p:h>a</p:h>", :unbound_prefix),
  )
  expect read("<f><h>a</h>{bad}<h>b</h></f>")
    == ["<f><h>a</h></f>", "{problem}: {bad}", "<f><h>b</h></f>"]
}

test "a document may be exactly as large as the limit" {
  expect read("<f><h>1234</h><h>12345</h><h/></f>", limited(56))
    == ["<f><h>1234</h></f>", "too_large: <h>12345</h>", "<f><h/></f>"]
  expect read("<f><h/></f>", limited(45)) == ["too_large: <h/>"]
  expect read("<f><h/></f>", limited(44)) == ["too_large at 0"]
}

// The prolog.

test "a prolog that changes nothing is passed over" {
  start = each("", "\u{FEFF}") + each(
    "",
    "<?xml version='1.0'?>",
    `<?xml version="1.1" encoding = "Utf-8" standalone="yes" ?>`,
    "<?xml-stylesheet encoding='x'?>",
  )
  doctype = each(
    "",
    `<!DOCTYPE f SYSTEM "<h>.dtd">`,
    "<!DOCTYPE f [<!ATTLIST h id ID #IMPLIED><!-- it's <!ENTITY --><?p ' > ?><!NOTATION n SYSTEM '>'>]>",
  )
  expect read("{start}\n<!-- a -->{doctype}\n<f><h/></f>") == ["<f><h/></f>"]
}

test "another encoding is refused" {
  expect read("<?xml version='1.0' encoding='ISO-8859-1'?><f/>") == ["unsupported_encoding at 0"]
  utf16: [u8; 4] = each([0xFF, 0xFE, '<', 0], [0xFE, 0xFF, 0, '<'], ['<', 0, 'f', 0])
  expect read(utf16) == ["unsupported_encoding at 0"]
}

test "so is a DOCTYPE that the documents would need" {
  expect read("<!DOCTYPE f [<!ENTITY a '<h/>'>]><f>&a;</f>") == ["unsupported_doctype at 13"]
  expect read("<!DOCTYPE f [<!ATTLIST h xmlns CDATA 'one'>]><f/>") == ["unsupported_doctype at 37"]
  expect read("<!DOCTYPE f [{" ".repeat(100)}]><f/>", limited(60)) == ["too_large at 0"]
}

test "a declaration or a DOCTYPE that has lost its end doesn't swallow the root" {
  expect read("<?xml version='1.0'><f><h/><?p?><h/></f>") == ["bad_instruction at 0"]
  expect read("<!DOCTYPE f <f><h/> -> <h/></f>") == ["bad_tag at 12"]
  expect read("<!DOCTYPE f <f><h/></f>") == ["bad_tag at 12"]
}

// Damage between the listings.

test "a malformed ancestor costs only the listings inside it" {
  expect read("<f><c n='A&B'><h>a</h></c><h>b</h></f>")
    == ["broken_ancestor: <h>a</h>", "<f><h>b</h></f>"]
}

test "an ancestor's first fault is the one that's reported" {
  expect read("<f><c n='&'><h><c>a</c><c><h/></c></f>")
    == ["broken_ancestor: <h><c>a</c><c>", "broken_ancestor: <h/>"]
}

test "damage between the listings stops the feed" {
  expect read("<f><c><h/></f>") == ["<f><c><h/></c></f>", "mismatched_tag at 10"]
  expect read("<f>< c><h/></c></f>") == ["bad_tag at 3"]
  expect read("<f><!-- <h/> <!-- --></f>") == ["bad_comment at 13"]
  expect read("<f/> <f><h/></f>") == ["outside_root at 5"]
  expect read(" Not Found") == ["outside_root at 1"]
}

test "a listing isn't lost without a word in a malformed tag" {
  expect read("<f><hid='1'/><h/></f>") == ["bad_tag: <hid='1'/>", "<f><h/></f>"]
  expect read("<f><name>a</name h id='1'/><h/></f>") == ["bad_tag at 10"]
}

test "nor is the start of its city" {
  expect read("<f><c id='1'></c id='2'><h/></c></f>") == ["bad_tag at 13"]
  expect read("<f><c></c \n><h/></f>") == ["<f><h/></f>"]
}

// The end tags that a broken listing leaves behind, or takes.

test "the end tags that a broken listing leaves are reported, and don't stop the feed" {
  expect read("<f><h/>a</h><h/></f>") == ["<f><h/></f>", "stray_end_tag: </h>", "<f><h/></f>"]
  expect read("<f><h><a></h></a></h><h/></f>")
    == ["mismatched_tag: <h><a></h>", "stray_end_tag: </a>", "stray_end_tag: </h>", "<f><h/></f>"]
}

test "even if its own tag seems to end it" {
  expect read("<f><h n=oom/></rooms></h><h/></f>")
    == ["bad_tag: <h n=oom/>", "stray_end_tag: </rooms>", "stray_end_tag: </h>", "<f><h/></f>"]
}

test "a stray end tag that no listing accounts for does stop it" {
  expect read("<f><x></h><h/></f>") == ["mismatched_tag at 6"]
  expect read("<f><c><h/></x><h/></f>") == ["<f><c><h/></c></f>", "mismatched_tag at 10"]
}

test "and so does a stray end tag that the broken listing can't have left" {
  expect read("<f><h>&</h></x></f>") == ["bad_reference: <h>&</h>", "mismatched_tag at 11"]
  expect read("<f><c><h>a<h/></c></c></f>")
    == ["missing_end_tag: <h>a", "<f><c><h/></c></f>", "mismatched_tag at 18"]
}

test "or a missing one that it can't have taken" {
  expect read("<f><k><c><h><c>a</c></f>")
    == ["missing_end_tag: <h><c>a</c>", "mismatched_tag at 20"]
}

test "a listing may have taken its parent's end tag" {
  expect read("<f><g><c><h><c>Par</c></g><h/></f>")
    == ["missing_end_tag: <h><c>Par</c>", "<f><h/></f>"]
}

test "the ancestors' end tags that end up inside a reject don't stop the feed" {
  expect read("<f><b><a><b><h><a><a><h/></a></b></a></b><h/></f>")
    == ["mismatched_tag: <h><a><a><h/></a></b></a>", "unsure_ancestor: <h/>"]
}

// A download that breaks.

test "a feed that stops early fails, and its last listing isn't called broken" {
  feed = "<f><h>a<!--b--></h></f>"
  size = each(0..feed.size)
  expected: List<Text> = if size < 19 { [] } else { ["<f><h>a<!--b--></h></f>"] }
  expect read(feed[..size]) == expected + ["truncated at {size}"]
}

test "a broken download decides nothing about a listing that may yet end" {
  expect read("<f><h><h>a</h>") == ["truncated at 14"]
}

test "the root's end tag doesn't end a listing if the download broke after it went on" {
  expect read("<f><h>a</f><b>") == ["truncated at 14"]
}

test "a listing with a stray end of the root is undecided if the download breaks inside a tag" {
  expect read("<f><h>a</f></h") == ["truncated at 14"]
}

test "or after an end tag that only has the root's name" {
  start = each("<f><f><h></f>", "<f><f><h><h></f></h></f>")
  expect read(start) == ["truncated at {start.size}"]
}

// Memory.

test "an endless listing or comment isn't kept in memory" {
  var reader = Reader(limited(100))
  reader.push(each("<f><h>", "<f><!--", "<f><h><![CDATA[", "<f><h><a b='"))
  for _ in 0..1000 {
    reader.push("0123456789")
    expect reader.next() is none and reader.window.end() - reader.window.start <= 500
  }
}

const scraps: List<Text> = [
  "<h>", "</h>", "<h/>", "<c>", "</c>", "<a>", "</a>", "<", "<a b='", "<!--", "-->", "text",
]

type Pattern = List<u8> where it.size <= 10

test "nor is any damage that repeats without end" (pattern: Pattern) {
  var reader = Reader(limited(100))
  reader.push("<f><c><h>")
  for _ in 0..300 {
    for choice in pattern {
      reader.push(pick(choice, scraps))
      while (reader.next() catch _ { return }) is not none {}
      expect reader.window.end() - reader.window.start <= 1000
    }
  }
}

test "an endless detail isn't kept in the window" {
  var reader = Reader(Options { ..limited(100), carry: ["n"] })
  reader.push(each("<f><n>", "<f><n><!--", "<f><n><n><![CDATA["))
  piece = each("0123456789", "<a>012</a>")
  for _ in 0..1000 {
    reader.push(piece)
    expect reader.next() is none and reader.window.end() - reader.window.start <= 500
  }
}
