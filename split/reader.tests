import ../tests/helpers { pick }

// Describes all that a feed gives when it's pushed `step` bytes at a time.
fn read_by(feed: [u8], step: Size, options: Options) -> List<Text> {
  var reader = Reader(options), found = List<Text>()
  while not reader.is_finished {
    chunk = feed[reader.offset()..].first_items(step)
    if chunk.is_empty() { reader.finish() } else { reader.push(chunk) }

    loop {
      next = reader.next() catch fault { return found + ["{fault.problem} at {fault.at}"] }
      found.push(describe(feed, next else break))
    }
  }

  found
}

fn describe(feed: [u8], listing: Listing) -> Text {
  match listing {
    :document(document) => document.xml[document.xml.find_or_end('>') + 1..].utf8_lossy()
    :reject(reject) => "{reject.fault.problem}: {feed[reject.start..reject.end].utf8_lossy()}"
  }
}

// Does the same, and expects the size of the pushes to make no difference.
fn read(feed: [u8], options: Options = Options { listing: "h" }) -> List<Text> {
  found = read_by(feed, feed.size, options)
  for step in [1, 2, 7] { expect read_by(feed, step, options) == found }
  found
}

fn limited(max_document_bytes: Size) -> Options { Options { listing: "h", max_document_bytes } }

test "each listing is wrapped in its own ancestors" {
  expect read("<f> <c id='1'><name>A & B</name><h>a</h><h/></c><c id='2'><h>b</h></c><h/></f>\n")
    == [
      "<f><c id='1'><h>a</h></c></f>",
      "<f><c id='1'><h/></c></f>",
      "<f><c id='2'><h>b</h></c></f>",
      "<f><h/></f>",
    ]
}

expect read("<f/>").is_empty()
expect read("<h>the root</h>") == ["<h>the root</h>"]
expect read("<f><h><near><h>b</h></near></h></f>") == ["<f><h><near><h>b</h></near></h></f>"]

test "tags in comments, CDATA sections and instructions don't split" {
  (opening, ending) = each(("<!--", "-->"), ("<![CDATA[", "]]>"), ("<?p ", "?>"))
  hidden = opening + each("<h>", "</h>", "<h/>", "</f>", "</h><h>", "<c>") + ending
  expect read("<f>{hidden}<h>{hidden}</h>{hidden}</f>") == ["<f><h>{hidden}</h></f>"]
  expect read("<f><h>&{hidden}</h></f>") == ["bad_reference: <h>&{hidden}</h>"]
}

test "a listing with a fault is rejected, and its neighbors aren't" {
  (bad, problem) = each(
    ("<h>B&B</h>", Problem.bad_reference),
    ("<h><br></h>", :mismatched_tag),
    ("<h id=1/>", :bad_tag),
    ("<h id='1>a</h>", :bad_tag),
    ("<p:h>a</p:h>", :unbound_prefix),
  )
  expect read("<f><h>a</h>{bad}<h>b</h></f>")
    == ["<f><h>a</h></f>", "{problem}: {bad}", "<f><h>b</h></f>"]
}

test "a document may be exactly as large as the limit" {
  expect read("<f><h>1234</h><h>12345</h><h/></f>", limited(56))
    == ["<f><h>1234</h></f>", "too_large: <h>12345</h>", "<f><h/></f>"]
  expect read("<f><h/></f>", limited(45)) == ["too_large: <h/>"]
  expect read("<f><h/></f>", limited(44)) == ["too_large at 0"]
}

test "a malformed ancestor costs only the listings inside it" {
  expect read("<f><c n='A&B'><h>a</h></c><h>b</h></f>")
    == ["broken_ancestor: <h>a</h>", "<f><h>b</h></f>"]
}

test "damage between the listings stops the feed" {
  expect read("<f><c><h/></f>") == ["<f><c><h/></c></f>", "mismatched_tag at 10"]
  expect read("<f>< c><h/></c></f>") == ["bad_tag at 3"]
  expect read("<f><!-- <h/> <!-- --></f>") == ["bad_comment at 13"]
  expect read("<f/> <f><h/></f>") == ["outside_root at 5"]
  expect read(" Not Found") == ["outside_root at 1"]
}

test "a feed that stops early fails, and its last listing isn't called broken" {
  feed = "<f><h>a<!--b--></h></f>"
  size = each(0..feed.size)
  expected: List<Text> = if size < 19 { [] } else { ["<f><h>a<!--b--></h></f>"] }
  expect read(feed[..size]) == expected + ["truncated at {size}"]
}

test "an endless listing or comment isn't kept in memory" {
  var reader = Reader(limited(100))
  reader.push(each("<f><h>", "<f><!--", "<f><h><![CDATA[", "<f><h><a b='"))
  for _ in 0..1000 {
    reader.push("0123456789")
    expect reader.next() is none and reader.window.end() - reader.window.start <= 500
  }
}

const scraps: List<Text> = [
  "<h>", "</h>", "<h/>", "<c>", "</c>", "<a>", "</a>", "<", "<a b='", "<!--", "-->", "text",
]

type Pattern = List<u8> where it.size <= 10

test "nor is any damage that repeats without end" (pattern: Pattern) {
  var reader = Reader(limited(100))
  reader.push("<f><c><h>")
  for _ in 0..300 {
    for choice in pattern {
      reader.push(pick(choice, scraps))
      while (reader.next() catch _ { return }) is not none {}
      expect reader.window.end() - reader.window.start <= 1000
    }
  }
}

test "a listing that has lost its end tag ends at the next one" {
  bad = each("<h>a", "<h><name>a", "<h><c>a", "<h><a b='", "<h>a</", "<h", "<h><n><h/><h>b</h></n>")
  found = read("<f><c>{bad}<h>b</h><h/></c></f>")
  expect found[0].ends_with(": {bad}")
  expect found[1..] == ["<f><c><h>b</h></c></f>", "<f><c><h/></c></f>"]
}

test "or at the end of an ancestor" {
  expect read("<f><c id='1'><h><a>a</c><c id='2'><h/></c></f>")
    == ["missing_end_tag: <h><a>a", "<f><c id='2'><h/></c></f>"]
  expect read("<f><h>a</f>") == ["missing_end_tag: <h>a"]
}

test "a listing's own end tag wins over signs that it was lost" {
  bad = each("<h></c></h>", "<h></f></h>", "<h>&<h>a</h></h>", "<h><a></c></a><n><h/></n></h>")
  found = read("<f><c>{bad}<h/></c></f>")
  expect found[0].ends_with(": {bad}") and found[1..] == ["<f><c><h/></c></f>"]
}

test "two broken listings don't take the ones between them" {
  expect read("<f><h><a><h/><h></a></h></f>")
    == ["missing_end_tag: <h><a>", "<f><h/></f>", "mismatched_tag: <h></a></h>"]
}

test "a feed that has lost every end tag gives a reject for each listing" {
  expect read("<f>{"<h>a".repeat(30)}</f>") == List.filled(30, "missing_end_tag: <h>a")
}

test "the search for an end tag gives up at the limit, even inside a comment" {
  comment = "<!--{"<h/>".repeat(30)}-->"
  expect read("<f><h>a<h/>{comment}<h/>", limited(60))[..3]
    == ["missing_end_tag: <h>a", "<f><h/></f>", "<f><h/></f>"]
}

test "the listings inside one that's too large stay there" {
  large = "<h><n><h>a</h></n>{"<a>".repeat(100)}</h>"
  expect read("<f>{large}<h/></f>", limited(60)) == ["too_large: {large}", "<f><h/></f>"]
}

test "a broken download decides nothing about a listing that may yet end" {
  expect read("<f><h><h>a</h>") == ["truncated at 14"]
}

test "the end tags that a broken listing leaves are reported, and don't stop the feed" {
  expect read("<f><h/>a</h><h/></f>") == ["<f><h/></f>", "stray_end_tag: </h>", "<f><h/></f>"]
  expect read("<f><h><a></h></a></h><h/></f>")
    == ["mismatched_tag: <h><a></h>", "stray_end_tag: </a>", "stray_end_tag: </h>", "<f><h/></f>"]
}

test "even if its own tag seems to end it" {
  expect read("<f><h n=oom/></rooms></h><h/></f>")
    == ["bad_tag: <h n=oom/>", "stray_end_tag: </rooms>", "stray_end_tag: </h>", "<f><h/></f>"]
}

test "a stray end tag that no listing accounts for does stop it" {
  expect read("<f><x></h><h/></f>") == ["mismatched_tag at 6"]
  expect read("<f><c><h/></x><h/></f>") == ["<f><c><h/></c></f>", "mismatched_tag at 10"]
}

test "a listing may have taken its parent's end tag" {
  expect read("<f><g><c><h><c>Par</c></g><h/></f>")
    == ["missing_end_tag: <h><c>Par</c>", "<f><h/></f>"]
}

test "a listing is rejected sooner than put in the wrong city" {
  expect read("<f><c id='1'><h><c>Par</c><c id='2'><h/></c><c id='3'><h/></c></f>") == [
    "missing_end_tag: <h><c>Par</c><c id='2'>",
    "unsure_ancestor: <h/>",
    "<f><c id='3'><h/></c></f>",
  ]
}

test "a prolog that changes nothing is passed over" {
  start = each("", "\u{FEFF}") + each(
    "",
    "<?xml version='1.0'?>",
    `<?xml version="1.1" encoding = "Utf-8" standalone="yes" ?>`,
    "<?xml-stylesheet encoding='x'?>",
  )
  doctype = each(
    "",
    `<!DOCTYPE f SYSTEM "<h>.dtd">`,
    "<!DOCTYPE f [<!ATTLIST h id ID #IMPLIED><!-- it's <!ENTITY --><?p ' > ?><!NOTATION n SYSTEM '>'>]>",
  )
  expect read("{start}\n<!-- a -->{doctype}\n<f><h/></f>") == ["<f><h/></f>"]
}

test "another encoding is refused" {
  expect read("<?xml version='1.0' encoding='ISO-8859-1'?><f/>") == ["unsupported_encoding at 0"]
  utf16: [u8; 4] = each([0xFF, 0xFE, '<', 0], [0xFE, 0xFF, 0, '<'], ['<', 0, 'f', 0])
  expect read(utf16) == ["unsupported_encoding at 0"]
}

test "so is a DOCTYPE that the documents would need" {
  expect read("<!DOCTYPE f [<!ENTITY a '<h/>'>]><f>&a;</f>") == ["unsupported_doctype at 13"]
  expect read("<!DOCTYPE f [<!ATTLIST h xmlns CDATA 'one'>]><f/>") == ["unsupported_doctype at 37"]
  expect read("<!DOCTYPE f [{" ".repeat(100)}]><f/>", limited(60)) == ["too_large at 0"]
}

test "a listing that nests more deeply than the limit is taken to have lost its end tag" {
  feed = "<f><h><h><h>a</h></h></h><h/></f>"
  expect read(feed, Options { listing: "h", max_nesting: 3 }).size == 2
  expect read(feed, Options { listing: "h", max_nesting: 2 })
    == ["missing_end_tag: <h>", "<f><h><h>a</h></h></f>", "stray_end_tag: </h>", "<f><h/></f>"]
}

test "a later end tag can show that a listing took its parent's, even among groups of one name" {
  expect read("<f><g><g><h><g>a</g><h/></g><h/></f>")
    == ["missing_end_tag: <h><g>a</g>", "unsure_ancestor: <h/>", "unsure_ancestor: <h/>"]
}

test "or that an element after the damage was no part of it" {
  expect read("<f><g><g><h>a<g><h/></g><h/></g></g></f>")
    == ["missing_end_tag: <h>a<g><h/></g>", "<f><g><g><h/></g></g></f>"]
}

test "but not if a second broken listing accounts for it" {
  expect read("<f><c><h><c>Nice</c><h/><h><c>Par</c></f>")
    == ["missing_end_tag: <h><c>Nice</c>", "<f><c><h/></c></f>", "missing_end_tag: <h><c>Par</c>"]
}

// This is one of README.md's limits. The <x> may be the broken listing's own, or the next one's
// parent.
test "an element that's open for the whole search is taken for the broken listing's own" {
  start = "<f><h><x><h/>{" ".repeat(60)}"
  expect read("{start}</f>", limited(60)) == ["missing_end_tag: <h><x>", "<f><h/></f>"]
  expect read("{start}</x></f>", limited(60))
    == ["missing_end_tag: <h><x>", "<f><h/></f>", "stray_end_tag: </x>"]
}

test "the ancestors' end tags that end up inside a reject don't stop the feed" {
  expect read("<f><b><a><b><h><a><a><h/></a></b></a></b><h/></f>")
    == ["mismatched_tag: <h><a><a><h/></a></b></a>", "unsure_ancestor: <h/>"]
}

test "a listing may break off after a listing of its own" {
  expect read("<f><h><near><h/></ne<h>b</h></f>")
    == ["mismatched_tag: <h><near><h/></ne", "<f><h>b</h></f>"]
  expect read("<f><c><h><h/><a><h>b</h></c><h/></f>")
    == ["missing_end_tag: <h><h/><a><h>b</h>", "<f><h/></f>"]
  expect read("<f><c><h><h/><c><</c></f>") == ["bad_tag: <h><h/><c><</c>"]
}

test "damage after the end of a broken listing's parent still stops the feed" {
  expect read("<f><c><h>a<h/></c><c n='<h/></c></f>")
    == ["missing_end_tag: <h>a", "<f><c><h/></c></f>", "bad_tag at 18"]
}

test "so does an element that's left open between two listings that lost their end tags" {
  expect read("<f><h><h/><a><b><h></f>")
    == ["missing_end_tag: <h>", "<f><h/></f>", "missing_end_tag: <h>", "mismatched_tag at 19"]
}

test "and so does a stray end tag that the broken listing can't have left" {
  expect read("<f><h>&</h></x></f>") == ["bad_reference: <h>&</h>", "mismatched_tag at 11"]
  expect read("<f><c><h>a<h/></c></c></f>")
    == ["missing_end_tag: <h>a", "<f><c><h/></c></f>", "mismatched_tag at 18"]
}

test "or a missing one that it can't have taken" {
  expect read("<f><k><c><h><c>a</c></f>")
    == ["missing_end_tag: <h><c>a</c>", "mismatched_tag at 20"]
}

test "a broken listing is one reject, whichever of its elements are left open" {
  (bad, rest) = each(
    ("<h><h/><a><b></a>", "</c></k>"),
    ("<h><c><h/></c><c><</c>", "</k>"),
    ("<h><k><c>a</c><n></n></k>", ""),
  )
  found = read("<f><k><c>{bad}{rest}</f>")
  expect found.size == 1 and found[0].ends_with(": {bad}")
}

test "damage that says nothing about a broken listing doesn't lengthen it" {
  sound = "<f><c><h/></c></f>"
  expect read("<f><c><h>a<h/></f>") == ["missing_end_tag: <h>a", sound]
  expect read("<f><c><h>a<h/><h id='1</c></f>")
    == ["missing_end_tag: <h>a", sound, "bad_tag: <h id='1"]
  expect read("<f><c><h><c><h/></c><a><h/><</c></f>")
    == ["missing_end_tag: <h><c><h/></c><a>", sound, "bad_tag: <"]
}

test "an end tag counts if it's exactly as far from the cut as the limit" {
  bad = "<h>a<h/>{" ".repeat(52)}"
  expect read("<f>{bad}</h></f>", limited(60)) == ["too_large: {bad}</h>"]
  expect read("<f>{bad} </h></f>", limited(60))
    == ["missing_end_tag: <h>a", "<f><h/></f>", "stray_end_tag: </h>"]
}

test "the root's end tag doesn't end a listing if the download broke after it went on" {
  expect read("<f><h>a</f><b>") == ["truncated at 14"]
}

test "an ancestor's first fault is the one that's reported" {
  expect read("<f><c n='&'><h><c>a</c><c><h/></c></f>")
    == ["broken_ancestor: <h><c>a</c><c>", "broken_ancestor: <h/>"]
}

test "a listing isn't lost without a word in a malformed tag" {
  expect read("<f><hid='1'/><h/></f>") == ["bad_tag: <hid='1'/>", "<f><h/></f>"]
  expect read("<f><name>a</name h id='1'/><h/></f>") == ["bad_tag at 10"]
}

test "nor is the start of its city" {
  expect read("<f><c id='1'></c id='2'><h/></c></f>") == ["bad_tag at 13"]
  expect read("<f><c></c \n><h/></f>") == ["<f><h/></f>"]
}

test "a listing that's one overlong tag ends with that tag" {
  large = "<h photo='{"x".repeat(100)}'/>"
  expect read("<f>{large} <c><h/>{" ".repeat(each(0, 100))}</c></f>", limited(60))
    == ["too_large: {large}", "<f><c><h/></c></f>"]
}

// The search gives up at the limit, so it never sees that the outer listing is sound.
test "an overlong tag after a listing's own listing is taken for the feed's" {
  expect read("<f><h><h/><a b='{"x".repeat(100)}'/></h><h/></f>", limited(60))
    == ["missing_end_tag: <h>", "<f><h/></f>", "too_large at 10"]
}

test "a listing with a stray end of the root is undecided if the download breaks inside a tag" {
  expect read("<f><h>a</f></h") == ["truncated at 14"]
}

test "or after an end tag that only has the root's name" {
  start = each("<f><f><h></f>", "<f><f><h><h></f></h></f>")
  expect read(start) == ["truncated at {start.size}"]
}

test "a declaration or a DOCTYPE that has lost its end doesn't swallow the root" {
  expect read("<?xml version='1.0'><f><h/><?p?><h/></f>") == ["bad_instruction at 0"]
  expect read("<!DOCTYPE f <f><h/> -> <h/></f>") == ["bad_tag at 12"]
  expect read("<!DOCTYPE f <f><h/></f>") == ["bad_tag at 12"]
}

test "an extra end tag in a later city doesn't stand in for one that was lost" {
  expect read("<f><c id='1'><h>a<h/></c><c id='2'><h></h></h><h/></c></f>") == [
    "missing_end_tag: <h>a",
    "<f><c id='1'><h/></c></f>",
    "<f><c id='2'><h></h></c></f>",
    "stray_end_tag: </h>",
    "<f><c id='2'><h/></c></f>",
  ]
}

test "but a listing keeps its end tag if the cities in it seem to be its own" {
  bad = each("<h><h/><c></c><c n='1'></h>", "<h></c><h/><c></h>", "<h><c n='1'><c><h/></c></h>")
  expect read("<f><c>{bad}<h/></c></f>") == ["mismatched_tag: {bad}", "<f><c><h/></c></f>"]
}

test "an end tag that a broken listing leaves behind doesn't close its parent" {
  bad = each("<h><c>Nice</h></c>", "<h><c>Ni</h>ce</c></h>")
  expect read("<f><c>{bad}<h/></c></f>") == ["mismatched_tag: {bad}", "<f><c><h/></c></f>"]
}

test "nor does a listing's own end tag that's misspelled as its parent's" {
  expect read("<hs><h>a</hs><h/></hs>") == ["mismatched_tag: <h>a</hs>", "<hs><h/></hs>"]
}

test "if nothing shows whose such a tag is, only a listing that directly follows it is in doubt" {
  (bad, gap) = ("<h><c>Nice</h>", " ".repeat(100))
  expect read("<f><c>{bad}</c><h/>{gap}</c><h/></f>", limited(100))
    == ["mismatched_tag: {bad}</c>", "unsure_ancestor: <h/>", "<f><h/></f>"]
  expect read("<f><c>{bad}</c><c><h/>{gap}</c></f>", limited(100))
    == ["mismatched_tag: {bad}", "<f><c><h/></c></f>"]
}

test "an endless detail isn't kept in the window" {
  var reader = Reader(Options { ..limited(100), carry: ["n"] })
  reader.push(each("<f><n>", "<f><n><!--", "<f><n><n><![CDATA["))
  piece = each("0123456789", "<a>012</a>")
  for _ in 0..1000 {
    reader.push(piece)
    expect reader.next() is none and reader.window.end() - reader.window.start <= 500
  }
}
