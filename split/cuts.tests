import ./short_feeds { read }

test "a listing is rejected sooner than put in the wrong city" {
  expect read("<f><c id='1'><h><c>Par</c><c id='2'><h/></c><c id='3'><h/></c></f>") == [
    "missing_end_tag: <h><c>Par</c><c id='2'>",
    "unsure_ancestor: <h/>",
    "<f><c id='3'><h/></c></f>",
  ]
}

test "a later end tag can show that a listing took its parent's, even among groups of one name" {
  expect read("<f><g><g><h><g>a</g><h/></g><h/></f>")
    == ["missing_end_tag: <h><g>a</g>", "unsure_ancestor: <h/>", "unsure_ancestor: <h/>"]
}

test "or that an element after the damage was no part of it" {
  expect read("<f><g><g><h>a<g><h/></g><h/></g></g></f>")
    == ["missing_end_tag: <h>a<g><h/></g>", "<f><g><g><h/></g></g></f>"]
}

test "but not if a second broken listing accounts for it" {
  expect read("<f><c><h><c>Nice</c><h/><h><c>Par</c></f>")
    == ["missing_end_tag: <h><c>Nice</c>", "<f><c><h/></c></f>", "missing_end_tag: <h><c>Par</c>"]
}

test "a listing may break off after a listing of its own" {
  expect read("<f><h><near><h/></ne<h>b</h></f>")
    == ["mismatched_tag: <h><near><h/></ne", "<f><h>b</h></f>"]
  expect read("<f><c><h><h/><a><h>b</h></c><h/></f>")
    == ["missing_end_tag: <h><h/><a><h>b</h>", "<f><h/></f>"]
  expect read("<f><c><h><h/><c><</c></f>") == ["bad_tag: <h><h/><c><</c>"]
}

test "damage that says nothing about a broken listing doesn't lengthen it" {
  sound = "<f><c><h/></c></f>"
  expect read("<f><c><h>a<h/></f>") == ["missing_end_tag: <h>a", sound]
  expect read("<f><c><h>a<h/><h id='1</c></f>")
    == ["missing_end_tag: <h>a", sound, "bad_tag: <h id='1"]
  expect read("<f><c><h><c><h/></c><a><h/><</c></f>")
    == ["missing_end_tag: <h><c><h/></c><a>", sound, "bad_tag: <"]
}

test "damage after the end of a broken listing's parent still stops the feed" {
  expect read("<f><c><h>a<h/></c><c n='<h/></c></f>")
    == ["missing_end_tag: <h>a", "<f><c><h/></c></f>", "bad_tag at 18"]
}

test "so does an element that's left open between two listings that lost their end tags" {
  expect read("<f><h><h/><a><b><h></f>")
    == ["missing_end_tag: <h>", "<f><h/></f>", "missing_end_tag: <h>", "mismatched_tag at 19"]
}
