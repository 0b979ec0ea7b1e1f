import ./short_feeds { limited, read }

test "an end tag that a broken listing leaves behind doesn't close its parent" {
  bad = each("<h><c>Nice</h></c>", "<h><c>Ni</h>ce</c></h>")
  expect read("<f><c>{bad}<h/></c></f>") == ["mismatched_tag: {bad}", "<f><c><h/></c></f>"]
}

test "nor does a listing's own end tag that's misspelled as its parent's" {
  expect read("<hs><h>a</hs><h/></hs>") == ["mismatched_tag: <h>a</hs>", "<hs><h/></hs>"]
}

test "if nothing shows whose such a tag is, only a listing that directly follows it is in doubt" {
  (bad, gap) = ("<h><c>Nice</h>", " ".repeat(100))
  expect read("<f><c>{bad}</c><h/>{gap}</c><h/></f>", limited(100))
    == ["mismatched_tag: {bad}</c>", "unsure_ancestor: <h/>", "<f><h/></f>"]
  expect read("<f><c>{bad}</c><c><h/>{gap}</c></f>", limited(100))
    == ["mismatched_tag: {bad}", "<f><c><h/></c></f>"]
}
