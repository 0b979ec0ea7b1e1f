import ./short_feeds { read }

test "an extra end tag in a later city doesn't stand in for one that was lost" {
  expect read("<f><c id='1'><h>a<h/></c><c id='2'><h></h></h><h/></c></f>") == [
    "missing_end_tag: <h>a",
    "<f><c id='1'><h/></c></f>",
    "<f><c id='2'><h></h></c></f>",
    "stray_end_tag: </h>",
    "<f><c id='2'><h/></c></f>",
  ]
}

test "but a listing keeps its end tag if the cities in it seem to be its own" {
  bad = each("<h><h/><c></c><c n='1'></h>", "<h></c><h/><c></h>", "<h><c n='1'><c><h/></c></h>")
  expect read("<f><c>{bad}<h/></c></f>") == ["mismatched_tag: {bad}", "<f><c><h/></c></f>"]
}
