import feedsplit { Options }
import ./helpers { outcome }

fn carrying(carry: List<Text> = ["name", "currency"]) -> Options { Options { carry } }

fn limited(max_document_bytes: Size) -> Options { Options { ..carrying(), max_document_bytes } }

test "empty details keep the feed's order, are replaced by name, and end with their ancestor" {
  feed = `<f><c><name a="1"/><currency/><x/><name a="2"/><hotel/><name/><hotel/></c><hotel/></f>`
  expect outcome(feed, carrying()) == [
    `<f><c><name a="1"/><currency/><name a="2"/><hotel/></c></f>`,
    `<f><c><currency/><name/><hotel/></c></f>`,
    `<f><hotel/></f>`,
  ]
}

test "a detail's prefix has to be declared where the detail is" {
  expect outcome(`<f><g:name/><c xmlns:g="urn:g"><hotel/></c></f>`, carrying())
    == ["31..39: broken_ancestor at 4"]
}

test "a hotel's own fault comes first, then its size, and then its details' first fault" {
  feed = `<f><name/><p:currency/><q:name/><hotel/><hotel>&</hotel></f>`
  expect outcome(feed, limited(82))
    == ["32..40: broken_ancestor at 11", "40..56: bad_reference at 47"]
  expect outcome(feed, limited(81)) == ["32..40: too_large at 32", "40..56: bad_reference at 47"]
}
