// Inside the root, an instruction whose name has a colon ends at its first >.

import ./helpers { outcome }

const from_word = `<?xml:namespace prefix = o ns = "urn:o" />`

test "text from Word costs only its own hotel" {
  feed = `<feed><hotel id="1"><d>` + from_word + `Sea view</d></hotel><hotel id="2"/></feed>`
  expect outcome(feed) == ["6..85: bad_instruction at 23", `<feed><hotel id="2"/></feed>`]
}

test "and between hotels it costs none" {
  feed = "<feed><city>" + from_word + `<hotel id="1"/><?pi x?><hotel id="2"/></city></feed>`
  expect outcome(feed)
    == [`<feed><city><hotel id="1"/></city></feed>`, `<feed><city><hotel id="2"/></city></feed>`]
}
