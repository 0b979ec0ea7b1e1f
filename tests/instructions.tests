// Inside the root, an instruction whose name has a colon ends at its first >.

import ./helpers { outcome, text_of }

const from_word = `<?xml:namespace prefix = o ns = "urn:o" />`

test "text from Word costs only its own hotel" {
  feed = `<feed><hotel id="1"><d>` + from_word + `Sea view</d></hotel><hotel id="2"/></feed>`
  expect outcome(feed) == ["6..85: bad_instruction at 23", `<feed><hotel id="2"/></feed>`]
}

test "and between hotels it costs none" {
  feed = "<feed><city>" + from_word + `<hotel id="1"/><?pi x?><hotel id="2"/></city></feed>`
  expect outcome(feed)
    == [`<feed><city><hotel id="1"/></city></feed>`, `<feed><city><hotel id="2"/></city></feed>`]
}

const name_parts: List<Text> = ["a", "Z", "_", "é", "名", ":", "xml", "o1", "p-", "q."]
const scraps: List<Text> = [" ", ":", "?", "/", "'", "a", "<hotel", "<!--", "<![CDATA[", "<?b"]

test "an instruction whose name has a colon hides nothing past its first >" (
  prefix: List<u8>,
  local: List<u8>,
  rest: List<u8>,
) {
  bad = "<?{text_of(prefix, name_parts)}:{text_of(local, name_parts)}{text_of(rest, scraps)}>"
  (later, sound) = ("<hotel/><?pi x?></city></feed>", "<feed><city><hotel/></city></feed>")
  expect outcome("<feed>{bad}<city>{bad}{later}") == [sound]
  expect outcome("<feed><city><hotel>{bad}</hotel>{later}")
    == ["12..{27 + bad.size}: bad_instruction at 19", sound]
  expect outcome("<feed><city><hotel><hotel/>{bad}{later}")
    == ["12..19: missing_end_tag at 19", sound, sound]
  expect outcome("<hotel>{bad}</hotel>") == ["0..{15 + bad.size}: bad_instruction at 7"]
}

test "any other runs to its ?>, as does one outside the root" (name: List<u8>, rest: List<u8>) {
  (target, tail) = ("p" + text_of(name, name_parts), " {text_of(rest, scraps)} ><hotel/>?>")
  (outer, plain) = ("<?{target}{tail}", "<?{target.replace(":", "")}{tail}")
  expect outcome("{outer}<feed>{plain}<hotel>{plain}</hotel></feed>{outer}")
    == ["<feed><hotel>{plain}</hotel></feed>"]
}
