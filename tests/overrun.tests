// A hotel that breaks off in a CDATA section or a comment runs over into a later hotel's.

import ./helpers { outcome }

test "a hotel that breaks off in its description doesn't get the next one's price" {
  feed = `<feed><hotel id="1"><d><![CDATA[Sea vi<hotel id="2"><d><![CDATA[Old town]]></d>`
    + `<price>90</price></hotel><hotel id="3"/></feed>`
  expect outcome(feed) == ["6..104: bad_cdata at 55", `<feed><hotel id="3"/></feed>`]
}

test "the hotels after a hidden end of their city aren't put in that city" {
  (opening, ending, first, second) = each(
    ("<![CDATA[", "]]>", "21..124: bad_cdata at 92", "124..139: unsure_ancestor at 124"),
    ("<!--", "-->", "21..114: bad_comment at 38", "114..129: unsure_ancestor at 114"),
  )
  feed = `<feed><city n="Nice"><hotel id="1"><d>[Sea vi</city><city n="Lyon"><hotel id="2">`
    + `<d>[Old town]</d></hotel><hotel id="3"/></city><city n="Pau"><hotel id="4"/></city></feed>`
  expect outcome(feed.replace("[", opening).replace("]", ending))
    == [first, second, `<feed><city n="Pau"><hotel id="4"/></city></feed>`]
}

test "a hidden hotel's own city puts no other in doubt" {
  feed = `<feed><city n="Nice"><hotel id="1"><d><![CDATA[Sea vi<hotel id="2"><city>Nice</city>`
    + `<d><![CDATA[Old town]]></d></hotel><hotel id="3"/></city></feed>`
  expect outcome(feed)
    == ["21..119: bad_cdata at 87", `<feed><city n="Nice"><hotel id="3"/></city></feed>`]
}

test "a section may quote another, if it's split at the quoted ending" {
  hotel = `<hotel id="1"><raw><![CDATA[</city><hotel><![CDATA[x]]]]><![CDATA[></hotel>]]></raw>`
    + `<?pi a > </hotel> ?></hotel>`
  expect outcome(`<feed><city>` + hotel + `<hotel id="2"/></city></feed>`)
    == ["<feed><city>{hotel}</city></feed>", `<feed><city><hotel id="2"/></city></feed>`]
}

fn verdict(contents: Str) -> Text { outcome("<hotel>{contents}</hotel>").join(", ") }

test verdict {
  "<![CDATA[<![CDATA[<![CDATA[]]>"             => "0..45: bad_cdata at 16"
  "<![CDATA[<![CDATA[]]> <![CDATA[]]>"         => "0..49: bad_cdata at 16"
  "<![CDATA[<![CDATA[]]><!---->"               => "0..43: bad_cdata at 16"
  "<![CDATA[<![CDATA[]]><![CDATA[<![CDATA[]]>" => "0..57: bad_cdata at 37"
  "<![CDATA[<![CDATA[\u{1}]]>"                 => "0..37: bad_cdata at 16"
  "<![CDATA[\u{1}<![CDATA[]]>"                 => "0..37: invalid_character at 16"
  "&<![CDATA[<![CDATA[]]>"                     => "0..37: bad_reference at 7"
  "<!--<!-- -->"                               => "0..27: bad_comment at 7"
}
