import ./fault { Fault }

test skip_name {
  "Ξενοδοχείο𠮷;", 0 => 24
  "hotel id", 0      => 5
  "h:hotel", 0       => 1
  "a-1.b_c>", 0      => 7
  "hôtel>", 0        => 6
  "ホテル>", 0       => 9
  "1st", 0           => 0
  "·a", 0            => 0
  "a·×", 0           => 3
  "", 0              => 0
}

test skip_text {
  "Sea view<b>", 0                      => 8
  "B&amp;B &#233; &#x1F3E8; ]] > ]<", 0 => 31
  "Hôtel 東京", 0                       => 13
}

test "text is refused at its first fault" {
  expect skip_text("B & B", 0) fails Fault { problem: :bad_reference, at: 2 }
  expect skip_text("a&nbsp;", 0) fails Fault { problem: :unknown_entity, at: 1 }
  expect skip_text("a]]]>", 0) fails Fault { problem: :stray_cdata_end, at: 2 }
}

test "a reference has to be whole, and to a character that XML allows" {
  text = each(
    "&",
    "&;",
    "&amp",
    "&#;",
    "&#x;",
    "&#X41;",
    "&#4a;",
    "&#65",
    "&#0;",
    "&#xD800;",
    "&#xFFFE;",
    "&#x110000;",
    "&#99999999999999999999999;",
  )
  expect skip_text(text, 0) fails Fault { problem: :bad_reference, at: 0 }
}

test "control characters and invalid UTF-8 are refused everywhere" {
  cases: List<List<u8>> = [
    [0],
    [0x1F],
    [0xE9, 'a'],
    [0xC0, 0x80],
    [0xED, 0xA0, 0x80],
    [0xEF, 0xBF, 0xBE],
    [0xF4, 0x90, 0x80, 0x80],
    [0xE6, 0x9D],
  ]
  for bad in cases {
    bytes = concat(["é", bad])
    expect skip_text(bytes, 0) fails Fault { problem: :invalid_character, at: 2 }
    expect skip_value(bytes, 0, '"') fails Fault { problem: :invalid_character, at: 2 }
    expect check_characters(bytes, 0) fails Fault { problem: :invalid_character, at: 2 }
  }
}

test skip_value {
  `it's > ]]>" b`, 0, '"' => 10
  `"a"' b`, 0, '\''       => 3
  `a<b"`, 0, '"'          => 1
}

expect decode_value("a&amp;&#x62;\r\n\tc&#9;é") == "a&b  c\té".bytes
expect decode_value("&lt;&gt;&quot;&apos;") == `<>"'`.bytes
