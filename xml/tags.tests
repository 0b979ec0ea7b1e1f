// Describes a tag by its parts, as in "h|hotel id=[7] empty".
fn parts(text: Str) -> Text {
  var attributes = List<Attribute>()
  tag = read_start_tag(text, 0, edit attributes)
  var out = "{tag.name.prefix.utf8_lossy()}|{tag.name.local.utf8_lossy()}"
  for each in attributes {
    out.add(" {each.name.whole.utf8_lossy()}=[{each.value.utf8_lossy()}]")
  }

  if tag.is_empty { out.add(" empty") }
  out + text[tag.end..]
}

test parts {
  "<hotel>"                        => "|hotel"
  "<h:hotel/>rest"                 => "h|hotel emptyrest"
  "<a b = '>\"'\n\tx:c=\"&lt;\" >" => "|a b=[>\"] x:c=[&lt;]"
  "<a b='/>' />"                   => "|a b=[/>] empty"
}

test "a malformed tag is refused" {
  text = each(
    "<",
    "< a>",
    "<a",
    "<a ",
    "<a/ >",
    "<a b>",
    "<a b=c>",
    "<a b='c>",
    "<a b='<'>",
    "<a b='1'c='2'>",
    "<a:>",
    "<:a>",
    "<a:b:c>",
    "<a b:='1'>",
    "<a 1='1'>",
    "<a b=\"1'>",
  )
  expect parts(text) fails Fault { problem: :bad_tag, .. }
}
