fn Scope.enter_text(edit self, text: Str) {
  var attributes = List<Attribute>()
  tag = tags.read_start_tag(text, 0, edit attributes)
  @enter(tag, attributes)
}

fn enter(text: Str) {
  var scope = Scope()
  scope.enter_text(text)
}

test "a declaration lasts until its level is restored" {
  var scope = Scope()
  scope.enter_text(`<a xmlns="one" xmlns:p="a&amp;b">`)
  level = scope.level()
  scope.enter_text(`<p:b xmlns="" xmlns:p="two" xmlns:q="three">`)
  expect scope.uri("") == "".bytes and scope.uri("p") == "two".bytes

  scope.restore(level)
  expect scope.uri("") == "one".bytes and scope.uri("p") == "a&b".bytes
  expect scope.uri("q") is none
}

test "a prefix needs a declaration, which may come later in the tag" {
  expect enter(`<p:a p:b="1" xml:lang="fr" xmlns:p="one">`) succeeds
  expect enter(`<p:a>`) fails Fault { problem: :unbound_prefix, at: 1 }
  expect enter(`<a p:b="1">`) fails Fault { problem: :unbound_prefix, at: 3 }
  expect enter(`<xmlns:a>`) fails Fault { problem: :unbound_prefix, at: 1 }
}

test "reserved names can't be declared" {
  expect enter("<a xmlns:xml='{xml_uri}'>") succeeds
  declaration = each(
    "xmlns:p=''",
    "xmlns:xml='one'",
    "xmlns:xmlns='one'",
    "xmlns='{xml_uri}'",
    "xmlns:p='{xml_uri}'",
    "xmlns:p='{xmlns_uri}'",
    "xmlns='{xmlns_uri}'",
  )
  expect enter("<a {declaration}>") fails Fault { problem: :bad_declaration, at: 3 }
}

test "attributes are told apart by their namespaces, however many there are" {
  others = List.filled_by(each(0, 20), i => "n{i}=''").join(" ")
  start = "<a xmlns='one' xmlns:p='one' xmlns:q='&#111;ne' {others}"
  expect enter("{start} b='' p:b='' p=''>") succeeds

  twice = each("b='' b=''", "p:b='' b='' q:b=''", "xmlns='two'", "xmlns:p='two'")
  expect enter("{start} {twice}>") fails Fault { problem: :duplicate_attribute, at: 0 }
}
