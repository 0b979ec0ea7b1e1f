fn inside(open_tags: [Str]) -> Ancestors {
  require open_tags.all(tag => lexer.can_open_element(tag))

  var ancestors = Ancestors()
  for tag in open_tags { ancestors.enter(tag, 100) }
  ancestors
}

test "a listing is wrapped in the elements that are open" {
  var ancestors = inside(["<f:feed xmlns:f='one' xml:lang='fr'>", "<city id='1'>"])
  ancestors.leave()
  ancestors.enter("<city\nid='2' >", 0)

  document = ancestors.wrap("<hotel/>", [], Options {})
  expect document.utf8_lossy()
    == declaration + "<f:feed xmlns:f='one' xml:lang='fr'><city\nid='2' ><hotel/></city></f:feed>"
  expect document.size == ancestors.wrapping_size + 8
}

test "a listing can use a prefix only while its ancestor is open" {
  var ancestors = inside(["<feed>", "<city xmlns:p='one'>"])
  expect ancestors.check("<p:hotel/>", Options {}) == 10
  ancestors.leave()
  expect ancestors.check("<p:hotel/>", Options {}) fails Fault { problem: :unbound_prefix, at: 1 }
}

test "a malformed tag spoils what's inside it, until it's closed" {
  var ancestors = inside(["<feed>", "<country name='A & B'>", "<city>"])
  expect ancestors.fault() == Fault { problem: :broken_ancestor, at: 117 }
  ancestors.leave()
  ancestors.leave()
  expect ancestors.fault() is none
}

fn matches(tag: Str, namespace: Text?) -> Bool {
  var ancestors = inside(["<feed xmlns='one' xmlns:p='two'>"])
  ancestors.is_listing(tag, Options { namespace })
}

test matches {
  "<p:hotel>", none                      => true
  "<hotels>", none                       => false
  "<hotel>", "one"                       => true
  "<p:hotel>", "one"                     => false
  "<p:hotel xmlns:p='&#111;ne'/>", "one" => true
  "<hotel xmlns=''>", "one"              => false
  "<hotel xmlns=''>", ""                 => true
  "<hotel>", ""                          => false
  "<unbound:hotel>", "one"               => true
}

test "a forged checkpoint can't put a malformed tag in a document" {
  tag = each("", "<a", "<a/>", "</a>", "<a><b>", "<a>&", "x<a>", "<a b>", "<p:a>")
  restored = restore([SavedAncestor { tag: copy tag.bytes, fault: none, aftermath: :clean }])
  expect restored is none or restored?.fault() is not none
}

test "under a malformed tag, any namespace may be the listings'" {
  var ancestors = inside(["<feed xmlns='other'>", "<city name='A & B' xmlns='one'>"])
  expect ancestors.is_listing("<hotel>", Options { namespace: "one" })
}
