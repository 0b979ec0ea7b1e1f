test "a forged checkpoint can't put a malformed detail in a document" {
  var open = Ancestors()
  open.enter("<f>", 0)
  open.enter("<c xmlns:p='urn:p'>", 3)

  xml = copy each("<", "<a>", "</a>", "<a/><b>", "<a>&</a>", "<p:a/>").bytes
  kept: List<Detail> = [Detail { start: 3, depth: 0, xml }]
  group = Group { name: ['a'], depth: 0, start: 3, size: 0, kept }
  restored =
    restore(SavedDetails { groups: [group], listing_at: 0, replaced: [] }, open, Options {})
  expect restored.fault(50, 1000)?.problem == :broken_ancestor
}
