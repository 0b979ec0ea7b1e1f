import feedsplit { Options }
import ./helpers { first_checkpoint, outcome, resume, root_of, split }

fn omitting(carry: List<Text> = []) -> Options { Options { omit: ["cities", "hotels"], carry } }

test "wrappers are left out with their attributes, and nothing is taken out of a hotel" {
  feed = `<feed><country code="FR"><cities><city name="Nice"><hotels count="2"><hotel id="1"/>`
    + `<hotel id="2"><hotels>3</hotels></hotel></hotels></city></cities></country></feed>`
  (start, end) = (`<feed><country code="FR"><city name="Nice">`, "</city></country></feed>")
  expect outcome(feed, omitting())
    == [start + `<hotel id="1"/>` + end, start + `<hotel id="2"><hotels>3</hotels></hotel>` + end]
}

test "the root stays, and a wrapper's prefix doesn't matter" {
  feed = `<hotels xmlns:g="urn:g"><g:cities><hotels page="1"><hotel id="1"/></hotels></g:cities>`
    + `<hotel id="2"/></hotels>`
  expect outcome(feed, omitting()) == [
    `<hotels xmlns:g="urn:g"><hotel id="1"/></hotels>`,
    `<hotels xmlns:g="urn:g"><hotel id="2"/></hotels>`,
  ]
}

test "a hotel may be the root" { expect outcome("<hotel/>", omitting()) == ["<hotel/>"] }

test "a wrapper stays for the hotels that it gives a detail" {
  feed = `<feed><city><name>Nice</name><hotels><hotel id="1"/><name>Budget</name><hotel id="2"/>`
    + "</hotels></city></feed>"
  expect outcome(feed, omitting(carry: ["name"])) == [
    `<feed><city><name>Nice</name><hotel id="1"/></city></feed>`,
    `<feed><city><name>Nice</name><hotels><name>Budget</name><hotel id="2"/></hotels></city></feed>`,
  ]
}

test "a name may be both carried and omitted" {
  feed = `<feed><hotels>12</hotels><hotels><hotel id="1"/></hotels></feed>`
  expect outcome(feed, omitting(carry: ["hotels"]))
    == [`<feed><hotels>12</hotels><hotel id="1"/></feed>`]
}

test "nothing is taken out of a detail" {
  city = "<city><name><hotels>3</hotels></name><hotel/></city>"
  expect outcome("<f><cities>{city}</cities></f>", omitting(carry: ["name"])) == ["<f>{city}</f>"]
}

test "a malformed wrapper rejects its hotels" {
  feed =
    `<feed><hotels note="A & B"><hotel id="1"/></hotels><hotels><hotel id="2"/></hotels></feed>`
  expect outcome(feed, omitting())
    == ["27..42: broken_ancestor at 22", `<feed><hotel id="2"/></feed>`]
}

test "wrappers count toward a document's limit, but not a batch's" {
  feed = `<feed><hotels><hotel id="1"/><hotel id="2"/><hotel id="33"/></hotels></feed>`
  options = Options { ..omitting(), max_document_bytes: 83, max_batch_bytes: 132 }
  expect outcome(feed, options)
    == [`<feed><hotel id="1"/></feed>`, `<feed><hotel id="2"/></feed>`, "44..60: too_large at 44"]

  expect split(feed, options).documents().map(each => each.xml.size) == [66, 66]
  expect split(feed, options).batches.size == 1
  expect split(feed, Options { ..options, max_batch_bytes: 131 }).batches.size == 2
}

// Resumes after the first of two hotels, and returns the later documents without their declaration.
fn after_change(before: Options, after: Options) -> List<Text> {
  feed = `<feed><hotels><hotel id="1"/><hotel id="2"/></hotels></feed>`
  rest = resume(first_checkpoint(feed, before), feed, after)
  expect rest.failure is none and rest.rejects().is_empty()
  rest.documents().map(each => root_of(each))
}

test "a checkpoint resumes with any names, and the later documents follow those" {
  (hotels, no_names) = (Options { omit: ["hotels"] }, Options {})
  expect after_change(omitting(), no_names) == [`<feed><hotels><hotel id="2"/></hotels></feed>`]
  expect after_change(no_names, hotels) == [`<feed><hotel id="2"/></feed>`]
}

test "a wrapper stays if something in the document gets its namespace or language from it" {
  feed = each(
    `<f><hotels xmlns:g="a"><hotel><g:lat/></hotel></hotels></f>`,
    `<f xmlns:g="a"><hotels xmlns:g="b"><hotel g:id="1"/></hotels></f>`,
    `<f><hotels xmlns:é-1="a"><é-1:hotel/></hotels></f>`,
    `<f><hotels xmlns:g="a"><hotel type="g:Inn"/></hotels></f>`,
    `<f><hotels xmlns="a"><hotel/></hotels></f>`,
    `<f xmlns="a"><hotels xmlns=""><hotel/></hotels></f>`,
    `<f><hotels xml:lang="fr"><hotel/></hotels></f>`,
    `<f xml:lang="fr"><hotels xml:lang=""><hotel/></hotels></f>`,
    `<f><cities xmlns:g="a"><g:city><hotel/></g:city></cities></f>`,
    `<f><cities xmlns:g="a"><city><g:name/><hotel/></city></cities></f>`,
    `<f><cities xml:lang="fr"><city><name/><hotel xml:lang="de"/></city></cities></f>`,
    `<f><cities xmlns:g="a"><g:hotels xml:lang="fr"><hotel/></g:hotels></cities></f>`,
  )

  expect outcome(feed, omitting(carry: ["name"])) == [feed]
}

test "or its base, its xml:space, or a prefix that a reference spells" {
  feed = each(
    `<feed xml:base="img/"><hotels xml:base="nice/"><hotel><img src="1.jpg"/></hotel></hotels></feed>`,
    `<feed xml:base="img/"><hotels xml:base="img/"><hotel><img src="1.jpg"/></hotel></hotels></feed>`,
    `<feed><hotels xml:space="preserve"><hotel/></hotels></feed>`,
    `<f xmlns:g="urn:old"><hotels xmlns:g="urn:new"><hotel type="g&#58;Inn"/></hotels></f>`,
    `<f xmlns:g="urn:old"><hotels xmlns:g="urn:new"><hotel type="&#103;:Inn"/></hotels></f>`,
  )

  expect outcome(feed, omitting()) == [feed]
}

test "it goes if what it declares is unused, declared again inside it, or already in force" {
  (root, attributes, hotel) = each(
    ("<f>", `xmlns:g="a" g:count="1"`, "<hotel><big:lat xmlns:big='b'/></hotel>"),
    ("<f>", `xmlns:g="a"`, `<g:hotel xmlns:g="b"/>`),
    ("<f>", `xmlns="a" xml:lang="fr"`, `<city xmlns="b" xml:lang="de"><hotel/></city>`),
    ("<f>", `xmlns:g="a"`, `<hotel><g:lat xmlns:g="b">g:1</g:lat></hotel>`),
    ("<f>", `xmlns="" xml:lang=""`, "<hotel/>"),
    (`<f xmlns="a" xml:lang="fr">`, `xmlns='&#97;' xml:lang="fr" xmlns:g="b"`, "<hotel/>"),
    (`<f xmlns:g="a">`, `xmlns:g="a"`, "<g:hotel/>"),
    ("<f>", `xml:id="a" base="a/" space="preserve" lang="fr"`, "<hotel/>"),
    ("<f>", `xmlns:g="urn:g"`, `<hotel n="Caf&#233;"/>`),
    (`<f xml:space="preserve">`, `xml:space="preserve"`, "<hotel/>"),
  )

  expect outcome("{root}<hotels {attributes}>{hotel}</hotels></f>", omitting())
    == ["{root}{hotel}</f>"]
}

test "it stays only for the hotels that need it, and the other wrappers still go" {
  feed =
    `<f><cities><g:hotels xmlns:g="a"><hotels><g:hotel/><hotel/></hotels></g:hotels></cities></f>`
  expect outcome(feed, omitting())
    == [`<f><g:hotels xmlns:g="a"><g:hotel/></g:hotels></f>`, "<f><hotel/></f>"]
}

test "of two wrappers with a language, the inner one stays, unless it brings back the root's" {
  inner = `<hotels xml:lang="fr"><hotel/></hotels>`
  both = "<cities xml:lang='{each("fr", "de")}'>{inner}</cities>"
  expect outcome("<f>{both}</f>", omitting()) == ["<f>{inner}</f>"]
  expect outcome("<f xml:lang='fr'>{both}</f>", omitting()) == ["<f xml:lang='fr'><hotel/></f>"]
}
