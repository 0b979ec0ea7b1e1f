# Notes

README.md explains the words that are used here. Its Limits are the only exceptions to rules 2, 4, 5, 6
and 8, and to the other rules below.

## What must always hold
1. Every document that I'm given is well-formed XML on its own.
2. A delivered hotel has its own ancestors, apart from the wrappers that `Omit` leaves out, and exactly
   those of their details that the rules of `Carry` give it. It and its details mean what they meant in
   the feed, with the same bytes, namespaces, language, `xml:base` and `xml:space`. A feed that has given
   a hotel the wrong ancestors or details doesn't finish as whole.
3. A tag inside a comment or a CDATA section never starts or ends a hotel.
4. Resuming from a checkpoint neither repeats nor skips a hotel. The answers are the same however the
   bytes are cut up, and wherever I resume with the same `Omit`.
5. A broken hotel is reported, and doesn't cost me its neighbors.
6. No batch is over my limits, and neither memory nor a checkpoint grows with the feed.
7. Using the splitter as documented never crashes my program or harms its memory. Each call works from
   any goroutine, however often it's made, and each import gives what it would give alone, whatever ran
   before it or runs beside it.
8. No document holds a section that has run over, and no hotel that one puts in doubt is delivered.
9. Neither `Carry` nor `Omit` changes where a listing or a reject begins and ends, or where and why a
   feed stops. Nor does `Omit` change which hotels are delivered, or any reject.

## Other rules
Feeds:
- Only UTF-8 is read. A feed in another encoding, or one that declares entities or an attribute's
  default, is refused at its start.
- Documents are XML 1.0 with no DOCTYPE. So an external DTD's defaults, the trimming of attributes
  that a DTD gives a type, and XML 1.1's extra line endings don't carry over.

Listings:
- A hotel inside a hotel is part of the outer one. It's rejected if more than `MaxNesting` elements
  with the listings' name are open in it, counting itself, whatever their namespace.
- A reject quotes up to 200 bytes of its first tag, and cuts no character in half.
- Names follow the fifth edition of XML 1.0. Older parsers, Go's among them, refuse a few of those,
  such as names with emoji.

Damage in a listing:
- A broken listing ends at its own end tag, unless that's taken for an extra one in a later city, as
  README.md describes. If its end tag is lost, it ends at the next listing or at the end of an ancestor.
  If the tags after that place show that it went on, as an element that's cut short or never closed
  does, it ends at the next such place after them.
- The end tag counts as lost if it isn't within `MaxDocumentBytes` of that place, or if more than
  `MaxNesting` listings are open. So a sound hotel that goes past those limits is rejected, and the
  hotels inside it may come out as listings of their own.
- So may the hotels inside one that breaks off. If one of those is in a `<city>` of the hotel's own,
  that hotel's later city tags can be taken for the feed's.
- An end tag with the listings' name ends a hotel whatever its prefix. But with `Namespace`, an element
  of that name in another namespace, such as an envelope `<m:hotel>`, keeps its own end tag. That tag is
  the hotel's only if the envelope then ends again, before another begins.
- End tags that a broken listing leaves behind are reported as rejects, and the feed goes on. But
  if damage leaves a sound hotel that ends early, as in `<hotel n="1"/></rooms></hotel>`, that hotel is
  delivered, and the `</rooms>` is an unpaired tag outside the hotels.
- The last tag of `<hotel><city></hotel></city>` or `<hotel></hotels>` may be the hotel's or its
  parent's, and the later end tags decide. If none does within `MaxDocumentBytes` and before the next
  unpaired tag, the hotels that directly follow it are rejected up to that parent's end. If a district
  follows instead, the tag is taken for the parent's (see Limits).
- If a hotel breaks off inside a `<city>` of its own, and it's the last in its city or that's its
  second `<city>`, nothing tells whether the real city ended. The hotels up to the next `</city>` are
  then rejected, and not put in the wrong city. If that `<city>` is inside a `<country>` of the
  hotel's own, the same goes for the country. If no `</city>` comes, they're rejected up to the end of
  the country.
- All the tags in a section that has run over count, even those in a comment or section inside it.
  They pair by name, in that section alone. An end tag counts without its `>`. A start tag doesn't, and
  nor does one with an odd quote.
- After such a section, an unpaired end tag in the listing's parent is a reject, and the feed goes on.
  If it hid an extra start tag with an ancestor's name, that goes for all the ancestors.
- An instruction's name runs to the first ASCII character that no name can have, and may begin with
  its colon.

Damage elsewhere:
- A malformed attribute on an ancestor, as in `<city name="A & B">`, rejects the listings inside it.
- Between hotels, a start tag that runs into the next `<` ends at its first `>`, even one in quotes, as
  `<city name='L'Aquila'>` does. It then has a malformed attribute. With no `>` it's unreadable. A
  hotel's own start tag runs to that `<`.
- Text between listings isn't checked, since it's never emitted.
- Unreadable or unpaired tags outside the hotels stop the feed, since each later hotel's country and
  city would be a guess. After a broken hotel in the same parent, a stray `<` or end tag may be just a
  reject. A hotel whose opening `<hotel` is itself damaged shows only by its end tag, if it has one.
- A malformed tag that ends in `/>`, such as `<hotelid="1"/>`, opens nothing. So it's rejected, and the
  feed goes on, unless it has an end tag, which is then unpaired.
- The feed also stops at a tag that's over `MaxDocumentBytes`, at a comment that opens twice, and at
  text or an element outside the root. So it does at a tag inside the XML declaration or the DOCTYPE.

Details:
- A reject that's only a stray end tag, a stray `<` or a malformed tag such as `<br a=1/>` or
  `<hotelid="1"/>` isn't a listing. So details add up across it, and an element around it can still be
  a detail, which is then broken. A `<name a=1/>` is such a reject, and so is no detail.
- A detail is broken if more than `MaxNesting` elements of its name are open in it, as a listing is.
- A hotel that's too large with its details has its fault at its own start.
- A broken detail's reject has the same message as a malformed ancestor's. Its offset tells which it is.

Wrappers:
- Namespaces, languages and `xml:space` are compared exactly, once their references are read, so `fr`
  isn't `FR`. An empty one is the same as none, but `xml:space="default"` isn't.
- Even an empty `xml:base` keeps its wrapper.
- If several wrappers give a hotel the same namespace, language or `xml:space`, the innermost stays for it.
- A wrapper that's left out only because it repeats what's in force still counts as using its own
  prefixes, default namespace, language and `xml:space`. So an outer wrapper may stay for those.

Batches:
- A batch is released when the next listing doesn't fit, or at the end. A feed with no listings gives
  no batch.
- A listing that the download broke off in is neither emitted nor rejected, since resuming may
  complete it.
- After the Go handler returns an error, that splitter gives no more batches.

The importer:
- It takes `-carry ""` or `-omit ""` for no names. If a flag is given several times, its names add up.
