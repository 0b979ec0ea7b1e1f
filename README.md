# feedsplit

feedsplit cuts one enormous XML feed, such as a supplier's file of hotels, into small standalone
documents. It's a library for Go, written in Stet. You give it the bytes as they download, so the feed
never has to fit in memory. It sets broken hotels aside, and lets a broken download carry on where it was.

A *listing* is one of the elements that you want from the feed, which is a `<hotel>` unless you choose
another name. Each sound listing becomes a *document*, inside copies of its ancestors' tags. So it keeps
its namespaces, its language and the attributes of its country and city.

A *reject* is a stretch of the feed that couldn't become a document, such as a broken listing. It's never
repaired. You get its offsets, the beginning of its first tag and its first fault.

Documents and rejects come in *batches* of a limited size. Each batch has a *checkpoint*, which you save
so that you can resume after that batch. A feed is *whole* if it's read to its end without an error.
Damage outside the listings can *stop* it, and you then get the listings before that place, and an error.

## Import a feed
You need Stet, Go 1.24 and a C compiler. First build the library, in this folder.

```sh
stet release feedsplit.stet --lib c -o go/lib
export FEEDSPLIT="$PWD"
```

Then save this program as main.go in an empty folder. It prints each document and reject, and saves a
checkpoint after each batch. If it finds a checkpoint when it starts, it resumes from there.

```go
package main

import (
	"errors"
	"fmt"
	"io"
	"log"
	"os"

	"feedsplit"
)

func main() {
	log.SetFlags(0)
	if len(os.Args) != 2 {
		log.Fatal("usage: hotels FEED")
	}
	if err := importFeed(os.Args[1]); err != nil {
		log.Fatal(err)
	}
}

func importFeed(path string) error {
	feed, err := os.Open(path)
	if err != nil {
		return err
	}
	defer feed.Close()

	var splitter *feedsplit.Splitter
	checkpoint, err := os.ReadFile("checkpoint")
	if err == nil {
		splitter, err = feedsplit.Resume(feedsplit.DefaultOptions(), checkpoint, store)
	} else if errors.Is(err, os.ErrNotExist) {
		splitter, err = feedsplit.New(feedsplit.DefaultOptions(), store)
	}
	if err != nil {
		return err
	}
	defer splitter.Close()

	offset, err := splitter.Offset() // This is 0, unless it resumed.
	if err != nil {
		return err
	}
	if _, err := feed.Seek(offset, io.SeekStart); err != nil {
		return err
	}
	if _, err := io.Copy(splitter, feed); err != nil {
		return err
	}
	return splitter.Finish() // This is nil if the feed is whole.
}

// The splitter calls store with each batch, in order.
func store(batch feedsplit.Batch) error {
	for _, document := range batch.Documents {
		fmt.Printf("%s\n", document.XML)
	}
	for _, reject := range batch.Rejects {
		fmt.Printf("rejected %s: %v\n", reject.Tag, reject.Fault)
	}

	// Save a checkpoint only once its batch and all the earlier ones are stored.
	if err := os.WriteFile("checkpoint.new", batch.Checkpoint, 0o644); err != nil {
		return err
	}
	return os.Rename("checkpoint.new", "checkpoint")
}
```

In that folder, run it on the first 400 bytes of [the sample feed](examples/feed.xml), as if the download
had broken there, and then on all of it.

```sh
go mod init hotels
go mod edit -require feedsplit@v0.0.0 -replace "feedsplit=$FEEDSPLIT/go"
go build
head -c 400 "$FEEDSPLIT/examples/feed.xml" > part.xml
./hotels part.xml
./hotels "$FEEDSPLIT/examples/feed.xml"
```

The first run prints the first three lines below. The second resumes, and prints only the last two. To
start again, delete the file called checkpoint.

```text
<?xml version="1.0" encoding="UTF-8"?><feed xmlns="urn:hotels" xmlns:geo="urn:geo" xml:lang="en"><country code="FR" xml:lang="fr"><city name="Nice"><hotel id="1"><name>Hôtel du Parc</name><geo:lat>43.7</geo:lat></hotel></city></country></feed>
rejected <hotel id="3">: at byte 321, an & doesn't begin a valid reference
at byte 400, the feed stops before its end
<?xml version="1.0" encoding="UTF-8"?><feed xmlns="urn:hotels" xmlns:geo="urn:geo" xml:lang="en"><country code="IE"><city name="Cork"><hotel id="5"><about><![CDATA[We write </hotel> on our towels.]]></about></hotel></city></country></feed>
rejected <hotel id="4">: at byte 462, an element doesn't end
```

[The importer](go/cmd/importer/main.go) is a longer example, which also downloads from a URL. To try it,
run `go run ./cmd/importer ../examples/feed.xml ../tmp/hotels` in go/. A real importer also has to sync its
files before it saves a checkpoint, time out a stalled download, and notice a feed that was replaced. A
splitter that resumes compares its first 64 bytes with the checkpoint, which catches a wrong offset but
not every new edition, so compare ETags too. Offsets count uncompressed bytes.

Any goroutine may make any call, and imports may run side by side, each with its own splitter. On one core
it read 150 to 900 MB a second, depending on the feed and the machine, and a 5 GB feed took 30 MB of memory.

## What's proved, and what's only tested
Two options matter here. `Carry` copies an ancestor's *details*, such as a city's `<name>`, into each
document. `Omit` leaves out *wrappers*, which are ancestors such as `<hotels>`. A comment or a CDATA section
has *run over* if it has lost its ending, and runs on to a later one's.

**These things are proved** for any bytes, however they're cut up. The proofs cover calls that return, and
stop at the Stet source, so they don't reach the Go code.
- **Each document follows XML's grammar.** Its characters, names, references and tags are valid, and its
  end tags match. [That grammar](xml/grammar.stet) shares none of the checker's code, apart from the
  standard library's reading of UTF-8 and of digits.
- **No document holds a CDATA section or a comment that has run over,** as the rules below define that.
- **A document holds exactly your bytes.** It's an XML declaration, the start tags that are open at that
  place in the feed, one whole element from between its offsets, and the end tags. In a damaged feed, the
  splitter has to guess which tags are still open. That guess is only tested, and it can be wrong.
- **`Carry` adds only whole elements,** after those start tags. That they're the right details is only tested.
- **`Omit` leaves out only wrappers,** and never the root or one with a detail. Any other wrapper always
  goes, unless its tag contains `xml`, as `xmlns` and `xml:lang` do. The choice among those is proved, but
  not the reading of what each tag sets and uses. So it's only tested that a document keeps its base, and
  the namespaces, language and `xml:space` that it needs.
- **No tag inside a comment, a CDATA section or an instruction starts a listing or ends a document.** That
  none ends a reject is only tested. Between listings, an instruction whose name has a colon is proved to
  hide nothing past its first `>`.
- **No hotel is passed over.** Up to each checkpoint, and to the end of a whole feed,
  [every hotel's start tag](split/trail.stet) is in a document or a reject, and each of those is in exactly
  one batch. A hotel can still be lost with no report if its `<` or its name is damaged, or if an unclosed
  comment, CDATA section or instruction hides it. Reading a tag's name and namespace is only tested, and so
  is finding the end of a DOCTYPE or the XML declaration.
- **Resuming neither repeats nor skips.** A checkpoint is after its batch's listings, before the next one
  and outside any comment. It's accepted just if it's intact, and for the same listings and names to carry.
  Reading goes on from that byte, inside the same ancestors, and any that was broken or in doubt still is.
  That you then get the same documents and rejects as from an unbroken run is only tested, and so is
  comparing the names to carry.
- **No document or batch is over its limits,** and no batch is empty.
- **A hotel is checked against just the namespaces that its ancestors' tags declare.**
- **No input puts an index out of range in the code that reads XML,** which is in xml/. Elsewhere, indexes
  are checked at run time, and Go gets a failed check as an error.

**Two things are checked on every listing,** before any wrapper is left out. Its prefixes, its ancestors'
and its details' have to be declared, and no tag may have an attribute twice. That check is tested against
the XML parser expat, on 80,000 damaged feeds.

**The rest is only tested,** and the Limits below are its exceptions.
- **Every hotel of a sound feed becomes a document,** and nothing else does. No proof says so, since a
  splitter that rejected a sound hotel, or stopped there, would meet them all. The tests compare it with
  expat and with a plain model, which works out the answers without reading any XML.
- **A hotel has exactly the details that the rules give it,** with their bytes and namespaces, or is
  rejected as they say. This is compared with expat, and with a model wherever the feed is cut or resumed.
  On random damaged feeds, `Carry` moves no listing, and changes no report or failure.
- **`Omit` changes no offset, reject or failure,** on random damaged feeds, and its documents are compared
  with that model too. In 10,000 random feeds, expat finds the same namespaces, languages, bases and
  `xml:space` with it as without, however the prefixes are spelled. It also finds that the wrappers which
  stay are needed, apart from the one case in NOTES.md.
- **Resuming gives exactly the batches of an unbroken run,** from every checkpoint of random feeds, both
  sound and damaged. The tests also break a damaged feed's download at every byte.
- **A broken hotel doesn't cost its neighbors or change their ancestors,** apart from the cases in NOTES.md.
  One hotel is cut off or added to at every byte, in 15 shapes of feed, and has every stretch lost, repeated
  or overwritten in four. The neighbors of 22,000 broken hotels are compared with expat's reading of the
  sound feed. Other tests move or misspell an end tag, make a hotel too large, or break a second one.
- **Other damage is handled as the rules say.** Random feeds have lost and extra end tags, odd quotes,
  envelopes called `<m:hotel>`, sections that run over, and instructions whose names have a colon.
- **Time, memory and a checkpoint's size stay in bounds,** on a 5 GB feed and on hostile ones.
- **The Go package and the importer work, and imports don't affect one another.** Random sequences of calls
  are made from new goroutines, side by side, with the collector running and with bad pointers left on C's
  stack. They mustn't crash, and have to answer as they do alone. A test also runs the program above.

## Options
Start from `feedsplit.DefaultOptions()`, and change the fields that you need.

| Option | Default | Meaning |
|-|-|-|
| `Listing` | `hotel` | The listings' element name, without a prefix |
| `Namespace` | any | Their namespace |
| `MaxDocumentBytes` | 1 MiB | A listing whose document would be larger is rejected |
| `MaxBatchBytes` | 4 MiB | The most that a batch's documents add up to |
| `MaxBatchListings` | 1,000 | The most listings in a batch, counting rejected ones |
| `MaxNesting` | 8 | How many listings may be open inside one another |
| `Carry` | none | The names of the ancestors' children that go into each document |
| `Omit` | none | The names of the ancestors to leave out of each document |

Each limit has to be at least 1, and `MaxBatchBytes` at least `MaxDocumentBytes`. The error for a refused
option names it, and says what's allowed.

[NOTES.md](NOTES.md) has the finer rules, such as how damage is handled, and
[xml/fault.stet](xml/fault.stet) lists the problems that a fault can name.

## Carry a city's name or a country's currency
Set `options.Carry = []string{"name", "currency"}`, or give the importer `-carry name,currency`. The
first line below then gives the second, after its XML declaration.

```xml
<country><currency>EUR</currency><city> <name>Nice</name> <pop>9</pop><hotel id="1"/></city></country>
<country><currency>EUR</currency><city><name>Nice</name><hotel id="1"/></city></country>
```

A name is refused if it isn't an XML name, has a prefix or is the listings' own.
- A *detail* of an ancestor is a direct child with one of those names, in any namespace, with all that's
  inside it. An element that holds a listing is never one, and nor is anything in a listing or a reject.
- Each ancestor's start tag is followed by its details that ended before the hotel began, byte for byte
  and in the feed's order. They end with their ancestor.
- Details of one name add up, whatever their prefixes. But after each listing anywhere in the ancestor,
  delivered or rejected, the next one replaces all the earlier ones of its name, and they add up afresh.
- A `stray_end_tag` reject drops the innermost ancestor's details since its last listing, as they may be
  a broken hotel's. Any that they replaced count again.

Apart from the Limits below, a hotel is never delivered without a detail that it should carry. A listing
that's rejected without `Carry` keeps its report. Any other is rejected as `too_large` if its document
would be over `MaxDocumentBytes` with its details. Otherwise, if one of them would be rejected as a
listing in that place, the hotel is a `broken_ancestor`, at the first such fault. A detail of any size
is read past, and one that no hotel carries costs nothing. Tags that stop the feed do so inside a detail
too.

**A checkpoint holds the details,** so they aren't downloaded again. For another set of names it's
refused, with `ErrOtherCarry`. One from before `Carry` existed resumes with no names.

Without `Carry`, a checkpoint is about 100 bytes and the open ancestors' start tags, with 5 to 25 more
for each. `Carry` adds its names, about 50 bytes for each name in use in each open element, and the
details, with up to 16 more for each. That's usually a few hundred bytes. At worst, with *n* names, the
details come to (2*n* + 1) × `MaxDocumentBytes`: each name's own, those that they've just replaced, and
one that the download broke off in. For two names and the default limit that's 5 MiB, or 8 MiB with the
bytes for each, if they're all as small as `<name/>`.

## Leave out grouping elements such as `<hotels>`
Set `options.Omit = []string{"cities", "hotels"}`, or give the importer `-omit cities,hotels`. The first
line below then gives the second, after its XML declaration.

```xml
<country><cities><city name="Nice"><hotels count="1"><hotel id="1"/></hotels></city></cities></country>
<country><city name="Nice"><hotel id="1"/></city></country>
```

`Omit` refuses the same names as `Carry`, and a name may be in both.
- A *wrapper* is a hotel's ancestor with one of those names, whatever its prefix. Each is left out, with
  its attributes. Nothing is taken out of a hotel or a detail.
- The root stays. So does a wrapper that has an `xml:base`, or gives this hotel a detail.
- The same hotels are delivered, with the same offsets, rejects and failure. So a malformed wrapper still
  rejects its hotels, and wrappers count toward `MaxDocumentBytes`. `MaxBatchBytes` counts the documents
  as you get them.
- A checkpoint resumes with any `Omit`, and the later documents follow the new one.

**A wrapper also stays if the document needs its namespace, language or `xml:space`,** as in
`<feed><hotels xml:lang="fr"><hotel/></hotels></feed>`. That's when leaving it out would change one of
these for the hotel, a detail or an ancestor that stays:
- its language, its `xml:space` or its default namespace
- a prefix that it uses. Any word before a colon counts, since a value such as `type="g:Inn"` can use one.
  It counts however references or CDATA sections spell it, as in `g&#58;Inn`.

So it still goes if it only repeats what's in force, if the next element sets the same thing again, or
if nothing inside it uses its prefix. NOTES.md has one exception, for wrappers inside wrappers. The
hotels in a wrapper that declares any of these are read again to decide, which took three times as long
for hotels of 1 KB. For the smallest, it took ten times, or about thirty under many namespaces or a large
detail.

## Descriptions that are cut off, or pasted from Word
A comment, a CDATA section or an instruction that isn't closed hides everything up to the next ending, as
XML says. So a hotel that breaks off in a CDATA section or a comment runs on to the end of a later one.
- A CDATA section in a listing has *run over* if it holds `<![CDATA[`, unless another section follows
  it directly, as in `]]]]><![CDATA[>`. So has a comment in a listing that holds `<!--`.
- That listing is rejected, with the hotels that it hides. Unless it has an earlier fault, that's
  `bad_cdata` at the inner `<![CDATA[`, or `bad_comment`.
- If the section hides an ancestor's end tag, and no start tag in it pairs with that, the listings up to
  that ancestor's next end tag are rejected as `unsure_ancestor`. Of several, the outermost counts. The
  feed goes on.

Inside the root, an instruction whose name has a colon, such as Word's `<?xml:namespace … />`, ends at
its first `>`. In a listing, it rejects that listing as `bad_instruction`. Between listings it's passed
over.

## Limits
The bytes can't always show what a broken feed meant. Below, *silent* means that the feed finishes as
whole, and nothing reports the hotels that are lost or have the wrong ancestors or details. Where no
other remedy is given, the supplier has to mend the feed. Two habits catch most of these:
- If a feed stops, distrust the hotels from the country that it stopped in.
- If it has a reject for a broken tag, check the ancestors of the hotels after that one. And compare the
  number of hotels with the supplier's own.

**A wrong or missing detail is silent,** so check those of the hotels after a reject.
- One that comes after a hotel isn't in that hotel's document, so a city that gives its name last has
  none to carry. Where a flat feed gives a new `<name>` and no new `<currency>`, the old currency stays.
- A `<name>` that a broken hotel leaves behind is taken for its parent's, unless a stray end tag follows
  before the next listing. And a stray end tag drops the parent's real details since its last listing.
- A hotel that has lost its end tag may take the next details into its reject. The later hotels then
  carry the earlier ones.
- A section that runs over in a detail costs just the hotels that would carry that detail. As without
  `Carry`, the hotels and the ancestors' tags that it hides go unnoticed. If it hides the end of a
  country, later cities' hotels get the earlier country, with its details.
- Details that add up to more than `MaxDocumentBytes` aren't kept. So their hotels are still `too_large`
  if you resume from a later place with a higher limit.

**A section that runs over can cost more than its own hotel.**
- Between the hotels, a CDATA section that runs over is silent, with no reject at all. The hotels that it
  hides are lost, and if it hides a city's end, the next city's hotels are in that one. Count the hotels.
- Even a well-formed hotel is rejected, if a section just quotes `<![CDATA[` and none follows directly.
- Two hotels still come out as one, with no report, if another section directly follows the one that
  the first ran into. So they may if it ran into a stray ending, or broke off in an ordinary instruction.
  A city's end that's hidden there goes unnoticed.
- If no ending comes at all, as after `<?import namespace="o" />`, the rest of the feed is lost, and it's
  `truncated` on every run. Stop retrying a download that has its full length.
- A hidden start tag is lost. If a `<district>` began in the section, and isn't inside an ancestor in
  doubt, its hotels come out without it, and its end tag is a reject. If it has an ancestor's name, that
  end tag ends the ancestor early, and the rest of that one's hotels come out without it.
- If a city ended in the section and no other began there, the doubt lasts to the end of the country.
  If the two have one name, as nested groups do, it spreads to the outer one. If 64 or more ancestors
  ended like that, it may last to the end of the feed, which is then `truncated`.

**An instruction with a colon that has lost its `>`** ends at the next tag's, and so hides that tag.

**A hotel may stand beside a district of hotels.** If it loses its end tag just before one, the
district looks like its own. If an end tag within `MaxDocumentBytes` shows that the district closed,
its hotels are part of the reject. So are those of the next districts, up to a hotel outside them or
the end of their parent. If none does, or a second broken hotel hides it, they come out without the
district, and the `</district>` is a reject later. If the district has an ancestor's name, that tag ends
the ancestor instead, whose other hotels come out without it, and the feed then stops. It also stops if
`<hotel><city></hotel></city>` comes before such a district, whose hotels first come out in no city. A
`MaxDocumentBytes` that's larger than the district helps, unless there's a second broken hotel. Hotels
in no city can silently get the wrong ancestors in the same way, after one that broke off in its own
`<city>`.

**A hotel may hold hotels.** So a lost `</hotel>` can pair with an extra one, if that's within
`MaxDocumentBytes` of where the hotel would otherwise end. The hotels between become part of the first,
with no report if that's well formed.
- The two tags don't pair if the first one's city or country has ended, and another has begun that has
  attributes or holds a hotel by then. One that holds a hotel and is still open may have any name, unless
  the first city's end tag then comes again.
- So they do pair if the extra one is in no city, or before the first hotel of the next, and no other city
  has yet had attributes or a hotel. They also pair past a city with attributes that has ended and held no
  hotel, if nothing else is open, so `<hotel></city><city id="1">Nice</city></hotel>` is one reject. The
  later hotels can then silently get the first one's city and country, so look at any reject that holds a
  `</city>`.
- If a hotel that holds others is too large, has a damaged end tag or has a stray `</city>` or `<city>`, the
  rest of it can be taken for the feed's. That can stop the feed, or silently give later hotels the wrong
  ancestors.

If a supplier's hotels never hold hotels, set `MaxNesting` to 1. A hotel that has lost its end tag is
then rejected as soon as the next `<hotel>` opens, and can't swallow it. An empty `<hotel/>` doesn't
count. Nothing further is looked at, so the hotels of a district just after it come out without the
district.

**A broken hotel can hide a lost tag of its city.** A lost `</city>` shows only when its country ends,
and the feed then stops. The hotels until then are inside both cities, although after a hotel that has lost
its end tag they may be rejected instead.
- The loss can be silent if a broken hotel in that city may have taken the tag. That's one that has lost
  its own end tag or `/>`, or that holds a tag with any ancestor's name, even a whole `<city>Nice</city>` of
  its own. In a checkpoint from an older version, it can be any broken hotel. Refuse a document that has
  one city inside another.
- A lost `<city>` after a broken hotel in no city shows only as a `stray_end_tag`, so refuse a document that
  has no city too.

**An ancestor called `<hotels>`** is easily confused with a hotel's own tags. None of these is silent.
- `</hotels>` written for `</hotel>` rejects the rest of that `<hotels>` as `unsure_ancestor`, if another
  hotel there is broken.
- A stray `</hotels>` inside a hotel can stop the feed, although the hotel has its own end tag.
- If it's the root, one broken hotel near the end can make a whole feed `truncated` on every run, and
  cost the hotels after it. Stop retrying a download that has its full length.

**A download that breaks soon after a stray end tag of the root** can't be resumed. Right after that tag,
it silently finishes as whole, and a few tags later it stops with `outside_root`. Compare the download's
length with the server's, and if it's short in either case, start again with no checkpoint.

**An older version of the library may refuse a newer one's checkpoint,** such as one taken after
`<hotel><br></hotel>`. A version from before `Carry` existed can't read today's at all. This isn't silent,
since `Resume` returns `ErrDamagedCheckpoint`. Finish your imports before you go back to an older version,
or start them again with no checkpoint. Today's version reads the older ones' checkpoints.

**A hotel's own tags can be damaged so that it's misread.**
- One whose opening is damaged, as in `hotel id="4"/>` or `<hotl id="5"/>`, is silently lost if it's empty.
  Count the hotels.
- `<hotel/>` written for `</hotel>` is silently delivered as an empty hotel, after the real one is
  rejected. Refuse a hotel that has no id.
- `</hotel<br>>` makes `<br>` an ancestor of the city's later hotels. The feed stops at `</city>`, but it
  can be silent if one of those is broken too. Refuse a document whose path you don't know.

**Damage between the hotels can stop the feed.**
- A slip in a city's own description, such as `Kids < 12` or a `<br>`, stops the feed.
- `<city url=http://nice.fr/>` reads as an empty tag, and is rejected. Its hotels come out in no city, and
  the feed stops at `</city>`, unless one of them is broken. Refuse a document that has no city.
- A tag with an odd quote stops the feed as `too_large` if the next `<` isn't within `MaxDocumentBytes`.
  Resume with a higher limit.

**`Namespace` has limits of its own.** An *envelope* here is an ancestor with the hotels' name, in another
namespace.
- A hotel whose `xmlns` is misspelled is silently lost. Count the hotels, or leave `Namespace` unset and
  check each document's.
- A hotel of another namespace is between the hotels, so a `<br>` in it stops the feed. Leaving `Namespace`
  unset avoids that too.
- If an envelope is spelled exactly like its hotel, a lost `</hotel>` puts the later hotels inside that
  envelope. The feed stops when the envelope's parent ends, but it's silent if the hotel broke off inside
  a child. Refuse a document that has two envelopes.
- An envelope such as `<m:hotel>` is itself rejected, with its hotels, if its tag is malformed or an
  ancestor is broken or in doubt. A hotel beside one is like a hotel beside a district.

**A supplier's error page,** such as `<error>Quota exceeded</error>`, is silently a whole feed with no
hotels. Treat an empty import as a failure.

**With `Omit`, the path to a hotel can depend on its text,** with no report. In `<hotels xmlns:geo="u">`, a
hotel with the link `geo:43.7,7.2` keeps the wrapper, and its neighbor doesn't. Have workers accept both.

**A high `MaxNesting` can take minutes,** with no warning. 3.7 MB of hotels that all end in `</Hotel>` took
0.3 s with 8, 20 s with 1,000, and 7½ minutes with a million. Keep it as low as the feed allows.
