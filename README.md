# feedsplit

A library for Go, written in Stet, that cuts one enormous XML feed into small standalone documents.
You push the bytes as they download. It returns each hotel inside copies of its ancestors' tags, so
the hotel keeps its namespaces, its language and the attributes of its country and city:

```xml
<?xml version="1.0" encoding="UTF-8"?><feed xmlns="urn:hotels" xmlns:geo="urn:geo" xml:lang="en"><country code="FR" xml:lang="fr"><city name="Nice"><hotel id="1"><name>Hôtel du Parc</name><geo:lat>43.7</geo:lat></hotel></city></country></feed>
```

The documents come in batches of a limited size. Each batch also lists the broken hotels that were
set aside, and has a checkpoint from which a broken download can resume.

## Build it and try it
This needs Go 1.24 and a C compiler.

```sh
stet release feedsplit.stet --lib c -o go/lib
cd go
go run ./cmd/importer ../examples/feed.xml ../tmp/hotels
```

It writes two hotels to tmp/hotels, and reports two broken ones. [The importer](go/cmd/importer/main.go)
also takes a URL. If the download breaks, run it again, and it carries on from its last checkpoint.

## Call it from Go
Run `go mod edit -require feedsplit@v0.0.0 -replace feedsplit=PATH/go` in your module, where PATH is
this folder.

```go
func importFeed(download io.Reader, store func(feedsplit.Batch) error) error {
	splitter, err := feedsplit.New(feedsplit.DefaultOptions(), store)
	if err != nil {
		return err
	}
	defer splitter.Close()

	if _, err := io.Copy(splitter, download); err != nil {
		return err
	}
	return splitter.Finish() // This is nil only if the feed was whole.
}
```

`store` gets each batch in order, with its `Documents`, `Rejects` and `Checkpoint`. Save a checkpoint
only once its batch and all the earlier ones are stored. To carry on from one, call
`feedsplit.Resume(options, checkpoint, store)`, and write the feed from `splitter.Offset()` on.
Offsets count uncompressed bytes. The splitter compares the first 64 bytes with the checkpoint, which
catches a wrong offset but not every new edition of a feed, so compare ETags too.

Any goroutine may make any of these calls, and imports may run side by side, each with its own
splitter.

| Option | Default | Meaning |
|-|-|-|
| `Listing` | `hotel` | The listings' element name, without a prefix |
| `Namespace` | any | Their namespace |
| `MaxDocumentBytes` | 1 MiB | A listing whose document would be larger is rejected |
| `MaxBatchBytes` | 4 MiB | The most that a batch's documents add up to |
| `MaxBatchListings` | 1,000 | The most listings in a batch, counting rejected ones |
| `MaxNesting` | 8 | How many listings may be open inside one another |

[NOTES.md](NOTES.md) says how damage is handled, and [xml/fault.stet](xml/fault.stet) lists the
problems. On one core it read 250 to 900 MB a second, and a 5 GB feed took 30 MB of memory.

## How sure it is
**Proved,** for calls that return:
- No document or batch is over its limits, and no batch is empty.
- A document is exactly an XML declaration, the open elements' start tags, the listing's bytes and
  the end tags that match. That those are the right elements and bytes is only tested.
- Listings are read in order, and never overlap. A batch's checkpoint is after each of its listings
  and before the next one, and a splitter that resumes from it returns nothing from before that
  place. That nothing is skipped is only tested.
- The scanner that looks for listings, and for the ends of broken ones, sees no tag from the opening
  of a comment or CDATA section to its first ending. The checker, which finds the end of a sound
  listing, is only tested on this.
- No input puts an index out of range in the code that reads XML (xml/). Elsewhere, indexes are
  checked at run time, and Go gets a failed check as an error.

**Checked on every listing:** it and its ancestors' tags are well formed, namespaces included, or it
isn't emitted. The checker itself is tested against expat, on 30,000 randomly damaged feeds.

**Only tested:**
- Every hotel is found, with its own namespaces and ancestors, however the bytes are cut up. This is
  compared with a plain model and with expat.
- Resuming gives exactly the remaining listings, from every checkpoint of generated feeds, and after
  a break at every byte of a sample.
- A broken hotel doesn't cost its neighbors, apart from the cases in NOTES.md.
- Time and memory, on a 5 GB feed and on hostile ones, and the Go package and the importer.
- The Go calls don't crash the program, and imports don't affect one another. Drawn sequences of calls
  are made from new goroutines, side by side, with the collector running and with bad pointers left on
  C's stack, and have to answer as they do alone.
