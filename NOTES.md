# Notes

## Open questions
SPEC.md is a brief, so these were decided here.

- **What does "wraps" mean?** A document is the hotel's own bytes inside copies of its ancestors'
  start tags, so a path that finds something in the feed finds it in the document. An ancestor's
  other children, such as a city's `<name>`, aren't carried.
- **Should damage outside the hotels stop the import?** It does where tags are unreadable or don't
  pair up, since each later hotel's country and city would be a guess.
- **Do suppliers send other encodings, or declare their own entities?** Such a feed is refused at
  its start. Only UTF-8 is read.

## What must always hold
1. Every document that I'm given is well-formed XML on its own.
2. A hotel means what it meant in the feed: the same bytes, namespaces, language and ancestors.
3. A tag inside a comment or a CDATA section never starts or ends a hotel.
4. Resuming from a checkpoint neither repeats nor skips a hotel, however the bytes are cut up.
5. A broken hotel is reported, and doesn't cost me its neighbors.
6. No batch is over my limits, and memory doesn't grow with the feed.
