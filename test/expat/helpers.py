"""Runs a feed through the library, for the scripts that compare it with expat."""

import stet_feedsplit as feedsplit


def split(feed, step=1 << 20, **options):
    """Pushes a feed `step` bytes at a time.

    Returns the documents' XML and the rejects, each by their starts, and whether the feed failed.
    """
    documents, rejects = {}, {}
    with feedsplit.Splitter(feedsplit.Options(**options)) as splitter:
        try:
            for at in range(0, len(feed) + step, step):
                splitter.push(feed[at:at + step]) if at < len(feed) else splitter.finish()
                while (batch := splitter.next_batch()) is not None:
                    for document in batch.documents:
                        assert document.start not in documents, feed
                        documents[document.start] = bytes(document.xml)
                    rejects |= {reject.start: reject for reject in batch.rejects}
        except feedsplit.Fault:
            return documents, rejects, True
    return documents, rejects, False


def documents_in(feed, **options):
    """Returns just the documents' XML, in order."""
    documents, _, _ = split(feed, **options)
    return list(documents.values())
