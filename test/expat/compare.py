"""Damages a feed at random, and compares the splitter with expat, which is someone else's parser.

Every document has to be one that expat accepts. If expat accepts the whole feed, the documents have
to be exactly its hotels, with the same names, namespaces, attributes, text and ancestors.
"""

import random
import sys
from xml.parsers import expat

import stet_feedsplit as feedsplit

FEED = """<?xml version="1.0"?><!DOCTYPE feed [<!ELEMENT feed ANY>]>
<feed xmlns="urn:h" xmlns:g='urn:g' xml:lang="en"><country code="F&#82;" g:a="1">
<city name="A &amp; B"><!-- <hotel> --><hotel id="1" g:id='2'><name>Hôtel &lt;3</name>
<g:at x="1"/><![CDATA[</hotel>]]><?p </hotel>?><city>Nice</city></hotel><note>a</note>
<h:hotel xmlns:h="urn:h" xmlns=""><near><hotel/></near><!-- c --></h:hotel></city>
<g:city xmlns:g="urn:other" xml:lang="ja"><hotel><g:名>東京</g:名></hotel ></g:city>
</country><hotel/></feed>""".encode()

SCRAPS = [scrap.encode() for scrap in [
    *"<>/&;#'\"=:-?![] \t\r\nxé1\0\x7f\x85\ufffe", "<hotel>", "</hotel>", "<hotel/>", "<city>",
    "</city>", "<a>", "</a>", "<!--", "-->", "--", "<![CDATA[", "]]>", "<?p ", "<?xml ", "?>",
    "&amp;", "&#x41;", "&#1;", "g:", "q:", "xml:", "xmlns:", " id='3'", " g:id='3'", " xmlns=''",
    " xmlns:q='urn:g'", " q:id='4'", " xmlns:g=''", " xmlns='urn:g'", " xmlns:xml='urn:g'",
]] + [b"\xff", b"\xc3", b"\xed\xa0\x80"]


def hotels_in(xml):
    """Returns each outermost hotel's ancestors and events, or None if expat refuses the XML."""
    hotels, open_elements, hotel_depth = [], [], None

    def record(*event):
        if hotel_depth is not None:
            hotels[-1].append(event)

    def start(name, attributes):
        nonlocal hotel_depth
        if hotel_depth is None and name.split("|")[-1] == "hotel":
            hotel_depth = len(open_elements)
            hotels.append([list(open_elements)])
        open_elements.append((name, attributes))
        record("start", name, attributes)

    def end(name):
        nonlocal hotel_depth
        record("end", name)
        open_elements.pop()
        if hotel_depth == len(open_elements):
            hotel_depth = None

    parser = expat.ParserCreate(namespace_separator="|")
    parser.buffer_text = True
    parser.StartElementHandler, parser.EndElementHandler = start, end
    parser.CharacterDataHandler = parser.CommentHandler = record
    parser.ProcessingInstructionHandler = record
    try:
        parser.Parse(xml, True)
    except expat.ExpatError:
        return None
    return hotels


def split(feed, step):
    """Returns the documents, and whether anything was rejected or the feed failed."""
    documents, has_fault = [], False
    with feedsplit.Splitter(feedsplit.default_options()) as splitter:
        try:
            for at in range(0, len(feed) + step, step):
                splitter.push(feed[at:at + step]) if at < len(feed) else splitter.finish()
                while (batch := splitter.next_batch()) is not None:
                    documents += [bytes(document.xml) for document in batch.documents]
                    has_fault = has_fault or bool(batch.rejects)
        except feedsplit.Fault:
            has_fault = True
    return documents, has_fault


def damaged(rng):
    feed = FEED
    for _ in range(rng.randint(1, 3)):
        at = rng.randrange(len(feed))
        scrap = rng.choice(SCRAPS) if rng.random() < 0.8 else b""
        feed = feed[:at] + scrap + feed[at + rng.choice([0, 0, 0, 1, 5]):]
    return feed


def main(rounds):
    rng, sound = random.Random(1), 0
    for _ in range(rounds):
        feed = damaged(rng)
        documents, has_fault = split(feed, rng.choice([50, 4096]))
        found = [hotels_in(document) for document in documents]
        assert None not in found, feed
        if (expected := hotels_in(feed)) is not None:
            sound += 1
            assert not has_fault and found == [[hotel] for hotel in expected], feed
    assert sound > rounds // 50
    print(f"{rounds} feeds agree with expat, of which {sound} were well formed")


main(int(sys.argv[1]))
