"""Damages a feed at random, and compares the splitter with expat, which is someone else's parser.

Every document has to be one that expat accepts. If expat accepts the whole feed, the documents have
to be exactly its hotels, with the same names, namespaces, attributes, text and ancestors, apart from
those in which a CDATA section has run over. If it doesn't, the hotels that the damage shouldn't reach
have to be as expat reads them in the sound feed.
"""

import itertools
import random
import re
import sys
from xml.parsers import expat

import stet_feedsplit as feedsplit
from helpers import split

FEED = """<?xml version="1.0"?><!DOCTYPE feed [<!ELEMENT feed ANY>]>
<feed xmlns="urn:h" xmlns:g='urn:g' xml:lang="en"><country code="F&#82;" g:a="1">
<city name="A &amp; B"><!-- <hotel> --><hotel id="1" g:id='2'><name>Hôtel &lt;3</name>
<g:at x="1"/><![CDATA[</hotel>]]><?p </hotel>?><city>Nice</city></hotel><note>a</note>
<h:hotel xmlns:h="urn:h" xmlns=""><near><hotel/></near><!-- c --></h:hotel></city>
<g:city xmlns:g="urn:other" xml:lang="ja"><hotel><g:名>東京</g:名></hotel ></g:city>
</country><hotel/></feed>""".encode()

# Each hotel's offsets. Group 2 is what's between its name and its end tag.
HOTELS = list(re.finditer(rb"(?<!<!-- )<((?:h:)?hotel)[ >](.*?)(?<=>)</\1 ?>|<hotel/>", FEED, re.S))

SECTION = re.compile(
    rb"<!--.*?(-->|\Z)|<!\[CDATA\[.*?(]]>|\Z)"
    rb"|<\?(?=[A-Za-z_:\x80-\xff])(?:[\w.\x80-\xff-]*:.*?(>|\Z)|.*?(\?>|\Z))", re.S)
HOTEL_TAG = re.compile(
    rb"""</?(?:[^<>:\s]+:)?hotel(?![\w.-])(?:"[^<"]*"?|'[^<']*'?|[^<>"'])*>?""")

SCRAPS = [scrap.encode() for scrap in [
    *"<>/&;#'\"=:-?![] \t\r\nxé1\0\x7f\x85\ufffe", "<hotel>", "</hotel>", "<hotel/>", "<city>",
    "</city>", "<a>", "</a>", "<!--", "-->", "--", "<![CDATA[", "]]>", "<?p ", "<?xml ", "?>",
    "&amp;", "&#x41;", "&#1;", "g:", "q:", "xml:", "xmlns:", " id='3'", " g:id='3'", " xmlns=''",
    " xmlns:q='urn:g'", " q:id='4'", " xmlns:g=''", " xmlns='urn:g'", " xmlns:xml='urn:g'", "<?o:p ",
]] + [b"\xff", b"\xc3", b"\xed\xa0\x80"]

# The event for a CDATA section that has run over.
RAN_OVER = (None,)


def hotels_in(xml):
    """Returns each outermost hotel's ancestors and events, or None if expat refuses the XML."""
    hotels, open_elements, hotel_depth = [], [], None

    def record(*event):
        if hotel_depth is not None:
            hotels[-1].append(event)

    def start(name, attributes):
        nonlocal hotel_depth
        if hotel_depth is None and name.split("|")[-1] == "hotel":
            hotel_depth = len(open_elements)
            hotels.append([list(open_elements)])
        open_elements.append((name, attributes))
        record("start", name, attributes)

    def end(name):
        nonlocal hotel_depth
        record("end", name)
        open_elements.pop()
        if hotel_depth == len(open_elements):
            hotel_depth = None

    def start_cdata():
        contents, _, rest = xml[parser.CurrentByteIndex + 1:].partition(b"]]>")
        if b"<![CDATA[" in contents and not rest.startswith(b"<![CDATA["):
            record(*RAN_OVER)

    parser = expat.ParserCreate(namespace_separator="|")
    parser.buffer_text = True
    parser.StartElementHandler, parser.EndElementHandler = start, end
    parser.CharacterDataHandler = parser.CommentHandler = record
    parser.ProcessingInstructionHandler = record
    parser.StartCdataSectionHandler = start_cdata
    try:
        parser.Parse(xml, True)
    except expat.ExpatError:
        return None
    return hotels


def damaged(rng, text, lost_sizes):
    for _ in range(rng.randint(1, 3)):
        at = rng.randrange(max(len(text), 1))
        scrap = rng.choice(SCRAPS) if rng.random() < 0.8 else b""
        text = text[:at] + scrap + text[at + rng.choice(lost_sizes):]
    return text


def compare(rng, feed):
    """Returns what `split` does, with the documents as expat reads them, and whether it accepts the feed."""
    documents, rejects, has_failed = split(feed, rng.choice([50, 4096]))
    documents = {start: hotels_in(xml) for start, xml in documents.items()}
    assert None not in documents.values(), feed
    if (expected := hotels_in(feed)) is not None:
        problems = [feedsplit.problem_name(reject.fault.problem) for reject in rejects.values()]
        assert problems == ["bad_cdata" for hotel in expected if RAN_OVER in hotel], feed
        assert list(documents.values()) == [[h] for h in expected if RAN_OVER not in h], feed
        assert not has_failed, feed

    # No damage costs a hotel that's before it.
    for place, hotel in SOUND:
        if feed.startswith(FEED[:place.end()]):
            assert documents.get(place.start()) == [hotel], feed
    return documents, rejects, has_failed, expected is not None


def damage_anywhere(rng):
    """Returns whether the feed was still well formed."""
    *_, is_sound = compare(rng, damaged(rng, FEED, [0, 0, 0, 1, 5]))
    return is_sound


def damage_one_hotel(rng):
    """Returns whether that broke the hotel, in a way that mustn't cost the hotels after it."""
    victim = rng.choice([place for place in HOTELS if place[2]])
    inside = damaged(rng, victim[2], [0, 0, 0, 1, 5, 20])
    feed = FEED[:victim.start(2)] + inside + FEED[victim.end(2):]
    documents, rejects, has_failed, is_sound = compare(rng, feed)
    if is_sound or leaves_section_open(inside):
        return False

    # A hotel that opens inside takes the end tag, and then nothing tells whose the city tags are.
    if 1 in depth_changes(inside) and b"city" in inside:
        return False

    # If its city seems to end, and another holds a hotel, its end tag is taken for an extra one.
    if re.search(rb"</city>.*<city>(?:(?!</city>).)*<hotel[/>]", SECTION.sub(b"<!>", inside), re.S):
        assert victim.start() in rejects, feed
        return False

    # The rest of a hotel that ends early is outside the hotels, where damage may stop the feed.
    if ends_early(FEED[victim.start():victim.start(2)] + inside):
        if has_failed:
            return False
        assert rejects, feed
    else:
        assert victim.start() in rejects and not has_failed, feed

    for place, hotel in SOUND:
        if place.start() > victim.start():
            assert documents.get(place.start() + len(feed) - len(FEED)) == [hotel], feed
    return True


def leaves_section_open(text):
    """A comment, CDATA section or instruction that isn't closed hides the hotels after it."""
    return any(not any(endings) for endings in SECTION.findall(text))


def depth_changes(text):
    """Returns 1 for each hotel's start tag, -1 for each end tag and 0 for each empty one."""
    tags = HOTEL_TAG.findall(SECTION.sub(b"<!>", text))
    return [-1 if tag.startswith(b"</") else 0 if tag.endswith(b"/>") else 1 for tag in tags]


def ends_early(start):
    """Tells whether a hotel ends within `start`, which is all but its own end tag."""
    return 0 in itertools.accumulate(depth_changes(start))


def main(rounds):
    rng = random.Random(1)
    sound = sum(damage_anywhere(rng) for _ in range(rounds))
    assert sound > rounds // 50
    print(f"{rounds} feeds agree with expat, of which {sound} were well formed")

    broken = sum(damage_one_hotel(rng) for _ in range(rounds))
    assert broken > rounds // 2
    print(f"{broken} broken hotels cost no neighbor, in {rounds} feeds with one hotel damaged")


SOUND = list(zip(HOTELS, hotels_in(FEED), strict=True))
if __name__ == "__main__":
    main(int(sys.argv[1]))
