"""Damages a feed that has details, and compares what's carried with expat's reading of it.

Every document has to be one that expat accepts. If expat accepts the whole feed, each has to have
just the details that the tree gives it, with the same namespaces, attributes and text.
"""

import random
import sys
from xml.etree import ElementTree

from compare import damaged
from helpers import documents_in

FEED = """<feed xmlns="urn:h" xmlns:g="urn:g" xml:lang="en"><country><currency>EUR</currency>
<city xml:lang="fr"><name>Nice &amp; Cimiez</name><pop>9</pop><g:name xml:lang="it">Nizza</g:name>
<hotels xmlns:g="urn:other" xmlns:q="urn:q"><hotel id="1"><name>Ritz</name></hotel></hotels>
<name xmlns="" g:a="1"><![CDATA[</name>]]><!-- c --><?p ?><g:b/></name><hotel id="2"/></city>
<region><name>Alps</name><hotel id="3"/></region><region><name>Sud</name></region><currency/>
<hotel id="4"/><name>France</name></country><hotel id="5"/></feed>""".encode()

CARRY = ["name", "currency", "region"]


def local(element):
    return element.tag.split("}")[-1]


def shape(element):
    """Returns all that an element means, in a form that can be compared."""
    return element.tag, element.attrib, element.text, [(shape(each), each.tail) for each in element]


def documents_of(element):
    """Returns the shape that this element has in the document of each hotel inside it."""
    if local(element) == "hotel":
        return [shape(element)]

    documents, details, recent = [], [], set()
    for child in element:
        if inner := documents_of(child):
            carried = [(shape(each), None) for each in details]
            documents += [(element.tag, element.attrib, None, carried + [(each, None)]) for each in inner]
            recent = set()
        elif (name := local(child)) in CARRY:
            details = [each for each in details if name in recent or local(each) != name] + [child]
            recent.add(name)
    return documents


def main(rounds):
    rng, sound = random.Random(1), 0
    for _ in range(rounds):
        feed = damaged(rng, FEED, [0, 0, 0, 1, 5])
        documents = [shape(ElementTree.fromstring(xml)) for xml in documents_in(feed, carry=CARRY)]
        try:
            root = ElementTree.fromstring(feed)
        except ElementTree.ParseError:
            continue

        # A section that has run over is well formed, but costs the hotels that would hold it.
        expected = documents_of(root)
        if any(part.count(b"<![CDATA[") > 1 for part in feed.split(b"]]>")):
            expected = [each for each in expected if "<![CDATA[" not in repr(each)]
        assert documents == expected, feed
        sound += 1

    assert sound > rounds // 50
    print(f"the details of {rounds} feeds agree with expat, of which {sound} were well formed")


main(int(sys.argv[1]))
