"""Draws feeds that set what's inherited anywhere, and has expat read what Omit leaves.

Each element of a document has to mean what it does without Omit: the same namespaces, language,
bases and xml:space, and the same namespace for a name in its type or its text. Only wrappers may be
missing, and taking out one that stayed has to change what another element means. The hotels of a
damaged feed have to be the same with Omit as without it.
"""

import random
import re
import sys
from xml.parsers import expat

from compare import FEED, damaged, hotels_in
from helpers import documents_in

OMIT = ["cities", "hotels"]
SETTINGS = {
    "xmlns": ["", "a", "&#97;", "b"], "xmlns:p": ["a", "b"], "xmlns:é": ["a", "b"],
    "xml:lang": ["", "fr", "de"], "xml:space": ["default", "preserve", "&#112;reserve"],
}
XML = "http://www.w3.org/XML/1998/namespace|"
IN_VALUE = ["{0}", "{0}", "&#{1};", "&#x{1:X};"]
IN_TEXT = IN_VALUE + ["<![CDATA[{0}]]>", "{0}<!---->"]


def draw_feed(rng):
    ids = iter(range(1000))

    def spell_name(forms):
        return "".join(rng.choice(forms).format(each, ord(each)) for each in rng.choice(["p:a", "é:a"]))

    def element(name, inside=""):
        name = rng.choice(["", "", "", "", "p:", "é:"]) + name
        settings = [f' {key}="{rng.choice(SETTINGS[key])}"' for key in SETTINGS if rng.random() < 0.3]
        base = rng.choice([""] * 15 + [' xml:base="a/"', ' xml:base=""'])
        use = rng.choice([""] * 8 + [' p:n="1"', f' type="{spell_name(IN_VALUE)}"'])
        if not inside and rng.random() < 0.2:
            inside = rng.choice(["", "a ", "«", "&#171;"]) + spell_name(IN_TEXT)
        return f'<{name} id="{next(ids)}"{"".join(settings)}{base}{use}>{inside}</{name}>'

    def group(depth):
        if depth == 0:
            return element("hotel", rng.choice(["", element("hotels")]))
        detail = element("name") if rng.random() < 0.15 else ""
        return element(rng.choice(OMIT + ["city"]), group(0) + detail + group(depth - 1))

    return group(rng.randint(1, 5)).encode()


def pairs_in(feed, omit):
    """Returns each hotel's document without Omit, and with it."""
    return zip(documents_in(feed, carry=["name"]), documents_in(feed, carry=["name"], omit=omit), strict=True)


def read(xml):
    """Returns by id what each element means, and for each wrapper with no detail, the XML without it."""
    meanings, without, open_elements = {}, {}, []
    declared = {None: [None], "p": [None], "é": [None]}

    def start(name, attributes):
        parent = open_elements[-1] if open_elements else dict(inherited=("", "", []), children=0)
        parent["children"] += 1
        language, space, bases = parent["inherited"]
        if XML + "base" in attributes:
            bases = bases + [attributes[XML + "base"]]
        inherited = attributes.get(XML + "lang", language), attributes.get(XML + "space", space), bases
        meanings[attributes["id"]] = [name, attributes, inherited, declared[None][-1]]
        open_elements.append(dict(id=attributes["id"], local=name.split("|")[-1], inherited=inherited,
                                  start=parser.CurrentByteIndex, children=0,
                                  text=attributes.get("type", "") + " "))

    def add_text(text):
        open_elements[-1]["text"] += text

    def end(_):
        closed = open_elements.pop()
        meanings[closed["id"]] += [declared[each][-1] for each in re.findall(r"(\w+):", closed["text"])]
        if open_elements and closed["local"] in OMIT and closed["children"] == 1:
            without[closed["id"]] = cut_tag(cut_tag(xml, parser.CurrentByteIndex), closed["start"])

    parser = expat.ParserCreate(namespace_separator="|")
    parser.StartElementHandler, parser.EndElementHandler = start, end
    parser.CharacterDataHandler = add_text
    parser.StartNamespaceDeclHandler = lambda prefix, uri: declared[prefix].append(uri)
    parser.EndNamespaceDeclHandler = lambda prefix: declared[prefix].pop()
    parser.Parse(xml, True)
    return meanings, without


def cut_tag(xml, at):
    return xml[:at] + xml[xml.index(b">", at) + 1:]


def keeps_meanings(xml, meanings):
    try:
        return read(xml)[0].items() <= meanings.items()
    except expat.ExpatError:
        return False


def compare(whole, short):
    """Returns how many wrappers went, and how many were shown to be needed."""
    (meanings, wrappers), (kept, stayed) = read(whole), read(short)
    gone = meanings.keys() - kept.keys()
    assert kept.items() <= meanings.items() and gone <= wrappers.keys(), whole

    # As NOTES.md says, a wrapper may stay for an inner one that repeats a setting. That has a lower id.
    repeaters = [int(each) for each in gone if re.search(rf'id="{each}" xml'.encode(), whole)]
    needless = [int(each) for each, xml in stayed.items() if keeps_meanings(xml, meanings)]
    assert all(any(inner < each for inner in repeaters) for each in needless), whole
    return len(gone), len(stayed) - len(needless)


def compare_damaged(rng):
    feed = damaged(rng, FEED.replace(b"<country", b"<country xmlns:g='urn:c' xmlns:q='urn:q'"), [0, 1, 5])
    for whole, short in pairs_in(feed, ["country", "city"]):
        [(_, *expected)], [(_, *found)] = hotels_in(whole), hotels_in(short)
        assert found == expected, feed


def main(rounds):
    rng, counts = random.Random(1), []
    for _ in range(rounds):
        feed = draw_feed(rng)
        counts += [compare(*pair) for pair in pairs_in(feed, OMIT)]
        compare_damaged(rng)

    gone, needed = map(sum, zip(*counts))
    assert gone > rounds // 4 and needed > rounds // 4
    print(f"{len(counts)} documents agree with expat, with {gone} wrappers gone and {needed} needed")


main(int(sys.argv[1]))
