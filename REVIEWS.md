# Reviews
Bugs 1 and 3 of the first review, its gap about `xml:base` and `xml:space`, and bugs 1, 3 and 5 of the second
are fixed. The owner has accepted the rest, and README.md gives them as limits.

## 2027-01-08, after `Omit`
Three bugs, of which the first matters most. Documents are shown without their XML declaration.

### What I tried
- 1.2 million drawn feeds, sound and damaged, with drawn limits, `Namespace`, `Carry` and `Omit`. Each was
  cut up, resumed, broken off and run without `Omit`, and expat read its documents. Only bug 2 showed.
- Several million feeds of countries and cities with one to four broken hotels, checking each sound hotel's
  ancestors and details. That showed bug 1, and otherwise only cases that README.md or NOTES.md gives.
- By hand: wrappers that set namespaces and languages, odd options and names from Go, 16 imports side by
  side, and the importer run again on a file that was cut short. I didn't try its downloads.
- Time, on feeds with the same fault in every hotel, 20,000 nested wrappers, and hotels with 40,000
  declarations. None took over four seconds. A 940 MB feed with `Carry` and `Omit` took 10 s and 18 MB.
  Inside a wrapper with a language, tiny hotels took 23 times as long with `Omit` under a root with 30
  namespaces, and 28 times with a 22 KB detail. README.md says up to ten.

### Bugs
**1. Sound hotels get another city's name and another country's currency, with no report.** With
`-carry name,currency`, hotel 1 has lost its end tag, and there's an extra one in a later country:

```xml
<feed><country><currency>EUR</currency><city><name>Nice</name><hotel id="1"></city></country><country><currency>JPY</currency><city><name>Tokyo</name><hotel id="2"/></hotel><hotel id="3"/></city><city><name>Osaka</name><hotel id="4"/></city></country></feed>
```

- Right: hotels 2 and 3 in Tokyo and hotel 4 in Osaka, all with JPY, or else rejected. By rule 10, a hotel
  never has a detail from an element that isn't its ancestor. The program gives that answer if the
  countries' tags have an attribute, such as `code="JP"`.
- Seen: one reject, 62 to 173, which takes hotel 2. **Hotel 3 comes out in Nice with EUR, and hotel 4 in
  Osaka with EUR.** The feed finishes as whole.
- NOTES.md lets the two tags pair across cities that have no attributes, but those are the feeds that
  `Carry` is for. README.md's limit, which the owner accepted, is for an extra tag "in the same city".

**2. A download that breaks a few tags after a stray end tag of the root can never be resumed.** Run the
importer on the first 61 bytes of this feed, up to the end of `</stars>`, and then on all of it:

```xml
<hotels><hotel id="1"><name>A</name></hotels><stars>3</stars></hotel><hotel id="2"/></hotels>
```

- Right: the first run is `truncated`, and the second rejects hotel 1 and delivers hotel 2, as an unbroken
  run does (rule 4). NOTES.md excepts only a break in the text just after the stray tag.
- Seen: the first run saves a checkpoint past the `</hotels>`. Both runs fail with `outside_root` at 45, and
  hotel 2 is never delivered.

**3. `Omit` changes a prefix that a value spells with a character reference.** With `Omit` of `hotels`:

```xml
<f xmlns:g="urn:old"><hotels xmlns:g="urn:new"><hotel type="g&#58;Inn"/></hotels></f>
```

- Right: the wrapper stays, as it does for `type="g:Inn"`, which is the same value to any XML parser.
- Seen: `<f xmlns:g="urn:old"><hotel type="g&#58;Inn"/></f>`, in which `g` means `urn:old`. The wrapper
  goes for `&#103;:Inn` too.

### Known gaps, for the owner to decide
I saw each of these. The limits on details, districts and merged hotels, which the owner has accepted,
were as README.md says where I tried them.
- **A section that runs over between the hotels loses them with no report,** even without `Carry`.
  `<f><city n="1"><info><![CDATA[cut</info><hotel id="1"/></city><city n="2"><info><![CDATA[x]]></info><hotel id="2"/></city></f>`
  finishes as whole, with no hotel 1, and hotel 2 in city 1. README.md tells of it only under details.
- **So does an empty hotel with a damaged opening,** such as `hotel id="4"/>` or `<hotl id="5"/>`. NOTES.md
  says that a damaged opening stops the feed.
- **A break right after a stray end tag of the root is reported as a whole feed.** On the first 45 bytes of
  bug 2's feed, the importer exits with 0, and hotel 2 can't then be reached by resuming.
- **One `</hotels>` for `</hotel>` can cost the rest of that `<hotels>`,** if another hotel is broken before
  it ends. In `<f><hotels><hotel id="1"></hotels><hotel id="2"/><hotel id="3"><br></hotel><hotel id="4"/></hotels></f>`,
  all four are rejected.
- **One unclosed instruction can cost the rest of the feed.** After `<?import namespace="o" />` in a hotel,
  with no later `?>`, a feed that arrived whole is `truncated`, so a caller would download it again in vain.
- **`Omit` drops a wrapper's `xml:base` and `xml:space`,** so a hotel's relative links lose their base.
- **With `Omit`, the path to a hotel can depend on its text.** In `<hotels xmlns:geo="u">`, a hotel with the
  link `geo:43.7,7.2` keeps the wrapper, and its neighbor doesn't. So workers still need both paths.

## 2027-01-08, a second look
Six more bugs, all in damaged feeds. The code is as it was for the review above, so its three are still
open. Options are the defaults unless a case says otherwise.

### What I tried
- 3.3 million drawn feeds with one broken hotel, checking every other hotel's document. They had nested
  regions, hotels beside districts, hotels in hotels, ancestors whose names begin with `hotel`, cities over
  `MaxDocumentBytes`, and `MaxNesting` of 1. I read the smallest example of many of the kinds of loss, but
  not of all. That led to bugs 2, 4 and 6.
- By hand: `Namespace` with damage, quotes in ancestors' attributes, and damage outside the hotels after a
  broken one. That showed bugs 1, 3 and 5. Odd prologs and endings were fine.
- The importer's downloads: cut off again and again, chunked, with no length, redirected, with 503s and
  short ranges, and with the importer killed. Each ended with an unbroken run's files and counts. A wrong
  range and gzip that wasn't asked for were refused.
- 1.3 million resumes with other limits and another `Omit`: no panic, repeat or malformed document.
  Checkpoints of up to 5 MB, with 140,000 ancestors or 140,000 details, resumed in under half a second.
- Memory from Go stayed under 65 MB, with 200,000 splitters in turn, 5,000 open at once, three million
  different prefixes, and 2.7 GB of hotels and details of drawn sizes.

### Bugs
**1. One `<br>` in a hotel hides its city's lost end tag, so later hotels are in the wrong city, with no
report.** Nice has lost its `</city>`:

```xml
<feed><country><city n="Nice"><hotel id="1"><br></hotel><city n="Pau"><hotel id="2"/></city><city n="Lyon"><hotel id="3"/></city></country></feed>
```

- Right: `mismatched_tag` at `</country>`, as with `<br/>`. NOTES.md says that unpaired tags outside the
  hotels stop the feed, and that a lost `</city>` shows when its country ends. Hotel 1 has its own end tag
  and holds no `</city>`, so it can't account for the loss.
- Seen: **hotels 2 and 3 come out inside Nice, and the feed finishes as whole.** Only hotel 1 is reported.
  It's the same with 5 MB of sound hotels between hotel 1 and Pau.
- With `-carry currency`, hotel 2 below carries EUR and JPY, against rule 10, and the importer exits with 0:
  `<feed><country><currency>EUR</currency><hotel id="1"><br></hotel><country><currency>JPY</currency><hotel id="2"/></country></feed>`

**2. One broken hotel before a large district costs the rest of the feed.** MANY is 70,000 copies of
`<hotel id="2"/>`, or 1,100 hotels of 1 KB. Hotel 1 has two end tags swapped in the first feed, and has lost
its own in the second:

```xml
<feed><city n="Nice"><hotel id="1"><city>Nice</hotel></city><district>MANY</district></city><city n="Pau"><hotel id="4"/></city></feed>
<feed><country n="FR"><region n="Sud"><hotel id="1"><region n="Var">MANY</region><hotel id="3"/></region></country><country n="JP"><hotel id="4"/></country></feed>
```

- Right: the feed goes on, and hotel 4 is delivered (rule 5), as it is with 1,000 hotels of 1 KB. The first
  feed's MANY are in Nice, or rejected. README.md's limit lets the second's come out without Var, but says
  only that the district's end tag "is reported later".
- Seen: **both stop with `mismatched_tag`, and hotel 4 is never delivered,** however often the importer is
  run. Before that, all of the first feed's MANY come out in no city, as
  `<feed><district><hotel id="2"/></district></feed>`, and the second's hotel 3 comes out in no region.
- The first also fails with a small district that has a broken hotel:
  `<hotel id="2"/><hotel id="3"><br></hotel>` for MANY.

**3. With `Namespace`, a lost `</hotel>` puts later hotels inside another hotel's envelope, and then stops
the feed.** With `Namespace` of `urn:h`, `<m:hotel>` is an ordinary ancestor:

```xml
<feed xmlns="urn:h" xmlns:m="urn:m"><city><m:hotel id="A"><hotel id="1"></m:hotel><m:hotel id="B"><hotel id="2"/></m:hotel></city><city><m:hotel id="C"><hotel id="3"/></m:hotel></city></feed>
```

- Right: hotel 1 ends at its ancestor's end, as NOTES.md says, so 58 to 72 is rejected. Hotel 2 is delivered
  in B, and hotel 3 in C (rules 2 and 5). That's the answer if the envelopes are called `m:entry`.
- Seen: **hotel 2 comes out inside both A and B,** and with `Carry` it gets A's details. The feed stops with
  `mismatched_tag` at 123, and hotel 3 is lost.
- The envelopes pile up. With 1,000 such hotels among 100,000, a checkpoint grew to 21 KB (rule 6).

**4. A `</hotels>` inside a hotel stops the feed, although that hotel has its own end tag.** Hotel 1 has the
ticket's `<hotels>3</hotels>`, with one `/` too many:

```xml
<feed><city><hotels><hotel id="1"></hotels>3</hotels></hotel><hotel id="2"/></hotels></city><city><hotel id="3"/></city></feed>
```

- Right: hotel 1 is rejected, and 2 and 3 are delivered. By NOTES.md, "a listing's own end tag ends it,
  whatever is wrong before that". That's the answer with `list` for each `hotels`.
- Seen: `mismatched_tag` at 53, and **no hotel is delivered.**
- `<hotels><hotel id="1"></hotels><d>a<br>b</d></hotel><hotel id="2"/></hotels>` loses hotel 2 likewise,
  with `outside_root` at 31.

**5. An apostrophe in a city's name stops the feed.**

```xml
<feed><city name='L'Aquila'><hotel id='1'/></city><city name='Roma'><hotel id='2'/></city></feed>
```

- Right: hotel 1 is a `broken_ancestor`, and hotel 2 is delivered. NOTES.md says that a malformed attribute
  on an ancestor rejects the listings inside it, and that's the answer for `name='L'Isle-d'Abeau'`.
- Seen: `bad_tag` at 6, and no hotel is delivered or rejected.
- NOTES.md also lets an "unreadable" tag stop the feed, which the owner may take to cover this. But
  `<feed><airport name='O'Hare'/><hotel id='1'/></feed>` stops in the same way, and of a malformed tag that
  ends in `/>` it says plainly that the feed goes on.

**6. A feed that arrived whole is called `truncated`, if its root is `<hotels>`.**

```xml
<hotels><city><hotel id="1"/><hotel id="2"><city>Ni</city></hotels>
<hotels><hotel id="1"><hotels><hotel ref="9"></hotels></hotel><hotel id="2"/></hotels>
```

- Right: the broken hotel is rejected, the sound one is delivered and the feed is whole (rule 5), as with a
  root called `list`.
- Seen: `truncated` on every run, with no reject, so a caller would download it again in vain. The second
  feed's sound hotel 2 is never delivered.

### Known gaps, for the owner to decide
I saw each of these too.
- **A high `MaxNesting` can take minutes.** 50,000 hotels that end in `</Hotel>`, 3.7 MB in all, took 0.3 s
  with 8, 20 s with 1,000, and 7½ minutes with a million. Only a comment in split/options.stet warns of it.
- **A slip in a city's own description stops the whole feed,** as `<info>Kids < 12 free</info>` and
  `<info>a<br>b</info>` do. With `Namespace`, so does a `<br>` in a hotel of another namespace.
- **An ancestor's unquoted link that ends in `/` reads as an empty tag.** `<city url=http://nice.fr/>` is a
  reject, its hotels are delivered in no city, and the feed stops at its `</city>`.
- **`<hotel/>` written for `</hotel>` is delivered as an empty hotel,** after the real one is rejected.
- **With `Namespace`, a hotel whose `xmlns` is misspelled is lost with no report,** as `<hotel xmln="urn:h"/>` is.
- **A supplier's error page counts as a whole feed.** Given `<error>Quota exceeded</error>` with status 200,
  the importer prints "0 imported, 0 rejected" and exits with 0.
