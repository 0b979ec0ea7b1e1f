# Reviews

## 2027-01-08, after `Omit`
Three bugs, of which the first matters most. Documents are shown without their XML declaration.

### What I tried
- 1.2 million drawn feeds, sound and damaged, with drawn limits, `Namespace`, `Carry` and `Omit`. Each was
  cut up, resumed, broken off and run without `Omit`, and expat read its documents. Only bug 2 showed.
- Several million feeds of countries and cities with one to four broken hotels, checking each sound hotel's
  ancestors and details. That showed bug 1, and otherwise only cases that README.md or NOTES.md gives.
- By hand: wrappers that set namespaces and languages, odd options and names from Go, 16 imports side by
  side, and the importer run again on a file that was cut short. I didn't try its downloads.
- Time, on feeds with the same fault in every hotel, 20,000 nested wrappers, and hotels with 40,000
  declarations. None took over four seconds. A 940 MB feed with `Carry` and `Omit` took 10 s and 18 MB.
  Inside a wrapper with a language, tiny hotels took 23 times as long with `Omit` under a root with 30
  namespaces, and 28 times with a 22 KB detail. README.md says up to ten.

### Bugs
**1. Sound hotels get another city's name and another country's currency, with no report.** With
`-carry name,currency`, hotel 1 has lost its end tag, and there's an extra one in a later country:

```xml
<feed><country><currency>EUR</currency><city><name>Nice</name><hotel id="1"></city></country><country><currency>JPY</currency><city><name>Tokyo</name><hotel id="2"/></hotel><hotel id="3"/></city><city><name>Osaka</name><hotel id="4"/></city></country></feed>
```

- Right: hotels 2 and 3 in Tokyo and hotel 4 in Osaka, all with JPY, or else rejected. By rule 10, a hotel
  never has a detail from an element that isn't its ancestor. The program gives that answer if the
  countries' tags have an attribute, such as `code="JP"`.
- Seen: one reject, 62 to 173, which takes hotel 2. **Hotel 3 comes out in Nice with EUR, and hotel 4 in
  Osaka with EUR.** The feed finishes as whole.
- NOTES.md lets the two tags pair across cities that have no attributes, but those are the feeds that
  `Carry` is for. README.md's limit, which the owner accepted, is for an extra tag "in the same city".

**2. A download that breaks a few tags after a stray end tag of the root can never be resumed.** Run the
importer on the first 61 bytes of this feed, up to the end of `</stars>`, and then on all of it:

```xml
<hotels><hotel id="1"><name>A</name></hotels><stars>3</stars></hotel><hotel id="2"/></hotels>
```

- Right: the first run is `truncated`, and the second rejects hotel 1 and delivers hotel 2, as an unbroken
  run does (rule 4). NOTES.md excepts only a break in the text just after the stray tag.
- Seen: the first run saves a checkpoint past the `</hotels>`. Both runs fail with `outside_root` at 45, and
  hotel 2 is never delivered.

**3. `Omit` changes a prefix that a value spells with a character reference.** With `Omit` of `hotels`:

```xml
<f xmlns:g="urn:old"><hotels xmlns:g="urn:new"><hotel type="g&#58;Inn"/></hotels></f>
```

- Right: the wrapper stays, as it does for `type="g:Inn"`, which is the same value to any XML parser.
- Seen: `<f xmlns:g="urn:old"><hotel type="g&#58;Inn"/></f>`, in which `g` means `urn:old`. The wrapper
  goes for `&#103;:Inn` too.

### Known gaps, for the owner to decide
I saw each of these. The limits on details, districts and merged hotels, which the owner has accepted,
were as README.md says where I tried them.
- **A section that runs over between the hotels loses them with no report,** even without `Carry`.
  `<f><city n="1"><info><![CDATA[cut</info><hotel id="1"/></city><city n="2"><info><![CDATA[x]]></info><hotel id="2"/></city></f>`
  finishes as whole, with no hotel 1, and hotel 2 in city 1. README.md tells of it only under details.
- **So does an empty hotel with a damaged opening,** such as `hotel id="4"/>` or `<hotl id="5"/>`. NOTES.md
  says that a damaged opening stops the feed.
- **A break right after a stray end tag of the root is reported as a whole feed.** On the first 45 bytes of
  bug 2's feed, the importer exits with 0, and hotel 2 can't then be reached by resuming.
- **One `</hotels>` for `</hotel>` can cost the rest of that `<hotels>`,** if another hotel is broken before
  it ends. In `<f><hotels><hotel id="1"></hotels><hotel id="2"/><hotel id="3"><br></hotel><hotel id="4"/></hotels></f>`,
  all four are rejected.
- **One unclosed instruction can cost the rest of the feed.** After `<?import namespace="o" />` in a hotel,
  with no later `?>`, a feed that arrived whole is `truncated`, so a caller would download it again in vain.
- **`Omit` drops a wrapper's `xml:base` and `xml:space`,** so a hotel's relative links lose their base.
- **With `Omit`, the path to a hotel can depend on its text.** In `<hotels xmlns:geo="u">`, a hotel with the
  link `geo:43.7,7.2` keeps the wrapper, and its neighbor doesn't. So workers still need both paths.
