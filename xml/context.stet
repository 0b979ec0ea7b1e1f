// What an element takes from those around it: namespaces, a language, a base and xml:space.

must only panic explicitly

import ./chars
import ./lexer { Lexer }
import ./namespaces
import ./tags { Attribute, Name }

// A prefix, or one of the constants below, which no prefix can be.
pub type Setting = List<u8>

pub const default_namespace = ""
pub const language = "xml:lang"
pub const space = "xml:space"
pub const base = "xml:base"

// A quick test, which most tags fail, for an attribute that sets one.
pub fn may_set(tag: [u8]) -> Bool { tag.contains("xml") }

// Returns what the checked start tag at the beginning of `xml` sets, with each value.
pub fn set_by(xml: [u8]) -> Map<Setting, List<u8>> {
  require xml.size > 0
  claim may_set(xml) or result.is_empty()

  var attributes = List<Attribute>(), values = Map<Setting, List<u8>>()
  if not may_set(xml) { return values }
  _ = tags.read_start_tag(xml, 0, edit attributes) catch _ { panic("the tag was checked") }
  for attribute in attributes {
    setting = setting_for(attribute.name) else continue
    values[setting] = chars.decode_value(attribute.value) catch _ { panic("the value was checked") }
  }

  values
}

// The prefix xml means the same whether or not it's declared.
fn setting_for(name: Name) -> [u8]? {
  if name.whole == language or name.whole == space or name.whole == base { return name.whole }
  if name.whole == "xmlns:xml" { none } else { namespaces.declared_prefix(name) }
}

// Returns the settings that checked XML may take from outside it, apart from its base.
pub fn used_in(xml: [u8]) -> Set<Setting> {
  var used = Set<Setting>()
  used.add(default_namespace.bytes)
  used.add(language.bytes)
  used.add(space.bytes)

  // What the open elements of `xml` itself have set, and which of those each was the first to set.
  var own = Set<Setting>(), open = List<List<Setting>>(), scanner = Lexer(), rest = xml

  // The text since the last tag as a parser gives it, in which a word may span several tokens.
  var text = List<u8>()
  while not rest.is_empty() {
    is_cdata = scanner.section == :cdata
    token = scanner.next(rest, rest.size) else panic("checked XML ends with a whole tag")
    piece = rest[..token.size]
    rest = rest[token.size..]
    if token.kind is :hidden {
      add_prefixes(edit used, piece, own)
      if is_cdata {
        text.extend(piece.strip_suffix("]]>") else panic("checked sections end"))
      }

      continue
    }

    if token.kind is :text {
      spell_out(piece, spelled => text.extend(spelled))
      continue
    }

    add_prefixes(edit used, text, own)
    text.clear()
    if token.kind is :start_tag | :empty_tag {
      added = set_by(piece).keys().filter(setting => not own.has(setting))
      own.extend(added)
      open.push(added)
    }

    spell_out(piece, spelled => add_prefixes(edit used, spelled, own))
    if token.kind is :end_tag | :empty_tag {
      closed = open.pop() else panic("checked tags are paired")
      for setting in closed { own.swap_remove(setting) }
    }
  }

  used
}

// Visits a tag or a text with its references read. Most have none, and aren't copied.
fn spell_out(piece: [u8], visit: fn([u8])) {
  if not piece.has('&') { return visit(piece) }
  visit(chars.decode_value(piece) catch _ { panic("the references were checked") })
}

// A value or a text can hold a name, as in `type="g:Inn"`, so any word before a colon counts.
fn add_prefixes(edit used: Set<Setting>, text: [u8], except: Set<Setting>) {
  var rest = text
  while rest.find(':') is some(colon) {
    prefix = chars.last_word(rest[..colon])
    if not except.has(prefix) { used.add(prefix) }
    rest = rest[colon + 1..]
  }
}
