// What an element takes from those around it: the default namespace, its prefixes and its language.

must only panic explicitly

import ./chars
import ./lexer
import ./namespaces
import ./tags { Attribute, Name }

// A prefix, or one of the two constants below, which no prefix can be.
pub type Setting = List<u8>

pub const default_namespace = ""
pub const language = "xml:lang"

// Returns what the checked start tag at the beginning of `xml` sets, with each value.
pub fn set_by(xml: [u8]) -> Map<Setting, List<u8>> {
  require xml.size > 0

  var attributes = List<Attribute>(), values = Map<Setting, List<u8>>()
  _ = tags.read_start_tag(xml, 0, edit attributes) catch _ { panic("the tag was checked") }
  for attribute in attributes {
    setting = setting_for(attribute.name) else continue
    values[setting] = chars.decode_value(attribute.value) catch _ { panic("the value was checked") }
  }

  values
}

// The prefix xml means the same whether or not it's declared.
fn setting_for(name: Name) -> [u8]? {
  if name.whole == language { return name.whole }
  if name.whole == "xmlns:xml" { none } else { namespaces.declared_prefix(name) }
}

// Returns the settings that `xml` may depend on. A value or a text can hold a name, as in
// `type="g:Inn"`, so any word before a colon counts as a prefix.
pub fn used_in(xml: [u8]) -> Set<Setting> {
  var used = Set<Setting>(), rest = xml
  used.add(default_namespace.bytes)
  used.add(language.bytes)
  while rest.find(':') is some(colon) {
    start = (rest[..colon].find_last_where(byte => not lexer.is_name_byte(byte)) else -1) + 1
    used.add(rest[start..colon])
    rest = rest[colon + 1..]
  }

  used
}
