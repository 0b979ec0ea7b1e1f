// What can be wrong with a listing or a feed.

pub table Problem     | message: Str {
  invalid_character   | "a character isn't valid UTF-8, or XML doesn't allow it"
  bad_reference       | "an & doesn't begin a valid reference"
  unknown_entity      | "an entity isn't one of XML's five"
  stray_cdata_end     | "]]> is outside a CDATA section"
  bad_tag             | "a tag is malformed"
  duplicate_attribute | "a tag has the same attribute twice"
  unbound_prefix      | "a prefix has no namespace"
  bad_declaration     | "a namespace declaration is empty, or misuses a reserved name"
}

// A problem, and the offset of the byte where it showed.
pub data Fault { problem: Problem, at: Int }

pub Fault is Shown {
  fn text(self) -> Text { "at byte {@at}, {@problem.message}" }
}
