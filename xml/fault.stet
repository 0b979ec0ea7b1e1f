// What can be wrong with a listing or a feed.

import bytes { Bytes }

pub table Problem      | message: Str {
  invalid_character    | "a character isn't valid UTF-8, or XML doesn't allow it"
  bad_reference        | "an & doesn't begin a valid reference"
  unknown_entity       | "an entity isn't one of XML's five"
  stray_cdata_end      | "]]> is outside a CDATA section"
  bad_tag              | "a tag is malformed"
  duplicate_attribute  | "a tag has the same attribute twice"
  unbound_prefix       | "a prefix has no namespace"
  bad_declaration      | "a namespace declaration is empty, or misuses a reserved name"
  bad_comment          | "a comment has -- inside it, or doesn't end"
  bad_cdata            | "a CDATA section doesn't end, or has run over into another"
  bad_instruction      | "a processing instruction is malformed"
  mismatched_tag       | "an end tag doesn't match the open element"
  missing_end_tag      | "an element doesn't end"
  nested_too_deep      | "more listings are inside one another than max_nesting allows"
  too_large            | "it doesn't fit in max_document_bytes"
  broken_ancestor      | "an element around the listing has a broken detail or a malformed tag"
  unsure_ancestor      | "an earlier broken listing may have hidden the end of this one's parent"
  stray_end_tag        | "an end tag is left over from a broken listing"
  unsupported_encoding | "the feed isn't in UTF-8"
  unsupported_doctype  | "the DOCTYPE declares an entity or an attribute's default"
  outside_root         | "something other than a comment is outside the root element"
  truncated            | "the feed stops before its end"
  feed_changed         | "the bytes aren't those that the checkpoint was taken from"
  already_finished     | "bytes were pushed after the feed was finished"
}

// A problem, and the offset of the byte where it showed.
pub data Fault { problem: Problem, at: Int }

pub Fault is Bytes

pub Fault is Shown {
  fn text(self) -> Text { "at byte {@at}, {@problem.message}" }
}

// Turns a position in a slice into one in the feed, given where the slice began.
pub fn Fault.shifted(self, start: Int) -> Fault { Fault { problem: @problem, at: start + @at } }
