import ./fault { Problem }

// Returns what follows the element.
fn rest(text: Str) -> Text {
  var scope = Scope()
  text[check(text, edit scope, 2)..]
}

test rest {
  "<a/><b/>"                                 => "<b/>"
  "<a>é<b c='d'>&lt;</b \n></a>rest"         => "rest"
  "<a><!-- </a> - & --><!----></a>"          => ""
  "<a><![CDATA[</a> & ]] ]]]></a>"           => ""
  "<a><?php </a> ? ?><?xml-a?></a>"          => ""
  "<p:a xmlns:p='one'><p:a><a/></p:a></p:a>" => ""
}

fn problem(text: Str) -> Problem? {
  _ = rest(text) catch fault { return fault.problem }
  none
}

test problem {
  "</a>"                               => :bad_tag
  "<a>1 < 2</a>"                       => :bad_tag
  "<a><!DOCTYPE a></a>"                => :bad_tag
  "<a><br></a>"                        => :mismatched_tag
  "<a></ab>"                           => :mismatched_tag
  "<a></a b>"                          => :mismatched_tag
  "<a><b></b>"                         => :missing_end_tag
  "<a><!-- a -- b --></a>"             => :bad_comment
  "<a><!-- a ---></a>"                 => :bad_comment
  "<a><!--></a>"                       => :bad_comment
  "<a><![CDATA[]]</a>"                 => :bad_cdata
  "<a><![CDATA[\u{1}]]></a>"           => :invalid_character
  "<a><?XML version='1.0'?></a>"       => :bad_instruction
  "<a><?p:q?></a>"                     => :bad_instruction
  "<a><? p?></a>"                      => :bad_instruction
  "<a><b xmlns:p='one'/><p:b/></a>"    => :unbound_prefix
  "<a><b xmlns:p='one'></b><p:b/></a>" => :unbound_prefix
  "<a><a><a></a></a></a>"              => :nested_too_deep
}

test "a listing's declarations never outlive it" {
  var scope = Scope()
  text = each("<a xmlns:p='one'/>", "<a xmlns:p='one'><b>", "<a xmlns:p='one' xmlns:q=''>")
  _ = check(text, edit scope, 2) catch _ { 0 }
  expect scope.uri("p") is none
}

test "no part of an element passes for the whole" {
  text = "<a b='&amp;'>é<!--c--><![CDATA[d]]><?e f?><g/></a>"
  var scope = Scope()
  expect check(text.bytes[..each(1..text.size)], edit scope, 2) fails Fault { .. }
}
