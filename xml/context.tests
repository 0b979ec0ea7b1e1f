fn settings(tag: Str) -> List<Text> {
  set_by(tag).map((setting, value) => "{setting.utf8_lossy()}={value.utf8_lossy()}")
}

test settings {
  "<a xmlns='one' xmlns:p='tw&#111;' xml:lang = 'fr'/>"  => ["=one", "p=two", "xml:lang=fr"]
  "<a xml:base='' xml:space='default' xml:id='a'>"       => ["xml:base=", "xml:space=default"]
  "<a><b xmlns='one'/></a>"                              => []
  `<a lang="fr" p:lang="fr" p:xmlns="one" xmlnsp="one" note="xmlns='one'">` => []
  "<a xmlns:xml='http://www.w3.org/XML/1998/namespace'>" => []
}

fn prefixes(xml: Str) -> List<Text> { used_in(xml).keys()[3..].map(each => each.utf8_lossy()) }

test prefixes {
  "<a/>"                                       => []
  "<p:a\né-1.b:c='r:d'>s:e</p:a>"              => ["p", "é-1.b", "r", "s"]
  "<a b='&#112;&#x3A;c'>&#97;q:d&#160;r:e</a>" => ["p", "aq", "r"]
  "<a>p<!---->q<![CDATA[:b]]></a>"             => ["pq"]
  "<a>p&amp;#58;<![CDATA[&#q&#58;]]><!--r&#58;--></a>" => []
  "<a>p:b<c xmlns:p='1'/></a>"                 => ["p", "xmlns"]
  "<a>p : q::</a>"                             => ["q"]
  "<p:a xmlns:p='1'><b xmlns:p='2'/><p:c/></p:a>" => ["xmlns"]
  "<a><b xmlns:p='1'/><c xmlns:q='1'></c><p:d q:e=''/></a>" => ["xmlns", "p", "q"]
  "<a><!-- <b xmlns:p='1'> --><p:c/></a>"      => ["xmlns", "p"]
}
