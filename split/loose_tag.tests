import ../xml/lexer { Lexer }

// Returns the settings in which the tag before the next < opens an element.
fn opens_in(text: Str) -> List<Setting> {
  var scanner = Lexer()
  stream = concat([text, "<"])
  token = scanner.next(stream, 100) else return []
  tag = read(token, stream[..token.size]) else return []
  Setting.all.filter(setting => tag.opens(setting))
}

test opens_in {
  "<c n='L-A'>"   => [:in_listing, :between_listings, :in_section]
  "<c n='L'A'>"   => [:in_listing, :between_listings]
  "<c n='L'A'/> " => [:in_listing]
  "<c n="         => [:in_listing, :between_listings]
  "<c/>"          => []
  "</c>"          => []
}
