test "letters that aren't a letter and a mark are treated as README.md says" {
  expect object_key("Ø ł đ Æ œ ß Þ Й ’ –") == "o l d ae oe ss þ й ' -"
}

test "what matches with its spacing as typed still matches" {
  pieces = ["и", " ", "\t", "\u{a0}", "\u{200b}", "\u{306}"]
  texts = List.filled_by(pieces.size.pow(3), code => {
    [1, pieces.size, pieces.size.pow(2)].map(place => pieces[code / place % pieces.size]).join("")
  })

  for name in texts {
    for typed in texts {
      keys = [name, typed].map(text => text_search.fold(unicode.name_key(text)))
      if keys[0] == keys[1] { expect object_key(name) == object_key(typed) }
      if keys[0].contains(keys[1]) { expect object_key(name).contains(object_key(typed)) }
    }
  }
}
