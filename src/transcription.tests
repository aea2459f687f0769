fn texts(source: Str) -> List<Text> { parse(source).words.map(word => word.text) }

fn damage(source: Str) -> List<Bool> { parse(source).words.map(word => word.is_damaged) }

test "a word ends at white space or after a maqaf" {
  expect texts(" עַל־פְּנֵי\nהַמָּיִם׃\u{a0}א") == ["עַל־", "פְּנֵי", "הַמָּיִם׃", "א"]
  expect texts("[על־]פני") == ["[על־]", "פני"]
  expect parse("על־פני המים").spacing.is_empty()
}

test "a word is damaged if any of it is in brackets" {
  expect damage("a b[c d e]f g [...] h") == [false, true, true, true, false, true, false]
  expect damage("[על־]פני") == [true, false]
}

test "a malformed transcription is refused at the word that's wrong" {
  expect parse(" \n") fails Malformed { flaw: :no_words, word: 1 }
  expect parse("a [b c") fails Malformed { flaw: :unclosed_bracket, word: 3 }
  expect parse("a b]") fails Malformed { flaw: :unopened_bracket, word: 2 }
  expect parse("[a [b]]") fails Malformed { flaw: :nested_bracket, word: 2 }
  expect parse("a ⟨b⟩") fails Malformed { flaw: :editors_bracket, word: 2 }
  expect parse("a ... b") fails Malformed { flaw: :bare_dots, word: 2 }
  expect parse("a".repeat(201)) fails Malformed { flaw: :long_word, word: 1 }
  expect parse("a ".repeat(25_000)).words.size == 25_000
  expect parse("a ".repeat(25_001)) fails Malformed { flaw: :too_many_words, word: 25_001 }
}

table Piece  | text: Str {
  letter     | "א"
  point      | "\u{5b8}"
  hyphen     | "־"
  hole       | "[...]"
  restored   | "[ב ג־]"
  space      | " "
  line_break | "\r\n"
  wide_space | "\u{2003}"
}

test "joining what was parsed gives the same bytes" (pieces: List<Piece>, other: Text) {
  for source in [pieces.map(piece => piece.text).join(""), other] {
    parsed = parse(source) catch _ { continue }
    expect join(texts(source), parsed.spacing) == source
  }
}
