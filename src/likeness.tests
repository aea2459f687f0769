fn alike(one: Str, other: Str, ignore: Ignored?) -> Bool {
  base = ignore.map(it => Base { manuscripts: ["L"], ignore: it })
  are_alike(one.words().map<Text>(word => word), other.words().map<Text>(word => word), base)
}

test "either base ignores points, accents, punctuation and words without letters" {
  (one, other) = each(
    ("כָּל־ הַבָּשָׂ֣ר׃", "כל הבשר"),
    ("אֱלֹהִים ׀ לָאוֹר", "אלהים לאור"),
    ("׀ !", ""),
    ("\u{fb31}\u{fb2a}", "בש"),
    ("a-b,", "ab"),
  )

  expect alike(one, other, each(Ignored.all)) and not alike(one, other, none)
}

test "only spelling ignores a vav or a yod, and only inside a word" {
  (one, other) = each(("כול", "כָּל־"), ("הוא", "היא"), ("וְיִוָּדַע׃", "ודע"), ("ויו", "וו"))
  expect alike(one, other, :spelling) and not alike(one, other, :points)
}

test "no base ignores a first or last letter, another letter, or how words are parted or ordered" {
  (one, other) = each(
    ("ודבר", "דבר"),
    ("(ודבר", "דבר"),
    ("עמו", "עמי"),
    ("עמוֹ׃", "עם"),
    ("עמו־", "עמ"),
    ("ו", ""),
    ("וו", "ו"),
    ("ואמר", "ואומרה"),
    ("a b", "b a"),
    ("a b", "ab"),
    ("a b", "a-b"),
    ("a", "A"),
    ("1", "2"),
  )

  expect not alike(one, other, each(Ignored.all))
}

table Sign | text: Str {
  vav      | "ו"
  yod      | "י"
  bet      | "ב"
  latin    | "a"
  point    | "\u{5b8}"
  stop     | "׃"
}

test "a base never ignores more of a word than its points, or else its inner vavs and yods" (
  signs: List<Sign>,
) {
  word = signs.map(sign => sign.text).join("")
  letters = signs.filter(sign => sign is not :point | :stop).map(sign => sign.text)
  expect (Ignored.points.form(word) else "") == letters.join("")

  var kept = copy letters
  for at in reverse 1..letters.size - 1 {
    if letters[at] is "ו" | "י" { _ = kept.remove(at) }
  }

  expect (Ignored.spelling.form(word) else "") == kept.join("")
}
