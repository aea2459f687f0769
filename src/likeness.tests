fn alike(one: Str, other: Str, ignore: Ignored?) -> Bool {
  base = ignore.map(it => Base { manuscripts: ["L"], ignore: it })
  are_alike(one.words().map<Text>(word => word), other.words().map<Text>(word => word), base)
}

test "either base ignores points, accents, punctuation and words without letters" {
  (one, other) = each(
    ("כָּל־ הַבָּשָׂ֣ר׃", "כל הבשר"),
    ("אֱלֹהִים ׀ לָאוֹר", "אלהים לאור"),
    ("׀ !", ""),
    ("\u{fb31}\u{fb2a}", "בש"),
    ("a-b,", "ab"),
  )

  expect alike(one, other, each(Ignored.all)) and not alike(one, other, none)
}

test "only spelling ignores a vav or a yod, and only inside a word" {
  (one, other) = each(("כול", "כָּל־"), ("הוא", "היא"), ("וְיִוָּדַע׃", "ודע"), ("ויו", "וו"))
  expect alike(one, other, :spelling) and not alike(one, other, :points)
}

test "no base ignores a first or last letter, another letter, or how words are parted or ordered" {
  (one, other) = each(
    ("ודבר", "דבר"),
    ("(ודבר", "דבר"),
    ("עמו", "עמי"),
    ("עמוֹ׃", "עם"),
    ("עמו־", "עמ"),
    ("ו", ""),
    ("וו", "ו"),
    ("ואמר", "ואומרה"),
    ("a b", "b a"),
    ("a b", "ab"),
    ("a b", "a-b"),
    ("a", "A"),
    ("1", "2"),
  )

  expect not alike(one, other, each(Ignored.all))
}
