import ./shelf { Shelf }

test "a quote is found in every manuscript that legibly has it" {
  collated = Shelf.of(["a b c a b", "a x c a b", "a [b] c a [...] b"]).collation()
  expect find(collated, "a b").map(each => (each.first, each.manuscripts))
    == [(0, ["A"]), (3, ["A", "B"])]
  expect find(collated, "x c") == [Occurrence { first: 1, last: 2, manuscripts: ["B"] }]
  expect find(collated, "a c").is_empty()
  expect find(collated, "a b c a b c").is_empty()
}

test "points, a maqaf and a paseq don't hide a quote" {
  collated = Shelf.of(["וַיִּקְרָא אֱלֹהִים ׀ עַל־פְּנֵי"]).collation()
  expect find(collated, "אלהים על פני") == [Occurrence { first: 1, last: 4, manuscripts: ["A"] }]
  expect find(collated, "על־פני").size == 1
}

test "damage breaks a quote" {
  expect is_in("a b", ["x", "a", "׀", "b"])
  expect not is_in("a b", ["a", none, "b"])
  expect not is_in("a b", [])
}

test "a hyphen that's typed for a maqaf doesn't hide a quote" {
  expect find(Shelf.of(["וחשך על־פני תהום"]).collation(), "על-פני").size == 1
  expect find(Shelf.of(["וחשך על-פני תהום"]).collation(), "פני תהום").size == 1
  expect is_in("על-פני", ["על־", "פני"]) and is_in("על־פני", ["על-פני"])
}
