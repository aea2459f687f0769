import ./shelf { Shelf }

test "a quote is found in every manuscript that legibly has it" {
  collated = Shelf.of(["a b c a b", "a x c a b", "a [b] c a [...] b"]).collation()
  expect find(collated, "a b").map(each => (each.first, each.manuscripts))
    == [(0, ["A"]), (3, ["A", "B"])]
  expect find(collated, "x c") == [Occurrence { first: 1, last: 2, manuscripts: ["B"] }]
  expect find(collated, "a c").is_empty()
  expect find(collated, "a b c a b c").is_empty()
}

test "points, a maqaf and a paseq don't hide a quote" {
  collated = Shelf.of(["וַיִּקְרָא אֱלֹהִים ׀ עַל־פְּנֵי"]).collation()
  expect find(collated, "אלהים על פני") == [Occurrence { first: 1, last: 4, manuscripts: ["A"] }]
  expect find(collated, "על־פני").size == 1
}

test "damage breaks a quote" {
  expect is_in("a b", ["x", "a", "׀", "b"])
  expect not is_in("a b", ["a", none, "b"])
  expect not is_in("a b", [])
}

test "a hyphen that's typed for a maqaf doesn't hide a quote" {
  expect find(Shelf.of(["וחשך על־פני תהום"]).collation(), "על-פני").size == 1
  expect find(Shelf.of(["וחשך על-פני תהום"]).collation(), "פני תהום").size == 1
  expect is_in("על-פני", ["על־", "פני"]) and is_in("על־פני", ["על-פני"])
}

table Joint | text: Str {
  space     | " "
  maqaf     | "־"
  hyphen    | "-"
  typeset   | "\u{2010}"
  dash      | " \u{2013} "
  paseq     | " ׀ "
}

fn joined(words: [Str], joints: [Joint]) -> Text {
  List.filled_by(joints.size, at => "{words[at]}{joints[at].text}").join("") + words[joints.size]
}

test "a quote is found however it and the manuscript join their words" (
  written: [Joint; 3],
  quoted: Joint,
) {
  collated = Shelf.of([joined(["כי", "על", "פני", "תהום"], written)]).collation()
  run = collated.witnesses[0].cells.map(cell => cell.text)
  quote = joined(["על", "פני"], [quoted])
  expect find(collated, quote).size == 1 and is_in(quote, run)
  expect find(collated, "עלפני").is_empty() and not is_in("עלפני", run)
}

table Piece | text: Str {
  a         | "a"
  b         | "b"
  joined    | "a-b"
  paseq     | "׀"
  restored  | "[a]"
}

test "a concordance has a quote just where a search finds it once" (
  pieces: [Piece; 6],
  quoted: List<Bool>,
) {
  cells = Shelf.of([pieces.map(piece => piece.text).join(" ")]).collation().witnesses[0].cells
  quote = (quoted.first_items(2) + [true]).map(is_a => if is_a { "a" } else { "b" }).join(" ")
  found = spans(quote, cells)
  expect Concordance(cells).sole_span(quote) == if found.size == 1 { found.first() } else { none }
}
