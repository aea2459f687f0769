import ./shelf { by_points, Shelf }

// Those of the passages that a draft lists.
fn outcomes(shelf: Shelf, choices: [Choice] = [], base: Base? = none) -> List<Outcome> {
  passages(shelf.collation(), choices, base)
    .filter(passage => not passage.is_mere_spelling())
    .map(passage => passage.outcome)
}

test "only a disagreement among legible manuscripts needs a choice" {
  expect outcomes(Shelf.of(["a b c", "a b c"])).is_empty()
  expect outcomes(Shelf.of(["a b c d", "a d"])) == [:open]
  expect outcomes(Shelf.of(["a b c d", "a [...] d"])) == [:agreed(["b", "c"])]
  expect outcomes(Shelf.of(["a [b] c", "a [x] c"])) == [:lost]
  expect outcomes(Shelf {}).is_empty()
}

test "a hole in one manuscript doesn't swallow a difference between the others" {
  expect outcomes(Shelf.of(["a b c d e", "a b x d e", "a [...] e"]))
    == [:agreed(["b"]), :open, :agreed(["d"])]
}

test "one choice can cover both ends of a transposition" {
  shelf = Shelf.of(["a b c d e", "a c d b e"])
  expect outcomes(shelf) == [:open, :open]
  expect outcomes(shelf, [choose(shelf.collation(), 1, 5, :follow("B"))])
    == [:chosen(["c", "d", "b"])]
}

test "a damaged manuscript can't be followed, even where its restoration agrees" {
  collated = Shelf.of(["a b c", "a [b] c"]).collation()
  expect choose(collated, 1, 1, :follow("B")) fails Refusal.damaged
  expect choose(collated, 1, 1, :follow("Z")) fails Refusal.no_manuscript
  expect choose(collated, 2, 1, :follow("A")) fails Refusal.no_such_places
  expect choose(collated, -1, 3, :follow("A")) fails Refusal.no_such_places
}

test "a choice outlasts any change but a new reading or the loss of its own" {
  var shelf = Shelf.of(["a b c", "a x c"])
  choice = choose(shelf.collation(), 1, 1, :follow("B"))
  shelf.put("C", "a b c")
  shelf.put("D", "a [y] c")
  expect outcomes(shelf, [choice]) == [:chosen(["x"])]

  shelf.put("D", "a y c")
  expect outcomes(shelf, [choice]) == [:outdated]

  shelf.remove("D")
  expect outcomes(shelf, [choice]) == [:chosen(["x"])]

  shelf.put("B", "a [x] c")
  expect outcomes(shelf, [choice]) == [:outdated]
}

// The outcome of a choice in A, once this manuscript has been entered as well, or in its place.
fn outcome_after(
  source: Str,
  places: (Int, Int),
  pick: Pick,
  later: (Str, Str),
  base: Base? = none,
) -> Outcome {
  var shelf = Shelf.of([source])
  choice = choose(shelf.collation(), places.0, places.1, pick)
  shelf.put(later.0, later.1)
  collated = shelf.collation()
  from = collated.columns[places.0]
  passages(collated, [choice], base).first_where(each => each.from == from)?.outcome
    else panic("lost")
}

test "a choice is outdated by a new word in a manuscript that's partly damaged there" {
  expect outcome_after("a b c d e", (1, 3), :follow("A"), ("B", "a x c [d] e")) == :outdated
  expect outcome_after("a [b c d] e", (1, 3), :own(["b", "c", "d"]), ("B", "a b [c d] e"))
    == :outdated
  expect outcome_after("a b c d e", (1, 3), :follow("A"), ("B", "a b c [d] e"))
    == :chosen(["b", "c", "d"])
}

test "the editor's own words are outdated when a manuscript supplies some right beside them" {
  expect outcome_after("a [...] e", (1, 1), :own(["b", "c", "d"]), ("B", "a b c [...] e"))
    == :outdated
  expect outcome_after("a b c", (1, 1), :own(["x", "b"]), ("A", "a x b c")) == :outdated
  expect outcome_after("a b c", (1, 1), :follow("A"), ("A", "a x b c")) == :chosen(["b"])
}

// The columns of each passage that needs a choice, if A is the base.
fn open_columns(sources: [Str]) -> List<(Size, Size)> {
  passages(Shelf.of(sources).collation(), [], by_points(["A"]))
    .filter(passage => passage.needs_choice())
    .map(passage => (passage.from, passage.to))
}

test "a base shows the missing line among differences of spelling" {
  expect open_columns(["a, b, c, d, e,", "a b e"]) == [(2, 4)]
  expect open_columns(["a, b, c, d,", "a x y d", "a b! c d"]) == [(1, 3)]
}

test "the first legible base manuscript settles a place, and without one any difference is open" {
  shelf = Shelf.of(["a, [b] c,", "a b! c", "a b c"])
  expect outcomes(shelf, base: by_points(["A"])) == [:open]
  expect outcomes(shelf, base: by_points(["A", "B", "C"])) == [:agreed(["b!"])]
  expect outcomes(shelf, base: by_points(["A", "C", "B"])) == [:agreed(["b"])]
}

test "a lone paseq doesn't split a passage, and isn't at either end of an open one" {
  expect open_columns(["a b ׀ c d", "a d"]) == [(1, 4)]
  expect open_columns(["a b ׀ c d", "a x ׀ y d"]) == [(1, 4)]
  expect open_columns(["a ׀ b ׀ d", "a d"]) == [(2, 3)]
}

test "a paseq that's all that can be read of the base in a passage is still printed" {
  found = passages(Shelf.of(["a [b] ׀ [c] d", "a b c d"]).collation(), [], by_points(["A"]))
  expect found.map(passage => passage.outcome) == [:agreed(["b"]), :agreed(["׀"]), :agreed(["c"])]
}

test "an alike reading that turns up outdates a choice only while there's no base" {
  (pick, later): (Pick, Str) = each(
    (:follow("A"), "a b c d e"),
    (:follow("A"), "a b [c] d e"),
    (:own(["x"]), "a ׀ b, c, d, e"),
  )

  expect outcome_after("a b, c, d, e", (1, 3), pick, ("B", later), by_points(["A"])) is :chosen(_)
  expect outcome_after("a b, c, d, e", (1, 3), pick, ("B", later)) == :outdated
}

test "a base doesn't save a choice from new words, or from the loss of exactly its own" {
  later = each(("B", "a b x d e"), ("B", "a x [c] d e"), ("B", "a b d e"), ("A", "a b! c, d, e"))
  expect outcome_after("a b, c, d, e", (1, 3), :follow("A"), later, by_points(["A"])) == :outdated
}

test "words that were glimpsed beside damage count as seen in an alike spelling" {
  expect outcome_after("a b, [c] d", (1, 2), :own(["x"]), ("B", "a b [c] d"), by_points(["A"]))
    == :chosen(["x"])
}
