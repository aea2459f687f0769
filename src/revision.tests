import ./shelf { comment_on, Shelf }

// A has "x y" in places 4 and 5, and B has them in 0 and 1, where it's misplaced.
fn misplaced() -> Sources {
  Sources {
    layout: Layout { places: [6, 0, 1, 7, 2, 3, 4, 5, 8].map(id => collation.Place { id }) },
    manuscripts: [
      ("A", manuscript("b c x y z", [2, 3, 4, 5, 8])),
      ("B", manuscript("[...] x y [...]", [6, 0, 1, 7])),
    ],
  }
}

fn manuscript(source: Str, places: [Size] = []) -> Manuscript {
  Manuscript { description: "", transcriber: "ann", source, places }
}

// Where a comment on some of those places goes, if B is sent again as `source`.
fn followed(quote: Str, first: Size, last: Size, source: Str) -> (Size, Size)? {
  comment = comment_on(quote, first, last)
  shift = try misplaced().put("B", manuscript(source)).shift
  moved = try shift.follow(comment)
  (moved.first, moved.last)
}

test "a comment goes with its words, even if they're corrected or it quotes others" {
  expect followed("x y", 0, 1, "[...] x y [...]") == (4, 5)
  expect followed("y", 1, 1, "[...] c x y [...]") == (5, 5)
  expect followed("other", 0, 1, "[...] x y [...]") == (4, 5)
}

test "a comment stays if it's on another manuscript's words too, or if the wrong file is sent" {
  expect followed("b", 0, 2, "[...] x y [...]") is none
  expect followed("other", 0, 2, "[...] x y [...]") is none
  expect followed("x", 0, 0, "p q b c x r s") is none
}

// The first and last of A's new words that a comment moves to, if A is corrected to `source`.
fn after_correction(sources: [Str], quote: Str, at: (Size, Size), source: Str) -> (Int, Int)? {
  Shelf { layout, manuscripts } = Shelf.of(sources)
  revised = Sources { layout, manuscripts }.put("A", manuscript(source))
  comment = comment_on(quote, at.0, at.1)

  moved = try (try revised.shift).follow(comment)
  word = (revised.places.find(moved.first), revised.places.find(moved.last))
  (some(first), some(last)) = word else panic("a comment moves to the manuscript's words")
  (first, last)
}

test "a comment goes to its reordered quote, if the manuscript has that once before and after" {
  expect after_correction(["a b c d e f"], "b c", (1, 2), "a d e f b c") == (4, 5)
  expect after_correction(["a b c d e f"], "b", (1, 1), "f e d c b a") == (4, 4)
  expect after_correction(["a b c d e f"], "b", (0, 2), "a d e f b c") == (4, 4)
  expect after_correction(["a b c d e f b c"], "b c", (1, 2), "a d e f b c") is none
  expect after_correction(["a b c d e f"], "b c", (1, 2), "a d e f b c b c") is none
  expect after_correction(["a b c d e f"], "b c", (1, 2), "a d e f b [c]") is none
}

test "a reordering leaves a comment whose quote is still at its places, or never was" {
  expect after_correction(["a b c d e f", "a b c d e f"], "b c", (1, 2), "a d e f b c") is none
  expect after_correction(["a b c d e f"], "f", (1, 1), "a d e f b c") is none
}

test "a comment on more than its quote keeps all of its words when they move together" {
  expect followed("x", 0, 1, "[...] x y [...]") == (4, 5)
}
