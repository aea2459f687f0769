// A has "x y" in places 4 and 5, and B has them in 0 and 1, where it's misplaced.
fn misplaced() -> Sources {
  Sources {
    layout: Layout { places: [6, 0, 1, 7, 2, 3, 4, 5, 8].map(id => collation.Place { id }) },
    manuscripts: [
      ("A", manuscript("b c x y z", [2, 3, 4, 5, 8])),
      ("B", manuscript("[...] x y [...]", [6, 0, 1, 7])),
    ],
  }
}

fn manuscript(source: Str, places: [Size] = []) -> Manuscript {
  Manuscript { description: "", transcriber: "ann", source, places }
}

// Where a comment on some of those places goes, if B is sent again as `source`.
fn followed(quote: Str, first: Size, last: Size, source: Str) -> (Size, Size)? {
  comment = Comment { commentator: "Rashi", quote, text: "", first, last, entered_by: "ann" }
  shift = try misplaced().put("B", manuscript(source)).shift
  moved = try shift.follow(comment)
  (moved.first, moved.last)
}

test "a comment goes with its words, even if they're corrected or it quotes others" {
  expect followed("x y", 0, 1, "[...] x y [...]") == (4, 5)
  expect followed("y", 1, 1, "[...] c x y [...]") == (5, 5)
  expect followed("other", 0, 1, "[...] x y [...]") == (4, 5)
}

test "a comment stays if it's on another manuscript's words too, or if the wrong file is sent" {
  expect followed("b", 0, 2, "[...] x y [...]") is none
  expect followed("other", 0, 2, "[...] x y [...]") is none
  expect followed("x", 0, 0, "p q b c x r s") is none
}
