import ./choices
import ./commentary { Comment }
import ./shelf { Shelf }

test "a page has the text, each kind of note, and the commentary" {
  shelf = Shelf.of([
    "a b c d e f g h i j k l [m]",
    "a x c i j k l [...]",
    "a [b] c d e f g h i j more k l [m]",
  ])

  collated = shelf.collation()
  made = [
    choices.choose(collated, 1, 1, :own(["y"])),
    choices.choose(collated, 3, 7, :follow("A")),
    choices.choose(collated, 13, 13, :follow("A")),
  ]

  comment = Comment {
    commentator: "Rashi",
    quote: "x",
    text: "See there.",
    first: 1,
    last: 1,
    entered_by: "",
  }

  expect render("Letters", edition.build(collated, shelf.manuscripts, made, [comment])) == """
    Letters

    1 a ⟨y⟩ c d e f g h i j
    2 k l [...]

    Manuscripts
    A
    B
    C

    Apparatus
    1 ⟨y⟩] editor; b A; x B; damaged in C ([b])
    1 d … h] A C; omitted in B
    1 nothing after j] A B; more C
    2 [...]] lost; damaged in A C ([m]); damaged in B ([...])

    Commentary
    1 Rashi, “x”: See there.
      Rashi quotes “x”, the reading of B. This edition prints “⟨y⟩”. Damaged here: C.

    """
}
