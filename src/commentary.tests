import ./client { choose, comment, commented, release, sign_up, text_with, transcribe, with_server }
import ./shelf { comment_on, published, shelf_after, OneOfFour, Piece, Shelf, Upload }

import server/scenarios { anonymous }
import ./apparatus { display }
import ./choices { Pick }
import ./client { choose, comment, release, sign_up, text_with, transcribe, with_server }
import ./edition { Edition }
import ./shelf { comment_on, published, shelf_after, OneOfFour, Piece, Shelf, Upload }

// The words that each comment is attached to, and its explanation.
fn attachments(edition: Edition) -> List<(Text, Text?)> {
  edition.comments.map(each => (display(edition.words[each.from..each.to]), each.explanation?.text))
}

test "a comment is explained only if the edition doesn't print its quote" {
  shelf = Shelf.of(["a b c", "a x c", "a [b] c"])
  comments = [comment_on("a b", 0, 1), comment_on("x", 1, 1), comment_on("q", 2, 2)]
  expect attachments(published(shelf, [(1, 1, :follow("B"))], comments)) == [
    ("a x", "Rashi quotes “a b”, the reading of A. This edition prints “a x”. Damaged here: C."),
    ("x", none),
    ("c", "Rashi quotes “q”, which no manuscript legibly has here. This edition prints “c”."),
  ]
}

test "a comment on words that the edition leaves out stays where they were" {
  edition =
    published(Shelf.of(["a b c b", "a c b"]), [(1, 1, :follow("B"))], [comment_on("b", 1, 1)])
  expect edition.comments[0].from == 1
  expect attachments(edition)
    == [("", "Rashi quotes “b”, the reading of A. This edition has nothing here.")]
}

test "a comment inside the editor's reading keeps to its own words" {
  comments = [comment_on("x", 0, 0), comment_on("y", 1, 1), comment_on("x", 2, 2)]
  edition = published(Shelf.of(["x y x"]), [(0, 2, :own(["p", "q", "y", "x"]))], comments)
  expect attachments(edition).map(((words, why)) => (words, why is none))
    == [("⟨p⟩ ⟨q⟩", false), ("y", true), ("x", true)]
}

test "a comment stays on a word that the editor keeps between two changes" {
  shifted =
    published(Shelf.of(["a b c d"]), [(0, 3, :own(["b", "c", "d", "e"]))], [comment_on("c", 2, 2)])
  expect attachments(shifted) == [("c", none)]

  reading: Pick = :own(["a", "cat", "saw", "the", "big", "hound"])
  comments = [comment_on("the", 0, 0), comment_on("saw", 2, 2)]
  expect attachments(published(Shelf.of(["the cat saw the dog"]), [(0, 4, reading)], comments))
    == [("⟨a⟩", "Rashi quotes “the”, the reading of A. This edition prints “⟨a⟩”."), ("saw", none)]
}

test "a comment that quotes the editor's reading has the words that it adds, and no explanation" {
  shelf = Shelf.of(["a b c"])
  expect attachments(published(shelf, [(1, 1, :own(["x", "b"]))], [comment_on("x b", 1, 1)]))
    == [("⟨x⟩ b", none)]
  expect attachments(published(shelf, [(1, 1, :own(["b", "x"]))], [comment_on("b x", 1, 1)]))
    == [("b ⟨x⟩", none)]
  expect attachments(published(shelf, [(0, 1, :own(["a", "x", "b"]))], [comment_on("a x", 0, 0)]))
    == [("a ⟨x⟩", none)]
}

test "a comment finds its word when another manuscript has the same reading in another place" {
  shelf = Shelf.stored(6, [("b", [2]), ("b [...]", [4, 5])])
  comments = [comment_on("b", 2, 2), comment_on("b", 4, 4)]
  expect attachments(published(shelf, [], comments)) == [("b", none), ("b", none)]
}

test "a comment on a gap is explained, unless the editor supplies its words" {
  shelf = Shelf.of(["a [b] c"])
  expect published(shelf, [], [comment_on("a c", 0, 2)]).comments[0].explanation?.damaged == ["A"]
  expect attachments(published(shelf, [(1, 1, :own(["b"]))], [comment_on("b", 1, 1)]))
    == [("⟨b⟩", none)]
}

// Where the first comment is, and the manuscripts that its explanation names.
fn position(edition: Edition) -> (Size, Size, List<Text>?) {
  first = edition.comments[0]
  (first.from, first.to, first.explanation?.manuscripts)
}

test "a comment goes with its words when the edition has them in another order" {
  shelf = Shelf.of(["נתן לך לא תרצח לא תנאף לא תגנב", "נתן לך לא תנאף לא תרצח לא תגנב"])
  comments = [comment_on("לא תרצח", 2, 3)]
  apart = published(shelf, [(3, 3, :follow("B")), (5, 5, :follow("B"))], comments)
  together = published(shelf, [(3, 5, :follow("B"))], comments)
  for edition in [apart, together] {
    expect position(edition) == (4, 6, ["A"])
    expect attachments(edition)
      == [("לא תרצח", "Rashi quotes “לא תרצח”, which A has in another order.")]
  }
}

test "a comment doesn't go where its manuscript has the same words again, or may have had them" {
  for ending in ["ביום השביעי", "[...]"] {
    shelf = Shelf.of(["ביום השביעי מלאכתו וישבת {ending}", "ביום הששי מלאכתו וישבת ביום השביעי"])
    edition = published(shelf, [(1, 1, :follow("B"))], [comment_on("ביום השביעי", 0, 1)])
    expect position(edition) == (0, 2, ["A"])
    expect edition.comments[0].explanation?.text
      == "Rashi quotes “ביום השביעי”, the reading of A. This edition prints “ביום הששי”."
  }
}

test "each of two words that the editor swaps has its comment" {
  comments = [comment_on("b", 1, 1), comment_on("c", 2, 2)]
  edition = published(Shelf.of(["a b c d"]), [(1, 2, :own(["c", "b"]))], comments)
  for each in edition.comments {
    expect edition.words[each.from..each.to].any(printed => printed.word == each.quote)
    expect each.explanation?.text.contains("has nothing") != true
  }
}

test "a comment goes at most 20 words either way, and only to all of its quote" {
  between = each(18, 19)
  filler = List.filled_by(between, at => "w{at}").join(" ")
  last = between + 1
  later = published(
    Shelf.of(["x y {filler}", "{filler} x y"]),
    [(0, last + 2, :follow("B"))],
    [comment_on("x y", 0, 1)],
  )

  earlier = published(
    Shelf.of(["{filler} x y", "x y {filler}"]),
    [(last + 1, last, :follow("B"))],
    [comment_on("x y", last - 1, last)],
  )

  expect attachments(later)[0].0 == if between == 18 { "x y" } else { "" }
  expect attachments(earlier)[0].0 == attachments(later)[0].0
}

// Where a comment on A's first word is printed, if the editor's own reading replaces all of A.
fn position_in(sources: [Str], quote: Str, reading: [Text]) -> (Size, Size, List<Text>?) {
  shelf = Shelf.of(sources)
  position(
    published(shelf, [(0, shelf.layout.places.size - 1, :own(reading))], [comment_on(quote, 0, 0)])
  )
}

test "a comment goes only to the one spot that has its quote with the same points" {
  expect position_in(["x a b c d"], "x", ["a", "b", "x", "d"]) == (2, 3, ["A"])
  expect position_in(["x a b c d"], "x", ["a", "b", "x-x", "d"]) == (2, 3, ["A"])
  expect position_in(["x a b c d"], "x", ["a", "x", "c", "x"]) == (0, 0, ["A"])
  expect position_in(["x a b x d"], "x", ["a", "b", "x", "x"]) == (3, 4, ["A"])
  expect position_in(["דָּבָר a b c d"], "דָּבָר", ["a", "b", "דֶּבֶר", "d"]) == (0, 0, ["A"])
}

test "an explanation of the order names each manuscript that has the quote, or is damaged there" {
  shelf = Shelf.of(["x a b c", "x a b [c]", "[x] a b c"])
  expect attachments(published(shelf, [(0, 3, :own(["a", "b", "x"]))], [comment_on("x", 0, 0)]))
    == [("x", "Rashi quotes “x”, which A, B have in another order. Damaged where A, B have it: C.")]
}

test "a comment on a word of the manuscript that's followed is attached to just that word" (
  uploads: List<Upload<List<Piece>>>,
  pieces: List<OneOfFour>,
) {
  var shelf = shelf_after(uploads)
  words = pieces.map<Text>(n => ["a", "b", "c", "d"][n]) + ["c"]
  shelf.put("Z", words.join(" "))
  places = shelf.manuscripts[shelf.manuscripts.size - 1].1.places
  comments = List.filled_by(words.size, at => comment_on(words[at], places[at], places[at]))

  // This comes after the comments, and may add places among theirs.
  shelf.put("M1", "d a d b d c d")
  ids = shelf.layout.places.map(place => place.id)
  picks = choices.passages(shelf.collation(), []).map<(Int, Int, Pick)>(passage => {
    (ids[passage.from], ids[passage.to - 1], :follow("Z"))
  })

  edition = published(shelf, picks, comments)
  expect display(edition.words) == words.join(" ")
  for at, each in edition.comments {
    expect (each.from, each.to) == (at, at + 1) and each.explanation is none
  }
}

// What the editor's reading does with one place. B differs from A in every second place.
type Treatment = from_a | from_b | dropped | replaced | preceded

test "a comment on a word that the editor's reading keeps has that word, and no other kept one" (
  treatments: [Treatment; 8],
) {
  a = List.filled_by(8, at => "a{at}")
  b = List.filled_by(8, at => if at % 2 == 0 { a[at] } else { "b{at}" })
  var reading = List<Text>(), comments = List<Comment>()
  for at, treatment in treatments {
    if treatment is :replaced | :preceded { reading.push("new") }
    if treatment is :replaced | :dropped { continue }
    word = if treatment is :from_b { b[at] } else { a[at] }
    reading.push(word)
    comments.push(comment_on(word, at, at))
  }

  edition = published(Shelf.of([a.join(" "), b.join(" ")]), [(0, 7, :own(reading))], comments)
  for each in edition.comments {
    words = edition.words[each.from..each.to].map(printed => printed.word)
    expect words.filter(word => word != "new") == [each.quote] and each.explanation is none
  }
}

type Rank = Int where 0 <= it <= 7
type Arranger = scribe_in_pieces | scribe_at_once | editor

test "however the words are reordered, each comment is on the word that it quotes" (
  ranks: [Rank; 8],
  arranger: Arranger,
) {
  words = List.filled_by(8, at => "w{at}")
  reordered = List.filled_by(8, at => at).sorted_by(at => ranks[at]).map(at => words[at])
  var shelf = Shelf.of([words.join(" ")])
  if arranger is not :editor { shelf.put("B", reordered.join(" ")) }

  ids = shelf.layout.places.map(place => place.id)
  picks: List<(Int, Int, Pick)> = match arranger {
    :scribe_in_pieces => choices.passages(shelf.collation(), []).map<(Int, Int, Pick)>(passage => {
      (ids[passage.from], ids[passage.to - 1], :follow("B"))
    })
    :scribe_at_once => [(ids[0], ids[ids.size - 1], :follow("B"))]
    :editor => [(0, 7, :own(reordered))]
  }

  edition = published(shelf, picks, List.filled_by(8, at => comment_on(words[at], at, at)))
  for each in edition.comments {
    expect edition.words[each.from..each.to].any(printed => printed.word == each.quote)
    if each.explanation is some(explanation) {
      expect explanation.manuscripts == ["A"] and explanation.text.contains("in another order")
    }
  }
}

test "a quote that's in no place or in several needs to be told where it goes" with scenarios {
  with_server(() => {
    ann = sign_up("ann")
    id = text_with(ann, ["a b a " + "c ".repeat(200)])
    expect comment(ann, id, "a").text_at("error") == "quote_ambiguous"
    expect comment(ann, id, "z").text_at("error") == "quote_not_found"
    expect ann.get("/texts/{id}/search?quote=a").int_at("occurrences.1.first") == 2
    expect ann.get("/texts/{id}/search?quote=a&skip=1").int_at("occurrences.size") == 1
    expect sign_up("bo").get("/texts/{id}/search?quote=a").status() == 404
    expect comment(ann, id, "a", (2, 2)).status() == 201
    expect comment(ann, id, "z", (1, 1)).status() == 201
    for at in [(2, 1), (0, 203), (0, 200)] { expect comment(ann, id, "a", at).status() == 400 }
    expect comment(ann, id, "?", (0, 0)).status() == 400
    expect ann.get("/texts/{id}/comments").int_at("comments.size") == 2
  })
}

test "a comment follows its words from one edition to the next" with scenarios {
  with_server(() => {
    ann = sign_up("ann")
    id = text_with(ann, ["ביום השביעי מלאכתו", "ביום הששי מלאכתו"])
    _ = choose(ann, id, `{"first":1,"last":1,"follow":"A"}`)
    expect comment(ann, id, "השביעי").status() == 201
    _ = release(ann, id)

    _ = transcribe(ann, id, "A", "ויכל אלהים ביום השביעי מלאכתו")
    _ = choose(ann, id, `{"first":3,"last":4,"follow":"A"},{"first":1,"last":1,"follow":"B"}`)
    _ = release(ann, id)

    (first, second) = (anonymous().get("/editions/{id}/1"), anonymous().get("/editions/{id}/2"))
    expect first.int_at("comments.0.from") == 1 and not first.contains("explanation")
    expect second.int_at("comments.0.from") == 3 and second.text_at("words.3.word") == "הששי"
    expect second.json_at("comments.0.explanation.manuscripts") == `["A"]`
  })
}

test "a shortened quote has to be given its places, and is explained" with scenarios {
  with_server(() => {
    ann = sign_up("ann")
    id = text_with(ann, ["a b c"])
    refusal = comment(ann, id, "a ... c")
    expect refusal.status() == 409 and refusal.text_at("error") == "quote_not_found"
    expect comment(ann, id, "a ... c", (0, 2)).status() == 201
    expect commented(ann, id) == ["a", "b", "c"]
    expect ann.get("/texts/{id}/preview").text_at("comments.0.explanation.text")
      == "Rashi quotes “a ... c”, which no manuscript legibly has here. This edition prints “a b c”."
  })
}

test "a comment outlasts the only manuscript that had its quote" with scenarios {
  with_server(() => {
    ann = sign_up("ann")
    id = text_with(ann, ["a b c", "a x c"])
    expect comment(ann, id, "x").status() == 201
    expect ann.delete("/texts/{id}/manuscripts/B").status() == 204

    preview = ann.get("/texts/{id}/preview")
    expect commented(ann, id) == ["b"]
    expect preview.json_at("comments.0.explanation.manuscripts") == "[]"
    expect preview.text_at("comments.0.explanation.text")
      == "Rashi quotes “x”, which no manuscript legibly has here. This edition prints “b”."
  })
}
