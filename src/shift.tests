import ./client { comment, legible_places, sign_up, text_with, transcribe, with_server }
import ./shelf { comment_on, manuscript, Shelf }

import tasks
import server/scenarios
import ./client { comment, legible_places, sign_up, text_with, transcribe, with_server }
import ./layout { Layout, Place }
import ./revision { Sent, Sources }
import ./model { source_of, Tokens }
import ./shelf { comment_on, Shelf }

// A has "x y" in places 4 and 5, and B has them in 0 and 1, where it's misplaced.
fn misplaced() -> Sources {
  Sources {
    layout: Layout { places: [6, 0, 1, 7, 2, 3, 4, 5, 8].map(id => Place { id }) },
    manuscripts: [
      ("A", manuscript("b c x y z", [2, 3, 4, 5, 8])),
      ("B", manuscript("[...] x y [...]", [6, 0, 1, 7])),
    ],
  }
}

// Where a comment on some of those places goes, if B is sent again as `source`.
fn followed(quote: Str, first: Size, last: Size, source: Str) -> (Size, Size)? {
  comment = comment_on(quote, first, last)
  shift = try misplaced().put(Sent("B", source)).shift
  moved = try shift.follow(comment)
  (moved.first, moved.last)
}

test "a comment goes with its words, even if they're corrected or it quotes others" {
  expect followed("x y", 0, 1, "[...] x y [...]") == (4, 5)
  expect followed("y", 1, 1, "[...] c x y [...]") == (5, 5)
  expect followed("other", 0, 1, "[...] x y [...]") == (4, 5)
}

test "a comment stays if it's on another manuscript's words too, or if the wrong file is sent" {
  expect followed("b", 0, 2, "[...] x y [...]") is none
  expect followed("other", 0, 2, "[...] x y [...]") is none
  expect followed("x", 0, 0, "p q b c x r s") is none
}

// The first and last of A's new words that a comment moves to, if A is corrected to `source`.
fn after_correction(sources: [Str], quote: Str, at: (Size, Size), source: Str) -> (Int, Int)? {
  Shelf { layout, manuscripts } = Shelf.of(sources)
  revised = Sources { layout, manuscripts }.put(Sent("A", source))
  comment = comment_on(quote, at.0, at.1)

  moved = try (try revised.shift).follow(comment)
  word = (revised.places.find(moved.first), revised.places.find(moved.last))
  (some(first), some(last)) = word else panic("a comment moves to the manuscript's words")
  (first, last)
}

test "a comment goes to its reordered quote, if the manuscript has that once before and after" {
  expect after_correction(["a b c d e f"], "b c", (1, 2), "a d e f b c") == (4, 5)
  expect after_correction(["a b c d e f"], "b", (1, 1), "f e d c b a") == (4, 4)
  expect after_correction(["a b c d e f"], "b", (0, 2), "a d e f b c") == (4, 4)
  expect after_correction(["a b c d e f b c"], "b c", (1, 2), "a d e f b c") is none
  expect after_correction(["a b c d e f"], "b c", (1, 2), "a d e f b c b c") is none
  expect after_correction(["a b c d e f"], "b c", (1, 2), "a d e f b [c]") is none
}

test "a reordering leaves a comment whose quote is still at its places, or never was" {
  expect after_correction(["a b c d e f", "a b c d e f"], "b c", (1, 2), "a d e f b c") is none
  expect after_correction(["a b c d e f"], "f", (1, 1), "a d e f b c") is none
}

test "a comment on more than its quote keeps all of its words when they move together" {
  expect followed("x", 0, 1, "[...] x y [...]") == (4, 5)
}

test "a comment goes with its fragment, when that's sent again and moves" with scenarios {
  with_server(() => {
    ann = sign_up("ann")
    id = text_with(ann, ["[...] b c [...]", "[...] x y [...]"])
    for quote in ["b c", "x y"] { expect comment(ann, id, quote).status() == 201 }
    _ = transcribe(ann, id, "C", "a b c d e f x y z")
    _ = transcribe(ann, id, "A", "[...] b c [...]")
    _ = transcribe(ann, id, "B", "[...] x y [...]")

    preview = ann.get("/texts/{id}/preview")
    expect preview.text_at("text") == "a b c d e f x y z"
    expect [0, 1].map(at => preview.int_at("comments.{at}.from")) == [1, 6]
    expect not preview.contains("explanation")
  })
}

test "a comment goes with its line, when a correction puts the lines in another order"
    with scenarios {
  with_server(() => {
    ann = sign_up("ann")
    id = text_with(ann, ["a b c d e f"])
    _ = comment(ann, id, "b c")
    _ = transcribe(ann, id, "A", "a d e f b c")

    preview = ann.get("/texts/{id}/preview")
    expect (preview.int_at("comments.0.from"), preview.int_at("comments.0.to")) == (4, 6)
    expect not preview.contains("explanation")
  })
}

test "a comment that arrives as its fragment moves is on the fragment's word" with scenarios {
  with_server(() => {
    ann = sign_up("ann")
    fragment = "[...] b c d e f q g h i j k [...]"
    id = text_with(ann, [fragment, "[...] m n o p r s t u v w x y [...]"])
    _ = transcribe(ann, id, "C", "a b c d e f z g h i j k l m n o p r s t u v w x y z")
    before = ann.get("/texts/{id}/search?quote=q").int_at("occurrences.0.first")
    statuses = simulate(only: [], () => {
      tasks.map_index(2, i => {
        if i == 0 {
          transcribe(ann, id, "A", fragment).status()
        } else {
          comment(ann, id, "q").status()
        }
      })
    })

    after = ann.get("/texts/{id}/search?quote=q").int_at("occurrences.0.first")
    expect statuses == [200, 201] and after != before
    expect ann.get("/texts/{id}/comments").int_at("comments.0.at.first") == after
  })
}

test "a comment that's removed as its line moves doesn't come back" with scenarios {
  with_server(() => {
    ann = sign_up("ann")
    id = text_with(ann, ["a b c d e f"])
    path = "/texts/{id}/comments/{comment(ann, id, "b c").text_at("id")}"
    (corrected, removed) = simulate(only: [], () => {
      tasks.all(() => transcribe(ann, id, "A", "a d e f b c"), () => ann.delete(path))
    })

    expect corrected.status() == 200 and removed.status() == 204
    expect ann.get("/texts/{id}/comments").int_at("comments.size") == 0
  })
}

test "sending a manuscript again leaves no comment without the word that it quotes" (
  drawn: [Tokens; 3],
) with scenarios {
  set_time_limit(5m)
  with_server(() => {
    ann = sign_up("ann")
    (first, second) = (source_of(drawn[0]), "[...] {source_of(drawn[1])} [...]")
    id = text_with(ann, [first, second])
    for (place, word) in legible_places(ann, id, 0) + legible_places(ann, id, 1) {
      _ = comment(ann, id, word, (place, place))
    }

    _ = transcribe(ann, id, "C", source_of(drawn[2]))
    _ = transcribe(ann, id, "A", "new {first}")
    _ = transcribe(ann, id, "B", second)

    words = [0, 1, 2].flat_map(column => legible_places(ann, id, column))
    listed = ann.get("/texts/{id}/comments")
    for at in 0..listed.int_at("comments.size") {
      expect words.has(
        (listed.int_at("comments.{at}.at.first"), listed.text_at("comments.{at}.quote"))
      )
    }
  })
}

type Rank = Int where 0 <= it <= 5

test "however a correction reorders its lines, each comment is on just its own line" (
  ranks: [Rank; 6],
  begin_alike: Bool,
) with scenarios {
  set_time_limit(5m)
  with_server(() => {
    ann = sign_up("ann")
    lines = List.filled_by<Text>(6, at => if begin_alike { "not w{at}" } else { "v{at} w{at}" })
    id = text_with(ann, [lines.join("\n")])
    for line in lines { _ = comment(ann, id, line) }
    reordered = List.filled_by(6, at => at).sorted_by(at => ranks[at]).map(at => lines[at])
    _ = transcribe(ann, id, "A", reordered.join("\n"))

    preview = ann.get("/texts/{id}/preview")
    for at, line in reordered {
      expect preview.text_at("comments.{at}.quote") == line
      expect preview.int_at("comments.{at}.from") == at * 2
      expect preview.int_at("comments.{at}.to") == at * 2 + 2
    }

    expect not preview.contains("explanation")
  })
}
