// Where an edition has "[...]" for what every manuscript has lost.
import json
import server/scenarios
import ./apparatus { display }
import ./client { choose, previewed, sign_up, text_in_order, text_with, transcribe, with_server }
import ./shelf { published, worn, Condition, OneOfFour, Shelf, Upload }

test "what every manuscript has lost is a gap, until the editor supplies it" {
  shelf = Shelf.of(["a b[c] d", "a [bc] d"])
  expect display(published(shelf).words) == "a [...] d"

  supplied = published(shelf, [(1, 1, :own(["bc"]))])
  expect display(supplied.words) == "a ⟨bc⟩ d" and supplied.apparatus[0].support.is_empty()
}

test "there's a gap between two fragments that no manuscript joins" {
  expect display(published(Shelf.of(["[...] c d [...]", "[...] x y [...]"])).words)
    == "[...] x y [...] c d [...]"
  expect display(published(Shelf.of(["a b [...]", "[...] m n [...]", "[...] y z"])).words)
    == "a b [...] m n [...] y z"

  var shelf = Shelf.of(["a b c d", "a b [...]", "[...] c d"])
  expect display(published(shelf).words) == "a b c d"
  shelf.remove("A")
  expect display(published(shelf).words) == "a b [...] c d"
}

test "restored words join two fragments, and so can the editor" {
  expect display(published(Shelf.of(["a [b] [...]", "[...] [a] b c"])).words) == "a b c"

  shelf = Shelf.of(["[...] c d [...]", "[...] x y [...]"])
  expect display(published(shelf, [(6, 6, :own([]))]).words) == "[...] x y c d [...]"
  expect display(published(shelf, [(6, 6, :own(["z"]))]).words) == "[...] x y ⟨z⟩ c d [...]"
}

test "a restored word beside a hole joins nothing, unless another manuscript has it there" {
  (worn, text) = each(
    ("[...] [x] c d", "a b [...] c d"),
    ("[...] [x] [y] c d", "a b [...] c d"),
    ("[...] [b] c d", "a b c d"),
    ("a [x] c d", "a b c d"),
  )

  var shelf = Shelf.of(["a b c d", "a b [...]", worn])
  shelf.remove("A")
  expect display(published(shelf).words) == text
}

test "two words are printed side by side only if a manuscript has them so" (
  uploads: List<Upload<[Bool; 8]>>,
) {
  var shelf = Shelf {}
  for upload in uploads {
    shelf.apply(upload, remains => worn(remains.map<Condition>(is_kept => if is_kept {
      :legible
    } else {
      :lost
    })))

    // Fragments that came out of order may disagree, and then it's for the editor to say.
    words = published(shelf).words catch _ { continue }
    for at in 1..words.size {
      if words[at - 1].mark == :gap or words[at].mark == :gap { continue }
      pair = "{words[at - 1].word} {words[at].word}"
      expect shelf.manuscripts.any(((_, each)) => each.source.contains(pair))
    }
  }
}

// Expects that some manuscript has lost nothing between any two words that are printed side by
// side.
fn expect_gaps(uploads: [Upload<[Condition; 8]>]) {
  var shelf = Shelf {}, copies = Map<OneOfFour, [Condition; 8]>()
  for upload in uploads {
    shelf.apply(upload, conditions => worn(conditions))
    match upload {
      :put(n, conditions) => copies[n] = conditions
      :remove(n) => _ = copies.swap_remove(n)
    }

    words = published(shelf).words catch _ { continue }
    numbers = words.map(each => each.word.trim_prefix("w").to_int())

    // Fragments that share no word may be put in the wrong order, and their holes then aren't
    // these.
    if not numbers.filter_map(number => number).is_sorted() { continue }
    for at in 1..words.size {
      (some(one), some(next)) = (numbers[at - 1], numbers[at]) else continue
      expect copies.any((_, each) => not each[one..next + 1].has(:lost))
    }
  }
}

test "however worn its manuscripts are, the text never runs across a hole that they all have" (
  uploads: List<Upload<[Condition; 8]>>,
) {
  expect_gaps(uploads)
}

// The four digits of `number` in base 3 are the conditions of the first four words.
fn worn_at_start(number: Int) -> [Condition; 8] {
  var conditions = [Condition.legible; 8]
  for at in 0..4 { conditions[at] = Condition.all[number / 3.pow(at) % 3] }
  conditions
}

test "no two manuscripts that are worn in four words are run across a hole that both have" {
  set_time_limit(120s)
  for first in 0..81 {
    for second in 0..81 {
      expect_gaps([:put(0, worn_at_start(first)), :put(1, worn_at_start(second))])
    }
  }
}

test "a gap opens between two fragments when the manuscript that joined them goes" with scenarios {
  with_server(() => {
    ann = sign_up("ann")
    id = text_with(ann, ["a b c d", "a b [...]", "[...] c d"])
    _ = ann.delete("/texts/{id}/manuscripts/A")
    expect ann.get("/texts/{id}/preview").text_at("text") == "a b [...] c d"
    expect ann.get("/texts/{id}/collation").int_at("places.2.place") == 4
  })
}

test "a hole that every manuscript has is a gap, though a restored word is beside it"
    with scenarios {
  with_server(() => {
    ann = sign_up("ann")
    id = text_in_order(
      ann,
      ["a b c [...] i j k", "a [...] [g] h i j [...]"],
      "AB",
      each("AB", "BA"),
    )
    expect previewed(ann, id) == "a b c [...] h i j k"

    draft = json.parse(ann.get("/texts/{id}/draft").body)
    lost = draft.at("passages").items().filter(each => each.at("status").text() == "lost")
    expect lost.size == 1
    (first, last) = (lost[0].at("first").int(), lost[0].at("last").int())
    _ = choose(ann, id, "\{\"first\":{first},\"last\":{last},\"own\":\"d e\"}")
    expect previewed(ann, id) == "a b c ⟨d⟩ ⟨e⟩ h i j k"

    _ = ann.delete("/texts/{id}/choices/{first}")
    _ = transcribe(ann, id, "C", "a b c h i j k")
    expect previewed(ann, id) == "a b c h i j k"
  })
}

test "a partly restored word doesn't close up the hole in Genesis 1:2" with scenarios {
  with_server(() => {
    ann = sign_up("ann")
    sources = [
      "בראשית ברא אלהים את השמים ואת הארץ [...] על פני המים ויאמר אלהים יהי אור ויהי אור",
      "בראשית ברא אלהים את השמים [...] אל[הים] מרחפת על פני המים ויאמר [...]",
    ]

    id = text_in_order(ann, sources, "AB", each("AB", "BA"))
    expect previewed(ann, id).contains("ואת הארץ [...] מרחפת")
  })
}
