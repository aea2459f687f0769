import ./apparatus { display, Variant }
import ./choices { Pick }
import ./shelf {
  by_points, published, shelf_after, worn, Condition, OneOfFour, Piece, Shelf, Upload,
}

test "there's no edition until every disagreement is settled" {
  expect published(Shelf {}) fails NotReady.no_manuscripts
  shelf = Shelf.of(["a b c d", "x b c y"])
  expect published(shelf) fails NotReady.choices_needed(2)
  expect published(shelf, [(0, 0, :follow("B"))]) fails NotReady.choices_needed(1)
  expect display(published(shelf, [(0, 0, :follow("B")), (3, 3, :follow("A"))]).words) == "x b c d"
}

test "an editor's reading that a manuscript has isn't marked" {
  edition = published(Shelf.of(["a b c", "a x c"]), [(1, 1, :own(["x"]))])
  expect display(edition.words) == "a x c" and edition.apparatus[0].support == ["B"]
}

test "a word that's moved from another passage is the editor's own" {
  expect display(published(Shelf.of(["a b c"]), [(1, 1, :own(["b", "a"]))]).words) == "a b ⟨a⟩ c"
}

test "a legible word isn't the editor's, though its manuscript is damaged in the same passage" {
  edition = published(Shelf.of(["a b [c] d"]), [(0, 3, :own(["a", "b", "c", "d"]))])
  expect display(edition.words) == "a b ⟨c⟩ d"
  expect edition.apparatus is [note] and note.support.is_empty()
  expect edition.apparatus[0].variants.map(each => (each.kind, each.manuscripts))
    == [(:damaged, ["A"])]
  expect edition.rebuild("A") == "a b [c] d"
}

test "the editor's own spelling of a manuscript's word is still marked as the editor's" {
  edition = published(Shelf.of(["a b c"]), [(1, 1, :own(["b!"]))], base: by_points(["A"]))
  expect display(edition.words) == "a ⟨b!⟩ c" and edition.rebuild("A") == "a b c"
  expect edition.apparatus is [note] and note.support.is_empty()
  expect edition.apparatus[0].variants
    == [Variant { kind: :spells, words: ["b"], manuscripts: ["A"] }]
}

fn spans(edition: Edition) -> List<(Size, Size)> {
  edition.apparatus.map(note => (note.from, note.to))
}

test "a spelling has a note of its own, unless it's in a passage with damage" {
  edition = published(Shelf.of(["a, b, c, d,", "a b c d", "a [...]"]), base: by_points(["A"]))
  expect display(edition.words) == "a, b, c, d," and spans(edition) == [(0, 1), (1, 4)]
  expect edition.apparatus[1].variants.map(each => each.kind) == [:spells, :damaged]
}

test "a paseq is printed just if the base has it, and either way is only a spelling" {
  sources = ["אֱלֹהִים ׀ לָאוֹר יוֹם", "אלהים לאור יום"]
  (at, siglum, words): (Int, Text, List<Text>) = each((0, "A", []), (1, "B", ["׀"]))
  edition = published(Shelf.of(sources), base: by_points([siglum]))
  expect display(edition.words) == sources[at] and edition.apparatus.size == 4
  expect edition.apparatus[1].variants.map(each => (each.kind, each.words)) == [(:spells, words)]
  expect edition.rebuild("A") == sources[0] and edition.rebuild("B") == sources[1]
}

type Decision = follow(OneOfFour) | own(List<OneOfFour>)

// Decides each open passage, and any other while there are decisions left.
fn decide(collated: Collation, decisions: [Decision]) -> List<Choice> {
  var made = List<Choice>()
  for at, passage in choices.passages(collated, []) {
    if at >= decisions.size and not passage.needs_choice() { continue }
    legible = passage.accounts.filter(each => not each.is_damaged)
    pick: Pick = match decisions.get(at) else :follow(0) {
      :follow(n) if not legible.is_empty() => :follow(legible[n % legible.size].siglum)
      :follow(_) => continue
      :own(words) => :own(words.map<Text>(n => ["a", "b", "hidden", "new"][n]))
    }

    (first, last) = (collated.layout.places[passage.from], collated.layout.places[passage.to - 1])
    made.push(choices.choose(collated, first.id, last.id, pick))
  }

  made
}

test "whatever is entered and chosen, the spec's three rules hold" (
  uploads: List<Upload<List<Piece>>>,
  decisions: List<Decision>,
) {
  shelf = shelf_after(uploads)
  edition = build(shelf.collation(), shelf.manuscripts, decide(shelf.collation(), decisions), [])
  for word in edition.words {
    if word.word is "hidden" | "new" { expect word.mark == :editor }
    if word.word.contains("[") or word.word.contains("]") { expect word.mark == :gap }
  }

  for (siglum, manuscript) in shelf.manuscripts {
    expect edition.rebuild(siglum) == manuscript.source

    // Walks the manuscript beside the text, to see what's at and around each note.
    words = manuscript.transcription().words
    var at = 0, printed = 0
    for note in edition.apparatus {
      at += note.from - printed
      printed = note.to
      variant = note.variants.first_where(each => each.manuscripts.has(siglum))
      expect note.support.has(siglum) == (variant is none)

      size = variant?.words.size else note.to - note.from
      evidence = if size > 0 {
        words[at..at + size]
      } else {
        words[max(at - 1, 0)..min(at + 1, words.size)]
      }

      if evidence.any(word => word.is_damaged) { expect variant?.kind == :damaged }
      if words.all(word => not word.is_damaged) { expect variant?.kind != :damaged }
      at += size
    }
  }
}

test "what the editor has supplied is released until a manuscript has one of those words" (
  first: [Condition; 8],
  later: [Condition; 8],
) {
  var shelf = Shelf.of([worn(first)])
  collated = shelf.collation()
  missing = List
    .filled_by(8, at => at)
    .chunks_by(at => first[at] == :legible)
    .filter(run => first[run[0]] != :legible)
    .map(run => run.map(at => "w{at}"))
  holes = choices.passages(collated, [])
  made = List.filled_by(holes.size, at => {
    choices.choose(collated, holes[at].from, holes[at].to - 1, :own(missing[at]))
  })

  shelf.put("B", worn(later))
  if List.filled_by(8, at => at).any(at => later[at] == :legible and first[at] != :legible) {
    expect build(shelf.collation(), shelf.manuscripts, made, []) fails NotReady.choices_needed(_)
  } else {
    words = build(shelf.collation(), shelf.manuscripts, made, []).words
    expect display(words.filter(each => each.mark != :gap)).replace("⟨", "").replace("⟩", "")
      == "w0 w1 w2 w3 w4 w5 w6 w7"
  }
}

test "in one choice for a worn text, the editor's words are just those that nobody can read" (
  first: [Condition; 8],
  second: [Condition; 8],
) {
  // Restored words in a row share their brackets, so those in the middle have none of their own.
  shelf = Shelf.of([worn(first).replace("] [w", " w"), worn(second)])
  ids = shelf.layout.places.map(place => place.id)
  edition = published(shelf, [(ids[0], ids[ids.size - 1], :own(List.filled_by(8, at => "w{at}")))])
  for at, each in edition.words {
    expect (each.mark == :editor) == (first[at] != :legible and second[at] != :legible)
  }
}
