import json
import random
import server/scenarios { TestClient }
import ./client {
  all_listed, comment, commented, describe, follow_wherever_asked, is_explained, legible_places,
  open_places, previewed, released_notes, sign_up, text_in_order, text_with, transcribe,
  with_server,
}
import ./model { Few }
import ./proofreading { Subject }
import ./shelf { numbered, rows, Shelf }

test "a changed word is paired with what most manuscripts have" {
  expect rows(Shelf.of(["a b c", "a b c", "a b q c", "a x c"]))[3] == "a x - c"
  expect rows(Shelf.of(["a b c", "a b c", "a q b c", "a x c"]))[3] == "a - x c"
}

test "fragments may come before the whole text" {
  expect rows(Shelf.of(["a b [...]", "[...] e f", "a b c d e f"]))
    == ["a b ? ? ? ?", "? ? ? ? e f", "a b c d e f"]
}

test "a fragment moves to its proper place when it's sent again" {
  var shelf = Shelf.of(["[...] x y [...]", "a b c d e f"])
  shelf.put("B", "a b c d e f x y z")
  shelf.put("A", "[...] x y [...]")
  expect rows(shelf) == ["? ? ? ? ? ? x y ?", "a b c d e f x y z"]
}

test "words keep their places through a correction, a wrong file and a removal" {
  var shelf = Shelf.of(["a b c d"])
  shelf.put("A", "new a b x d")
  expect shelf.manuscripts[0].1.places == [4, 0, 1, 2, 3]

  shelf.put("A", "p q r s t u v")
  shelf.remove("A")
  shelf.put("L", "b c d")
  expect shelf.manuscripts[0].1.places == [1, 2, 3]
}

// The number of columns in which legible manuscripts differ, by a word or by an omission.
fn disputes(shelf: Shelf) -> Int {
  collated = shelf.collation()
  var count = 0
  for column in 0..collated.size() {
    legible = collated.witnesses.map(each => each.cells[column]).filter(cell => not cell.is_damaged)
    if legible.any(cell => cell != legible[0]) { count += 1 }
  }

  count
}

test "a fragment of a book finds its place, though none of its words is rare" {
  formula = "x y z ".repeat(15)
  book = "{numbered(0, 1_000)} {formula} {numbered(1_000, 24_000)}"
  expect disputes(Shelf.of([book, "[...] {formula} [...]"])) == 0
}

test "a long fragment moves to its proper place when it's sent again" {
  (early, late) = ("[...] {numbered(0, 1_100)} [...]", "[...] {numbered(1_500, 2_700)} [...]")
  for fragments in [[early, late], [late, early]] {
    var shelf = Shelf.of([fragments[0], fragments[1], numbered(0, 3_000)])
    shelf.put("A", fragments[0])
    shelf.put("B", fragments[1])
    expect disputes(shelf) == 0
  }
}

type Vocabulary = Int where 10 <= it <= 5_000
type Position = Int where 0 <= it < 2_500
type Length = Int where 500 <= it <= 900

// Its changed word is one that's found just once in the book, and anywhere in it.
test "a fragment differs from its book only where its scribe did" (
  seed: u32,
  vocabulary: Vocabulary,
  start: Position,
  length: Length,
  elsewhere: Position,
) {
  set_time_limit(120s)
  var rng = random.new(seed)
  var book = List.filled_by(3_400, _ => "w{rng.below(vocabulary)}")
  book[elsewhere] = "rare"
  var fragment = copy book[start..start + length]
  fragment[length / 2] = "rare"
  expect disputes(Shelf.of([book.join(" "), "[...] {fragment.join(" ")} [...]"])) <= 1
}

table Scrap  | text: Str | plain: Str {
  a          | "a"       | "a"
  b          | "b"       | "b"
  c          | "c"       | "c"
  long       | "de"      | "de"
  restored_a | "[a]"     | "a"
  restored_b | "[b]"     | "b"
  half_lost  | "d[e]"    | "de"
  guessed    | "[c x a]" | "c x a"
  hole       | "[...]"   | "[...]"
}

type Scraps = List<Scrap> where 1 <= it.size <= 9

test "a manuscript's words go where they'd go if no restoration had brackets" (
  sendings: List<(Few, Scraps)>,
) {
  var shelf = Shelf {}, plain_sources = Map<Text, Text>()
  for (n, scraps) in sendings {
    var plain = copy shelf
    for edit (siglum, manuscript) in plain.manuscripts { manuscript.source = plain_sources[siglum] }

    siglum = "M{n}"
    plain_sources[siglum] = scraps.map(each => each.plain).join(" ")
    plain.put(siglum, plain_sources[siglum])
    shelf.put(siglum, source_of(scraps))
    expect shelf.places(siglum) == plain.places(siglum)
  }
}

// Whether each of A's words that begins with "x" is in the place of B's word with that number.
fn are_variants_paired(shelf: Shelf) -> Bool {
  [worn, other] = shelf.collation().witnesses else panic("there are two manuscripts")
  List.filled_by(worn.cells.size, at => at).all(at => {
    number = worn.cells[at].text?.strip_prefix("x") else return true
    other.cells[at].text == "w{number}"
  })
}

test "a variant of any length beside a hole is set against the other's words, in either order" {
  (before, lost, after) = (each(0..6), each(0..4), each(0..6))
  (start, end) = (3 + before, 3 + before + lost)
  variants = (numbered(3, start).replace("w", "x"), numbered(end, end + after).replace("w", "x"))
  (head, tail) = (numbered(0, 3), numbered(end + after, end + after + 3))
  worn = "{head} {variants.0} [...] {variants.1} {tail}"
  whole = "{head} {numbered(3, end + after)} {tail}"
  other = each(whole, "[...] {whole} [...]")

  var shelf = Shelf {}
  for siglum in each(["A", "B"], ["B", "A"]) {
    shelf.put(siglum, if siglum == "A" { worn } else { other })
  }

  expect are_variants_paired(shelf)
}

test "a variant is set against the other's words where both manuscripts have a hole beside it" {
  (size, is_after) = (each(1..6), each(true, false))
  sources = ["x", "w"].map<Text>(letter => {
    variant = numbered(0, size).replace("w", letter)
    if is_after { "a b [...] {variant} y z" } else { "a b {variant} [...] y z" }
  })

  expect are_variants_paired(Shelf.of([sources[0], sources[1]]))
}

// The number of places where a manuscript stands alone.
fn lone_count(shelf: Shelf, siglum: Str) -> Int {
  collated = shelf.collation()
  row = collated.witnesses.find_where(each => each.siglum == siglum) else panic("no such siglum")
  subject = Subject { row, ignore: none }
  List.filled_by(collated.size(), at => at).count(at => subject.stands_alone(collated, at))
}

fn source_of(scraps: Scraps) -> Text { scraps.map(each => each.text).join(" ") }

test "an exact copy never stands alone, whatever else is sent before, between and after" (
  original: Scraps,
  sendings: (List<(Few, Scraps)>, List<(Few, Scraps)>, List<(Few, Scraps)>),
) {
  source = original.map(each => if each is :hole { "e" } else { each.plain }).join(" ")
  var shelf = Shelf {}
  for (n, scraps) in sendings.0 { shelf.put("M{n}", source_of(scraps)) }
  shelf.put("A", source)
  for (n, scraps) in sendings.1 { shelf.put("M{n}", source_of(scraps)) }
  shelf.put("B", source)
  expect shelf.places("A") == shelf.places("B") and lone_count(shelf, "B") == 0

  for (n, scraps) in sendings.2 {
    shelf.put("M{n}", source_of(scraps))
    shelf.put(if n % 2 == 0 { "A" } else { "B" }, source)
    expect shelf.places("A") == shelf.places("B") and lone_count(shelf, "B") == 0
  }
}

// A word that's changed or added right at the doubled ones can share a place with one of them, and
// then the right manuscript really is alone in having nothing there.
test "where one copy doubles some words and another has a slip, the right one never stands alone" {
  (start, size, slip) = (each(1..5), each(1..3), each(0..9))
  is_apart = slip < start - 1 or slip > start + size
  slip_text: Str = if is_apart { each("", "x", "x w{slip}") } else { "" }
  doubled = "{numbered(0, start + size)} {numbered(start, 9)}"
  slipped = "{numbered(0, slip)} {slip_text} {numbered(slip + 1, 9)}"
  sources = Map.of([("A", numbered(0, 9)), ("B", doubled), ("C", slipped)], each => each)

  var shelf = Shelf {}
  for siglum in each("A B C", "A C B", "B A C", "B C A", "C A B", "C B A").split(' ') {
    shelf.put(siglum, sources[siglum])
  }

  expect lone_count(shelf, "A") == 0
}

test "an exact copy goes with the undamaged original, wherever a restored one was stored" {
  var shelf = Shelf.stored(4, [("a [b] c", [0, 1, 3]), ("a b c", [0, 2, 3])])
  shelf.put("C", "a b c")
  expect shelf.places("C") == shelf.places("B")
}

// Whether the others agree with a manuscript more than they did, by any plain measure.
fn fits_better(before: Shelf, after: Shelf, siglum: Str) -> Bool {
  (was, now) = (agreement(before, siglum), agreement(after, siglum))
  now.0 > was.0 or now.1 > was.1 or now.2 < was.2
}

// With brackets left aside: how many of its words another manuscript has in the same place, how
// many words of the others that comes to, and how many places are a word against only omissions.
fn agreement(shelf: Shelf, siglum: Str) -> (Int, Int, Int) {
  collated = shelf.collation()
  rows = Backdrop(collated).rows
  own = rows.first_where(each => each.siglum == siglum) else panic("no such siglum")
  var shared = 0, company = 0, unpaired = 0
  for column, cell in own.cells {
    others = rows.filter(each => each.siglum != siglum).map(each => each.cells[column])
    legible = others.filter(other => not other.is_damaged)
    if cell.is_damaged or legible.is_empty() { continue }
    if cell.text is not none {
      company += legible.count(other => other == cell)
      if legible.has(cell) { shared += 1 }
    }

    if legible.all(other => (other == witness.omission) != (cell == witness.omission)) {
      unpaired += 1
    }
  }

  (shared, company, unpaired)
}

test "a manuscript that's sent again changes nothing, unless it fits better elsewhere" (
  sendings: List<(Few, Scraps)>,
) {
  var shelf = Shelf {}
  for (n, scraps) in sendings {
    shelf.put("M{n}", source_of(scraps))
    for (siglum, manuscript) in copy shelf.manuscripts {
      var again = copy shelf
      again.put(siglum, manuscript.source)
      expect again == shelf or fits_better(shelf, again, siglum)
    }
  }
}

test "a correction of one or two words moves no other, though another manuscript doubles some" {
  (start, size, entered) = (each(1..5), each(1..3), each("A B", "B A"))
  var shelf = Shelf {}
  for siglum in entered.split(' ') {
    shelf.put(
      siglum,
      if siglum == "A" {
        numbered(0, 7)
      } else {
        "{numbered(0, start + size)} {numbered(start, 7)}"
      },
    )
  }

  before = shelf.places("A")
  changed = [each(0..7), each(0..7)]
  shelf.put("A", List.filled_by(7, at => if changed.has(at) { "x{at}" } else { "w{at}" }).join(" "))
  for at in 0..7 {
    expect changed.has(at) or shelf.places("A")[at] == before[at]
  }
}

test "words that were stored in the wrong places are mended when their manuscript is sent again" {
  beside_restoration = Shelf.stored(8, [
    ("a b c d e f g h", [0, 1, 2, 3, 4, 5, 6, 7]),
    ("[...] y [f] g h", [0, 1, 5, 6, 7]),
  ])

  after_hole = Shelf.stored(5, [("a [...] x d", [0, 1, 3, 4]), ("a b c d", [0, 1, 2, 4])])
  doubled = Shelf.stored(5, [
    ("a b c d", [0, 2, 3, 4]),
    ("a b b c d", [0, 1, 2, 3, 4]),
    ("a b c x", [0, 1, 3, 4]),
  ])

  (stored, row, mended) = each(
    (beside_restoration, 1, "a b c d e f g h / ? ? ? ? y ? g h"),
    (after_hole, 0, "a ? x - d / a b c - d"),
    (after_hole, 1, "a ? ? x d / a b - c d"),
    (doubled, 0, "a b - c d / a b b c d / a b - c x"),
    (doubled, 2, "a - b c d / a b b c d / a - b c x"),
  )

  var shelf = copy stored
  (siglum, manuscript) = stored.manuscripts[row]
  shelf.put(siglum, manuscript.source)
  expect rows(shelf).join(" / ") == mended
}

// The rest go through the routes, and on to what a reader would see.

test "a variant beside a restored word is set against the word beside that" with scenarios {
  with_server(() => {
    ann = sign_up("ann")
    (whole, worn, place, note) = each(
      ("a b c d e f g h", "[...] y [f] g h", 4, "1 e] M; y Q"),
      (
        "ויקרא אלהים ליבשה ארץ ולמקוה המים קרא ימים וירא אלהים כי טוב",
        "[...] הנהר ק[רא] ימים וירא [...]",
        5,
        "1 המים] M; הנהר Q",
      ),
    )

    id = text_with(ann, [whole, worn], "MQ")
    expect all_listed(ann, id, "alone=Q") == [place]
    follow_wherever_asked(ann, id, "M")
    expect released_notes(ann, id).has(note)
  })
}

test "a variant beside a restored word doesn't support a far word inside its own hole"
    with scenarios {
  with_server(() => {
    ann = sign_up("ann")
    alphabet = "a b c d e f g h i j k l m n o p q r s t u v w x y z"
    late = text_with(ann, [alphabet, "[...] b [x] y z"], "MQ")
    expect all_listed(ann, late, "alone=Q") == [22] and open_places(ann, late) == [22]
    expect ann.get("/texts/{late}/collation").text_at("places.1.cells.1.state") == "damaged"

    early = text_with(ann, [alphabet, "a b [c] y [...]"], "MQ")
    expect all_listed(ann, early, "alone=Q") == [3]
  })
}

test "what a manuscript lacks beside a restored word is still damaged" with scenarios {
  with_server(() => {
    ann = sign_up("ann")
    id = text_with(ann, ["a b c d e f", "a [b] f"])
    expect legible_places(ann, id, 1) == [(0, "a"), (5, "f")] and open_places(ann, id) == []
    expect not ann.get("/texts/{id}/collation").contains("omitted")
  })
}

test "a variant right after a hole is set against the other manuscript's word" with scenarios {
  with_server(() => {
    ann = sign_up("ann")
    sources = [
      "ויכל [...] הששי מלאכתו אשר עשה וישבת ביום השביעי",
      "ויכל אלהים ביום השביעי מלאכתו אשר עשה [...]",
    ]

    id = text_in_order(ann, sources, "SM", each("SM", "MS"))
    follow_wherever_asked(ann, id, "S")
    expect previewed(ann, id) == "ויכל אלהים ביום הששי מלאכתו אשר עשה וישבת ביום השביעי"
    expect released_notes(ann, id).has("1 הששי] S; השביעי M")
  })
}

test "a comment on the word that a variant after a hole replaces is explained" with scenarios {
  with_server(() => {
    ann = sign_up("ann")
    sources = ["a b c [...] X g h i j", "[...] c d e f g h [...]"]
    id = text_in_order(ann, sources, "AB", each("AB", "BA"))
    _ = comment(ann, id, "f")
    follow_wherever_asked(ann, id, "A")
    expect previewed(ann, id) == "a b c d e X g h i j" and commented(ann, id) == ["X"]
    expect is_explained(ann, id)
    expect ann.get("/texts/{id}/preview").contains("“f”, the reading of B.")
    expect released_notes(ann, id).has("1 X] A; f B")
  })
}

// How often A, B and C each stand alone.
fn lone_counts(editor: TestClient, text: Str) -> List<Int> {
  ["A", "B", "C"].map<Int>(siglum => all_listed(editor, text, "alone={siglum}").size)
}

test "a doubled word is blamed on the manuscript that has it, in any order" with scenarios {
  with_server(() => {
    ann = sign_up("ann")
    entered = each("ABC", "ACB", "BAC", "BCA", "CAB", "CBA")
    id = text_in_order(ann, ["a b c", "a b b c", "a b c"], "ABC", entered)
    expect lone_counts(ann, id) == [0, 1, 0] and open_places(ann, id).size == 1
    follow_wherever_asked(ann, id, "A")
    [note] = json.parse(ann.get("/texts/{id}/preview").body).at("apparatus").items().list()
      else panic("there's one note")
    expect note.at("support").items().map<Text>(each => each.text()) == ["A", "C"]

    near = text_in_order(ann, ["a b c d", "a b b c d", "a b c x"], "ABC", entered)
    expect lone_counts(ann, near) == [0, 1, 1]
  })
}

test "sending a manuscript again keeps the choices and comments on words that weren't touched"
    with scenarios {
  with_server(() => {
    ann = sign_up("ann")
    id = text_with(ann, ["a b c d", "a b c c d"])
    follow_wherever_asked(ann, id, "A")
    _ = comment(ann, id, "c", (2, 2))
    paths = ["/texts/{id}/collation", "/texts/{id}/draft"]
    before = paths.map(path => ann.get(path).body)
    expect describe(ann, id, "a b c d", "Leningrad").text_at("description") == "Leningrad"
    expect paths.map(path => ann.get(path).body) == before and open_places(ann, id) == []
    expect commented(ann, id) == ["c"] and not is_explained(ann, id)

    _ = transcribe(ann, id, "A", "a b c e")
    follow_wherever_asked(ann, id, "A")
    expect previewed(ann, id) == "a b c e"
    expect commented(ann, id) == ["c"] and not is_explained(ann, id)
  })
}

test "a fragment that came before the whole text still moves when it's sent again" with scenarios {
  with_server(() => {
    ann = sign_up("ann")
    id = text_with(ann, ["[...] b c d [...]", "[...] f g h [...]", "a b c d e f g h i"], "FGM")
    _ = transcribe(ann, id, "F", "[...] b c d [...]")
    expect legible_places(ann, id, 0) == legible_places(ann, id, 2)[1..4]
    expect open_places(ann, id) == []
  })
}
