import server/scenarios { anonymous }
import ./choices { Pick }
import ./client { choose, release, released_notes, set_base, sign_up, text_with, with_server }
import ./commentary { Comment }
import ./shelf { by_points, comment_on, published, Shelf }

test "a page has the text, each kind of note, and the commentary" {
  shelf = Shelf.of([
    "a b c d e f g h i j k l [m]",
    "a x c i j k l [...]",
    "a [b] c d e f g h i j more k l [m]",
  ])

  picks: List<(Int, Int, Pick)> = [
    (1, 1, :own(["y"])),
    (3, 7, :follow("A")),
    (13, 13, :follow("A")),
  ]
  comment = Comment { ..comment_on("x", 1, 1), text: "See there." }

  expect render("Letters", published(shelf, picks, [comment]), each(Style.all)) == """
    Letters

    1 a ⟨y⟩ c d e f g h i j
    2 k l [...]

    Manuscripts
    A
    B
    C

    Apparatus
    1 ⟨y⟩] editor; b A; x B; damaged in C ([b])
    1 d … h] A C; omitted in B
    1 nothing after j] A B; more C
    2 [...]] lost; damaged in A C ([m]); damaged in B ([...])

    Commentary
    1 Rashi, “x”: See there.
      Rashi quotes “x”, the reading of B. This edition prints “⟨y⟩”. Damaged here: C.

    """
}

// How a note cites some of these words, of which those in angle brackets are the editor's.
fn citation(text: Str, from: Size, to: Size) -> Text {
  words = text.words().map(word => match word.strip_prefix("⟨") {
    some(own) => Printed { word: own.trim_suffix("⟩"), mark: :editor }
    none => Printed { word, mark: :attested }
  })

  lemma(words, Note { from, to, support: [], variants: [] }, newest_style)
}

test "the count follows the first word that a note cites, if its line has that word again" {
  text = "a b a c d e f g ⟨c⟩ h a"
  expect citation(text, 0, 1) == "a 1°" and citation(text, 1, 3) == "b a"
  expect citation(text, 2, 4) == "a 2° c" and citation(text, 2, 8) == "a 2° … g"
  expect citation(text, 3, 3) == "nothing after a 2°" and citation(text, 8, 9) == "⟨c⟩ 2°"
  expect citation(text, 10, 11) == "a" and citation(text, 10, 10) == "nothing after h"
  expect citation("על־ פני על־ כן", 2, 4) == "על־ 2° כן" and citation("על־ כן", 0, 2) == "על־כן"
}

// The position of the word that a reader takes a note to start at, or to come after.
fn cited_word(words: [Printed], shown: Str) -> Int {
  cited = shown.replace("nothing after ", "").cut_text("] A;").0.words().list()
  line = (cited[0].to_int() else panic("a note begins with its line")) - 1
  alike = List
    .filled_by(words.size, at => at)
    .filter(at => at / 10 == line and words[at].word == cited[1])
  count = cited.get(2)?.strip_suffix("°")?.to_int()
  expect (count is none) == (alike.size == 1)
  alike[(count else 1) - 1]
}

type Letter = a | b | c | d | e | f
type Start = Int where 1 <= it <= 16
type Length = Int where 0 <= it <= 6

test "a reader can find the word that any note is on" (
  letters: [Letter; 22],
  from: Start,
  length: Length,
) {
  words = letters.map(letter => Printed { word: letter.name, mark: :attested })
  variants: List<Variant> = [Variant { kind: :reads, words: ["x"], manuscripts: ["B"] }]
  note = Note { from, to: from + length, support: ["A"], variants }
  noted = Edition { words, apparatus: [note], manuscripts: [], comments: [] }
  shown = render("Title", noted, newest_style)
  last_line = shown.lines().last() else panic("the page is empty")
  expect cited_word(words, last_line) == if length == 0 { from - 1 } else { from }
}

table Break           | text: Str {
  line_feed           | "\n"
  carriage_return     | "\r"
  windows             | "\r\n"
  vertical_tab        | "\u{b}"
  form_feed           | "\u{c}"
  next_line           | "\u{85}"
  line_separator      | "\u{2028}"
  paragraph_separator | "\u{2029}"
}

// The page of an edition that has `typed` in all that a person types, and in an explanation.
fn page_with(typed: Str) -> Text {
  var shelf = Shelf.of(["a b"])
  shelf.manuscripts[0].1.description = typed
  comment = Comment { ..comment_on(typed, 0, 0), commentator: typed, text: typed }

  render(typed, published(shelf, [], [comment]), newest_style)
}

test "four spaces follow each line break that's typed anywhere, and nothing else changes" (
  breaks: [Break; 2],
) {
  (first, second) = (breaks[0].text, breaks[1].text)
  expect page_with("x{first}y{second}z")
    == page_with("typed").replace("typed", "x{first}    y{second}    z")
}

test "an empty line that's typed is indented too" {
  expect page_with("x\n\ny") == page_with("typed").replace("typed", "x\n    \n    y")
}

// What follows the list of manuscripts, if the base ignores points. Each pick is for one place.
fn after_manuscripts(sources: [Str], sigla: [Text], picks: [(Int, Pick)] = []) -> List<Text> {
  wide = picks.map<(Int, Int, Pick)>(((place, pick)) => (place, place, pick))
  shown = render("Title", published(Shelf.of(sources), wide, base: by_points(sigla)), newest_style)
  shown.lines()[5 + sources.size..].map<Text>(line => line)
}

test "a page names its base, and leaves off the notes that have only spellings" {
  siglum = each("A", "B")
  expect after_manuscripts(["אֱלֹהִים ׀ לָאוֹר יוֹם", "אלהים לאור יום"], [siglum])
    == ["Base: {siglum}, ignoring points"]
  expect after_manuscripts(["a, b, c, d,", "a b c d", "a [...]"], ["A"])
    == ["Base: A, ignoring points", "", "Apparatus", "1 b, c, d,] A (B); damaged in C ([...])"]
  expect after_manuscripts(["a, [b] c,", "a b! c", "a b c"], ["A", "B"])
    == ["Base: A B, ignoring points", "", "Apparatus", "1 b!] B (C); damaged in A ([b])"]
}

test "a note's spellings are in one pair of parentheses, in the order of the manuscripts" {
  sources = ["a b c", "a b, c", "a b! c", "a x c", "a b, c"]
  expect after_manuscripts(sources, ["A"], [(1, :follow("A"))])[3..] == ["1 b] A (B C E); x D"]
  expect after_manuscripts(sources, ["A"], [(1, :own(["b?"]))])[3..]
    == ["1 ⟨b?⟩] editor; b A; b, B E; b! C; x D"]
}

test "a choice with no other reading or omission has its spellings printed in full" {
  expect after_manuscripts(["a b c"], ["A"], [(1, :own(["b!"]))])[3..] == ["1 ⟨b!⟩] editor; b A"]
  expect after_manuscripts(["a b c", "a [b] c", "a b, c"], ["A"], [(1, :follow("C"))])[3..]
    == ["1 b,] C; b A; damaged in B ([b])"]
  expect after_manuscripts(["a ׀ c", "a c"], ["A"], [(1, :follow("A"))])[3..]
    == ["1 ׀] A; omitted in B"]
  expect after_manuscripts(["a b c", "a c", "a b, c"], ["A"], [(1, :follow("A"))])[3..]
    == ["1 b] A (C); omitted in B"]
}

test "a note that no manuscript supports has every manuscript's word, whatever is printed" {
  words = List.filled_by<Text>(3, _ => each("b", "b,", "x", "", "[b]"))
  sources = words.map<Text>(word => "a {word} c") + ["a b! c"]
  shelf = Shelf.of(sources.map<Str>(source => source))
  place = shelf.places("D")[1]
  printed: Text = each("b?", "x?", "y")
  note = after_manuscripts(sources.map<Str>(source => source), ["A"], [(place, :own([printed]))])[3]
  expect note.starts_with("1 ⟨{printed}⟩] editor; ") and note.contains("b! D")
  for word in words {
    expect word.is_empty() or note.contains(" {word} ") or note.contains("({word})")
  }
}

test "a note on the page says which of two like words it's on" with scenarios {
  with_server(() => {
    ann = sign_up("ann")
    id = text_with(ann, ["a b a c", "a b x c"])
    _ = choose(ann, id, `{"first":2,"last":2,"follow":"A"}`)
    _ = release(ann, id)
    expect anonymous().get("/editions/{id}/1/page").body.contains("\n1 a 2°] A; x B\n")
  })
}

test "a comment's second line doesn't pass for a note, and the JSON keeps it as typed"
    with scenarios {
  with_server(() => {
    ann = sign_up("ann")
    id = text_with(ann, ["a b a c", "a b x c"])
    _ = choose(ann, id, `{"first":2,"last":2,"follow":"A"}`)
    _ = ann.post(
      "/texts/{id}/comments",
      `{"commentator":"R","quote":"b","text":"one\n1 c] A; z B"}`,
    )
    _ = release(ann, id)

    expect anonymous()
      .get("/editions/{id}/1/page").body
      .ends_with("1 a 2°] A; x B\n\nCommentary\n1 R, “b”: one\n    1 c] A; z B\n")
    expect anonymous().get("/editions/{id}/1").text_at("comments.0.text") == "one\n1 c] A; z B"
  })
}

test "the page shows the word that the editor emended" with scenarios {
  with_server(() => {
    ann = sign_up("ann")
    id = text_with(ann, ["קְרָא וְאָמַר מָה", "קרא ואומרה מה"], "LQ")
    _ = set_base(ann, id, ["L"], "spelling")
    _ = choose(ann, id, `{"first":1,"last":1,"own":"וָאֹמַר"}`)
    expect released_notes(ann, id) == ["1 ⟨וָאֹמַר⟩] editor; וְאָמַר L; ואומרה Q"]
    shown = anonymous().get("/editions/{id}/1")
    expect shown.text_at("apparatus.1.variants.0.kind") == "spells"
    expect shown.text_at("apparatus.1.variants.1.kind") == "reads"

    _ = choose(ann, id, `{"first":1,"last":1,"follow":"Q"}`)
    expect released_notes(ann, id) == ["1 ואומרה] Q; וְאָמַר L"]
  })
}
