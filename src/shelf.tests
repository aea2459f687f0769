// What the tests that need no server share: a text's manuscripts in memory, and ways to make some.
import ./choices { Pick }
import ./collation { Collation, Manuscript }
import ./commentary { Comment }
import ./edition { Edition }
import ./layout { Layout, Place }
import ./likeness { Base }
import ./revision { Sent, Sources }

pub data Shelf { layout: Layout = Layout {}, manuscripts: List<(Text, Manuscript)> = [] }

pub fn manuscript(source: Str, places: [Size]) -> Manuscript {
  Manuscript { description: "", transcriber: "ann", source, places }
}

// The manuscripts are called A, B, C and so on.
pub fn Shelf.of(sources: [Str]) -> Shelf {
  var shelf = Shelf {}
  for at, source in sources { shelf.put("ABCDEFGH"[at..at + 1], source) }
  shelf
}

// A text with this many places, whose manuscripts' words are in the given ones, however badly.
pub fn Shelf.stored(size: Size, rows: [(Str, List<Size>)]) -> Shelf {
  var shelf = Shelf { layout: Layout { places: List.filled_by(size, id => Place { id }) } }
  for at, (source, places) in rows {
    shelf.manuscripts.push(("ABCDEFGH"[at..at + 1], manuscript(source, places)))
  }

  shelf
}

pub fn Shelf.collation(self) -> Collation { Collation(@layout, @manuscripts) }

// The place of each of a manuscript's words.
pub fn Shelf.places(self, siglum: Str) -> List<Size> {
  @manuscripts.first_where(each => each.0 == siglum)?.1.places else panic("no such manuscript")
}

fn Shelf.sources(self) -> Sources { Sources { layout: @layout, manuscripts: @manuscripts } }

pub fn Shelf.put(edit self, siglum: Str, source: Str) {
  revised = @sources().put(Sent(siglum, source))
  @layout = revised.layout
  @manuscripts.retain(((each, _)) => each != siglum)
  @manuscripts.push((siglum, manuscript(source, revised.places)))
  @manuscripts.sort_by(((each, _)) => each[..])
}

pub fn Shelf.remove(edit self, siglum: Str) {
  @layout = @sources().remove(siglum)
  @manuscripts.retain(((each, _)) => each != siglum)
}

// Each pick is a choice from one place through another.
pub fn published(
  shelf: Shelf,
  picks: [(Int, Int, Pick)] = [],
  comments: [Comment] = [],
  base: Base? = none,
) -> Edition {
  collated = shelf.collation()
  made = picks.map(((first, last, pick)) => choices.choose(collated, first, last, pick))
  edition.build(collated, shelf.manuscripts, made, comments, base)
}

pub fn by_points(sigla: [Text]) -> Base { Base { manuscripts: sigla, ignore: :points } }

pub fn comment_on(quote: Str, first: Size, last: Size) -> Comment {
  Comment { commentator: "Rashi", quote, text: "…", first, last, entered_by: "ann" }
}

// The words "w{from}" up to "w{to}".
pub fn numbered(from: Int, to: Int) -> Text {
  List.filled_by(to - from, i => "w{from + i}").join(" ")
}

pub type OneOfFour = Int where 0 <= it <= 3

// A drawn change to one of four manuscripts. `T` is what its transcription is made from.
pub type Upload<T> = put(OneOfFour, T) | remove(OneOfFour)

pub fn Shelf.apply<T>(edit self, upload: Upload<T>, source: fn(T) -> Text) {
  match upload {
    :put(n, drawn) => @put("M{n}", source(drawn))
    :remove(n) => @remove("M{n}")
  }
}

pub table Piece | text: Str {
  a             | "a "
  b             | "b "
  c             | "c\n"
  joined        | "על־"
  hole          | "[...] "
  restored      | "[a hidden b]  "
}

pub fn shelf_after(uploads: [Upload<List<Piece>>]) -> Shelf {
  var shelf = Shelf {}
  for upload in uploads {
    shelf.apply(upload, pieces => pieces.map(piece => piece.text).join("") + "c")
  }

  shelf.put("M0", " a b [...] b c")
  shelf
}

pub type Condition = legible | restored | lost

// A copy of the words "w0" to "w7", each in its own condition.
pub fn worn(conditions: [Condition]) -> Text {
  var words = List.filled_by<Text>(8, at => match conditions[at] {
    :legible => "w{at}"
    :restored => "[w{at}]"
    :lost => "[...]"
  })

  words.dedup()
  words.join(" ")
}

// Each manuscript's row, with "-" for an omission and "?" for damage.
pub fn rows(shelf: Shelf) -> List<Text> {
  shelf.collation().witnesses.map(each => {
    each.cells.map(cell => if cell.is_damaged { "?" } else { cell.text else "-" }).join(" ")
  })
}
