// A text's manuscripts in memory, for tests that need no server.
import ./collation { Collation, Layout, Manuscript }
import ./revision { Sources }

pub data Shelf { layout: Layout = Layout {}, manuscripts: List<(Text, Manuscript)> = [] }

// The manuscripts are called A, B, C and so on.
pub fn Shelf.of(sources: [Str]) -> Shelf {
  var shelf = Shelf {}
  for at, source in sources { shelf.put("ABCDEFGH"[at..at + 1], source) }
  shelf
}

pub fn Shelf.collation(self) -> Collation { Collation(@layout, @manuscripts) }

// The place of each of a manuscript's words.
pub fn Shelf.places(self, siglum: Str) -> List<Size> {
  @manuscripts.first_where(each => each.0 == siglum)?.1.places else panic("no such manuscript")
}

fn Shelf.sources(self) -> Sources { Sources { layout: @layout, manuscripts: @manuscripts } }

pub fn Shelf.put(edit self, siglum: Str, source: Str) {
  sent = Manuscript { description: "", transcriber: "ann", source, places: [] }
  placed = @sources().put(siglum, sent)
  @layout = placed.layout
  @manuscripts.retain(((each, _)) => each != siglum)
  @manuscripts.push((siglum, Manuscript { ..sent, places: placed.places }))
  @manuscripts.sort_by(((each, _)) => each[..])
}

pub fn Shelf.remove(edit self, siglum: Str) {
  @layout = @sources().remove(siglum)
  @manuscripts.retain(((each, _)) => each != siglum)
}
