// What becomes of a text's places and comments when a manuscript is entered, corrected or removed.
import ./collation { Collation, Manuscript }
import ./layout { Layout, Placed }
import ./placement
import ./shift { Shift }
import ./transcription { Word }
import ./witness { Witness }

// A text's manuscripts, and the layout that their places are in.
pub data Sources { layout: Layout, manuscripts: List<(Text, Manuscript)> }

// A transcription that has been sent, and has no places yet.
pub type Sent { pub readonly siglum: Text, pub readonly source: Text, words: List<Word> }

// Fails if the transcription is malformed.
pub fn Sent.new(siglum: Str, source: Str) -> Sent {
  Sent { siglum, source, words: transcription.parse(source).words }
}

// The new layout, the places of the manuscript's words, and how they've moved if it's a correction.
pub data Revised { layout: Layout, places: List<Size>, shift: Shift? = none }

// Lines the manuscript up with the others, and gives a place to any gap that this opens. Fails if
// the text would have too many places.
pub fn Sources.put(self, sent: Sent) -> Revised {
  Placed { layout: aligned, places } = @place(sent)
  columns = aligned.columns()
  row = collation.line_up(sent.siglum, sent.words, places, columns)
  rows = @rows_except(sent.siglum, columns) + [row]
  layout = aligned.with_gaps(rows)
  last = @manuscript(sent.siglum) else return Revised { layout, places }

  // The revision stays too, so a draft that was read still holds.
  if @is_unchanged_by(sent, places, layout) { return Revised { layout: @layout, places } }

  // A new gap has no word and no comment, so the comments can be moved without it.
  shift = Shift.between(last.row(sent.siglum, columns), row, Collation.of_rows(aligned, rows))
  Revised { layout, places, shift }
}

fn Sources.place(self, sent: Sent) -> Placed {
  collated = Collation(@layout, @manuscripts)
  spots = placement.spots(collated, sent.siglum, sent.words)
  @layout.place(collated.cells_of(sent.siglum), spots)
}

// Whether the text already has just this transcription in these places, and needs no new one.
fn Sources.is_unchanged_by(self, sent: Sent, places: [Size], layout: Layout) -> Bool {
  last = @manuscript(sent.siglum) else return false
  last.source == sent.source and last.places == places and layout.places.size == @layout.places.size
}

pub fn Sources.remove(self, siglum: Str) -> Layout {
  columns = @layout.columns()
  leaving = @manuscript(siglum)?.row(siglum, columns).cells else []
  @layout.without(leaving).with_gaps(@rows_except(siglum, columns))
}

fn Sources.manuscript(self, siglum: Str) -> read Manuscript? {
  (try @manuscripts.first_where(each => each.0 == siglum)).1
}

fn Sources.rows_except(self, left_out: Str, columns: [Size]) -> List<Witness> {
  var rows = List<Witness>()
  for (siglum, manuscript) in @manuscripts {
    if siglum != left_out { rows.push(manuscript.row(siglum, columns)) }
  }

  rows
}
