// What a manuscript's words are placed against: a collation's rows, as they'd be if no restoration
// had brackets. So the only damage that placing knows is a hole.
import ./aligner { are_in_order, Column, Kind, Profile, Reading, Spot }
import ./collation { Collation }
import ./gaps
import ./layout { Layout }
import ./transcription { Word }
import ./witness { are_columns, Witness }

pub fn unbracketed(word: Word) -> Word {
  if not word.is_damaged or word.is_hole() { return word }
  Word { text: word.text.replace("[", "").replace("]", "") }
}

fn unbracketed_row(row: Witness) -> Witness {
  claim result.cells.size == row.cells.size

  slots = row.cells.map<Word?>(cell => {
    unbracketed(Word { text: try cell.text, is_damaged: cell.is_damaged })
  })

  Witness { siglum: row.siglum, cells: witness.cells(slots) }
}

pub type Backdrop {
  pub readonly layout: read Layout,
  pub readonly rows: List<Witness>,
  gap_columns: Set<Size>,
}
  claim every row in @rows { row.cells.size == @layout.places.size }

// Its rows are in the collation's order.
pub fn Backdrop.new(collated: Collation) -> Backdrop {
  from collated
  claim result.layout == collated.layout

  rows = collated.witnesses.map(row => unbracketed_row(row))
  Backdrop { layout: collated.layout, gap_columns: gaps.columns(collated.layout, rows), rows }
}

// The same, without one of its rows.
pub fn Backdrop.without(take self, siglum: Str) -> Backdrop {
  claim result.size() == old @size()

  Backdrop { layout, rows: all, gap_columns: _ } = self
  rows = all.into_filtered(row => row.siglum != siglum)
  Backdrop { layout, gap_columns: gaps.columns(layout, rows), rows }
}

pub fn Backdrop.size(self) -> Size { @layout.places.size }

pub fn Backdrop.row(self, siglum: Str) -> read Witness? {
  @rows.first_where(row => row.siglum == siglum)
}

pub fn Backdrop.is_vacant(self, column: Size) -> Bool {
  gaps.is_vacant(@rows, @gap_columns, column)
}

// Whether some manuscript has a word here that isn't a hole.
pub fn Backdrop.has_word(self, column: Size) -> Bool {
  @rows.any(row => row.cells[column].text is not none and not row.cells[column].is_hole())
}

// The aligner's spots for the words of the manuscript `siglum`, if it's shown only these columns.
// It's told what the other manuscripts have in each, and `amend` may change that.
pub fn Backdrop.align(
  self,
  siglum: Str,
  words: [Word],
  columns: [Int],
  amend: fn(Size, edit List<Reading>),
) -> List<Spot> {
  proved require are_columns(columns, 0, @size())
  claim result.size == words.size and are_in_order(result, 0, @size())

  var profile = Profile.new()
  for n, at in columns {
    var readings = @readings_of_others(siglum, at)
    amend(at, edit readings)
    profile.add_column(@column(siglum, at, previous: columns.get(n - 1) else -1), readings)
  }

  aligner.find_spots(profile, words)
    .map(spot => Spot { ..spot, column: columns.get(spot.column) else @size() })
}

fn Backdrop.readings_of_others(self, siglum: Str, column: Size) -> List<Reading> {
  from self

  var readings = List<Reading>()
  for row in @rows {
    if row.siglum == siglum { continue }
    word = row.cells[column].text else continue
    if readings.find_where(seen => seen.word == word) is some(seen) {
      readings[seen].company += 1
    } else {
      readings.push(Reading { word, origin: :other_manuscript, company: 1 })
    }
  }

  readings
}

// `previous` is the column that the aligner has before this one.
fn Backdrop.column(self, siglum: Str, at: Size, previous: Int) -> Column {
  var column = Column { kind: @kind(at) }
  for row in @rows {
    if row.siglum == siglum or row.cells[at] != witness.omission { continue }
    column.omitting += 1
    if row.cells.get(previous) != witness.omission { column.starts_omission = true }
  }

  column
}

fn Backdrop.kind(self, column: Size) -> Kind {
  if @is_vacant(column) { return :vacant }

  legible = @rows.count(row => not row.cells[column].is_hole())
  omitting = @rows.count(row => row.cells[column] == witness.omission)
  if legible == 0 { :hole } else if omitting * 2 > legible { :rare } else { :common }
}
