// Finds where the text has to have a gap, though no manuscript has a "[...]" in that column.
import ./layout { Layout }
import ./span { Span }
import ./spelling
import ./transcription { Word }
import ./witness { Witness }

// A break is where one fragment's legible words end and another's begin, and no manuscript runs
// across. Its span has the columns between them, if there are any, and no manuscript has a word
// there.
pub fn breaks(witnesses: [Witness], size: Size) -> List<Span> {
  holes = witnesses.map(each => holes_in(each, witnesses))
  var found = List<Span>(), previous: Size? = none
  for column in 0..size {
    if has_no_word(witnesses, column) { continue }
    if previous is some(before)
        and holes.all(is_hole => is_hole[before] or is_hole[column])
        and witnesses.any(each => not each.cells[before].is_damaged)
        and witnesses.any(each => not each.cells[column].is_damaged) {
      found.push(Span { from: before + 1, to: column })
    }

    previous = column
  }

  found
}

// Whether each column is in one of this manuscript's holes. A restored word beside a hole may
// belong anywhere in it, so it's part of the hole unless a manuscript legibly has that word in its
// column.
fn holes_in(row: Witness, witnesses: [Witness]) -> List<Bool> {
  landmarks = List.filled_by<Word?>(row.cells.size, column => {
    cell = row.cells[column]
    word = try cell.text
    is_guess = cell.is_damaged and not cell.is_hole() and not is_confirmed(word, witnesses, column)
    if is_guess { none } else { Word { text: word, is_damaged: cell.is_hole() } }
  })

  widened = witness.cells(landmarks)
  List.filled_by(row.cells.size, at => row.cells[at].is_hole() or widened[at].is_damaged)
}

fn is_confirmed(restored: Str, witnesses: [Witness], column: Size) -> Bool {
  witnesses.any(each => {
    cell = each.cells[column]
    not cell.is_damaged and cell.text is some(word) and spelling.are_similar(word, restored)
  })
}

// The column that stands for what's lost at each break. It's the oldest place there, so that a
// choice on it outlasts any that are added.
pub fn columns(layout: Layout, witnesses: [Witness]) -> Set<Size> {
  var found = Set<Size>()
  for each in breaks(witnesses, layout.places.size) {
    oldest = layout.places[each.from..each.to].find_min_by(place => place.id) else continue
    found.add(each.from + oldest)
  }

  found
}

fn has_no_word(witnesses: [Witness], column: Size) -> Bool {
  witnesses.all(each => each.cells[column].text is none)
}

// Whether no manuscript has a word in this column any longer, and it doesn't stand for a gap.
pub fn is_vacant(witnesses: [Witness], gap_columns: Set<Size>, column: Size) -> Bool {
  has_no_word(witnesses, column) and not gap_columns.has(column)
}
