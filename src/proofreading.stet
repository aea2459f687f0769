// Where a manuscript has a reading that no other one shares, which is often a transcriber's slip.
import ./collation { Collation }
import ./likeness { Ignored }
import ./witness { Cell }

// The manuscript that's being proofread, by its row in the collation. If `ignore` is none, words
// are compared byte for byte.
pub data Subject { row: Size, ignore: Ignored? }

pub fn Subject.stands_alone(self, collated: Collation, column: Size) -> Bool {
  own = collated.witnesses[@row].cells[column]
  if own.is_damaged { return false }

  reading = @reading(own)
  var is_opposed = false
  for row, other in collated.witnesses {
    cell = other.cells[column]
    if row == @row or cell.is_damaged { continue }
    if @reading(cell) == reading { return false }
    is_opposed = true
  }

  is_opposed
}

// What a legible cell is compared by. It's none for an omission, or a word that counts as one.
fn Subject.reading(self, cell: Cell) -> Text? {
  ignore = @ignore else return cell.text
  ignore.form(try cell.text)
}
