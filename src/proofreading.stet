// Where a manuscript has a reading that no other one shares, which is often a transcriber's slip.
import ./collation { Collation }
import ./likeness { Ignored }

// The manuscript that's being proofread, by its row in the collation. If `ignore` is none, words
// are compared byte for byte.
pub data Subject { row: Size, ignore: Ignored? }

// It's legible, so is another manuscript, and no other legible one has what it has.
pub spec fn Subject.is_alone(self, collated: Collation, column: Int) -> Bool {
  rows = collated.witnesses
  @row < rows.size
    and 0 <= column < collated.size()
    and not rows[@row].cells[column].is_damaged
    and (any row, other in rows { row != @row and not other.cells[column].is_damaged })
    and every row, other in rows {
      if row != @row and not other.cells[column].is_damaged {
        not @are_same(other.cells[column].text, rows[@row].cells[column].text)
      }
    }
}

spec fn Subject.are_same(self, one: Text?, other: Text?) -> Bool {
  ignore = @ignore else return one == other
  match (one, other) {
    (some(a), some(b)) => ignore.form(a) == ignore.form(b)
    (some(word), none) | (none, some(word)) => ignore.form(word) is none
    (none, none) => true
  }
}

// What a damaged cell has been restored to neither makes a lone reading there nor hides one.
pub proof fn restorations_change_nothing(
  subject: Subject,
  one: Collation,
  other: Collation,
  column: Size,
) {
  require column < one.size() and column < other.size()
  require one.witnesses.size == other.witnesses.size
  require every row in 0..one.witnesses.size {
    (a, b) = (one.witnesses[row].cells[column], other.witnesses[row].cells[column])
    a == b or (a.is_damaged and b.is_damaged)
  }

  claim subject.is_alone(one, column) == subject.is_alone(other, column)
}

pub fn Subject.stands_alone(self, collated: Collation, column: Size) -> Bool {
  claim result == @is_alone(collated, column)

  own = collated.witnesses[@row].cells[column]
  if own.is_damaged { return false }

  reading = likeness.compared(own, @ignore)
  var is_opposed = false
  for row, other in collated.witnesses {
    cell = other.cells[column]
    if row == @row or cell.is_damaged { continue }
    if likeness.compared(cell, @ignore) == reading { return false }
    is_opposed = true
  }

  is_opposed
}
