// The editor's base, and which readings it makes alike.
import json { Json }
import ./spelling
import ./witness { Cell }

pub type Ignored = points | spelling

// `manuscripts` has the sigla of those whose spelling is printed, best first.
pub data Base is Json { manuscripts: List<Text>, ignore: Ignored }

// What's left of a legible word once these differences are ignored, or none if nothing is.
pub fn Ignored.form(self, word: Str) -> Text? {
  letters = spelling.letters(word)
  if letters.is_empty() { return none }
  match self {
    :points => letters
    :spelling => spelling.without_inner_vowels(letters)
  }
}

// What a cell is compared by. A word of which nothing is left counts as an omission, and damage
// stays as it is.
pub fn compared(cell: Cell, ignore: Ignored?) -> Cell {
  if ignore is some(given) and cell.text is some(word) and not cell.is_damaged {
    Cell { ..cell, text: given.form(word) }
  } else {
    cell
  }
}

// Without a base, nothing is ignored.
pub fn forms(reading: [Text], base: Base?) -> List<Text> {
  claim result == forms_of(reading, base)

  if base is some(given) { reading.filter_map(word => given.ignore.form(word)) } else { reading }
}

pub spec fn forms_of(reading: [Text], base: Base?) -> [Text] {
  given = base else return reading
  reading.filter_map(word => given.ignore.form(word))
}

pub fn are_alike(one: [Text], other: [Text], base: Base?) -> Bool {
  claim result == (forms_of(one, base) == forms_of(other, base))

  one == other or (base is not none and forms(one, base) == forms(other, base))
}
