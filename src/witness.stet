// What one manuscript says in each column of a collation, and so whether a passage that it lacks
// was left out by its scribe or lost to damage.
import ./transcription { Word }

// A cell with no text is an omission, unless it's damaged.
pub data Cell { text: Text?, is_damaged: Bool }

pub spec fn Cell.word(self) -> Word? { Word { text: try @text, is_damaged: @is_damaged } }

// Whether there's no telling how many words were here, as there is for one that has been restored.
pub fn Cell.is_hole(self) -> Bool {
  word = @text else return @is_damaged
  @is_damaged and transcription.marks_hole(word)
}

pub const omission = Cell { text: none, is_damaged: false }

pub data Witness { siglum: Text, cells: List<Cell> }

// Its words, legible or not.
pub fn Witness.words(self) -> List<Text> { @cells.filter_map(cell => cell.text) }

// What a manuscript has in a run of columns. If any of it is damaged, it supports no reading, and
// `spared` has those of its words that can still be read.
pub data Account { siglum: Text, words: List<Text>, is_damaged: Bool, spared: List<Text> = [] }

pub fn Account.has_legibly(self, word: Text) -> Bool {
  if @is_damaged { @spared.has(word) } else { @words.has(word) }
}

pub fn Account.supports(self, reading: [Text]) -> Bool { not @is_damaged and @words == reading }

// Whether the nearest word before column `at` is damaged.
spec fn follows_damage(slots: [Word?], at: Int) -> Bool {
  if at <= 0 or at > slots.size { return false }
  if slots[at - 1] is some(word) { word.is_damaged } else { follows_damage(slots, at - 1) }
}

// Whether the nearest word from column `at` on is damaged.
spec fn precedes_damage(slots: [Word?], at: Int) -> Bool {
  decreases slots.size - at

  if at < 0 or at >= slots.size { return false }
  if slots[at] is some(word) { word.is_damaged } else { precedes_damage(slots, at + 1) }
}

// `slots` has the manuscript's word in each column, if any. Nobody knows how much a hole once held,
// so damage spreads over the empty columns on both sides of it, as far as the next word.
pub fn cells(slots: [Word?]) -> List<Cell> {
  claim result.size == slots.size
  claim result.map(cell => cell.word()) == slots
  claim every at in 0..slots.size {
    result[at].text == slots[at]?.text
      and result[at].is_damaged == match slots[at] {
        some(word) => word.is_damaged
        none => follows_damage(slots, at) or precedes_damage(slots, at)
      }
  }

  (after, before) = (damage_from_start(slots), damage_from_end(slots))
  List.filled_by(slots.size, at => Cell {
    text: slots[at]?.text,
    is_damaged: after[at] or before[at],
  })
}

fn damage_from_start(slots: [Word?]) -> List<Bool> {
  claim result.size == slots.size
  claim every at in 0..slots.size { result[at] == follows_damage(slots, at + 1) }

  var flags = List<Bool>(), is_damaged = false
  for slot in slots {
    if slot is some(word) { is_damaged = word.is_damaged }
    flags.push(is_damaged)
  }

  flags
}

fn damage_from_end(slots: [Word?]) -> List<Bool> {
  claim result.size == slots.size
  claim every at in 0..slots.size { result[at] == precedes_damage(slots, at) }

  var flags = List.filled(slots.size, false), is_damaged = false
  for at, slot in reverse slots {
    invariant flags.size == slots.size and is_damaged == precedes_damage(slots, at)

    if slot is some(word) { is_damaged = word.is_damaged }
    flags[at] = is_damaged
  }

  flags
}

// Whether this has just these words, in order, and counts each empty column beside damage as
// damaged.
pub spec fn Witness.has_words(self, words: [Word]) -> Bool {
  slots = @cells.map(cell => cell.word())
  slots.filter_map(slot => slot) == words and every at, cell in @cells {
    if cell.text is none {
      cell.is_damaged == (follows_damage(slots, at) or precedes_damage(slots, at))
    }
  }
}

// The words in the columns from `from` up to `to`, legible or not.
pub spec fn Witness.words_in(self, from: Int, to: Int) -> [Text] {
  if 0 <= from <= to <= @cells.size { @cells[from..to].filter_map(cell => cell.text) } else { [] }
}

pub spec fn Witness.is_legible_in(self, from: Int, to: Int) -> Bool {
  0 <= from <= to <= @cells.size and every at in from..to { not @cells[at].is_damaged }
}

pub spec fn Account.is_of(self, witness: Witness, from: Int, to: Int) -> Bool {
  0 <= from <= to <= witness.cells.size
    and @siglum == witness.siglum
    and @words == witness.words_in(from, to)
    and @is_damaged == not witness.is_legible_in(from, to)
    and every word: Text {
      @has_legibly(word) == witness.cells[from..to].has(Cell { text: word, is_damaged: false })
    }
}

// The columns from `from` up to `to` in which it has a word.
pub fn Witness.word_columns(self, from: Size, to: Size) -> List<Int> {
  require from <= to <= @cells.size
  claim result == columns_of(self, from, to)
  claim are_columns(result, from, to)
  claim result.size == @words_in(from, to).size

  var columns = List<Int>()
  for column in from..to {
    if @cells[column].text is not none { columns.push(column) }
  }

  columns
}

pub spec fn columns_of(manuscript: Witness, from: Int, to: Int) -> List<Int> {
  range_list(from, to).filter(column => manuscript.cells.get(column)?.text is not none)
}

// Whether these are some of the columns from `from` up to `to`, in order.
pub spec fn are_columns(columns: [Int], from: Int, to: Int) -> Bool {
  (every each in columns { from <= each < to }) and every j in 0..columns.size {
    every i in 0..j { columns[i] < columns[j] }
  }
}

pub fn Witness.legible_words(self, from: Size, to: Size) -> List<Text> {
  @cells[from..to].filter(cell => not cell.is_damaged).filter_map(cell => cell.text)
}

pub fn Witness.account(self, from: Size, to: Size) -> Account {
  require from <= to <= @cells.size
  claim result.is_of(self, from, to)

  run = @cells[from..to]
  is_damaged = run.any(cell => cell.is_damaged)
  Account {
    siglum: @siglum,
    words: run.filter_map(cell => cell.text),
    is_damaged,
    spared: if is_damaged { @legible_words(from, to) } else { [] },
  }
}
