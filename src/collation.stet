// A text's manuscripts, lined up in a table. Each has a row, and each place in the layout is a
// column.
import ./gaps
import ./layout { Layout }
import ./span { Span }
import ./transcription { Transcription, Word }
import ./witness { Account, Cell, Witness }

// `source` is the transcription as it was sent, and `places` has the id of each word's place.
pub data Manuscript { description: Text, transcriber: Text, source: Text, places: List<Size> }

pub fn Manuscript.transcription(self) -> Transcription {
  claim result.is_of(@source)

  transcription.parse(@source) catch _ { panic("a stored transcription is well formed") }
}

// `columns` has the column of each place, by its id. `gap_columns` has the column that stands for
// what's lost at each break.
pub type Collation {
  pub readonly layout: Layout,
  pub readonly columns: List<Size>,
  pub readonly witnesses: List<Witness>,
  gap_columns: Set<Size>,
}
  claim @columns.size == @layout.places.size
  claim every column in @columns { column < @layout.places.size }
  claim every each in @witnesses { each.cells.size == @layout.places.size }

pub fn Collation.new(layout: Layout, manuscripts: [(Text, Manuscript)]) -> Collation {
  claim result.layout == layout and result.is_of(manuscripts)

  // Each place's id leads to its column.
  claim if layout.places.all_distinct(place => place.id) {
    every column, place in layout.places { result.columns.get(place.id) == column }
  }

  columns = layout.columns()
  witnesses = manuscripts.map(((siglum, manuscript)) => manuscript.row(siglum, columns))
  Collation { layout, columns, witnesses, gap_columns: gaps.columns(layout, witnesses) }
}

// The table of some rows that have already been lined up in this layout.
pub fn Collation.of_rows(take layout: Layout, take witnesses: List<Witness>) -> Collation {
  require witnesses.all(each => each.cells.size == layout.places.size)

  gap_columns = gaps.columns(layout, witnesses)
  Collation { columns: layout.columns(), layout, witnesses, gap_columns }
}

// Whether it has a row for each of these manuscripts, with all of its words and their damage.
pub spec fn Collation.is_of(self, manuscripts: [(Text, Manuscript)]) -> Bool {
  @witnesses.size == manuscripts.size and every at, each in @witnesses {
    each.siglum == manuscripts[at].0 and each.has_words(manuscripts[at].1.transcription().words)
  }
}

// `columns` has the column of each place, by its id.
pub fn Manuscript.row(self, siglum: Str, columns: [Size]) -> Witness {
  line_up(siglum, @transcription().words, @places, columns)
}

// The row that has each word in its place.
pub fn line_up(siglum: Str, words: [Word], places: [Size], columns: [Size]) -> Witness {
  claim result.siglum == siglum and result.cells.size == columns.size
  claim result.has_words(words)
  claim every at, word in words {
    places.get(at) is some(id)
      and columns.get(id) is some(column)
      and result.cells.get(column)?.text == word.text
  }

  var slots = List<Word?>.filled(columns.size, none), next = 0
  for at, word in words {
    invariant slots.size == columns.size and 0 <= next <= slots.size
    invariant slots[..next].filter_map(slot => slot) == words[..at]
    invariant every column in next..slots.size { slots[column] is none }
    invariant every i in 0..at {
      places.get(i) is some(id)
        and columns.get(id) is some(column)
        and column < next
        and slots[column] == words[i]
    }

    column = columns[places[at]]
    if column < next { panic("a manuscript's places are in the layout's order") }
    slots[column] = word
    next = column + 1
  }

  Witness { siglum, cells: witness.cells(slots) }
}

pub fn Collation.size(self) -> Size { @layout.places.size }

// A manuscript's cells, or no cells if the text doesn't have it.
pub fn Collation.cells_of(self, siglum: Str) -> [Cell] {
  from self

  (@witnesses.first_where(each => each.siglum == siglum) else return []).cells
}

pub fn Collation.is_vacant(self, column: Size) -> Bool {
  gaps.is_vacant(@witnesses, @gap_columns, column)
}

// Whether each column from `from` up to `to` is vacant, or has one legible word in every
// manuscript.
pub spec fn Collation.is_common(self, from: Int, to: Int) -> Bool {
  0 <= from <= to <= @size() and every column in from..to {
    every each in @witnesses {
      each.cells[column].text == @witnesses[0].cells[column].text
        and (each.cells[column].text is none or not each.cells[column].is_damaged)
    }
  }
}

// The columns from one place through another.
pub fn Collation.span(self, first: Int, last: Int) -> Span? {
  Span.through(try @columns.get(first), try @columns.get(last))
}

pub spec fn Collation.has_accounts(self, accounts: [Account], from: Int, to: Int) -> Bool {
  accounts.size == @witnesses.size
    and every at, each in accounts { each.is_of(@witnesses[at], from, to) }
}

pub fn Collation.accounts(self, from: Size, to: Size) -> List<Account> {
  claim @has_accounts(result, from, to)

  @witnesses.map(each => each.account(from, to))
}
