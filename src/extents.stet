// Which columns each printed word stands for. That's its extent, and it's how a comment on some
// places finds its words in an edition.
import ./aligner
import ./choices { Passage }
import ./collation { Collation }
import ./span { Span }
import ./witness { are_columns, columns_of, Witness }

// Where each word of a passage's reading stands.
pub fn of_reading(collated: Collation, passage: Passage, reading: [Text]) -> List<Span> {
  proved require passage.from < passage.to
    and collated.has_accounts(passage.accounts, passage.from, passage.to)
  claim are_placed(result, passage, reading, collated)

  var rows = List<List<Int>>()
  for at, each in passage.accounts {
    invariant every row in rows {
      row.size == reading.size and are_columns(row, passage.from, passage.to)
    }

    invariant rows == rows_with(reading, collated.witnesses[..at], passage)

    if each.supports(reading) {
      rows.push(collated.witnesses[at].word_columns(passage.from, passage.to))
    }
  }

  if rows.is_empty() { return estimate(collated, passage, reading) }

  // Two manuscripts may have the same reading in different columns, and a comment may be on either.
  List.filled_by(reading.size, at => reach(rows, at))
}

// The columns from the first to the last that has word `at` of a row.
fn reach(rows: [List<Int>], at: Size) -> Span {
  claim is_reach(result, rows, at)

  var extent = Span.at(rows[0][at])
  for row in rows {
    extent = Span { from: min(extent.from, row[at]), to: max(extent.to, row[at] + 1) }
  }

  extent
}

// The extents of a reading that no manuscript supports. As many of its words as possible are in a
// column where some manuscript has them, and the rest are spread over the columns in between.
fn estimate(collated: Collation, passage: Passage, reading: [Text]) -> List<Span> {
  require passage.from < passage.to <= collated.size()
  claim result.size == reading.size and go_forward(result, passage.from, passage.to)

  columns = List.filled_by(passage.to - passage.from, at => {
    collated.witnesses.filter_map(each => each.cells[passage.from + at].text)
  })

  var placed = List<Span>(), from = passage.from
  for kept in aligner.shared_words(columns, reading) {
    invariant passage.from <= from <= passage.to and go_forward(placed, passage.from, from)

    column = passage.from + kept.column
    placed.append(spread(collated, passage, from, column, count: kept.word - placed.size))
    placed.push(Span.at(column))
    from = column + 1
  }

  placed + spread(collated, passage, from, passage.to, count: reading.size - placed.size)
}

// The extents of `count` new words in some of a passage's columns. If they replace as many of one
// manuscript's, they have its columns, and otherwise each of them stands for all the columns.
fn spread(collated: Collation, passage: Passage, from: Size, to: Size, count: Size) -> List<Span> {
  require passage.from <= from <= to <= passage.to <= collated.size() and passage.from < passage.to
  claim result.size == count
  claim go_forward(result, max(from - 1, passage.from), min(to + 1, passage.to))

  // Words that are added where there's no column go with those on either side, or no comment could
  // reach them.
  if from == to {
    return List.filled(count, Span {
      from: max(from - 1, passage.from),
      to: min(to + 1, passage.to),
    })
  }

  for each in collated.witnesses {
    // A hole's one "word" may cover many columns, so what's supplied for it has to cover them too.
    if each.cells[from..to].any(cell => cell.is_damaged) { continue }
    columns = each.word_columns(from, to)
    if columns.size == count { return columns.map(column => Span.at(column)) }
  }

  List.filled(count, Span { from, to })
}

// Whether each has a column, all are from `from` up to `to`, and neither end ever goes back.
pub spec fn go_forward(placed: [Span], from: Int, to: Int) -> Bool {
  (every each in placed { from <= each.from < each.to <= to }) and every j in 0..placed.size {
    every i in 0..j {
      placed[i].from <= placed[j].from and placed[i].to <= placed[j].to
    }
  }
}

// Whether a reading's words are in order within its passage. If manuscripts support it, each word
// reaches just from the first to the last column in which one of them has that word.
pub spec fn are_placed(
  placed: [Span],
  passage: Passage,
  reading: [Text],
  collated: Collation,
) -> Bool {
  rows = rows_with(reading, collated.witnesses, passage)
  placed.size == reading.size
    and go_forward(placed, passage.from, passage.to)
    and (rows.size == 0 or every at, each in placed { is_reach(each, rows, at) })
}

spec fn is_reach(extent: Span, rows: [List<Int>], at: Int) -> Bool {
  (every row in rows { 0 <= at < row.size and extent.from <= row[at] < extent.to })
    and (any row in rows { row.get(at) == extent.from })
    and any row in rows { row.get(at) == extent.to - 1 }
}

// The columns of the reading's words, in each manuscript that supports it.
spec fn rows_with(reading: [Text], manuscripts: [Witness], passage: Passage) -> [List<Int>] {
  manuscripts
    .filter(
      each => each.is_legible_in(passage.from, passage.to)
        and each.words_in(passage.from, passage.to) == reading
    )
    .map(each => columns_of(each, passage.from, passage.to))
}
