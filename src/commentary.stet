// Attaches a comment to an edition's words, and explains it if it quotes something else.
import json { Json }
import ./apparatus { Printed }
import ./choices { Passage }
import ./collation { Collation }
import ./quotation
import ./witness { Witness }

// It discusses the places from `first` through `last`, whatever comes to be printed there.
pub data Comment {
  commentator: Text,
  quote: Text,
  text: Text,
  first: Size,
  last: Size,
  entered_by: Text,
}

// `manuscripts` legibly have the quote, and `damaged` are the others that are damaged there.
pub data Explanation { manuscripts: List<Text>, damaged: List<Text>, text: Text }

// A comment on the printed words from `from` up to `to`. If the edition leaves out all that it
// discusses, the two are equal, and say where that would have been.
pub data Attached is Json {
  commentator: Text,
  quote: Text,
  text: Text,
  from: Size,
  to: Size,
  explanation: Explanation?,
}

// The columns that a printed word stands for.
pub data Extent { from: Size, to: Size }

// `extents` has one for each of the edition's `words`.
pub fn attach(
  comment: Comment,
  collated: Collation,
  words: [Printed],
  extents: [Extent],
) -> Attached {
  (start, end) = collated.span(comment.first, comment.last) else panic("places keep their order")
  from = extents.partition_point(extent => extent.to <= start)
  to = extents.partition_point(extent => extent.from < end)
  printed = words[from..to]
  legible = printed.map<Text?>(each => if each.mark is :gap { none } else { each.word })
  explanation: Explanation? = if quotation.is_in(comment.quote, legible) {
    none
  } else {
    explain(comment, collated, Extent { from: start, to: end }, printed)
  }

  Attached {
    commentator: comment.commentator,
    quote: comment.quote,
    text: comment.text,
    from,
    to,
    explanation,
  }
}

fn explain(
  comment: Comment,
  collated: Collation,
  extent: Extent,
  printed: [Printed],
) -> Explanation {
  var manuscripts = List<Text>(), damaged = List<Text>()
  for each in collated.witnesses {
    cells = each.cells[extent.from..extent.to].filter(cell => cell != witness.omission)
    run = cells.map<Text?>(cell => if cell.is_damaged { none } else { cell.text })
    if quotation.is_in(comment.quote, run) {
      manuscripts.push(each.siglum)
    } else if run.has(none) {
      damaged.push(each.siglum)
    }
  }

  source = if manuscripts.is_empty() {
    "which no manuscript legibly has here"
  } else {
    "the reading of {manuscripts.join(", ")}"
  }

  edition = if printed.is_empty() {
    "has nothing here"
  } else {
    "prints “{apparatus.display(printed)}”"
  }

  var text = "{comment.commentator} quotes “{comment.quote}”, {source}. This edition {edition}."
  if not damaged.is_empty() { text.add(" Damaged here: {damaged.join(", ")}.") }
  Explanation { manuscripts, damaged, text }
}

// Where each word of a passage's reading stands.
pub fn extents(collated: Collation, passage: Passage, reading: [Text]) -> List<Extent> {
  var rows = List<List<Size>>()
  for at, each in passage.accounts {
    if each.supports(reading) { rows.push(filled_columns(collated.witnesses[at], passage)) }
  }

  if rows.is_empty() { return estimate(collated, passage, reading) }

  // Two manuscripts may have the same reading in different columns, and a comment may be on either.
  List.filled_by(reading.size, at => {
    var extent = extent_of(rows[0][at])
    for row in rows {
      extent = Extent { from: min(extent.from, row[at]), to: max(extent.to, row[at] + 1) }
    }

    extent
  })
}

// The extents of a reading that no manuscript supports. The words that it shares with the closest
// one, at its start and its end, are in that manuscript's columns. So are the rest if they replace
// as many, and otherwise each of them stands for all the columns in between.
fn estimate(collated: Collation, passage: Passage, reading: [Text]) -> List<Extent> {
  closest = passage.accounts.find_max_by(each => {
    (start, end) = shared_ends(each.words, reading)
    start + end
  }) else panic("an edition has a manuscript")

  columns = filled_columns(collated.witnesses[closest], passage)
  (start, end) = shared_ends(passage.accounts[closest].words, reading)
  from = if start > 0 { columns[start - 1] + 1 } else { passage.from }
  to = if end > 0 { columns[columns.size - end] } else { passage.to }

  // Words that are added where there's no column go with those on either side, or no comment could
  // reach them.
  between = if from < to {
    Extent { from, to }
  } else {
    Extent { from: max(from - 1, passage.from), to: min(to + 1, passage.to) }
  }

  // A hole's one "word" may cover many columns, so what's supplied for it has to cover them too.
  is_one_for_one = columns.size == reading.size and not passage.accounts[closest].is_damaged
  List.filled_by(reading.size, at => {
    if at < start or is_one_for_one { return extent_of(columns[at]) }
    if at >= reading.size - end {
      extent_of(columns[columns.size - (reading.size - at)])
    } else {
      between
    }
  })
}

pub fn extent_of(column: Size) -> Extent { Extent { from: column, to: column + 1 } }

fn filled_columns(manuscript: Witness, passage: Passage) -> List<Size> {
  var columns = List<Size>()
  for column in passage.from..passage.to {
    if manuscript.cells[column].text is not none { columns.push(column) }
  }

  columns
}

// How many words two readings share at the start, and then how many more at the end.
fn shared_ends(a: [Text], b: [Text]) -> (Int, Int) {
  shorter = min(a.size, b.size)
  var start = 0, end = 0
  while start < shorter and a[start] == b[start] { start += 1 }
  while start + end < shorter and a[a.size - 1 - end] == b[b.size - 1 - end] { end += 1 }
  (start, end)
}
