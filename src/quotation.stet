// Finds the words that a commentator quotes. Words without letters, such as a paseq that stands
// alone, are passed over on both sides.
import json { Json }
import unicode
import ./collation { Collation }
import ./span { Span }
import ./spelling
import ./witness { Cell }

pub type Quote = Text
  where it.size <= 1_000 and not spelling.letters(it).is_empty(),
    "needs a letter, and at most 1,000 bytes"

// A hyphen is often typed for a maqaf, so any dash parts two words, in a quote or in a manuscript.
fn words_of(text: Str) -> List<Text> {
  unicode
    .split_where(text, c => c.is_space() or is_dash(c))
    .filter(word => spelling.has_letters(word)).map<Text>(word => word)
}

fn is_dash(c: Char) -> Bool {
  // Hebrew is most of the text, and needs no lookup.
  if c is '\u{591}'..='ת' { c == '־' } else { unicode.category(c) is :dash_punctuation }
}

// None stands for damage.
fn parts(word: Text?) -> List<Text?> { words_of(word else return [none]).map<Text?>(part => part) }

// Whether the quote's words come one after another in `run`, where none stands for damage.
pub spec fn appears_in(quote: Str, run: [Text?]) -> Bool {
  wanted = words_of(quote)
  words = run.flat_map(each => parts(each))
  any start in 0..words.size - wanted.size + 1 { is_quoted_at(words, start, wanted) }
}

spec fn is_quoted_at(words: [Text?], start: Int, wanted: [Text]) -> Bool {
  0 <= start <= words.size - wanted.size and every at, quoted in wanted {
    words[start + at] is some(word)
      and word.size <= Size.max_items()  // as every real text is
      and spelling.is_quotation_of(quoted, word)
  }
}

pub fn is_in(quote: Str, run: [Text?]) -> Bool {
  claim result == appears_in(quote, run)

  wanted = words_of(quote)
  words = run.flat_map(each => parts(each))
  for start in 0..words.size - wanted.size + 1 {
    invariant every earlier in 0..start { not is_quoted_at(words, earlier, wanted) }

    if matches_at(words, start, wanted, (quoted, word) => spelling.is_quotation_of(quoted, word)) {
      prove is_quoted_at(words, start, wanted)
      return true
    }
  }

  false
}

fn matches_at(words: [Text?], start: Int, wanted: [Text], fits: fn(Str, Str) -> Bool) -> Bool {
  for at, quoted in wanted {
    if words[start + at] is not some(word) or not fits(quoted, word) { return false }
  }

  true
}

// The places of a quote's first and last words, and the manuscripts that have it there.
pub data Occurrence is Json { first: Size, last: Size, manuscripts: List<Text> }

// Wherever a manuscript legibly has the quote's letters, however pointed, in the text's order.
pub fn find(collated: Collation, quote: Quote) -> List<Occurrence> {
  var found = Map<Span, List<Text>>()
  for each in collated.witnesses {
    for span in spans(quote, each.cells) { found.get_or_insert(span, []).push_unique(each.siglum) }
  }

  found.entry_list().sorted_by(entry => (entry.key.from, entry.key.to)).map(entry => Occurrence {
    first: collated.layout.places[entry.key.from].id,
    last: collated.layout.places[entry.key.to - 1].id,
    manuscripts: entry.value,
  })
}

pub fn is_found(quote: Str, cells: [Cell]) -> Bool { not spans(quote, cells).is_empty() }

// Each run of cells that legibly has the quote's letters.
pub fn spans(quote: Str, cells: [Cell]) -> List<Span> {
  (row, wanted) = (Row.of(cells), letters_of(quote))
  var found = List<Span>()
  for start in 0..row.words.size {
    if row.span_at(start, wanted) is some(span) { found.push(span) }
  }

  found.dedup()  // One hyphenated word may have the quote twice.
  found
}

fn letters_of(quote: Str) -> List<Text> { words_of(quote).map(word => spelling.letters(word)) }

// The letters of each word in some cells, or none for damage, and the cell that it's in.
data Row { words: List<Text?> = [], columns: List<Size> = [] }

fn Row.of(cells: [Cell]) -> Row {
  var row = Row {}
  for column, cell in cells {
    word = cell.text else continue
    for part in parts(if cell.is_damaged { none } else { word }) {
      row.words.push(part.map(each => spelling.letters(each)))
      row.columns.push(column)
    }
  }

  row
}

fn Row.span_at(self, start: Int, wanted: [Text]) -> Span? {
  if start < 0 or start > @words.size - wanted.size { return none }
  if not matches_at(@words, start, wanted, (quoted, word) => quoted == word) { return none }
  Span.through(@columns[start], @columns[start + wanted.size - 1])
}

// A whole manuscript, with the positions of each of its words, for looking up many quotes.
pub type Concordance { row: Row, positions: Map<Text, List<Size>> }

pub fn Concordance.new(cells: [Cell]) -> Concordance {
  row = Row.of(cells)
  var positions = Map<Text, List<Size>>()
  for at, word in row.words { positions.get_or_insert(word else continue, []).push(at) }
  Concordance { row, positions }
}

// The cells that have the quote, if the manuscript legibly has its letters exactly once.
pub fn Concordance.sole_span(self, quote: Str) -> Span? {
  wanted = letters_of(quote)
  rarest = try wanted.find_min_by(word => @positions.get(word)?.size else 0)
  var found: Span? = none
  for at in try @positions.get(wanted[rarest]) {
    span = @row.span_at(at - rarest, wanted) else continue
    if found is not none { return none }
    found = span
  }

  found
}
