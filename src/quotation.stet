// Finds the words that a commentator quotes. Words without letters, such as a paseq that stands
// alone, are passed over on both sides.
import json { Json }
import unicode
import ./collation { Collation }
import ./spelling
import ./witness { Cell }

pub type Quote = Text
  where it.size <= 1_000 and not spelling.letters(it).is_empty(),
    "needs a letter, and at most 1,000 bytes"

fn quoted_words(quote: Str) -> List<Text> {
  unicode.words(quote.replace("־", " ")).map<Text>(word => word).filter(word => has_letters(word))
}

fn has_letters(word: Str) -> Bool { not spelling.letters(word).is_empty() }

// Whether the quote's words come one after another in `run`, where none stands for damage.
pub spec fn appears_in(quote: Str, run: [Text?]) -> Bool {
  wanted = quoted_words(quote)
  words = run.filter(each => each is not some(word) or has_letters(word))
  any start in 0..words.size - wanted.size + 1 { is_quoted_at(words, start, wanted) }
}

spec fn is_quoted_at(words: [Text?], start: Int, wanted: [Text]) -> Bool {
  0 <= start <= words.size - wanted.size and every at, quoted in wanted {
    words[start + at] is some(word) and spelling.is_quotation_of(quoted, word)
  }
}

pub fn is_in(quote: Str, run: [Text?]) -> Bool {
  claim result == appears_in(quote, run)

  wanted = quoted_words(quote)
  words = run.filter(each => each is not some(word) or has_letters(word))
  for start in 0..words.size - wanted.size + 1 {
    invariant every earlier in 0..start { not is_quoted_at(words, earlier, wanted) }

    if matches_at(words, start, wanted, (quoted, word) => spelling.is_quotation_of(quoted, word)) {
      prove is_quoted_at(words, start, wanted)
      return true
    }
  }

  false
}

fn matches_at(words: [Text?], start: Int, wanted: [Text], fits: fn(Str, Str) -> Bool) -> Bool {
  for at, quoted in wanted {
    if words[start + at] is not some(word) or not fits(quoted, word) { return false }
  }

  true
}

// The places of a quote's first and last words, and the manuscripts that have it there.
pub data Occurrence is Json { first: Size, last: Size, manuscripts: List<Text> }

// Wherever a manuscript legibly has the quote's letters, however pointed, in the text's order.
pub fn find(collated: Collation, quote: Quote) -> List<Occurrence> {
  var found = Map<(Size, Size), List<Text>>()
  for each in collated.witnesses {
    for span in spans(quote, each.cells) { found.get_or_insert(span, []).push(each.siglum) }
  }

  found.entry_list().sorted_by(entry => entry.key).map(entry => Occurrence {
    first: collated.layout.places[entry.key.0].id,
    last: collated.layout.places[entry.key.1].id,
    manuscripts: entry.value,
  })
}

pub fn is_found(quote: Str, cells: [Cell]) -> Bool { not spans(quote, cells).is_empty() }

// The first and last cells of each run that legibly has the quote's letters.
fn spans(quote: Str, cells: [Cell]) -> List<(Size, Size)> {
  var words = List<Text?>(), columns = List<Size>()
  for column, cell in cells {
    letters = spelling.letters(cell.text else continue)
    if letters.is_empty() and not cell.is_damaged { continue }
    words.push(if cell.is_damaged { none } else { letters })
    columns.push(column)
  }

  wanted = quoted_words(quote).map(word => spelling.letters(word))
  var found = List<(Size, Size)>()
  for start in 0..words.size - wanted.size + 1 {
    if matches_at(words, start, wanted, (quoted, word) => quoted == word) {
      found.push((columns[start], columns[start + wanted.size - 1]))
    }
  }

  found
}
