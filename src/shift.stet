// Moves comments along with their words, when a manuscript is sent again.
import ./aligner
import ./collation { Collation }
import ./commentary { Comment }
import ./quotation { Concordance }
import ./span { Span }
import ./spelling
import ./witness { Witness }

data Version { row: Witness, quotes: Concordance }

fn Version.of(row: Witness) -> Version { Version { row, quotes: Concordance(row.cells) } }

// `before` and `now` are the corrected manuscript's, and `moves` has the new column of each of its
// words, by the old one.
pub type Shift { after: Collation, before: Version, now: Version, moves: Map<Size, Size> }

// How a manuscript's words have moved, from one row to another in the columns of `after`. It's none
// if no comment should follow them.
pub fn Shift.between(before: Witness, now: Witness, take after: Collation) -> Shift? {
  if is_another_text(before, now) { return none }
  Shift { before: Version.of(before), now: Version.of(now), moves: same_words(before, now), after }
}

// If two versions share less than half of their words, in any order, one of them is probably the
// wrong file, and has the same words only by chance.
fn is_another_text(earlier: Witness, later: Witness) -> Bool {
  (old_words, new_words) = (tally(earlier), tally(later))
  shared = old_words.map((word, count) => min(count, new_words.get(word) else 0)).sum()
  shared * 2 < max(old_words.values().sum(), new_words.values().sum())
}

// How often it has each word, in any spelling.
fn tally(row: Witness) -> Map<Text, Int> {
  var counts = Map<Text, Int>()
  for word in row.words() {
    if spelling.has_letters(word) { counts.increment(spelling.skeleton(spelling.letters(word))) }
  }

  counts
}

// The new column of each word that two versions have in the same order, by its old one. It's empty
// if those are less than half of their words, since they may then be paired by chance.
fn same_words(earlier: Witness, later: Witness) -> Map<Size, Size> {
  (old_words, new_words) = (earlier.words(), later.words())
  shared = aligner.shared_words(old_words.map<List<Text>>(word => [word]), new_words)
  if shared.size * 2 < max(count_words(old_words), count_words(new_words)) { return Map() }

  size = later.cells.size
  (old_columns, new_columns) = (earlier.word_columns(0, size), later.word_columns(0, size))
  Map.of(shared, each => (old_columns[each.column], new_columns[each.word]))
}

fn count_words(words: [Text]) -> Int { words.count(word => spelling.has_letters(word)) }

// The comment in its new places, if it was on words that have moved and would lose them by staying.
pub fn Shift.follow(self, comment: Comment) -> Comment? {
  here = @after.span(comment.first, comment.last) else panic("places keep their order")
  there = try @destination(comment.quote, here)
  if @after.witnesses.any(
    each => quotation.is_found(comment.quote, each.cells[here.from..here.to])
  ) {
    return none
  }

  places = @after.layout.places
  Comment { ..comment, first: places[there.from].id, last: places[there.to - 1].id }
}

// The columns for a comment whose words have left these.
fn Shift.destination(self, quote: Str, here: Span) -> Span? {
  carried = @carry(quote, here)
  if @before.row.cells[here.from..here.to] == @now.row.cells[here.from..here.to] { return carried }

  was = @before.quotes.sole_span(quote) else return carried
  now = @now.quotes.sole_span(quote) else return carried
  if not here.covers(was) { return carried }

  // A comment on more than its quote keeps the rest, if that has gone along with the quote.
  if here != was and carried is some(all) and all.covers(now) { carried } else { now }
}

// The columns that `moves` takes these words to, if it takes any of them away.
fn Shift.carry(self, quote: Str, here: Span) -> Span? {
  Span { from, to } = here
  columns = List.filled_by(here.size(), at => from + at).filter_map(column => @moves.get(column))
  if columns.all(column => here.has(column)) { return none }

  // A comment that quotes no manuscript goes along only if it was on no other manuscript's words.
  is_shared = @after.witnesses.any(each => {
    each.siglum != @now.row.siglum and each.cells[from..to].any(cell => cell.text is not none)
  })

  if is_shared and not quotation.is_found(quote, @before.row.cells[from..to]) { return none }
  Span.through(columns[0], columns[columns.size - 1])
}
