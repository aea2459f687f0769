// What becomes of a text's places and comments when a manuscript is entered, corrected or removed.
import ./aligner
import ./collation { Collation, Manuscript }
import ./commentary { Comment }
import ./layout { Layout, Placed }
import ./placement
import ./quotation { Concordance }
import ./span { Span }
import ./spelling
import ./witness { Witness }

// A text's manuscripts, and the layout that their places are in.
pub data Sources { layout: Layout, manuscripts: List<(Text, Manuscript)> }

// The new layout, the places of the manuscript's words, and how they've moved if it's a correction.
pub data Revised { layout: Layout, places: List<Size>, shift: Shift? }

// Finds the places for `sent`, which has none yet.
pub fn Sources.put(self, siglum: Str, sent: Manuscript) -> Revised {
  before = Collation(@layout, @manuscripts)
  spots = placement.spots(before, siglum, sent.transcription().words)
  Placed { layout: aligned, places } = @layout.place(before.cells_of(siglum), spots)
  manuscript = Manuscript { ..sent, places }
  var manuscripts = @other_than(siglum)
  manuscripts.push((siglum, manuscript))
  collated = Collation(aligned, manuscripts)
  layout = aligned.with_gaps(collated.witnesses)

  // If nothing has changed or moved, the revision stays too, so a draft that was read still holds.
  earlier = @manuscripts.filter(each => each.0 == siglum)
  if earlier is [(_, version)]
      and (version.source, version.places) == (sent.source, places)
      and layout.places.size == @layout.places.size {
    return Revised { layout: @layout, places, shift: none }
  }

  if earlier is not [(_, version)] or is_another_text(version, manuscript) {
    return Revised { layout, places, shift: none }
  }

  after = if layout == aligned { collated } else { Collation(layout, manuscripts) }
  shift = Shift {
    before: Version.of(Collation(layout, earlier).witnesses[0]),
    now: Version.of(after.witnesses[manuscripts.size - 1]),
    moves: same_words(version, manuscript),
    after,
  }

  Revised { layout, places, shift }
}

pub fn Sources.remove(self, siglum: Str) -> Layout {
  leaving = Collation(@layout, @manuscripts.filter(each => each.0 == siglum)).cells_of(siglum)
  @layout.without(leaving).with_gaps(Collation(@layout, @other_than(siglum)).witnesses)
}

fn Sources.other_than(self, siglum: Str) -> List<(Text, Manuscript)> {
  @manuscripts.filter(each => each.0 != siglum)
}

// If two versions share less than half of their words, in any order, one of them is probably the
// wrong file, and has the same words only by chance.
fn is_another_text(earlier: Manuscript, later: Manuscript) -> Bool {
  (old_words, new_words) = (tally(earlier), tally(later))
  shared = old_words.map((word, count) => min(count, new_words.get(word) else 0)).sum()
  shared * 2 < max(old_words.values().sum(), new_words.values().sum())
}

// How often it has each word, in any spelling.
fn tally(manuscript: Manuscript) -> Map<Text, Int> {
  var counts = Map<Text, Int>()
  for word in texts(manuscript) {
    if spelling.has_letters(word) { counts.increment(spelling.skeleton(spelling.letters(word))) }
  }

  counts
}

// The new place of each word that two versions have in the same order, by its old one. It's empty
// if those are less than half of their words, since they may then be paired by chance.
fn same_words(earlier: Manuscript, later: Manuscript) -> Map<Size, Size> {
  (old_words, new_words) = (texts(earlier), texts(later))
  shared = aligner.shared_words(old_words.map<List<Text>>(word => [word]), new_words)
  if shared.size * 2 < max(count_words(old_words), count_words(new_words)) { return Map() }
  Map.of(shared, each => (earlier.places[each.column], later.places[each.word]))
}

fn texts(manuscript: Manuscript) -> List<Text> {
  manuscript.transcription().words.map(word => word.text)
}

fn count_words(words: [Text]) -> Int { words.count(word => spelling.has_letters(word)) }

data Version { row: Witness, quotes: Concordance }

fn Version.of(row: Witness) -> Version { Version { row, quotes: Concordance(row.cells) } }

// `before` and `now` are the corrected manuscript's, and `moves` says where its words have gone.
pub type Shift { after: Collation, before: Version, now: Version, moves: Map<Size, Size> }

// The comment in its new places, if it was on words that have moved and would lose them by staying.
pub fn Shift.follow(self, comment: Comment) -> Comment? {
  here = @after.span(comment.first, comment.last) else panic("places keep their order")
  there = try @destination(comment.quote, here)
  if @after.witnesses.any(
    each => quotation.is_found(comment.quote, each.cells[here.from..here.to])
  ) {
    return none
  }

  places = @after.layout.places
  Comment { ..comment, first: places[there.from].id, last: places[there.to - 1].id }
}

// The columns for a comment whose words have left these.
fn Shift.destination(self, quote: Str, here: Span) -> Span? {
  carried = @carry(quote, here)
  if @before.row.cells[here.from..here.to] == @now.row.cells[here.from..here.to] { return carried }

  was = @before.quotes.sole_span(quote) else return carried
  now = @now.quotes.sole_span(quote) else return carried
  if not here.covers(was) { return carried }

  // A comment on more than its quote keeps the rest, if that has gone along with the quote.
  if here != was and carried is some(all) and all.covers(now) { carried } else { now }
}

// The columns that `moves` takes these words to, if it takes any of them away.
fn Shift.carry(self, quote: Str, here: Span) -> Span? {
  Span { from, to } = here
  places = @after.layout.places[from..to].filter_map(place => @moves.get(place.id))
  columns = places.map(id => @after.columns[id])
  if columns.all(column => here.has(column)) { return none }

  // A comment that quotes no manuscript goes along only if it was on no other manuscript's words.
  is_shared = @after.witnesses.any(each => {
    each.siglum != @now.row.siglum and each.cells[from..to].any(cell => cell.text is not none)
  })

  if is_shared and not quotation.is_found(quote, @before.row.cells[from..to]) { return none }
  Span.through(columns[0], columns[columns.size - 1])
}
