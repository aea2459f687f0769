// What becomes of a text's places and comments when a manuscript is entered, corrected or removed.
import ./aligner
import ./collation { Collation, Layout, Manuscript, Placed }
import ./commentary { Comment }
import ./quotation
import ./spelling
import ./witness { Witness }

// A text's manuscripts, and the layout that their places are in.
pub data Sources { layout: Layout, manuscripts: List<(Text, Manuscript)> }

// The new layout, the places of the manuscript's words, and how they've moved if any have.
pub data Revised { layout: Layout, places: List<Size>, shift: Shift? }

// Finds the places for `sent`, which has none yet.
pub fn Sources.put(self, siglum: Str, sent: Manuscript) -> Revised {
  words = sent.transcription().words
  Placed { layout: aligned, places } = Collation(@layout, @manuscripts).place(siglum, words)
  manuscript = Manuscript { ..sent, places }
  var manuscripts = @other_than(siglum)
  manuscripts.push((siglum, manuscript))
  layout = Collation(aligned, manuscripts).with_gaps()

  earlier = @manuscripts.filter(each => each.0 == siglum)
  moves = if earlier is [(_, version)] { same_words(version, manuscript) } else { Map() }
  if moves.all((from, to) => from == to) { return Revised { layout, places, shift: none } }

  before = Collation(layout, earlier).witnesses[0]
  Revised { layout, places, shift: Shift { after: Collation(layout, manuscripts), before, moves } }
}

pub fn Sources.remove(self, siglum: Str) -> Layout {
  leaving = @manuscripts.filter(each => each.0 == siglum)
  Collation(Collation(@layout, leaving).without(siglum), @other_than(siglum)).with_gaps()
}

fn Sources.other_than(self, siglum: Str) -> List<(Text, Manuscript)> {
  @manuscripts.filter(each => each.0 != siglum)
}

// The new place of each word that two versions share, by its old one. If they share less than half,
// one of them is probably the wrong file, and has the same words only by chance.
fn same_words(earlier: Manuscript, later: Manuscript) -> Map<Size, Size> {
  (old_words, new_words) = (texts(earlier), texts(later))
  shared = aligner.shared_words(old_words.map<List<Text>>(word => [word]), new_words)
  if shared.size * 2 < max(count_words(old_words), count_words(new_words)) { return Map() }
  Map.of(shared, each => (earlier.places[each.column], later.places[each.word]))
}

fn texts(manuscript: Manuscript) -> List<Text> {
  manuscript.transcription().words.map(word => word.text)
}

fn count_words(words: [Text]) -> Int { words.count(word => spelling.has_letters(word)) }

// `before` is the row that the manuscript had, and `moves` says where its words have gone.
pub type Shift { after: Collation, before: Witness, moves: Map<Size, Size> }

// The comment in its new places, if it was on words that have moved and would lose them by staying.
pub fn Shift.follow(self, comment: Comment) -> Comment? {
  (from, to) = @after.span(comment.first, comment.last) else panic("places keep their order")
  places = @after.layout.places[from..to].filter_map(place => @moves.get(place.id))
  if places.all(id => from <= @after.columns[id] < to) { return none }
  if @after.witnesses.any(each => quotation.is_found(comment.quote, each.cells[from..to])) {
    return none
  }

  // One that quotes no manuscript goes along only if it was on no other manuscript's words.
  is_shared = @after.witnesses.any(each => {
    each.siglum != @before.siglum and each.cells[from..to].any(cell => cell.text is not none)
  })

  if is_shared and not quotation.is_found(comment.quote, @before.cells[from..to]) { return none }
  Comment { ..comment, first: places[0], last: places[places.size - 1] }
}
