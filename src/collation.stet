// A text's manuscripts, lined up in a table. Each column is a place in the text, whose id never
// changes, so choices and comments stay where they were put as manuscripts come and go.
import ./aligner { Spot }
import ./gaps
import ./span { Span }
import ./transcription { Transcription, Word }
import ./witness { Account, Witness }

pub const max_places = 60_000
const remembered_words = 3

// `former` has the latest words to be removed from here. If a manuscript is replaced by mistake and
// then sent again, they lead its words back to their places.
pub data Place { id: Size, former: List<Text> = [] }

// Places are never removed, so their ids are the numbers below their count. The revision rises with
// each change to the manuscripts.
pub data Layout { places: List<Place> = [], revision: Int = 0 }

pub spec fn Layout.ids(self) -> [Int] { @places.map(place => Int(place.id)) }

// `source` is the transcription as it was sent, and `places` has the id of each word's place.
pub data Manuscript { description: Text, transcriber: Text, source: Text, places: List<Size> }

pub fn Manuscript.transcription(self) -> Transcription {
  claim result.is_of(@source)

  transcription.parse(@source) catch _ { panic("a stored transcription is well formed") }
}

// `columns` has the column of each place, by its id. `gap_columns` has the column that stands for
// what's lost at each break.
pub type Collation {
  pub readonly layout: Layout,
  pub readonly columns: List<Size>,
  pub readonly witnesses: List<Witness>,
  gap_columns: Set<Size>,
}
  claim @columns.size == @layout.places.size
  claim every column in @columns { column < @layout.places.size }
  claim every each in @witnesses { each.cells.size == @layout.places.size }

pub fn Collation.new(layout: Layout, manuscripts: [(Text, Manuscript)]) -> Collation {
  claim result.layout == layout and result.is_of(manuscripts)

  // Each place's id leads to its column.
  claim if layout.places.all_distinct(place => place.id) {
    every column, place in layout.places { result.columns.get(place.id) == column }
  }

  var columns = List<Size>.filled(layout.places.size, 0)
  for column, place in layout.places { columns[place.id] = column }

  witnesses = manuscripts.map(((siglum, manuscript)) => line_up(siglum, manuscript, columns))
  Collation { layout, columns, witnesses, gap_columns: gaps.columns(layout, witnesses) }
}

// Whether it has a row for each of these manuscripts, with all of its words and their damage.
pub spec fn Collation.is_of(self, manuscripts: [(Text, Manuscript)]) -> Bool {
  @witnesses.size == manuscripts.size and every at, each in @witnesses {
    each.siglum == manuscripts[at].0 and each.has_words(manuscripts[at].1.transcription().words)
  }
}

fn line_up(siglum: Str, manuscript: Manuscript, columns: [Size]) -> Witness {
  claim result.siglum == siglum and result.cells.size == columns.size
  claim result.has_words(manuscript.transcription().words)
  claim every at, word in manuscript.transcription().words {
    manuscript.places.get(at) is some(id)
      and columns.get(id) is some(column)
      and result.cells.get(column)?.text == word.text
  }

  words = manuscript.transcription().words
  var slots = List<Word?>.filled(columns.size, none), next = 0
  for at, word in words {
    invariant slots.size == columns.size and 0 <= next <= slots.size
    invariant slots[..next].filter_map(slot => slot) == words[..at]
    invariant every column in next..slots.size { slots[column] is none }
    invariant every i in 0..at {
      manuscript.places.get(i) is some(id)
        and columns.get(id) is some(column)
        and column < next
        and slots[column] == words[i]
    }

    column = columns[manuscript.places[at]]
    if column < next { panic("a manuscript's places are in the layout's order") }
    slots[column] = word
    next = column + 1
  }

  Witness { siglum, cells: witness.cells(slots) }
}

pub fn Collation.size(self) -> Size { @layout.places.size }

pub fn Collation.is_vacant(self, column: Size) -> Bool {
  gaps.is_vacant(@witnesses, @gap_columns, column)
}

// Whether each column from `from` up to `to` is vacant, or has one legible word in every
// manuscript.
pub spec fn Collation.is_common(self, from: Int, to: Int) -> Bool {
  0 <= from <= to <= @size() and every column in from..to {
    every each in @witnesses {
      each.cells[column].text == @witnesses[0].cells[column].text
        and (each.cells[column].text is none or not each.cells[column].is_damaged)
    }
  }
}

// The columns from one place through another.
pub fn Collation.span(self, first: Int, last: Int) -> Span? {
  Span.through(try @columns.get(first), try @columns.get(last))
}

pub spec fn Collation.has_accounts(self, accounts: [Account], from: Int, to: Int) -> Bool {
  accounts.size == @witnesses.size
    and every at, each in accounts { each.is_of(@witnesses[at], from, to) }
}

pub fn Collation.accounts(self, from: Size, to: Size) -> List<Account> {
  claim @has_accounts(result, from, to)

  @witnesses.map(each => each.account(from, to))
}

// The layout once a manuscript has been taken out.
pub fn Collation.without(self, siglum: Str) -> Layout {
  claim result.ids() == @layout.ids() and result.revision == @layout.revision + 1

  var layout = Layout { ..@layout, revision: @layout.revision + 1 }
  leaving = @witnesses.first_where(each => each.siglum == siglum) else return layout
  for column, cell in leaving.cells {
    word = cell.text else continue
    edit former = layout.places[column].former
    former.retain(each => each != word)
    former.push(word)
    if former.size > remembered_words { _ = former.remove(0) }
  }

  layout
}

// A new layout, and the place of each of a manuscript's words in it.
pub data Placed { layout: Layout, places: List<Size> }

pub data TooManyPlaces {}

// Puts the words of a new manuscript, or a new version of one, in these spots. No other
// manuscript's words move.
pub fn Collation.place(self, siglum: Str, spots: [Spot]) -> Placed {
  // The old places are all kept, in their order, and the new ones get the next ids.
  claim if succeeds {
    is_merged(result.layout.ids(), @layout.ids(), @size())
      and result.layout.revision == @layout.revision + 1
  }

  // Each word gets a place of its own, in order.
  claim if succeeds {
    result.places.size == spots.size and is_subsequence(result.places, result.layout.ids())
  }

  Layout { places: old_places, revision } = @without(siglum)
  var places = List<Place>(), word_places = List<Size>(), column = 0, next_id = @size()
  steps = aligner.steps_to(spots, @size())
  for at, step in steps {
    spec ids = places.map(place => Int(place.id))

    invariant aligner.use_up(steps[..at], word_places.size, column) and column <= @size()
    invariant next_id == @size() + places.size - column
    invariant is_merged(ids, @layout.ids()[..column], @size()) and is_subsequence(word_places, ids)

    if step is :add {
      places.push(Place { id: next_id })
      next_id += 1
    } else {
      places.push(old_places[column])
      column += 1
    }

    if step is not :skip { word_places.push(places[places.size - 1].id) }
  }

  if places.size > max_places { fail TooManyPlaces {} }
  Placed { layout: Layout { places, revision }, places: word_places }
}

// The layout with a new place at each break that has none.
pub fn Collation.with_gaps(self) -> Layout {
  claim is_merged(result.ids(), @layout.ids(), @size()) and result.revision == @layout.revision

  unplaced = gaps.breaks(@witnesses, @size()).filter(each => each.from == each.to)
  follows_gap = Set.of(unplaced.map(each => each.to))
  var places = List<Place>()
  for column, place in @layout.places {
    invariant is_merged(places.map(each => Int(each.id)), @layout.ids()[..column], @size())

    if follows_gap.has(column) { places.push(Place { id: @size() + places.size - column }) }
    places.push(place)
  }

  Layout { ..@layout, places }
}

// Whether `ids` is `kept`, with the numbers from `first_new` on put in among them, in order.
spec fn is_merged(ids: [Int], kept: [Int], first_new: Int) -> Bool {
  decreases ids.size

  last = ids.last() else return kept.size == 0
  earlier = ids[..ids.size - 1]
  (kept.last() == last and is_merged(earlier, kept[..kept.size - 1], first_new))
    or (last == first_new + earlier.size - kept.size and is_merged(earlier, kept, first_new))
}

spec fn is_subsequence(part: [Size], whole: [Int]) -> Bool {
  decreases whole.size

  last = whole.last() else return part.size == 0
  earlier = whole[..whole.size - 1]
  is_subsequence(part, earlier)
    or (part.last() is some(id) and id == last and is_subsequence(part[..part.size - 1], earlier))
}

// The same table, if no restoration had brackets.
pub fn Collation.unbracketed(self) -> Collation {
  claim result.layout == @layout

  witnesses = @witnesses.map(each => each.unbracketed())
  Collation {
    layout: @layout,
    columns: @columns,
    gap_columns: gaps.columns(@layout, witnesses),
    witnesses,
  }
}

// The same table, without one of its rows.
pub fn Collation.except(take self, siglum: Str) -> Collation {
  Collation { layout, columns, witnesses: all, gap_columns: _ } = self
  witnesses = all.into_filtered(each => each.siglum != siglum)
  Collation { gap_columns: gaps.columns(layout, witnesses), layout, columns, witnesses }
}
