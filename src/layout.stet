// The order of a text's places, and the changes to it as manuscripts come and go. A place's id
// never changes, so choices and comments stay where they were put.
import ./aligner { Spot }
import ./gaps
import ./span { Span }
import ./witness { Cell, Witness }

pub const max_places = 60_000
const remembered_words = 3

// `former` has the latest words to be removed from here. If a manuscript is replaced by mistake and
// then sent again, they lead its words back to their places.
pub data Place { id: Size, former: List<Text> = [] }

// Places are never removed, so their ids are the numbers below their count. The revision rises with
// each change to the manuscripts.
pub data Layout { places: List<Place> = [], revision: Int = 0 }

pub spec fn Layout.ids(self) -> [Int] { @places.map(place => Int(place.id)) }

// The column of each place, by its id.
pub fn Layout.columns(self) -> List<Size> {
  claim result.size == @places.size and every column in result { column < @places.size }
  claim if @places.all_distinct(place => place.id) {
    every column, place in @places { result.get(place.id) == column }
  }

  var columns = List<Size>.filled(@places.size, 0)
  for column, place in @places { columns[place.id] = column }
  columns
}

// The columns from one place through another. A collation finds them without a search.
pub fn Layout.span(self, first: Int, last: Int) -> Span? {
  Span.through(
    try @places.find_where(place => place.id == first),
    try @places.find_where(place => place.id == last),
  )
}

// The layout once the manuscript that has these cells has been taken out.
pub fn Layout.without(self, leaving: [Cell]) -> Layout {
  claim result.ids() == @ids() and result.revision == @revision + 1

  var layout = Layout { ..self, revision: @revision + 1 }
  for column, cell in leaving {
    word = cell.text else continue
    edit former = layout.places[column].former
    former.retain(each => each != word)
    former.push(word)
    if former.size > remembered_words { _ = former.remove(0) }
  }

  layout
}

// A new layout, and the place of each of a manuscript's words in it.
pub data Placed { layout: Layout, places: List<Size> }

pub data TooManyPlaces {}

// Puts a manuscript's words in these spots. `replaced` has the cells of its last version, if it has
// one. No other manuscript's words move.
pub fn Layout.place(self, replaced: [Cell], spots: [Spot]) -> Placed {
  proved require aligner.are_in_order(spots, 0, @places.size)

  // The old places are all kept, in their order, and the new ones get the next ids.
  claim if succeeds {
    is_merged(result.layout.ids(), @ids(), @places.size) and result.layout.revision == @revision + 1
  }

  // Each word gets a place of its own, in order.
  claim if succeeds {
    result.places.size == spots.size and is_subsequence(result.places, result.layout.ids())
  }

  Layout { places: old_places, revision } = @without(replaced)
  var places = List<Place>(), word_places = List<Size>(), column = 0, next_id = @places.size
  steps = aligner.steps_to(spots, @places.size)
  for at, step in steps {
    spec ids = places.map(place => Int(place.id))

    invariant aligner.use_up(steps[..at], word_places.size, column) and column <= @places.size
    invariant next_id == @places.size + places.size - column
    invariant is_merged(ids, @ids()[..column], @places.size) and is_subsequence(word_places, ids)

    if step is :add {
      places.push(Place { id: next_id })
      next_id += 1
    } else {
      places.push(old_places[column])
      column += 1
    }

    if step is not :skip { word_places.push(places[places.size - 1].id) }
  }

  if places.size > max_places { fail TooManyPlaces {} }
  Placed { layout: Layout { places, revision }, places: word_places }
}

// The layout with a new place at each break in these rows that has none.
pub fn Layout.with_gaps(self, witnesses: [Witness]) -> Layout {
  claim is_merged(result.ids(), @ids(), @places.size) and result.revision == @revision

  unplaced = gaps.breaks(witnesses, @places.size).filter(each => each.from == each.to)
  follows_gap = Set.of(unplaced.map(each => each.to))
  var places = List<Place>()
  for column, place in @places {
    invariant is_merged(places.map(each => Int(each.id)), @ids()[..column], @places.size)

    if follows_gap.has(column) {
      places.push(Place { id: @places.size + places.size - column })
    }

    places.push(place)
  }

  Layout { ..self, places }
}

// Whether `ids` is `kept`, with the numbers from `first_new` on put in among them, in order.
spec fn is_merged(ids: [Int], kept: [Int], first_new: Int) -> Bool {
  decreases ids.size

  last = ids.last() else return kept.size == 0
  earlier = ids[..ids.size - 1]
  (kept.last() == last and is_merged(earlier, kept[..kept.size - 1], first_new))
    or (last == first_new + earlier.size - kept.size and is_merged(earlier, kept, first_new))
}

spec fn is_subsequence(part: [Size], whole: [Int]) -> Bool {
  decreases whole.size

  last = whole.last() else return part.size == 0
  earlier = whole[..whole.size - 1]
  is_subsequence(part, earlier)
    or (part.last() is some(id) and id == last and is_subsequence(part[..part.size - 1], earlier))
}
