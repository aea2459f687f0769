import ./collation { Collation }
import ./placement
import ./shelf { manuscript, Shelf }
import ./transcription

test "a text has a limited number of places" {
  places = List.filled_by(max_places, id => Place { id })
  full = manuscript("a b", [0, 1])
  collated = Collation(Layout { places }, [("A", full)])
  spots = placement.spots(collated, "B", transcription.parse("a x b").words)
  expect collated.layout.place([], spots) fails TooManyPlaces {}
}

test "a layout and its collation agree on the columns from one place through another" {
  shelf = Shelf.of(["a c", "x a b c"])
  (first, last) = (each(-1..5), each(-1..5))
  expect shelf.layout.span(first, last) == shelf.collation().span(first, last)
  expect shelf.layout.span(2, 3) == Span { from: 0, to: 3 }
}
