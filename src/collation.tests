import ./placement
import ./shelf { rows, Shelf }

test "omissions and damage are told apart" {
  expect rows(Shelf.of(["a b c d e", "a e", "a [...] e", "a b x c d"]))
    == ["a b - c d e", "a - - - - e", "a ? ? ? ? e", "a b x c d -"]
}

test "a text has a limited number of places" {
  places = List.filled_by(max_places, id => Place { id })
  full = Manuscript { description: "", transcriber: "ann", source: "a b", places: [0, 1] }
  collation = Collation(Layout { places }, [("A", full)])
  spots = placement.spots(collation, "B", transcription.parse("a x b").words)
  expect collation.place("B", spots) fails TooManyPlaces {}
}
