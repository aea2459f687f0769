import ./shelf { rows, Shelf }

test "omissions and damage are told apart" {
  expect rows(Shelf.of(["a b c d e", "a e", "a [...] e", "a b x c d"]))
    == ["a b - c d e", "a - - - - e", "a ? ? ? ? e", "a b x c d -"]
}
