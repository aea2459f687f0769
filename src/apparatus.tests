fn accounts() -> List<Account> {
  [
    Account { siglum: "A", words: ["x", "y"], is_damaged: false },
    Account { siglum: "B", words: ["z"], is_damaged: false },
    Account { siglum: "C", words: [], is_damaged: false },
    Account { siglum: "D", words: [], is_damaged: true },
    Account { siglum: "E", words: ["z"], is_damaged: false },
    Account { siglum: "F", words: ["[v", "w", "u]"], is_damaged: true },
  ]
}

test "a note groups the other manuscripts by what they have" {
  expect note(7, ["x", "y"], accounts()) == Note {
    from: 7,
    to: 9,
    support: ["A"],
    variants: [
      Variant { kind: :reads, words: ["z"], manuscripts: ["B", "E"] },
      Variant { kind: :omits, words: [], manuscripts: ["C"] },
      Variant { kind: :damaged, words: [], manuscripts: ["D"] },
      Variant { kind: :damaged, words: ["[v", "w", "u]"], manuscripts: ["F"] },
    ],
  }
}

test "a hole doesn't support an omission" { expect note(0, [], accounts()).support == ["C"] }

test "a word that's only in a restoration is the editor's own" {
  expect marked(["z", "w", "q"], accounts()).map(each => each.mark) == [:attested, :editor, :editor]
}

fn kinds(reading: [Text], base: Base?) -> List<Kind> {
  note(0, reading, accounts(), base).variants.map(each => each.kind)
}

test "a legible manuscript spells a reading that it's alike to, and a damaged one never does" {
  base = Base { manuscripts: ["A"], ignore: :points }
  expect kinds(["z!"], base) == [:reads, :spells, :omits, :damaged, :damaged]
  expect kinds(["׀"], base) == [:reads, :reads, :spells, :damaged, :damaged]
  expect kinds(["v", "w", "u"], base) == [:reads, :reads, :omits, :damaged, :damaged]
  expect kinds(["z!"], none) == [:reads, :reads, :omits, :damaged, :damaged]
  expect note(0, ["z!"], accounts(), base).support.is_empty()
}
