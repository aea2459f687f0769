// Why an edition that `is_text_of` describes keeps the rules. Each lemma goes back through the
// passages, from the last.
part of edition

spec fn is_found(word: Text, collated: Collation) -> Bool {
  any each in collated.witnesses {
    any cell in each.cells { cell.text == word and not cell.is_damaged }
  }
}

spec fn are_found(words: [Printed], collated: Collation) -> Bool {
  every each in words {
    (each.mark != :gap or each.word == gap)
      and (each.mark != :attested or is_found(each.word, collated))
  }
}

proof fn common_words_are_found(collated: Collation, from: Int, to: Int) {
  require collated.is_common(from, to)
  claim are_found(common_words(collated, from, to), collated)
}

proof fn printing_is_found(words: [Printed], passage: Passage, collated: Collation) {
  require is_printing_of(words, passage),
    collated.has_accounts(passage.accounts, passage.from, passage.to)
  claim are_found(words, collated)
}

proof fn words_are_found(
  words: [Printed],
  notes: [Note],
  passages: [Passage],
  collated: Collation,
  end: Int,
) {
  require choices.divides(passages, collated, end),
    is_text_of(words, notes, passages, collated, end)
  claim are_found(words, collated)
  decreases passages.size

  common_words_are_found(collated, choices.end_of(passages), end)
  if passages.last() is some(passage) {
    to = words.size - common_words(collated, passage.to, end).size
    from = to - reading_of(passage).size
    earlier_notes = if apparatus.all_support(passage.accounts, reading_of(passage)) {
      notes
    } else {
      notes[..notes.size - 1]
    }

    without_last(passages, collated, end)
    words_are_found(
      words[..from],
      earlier_notes,
      passages[..passages.size - 1],
      collated,
      passage.from,
    )
    printing_is_found(words[from..to], passage, collated)
  }
}

proof fn without_last(passages: [Passage], collated: Collation, end: Int) {
  require passages.size > 0, choices.divides(passages, collated, end)
  claim choices.divides(passages[..passages.size - 1], collated, passages[passages.size - 1].from)
}
