// Why an edition that `is_text_of` describes keeps the rules. Each lemma goes back through the
// passages, from the last.
part of edition

spec fn is_found(word: Text, collated: Collation) -> Bool {
  any each in collated.witnesses {
    any cell in each.cells { cell.text == word and not cell.is_damaged }
  }
}

spec fn are_found(words: [Printed], collated: Collation) -> Bool {
  every each in words {
    (each.mark != :gap or each.word == gap)
      and (each.mark != :attested or is_found(each.word, collated))
  }
}

proof fn printing_is_found(words: [Printed], passage: Passage, collated: Collation) {
  require is_printing_of(words, passage),
    collated.has_accounts(passage.accounts, passage.from, passage.to)
  claim are_found(words, collated)
}

proof fn words_are_found(
  words: [Printed],
  notes: [Note],
  passages: [Passage],
  collated: Collation,
  base: Base?,
  end: Int,
) {
  require choices.divides(passages, collated, end),
    is_text_of(words, notes, passages, collated, base, end)
  claim are_found(words, collated)
  decreases passages.size

  if passages.last() is some(passage) {
    to = words.size - common_words(collated, passage.to, end).size
    from = to - reading_of(passage).size
    earlier_notes = if apparatus.all_support(passage.accounts, reading_of(passage)) {
      notes
    } else {
      notes[..notes.size - 1]
    }

    without_last(passages, collated, end)
    words_are_found(
      words[..from],
      earlier_notes,
      passages[..passages.size - 1],
      collated,
      base,
      passage.from,
    )
    printing_is_found(words[from..to], passage, collated)
  }
}

proof fn without_last(passages: [Passage], collated: Collation, end: Int) {
  require passages.size > 0, choices.divides(passages, collated, end)
  claim choices.divides(passages[..passages.size - 1], collated, passages[passages.size - 1].from)
}

spec fn row(manuscript: Witness, from: Int, to: Int) -> [Word] {
  if 0 <= from <= to <= manuscript.cells.size {
    manuscript.cells[from..to].map(cell => cell.word()).filter_map(word => word)
  } else {
    []
  }
}

proof fn row_has_texts(manuscript: Witness, from: Int, to: Int) {
  claim texts(row(manuscript, from, to)) == manuscript.words_in(from, to)
  claim every word in row(manuscript, from, to) {
    if word.is_damaged {
      any at in from..to {
        manuscript.cells[at].is_damaged and manuscript.cells[at].text is not none
      }
    }
  }
}

proof fn rows_join(manuscript: Witness, from: Int, middle: Int, to: Int) {
  require 0 <= from <= middle <= to <= manuscript.cells.size
  claim row(manuscript, from, to) == row(manuscript, from, middle) + row(manuscript, middle, to)
}

proof fn common_words_are_restored(collated: Collation, from: Int, to: Int, at: Int) {
  require collated.is_common(from, to), 0 <= at < collated.witnesses.size
  claim keeps_damage(
    as_legible(common_words(collated, from, to)),
    row(collated.witnesses[at], from, to),
  )

  row_has_texts(collated.witnesses[at], from, to)
  prove collated.witnesses[at].words_in(from, to) == collated.witnesses[0].words_in(from, to)
}

proof fn more_is_restored(words: [Printed], count: Int, notes: [Note], siglum: Str) {
  require 0 <= count <= words.size, fit(notes, count)
  claim restored(words, notes, siglum)
    == restored(words[..count], notes, siglum) + as_legible(words[count..])
}

proof fn note_is_true(
  lemma: [Printed],
  note: Note,
  passage: Passage,
  collated: Collation,
  base: Base?,
  at: Int,
) {
  require is_printing_of(lemma, passage),
    collated.has_accounts(passage.accounts, passage.from, passage.to)
  require collated.witnesses.all_distinct(each => each.siglum), 0 <= at < collated.witnesses.size
  require note.is_on(note.from, reading_of(passage), passage.accounts, base)
  claim keeps_damage(
    reported(lemma, note, collated.witnesses[at].siglum),
    row(collated.witnesses[at], passage.from, passage.to),
  )

  row_has_texts(collated.witnesses[at], passage.from, passage.to)
}

proof fn agreement_is_true(lemma: [Printed], passage: Passage, collated: Collation, at: Int) {
  require is_printing_of(lemma, passage),
    collated.has_accounts(passage.accounts, passage.from, passage.to)
  require apparatus.all_support(passage.accounts, reading_of(passage)),
    0 <= at < collated.witnesses.size
  claim keeps_damage(as_legible(lemma), row(collated.witnesses[at], passage.from, passage.to))

  row_has_texts(collated.witnesses[at], passage.from, passage.to)
}

// The words before the last passage give back the row up to there, by induction. Its note, or else
// its unanimous reading, gives back the passage, and the common words after it give back the rest.
proof fn row_is_restored(
  words: [Printed],
  notes: [Note],
  passages: [Passage],
  collated: Collation,
  base: Base?,
  end: Int,
  at: Int,
) {
  require choices.divides(passages, collated, end),
    is_text_of(words, notes, passages, collated, base, end)
  require collated.witnesses.all_distinct(each => each.siglum), 0 <= at < collated.witnesses.size
  claim fit(notes, words.size)
  claim keeps_damage(
    restored(words, notes, collated.witnesses[at].siglum),
    row(collated.witnesses[at], 0, end),
  )
  decreases passages.size

  manuscript = collated.witnesses[at]
  common_words_are_restored(collated, choices.end_of(passages), end, at)
  if passages.last() is some(passage) {
    to = words.size - common_words(collated, passage.to, end).size
    from = to - reading_of(passage).size
    has_note = not apparatus.all_support(passage.accounts, reading_of(passage))
    earlier_notes = if has_note { notes[..notes.size - 1] } else { notes }
    without_last(passages, collated, end)
    row_is_restored(
      words[..from],
      earlier_notes,
      passages[..passages.size - 1],
      collated,
      base,
      passage.from,
      at,
    )

    if has_note {
      note_is_true(words[from..to], notes[notes.size - 1], passage, collated, base, at)
    } else {
      agreement_is_true(words[from..to], passage, collated, at)
      more_is_restored(words, from, notes, manuscript.siglum)
    }

    rows_join(manuscript, 0, passage.from, passage.to)
    rows_join(manuscript, 0, passage.to, end)
  }
}
