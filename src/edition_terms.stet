// The terms in which edition.stet's claims are written. None of this is ever run.
part of edition

// Whether the words and the notes are those of the columns before `end`. Each passage has its
// reading, and a note unless every manuscript supports that. The rest is common to them all.
spec fn is_text_of(
  words: [Printed],
  notes: [Note],
  passages: [Passage],
  collated: Collation,
  base: Base?,
  end: Int,
) -> Bool {
  decreases passages.size

  passage = passages.last() else return notes.size == 0 and words == common_words(collated, 0, end)
  (reading, tail) = (reading_of(passage), common_words(collated, passage.to, end))
  to = words.size - tail.size
  from = to - reading.size
  if from < 0 or words[to..] != tail or not is_printing_of(words[from..to], passage) {
    return false
  }

  earlier = passages[..passages.size - 1]
  if apparatus.all_support(passage.accounts, reading) {
    is_text_of(words[..from], notes, earlier, collated, base, passage.from)
  } else {
    notes.last() is some(note)
      and note.is_on(from, reading, passage.accounts, base)
      and is_text_of(words[..from], notes[..notes.size - 1], earlier, collated, base, passage.from)
  }
}

// The same for the columns that each printed word stands for.
spec fn are_extents_of(placed: [Span], passages: [Passage], collated: Collation, end: Int) -> Bool {
  decreases passages.size

  passage = passages.last() else return are_common(placed, collated, 0, end)
  to = placed.size - common_words(collated, passage.to, end).size
  from = to - reading_of(passage).size
  from >= 0
    and are_common(placed[to..], collated, passage.to, end)
    and are_placed_in(placed[from..to], passage, collated)
    and are_extents_of(placed[..from], passages[..passages.size - 1], collated, passage.from)
}

// A word that's common to the manuscripts stands for just its own column.
spec fn are_common(placed: [Span], collated: Collation, from: Int, to: Int) -> Bool {
  first = collated.witnesses.first() else return placed.size == 0
  placed.map(each => Int(each.from)) == witness.columns_of(first, from, to)
    and every each in placed { each.to == each.from + 1 }
}

// A gap stands for all of its passage.
spec fn are_placed_in(placed: [Span], passage: Passage, collated: Collation) -> Bool {
  if passage.outcome is :lost {
    return placed == [Span { from: passage.from, to: passage.to }]
  }

  extents.are_placed(placed, passage, reading_of(passage), collated)
}

spec fn common_words(collated: Collation, from: Int, to: Int) -> [Printed] {
  first = collated.witnesses.first() else return []
  first.words_in(from, to).map(word => Printed { word, mark: :attested })
}

spec fn reading_of(passage: Passage) -> [Text] {
  match passage.outcome {
    :agreed(words) | :chosen(words) => words
    :lost | :open | :outdated => [gap]
  }
}

spec fn is_printing_of(words: [Printed], passage: Passage) -> Bool {
  match passage.outcome {
    :agreed(reading) | :chosen(reading) => apparatus.is_marked(words, reading, passage.accounts)
    :lost => words == [Printed { word: gap, mark: :gap }]
    :open | :outdated => false
  }
}

// The bytes that an edition gives for a manuscript, or none if it lacks it or is out of order.
spec fn Edition.spelling(self, siglum: Str) -> [u8]? {
  source = try @manuscripts.first_where(each => each.siglum == siglum)
  words = texts(restored(@words, @apparatus, siglum))
  if not fit(@apparatus, @words.size) or not transcription.is_in_order(source.spacing, words.size) {
    return none
  }

  transcription.spelled(words, source.spacing)
}

// Whether the notes are in order, within a text of `size` words.
spec fn fit(notes: [Note], size: Int) -> Bool {
  every at, note in notes { end_of(notes[..at]) <= note.from <= note.to <= size }
}

spec fn end_of(notes: [Note]) -> Int { notes.last()?.to else 0 }

// What a reader takes a manuscript to have: the printed words, as legible, except where a variant
// lists it.
spec fn restored(words: [Printed], notes: [Note], siglum: Str) -> [Word] {
  decreases notes.size

  note = notes.last() else return as_legible(words)
  if note.from > note.to or note.to > words.size { return [] }
  restored(words[..note.from], notes[..notes.size - 1], siglum)
    + reported(words[note.from..note.to], note, siglum)
    + as_legible(words[note.to..])
}

spec fn reported(lemma: [Printed], note: Note, siglum: Str) -> [Word] {
  variant =
    note.variants.first_where(each => each.manuscripts.has(siglum)) else return as_legible(lemma)
  variant.words.map(text => Word { text, is_damaged: variant.kind == :damaged })
}

spec fn as_legible(words: [Printed]) -> [Word] {
  words.map(each => Word { text: each.word, is_damaged: false })
}

spec fn texts(words: [Word]) -> [Text] { words.map(word => word.text) }

// Whether `taken` has the same words as `actual`, and takes none that's damaged as legible.
spec fn keeps_damage(taken: [Word], actual: [Word]) -> Bool {
  taken.size == actual.size and every at, word in actual {
    taken[at].text == word.text and (taken[at].is_damaged or not word.is_damaged)
  }
}
