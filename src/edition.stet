// An edition's text and full apparatus, and the way back from those to each manuscript.
part edition_terms, proofs/edition

import json { Json }
import ./apparatus { Note, Printed }
import ./choices { Choice, Passage }
import ./collation { Collation, Manuscript }
import ./commentary { Attached, Comment }
import ./extents
import ./likeness { Base }
import ./span { Span }
import ./transcription { Spacing, Word }
import ./witness { Witness }

const gap = "[...]"

// A manuscript's line breaks aren't variants, but they're needed to rebuild it.
pub data Source is Json { siglum: Text, description: Text, spacing: List<Spacing> }

pub data Edition {
  words: List<Printed>,
  apparatus: List<Note>,
  manuscripts: List<Source>,
  comments: List<Attached>,
  base: Base? = none,
}

pub type NotReady = no_manuscripts | choices_needed(Int)

pub fn build(
  collated: Collation,
  manuscripts: [(Text, Manuscript)],
  made: [Choice],
  comments: [Comment],
  base: Base? = none,
) -> Edition {
  proved require collated.is_of(manuscripts) and manuscripts.all_distinct(each => each.0)
  claim if succeeds {
    every (siglum, manuscript) in manuscripts { result.rebuild(siglum) == manuscript.source }
  }

  claim if succeeds {
    result == assemble(collated, manuscripts, made, comments, base)
  } else {
    assemble(collated, manuscripts, made, comments, base) fails _
  }

  edition = assemble(collated, manuscripts, made, comments, base)

  // A release can't be taken back, so make sure.
  is_exact = manuscripts.all(((siglum, each)) => edition.rebuild(siglum) == each.source)

  // Every edition passes. Without this line, the claim above would hold just by the panic.
  prove is_exact
  if not is_exact { panic("an edition gives back each of its manuscripts") }

  edition
}

fn assemble(
  collated: Collation,
  manuscripts: [(Text, Manuscript)],
  made: [Choice],
  comments: [Comment],
  base: Base?,
) -> Edition {
  proved require collated.is_of(manuscripts) and manuscripts.all_distinct(each => each.0)
  spec found = choices.passages(collated, made, base)
  claim succeeds == (manuscripts.size > 0 and not found.any(passage => passage.needs_choice()))
  claim if succeeds {
    is_text_of(result.words, result.apparatus, found, collated, base, collated.size())
  }

  claim if succeeds { result.base == base }

  // Whatever isn't marked as the editor's is a gap, or is a legible word of some manuscript.
  claim if succeeds {
    every each in result.words {
      each.mark == :editor
        or (each.mark == :gap and each.word == "[...]")
        or any (_, manuscript) in manuscripts {
          manuscript.transcription().words.has(Word { text: each.word, is_damaged: false })
        }
    }
  }

  // Each manuscript can be read back exactly, and none of its damaged words as legible.
  claim if succeeds {
    every (siglum, manuscript) in manuscripts {
      result.spelling(siglum) == manuscript.source.bytes
        and keeps_damage(
          restored(result.words, result.apparatus, siglum),
          manuscript.transcription().words,
        )
    }
  }

  // No comment is lost or made up, and each is on the words that stand for its places, or on its
  // quote where that's printed in another order.
  claim if succeeds {
    placed = typeset(collated, base, found).extents
    placed.size == result.words.size
      and are_extents_of(placed, found, collated, collated.size())
      and result.comments.size == comments.size
      and (every comment in comments {
        any each in result.comments { each.is_from(comment, collated, result.words, placed) }
      })
      and every each in result.comments {
        any comment in comments { each.is_from(comment, collated, result.words, placed) }
      }
  }

  if manuscripts.is_empty() { fail NotReady.no_manuscripts }
  passages = choices.passages(collated, made, base)
  needed = passages.count(passage => passage.needs_choice())
  if needed > 0 { fail NotReady.choices_needed(needed) }

  sources = manuscripts.map(((siglum, each)) => {
    Source { siglum, description: each.description, spacing: each.transcription().spacing }
  })

  galley = typeset(collated, base, passages)
  proof words_are_found(galley.words, galley.notes, passages, collated, base, collated.size())
  prove every each in galley.words {
    if each.mark == :attested {
      any (_, manuscript) in manuscripts {
        manuscript.transcription().words.has(Word { text: each.word, is_damaged: false })
      }
    }
  }

  prove every at, each in collated.witnesses {
    fit(galley.notes, galley.words.size)
      and keeps_damage(
        restored(galley.words, galley.notes, each.siglum),
        manuscripts[at].1.transcription().words,
      )
  } by {
    row_is_restored(galley.words, galley.notes, passages, collated, base, collated.size(), at)
  }

  var attached =
    comments.map(each => commentary.attach(each, collated, galley.words, galley.extents))
  attached.sort_by(each => each.from)
  Edition {
    words: galley.words,
    apparatus: galley.notes,
    manuscripts: sources,
    comments: attached,
    base,
  }
}

fn typeset(collated: Collation, base: Base?, passages: [Passage]) -> Galley {
  proved require choices.divides(passages, collated, collated.size())
  claim is_text_of(result.words, result.notes, passages, collated, base, collated.size())
  claim result.is_placed(collated.size())
    and are_extents_of(result.extents, passages, collated, collated.size())

  var galley = Galley {}
  galley.add_unanimous(collated, 0, passages.first()?.from else collated.size())
  for at, passage in passages {
    spec end = passages.get(at)?.from else collated.size()

    invariant is_text_of(galley.words, galley.notes, passages[..at], collated, base, end)
    invariant galley.is_placed(end)
      and are_extents_of(galley.extents, passages[..at], collated, end)

    spec earlier = galley
    galley.add_passage(collated, base, passage)
    galley.add_unanimous(collated, passage.to, passages.get(at + 1)?.from else collated.size())
    prove galley.words[..earlier.words.size] == earlier.words
  }

  galley
}

// The text so far, with the extent of each of its words.
data Galley { words: List<Printed> = [], extents: List<Span> = [], notes: List<Note> = [] }

spec fn Galley.is_placed(self, end: Int) -> Bool {
  @extents.size == @words.size and extents.go_forward(@extents, 0, end)
}

fn Galley.add_unanimous(edit self, collated: Collation, from: Size, to: Size) {
  require from <= to <= collated.size()
  proved require @is_placed(from)
  claim @is_placed(to) and (old @extents).is_prefix_of(@extents)
  claim are_common(@extents[old @extents.size..], collated, from, to)
  claim @words == old @words + common_words(collated, from, to)
  claim @notes == old @notes

  for column in from..to {
    word = collated.witnesses[0].cells[column].text else continue
    @words.push(Printed { word, mark: :attested })
    @extents.push(Span.at(column))
  }
}

fn Galley.add_passage(edit self, collated: Collation, base: Base?, passage: Passage) {
  proved require @is_placed(passage.from) and passage.from < passage.to
  proved require collated.has_accounts(passage.accounts, passage.from, passage.to)
  claim @is_placed(passage.to) and (old @extents).is_prefix_of(@extents)
  claim are_placed_in(@extents[old @extents.size..], passage, collated)
  claim (old @words).is_prefix_of(@words) and is_printing_of(@words[old @words.size..], passage)
  claim if apparatus.all_support(passage.accounts, reading_of(passage)) {
    @notes == old @notes
  } else {
    @notes.last() is some(last)
      and @notes == old @notes + [last]
      and last.is_on(old @words.size, reading_of(passage), passage.accounts, base)
  }

  printed: List<Printed> = match passage.outcome {
    :agreed(words) | :chosen(words) => apparatus.marked(words, passage.accounts)
    :lost => [Printed { word: gap, mark: :gap }]
    :open | :outdated => panic("every passage is settled")
  }

  reading = printed.map(each => each.word)
  var note = apparatus.note(@words.size, reading, passage.accounts, base)
  note.is_on_choice = passage.outcome is :chosen(_)
  if not note.variants.is_empty() { @notes.push(note) }
  @words.append(printed)
  @extents.append(match passage.outcome {
    :lost => [Span { from: passage.from, to: passage.to }]
    else => extents.of_reading(collated, passage, reading)
  })
}

// A manuscript's transcription, from nothing but what's published.
pub fn Edition.rebuild(self, siglum: Str) -> Text? {
  claim if @spelling(siglum) is some(bytes) { result is some(text) and text == bytes }

  source = try @manuscripts.first_where(each => each.siglum == siglum)
  var words = List<Text>(), copied = 0
  for at, note in @apparatus {
    spec done = end_of(@apparatus[..at])

    invariant if fit(@apparatus, @words.size) {
      0 <= copied <= done
        and words + @words[copied..done].map(each => each.word)
          == texts(restored(@words[..done], @apparatus[..at], siglum))
    }

    variant = note.variants.first_where(each => each.manuscripts.has(siglum)) else continue
    words.append(@words[copied..note.from].map(each => each.word))
    words.extend(variant.words)
    copied = note.to
  }

  words.append(@words[copied..].map(each => each.word))
  prove if fit(@apparatus, @words.size) {
    words == texts(restored(@words, @apparatus, siglum))
  } by {
    more_is_restored(@words, end_of(@apparatus), @apparatus, siglum)
  }

  transcription.join(words, source.spacing)
}
