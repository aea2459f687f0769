// An edition's text and full apparatus, and the way back from those to each manuscript.
import json { Json }
import ./apparatus { Note, Printed }
import ./choices { Choice, Passage }
import ./collation { Collation, Manuscript }
import ./transcription { Spacing }

const gap = "[...]"

// A manuscript's line breaks aren't variants, but they're needed to rebuild it.
pub data Source is Json { siglum: Text, description: Text, spacing: List<Spacing> }

pub data Edition { words: List<Printed>, apparatus: List<Note>, manuscripts: List<Source> }

pub type NotReady = no_manuscripts | choices_needed(Int)

// `collated` is the collation of `manuscripts`.
pub fn build(collated: Collation, manuscripts: [(Text, Manuscript)], made: [Choice]) -> Edition {
  claim if succeeds {
    every (siglum, manuscript) in manuscripts { result.rebuild(siglum) == manuscript.source }
  }

  if manuscripts.is_empty() { fail NotReady.no_manuscripts }
  passages = choices.passages(collated, made)
  needed = passages.count(passage => passage.needs_choice())
  if needed > 0 { fail NotReady.choices_needed(needed) }

  sources = manuscripts.map(((siglum, each)) => {
    Source { siglum, description: each.description, spacing: each.transcription().spacing }
  })

  var edition = Edition { words: [], apparatus: [], manuscripts: sources }, column = 0
  for passage in passages {
    edition.add_unanimous(collated, column, passage.from)
    edition.add_passage(passage)
    column = passage.to
  }

  edition.add_unanimous(collated, column, collated.size())

  // A release can't be taken back, so make sure.
  if not manuscripts.all(((siglum, each)) => edition.rebuild(siglum) == each.source) {
    panic("an edition gives back each of its manuscripts")
  }

  edition
}

fn Edition.add_unanimous(edit self, collated: Collation, from: Size, to: Size) {
  for cell in collated.witnesses[0].cells[from..to] {
    if cell.text is some(word) { @words.push(Printed { word, mark: :attested }) }
  }
}

fn Edition.add_passage(edit self, passage: Passage) {
  printed: List<Printed> = match passage.outcome {
    :agreed(words) | :chosen(words) => apparatus.marked(words, passage.accounts)
    :lost => [Printed { word: gap, mark: :gap }]
    :open | :outdated => panic("every passage is settled")
  }

  note = apparatus.note(@words.size, printed.map(each => each.word), passage.accounts)
  if not note.variants.is_empty() { @apparatus.push(note) }
  @words.append(printed)
}

// A manuscript's transcription, from nothing but what's published.
pub fn Edition.rebuild(self, siglum: Str) -> Text? {
  source = try @manuscripts.first_where(each => each.siglum == siglum)
  var words = List<Text>(), copied = 0
  for note in @apparatus {
    variant = note.variants.first_where(each => each.manuscripts.has(siglum)) else continue
    for printed in @words[copied..note.from] { words.push(printed.word) }
    words.extend(variant.words)
    copied = note.to
  }

  for printed in @words[copied..] { words.push(printed.word) }
  transcription.join(words, source.spacing)
}

// Printed words as running text, with each of the editor's own in angle brackets.
pub fn display(words: [Printed]) -> Text {
  transcription.join(words.map(each => if each.mark is :editor {
    "⟨{each.word}⟩"
  } else {
    each.word
  }))
}
