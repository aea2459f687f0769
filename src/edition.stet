// An edition's text and full apparatus, and the way back from those to each manuscript.
import json { Json }
import ./apparatus { Note, Printed }
import ./choices { Choice, Passage }
import ./collation { Collation, Manuscript }
import ./commentary { Attached, Comment, Extent }
import ./transcription { Spacing }

const gap = "[...]"

// A manuscript's line breaks aren't variants, but they're needed to rebuild it.
pub data Source is Json { siglum: Text, description: Text, spacing: List<Spacing> }

pub data Edition {
  words: List<Printed>,
  apparatus: List<Note>,
  manuscripts: List<Source>,
  comments: List<Attached>,
}

pub type NotReady = no_manuscripts | choices_needed(Int)

// `collated` is the collation of `manuscripts`.
pub fn build(
  collated: Collation,
  manuscripts: [(Text, Manuscript)],
  made: [Choice],
  comments: [Comment],
) -> Edition {
  claim if succeeds {
    every (siglum, manuscript) in manuscripts { result.rebuild(siglum) == manuscript.source }
  }

  if manuscripts.is_empty() { fail NotReady.no_manuscripts }
  passages = choices.passages(collated, made)
  needed = passages.count(passage => passage.needs_choice())
  if needed > 0 { fail NotReady.choices_needed(needed) }

  sources = manuscripts.map(((siglum, each)) => {
    Source { siglum, description: each.description, spacing: each.transcription().spacing }
  })

  var galley = Galley {}, column = 0
  for passage in passages {
    galley.add_unanimous(collated, column, passage.from)
    galley.add_passage(collated, passage)
    column = passage.to
  }

  galley.add_unanimous(collated, column, collated.size())
  var attached =
    comments.map(each => commentary.attach(each, collated, galley.words, galley.extents))
  attached.sort_by(each => each.from)
  edition = Edition {
    words: galley.words,
    apparatus: galley.notes,
    manuscripts: sources,
    comments: attached,
  }

  // A release can't be taken back, so make sure.
  if not manuscripts.all(((siglum, each)) => edition.rebuild(siglum) == each.source) {
    panic("an edition gives back each of its manuscripts")
  }

  edition
}

// The text so far, with the extent of each of its words.
data Galley { words: List<Printed> = [], extents: List<Extent> = [], notes: List<Note> = [] }

fn Galley.add_unanimous(edit self, collated: Collation, from: Size, to: Size) {
  for column in from..to {
    word = collated.witnesses[0].cells[column].text else continue
    @words.push(Printed { word, mark: :attested })
    @extents.push(commentary.extent_of(column))
  }
}

fn Galley.add_passage(edit self, collated: Collation, passage: Passage) {
  printed: List<Printed> = match passage.outcome {
    :agreed(words) | :chosen(words) => apparatus.marked(words, passage.accounts)
    :lost => [Printed { word: gap, mark: :gap }]
    :open | :outdated => panic("every passage is settled")
  }

  reading = printed.map(each => each.word)
  note = apparatus.note(@words.size, reading, passage.accounts)
  if not note.variants.is_empty() { @notes.push(note) }
  @words.append(printed)
  @extents.append(match passage.outcome {
    :lost => [Extent { from: passage.from, to: passage.to }]
    else => commentary.extents(collated, passage, reading)
  })
}

// A manuscript's transcription, from nothing but what's published.
pub fn Edition.rebuild(self, siglum: Str) -> Text? {
  source = try @manuscripts.first_where(each => each.siglum == siglum)
  var words = List<Text>(), copied = 0
  for note in @apparatus {
    variant = note.variants.first_where(each => each.manuscripts.has(siglum)) else continue
    for printed in @words[copied..note.from] { words.push(printed.word) }
    words.extend(variant.words)
    copied = note.to
  }

  for printed in @words[copied..] { words.push(printed.word) }
  transcription.join(words, source.spacing)
}
