// An edition as plain text for a person to read, with its notes and comments keyed to line numbers.
import unicode
import ./apparatus { display, running_text, Note, Printed, Variant }
import ./edition { Edition }
import ./transcription

const words_per_line = 10

// A longer quotation of the text shows just its first and last words.
const max_lemma_words = 4

// A released edition keeps the style that it was released in, so that its page never changes.
pub type Style =
  | original
  | unambiguous  // A note says which of a line's like words it's on, and typed lines are indented.
  | spelled_out  // Also, a note that no manuscript supports has its spellings in full.

pub const newest_style: Style = :spelled_out

pub fn render(title: Str, edition: Edition, style: Style) -> Text {
  // It starts with all of the text, with each of the editor's words in angle brackets.
  claim result.starts_with(
    "{indented(title, style)}\n\n".bytes + numbered(edition.words, 1) + "\nManuscripts\n"
  )

  "{indented(title, style)}\n\n{lines(edition.words)}\nManuscripts\n{back_matter(edition, style)}"
}

spec fn numbered(words: [Printed], number: Int) -> [u8] {
  decreases words.size

  if words.size == 0 { return [] }
  count = min(words.size, 10)
  signed_decimal(number)
    + " "
    + running_text(words[..count])
    + "\n"
    + numbered(words[count..], number + 1)
}

fn lines(words: [Printed]) -> Text {
  claim result == numbered(words, 1)

  var text = "", rest = words, number = 1
  while not rest.is_empty() {
    invariant text.bytes + numbered(rest, number) == numbered(words, 1)

    line = rest.first_items(words_per_line)
    text.add("{number} {display(line)}\n")
    rest = rest[line.size..]
    number += 1
  }

  text
}

fn back_matter(edition: Edition, style: Style) -> Text {
  var page = ""
  for each in edition.manuscripts {
    page.add("{indented("{each.siglum} {each.description}".trim(), style)}\n")
  }

  if edition.base is some(base) {
    page.add("Base: {base.manuscripts.join(" ")}, ignoring {base.ignore.name}\n")
  }

  if edition.apparatus.any(note => is_shown(note, style)) { page.add("\nApparatus\n") }
  for note in edition.apparatus {
    if not is_shown(note, style) { continue }
    page.add("{line_number(note.from, note.to)} {entry(edition, note, style)}\n")
  }

  if not edition.comments.is_empty() { page.add("\nCommentary\n") }
  for each in edition.comments {
    remark = indented("{each.commentator}, “{each.quote}”: {each.text}", style)
    page.add("{line_number(each.from, each.to)} {remark}\n")
    if each.explanation is some(why) { page.add("  {indented(why.text, style)}\n") }
  }

  page
}

// Four spaces follow each line break that someone typed, so that it can't start another entry.
fn indented(typed: Str, style: Style) -> Text {
  if style is :original { return typed }

  var text = ""
  for (at, c) in unicode.char_indices(typed) {
    text.push_char(c)
    if is_line_break(c) and not typed[at..].starts_with("\r\n") { text.add("    ") }
  }

  text
}

fn is_line_break(c: Char) -> Bool { c is '\n'..='\r' | '\u{85}' | '\u{2028}' | '\u{2029}' }

// Where nothing is printed, it's the line of the word before.
fn line_number(from: Size, to: Size) -> Int {
  word = if from == to and from > 0 { from - 1 } else { from }
  word / words_per_line + 1
}

// A choice among nothing but spellings is how the editor has the page print their words. And
// without them, a reader couldn't see what the editor's own reading changes.
pub fn shows_spellings(note: Note, style: Style) -> Bool {
  if not note.variants.any(each => each.kind == :spells) { return false }
  if note.support.is_empty() and style is not :original | :unambiguous { return true }
  note.is_on_choice and not note.variants.any(each => each.kind is :reads | :omits)
}

fn is_shown(note: Note, style: Style) -> Bool {
  shows_spellings(note, style) or note.variants.any(variant => variant.kind != :spells)
}

// The text's words, who supports them, who spells them otherwise, and then what each of the other
// manuscripts has.
fn entry(edition: Edition, note: Note, style: Style) -> Text {
  is_gap = edition.words[note.from..note.to].any(each => each.mark is :gap)
  support = if is_gap {
    "lost"
  } else if note.support.is_empty() {
    "editor"
  } else {
    note.support.join(" ")
  }

  (brief, full) = if shows_spellings(note, style) {
    ("", note.variants)
  } else {
    (spellers(edition, note), note.variants.filter(variant => variant.kind != :spells))
  }

  variants = full.map(variant => describe(variant)).join("; ")
  "{lemma(edition.words, note, style)}] {support}{brief}; {variants}"
}

// Their sigla in parentheses, in the order of the edition's manuscripts.
fn spellers(edition: Edition, note: Note) -> Text {
  found = note.variants
    .filter(variant => variant.kind == :spells)
    .flat_map(variant => variant.manuscripts)
  if found.is_empty() { return "" }
  " ({edition.manuscripts.map(each => each.siglum).filter(siglum => found.has(siglum)).join(" ")})"
}

fn lemma(words: [Printed], note: Note, style: Style) -> Text {
  spec from = note.from
  spec to = note.to
  claim result == match to - from {
    0 => if from == 0 {
      "nothing at the start".bytes
    } else {
      "nothing after ".bytes + running_text(words[from - 1..from]) + ordinal(words, from - 1, style)
    }
    1..=4 => if to - from > 1 and ordinal(words, from, style) != "" {
      running_text(words[from..from + 1])
        + ordinal(words, from, style)
        + " "
        + running_text(words[from + 1..to])
    } else {
      running_text(words[from..to]) + ordinal(words, from, style)
    }
    else => running_text(words[from..from + 1])
      + ordinal(words, from, style)
      + " … "
      + running_text(words[to - 1..to])
  }

  cited = words[note.from..note.to]
  if cited.is_empty() {
    if note.from == 0 { return "nothing at the start" }
    before = note.from - 1
    return "nothing after {display(words[before..note.from])}{ordinal(words, before, style)}"
  }

  count = ordinal(words, note.from, style)
  first = "{display(cited.first_items(1))}{count}"
  if cited.size > max_lemma_words { return "{first} … {display(cited.last_items(1))}" }
  if cited.size == 1 { return first }
  if count.is_empty() { display(cited) } else { "{first} {display(cited[1..])}" }
}

// What follows a cited word that its line has more than once, such as " 2°" for the second.
fn ordinal(words: [Printed], at: Size, style: Style) -> Text {
  start = at - at % words_per_line
  line = words[start..].first_items(words_per_line)
  word = words[at].word
  if style is :original or line.count(each => each.word == word) == 1 { return "" }
  " {words[start..at + 1].count(each => each.word == word)}°"
}

fn describe(variant: Variant) -> Text {
  (sigla, words) = (variant.manuscripts.join(" "), transcription.join(variant.words))
  match variant.kind {
    :reads | :omits | :spells => if words.is_empty() {
      "omitted in {sigla}"
    } else {
      "{words} {sigla}"
    }
    :damaged => if words.is_empty() { "damaged in {sigla}" } else { "damaged in {sigla} ({words})" }
  }
}
