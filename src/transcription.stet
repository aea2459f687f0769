// A transcription is words with white space between them, and square brackets around whatever is
// damaged: "[...]" is a hole, and "ברא[שית]" is a word whose end has been restored.
import json { Json }
import unicode

// Jeremiah, the longest book of the Hebrew Bible, has about 22,000 words.
pub const max_words = 25_000
pub const max_word_bytes = 200

// The Hebrew hyphen. It ends a word, so that each half can be compared and quoted by itself.
const maqaf = "\u{5be}"

// A word exactly as it was typed, with any brackets. It's damaged if any of it is in brackets.
pub data Word { text: Text, is_damaged: Bool = false }

// White space that isn't the usual, such as a line break. `before` counts a manuscript's words from
// 0, and is their number for what follows the last one.
pub data Spacing is Json { before: Size, text: Text }

pub data Transcription { words: List<Word> = [], spacing: List<Spacing> = [] }

pub table Flaw     | explanation: Literal {
  no_words         | "is missing"
  too_many_words   | "is past the most that a manuscript can have"
  long_word        | "is too long"
  nested_bracket   | "opens a bracket inside another"
  unopened_bracket | "closes a bracket that isn't open"
  unclosed_bracket | "is the last, and a bracket is still open"
  editors_bracket  | "has an angle bracket, which is kept for the editor's own words"
  bare_dots        | "has dots that aren't in square brackets"
}

// `word` counts from 1.
pub data Malformed { flaw: Flaw, word: Int }

pub fn parse(source: Str) -> Transcription {
  var parsed = Transcription {}, rest = source, in_brackets = false
  loop {
    (space, after_space) = unicode.split_prefix_where(rest, c => c.is_space())
    if space != usual_space(parsed.words.last()?.text, is_end: after_space.is_empty()) {
      parsed.spacing.push(Spacing { before: parsed.words.size, text: space })
    }

    if after_space.is_empty() { break }
    text = first_word(after_space)
    rest = after_space[text.size..]
    word = read_word(text, edit in_brackets) catch flaw {
      fail Malformed { flaw, word: parsed.words.size + 1 }
    }

    parsed.words.push(word)
    if parsed.words.size > max_words {
      fail Malformed { flaw: :too_many_words, word: parsed.words.size }
    }
  }

  if parsed.words.is_empty() { fail Malformed { flaw: :no_words, word: 1 } }
  if in_brackets {
    fail Malformed { flaw: :unclosed_bracket, word: parsed.words.size }
  }

  parsed
}

// A bracket that closes just after a maqaf stays with the word that it closes.
fn first_word(source: Str) -> Str {
  for (at, c) in unicode.char_indices(source) {
    if c.is_space() { return source[..at] }
    if c != ']' and ends_in_maqaf(source[..at]) { return source[..at] }
  }

  source
}

// It may be inside a bracket: a transcriber's, or the one around an editor's printed word.
fn ends_in_maqaf(word: Str) -> Bool { word.trim_suffix("]").trim_suffix("⟩").ends_with(maqaf) }

fn read_word(text: Str, edit in_brackets: Bool) -> Word {
  if text.size > max_word_bytes { fail Flaw.long_word }

  var is_damaged = in_brackets
  for c in text.chars {
    match c {
      '[' => {
        if in_brackets { fail Flaw.nested_bracket }
        in_brackets = true
        is_damaged = true
      }
      ']' => {
        if not in_brackets { fail Flaw.unopened_bracket }
        in_brackets = false
      }
      '⟨' | '⟩' => fail Flaw.editors_bracket
      else => {}
    }
  }

  // Whoever typed these meant a hole, which would otherwise be published as a legible word.
  if not is_damaged and (text.contains("...") or text.contains("…")) { fail Flaw.bare_dots }
  Word { text, is_damaged }
}

fn usual_space(previous: Str?, is_end: Bool) -> Str {
  if previous is some(word) and not is_end and not ends_in_maqaf(word) { " " } else { "" }
}

// Writes words out, with the usual space between them wherever `spacing` gives no other.
pub fn join(words: [Text], spacing: [Spacing] = []) -> Text {
  var joined = "", next = 0
  for at in 0..=words.size {
    if spacing.get(next) is some(space) and space.before == at {
      joined.add(space.text)
      next += 1
    } else {
      joined.add(usual_space(words.get(at - 1), is_end: at == words.size))
    }

    if words.get(at) is some(word) { joined.add(word) }
  }

  joined
}
