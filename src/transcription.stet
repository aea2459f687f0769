// A transcription is words with white space between them, and square brackets around whatever is
// damaged: "[...]" is a hole, and "ברא[שית]" is a word whose end has been restored.
import json { Json }
import unicode
import ./spelling

// Jeremiah, the longest book of the Hebrew Bible, has about 22,000 words.
pub const max_words = 25_000
pub const max_word_bytes = 200

// The Hebrew hyphen. It ends a word, so that each half can be compared and quoted by itself.
const maqaf = "\u{5be}"

// A word exactly as it was typed, with any brackets. It's damaged if any of it is in brackets.
pub data Word { text: Text, is_damaged: Bool = false }

// A hole is damage of any length. The rest is restored, so its words can be counted.
pub fn Word.is_hole(self) -> Bool { @is_damaged and marks_hole(@text) }

pub fn marks_hole(damaged_word: Str) -> Bool {
  has_dots(damaged_word) or not spelling.has_letters(damaged_word)
}

// White space that isn't the usual, such as a line break. `before` counts a manuscript's words from
// 0, and is their number for what follows the last one.
pub data Spacing is Json { before: Size, text: Text }

pub data Transcription { words: List<Word> = [], spacing: List<Spacing> = [] }

pub table Flaw     | explanation: Literal {
  no_words         | "is missing"
  too_many_words   | "is past the most that a manuscript can have"
  long_word        | "is too long"
  nested_bracket   | "opens a bracket inside another"
  unopened_bracket | "closes a bracket that isn't open"
  unclosed_bracket | "is the last, and a bracket is still open"
  editors_bracket  | "has an angle bracket, which is kept for the editor's own words"
  bare_dots        | "has dots that aren't in square brackets"
}

// `word` counts from 1.
pub data Malformed { flaw: Flaw, word: Int }

pub spec fn Transcription.texts(self) -> [Text] { @words.map(word => word.text) }

// Whether the words and the spacing spell `source` exactly, and its brackets were read truly.
pub spec fn Transcription.is_of(self, source: Str) -> Bool {
  is_in_order(@spacing, @words.size)
    and spelled(@texts(), @spacing) == source
    and is_read_truly(@words)
    and open_brackets(@words) == 0
}

pub fn parse(source: Str) -> Transcription {
  claim if succeeds { result.is_of(source) }

  var parsed = Transcription {}, rest = source, in_brackets = false
  loop {
    invariant is_in_order(parsed.spacing, parsed.words.size - 1)
    invariant through_last_word(parsed.texts(), parsed.spacing) + rest == source
    invariant is_read_truly(parsed.words)
    invariant open_brackets(parsed.words) == depth(in_brackets)

    (space, after_space) = unicode.split_prefix_where(rest, c => c.is_space())
    if space != usual_space(parsed.words.last()?.text, is_end: after_space.is_empty()) {
      parsed.spacing.push(Spacing { before: parsed.words.size, text: space })
    }

    if after_space.is_empty() { break }
    text = first_word(after_space)
    rest = after_space[text.size..]
    word = read_word(text, edit in_brackets) catch flaw {
      fail Malformed { flaw, word: parsed.words.size + 1 }
    }

    parsed.words.push(word)
    if parsed.words.size > max_words {
      fail Malformed { flaw: :too_many_words, word: parsed.words.size }
    }
  }

  if parsed.words.is_empty() { fail Malformed { flaw: :no_words, word: 1 } }
  if in_brackets {
    fail Malformed { flaw: :unclosed_bracket, word: parsed.words.size }
  }

  parsed
}

// A bracket that closes just after a maqaf stays with the word that it closes.
fn first_word(source: Str) -> Str {
  claim result.is_prefix_of(source)

  for (at, c) in unicode.char_indices(source) {
    if c.is_space() { return source[..at] }
    if c != ']' and ends_in_maqaf(source[..at]) { return source[..at] }
  }

  source
}

// It may be inside a bracket: a transcriber's, or the one around an editor's printed word.
fn ends_in_maqaf(word: Str) -> Bool {
  claim result == is_hyphenated(word)

  word.trim_suffix("]").trim_suffix("⟩").ends_with(maqaf)
}

fn read_word(text: Str, edit in_brackets: Bool) -> Word {
  claim if succeeds {
    result.text == text
      and result.is_damaged == (old in_brackets or characters(text).has('['))
      and (result.is_damaged or not characters(text).has(']'))
      and not characters(text).has('⟨')
      and not characters(text).has('⟩')
      and depth(in_brackets) == depth(old in_brackets) + opened_by(characters(text))
  }

  if text.size > max_word_bytes { fail Flaw.long_word }

  var is_damaged = in_brackets
  spec var done = List<Char>()
  for c in text.chars {
    invariant done + characters(_rest) == characters(text)
    invariant is_damaged == (old in_brackets or done.has('['))
    invariant not done.has('⟨') and not done.has('⟩')
    invariant depth(in_brackets) == depth(old in_brackets) + opened_by(done)

    spec done = done + [c]
    match c {
      '[' => {
        if in_brackets { fail Flaw.nested_bracket }
        in_brackets = true
        is_damaged = true
      }
      ']' => {
        if not in_brackets { fail Flaw.unopened_bracket }
        in_brackets = false
      }
      '⟨' | '⟩' => fail Flaw.editors_bracket
      else => {}
    }
  }

  // Whoever typed these meant a hole, which would otherwise be published as a legible word.
  if not is_damaged and has_dots(text) { fail Flaw.bare_dots }
  Word { text, is_damaged }
}

fn has_dots(word: Str) -> Bool { word.contains("...") or word.contains("…") }

fn usual_space(previous: Str?, is_end: Bool) -> Str {
  if previous is some(word) and not is_end and not ends_in_maqaf(word) { " " } else { "" }
}

// Writes words out, with the usual space between them wherever `spacing` gives no other.
pub fn join(words: [Text], spacing: [Spacing] = []) -> Text {
  claim if is_in_order(spacing, words.size) { result == spelled(words, spacing) }

  var joined = "", next = 0
  for at in 0..words.size + 1 {
    invariant if is_in_order(spacing, words.size) {
      (next == 0 or spacing[next - 1].before < at)
        and (next == spacing.size or spacing[next].before >= at)
        and joined
          == if at <= words.size {
            through_last_word(words[..at], spacing[..next])
          } else {
            spelled(words, spacing)
          }
    }

    if spacing.get(next) is some(space) and space.before == at {
      joined.add(space.text)
      next += 1
    } else {
      joined.add(usual_space(words.get(at - 1), is_end: at == words.size))
    }

    if words.get(at) is some(word) { joined.add(word) }
  }

  joined
}

// Each entry is before a later word than the last one was, and none is past `last`.
pub spec fn is_in_order(spacing: [Spacing], last: Int) -> Bool {
  (every each in spacing { each.before <= last })
    and every i in 1..spacing.size { spacing[i - 1].before < spacing[i].before }
}

// The text that some words and their spacing stand for.
pub spec fn spelled(words: [Text], spacing: [Spacing]) -> [u8] {
  if spacing.last() is some(space) and space.before == words.size {
    through_last_word(words, spacing[..spacing.size - 1]) + space.text
  } else {
    through_last_word(words, spacing)
  }
}

spec fn through_last_word(words: [Text], spacing: [Spacing]) -> [u8] {
  decreases words.size

  word = words.last() else return []
  earlier = words[..words.size - 1]
  if spacing.last() is some(space) and space.before == earlier.size {
    return through_last_word(earlier, spacing[..spacing.size - 1]) + space.text + word
  }

  if earlier.last() is some(previous) and not is_hyphenated(previous) {
    through_last_word(earlier, spacing) + " " + word
  } else {
    through_last_word(earlier, spacing) + word
  }
}

pub spec fn is_hyphenated(word: [u8]) -> Bool {
  opaque

  ["־", "־]", "־⟩", "־⟩]"].any(ending => word.ends_with(ending))
}

// A word is damaged just if it opens a bracket or starts inside one. So a legible word has no
// bracket, and no word has the editor's.
pub spec fn is_read_truly(words: [Word]) -> Bool {
  every at, word in words {
    word.is_damaged == (open_brackets(words[..at]) > 0 or characters(word.text).has('['))
      and (word.is_damaged or not characters(word.text).has(']'))
      and not characters(word.text).has('⟨')
      and not characters(word.text).has('⟩')
  }
}

spec fn open_brackets(words: [Word]) -> Int { words.sum(word => opened_by(characters(word.text))) }

spec fn opened_by(text: [Char]) -> Int { text.count_of('[') - text.count_of(']') }

spec fn characters(text: Str) -> [Char] { text.chars.remaining() }

spec fn depth(in_brackets: Bool) -> Int {
  if in_brackets { 1 } else { 0 }
}
