// Looser ways to compare words than byte for byte, for aligning, finding quotations and the base.
import unicode

// A word without its vowel points, accents, punctuation and brackets.
pub fn letters(word: Str) -> Text {
  var kept = ""
  for c in word.chars {
    if c is 'א'..='ת' {
      kept.push_char(c)
    } else if c is not '\u{591}'..='\u{5c7}' {
      // Anything but plain Hebrew may have a letter and a point in one character.
      for part in unicode.nfd("{c}").chars {
        if is_letter(part) { kept.push_char(part) }
      }
    }
  }

  kept
}

pub fn has_letters(word: Str) -> Bool {
  word.chars.any(c => c is 'א'..='ת') or not letters(word).is_empty()
}

fn is_letter(c: Char) -> Bool { unicode.is_letter(c) or unicode.is_digit(c) }

// Letters without vav and yod, which scribes add and drop freely to show vowels.
pub fn skeleton(letters_of_word: Str) -> Text { letters_of_word.replace("ו", "").replace("י", "") }

// The same, but it keeps a first or last one, which is more often a prefix or a suffix.
pub fn without_inner_vowels(letters_of_word: Str) -> Text {
  var kept = ""
  for (at, c) in unicode.char_indices(letters_of_word) {
    is_inner = at > 0 and at + c.utf8_size() < letters_of_word.size
    if not (is_inner and c is 'ו' | 'י') { kept.push_char(c) }
  }

  kept
}

pub fn are_similar(a: Str, b: Str) -> Bool {
  has_letters(a) and has_letters(b) and skeleton(letters(a)) == skeleton(letters(b))
}

// Whether `quoted` is a way to write `word`. It may leave out any of the points, as commentators
// do, but one that has another letter or another point is a different reading.
pub fn is_quotation_of(quoted: Str, word: Str) -> Bool {
  if letters(quoted) != letters(word) { return false }

  wanted = letters_and_points(quoted)
  var found = 0
  for c in letters_and_points(word) {
    if wanted.get(found) == c { found += 1 }
  }

  found == wanted.size
}

fn letters_and_points(word: Str) -> List<Char> {
  unicode.nfd(word).char_list().filter(c => is_letter(c) or unicode.category(c) is :nonspacing_mark)
}
