// Looser ways to compare words than byte for byte, for aligning manuscripts and finding quotations.
import unicode

// A word without its vowel points, accents, punctuation and brackets.
pub fn letters(word: Str) -> Text {
  var kept = ""
  for c in word.chars {
    if c is 'א'..='ת' {
      kept.push_char(c)
    } else if c is not '\u{591}'..='\u{5c7}' {
      // Anything but plain Hebrew may have a letter and a point in one character.
      for part in unicode.nfd("{c}").chars {
        if is_letter(part) { kept.push_char(part) }
      }
    }
  }

  kept
}

fn is_letter(c: Char) -> Bool { unicode.is_letter(c) or unicode.is_digit(c) }

// Letters without vav and yod, which scribes add and drop freely to show vowels.
pub fn skeleton(letters_of_word: Str) -> Text { letters_of_word.replace("ו", "").replace("י", "") }
