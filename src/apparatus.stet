// The notes that say what each manuscript has where it doesn't support the printed text.
import json { Json }
import server/store
import ./likeness { Base, forms_of }
import ./transcription
import ./witness { Account }

// A gap is a "[...]" that stands for what every manuscript has lost.
pub type Mark = attested | editor | gap

pub data Printed is Json { word: Text, mark: Mark }

// A manuscript `spells` the printed words if the base makes its own alike to them.
pub type Kind = reads | omits | damaged | spells

// Damaged words are as they were transcribed, with their brackets.
pub data Variant is Json { kind: Kind, words: List<Text>, manuscripts: List<Text> }

// A note on the printed words from `from` up to `to`. Every manuscript is either in `support` or in
// one of the variants.
pub data Note {
  from: Size,
  to: Size,
  support: List<Text>,
  variants: List<Variant>,
  is_on_choice: Bool = false,
}

pub Note is Json { skip is_on_choice }
pub Note is store.Row  // which does keep that field

// Marks each word of a reading that no manuscript legibly has in this passage as the editor's own.
pub fn marked(reading: [Text], accounts: [Account]) -> List<Printed> {
  claim is_marked(result, reading, accounts)

  // A manuscript's reading may be long, and needs no search for each of its words.
  is_supported = accounts.any(each => each.supports(reading))
  reading.map(word => {
    is_found = is_supported or accounts.any(each => each.has_legibly(word))
    Printed { word, mark: if is_found { :attested } else { :editor } }
  })
}

pub spec fn is_marked(printed: [Printed], reading: [Text], accounts: [Account]) -> Bool {
  printed.size == reading.size and every at in 0..reading.size {
    printed[at].word == reading[at]
      and printed[at].mark != :gap
      and (printed[at].mark == :attested) == any each in accounts { each.has_legibly(reading[at]) }
  }
}

pub fn note(from: Size, reading: [Text], accounts: [Account], base: Base? = none) -> Note {
  claim result.is_on(from, reading, accounts, base)
  claim result.variants.is_empty() == all_support(accounts, reading)

  var others = variants(accounts.filter(each => not each.supports(reading)))
  for edit each in others {
    if each.kind != :damaged and likeness.are_alike(each.words, reading, base) {
      each.kind = :spells
    }
  }

  Note {
    from,
    to: from + reading.size,
    support: accounts.filter(each => each.supports(reading)).map(each => each.siglum),
    variants: others,
  }
}

pub spec fn all_support(accounts: [Account], reading: [Text]) -> Bool {
  every each in accounts { not each.is_damaged and each.words == reading }
}

// Only a legible manuscript that has exactly the reading supports it. Every other is in a variant,
// and none is misreported. A variant is a spelling just if it's legible and alike to the reading.
pub spec fn Note.is_on(self, from: Int, reading: [Text], accounts: [Account], base: Base?) -> Bool {
  @from == from
    and @to == from + reading.size
    and (every siglum in @support {
      any each in accounts {
        each.siglum == siglum and not each.is_damaged and each.words == reading
      }
    })
    and (every each in accounts {
      if not each.is_damaged and each.words == reading {
        @support.has(each.siglum)
      } else {
        any variant in @variants { reports(variant, each) }
      }
    })
    and every variant in @variants {
      is_true_to(variant, accounts)
        and (variant.kind == :damaged or variant.words != reading)
        and (variant.kind == :spells)
          == (variant.kind != :damaged and forms_of(variant.words, base) == forms_of(reading, base))
    }
}

spec fn reports(variant: Variant, account: Account) -> Bool {
  variant.manuscripts.has(account.siglum)
    and variant.words == account.words
    and (variant.kind == :damaged) == account.is_damaged
    and (variant.kind == :spells
      or (variant.kind == :omits) == (not account.is_damaged and account.words.size == 0))
}

spec fn is_true_to(variant: Variant, accounts: [Account]) -> Bool {
  variant.manuscripts.size > 0 and every siglum in variant.manuscripts {
    any each in accounts { each.siglum == siglum and reports(variant, each) }
  }
}

// Groups the manuscripts that have the same.
pub fn variants(accounts: [Account]) -> List<Variant> {
  claim every each in accounts {
    any variant in result { reports(variant, each) }
  }

  claim every variant in result { is_true_to(variant, accounts) and variant.kind != :spells }

  var groups = List<Variant>()
  for account in accounts {
    invariant every variant in groups {
      every each in accounts {
        if variant.kind == kind(each) and variant.words == each.words { reports(variant, each) }
      }
    }

    if not groups.any(group => group.kind == kind(account) and group.words == account.words) {
      groups.push(group_of(account, accounts))
    }
  }

  groups
}

fn group_of(account: Account, accounts: [Account]) -> Variant {
  alike = accounts.filter(each => kind(each) == kind(account) and each.words == account.words)
  Variant { kind: kind(account), words: account.words, manuscripts: alike.map(each => each.siglum) }
}

fn kind(account: Account) -> Kind {
  if account.is_damaged { :damaged } else if account.words.is_empty() { :omits } else { :reads }
}

// Printed words as running text, with each of the editor's own in angle brackets.
pub fn display(words: [Printed]) -> Text {
  claim result == running_text(words)

  shown = words.map(each => if each.mark is :editor { "⟨{each.word}⟩" } else { each.word })
  prove every count in 0..words.size + 1 {
    transcription.spelled(shown[..count], []) == running_text(words[..count])
  }

  transcription.join(shown)
}

pub spec fn running_text(words: [Printed]) -> [u8] {
  decreases words.size

  last = words.last() else return []
  earlier = words[..words.size - 1]
  needs_space =
    earlier.last() is some(previous) and not transcription.is_hyphenated(bracketed(previous))
  running_text(earlier) + (if needs_space { " " } else { "" }) + bracketed(last)
}

spec fn bracketed(printed: Printed) -> [u8] {
  if printed.mark == :editor { "⟨" + printed.word + "⟩" } else { printed.word }
}
