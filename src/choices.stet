// Finds the passages where the manuscripts don't simply agree, and what is to be printed in each.
import ./collation { Collation }
import ./likeness { Base, forms_of }
import ./span { Span }
import ./witness { Account, Cell }

// The editor's reading from one place through another. `seen` has each legible reading that the
// manuscripts had there when it was chosen, and `glimpsed` the legible words of each damaged one.
pub data Choice {
  first: Size,
  last: Size,
  words: List<Text>,
  is_own: Bool,
  seen: List<List<Text>>,
  glimpsed: List<List<Text>> = [],
  neighbors: Neighbors? = none,
}

// The places that were on either side of the editor's own words, or none at an end of the text. A
// later manuscript's words for the same spot may get new places anywhere between these.
pub data Neighbors { before: Size?, after: Size? }

fn neighbors(collated: Collation, from: Size, to: Size) -> Neighbors {
  var before = from - 1, after = to
  while before >= 0 and collated.is_vacant(before) { before -= 1 }
  while after < collated.size() and collated.is_vacant(after) { after += 1 }
  places = collated.layout.places
  Neighbors { before: places.get(before)?.id, after: places.get(after)?.id }
}

// Whether some manuscript, damaged or not, now has legible words here that the editor hadn't seen.
pub fn Choice.has_missed_words(self, collated: Collation, base: Base?) -> Bool {
  var from = collated.columns[@first], to = collated.columns[@last] + 1
  if @neighbors is some(around) {
    from = if around.before is some(id) { collated.columns[id] + 1 } else { 0 }
    to = if around.after is some(id) { collated.columns[id] } else { collated.size() }
  }

  known = (@seen + @glimpsed).map(words => likeness.forms(words, base))
  collated.witnesses.any(each => {
    words = likeness.forms(each.legible_words(from, to), base)
    not words.is_empty() and not known.any(reading => are_among(words, reading))
  })
}

// Whether `known` has all these words in this order, perhaps with others between them.
fn are_among(words: [Text], known: [Text]) -> Bool {
  var found = 0
  for word in known {
    if found < words.size and words[found] == word { found += 1 }
  }

  found == words.size
}

pub type Outcome =
  | agreed(List<Text>)  // Every manuscript that's legible here has these words, or alike ones.
  | chosen(List<Text>)
  | lost      // Every manuscript is damaged here, and the editor has supplied nothing.
  | open      // The editor has yet to choose.
  | outdated  // The manuscripts have changed, so the editor has to choose again.

// The columns from `from` up to `to`, and what each manuscript has in them.
pub data Passage { from: Size, to: Size, accounts: List<Account>, outcome: Outcome }

pub fn Passage.needs_choice(self) -> Bool { @outcome is :open | :outdated }

// Whether it's one place that differs only in what the base ignores. That has a note, but the draft
// doesn't list it.
pub fn Passage.is_mere_spelling(self) -> Bool {
  @outcome is :agreed(_) and @to == @from + 1 and @accounts.all(each => not each.is_damaged)
}

pub fn outcome(
  accounts: [Account],
  choice: Choice?,
  has_missed_words: Bool,
  base: Base?,
) -> Outcome {
  claim if result is :agreed(words) { choice is none and agree_on(words, accounts, base) }
  claim if result is :open { choice is none and are_at_odds(accounts, base) }
  claim (result is :lost) == (choice is none and accounts.all(each => each.is_damaged))

  claim (result is :chosen(_))
    == (choice is some(made) and made.stands(accounts, base) and not has_missed_words)
  claim (result is :outdated)
    == (choice is some(made) and (has_missed_words or not made.stands(accounts, base)))
  claim if result is :chosen(words) { choice is some(made) and words == made.words }

  if choice is some(made) {
    known = made.seen.map(words => likeness.forms(words, base))
    has_news = has_missed_words
      or accounts.any(
        each => not each.is_damaged and not known.has(likeness.forms(each.words, base))
      )
    has_basis = made.is_own or accounts.any(each => each.supports(made.words))
    return if has_basis and not has_news { :chosen(made.words) } else { :outdated }
  }

  if leader(accounts, base) is some(first) {
    are_alike =
      accounts.all(each => each.is_damaged or likeness.are_alike(each.words, first.words, base))
    return if are_alike { :agreed(first.words) } else { :open }
  }

  legible = accounts.first_where(each => not each.is_damaged) else return :lost
  is_disputed = accounts.any(each => not each.is_damaged and each.words != legible.words)
  if is_disputed { :open } else { :agreed(legible.words) }
}

// The first of the base's manuscripts that's legible in a passage.
fn leader(accounts: [Account], base: Base?) -> read Account? {
  from accounts

  for siglum in (try base).manuscripts {
    return accounts.first_where(each => each.siglum == siglum and not each.is_damaged) else continue
  }

  none
}

// Each choice is one passage. Elsewhere a passage runs for as long as the manuscripts fall into the
// same groups, so a hole or a missing line in one doesn't swallow the differences among the rest.
// Between the passages, every manuscript has the same legible words.
pub fn passages(collated: Collation, choices: [Choice], base: Base? = none) -> List<Passage> {
  claim divides(result, collated, collated.size())
  claim every passage in result { passage.is_decided_by(choices, collated, base) }

  // No choice is passed over.
  claim every choice in choices {
    any passage in result { passage.is_for(choice, collated, base) }
  }

  by_column = Map.of(choices, choice => (collated.columns[choice.first], choice))
  if by_column.size < choices.size { panic("choices don't overlap") }

  prove every choice in choices {
    choice.first < collated.size() and by_column.get(collated.columns[choice.first]) == choice
  }

  var found = List<Passage>(), from = 0
  while from < collated.size() {
    invariant 0 <= from <= collated.size() and divides(found, collated, from)
    invariant every passage in found { passage.is_decided_by(choices, collated, base) }
    invariant every choice in choices {
      if collated.columns[choice.first] < from {
        any passage in found { passage.is_for(choice, collated, base) }
      }
    }

    choice = by_column.get(from)
    if choice is none and (collated.is_vacant(from) or is_unanimous(collated, from)) {
      from += 1
      continue
    }

    to = if choice is some(made) {
      end_of_choice(collated, made, by_column)
    } else {
      end_of_run(collated, base, from, by_column)
    }

    prove every column, _ in by_column { column <= from or column >= to }
    prove every made in choices { by_column.has(collated.columns[made.first]) }
    prove every made in choices { not (from < collated.columns[made.first] < to) }
    prove every made in choices {
      if collated.columns[made.first] == from { choice == made }
    }

    accounts = collated.accounts(from, to)
    has_missed_words = choice is some(made) and made.has_missed_words(collated, base)
    passage = Passage {
      from,
      to,
      outcome: outcome(accounts, choice, has_missed_words, base),
      accounts,
    }

    prove every made in choices {
      if from <= collated.columns[made.first] < to { passage.is_for(made, collated, base) }
    }

    found.push(passage)
    from = to
  }

  found
}

// Whether the passages are in order and tell truly what each manuscript has, and nothing else
// before the column `end` is disputed or damaged.
pub spec fn divides(found: [Passage], collated: Collation, end: Int) -> Bool {
  (every at, passage in found {
    collated.is_common(end_of(found[..at]), passage.from)
      and passage.from < passage.to <= end
      and collated.has_accounts(passage.accounts, passage.from, passage.to)
  }) and collated.is_common(end_of(found), end)
}

pub spec fn end_of(found: [Passage]) -> Int { found.last()?.to else 0 }

// Whether its reading is one that the editor chose for it, or else one that nothing legible
// disputes.
pub spec fn Passage.is_decided_by(
  self,
  choices: [Choice],
  collated: Collation,
  base: Base?,
) -> Bool {
  match @outcome {
    :agreed(words) => agree_on(words, @accounts, base)
    :chosen(_) | :outdated => any choice in choices { @is_for(choice, collated, base) }
    :lost => every each in @accounts { each.is_damaged }
    :open => are_at_odds(@accounts, base)
  }
}

// Whether these are the words of the first legible base manuscript, and every legible reading is
// alike to them. If no base manuscript is legible, every legible one has to have exactly these.
spec fn agree_on(words: [Text], accounts: [Account], base: Base?) -> Bool {
  if base is some(given) and has_legible(accounts, given.manuscripts) {
    (any rank, siglum in given.manuscripts {
      not has_legible(accounts, given.manuscripts[..rank]) and any each in accounts {
        each.siglum == siglum and not each.is_damaged and each.words == words
      }
    })
      and every each in accounts {
        each.is_damaged or forms_of(each.words, base) == forms_of(words, base)
      }
  } else {
    (any each in accounts { not each.is_damaged })
      and every each in accounts { each.is_damaged or each.words == words }
  }
}

spec fn are_at_odds(accounts: [Account], base: Base?) -> Bool {
  applies = base is some(given) and has_legible(accounts, given.manuscripts)
  any one in accounts {
    not one.is_damaged and any other in accounts {
      not other.is_damaged
        and other.words != one.words
        and not (applies and forms_of(other.words, base) == forms_of(one.words, base))
    }
  }
}

spec fn has_legible(accounts: [Account], sigla: [Text]) -> Bool {
  any each in accounts { not each.is_damaged and sigla.has(each.siglum) }
}

// Whether it covers just this choice's places, and has its words unless it's outdated.
pub spec fn Passage.is_for(self, choice: Choice, collated: Collation, base: Base?) -> Bool {
  opaque

  collated.columns.get(choice.first) == @from
    and collated.columns.get(choice.last) == @to - 1
    and if choice.stands(@accounts, base) and not choice.has_missed_words(collated, base) {
      @outcome is :chosen(words) and words == choice.words
    } else {
      @outcome is :outdated
    }
}

// A choice stands only while the editor has seen every legible reading or an alike one, and one
// that was taken from a manuscript only while a legible manuscript has exactly that.
pub spec fn Choice.stands(self, accounts: [Account], base: Base?) -> Bool {
  (every each in accounts {
    each.is_damaged or any words in @seen { forms_of(words, base) == forms_of(each.words, base) }
  }) and (@is_own or any each in accounts { not each.is_damaged and each.words == @words })
}

fn end_of_choice(collated: Collation, choice: Choice, chosen: Map<Size, Choice>) -> Size {
  claim collated.columns.get(choice.first) is some(from)
    and from < result <= collated.size()
    and collated.columns.get(choice.last) == result - 1
    and every column, _ in chosen { column <= from or column >= result }

  Span { from, to } = collated.span(choice.first, choice.last) else panic("places keep their order")
  for column in from + 1..to {
    if chosen.has(column) { panic("choices don't overlap") }
  }

  to
}

fn is_unanimous(collated: Collation, column: Size) -> Bool {
  first = collated.witnesses[0].cells[column]
  not first.is_damaged and collated.witnesses.all(each => each.cells[column] == first)
}

fn end_of_run(collated: Collation, base: Base?, from: Size, chosen: Map<Size, Choice>) -> Size {
  require from < collated.size()
  claim from < result <= collated.size()
  claim every column, _ in chosen { column <= from or column >= result }

  first = compare(collated, base, from)

  // Where the manuscripts are all alike, each place has its own note.
  if first.groups.all(group => group == 0) { return from + 1 }

  var end = from + 1
  for column in from + 1..collated.size() {
    invariant from < end <= column and every start, _ in chosen { start <= from or start >= column }

    if chosen.has(column) { break }
    if collated.is_vacant(column) { continue }
    next = compare(collated, base, column)
    if next.groups == first.groups {
      end = column + 1
    } else if not (next.is_blank and next.leader == first.leader) {
      break
    }
  }

  end
}

// How the manuscripts compare in one column.
data Comparison {
  // For each manuscript, the first one that has the same or alike, or none if it's damaged.
  groups: List<Int?>,

  // The rank of the first legible base manuscript.
  leader: Int? = none,

  // Whether all of its words count as nothing. Then it doesn't end a passage, any more than a
  // vacant column does, unless it has to be printed from another manuscript.
  is_blank: Bool = false,
}

fn compare(collated: Collation, base: Base?, column: Size) -> Comparison {
  witnesses = collated.witnesses
  if base is some(given) {
    rank = given.manuscripts.find_where(siglum => {
      witnesses.any(each => each.siglum == siglum and not each.cells[column].is_damaged)
    })

    if rank is not none {
      forms = witnesses.map(each => likeness.compared(each.cells[column], given.ignore))
      return Comparison {
        groups: grouping(forms),
        leader: rank,
        is_blank: forms.all(cell => cell.text is none),
      }
    }
  }

  Comparison { groups: grouping(witnesses.map(each => each.cells[column])) }
}

fn grouping(cells: [Cell]) -> List<Int?> {
  cells.map<Int?>(cell => if cell.is_damaged { none } else { cells.find(cell) })
}

pub type Pick = follow(Text) | own(List<Text>)

pub table Refusal | explanation: Literal {
  no_such_places  | "needs two of the text's places, in order"
  no_manuscript   | "follows a manuscript that the text doesn't have"
  damaged         | "follows a manuscript that's damaged there"
}

pub fn choose(collated: Collation, first: Int, last: Int, pick: Pick) -> Choice {
  claim if succeeds {
    result.first == first and result.last == last and result.is_own == (pick is :own(_))
  }

  claim if succeeds and pick is :own(words) { result.words == words }

  // Following a manuscript takes just its words, and it's legible in all those places.
  claim if succeeds and pick is :follow(siglum) {
    collated.span(first, last) is some(Span { from, to }) and any each in collated.witnesses {
      each.siglum == siglum
        and each.is_legible_in(from, to)
        and result.words == each.words_in(from, to)
    }
  }

  // It records every legible reading and no other, so it stands until one of those changes.
  claim if succeeds {
    collated.span(first, last) is some(Span { from, to })
      and (every each in collated.witnesses {
        if each.is_legible_in(from, to) { result.seen.has(each.words_in(from, to)) }
      })
      and every words in result.seen {
        any each in collated.witnesses {
          each.is_legible_in(from, to) and words == each.words_in(from, to)
        }
      }
  }

  // Nothing else is refused.
  claim (fails Refusal.no_such_places) == (collated.span(first, last) is none)
  claim if fails and collated.span(first, last) is some(Span { from, to }) {
    pick is :follow(siglum)
      and (collated.witnesses.first_where(each => each.siglum == siglum) is not some(followed)
        or not followed.is_legible_in(from, to))
  }

  Span { from, to } = collated.span(first, last) else fail Refusal.no_such_places
  accounts = collated.accounts(from, to)
  var seen = List<List<Text>>()
  for each in accounts {
    if not each.is_damaged { seen.push_unique(each.words) }
  }

  var glimpsed = List<List<Text>>()
  for each in accounts {
    if each.is_damaged { glimpsed.push_unique(each.spared) }
  }

  match pick {
    :own(words) => Choice {
      first,
      last,
      words,
      is_own: true,
      seen,
      glimpsed,
      neighbors: neighbors(collated, from, to),
    }
    :follow(siglum) => {
      followed = accounts.first_where(each => each.siglum == siglum) else fail Refusal.no_manuscript
      if followed.is_damaged { fail Refusal.damaged }
      Choice { first, last, words: followed.words, is_own: false, seen, glimpsed }
    }
  }
}
