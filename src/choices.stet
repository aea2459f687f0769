// Finds the passages where the manuscripts don't simply agree, and what is to be printed in each.
import ./collation { Collation }
import ./witness { Account }

// The editor's reading from one place through another. `seen` has each legible reading that the
// manuscripts had there when it was chosen.
pub data Choice { first: Size, last: Size, words: List<Text>, is_own: Bool, seen: List<List<Text>> }

pub type Outcome =
  | agreed(List<Text>)  // Every manuscript that's legible here has these words.
  | chosen(List<Text>)
  | lost      // Every manuscript is damaged here, and the editor has supplied nothing.
  | open      // The editor has yet to choose.
  | outdated  // The manuscripts have changed, so the editor has to choose again.

// The columns from `from` up to `to`, and what each manuscript has in them.
pub data Passage { from: Size, to: Size, accounts: List<Account>, outcome: Outcome }

pub fn Passage.needs_choice(self) -> Bool { @outcome is :open | :outdated }

pub fn outcome(accounts: [Account], choice: Choice?) -> Outcome {
  // Without a choice, words are printed only if a legible manuscript has them and none differs.
  claim if result is :agreed(words) {
    choice is none
      and accounts.any(each => not each.is_damaged)
      and accounts.all(each => each.is_damaged or each.words == words)
  }

  claim (result is :lost) == (choice is none and accounts.all(each => each.is_damaged))

  // A choice stands only while the editor has seen every legible reading, and one that was taken
  // from a manuscript only while a legible manuscript has it.
  claim (result is :chosen(_))
    == (choice is some(made)
      and accounts.all(each => each.is_damaged or made.seen.has(each.words))
      and (made.is_own or accounts.any(each => not each.is_damaged and each.words == made.words)))
  claim if result is :chosen(words) { choice is some(made) and words == made.words }

  if choice is some(made) {
    has_news = accounts.any(each => not each.is_damaged and not made.seen.has(each.words))
    has_basis = made.is_own or accounts.any(each => each.supports(made.words))
    return if has_basis and not has_news { :chosen(made.words) } else { :outdated }
  }

  legible = accounts.first_where(each => not each.is_damaged) else return :lost
  is_disputed = accounts.any(each => not each.is_damaged and each.words != legible.words)
  if is_disputed { :open } else { :agreed(legible.words) }
}

// Each choice is one passage. Elsewhere a passage runs for as long as the manuscripts fall into the
// same groups, so a hole or a missing line in one doesn't swallow the differences among the rest.
// Between the passages, every manuscript has the same legible words.
pub fn passages(collated: Collation, choices: [Choice]) -> List<Passage> {
  by_column = Map.of(choices, choice => (collated.columns[choice.first], choice))
  var found = List<Passage>(), from = 0
  while from < collated.size() {
    choice = by_column.get(from)
    if choice is none and (collated.is_vacant(from) or is_unanimous(collated, from)) {
      from += 1
      continue
    }

    to = if choice is some(made) {
      collated.columns[made.last] + 1
    } else {
      end_of_run(collated, from, by_column)
    }

    accounts = collated.accounts(from, to)
    found.push(Passage { from, to, outcome: outcome(accounts, choice), accounts })
    from = to
  }

  found
}

fn is_unanimous(collated: Collation, column: Size) -> Bool {
  first = collated.witnesses[0].cells[column]
  not first.is_damaged and collated.witnesses.all(each => each.cells[column] == first)
}

fn end_of_run(collated: Collation, from: Size, chosen: Map<Size, Choice>) -> Size {
  groups = grouping(collated, from)
  var end = from + 1
  for column in from + 1..collated.size() {
    if chosen.has(column) { break }
    if collated.is_vacant(column) { continue }
    if grouping(collated, column) != groups { break }
    end = column + 1
  }

  end
}

// For each manuscript, the first one that has the same in this column, or none if it's damaged.
fn grouping(collated: Collation, column: Size) -> List<Int?> {
  collated.witnesses.map<Int?>(each => {
    cell = each.cells[column]
    if cell.is_damaged { return none }
    collated.witnesses.find_where(other => other.cells[column] == cell)
  })
}

pub type Pick = follow(Text) | own(List<Text>)

pub table Refusal | explanation: Literal {
  no_such_places  | "needs two of the text's places, in order"
  no_manuscript   | "follows a manuscript that the text doesn't have"
  damaged         | "follows a manuscript that's damaged there"
}

pub fn choose(collated: Collation, first: Int, last: Int, pick: Pick) -> Choice {
  (from, to) = collated.span(first, last) else fail Refusal.no_such_places
  accounts = collated.accounts(from, to)
  var seen = List<List<Text>>()
  for each in accounts {
    if not each.is_damaged { seen.push_unique(each.words) }
  }

  match pick {
    :own(words) => Choice { first, last, words, is_own: true, seen }
    :follow(siglum) => {
      followed = accounts.first_where(each => each.siglum == siglum) else fail Refusal.no_manuscript
      if followed.is_damaged { fail Refusal.damaged }
      Choice { first, last, words: followed.words, is_own: false, seen }
    }
  }
}
