// Judges whether a manuscript's words fit the other manuscripts better in some new spots than where
// they are. The aligner's own score can't decide that, since it depends on what came first.
import ./aligner { are_in_order, Spot }
import ./backdrop { Backdrop }
import ./spelling
import ./transcription { Word }
import ./witness { Witness }

// Takes each run of words that `moved` would move from there if it fits better, and else from
// `staying`.
pub fn better_of(others: Backdrop, words: [Word], staying: [Spot], moved: [Spot]) -> List<Spot> {
  proved require staying.size == words.size and are_in_order(staying, 0, others.size())
  proved require moved.size == words.size and are_in_order(moved, 0, others.size())
  claim result.size == words.size and are_in_order(result, 0, others.size())

  var chosen = List<Spot>()
  while chosen.size < words.size {
    // What has been chosen so far could be followed by the rest of either.
    invariant chosen.size <= words.size
    invariant are_in_order(chosen, 0, staying.get(chosen.size)?.column else others.size())
    invariant are_in_order(chosen, 0, moved.get(chosen.size)?.column else others.size())

    from = chosen.size
    if staying[from] == moved[from] {
      chosen.push(staying[from])
      continue
    }

    var to = from + 1
    while to < words.size and staying[to] != moved[to] { to += 1 }
    is_better = fit(others, words, moved, from, to).beats(fit(others, words, staying, from, to))
    chosen.extend(if is_better { moved[from..to] } else { staying[from..to] })
  }

  chosen
}

// How a run of words fits the other manuscripts. `likeness` has 2 for each word whose letters one
// of them has there, or 1 for another spelling. `company` counts their words that are exactly the
// same. `unpaired` counts the additions and omissions that none of them shares.
data Fit { likeness: Int = 0, company: Int = 0, unpaired: Int = 0, is_by_hole: Bool = false }

// The aligner goes about this far, in omitted words, for each unit of likeness.
const reach = 7

// Beside a hole, words also move to be set against those that they replace.
fn Fit.beats(self, present: Fit) -> Bool {
  (@likeness, @company) > (present.likeness, present.company)
    or (present.is_by_hole and present.unpaired - @unpaired > reach * present.likeness)
}

fn fit(others: Backdrop, words: [Word], placed: [Spot], from: Size, to: Size) -> Fit {
  var found = Fit {}
  for at in from..=to {
    // What's skipped on the way to this word is lost if there's a hole on either side.
    if words.get(at - 1)?.is_hole() == true or words.get(at)?.is_hole() == true {
      found.is_by_hole = true
      continue
    }

    for column in (placed.get(at - 1)?.next() else 0)..(placed.get(at)?.column else others.size()) {
      is_omitted = others.rows.any(each => each.cells[column] == witness.omission)
      if others.has_word(column) and not is_omitted { found.unpaired += 1 }
    }
  }

  for at in from..to {
    (word, spot) = (words[at], placed[at])
    if not spot.is_new and others.has_word(spot.column) {
      there = others.rows.filter_map(each => each.cells[spot.column].text)
      found.likeness += likeness(word.text, there)
      found.company += there.count(other => other == word.text and not word.is_hole())
    } else if others.rows.all(each => is_lost_at(each, spot)) {
      found.is_by_hole = true
    } else if not word.is_hole() {
      found.unpaired += 1
    }
  }

  found
}

fn likeness(word: Str, others: [Text]) -> Int {
  letters = spelling.letters(word)
  if letters.is_empty() { return 0 }
  if others.any(other => other == word or spelling.letters(other) == letters) { return 2 }
  if others.any(other => spelling.are_similar(other, word)) { 1 } else { 0 }
}

fn is_lost_at(row: Witness, spot: Spot) -> Bool {
  row.cells.get(spot.column)?.is_hole() == true
    or (spot.is_new and row.cells.get(spot.column - 1)?.is_hole() == true)
}
