// Decides where a manuscript's words go among the columns of a collation. It's all a guess, so
// nothing else relies on more than that each word gets a spot.
import ./aligner { Reading, Spot }
import ./backdrop { Backdrop }
import ./collation { Collation }
import ./span { Span }
import ./spelling
import ./transcription { Word }
import ./witness { Witness }

pub fn spots(collated: Collation, siglum: Str, sent: [Word]) -> List<Spot> {
  claim result.size == sent.size

  words = sent.map(word => backdrop.unbracketed(word))
  plain = Backdrop(collated)
  own = copy plain.rows.first_where(each => each.siglum == siglum)

  // A copy goes with its original, so that it can't stand alone. Only an undamaged one is company.
  twins = List.filled_by(plain.rows.size, row => row).filter(row => {
    plain.rows[row].siglum != siglum and is_copy(words, plain.rows[row])
  })

  best = twins.find_min_by(row => {
    (
      collated.witnesses[row].cells.count(cell => cell.is_damaged),
      plain.rows[row].cells != own?.cells,
    )
  })

  if best is some(at) { return spots_in(plain.rows[twins[at]]) }
  last = own else return aligned(plain, siglum, words)

  staying = kept(plain, last, words)
  others = plain.without(siglum)
  better_of(others, words, staying, afresh(others, last, words, staying))
}

// A fragment isn't held to its copy's places, or neither of them could move to a better one.
fn is_copy(words: [Word], row: Witness) -> Bool {
  claim if result { words.size == row.cells.count(cell => cell.text is not none) }

  var found = 0
  for cell in row.cells {
    word = cell.text else continue
    if cell.is_hole() or words.get(found)?.text != word { return false }
    found += 1
  }

  found == words.size
}

fn spots_in(row: Witness) -> List<Spot> {
  claim result.size == row.cells.count(cell => cell.text is not none)

  var found = List<Spot>()
  for column, cell in row.cells {
    if cell.text is not none { found.push(Spot { column }) }
  }

  found
}

// The words' spots, going by all that is or has been in each column.
fn aligned(all: Backdrop, siglum: Str, words: [Word]) -> List<Spot> {
  claim result.size == words.size

  own = all.rows.first_where(row => row.siglum == siglum)
  all.align(siglum, words, List.filled_by(all.size(), at => at), (at, edit readings) => {
    for word in all.layout.places[at].former {
      readings.push(Reading { word, origin: :since_removed })
    }

    if own is some(last) and last.cells[at].text is some(word) {
      readings.push(Reading { word, origin: :last_version })
    }
  })
}

// The spots for a new version that leave its untouched words where they were. The aligner finds
// most of them there, and between those, whatever begins or ends as it did is put back.
fn kept(all: Backdrop, last: Witness, words: [Word]) -> List<Spot> {
  earlier = spots_in(last)
  (was, now) = (last.cells.filter_map(cell => cell.text), words.map(word => word.text))
  if now == was { return earlier }

  found = aligned(all, last.siglum, words)
  var chosen = List<Spot>(), old_from = 0
  for to in 0..=now.size {
    var old_to = was.size
    if found.get(to) is some(spot) {
      is_unmoved = not spot.is_new and last.cells[spot.column].text == now[to]
      if not is_unmoved or not spelling.has_letters(now[to]) { continue }
      old_to = earlier.partition_point(each => each.column < spot.column)
    }

    (from, old_words) = (chosen.size, was[old_from..old_to])
    same_start = now[from..to].common_prefix(old_words).size
    same_end = now[from + same_start..to].common_suffix(old_words[same_start..]).size
    chosen.extend(earlier[old_from..old_from + same_start])
    room = Span {
      from: chosen.last()?.next() else 0,
      to: earlier.get(old_to - same_end)?.column else all.size(),
    }

    for spot in found[from + same_start..to - same_end] { chosen.push(nearest_in(room, spot)) }
    old_from = min(old_to + 1, was.size)
    chosen.extend(earlier[old_to - same_end..old_from])
  }

  chosen
}

// The nearest spot that's in the room's columns, or in a new one among them or at either end.
fn nearest_in(room: Span, spot: Spot) -> Spot {
  if spot.column < room.from { return Spot { column: room.from, is_new: true } }
  if spot.next() > room.to { Spot { column: room.to, is_new: true } } else { spot }
}

// It's more than all the other manuscripts, so a word that fits as well where it is stays there.
const own_company = 100

// The spots that the other manuscripts alone would give the words.
fn afresh(others: Backdrop, last: Witness, words: [Word], staying: [Spot]) -> List<Spot> {
  claim result.size == words.size

  size = others.size()
  columns = List.filled_by(size, at => at).filter(at => not others.is_vacant(at))
  found = others.align(last.siglum, words, columns, (at, edit readings) => {
    for edit reading in readings {
      if last.cells[at].text == reading.word { reading.company += own_company }
    }
  })

  // Between two of the others' words one place is as good as another, so a word keeps its own.
  worded = columns.filter(at => others.has_word(at))
  rooms = found.map(spot => room_at(worded, size, spot))
  var held = Set<Span>()
  for at, spot in staying {
    if rooms[at] is some(room) and room.has(spot.column) and not spot.is_new { held.add(room) }
  }

  List.filled_by(words.size, at => {
    room = rooms[at] else return found[at]
    if held.has(room) { nearest_in(room, staying[at]) } else { found[at] }
  })
}

// The room between two of the `worded` columns that a spot is in, unless it's in one of them.
fn room_at(worded: [Int], size: Size, spot: Spot) -> Span? {
  next = worded.partition_point(column => column < spot.column)
  if not spot.is_new and worded.get(next) == spot.column { return none }
  Span { from: (worded.get(next - 1) else -1) + 1, to: worded.get(next) else size }
}

// Takes each run of words that `moved` would move from there if it fits better, and else from
// `staying`. The aligner's own score can't decide that, since it depends on what came first.
fn better_of(others: Backdrop, words: [Word], staying: [Spot], moved: [Spot]) -> List<Spot> {
  claim result.size == words.size

  var chosen = List<Spot>()
  while chosen.size < words.size {
    from = chosen.size
    if staying[from] == moved[from] {
      chosen.push(staying[from])
      continue
    }

    var to = from + 1
    while to < words.size and staying[to] != moved[to] { to += 1 }
    is_better = fit(others, words, moved, from, to).beats(fit(others, words, staying, from, to))
    chosen.extend(if is_better { moved[from..to] } else { staying[from..to] })
  }

  chosen
}

// How a run of words fits the other manuscripts. `likeness` has 2 for each word whose letters one
// of them has there, or 1 for another spelling. `company` counts their words that are exactly the
// same. `unpaired` counts the additions and omissions that none of them shares.
data Fit { likeness: Int = 0, company: Int = 0, unpaired: Int = 0, is_by_hole: Bool = false }

// The aligner goes about this far, in omitted words, for each unit of likeness.
const reach = 7

// Beside a hole, words also move to be set against those that they replace.
fn Fit.beats(self, present: Fit) -> Bool {
  (@likeness, @company) > (present.likeness, present.company)
    or (present.is_by_hole and present.unpaired - @unpaired > reach * present.likeness)
}

fn fit(others: Backdrop, words: [Word], placed: [Spot], from: Size, to: Size) -> Fit {
  var found = Fit {}
  for at in from..=to {
    // What's skipped on the way to this word is lost if there's a hole on either side.
    if words.get(at - 1)?.is_hole() == true or words.get(at)?.is_hole() == true {
      found.is_by_hole = true
      continue
    }

    for column in (placed.get(at - 1)?.next() else 0)..(placed.get(at)?.column else others.size()) {
      is_omitted = others.rows.any(each => each.cells[column] == witness.omission)
      if others.has_word(column) and not is_omitted { found.unpaired += 1 }
    }
  }

  for at in from..to {
    (word, spot) = (words[at], placed[at])
    if not spot.is_new and others.has_word(spot.column) {
      there = others.rows.filter_map(each => each.cells[spot.column].text)
      found.likeness += likeness(word.text, there)
      found.company += there.count(other => other == word.text and not word.is_hole())
    } else if others.rows.all(each => is_lost_at(each, spot)) {
      found.is_by_hole = true
    } else if not word.is_hole() {
      found.unpaired += 1
    }
  }

  found
}

fn likeness(word: Str, others: [Text]) -> Int {
  letters = spelling.letters(word)
  if letters.is_empty() { return 0 }
  if others.any(other => other == word or spelling.letters(other) == letters) { return 2 }
  if others.any(other => spelling.are_similar(other, word)) { 1 } else { 0 }
}

fn is_lost_at(row: Witness, spot: Spot) -> Bool {
  row.cells.get(spot.column)?.is_hole() == true
    or (spot.is_new and row.cells.get(spot.column - 1)?.is_hole() == true)
}
