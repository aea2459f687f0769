// Decides where a manuscript's words go among the columns of a collation. It's all a guess, so
// nothing else relies on more than that each word gets a spot, in order.
//
// Brackets come off the restorations first, in the words and in the rows, so that they move
// nothing. Then the first of these that applies decides:
// 1. An exact copy of another manuscript takes its original's spots.
// 2. A new manuscript takes those that the aligner finds.
// 3. One that's sent again has two sets of spots drawn up. The first keeps its untouched words
//    where they were, and so keeps the editor's choices and the comments. The second is what the
//    other manuscripts alone suggest, and can mend an earlier misplacing. Wherever the two differ,
//    the words stay unless they fit better in the second.
import ./aligner { are_in_order, Reading, Spot }
import ./backdrop { Backdrop }
import ./collation { Collation }
import ./fit
import ./span { Span }
import ./spelling
import ./transcription { Word }
import ./witness { are_columns, Witness }

pub fn spots(collated: Collation, siglum: Str, sent: [Word]) -> List<Spot> {
  claim result.size == sent.size and are_in_order(result, 0, collated.size())

  words = sent.map(word => backdrop.unbracketed(word))
  all = Backdrop(collated)
  if original_of(collated, all, siglum, words) is some(at) { return spots_in(all.rows[at]) }
  last = copy all.row(siglum) else return align_with_history(all, siglum, words)

  staying = keep_untouched(all, last, words)
  others = all.without(siglum)
  moved = align_with_others(others, last, words, staying)
  fit.better_of(others, words, staying, moved)
}

// The row of another manuscript that has just these words. A copy goes with it so that it can't
// stand alone, and only a legible word is company, so the least damaged one is best. After that,
// it's best not to move.
fn original_of(collated: Collation, all: Backdrop, siglum: Str, words: [Word]) -> Int? {
  claim if result is some(at) {
    all.rows.get(at) is some(row) and words.size == word_count(row)
  }

  originals = List.filled_by(all.rows.size, at => at).filter(at => {
    all.rows[at].siglum != siglum and is_copy(words, all.rows[at])
  })

  originals.min_by(at => {
    damage = collated.witnesses[at].cells.count(cell => cell.is_damaged)
    (damage, all.rows[at].cells != all.row(siglum)?.cells)
  })
}

spec fn word_count(row: Witness) -> Int { row.words_in(0, row.cells.size).size }

// A fragment isn't held to its copy's places, or neither of them could move to a better one.
fn is_copy(words: [Word], row: Witness) -> Bool {
  claim if result { words.size == word_count(row) }

  var found = 0
  for cell in row.cells {
    word = cell.text else continue
    if cell.is_hole() or words.get(found)?.text != word { return false }
    found += 1
  }

  found == words.size
}

fn spots_in(row: Witness) -> List<Spot> {
  claim result.size == word_count(row) and are_in_order(result, 0, row.cells.size)

  row.word_columns(0, row.cells.size).map(column => Spot { column })
}

// Aligns the words with all that is or has been in each column: the other manuscripts' words, those
// that were removed, and this manuscript's last version.
fn align_with_history(all: Backdrop, siglum: Str, words: [Word]) -> List<Spot> {
  claim result.size == words.size and are_in_order(result, 0, all.size())

  last = all.row(siglum)
  all.align(siglum, words, List.filled_by(all.size(), at => at), (at, edit readings) => {
    for word in all.layout.places[at].former {
      readings.push(Reading { word, origin: :since_removed })
    }

    if last is some(row) and row.cells[at].text is some(word) {
      readings.push(Reading { word, origin: :last_version })
    }
  })
}

// Some of a manuscript's words, each with its spot.
data Stretch { words: [Text], spots: [Spot] }

fn Stretch.part(self, from: Size, to: Size) -> Stretch {
  proved require from <= to <= @words.size and @spots.size == @words.size

  Stretch { words: @words[from..to], spots: @spots[from..to] }
}

// The spots for a new version that leave its untouched words where they were. The aligner finds
// most of them there, and what it has done between those is then mended.
fn keep_untouched(all: Backdrop, last: Witness, words: [Word]) -> List<Spot> {
  proved require last.cells.size == all.size()
  claim result.size == words.size and are_in_order(result, 0, all.size())

  (old_words, old_spots) = (last.words(), spots_in(last))
  new_words = words.map(word => word.text)
  if new_words == old_words { return old_spots }

  found = align_with_history(all, last.siglum, words)
  was = Stretch { words: old_words, spots: old_spots }
  now = Stretch { words: new_words, spots: found }
  var chosen = List<Spot>(), old_from = 0
  for at, spot in found {
    spec done = chosen.last()?.next() else 0

    invariant chosen.size <= at and old_from <= old_spots.size and are_in_order(chosen, 0, done)
    invariant done <= (old_spots.get(old_from)?.column else all.size())
    invariant old_from == 0 or old_spots[old_from - 1].ends_by(done)
    invariant done <= (found.get(chosen.size)?.column else all.size())

    old_at = was.find_unmoved(new_words[at], spot) else continue
    room = Span { from: chosen.last()?.next() else 0, to: spot.column }
    chosen.append(put_back_ends(was.part(old_from, old_at), now.part(chosen.size, at), room))
    chosen.push(spot)
    old_from = old_at + 1
  }

  room = Span { from: chosen.last()?.next() else 0, to: all.size() }
  chosen
    + put_back_ends(was.part(old_from, old_words.size), now.part(chosen.size, words.size), room)
}

// Which of these words is the same one in the same spot, if any. One without letters doesn't count.
fn Stretch.find_unmoved(self, word: Str, spot: Spot) -> Size? {
  claim if result is some(at) { @spots.get(at) == spot }

  at = @spots.partition_point(each => each.column < spot.column)
  if @spots.get(at) == spot and @words[at] == word and spelling.has_letters(word) {
    at
  } else {
    none
  }
}

// The spots for the words between two that haven't moved. Whatever begins or ends as it did goes
// back where it was, and the rest go as near as they can to where the aligner put them.
fn put_back_ends(was: Stretch, now: Stretch, room: Span) -> List<Spot> {
  proved require was.words.size == was.spots.size and now.words.size == now.spots.size
  proved require room.from <= room.to and are_in_order(was.spots, room.from, room.to)
  proved require aligner.are_rising(now.spots)
  claim result.size == now.words.size and are_in_order(result, room.from, room.to)

  same_start = now.words.common_prefix(was.words).size
  same_end = now.words[same_start..].common_suffix(was.words[same_start..]).size
  (start, end) = (was.spots[..same_start], was.spots[was.spots.size - same_end..])
  middle = Span { from: start.last()?.next() else room.from, to: end.first()?.column else room.to }
  start
    + now.spots[same_start..now.spots.size - same_end].map(spot => nearest_in(middle, spot))
    + end
}

// The nearest spot that's in the room's columns, or in a new one among them or at either end.
fn nearest_in(room: Span, spot: Spot) -> Spot {
  if spot.column < room.from { return Spot { column: room.from, is_new: true } }
  if spot.next() > room.to { Spot { column: room.to, is_new: true } } else { spot }
}

// It's more than all the other manuscripts, so a word that fits as well where it is stays there.
const own_company = 100

// Aligns the words with the other manuscripts alone. Its last version only breaks ties.
fn align_with_others(
  others: Backdrop,
  last: Witness,
  words: [Word],
  staying: [Spot],
) -> List<Spot> {
  proved require staying.size == words.size and are_in_order(staying, 0, others.size())
  claim result.size == words.size and are_in_order(result, 0, others.size())

  columns = List.filled_by(others.size(), at => at).filter(at => not others.is_vacant(at))
  found = others.align(last.siglum, words, columns, (at, edit readings) => {
    for edit reading in readings {
      if last.cells[at].text == reading.word { reading.company += own_company }
    }
  })

  keep_in_rooms(
    found,
    staying,
    worded: columns.filter(at => others.has_word(at)),
    size: others.size(),
  )
}

// A room is the columns between two `worded` ones, where no other manuscript has a word. One place
// there is as good as another. So if a word was found in the room where it's staying, it keeps its
// place, and the others in that room keep as near to theirs as they can.
fn keep_in_rooms(found: [Spot], staying: [Spot], worded: [Int], size: Size) -> List<Spot> {
  proved require are_in_order(found, 0, size) and are_in_order(staying, 0, size)
  proved require staying.size == found.size and are_columns(worded, 0, size)
  claim result.size == found.size and are_in_order(result, 0, size)

  rooms = found.map(spot => room_at(worded, size, spot))
  var held = Set<Span>()
  for at, spot in staying {
    if rooms[at] is some(room) and room.has(spot.column) and not spot.is_new { held.add(room) }
  }

  List.filled_by(found.size, at => {
    if rooms[at] is some(room) and held.has(room) {
      nearest_in(room, staying[at])
    } else {
      found[at]
    }
  })
}

// The room that a spot is in, unless it's in one of the `worded` columns.
fn room_at(worded: [Int], size: Size, spot: Spot) -> Span? {
  next = worded.partition_point(column => column < spot.column)
  if not spot.is_new and worded.get(next) == spot.column { return none }
  Span { from: (worded.get(next - 1) else -1) + 1, to: worded.get(next) else size }
}
