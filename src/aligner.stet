// Lines one manuscript's words up with the columns that other manuscripts already fill. A poor
// alignment makes clumsy notes, but no alignment can lose or reorder a word. The only damage that
// it knows is a hole, since restorations come without their brackets.
part scoring

import ./span { Span }
import ./spelling
import ./transcription { Word }

pub type Step =
  | pair  // The next word goes in the next column.
  | skip  // The manuscript has nothing in the next column.
  | add   // The next word needs a new column.

// The penalties are for putting an unlike word in a column, for starting a run of skipped columns
// at it, and for skipping it.
pub table Kind | unlike: Int | first_skip: Int | skip: Int {
  common       | 6           | 12              | 1  // Most legible manuscripts have a word here.
  rare         | 8           | 6               | 1  // Only a few do.
  vacant       | 9           | 12              | 0  // None does any longer.
  hole         | -1          | 12              | 0  // All are damaged here, so any word is welcome.
}

// `omitting` counts the other manuscripts that plainly have no word here, and `starts_omission`
// says whether one of them has a word just before.
pub data Column { kind: Kind, omitting: Int = 0, starts_omission: Bool = false }

fn Column.is_empty(self) -> Bool { @kind is :vacant | :hole }

// Where a column's word came from, and the score for matching its letters. A manuscript's last
// version scores a little more than another manuscript, so that where a word is doubled, a
// correction finds the one that it had. A removed word scores less, since it may have been a
// mistake.
pub table Origin   | score: Int {
  last_version     | 24
  other_manuscript | 20
  since_removed    | 14
}

const skeleton_score = 10

data Match { column: Size, score: Int }

// A word in a column, and how many other manuscripts have exactly that there.
pub data Reading { word: Str, origin: Origin, company: Int = 0 }

// What the aligner knows of the columns. Each list of matches is in the order of its columns. Those
// in `by_text` only break ties.
pub type Profile {
  columns: List<Column> = [],
  by_text: Map<Text, List<Match>> = Map(),
  by_letters: Map<Text, List<Match>> = Map(),
  by_skeleton: Map<Text, List<Match>> = Map(),
}

pub fn Profile.new() -> Profile { Profile {} }

pub fn Profile.add_column(edit self, added: Column, readings: [Reading]) {
  claim @size() == old @size() + 1

  column = @columns.size
  @columns.push(added)
  for Reading { word, origin, company } in readings {
    if company > 0 {
      record(edit @by_text.get_or_insert(word, []), column, company)
    }

    letters = spelling.letters(word)
    if letters.is_empty() { continue }
    record(edit @by_skeleton.get_or_insert(spelling.skeleton(letters), []), column, skeleton_score)
    record(edit @by_letters.get_or_insert(letters, []), column, origin.score)
  }
}

fn record(edit matches: List<Match>, column: Size, score: Int) {
  if matches.last() is some(last) and last.column == column {
    matches[matches.size - 1].score = max(last.score, score)
  } else {
    matches.push(Match { column, score })
  }
}

fn within(matches: [Match], span: Span) -> [Match] {
  from matches

  start = matches.partition_point(found => found.column < span.from)
  matches[start..matches.partition_point(found => found.column < span.to)]
}

// A word, and the columns that have one like it.
data Sought { is_hole: Bool, exact: [Match], same: [Match], similar: [Match] }

pub spec fn Profile.size(self) -> Int { @columns.size }

// Whether the steps take exactly this many words and columns.
pub spec fn use_up(steps: [Step], words: Int, columns: Int) -> Bool {
  steps.count(step => step != :skip) == words and steps.count(step => step != :add) == columns
}

// Where a word goes: in a column, or in a new one just before it.
pub data Spot { column: Size, is_new: Bool = false }

// The first column that's left for the next word.
pub fn Spot.next(self) -> Size {
  if @is_new { @column } else { @column + 1 }
}

// Whether it's all before this column, or before a new one that's put there.
pub spec fn Spot.ends_by(self, column: Int) -> Bool {
  if @is_new { @column <= column } else { @column < column }
}

// Whether none is before an earlier one, and no two share a column that's already there.
pub spec fn are_rising(spots: [Spot]) -> Bool {
  every j in 0..spots.size {
    every i in 0..j { spots[i].ends_by(spots[j].column) }
  }
}

// Whether they rise, and are among the columns from `from` up to `to` or at either end.
pub spec fn are_in_order(spots: [Spot], from: Int, to: Int) -> Bool {
  are_rising(spots) and every spot in spots { from <= spot.column and spot.ends_by(to) }
}

pub fn align(profile: Profile, words: [Word]) -> List<Step> {
  claim use_up(result, words.size, profile.size())

  steps_to(find_spots(profile, words), profile.columns.size)
}

pub fn find_spots(profile: Profile, words: [Word]) -> List<Spot> {
  claim result.size == words.size and are_in_order(result, 0, profile.size())

  sought = words.map(word => {
    letters = spelling.letters(word.text)
    Sought {
      is_hole: word.is_hole(),
      exact: profile.by_text.get(word.text) else [],
      same: profile.by_letters.get(letters) else [],
      similar: profile.by_skeleton.get(spelling.skeleton(letters)) else [],
    }
  })

  size = profile.columns.size
  (all_words, all_columns) = (Span { from: 0, to: words.size }, Span { from: 0, to: size })
  found = spots_of(divide(sought, all_words, profile.columns, all_columns, depth: 0))
  holes = words.map(word => word.is_hole())
  backwards = mirrored(drawn_back(found, holes, profile.columns), size)
  mirrored(drawn_back(backwards, holes.reversed(), profile.columns.reversed()), size)
}

fn spots_of(steps: [Step]) -> List<Spot> {
  claim result.size == steps.count(step => step != :skip)
  claim are_in_order(result, 0, steps.count(step => step != :add))

  var spots = List<Spot>(), column = 0
  for at, step in steps {
    invariant use_up(steps[..at], spots.size, column) and are_in_order(spots, 0, column)

    if step is not :skip { spots.push(Spot { column, is_new: step is :add }) }
    if step is not :add { column += 1 }
  }

  spots
}

pub fn steps_to(spots: [Spot], columns: Size) -> List<Step> {
  proved require are_in_order(spots, 0, columns)
  claim use_up(result, spots.size, columns)

  var steps = List<Step>(), word = 0, column = 0
  while word < spots.size or column < columns {
    invariant word <= spots.size and column <= columns and use_up(steps, word, column)
    invariant word == spots.size or column <= spots[word].column

    step: Step = if spots.get(word) is some(spot) and spot.column == column {
      if spot.is_new { :add } else { :pair }
    } else {
      :skip
    }

    steps.push(step)
    if step is not :skip { word += 1 }
    if step is not :add { column += 1 }
  }

  steps
}

// The same spots, if the words and the columns were read from their ends.
fn mirrored(spots: [Spot], columns: Size) -> List<Spot> {
  proved require are_in_order(spots, 0, columns)
  claim result.size == spots.size and are_in_order(result, 0, columns)

  spots.reversed().map(spot => Spot { ..spot, column: columns - spot.next() })
}

// A hole takes any words for nothing, so a variant just before one scores best as an omission of
// the words that it replaces. This draws it out of the hole, and sets it against those words,
// unless another manuscript omits them too.
fn drawn_back(found: [Spot], holes: [Bool], columns: [Column]) -> List<Spot> {
  proved require are_in_order(found, 0, columns.size)
  claim result.size == found.size and are_in_order(result, 0, columns.size)

  var spots = List<Spot>(), is_moored = true
  for at, spot in found {
    invariant spots.size == at and are_in_order(spots, 0, found.get(at)?.column else columns.size)

    from = spots.last()?.next() else 0
    if is_moored
        and not holes[at]
        and is_in_hole(spot, columns)
        and columns[from..spot.column].find(Column { kind: :common }) is some(skipped) {
      spots.push(Spot { column: from + skipped })
    } else {
      spots.push(spot)
      is_moored = not holes[at] and not is_in_hole(spot, columns)
    }
  }

  spots
}

fn is_in_hole(spot: Spot, columns: [Column]) -> Bool {
  columns.get(spot.column)?.kind == :hole
    or (spot.is_new and columns.get(spot.column - 1)?.kind == :hole)
}

// A word, and a column that has the same one, though perhaps in another spelling.
pub data Shared { word: Size, column: Size }

// Pairs as many of the words as it can with the columns, in order, whatever lies between them.
pub fn shared_words(columns: [List<Text>], words: [Text]) -> List<Shared> {
  claim every each in result { each.word < words.size and each.column < columns.size }
  claim every i in 1..result.size {
    result[i - 1].word < result[i].word and result[i - 1].column < result[i].column
  }

  // Beside a hole, skips and adds are free.
  var profile = Profile.new()
  for column in columns {
    readings = column.map(word => Reading { word, origin: :other_manuscript })
    profile.add_column(Column { kind: :hole }, readings)
  }

  var found = List<Shared>(), word = 0, column = 0
  for step in align(profile, words.map(text => Word { text })) {
    if step is :pair and columns[column].any(each => spelling.are_similar(each, words[word])) {
      found.push(Shared { word, column })
    }

    if step is not :skip { word += 1 }
    if step is not :add { column += 1 }
  }

  found
}

// A block with no more words or no more columns than this is aligned in one piece, however long its
// other side is. A fragment has too few rare words to say where in a book it should be cut.
const max_short_side = 1_000

// Past this depth blocks are cut in half, so that lopsided anchors can't take quadratic time.
const max_anchored_depth = 24

// Cuts a long text into blocks, just before a word that surely belongs in a certain column.
// allow(may-not-terminate): past `max_anchored_depth`, each call halves the block.
fn divide(words: [Sought], rows: Span, columns: [Column], span: Span, depth: Int) -> List<Step> {
  claim use_up(result, rows.size(), span.size())

  if min(rows.size(), span.size()) <= max_short_side {
    return best_steps(words, rows, columns, span)
  }

  chain = if depth < max_anchored_depth { in_order(anchors(words, rows, span)) } else { [] }
  cut = chain.get(chain.size / 2) else Anchor { word: rows.middle(), column: span.middle() }
  (rows_before, rows_after) = rows.cut(cut.word)
  (span_before, span_after) = span.cut(cut.column)
  divide(words, rows_before, columns, span_before, depth + 1)
    + divide(words, rows_after, columns, span_after, depth + 1)
}

data Anchor { word: Size, column: Size }

// The words whose letters belong in just one of the columns, and are in no other of the words.
fn anchors(words: [Sought], rows: Span, span: Span) -> List<Anchor> {
  var found = List<Anchor>(), claims = List.filled(span.size(), 0)
  for word in rows.from..rows.to {
    if sole_match(within(words[word].same, span)) is some(only) {
      found.push(Anchor { word, column: only.column })
      claims[only.column - span.from] += 1
    }
  }

  found.filter(anchor => claims[anchor.column - span.from] == 1)
}

// A word that's sent again may be in two columns: its last version's, and another manuscript's.
fn sole_match(matches: [Match]) -> Match? {
  match matches {
    [only] => only
    [a, b] if a.score != b.score => if a.score > b.score { a } else { b }
    else => none
  }
}

// The longest chain of anchors whose columns rise, which leaves out words that were moved.
fn in_order(candidates: [Anchor]) -> List<Anchor> {
  // ends[n] is the candidate that ends the best chain of n + 1 so far.
  var ends = List<Int>(), previous = List<Int?>()
  for at, anchor in candidates {
    length = ends.partition_point(end => candidates[end].column < anchor.column)
    previous.push(ends.get(length - 1))
    if length == ends.size { ends.push(at) } else { ends[length] = at }
  }

  var chain = List<Anchor>(), next: Int? = ends.last()
  while next is some(at) {
    chain.push(candidates[at])
    next = previous[at]
  }

  chain.reversed()
}
