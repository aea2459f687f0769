// Finds the best-scoring steps for one block, by Gotoh's algorithm. A run of skips or adds costs
// more to start than to continue, which keeps a missing line in one piece.
part of aligner

// Scores are counted in points of this size. Anything less only breaks ties.
const point = 1 << 20

const impossible = -1_000_000_000 * point

// These are in points, like the penalties of each `Kind`.
const first_add_penalty = 12
const add_penalty = 6

// In a tie, a hole goes in a column that's already there.
const new_hole_penalty = 1

// In a tie, a word is set against the other manuscripts' words sooner than a hole is. This
// outweighs the penalty above, so that holds even if the hole then needs a new column.
const common_column_bonus = new_hole_penalty + 1

// A step, with two ways to have nothing in a column. A run of passes costs nothing to start, but it
// only goes through empty columns, and along an omission that another manuscript has.
table Move | step: Step {
  pair     | :pair
  skip     | :skip
  pass     | :skip
  add      | :add
}

// How the best alignment up to one word and one column ends, and whether the best ones that end in
// a skip, a pass or an add had the same move before that.
data Trace {
  last: Move,
  skip_continues: Bool = false,
  pass_continues: Bool = false,
  add_continues: Bool = false,
}

// The best score for an alignment that ends in a certain move, and whether the one before was the
// same move. In each method below, `best` is the best score before the move, however that ends.
data Run { score: Int = impossible, continues: Bool = false }

fn Run.extended(self, best: Int, start_cost: Int, step_cost: Int) -> Run {
  fresh = best - start_cost
  Run { score: max(@score, fresh) - step_cost, continues: @score >= fresh }
}

// A manuscript may have lost any number of words beside one of its holes.
fn Run.skip(self, best: Int, column: Column, is_beside_own_hole: Bool) -> Run {
  weight = if is_beside_own_hole { 0 } else { point }
  @extended(best, column.kind.first_skip * weight, column.kind.skip * weight)
}

fn Run.pass(self, best: Int, column: Column) -> Run {
  if not column.is_empty() and column.omitting == 0 { return Run {} }
  joined = if column.is_empty() or column.starts_omission { best } else { impossible }
  Run { score: max(@score, joined) - column.kind.skip * point, continues: @score > joined }
}

// The other manuscripts may have lost any number of words beside a hole of theirs.
fn Run.add(self, best: Int, is_beside_their_hole: Bool) -> Run {
  weight = if is_beside_their_hole { 0 } else { point }
  @extended(best, first_add_penalty * weight, add_penalty * weight)
}

// Adding a hole where the others have none costs next to nothing, since it may turn out to be empty
// and needn't take a column from the word beside it. No run of adds goes through it.
fn add_hole(edit adding: Run, best: Int) -> Run {
  adding = Run {}
  Run { score: best - new_hole_penalty }
}

// In a tie, a skip is preferred to a pass, that to a pair, and that to an add.
fn best_move(pair: Int, skip: Run, pass: Run, add: Run) -> (Int, Trace) {
  var score = pair, last: Move = :pair
  if pass.score >= score { (score, last) = (pass.score, :pass) }
  if skip.score >= score { (score, last) = (skip.score, :skip) }
  if add.score > score { (score, last) = (add.score, :add) }
  trace = Trace {
    last,
    skip_continues: skip.continues,
    pass_continues: pass.continues,
    add_continues: add.continues,
  }

  (score, trace)
}

// Fills in a table whose cell (i, j) is for the block's first i words and first j columns. Only the
// latest row of scores is kept, in `best`.
fn best_steps(words: [Sought], rows: Span, columns: [Column], span: Span) -> List<Step> {
  claim use_up(result, rows.size(), span.size())

  width = span.size() + 1
  var traces = List.filled((rows.size() + 1) * width, Trace { last: :skip })
  var best = List.filled(width, impossible), adding = List.filled(width, Run {})
  is_beside_their_hole = List.filled_by(width, j => {
    is_in_hole(Spot { column: span.from + j, is_new: true }, columns)
  })

  for i in 0..=rows.size() {
    at = rows.from + i
    is_hole = words.get(at - 1)?.is_hole == true
    is_beside_own_hole = is_hole or words.get(at)?.is_hole == true
    scores = if i > 0 { pair_scores(words[at - 1], columns, span) } else { List<Int>() }
    var diagonal = impossible, skip = Run {}, pass = Run {}
    for j in 0..width {
      pair = if i > 0 and j > 0 {
        diagonal + scores[j - 1]
      } else if i == j {
        0
      } else {
        impossible
      }

      if j > 0 {
        column = columns[span.from + j - 1]
        skip = skip.skip(best[j - 1], column, is_beside_own_hole)
        pass = pass.pass(best[j - 1], column)
      }

      add = if i == 0 {
        Run {}
      } else if is_hole and not is_beside_their_hole[j] {
        add_hole(edit adding[j], best[j])
      } else {
        adding[j] = adding[j].add(best[j], is_beside_their_hole[j])
        adding[j]
      }

      (score, trace) = best_move(pair, skip, pass, add)
      diagonal = replace(edit best[j], score)
      traces[i * width + j] = trace
    }
  }

  trace_back(traces, rows.size(), span.size())
}

// The score for putting `word` in each column of the span.
fn pair_scores(word: Sought, columns: [Column], span: Span) -> List<Int> {
  var row = columns[span.from..span.to].map(column => {
    if word.is_hole and column.kind is not :hole { 0 } else { -column.kind.unlike * point }
  })

  for found in within(word.similar, span) { row[found.column - span.from] = found.score * point }
  for found in within(word.same, span) { row[found.column - span.from] = found.score * point }
  if word.is_hole { return row }

  // In a tie, a word goes with the manuscripts that have it, and away from those that have none.
  for found in within(word.exact, span) { row[found.column - span.from] += found.score }
  for at, column in columns[span.from..span.to] {
    row[at] += (if column.kind is :common { common_column_bonus } else { 0 }) - column.omitting
  }

  row
}

fn trace_back(traces: [Trace], words: Size, columns: Size) -> List<Step> {
  claim use_up(result, words, columns)

  var steps = List<Step>(), word = words, column = columns, run: Move? = none
  while word > 0 or column > 0 {
    invariant use_up(steps, words - word, columns - column)

    trace = traces[word * (columns + 1) + column]
    last: Move = if word == 0 { :skip } else if column == 0 { :add } else { run else trace.last }
    steps.push(last.step)
    if last.step is not :skip { word -= 1 }
    if last.step is not :add { column -= 1 }
    continues = match last {
      :pair => false
      :skip => trace.skip_continues
      :pass => trace.pass_continues
      :add => trace.add_continues
    }

    run = if continues { last } else { none }
  }

  steps.reversed()
}
