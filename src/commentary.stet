// Attaches a comment to an edition's words, and explains it if its places don't have its quote.
import json { Json }
import ./apparatus { Printed }
import ./collation { Collation }
import ./extents { go_forward }
import ./quotation
import ./span { Span }
import ./witness { Cell, Witness }

// It discusses the places from `first` through `last`, whatever comes to be printed there.
pub data Comment {
  commentator: Text,
  quote: Text,
  text: Text,
  first: Size,
  last: Size,
  entered_by: Text,
}

// `manuscripts` legibly have the quote at the comment's places, and `damaged` are the others that
// are damaged there.
pub data Explanation { manuscripts: List<Text>, damaged: List<Text>, text: Text }

// A comment on the printed words from `from` up to `to`. If the edition leaves out all that it
// discusses, the two are equal, and say where that would have been.
pub data Attached is Json {
  commentator: Text,
  quote: Text,
  text: Text,
  from: Size,
  to: Size,
  explanation: Explanation?,
}

// How many printed words on either side of a comment's places are searched for its quote.
const nearby_words = 20

// `placed` has the columns that each of the edition's `words` stands for.
pub fn attach(comment: Comment, collated: Collation, words: [Printed], placed: [Span]) -> Attached {
  proved require placed.size == words.size and go_forward(placed, 0, collated.size())
  claim result.is_from(comment, collated, words, placed)

  places = collated.span(comment.first, comment.last) else panic("places keep their order")
  from = placed.partition_point(extent => extent.to <= places.from)
  to = placed.partition_point(extent => extent.from < places.to)
  prove from == placed.count(each => each.to <= places.from)
  prove to == placed.count(each => each.from < places.to)
  Comment { commentator, quote, text, .. } = comment
  in_place = Attached { commentator, quote, text, from, to, explanation: none }
  if is_printed(quote, words[from..to]) { return in_place }

  explanation = explain(comment, collated, places, words[from..to])
  nearby = Span { from: max(from - nearby_words, 0), to: min(to + nearby_words, words.size) }
  [only] = reorderings(quote, collated, places, words, placed, nearby)
    else return Attached { ..in_place, explanation }

  Attached {
    ..in_place,
    from: only.from,
    to: only.to,
    explanation: Explanation { ..explanation, text: describe_order(comment, explanation) },
  }
}

fn is_printed(quote: Str, words: [Printed]) -> Bool {
  claim result == is_among(quote, words)

  quotation.is_in(quote, words.map<Text?>(each => if each.mark is :gap { none } else { each.word }))
}

// Each run of the `nearby` printed words that has the quote in another order than `places` have it
// in.
fn reorderings(
  quote: Str,
  collated: Collation,
  places: Span,
  words: [Printed],
  placed: [Span],
  nearby: Span,
) -> List<Span> {
  require nearby.to <= words.size and placed.size == words.size
  claim every run in result {
    nearby.from <= run.from < run.to <= nearby.to
      and is_among(quote, words[run.from..run.to])
      and is_in_another_order(quote, collated.witnesses, places, Span {
        from: placed[run.from].from,
        to: placed[run.to - 1].to,
      })
  }

  cells = words[nearby.from..nearby.to].map(each => {
    Cell { text: each.word, is_damaged: each.mark is :gap }
  })

  var found = List<Span>()
  for quoted in quotation.spans(quote, cells) {
    run = Span { from: nearby.from + quoted.from, to: nearby.from + quoted.to }
    run_extents = placed[nearby.from..nearby.to][quoted.from..quoted.to]
    columns = Span { from: run_extents[0].from, to: run_extents[run_extents.size - 1].to }
    if is_printed(quote, words[run.from..run.to])
        and is_reordered(quote, collated, places, columns) {
      found.push(run)
    }
  }

  found
}

// Whether the manuscripts that have the quote in `places` show that they don't have it in
// `elsewhere` too. If one does, or all are damaged there, those may be other words that are alike.
fn is_reordered(quote: Str, collated: Collation, places: Span, elsewhere: Span) -> Bool {
  claim if result {
    is_in_another_order(quote, collated.witnesses, places, elsewhere)
  }

  var is_shown = false
  for at, each in collated.witnesses {
    spec done = collated.witnesses[..at]

    invariant every it in done {
      not (has_quote(it, quote, places.from, places.to)
        and has_quote(it, quote, elsewhere.from, elsewhere.to))
    }

    invariant if is_shown {
      any it in collated.witnesses {
        has_quote(it, quote, places.from, places.to)
          and it.is_legible_in(elsewhere.from, elsewhere.to)
      }
    }

    if not holds_quote(each, quote, places) { continue }
    if holds_quote(each, quote, elsewhere) { return false }
    if not is_damaged_in(each, elsewhere) { is_shown = true }
  }

  is_shown
}

fn holds_quote(manuscript: Witness, quote: Str, extent: Span) -> Bool {
  claim result == has_quote(manuscript, quote, extent.from, extent.to)

  cells = manuscript.cells[extent.from..extent.to].filter(
    cell => cell.is_damaged or cell.text is not none
  )
  quotation.is_in(quote, cells.map<Text?>(cell => if cell.is_damaged { none } else { cell.text }))
}

fn is_damaged_in(manuscript: Witness, extent: Span) -> Bool {
  claim result == not manuscript.is_legible_in(extent.from, extent.to)

  manuscript.cells[extent.from..extent.to].any(cell => cell.is_damaged)
}

// Whether it's explained just if the quote isn't among the words that stand for the comment's
// places, and has just those words unless it has moved to the quote.
pub spec fn Attached.is_from(
  self,
  comment: Comment,
  collated: Collation,
  words: [Printed],
  placed: [Span],
) -> Bool {
  opaque

  places = collated.span(comment.first, comment.last) else return false
  Span { from: start, to: end } = places
  from = placed.count(each => each.to <= start)
  to = placed.count(each => each.from < end)
  if not (from <= to <= words.size and @from <= @to <= words.size) { return false }

  is_in_place = @from == from and @to == to
  (@commentator, @quote, @text) == (comment.commentator, comment.quote, comment.text)
    and (every at, each in placed {
      (at < from) == (each.to <= start) and (at >= to) == (each.from >= end)
    })
    and match @explanation {
      none => is_in_place and is_among(@quote, words[from..to])
      some(explanation) => not is_among(@quote, words[from..to])
        and explanation.names_truly(@quote, collated.witnesses, start, end)
        and (is_in_place
          or (from - 20 <= @from < @to <= min(to + 20, placed.size)
            and is_among(@quote, words[@from..@to])
            and is_in_another_order(@quote, collated.witnesses, places, Span {
              from: placed[@from].from,
              to: placed[@to - 1].to,
            })))
    }
}

spec fn is_among(quote: Str, words: [Printed]) -> Bool {
  opaque

  quotation.appears_in(quote, words.map<Text?>(each => if each.mark == :gap {
    none
  } else {
    each.word
  }))
}

// Whether no manuscript has the quote in both runs of columns, and one that has it in the first is
// undamaged in the second.
spec fn is_in_another_order(quote: Str, witnesses: [Witness], here: Span, there: Span) -> Bool {
  opaque

  (every each in witnesses {
    not (has_quote(each, quote, here.from, here.to)
      and has_quote(each, quote, there.from, there.to))
  })
    and any each in witnesses {
      has_quote(each, quote, here.from, here.to) and each.is_legible_in(there.from, there.to)
    }
}

// Whether it names just the manuscripts that legibly have the quote in these columns, and as
// damaged just the others that are damaged there.
spec fn Explanation.names_truly(
  self,
  quote: Str,
  witnesses: [Witness],
  from: Int,
  to: Int,
) -> Bool {
  @manuscripts
      == witnesses.filter(each => has_quote(each, quote, from, to)).map(each => each.siglum)
    and @damaged
      == witnesses
        .filter(each => not has_quote(each, quote, from, to) and not each.is_legible_in(from, to))
        .map(each => each.siglum)
}

spec fn has_quote(manuscript: Witness, quote: Str, from: Int, to: Int) -> Bool {
  if not (0 <= from <= to <= manuscript.cells.size) { return false }
  cells = manuscript.cells[from..to].filter(cell => cell.is_damaged or cell.text is not none)
  quotation.appears_in(quote, cells.map<Text?>(cell => if cell.is_damaged {
    none
  } else {
    cell.text
  }))
}

fn explain(comment: Comment, collated: Collation, extent: Span, printed: [Printed]) -> Explanation {
  require extent.from <= extent.to <= collated.size()
  claim result.names_truly(comment.quote, collated.witnesses, extent.from, extent.to)

  var manuscripts = List<Text>(), damaged = List<Text>()
  for at, each in collated.witnesses {
    spec done = collated.witnesses[..at]

    invariant manuscripts
      == done
        .filter(it => has_quote(it, comment.quote, extent.from, extent.to))
        .map(it => it.siglum)
    invariant damaged
      == done
        .filter(
          it => not has_quote(it, comment.quote, extent.from, extent.to)
            and not it.is_legible_in(extent.from, extent.to)
        )
        .map(it => it.siglum)

    if holds_quote(each, comment.quote, extent) {
      manuscripts.push(each.siglum)
    } else if is_damaged_in(each, extent) {
      damaged.push(each.siglum)
    }
  }

  source = if manuscripts.is_empty() {
    "which no manuscript legibly has here"
  } else {
    "the reading of {manuscripts.join(", ")}"
  }

  edition = describe(printed)
  var text = "{comment.commentator} quotes “{comment.quote}”, {source}. This edition {edition}."
  if not damaged.is_empty() { text.add(" Damaged here: {damaged.join(", ")}.") }
  Explanation { manuscripts, damaged, text }
}

fn describe_order(comment: Comment, explanation: Explanation) -> Text {
  verb = if explanation.manuscripts.size == 1 { "has" } else { "have" }
  holders = "{explanation.manuscripts.join(", ")} {verb}"
  var text = "{comment.commentator} quotes “{comment.quote}”, which {holders} in another order."
  if not explanation.damaged.is_empty() {
    text.add(" Damaged where {holders} it: {explanation.damaged.join(", ")}.")
  }

  text
}

fn describe(printed: [Printed]) -> Text {
  claim printed.is_empty() or result == "prints “".bytes + apparatus.running_text(printed) + "”"

  if printed.is_empty() { "has nothing here" } else { "prints “{apparatus.display(printed)}”" }
}
