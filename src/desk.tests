// Drawn histories of a text, in which manuscripts and choices come and go in any order. Each step
// is taken both by the real code and by the plain model in model.tests.
import ./choices { Choice, Pick }
import ./commentary { Attached, Comment, Explanation }
import ./edition { Edition, NotReady }
import ./likeness { Base, Ignored }
import ./model {
  base_opening, opening, own, source_in, source_of, BaseStep, BaseSteps, Expected, Model, Spelled,
  Spellings, Step, Steps,
}
import ./page
import ./shelf { comment_on }

// `made` has the real choice for each of the model's decisions, by its first place.
data Desk { model: Model, made: Map<Size, Choice> = Map() }

fn Desk.new() -> Desk {
  var desk = Desk { model: Model {} }
  for step in opening { desk.apply(step) }
  desk
}

fn Desk.choose(edit self, columns: (Int, Int), pick: Pick) {
  (first, last) = columns
  (first_id, last_id) = (@model.id(first), @model.id(last))
  if @model.choose(first, last, pick) {
    @made[first_id] = choices.choose(@model.shelf.collation(), first_id, last_id, pick)
  } else {
    expect choices.choose(@model.shelf.collation(), first_id, last_id, pick) fails _
  }
}

fn Desk.apply(edit self, step: Step) {
  match step {
    :put(n, tokens) => @model.shelf.put("M{n}", source_of(tokens))
    :remove(n) => if @model.sigla().size > 1 { @model.shelf.remove("M{n}") }
    :follow(offset, more, n) => @choose(@model.columns(offset, more), :follow("M{n}"))
    :supply(offset, more, words) => @choose(@model.columns(offset, more), own(words))
    :withdraw(n) => if n < @model.decisions.size { _ = @model.decisions.remove(n) }
  }
}

fn Desk.edition(self, comments: [Comment] = []) -> Edition {
  made = @model.decisions.filter_map(each => @made.get(each.first))
  edition.build(
    @model.shelf.collation(),
    @model.shelf.manuscripts,
    made,
    comments,
    @model.standing_base(),
  )
}

// Follows a legible manuscript in everything that's undecided.
fn Desk.settle(edit self) {
  while @model.verdict() is :undecided(first, last) {
    @choose((first, last), @model.some_pick(first, last))
  }
}

fn Desk.check_text(self) {
  match @model.verdict() {
    :prints(words) => expect @edition().words == words.map(each => each.printed)
    :undecided(_, _) => expect @edition() fails NotReady.choices_needed(_)
  }
}

test "an edition prints what was chosen, and there's none while a choice is missing or outdated" (
  steps: Steps,
) {
  var desk = Desk()
  for step in steps {
    desk.apply(step)
    desk.check_text()
    desk.settle()
    desk.check_text()
  }
}

fn Desk.apply_with_base(edit self, step: BaseStep) {
  match step {
    :plain(other) => @apply(other)
    :copy_out(n, spellings) => @model.shelf.put("M{n}", source_in(spellings))
    :set_base(best, next, ignore) => _ = @model.set_base(best, next, ignore)
    :clear_base => @model.base = none
  }
}

fn Desk.check_notes(self) {
  published = @edition()
  for note in published.apparatus {
    printed = published.words[note.from..note.to].map(each => each.word)
    for variant in note.variants.filter(each => each.kind != :damaged) {
      is_alike = @model.leveled(variant.words) == @model.leveled(printed)
      expect variant.words != printed and not variant.words.any(word => word.contains("["))
      expect (variant.kind == :spells) == is_alike

      // Only a choice prints what some legible manuscript isn't alike to.
      expect is_alike or note.is_on_choice
    }
  }

  expect published.apparatus.count(note => note.is_on_choice) <= @model.decisions.size
  for (siglum, manuscript) in @model.shelf.manuscripts {
    expect published.rebuild(siglum) == manuscript.source
  }
}

test "as the base and the spellings change, an edition prints and notes what the model does" (
  steps: BaseSteps,
) {
  var desk = Desk { model: Model {} }
  for step in base_opening + steps {
    desk.apply_with_base(step)
    desk.check_text()
    desk.settle()
    desk.check_text()
    desk.check_notes()
  }
}

// The columns of each passage in the draft, and whether it needs a choice.
fn outline(model: Model) -> List<(Size, Size, Bool)> {
  choices.passages(model.shelf.collation(), [], model.base)
    .filter(passage => not passage.is_mere_spelling())
    .map(passage => (passage.from, passage.to, passage.needs_choice()))
}

test "a draft has the passages that it would if alike words were the same" (
  drawn: [Spellings; 3],
  ignore: Ignored,
  is_worn: Bool,
) {
  // Taking a paseq out would let damage spread past it, so a text has just one or the other.
  left_out: List<Spelled> = if is_worn { [:paseq] } else { [:hole, :restored] }
  var model = Model { base: Base { manuscripts: ["M2", "M0", "M1"], ignore } }
  for n, spellings in drawn {
    model.shelf.put("M{n}", source_in(spellings.filter(each => not left_out.has(each)) + [:b]))
  }

  var leveled = Model { shelf: model.shelf }
  for edit (siglum, manuscript) in leveled.shelf.manuscripts {
    row = model.row(siglum).filter(each => each.1 != "׀")
    manuscript.source = model.leveled(row.map(each => each.1)).join(" ")
    manuscript.places = row.map(each => model.id(each.0))
  }

  expect outline(model) == outline(leveled)
}

fn Desk.comment(self, quote: Str, first: Int, last: Int) -> Comment {
  comment_on(quote, @model.id(first), @model.id(last))
}

// Comments that quote each manuscript's runs of up to three words, and each own reading.
fn Desk.comments(self) -> List<Comment> {
  var comments = List<Comment>()
  for siglum in @model.sigla() {
    row = @model.row(siglum)
    for from in 0..row.size {
      for to in from + 1..=min(from + 3, row.size) {
        quote = row[from..to].map(each => each.1.trim_chars("[").trim_chars("]")).join(" ")
        if not quote.contains("...") { comments.push(@comment(quote, row[from].0, row[to - 1].0)) }
      }
    }
  }

  for each in @model.decisions.filter(each => each.is_own and not each.words.is_empty()) {
    comments.push(
      @comment(each.words.join(" "), @model.column(each.first), @model.column(each.last))
    )
  }

  comments
}

fn has_quote(words: [Text], quote: Str) -> Bool { " {words.join(" ")} ".contains(" {quote} ") }

fn Desk.check_comments(self, comments: [Comment]) {
  :prints(expected) = @model.verdict() else panic("the text is settled")
  numbered = List.filled_by(comments.size, at => Comment { ..comments[at], text: "{at}" })
  published = @edition(numbered)
  expect published.comments.size == comments.size
  markers = @markers()
  for comment in numbered {
    attached = published.comments.first_where(each => each.text == comment.text) else panic("lost")
    (first, last) = (@model.column(comment.first), @model.column(comment.last))
    if @spots(comment.quote, first, last, expected, markers) is [only] {
      expect (attached.from, attached.to) == only
      explanation = attached.explanation else panic("a comment that moves is explained")
      expect explanation.text.contains("in another order")
      @check_explanation(explanation, comment.quote, first, last)
      continue
    }

    for at, word in expected {
      if first <= word.first and word.last <= last { expect attached.from <= at < attached.to }
      if word.last < first { expect at < attached.from }
      if word.first > last { expect at >= attached.to }

      // Where a manuscript's reading is printed, each word stays with that manuscript's own.
      run = expected.filter(each => each.first == word.first).map(each => each.printed.word)
      position = expected[..at].count(each => each.first == word.first)
      columns = @model.sigla()
        .filter(siglum => @model.reading(siglum, word.first, word.last) == run)
        .map(siglum => @model.row(siglum).filter(each => each.0 >= word.first)[position].0)
      if not columns.is_empty() {
        reaches = columns.any(column => column <= last) and columns.any(column => column >= first)
        expect (attached.from <= at < attached.to) == reaches
      }
    }

    printed = published.words[attached.from..attached.to].map(each => each.word)
    expect (attached.explanation is none) == has_quote(printed, comment.quote)
    if attached.explanation is some(explanation) {
      @check_explanation(explanation, comment.quote, first, last)
    }
  }
}

// A comment on each column, in order. They quote no manuscript, so they show which printed words
// stand for that column.
fn Desk.markers(self) -> List<Attached> {
  comments =
    List.filled_by(@model.size(), at => Comment { ..@comment("z", at, at), text: at.zero_pad(4) })
  @edition(comments).comments.sorted_by(each => each.text[..])
}

// Where a quote that isn't printed in its own columns is printed in another order than its
// manuscripts have it.
fn Desk.spots(
  self,
  quote: Str,
  first: Int,
  last: Int,
  expected: [Expected],
  markers: [Attached],
) -> List<(Size, Size)> {
  words = expected.map(each => each.printed.word)
  (from, to) = (markers[first].from, markers[last].to)
  if has_quote(words[from..to], quote) { return [] }

  holders = @model.sigla().filter(siglum => has_quote(@words(siglum, first, last), quote))
  size = quote.words().count()
  var spots = List<(Size, Size)>()
  for start in max(from - 20, 0)..min(to + 20, words.size) - size + 1 {
    if words[start..start + size].join(" ") != quote { continue }
    columns = range_of(0, markers.size - 1)
      .filter(column => markers[column].from < start + size and start < markers[column].to)
    there = holders.map(siglum => @words(siglum, columns[0], columns[columns.size - 1]))
    if not there.any(each => has_quote(each, quote)) and there.any(each => not each.has("?")) {
      spots.push((start, start + size))
    }
  }

  spots
}

// Any word that can't be quoted will do for damage.
fn Desk.words(self, siglum: Str, first: Int, last: Int) -> List<Text> {
  range_of(first, last).flat_map(column => @model.reading(siglum, column, column) else ["?"])
}

fn Desk.check_explanation(self, explanation: Explanation, quote: Str, first: Int, last: Int) {
  for siglum in @model.sigla() {
    words = @words(siglum, first, last)
    expect explanation.manuscripts.has(siglum) == has_quote(words, quote)
    expect explanation.damaged.has(siglum) == (words.has("?") and not has_quote(words, quote))
  }
}

fn range_of(first: Int, last: Int) -> List<Int> {
  List.filled_by(last - first + 1, at => first + at)
}

test "a comment stays with its words, and is explained just if its places lack its quote" (
  before: Steps,
  after: Steps,
) {
  var desk = Desk()
  for step in before { desk.apply(step) }
  earlier = desk.comments()
  for step in after { desk.apply(step) }
  desk.settle()
  desk.check_comments(earlier + desk.comments())
}

test "wherever the page has a word that's in no manuscript, it's in angle brackets" (steps: Steps) {
  var desk = Desk()
  for step in steps { desk.apply(step) }
  desk.settle()
  last = desk.model.size() - 1
  published = desk.edition([desk.comment("z", 0, 0), desk.comment("z", 0, last)])
  shown = page.render("Title", published, each(page.Style.all))
  expect shown.count("new") == shown.count("⟨new⟩")
  expect shown.count("hidden") == shown.count("⟨hidden⟩") + shown.count("[hidden]")

  (text, _) = shown.cut_text("Manuscripts")
  expect text.count("⟨") == published.words.count(each => each.mark == :editor)
}
