// A slow, plain model of what an edition prints, written from NOTES.md. It takes the alignment as
// given, and shares no other code with the service.
import ./apparatus { Mark, Printed }
import ./choices { Pick }
import ./likeness { Base, Ignored }
import ./shelf { Shelf }

pub type Few = Int where 0 <= it <= 2
pub type Offset = Int where 0 <= it <= 7

// Only damage has "hidden", and only the editor has "new".
pub table Token | text: Str {
  a             | "a"
  b             | "b"
  c             | "c"
  d             | "d"
  hole          | "[...]"
  restored      | "[hidden]"
}

pub table OwnWord | text: Str {
  a               | "a"
  b               | "b"
  hidden          | "hidden"
  new             | "new"
}

pub type Tokens = List<Token> where 1 <= it.size <= 7
pub type OwnWords = List<OwnWord> where it.size <= 4

// A choice starts at an offset into the text, and covers as many more places as the second says.
pub type Step =
  | put(Few, Tokens)
  | remove(Few)
  | follow(Offset, Offset, Few)
  | supply(Offset, Offset, OwnWords)
  | withdraw(Few)

pub type Steps = List<Step> where it.size <= 12

// Each word, and what's left of it under either kind of base.
pub table Spelled | text: Str  | points: Str | spelling: Str {
  a               | "a"        | "a"         | "a"
  stopped         | "a,"       | "a"         | "a"
  b               | "b"        | "b"         | "b"
  defective       | "כל"       | "כל"        | "כל"
  pointed         | "כָּל"       | "כל"        | "כל"
  full            | "כול"      | "כול"       | "כל"
  paseq           | "׀"        | ""          | ""
  hole            | "[...]"    | "[...]"     | "[...]"
  restored        | "[hidden]" | "[hidden]"  | "[hidden]"
}

pub type Spellings = List<Spelled> where 1 <= it.size <= 7

// A history may also have manuscripts that differ in spelling, and a base.
pub type BaseStep =
  | plain(Step)
  | copy_out(Few, Spellings)
  | set_base(Few, Few, Ignored)
  | clear_base

pub type BaseSteps = List<BaseStep> where it.size <= 12

pub const base_opening: List<BaseStep> = [
  :copy_out(0, [:stopped, :pointed, :paseq, :b, :restored, :stopped]),
  :copy_out(1, [:a, :full, :b, :defective, :a]),
  :set_base(0, 0, :spelling),
]

pub fn source_in(spellings: [Spelled]) -> Text { spellings.map(each => each.text).join(" ") }

// Each history starts with these.
pub const opening: List<Step> = [:put(0, [:a, :b, :c, :d, :a]), :put(1, [:a, :c, :b, :hole, :a])]

pub fn source_of(tokens: [Token]) -> Text { tokens.map(token => token.text).join(" ") }

pub fn own(words: [OwnWord]) -> Pick { :own(words.map<Text>(word => word.text)) }

pub data Decision {
  first: Size,
  last: Size,
  words: List<Text>,
  is_own: Bool,
  seen: List<List<Text>>,
  legible: List<List<Text>>,  // each manuscript's legible words there
  outside: Set<Size>,         // the places that had a word or a gap, other than its own
}

pub data Model { shelf: Shelf = Shelf {}, decisions: List<Decision> = [], base: Base? = none }

// Returns the base that was set, which leaves out a manuscript that isn't there or is repeated.
pub fn Model.set_base(edit self, best: Few, next: Few, ignore: Ignored) -> Base? {
  var manuscripts: List<Text> = ["M{best}"]
  manuscripts.push_unique("M{next}")
  manuscripts.retain(siglum => @sigla().has(siglum))
  if manuscripts.is_empty() { return none }
  @base = Base { manuscripts, ignore }
  @base
}

pub fn Model.standing_base(self) -> Base? {
  set = try @base
  manuscripts = set.manuscripts.filter(siglum => @sigla().has(siglum))
  if manuscripts.is_empty() { none } else { Base { ..set, manuscripts } }
}

// Alike readings come out the same.
pub fn Model.leveled(self, words: [Text]) -> List<Text> { level(words, @standing_base()?.ignore) }

fn level(words: [Text], ignore: Ignored?) -> List<Text> {
  given = ignore else return words
  words.map<Text>(word => {
    known = Spelled.all.first_where(each => each.text == word) else return word
    if given is :points { known.points } else { known.spelling }
  }).filter(word => word != "")
}

// The places where a manuscript stands alone, from the column `start` on.
pub fn Model.lone_places(self, siglum: Str, ignore: Ignored?, start: Int) -> List<Int> {
  List
    .filled_by(@size() - start, at => start + at)
    .filter(column => {
      reading = level(@reading(siglum, column, column) else return false, ignore)
      legible = @readings(column, column)
      legible.size > 1 and legible.count(each => level(each, ignore) == reading) == 1
    }).map<Int>(column => @id(column))
}

// The first base manuscript that's legible in this column.
fn Model.leader(self, column: Int) -> Text? {
  (try @base).manuscripts.first_where(siglum => @reading(siglum, column, column) is not none)
}

pub fn Model.size(self) -> Size { @shelf.layout.places.size }

pub fn Model.id(self, column: Int) -> Size { @shelf.layout.places[column].id }

pub fn Model.column(self, id: Int) -> Size {
  @shelf.layout.places.find_where(place => place.id == id) else panic("a place is never removed")
}

// The first and last columns of a step's choice.
pub fn Model.columns(self, offset: Int, more: Int) -> (Int, Int) {
  first = offset % @size()
  (first, min(first + more, @size() - 1))
}

pub fn Model.sigla(self) -> List<Text> { @shelf.manuscripts.map(((siglum, _)) => siglum) }

// A manuscript's words, each with its column.
pub fn Model.row(self, siglum: Str) -> List<(Size, Text)> {
  (_, manuscript) = @shelf.manuscripts.first_where(each => each.0 == siglum) else return []
  words = manuscript.source.words().list()
  List.filled_by(words.size, at => (@column(manuscript.places[at]), copy words[at]))
}

// What a manuscript has in the columns `first` through `last`, or none if it's damaged in any.
pub fn Model.reading(self, siglum: Str, first: Int, last: Int) -> List<Text>? {
  row = @row(siglum)
  if row.is_empty() { return none }
  for column in first..=last {
    nearest = [row.last_where(each => each.0 <= column), row.first_where(each => each.0 >= column)]
    if nearest.any(each => each is some((_, word)) and word.contains("[")) { return none }
  }

  row.filter(each => first <= each.0 <= last).map(each => each.1)
}

pub fn Model.readings(self, first: Int, last: Int) -> List<List<Text>> {
  @sigla().filter_map(siglum => @reading(siglum, first, last))
}

fn Model.legible(self, first: Int, last: Int) -> List<List<Text>> {
  @sigla().map(siglum => {
    @row(siglum)
      .filter(each => first <= each.0 <= last and not each.1.contains("["))
      .map(each => each.1)
  })
}

// The editor's own words answer for everything up to what was beside them.
fn Model.has_new_words(self, made: Decision) -> Bool {
  var first = @column(made.first), last = @column(made.last)
  while made.is_own and first > 0 and not made.outside.has(@id(first - 1)) { first -= 1 }
  while made.is_own and last < @size() - 1 and not made.outside.has(@id(last + 1)) { last += 1 }
  @legible(first, last)
    .any(words => not made.legible.any(known => is_part_of(@leveled(words), @leveled(known))))
}

fn is_part_of(words: [Text], known: [Text]) -> Bool {
  word = words.first() else return true
  known.find(word) is some(at) and is_part_of(words[1..], known[at + 1..])
}

// Follows one of the manuscripts that are legible there, if any is.
pub fn Model.some_pick(self, first: Int, last: Int) -> Pick {
  legible = @sigla().filter(siglum => @reading(siglum, first, last) is not none)
  if legible.is_empty() { :own([]) } else { :follow(legible[first % legible.size]) }
}

// Returns false if the choice has to be refused.
pub fn Model.choose(edit self, first: Int, last: Int, pick: Pick) -> Bool {
  words = match pick {
    :own(supplied) => supplied
    :follow(siglum) => @reading(siglum, first, last) else return false
  }

  kept = @decisions.filter(each => @column(each.last) < first or @column(each.first) > last)
  seen = @readings(first, last)
  outside =
    List.filled_by(@size(), at => at).filter(at => not (first <= at <= last or @is_vacant(at)))
  made = Decision {
    first: @id(first),
    last: @id(last),
    words,
    is_own: pick is :own(_),
    seen,
    legible: @legible(first, last),
    outside: Set.of(outside.map(at => @id(at))),
  }

  @decisions = kept + [made]
  true
}

// A printed word, and the first and last columns of the choice or the run that it comes from.
pub data Expected { printed: Printed, first: Size, last: Size }

// The edition's words, or else the first and last columns of something that needs a choice.
pub type Verdict = prints(List<Expected>) | undecided(Size, Size)

pub fn Model.verdict(self) -> Verdict {
  var words = List<Expected>(), first = 0
  while first < @size() {
    decision = @decision_at(first)
    if decision is none and @is_vacant(first) {
      first += 1
      continue
    }

    last = if decision is some(made) { @column(made.last) } else { @end_of_run(first) }
    if decision is some(made) and @has_new_words(made) { return :undecided(first, last) }

    readings = @readings(first, last)
    if decision is none and readings.is_empty() {
      words.push(Expected { printed: Printed { word: "[...]", mark: :gap }, first, last })
    } else {
      for word in @settled(decision, first, last) else return :undecided(first, last) {
        is_found = @legible(first, last).any(each => each.has(word))
        mark: Mark = if is_found { :attested } else { :editor }
        words.push(Expected { printed: Printed { word, mark }, first, last })
      }
    }

    first = last + 1
  }

  :prints(words)
}

fn Model.decision_at(self, column: Int) -> Decision? {
  @decisions.first_where(each => @column(each.first) == column)
}

fn Model.has_word(self, column: Int) -> Bool {
  @sigla().any(siglum => @row(siglum).any(each => each.0 == column))
}

fn Model.is_vacant(self, column: Int) -> Bool { not @has_word(column) and not @is_gap(column) }

// Whether this is the oldest of the empty places between two legible words that nothing joins.
fn Model.is_gap(self, column: Int) -> Bool {
  filled = List.filled_by(@size(), at => at).filter(at => @has_word(at))
  before = filled.last_where(at => at < column) else return false
  after = filled.first_where(at => at > column) else return false
  not @readings(before, before).is_empty()
    and not @readings(after, after).is_empty()
    and @sigla().all(siglum => @has_hole(siglum, before) or @has_hole(siglum, after))
    and @shelf.layout.places[before + 1..after].all(place => place.id >= @id(column))
}

// No manuscript legibly has "hidden", so a run of that beside a hole is part of the hole.
fn Model.has_hole(self, siglum: Str, column: Int) -> Bool {
  row = @row(siglum)
  if not row.has((Size(column), "[hidden]")) { return @reading(siglum, column, column) is none }
  others = row.filter(each => each.1 != "[hidden]")
  [others.last_where(each => each.0 < column), others.first_where(each => each.0 > column)].any(
    each => each is some((_, word)) and word == "[...]"
  )
}

// For each two manuscripts, whether both are legible in this column and have the same there,
// or alike words if a base manuscript is legible too.
fn Model.agreements(self, column: Int) -> List<Bool> {
  readings = @sigla().map(siglum => @reading(siglum, column, column).map(words => {
    if @leader(column) is none { words } else { @leveled(words) }
  }))

  readings.flat_map(one => readings.map(other => one is not none and one == other))
}

fn Model.has_only_paseqs(self, column: Int) -> Bool {
  @sigla().all(siglum => @row(siglum).all(each => each.0 != column or each.1 == "׀"))
}

// The same manuscripts may differ in several columns in a row, and yet have the same words there.
fn Model.end_of_run(self, first: Int) -> Int {
  var last = first
  for column in first + 1..@size() {
    if @decision_at(column) is not none { break }
    if @is_vacant(column) { continue }
    if @agreements(column) == @agreements(first) {
      last = column
    } else if not (@has_only_paseqs(column)
        and @leader(first) is some(siglum)
        and @leader(column) == siglum) {
      break
    }
  }

  last
}

fn Model.settled(self, decision: Decision?, first: Int, last: Int) -> List<Text>? {
  readings = @readings(first, last)
  if decision is some(made) {
    stands = readings.all(each => made.seen.any(known => @leveled(known) == @leveled(each)))
      and (made.is_own or readings.has(made.words))
    return if stands { made.words } else { none }
  }

  if @leader(first) is some(siglum) {
    words = @reading(siglum, first, last) else panic("a run has the same damage throughout")
    return if readings.all(each => @leveled(each) == @leveled(words)) { words } else { none }
  }

  if readings.all(each => each == readings[0]) { readings[0] } else { none }
}
