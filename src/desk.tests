// Drawn histories of a text, in which manuscripts and choices come and go in any order. Each step
// is taken both by the real code and by the plain model in model.tests.
import ./choices { Choice, Pick }
import ./commentary { Comment }
import ./edition { Edition, NotReady }
import ./model { Model, Step }
import ./shelf { Shelf }

// `made` has the real choice for each of the model's decisions, by its first place.
data Desk { model: Model, made: Map<Size, Choice> = Map() }

fn Desk.new() -> Desk {
  var shelf = Shelf {}
  shelf.put("M0", "a b c d a")
  shelf.put("M1", "a c b [...] a")
  Desk { model: Model { shelf } }
}

fn Desk.choose(edit self, first: Int, last: Int, pick: Pick) {
  (first_id, last_id) = (@model.id(first), @model.id(last))
  if @model.choose(first, last, pick) {
    @made[first_id] = choices.choose(@model.shelf.collation(), first_id, last_id, pick)
  } else {
    expect choices.choose(@model.shelf.collation(), first_id, last_id, pick) fails _
  }
}

fn Desk.choose_from(edit self, spot: Int, more: Int, pick: Pick) {
  first = spot % @model.size()
  @choose(first, min(first + more, @model.size() - 1), pick)
}

fn Desk.apply(edit self, step: Step) {
  match step {
    :put(n, tokens) => @model.shelf.put("M{n}", tokens.map(token => token.text).join(" "))
    :remove(n) => if @model.sigla().size > 1 { @model.shelf.remove("M{n}") }
    :follow(spot, more, n) => @choose_from(spot, more, :follow("M{n}"))
    :supply(spot, more, words) => @choose_from(spot, more, :own(words.map<Text>(word => word.text)))
    :withdraw(n) => if n < @model.decisions.size { _ = @model.decisions.remove(n) }
  }
}

fn Desk.edition(self, comments: [Comment] = []) -> Edition {
  made = @model.decisions.filter_map(each => @made.get(each.first))
  edition.build(@model.shelf.collation(), @model.shelf.manuscripts, made, comments)
}

// Follows a legible manuscript in everything that's undecided.
fn Desk.settle(edit self) {
  while @model.verdict() is :undecided(first, last) {
    legible = @model.sigla().filter(siglum => @model.reading(siglum, first, last) is not none)
    pick: Pick = if legible.is_empty() { :own([]) } else { :follow(legible[first % legible.size]) }
    @choose(first, last, pick)
  }
}

fn Desk.check_text(self) {
  match @model.verdict() {
    :prints(words) => expect @edition().words == words.map(each => each.printed)
    :undecided(_, _) => expect @edition() fails NotReady.choices_needed(_)
  }
}

type Steps = List<Step> where it.size <= 12

test "an edition prints what was chosen, and there's none while a choice is missing or outdated" (
  steps: Steps,
) {
  var desk = Desk()
  for step in steps {
    desk.apply(step)
    desk.check_text()
    desk.settle()
    desk.check_text()
  }
}
