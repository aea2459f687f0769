// The routes by which a text's editor, and nobody else, sees the draft, chooses its readings and
// sets its base.
import error
import json { Json }
import server/http { Request, Response, SignedIn }
import server/verbs { Verbs }
import ./access
import ./apparatus { Variant }
import ./choices { Choice, Outcome, Passage, Pick }
import ./collation { Collation }
import ./likeness { Base, Ignored }
import ./preparation { prepare }
import ./state { database, State }
import ./transcription

pub fn add_routes(edit router: http.Router<Text>) {
  router.read("GET /texts/:text/draft", show_draft)
  router.write("POST /texts/:text/choices", choose)
  router.write("DELETE /texts/:text/choices/:first", withdraw)
  router.write("PUT /texts/:text/base", set_base)
  router.write("DELETE /texts/:text/base", clear_base)
}

type PageSize = Int where 1 <= it <= 5_000
pub data Wanted is http.Query { from: Int? = none, limit: PageSize = 200, open: Bool = false }

type Status = agreed | chosen | lost | open | outdated

data PassageView {
  first: Int,
  last: Int,
  status: Status,
  reading: List<Text>?,
  variants: List<Variant>,
}

pub data Draft is Json {
  revision: Int,
  base: Base?,
  choices_needed: Int,
  passages: List<PassageView>,
  next: Int?,
}

fn view(collated: Collation, passage: Passage) -> PassageView {
  (status, reading): (Status, List<Text>?) = match passage.outcome {
    :agreed(words) => (:agreed, words)
    :chosen(words) => (:chosen, words)
    :lost => (:lost, none)
    :open => (:open, none)
    :outdated => (:outdated, none)
  }

  PassageView {
    first: collated.layout.places[passage.from].id,
    last: collated.layout.places[passage.to - 1].id,
    status,
    reading,
    variants: apparatus.variants(passage.accounts),
  }
}

fn show_draft(caller: SignedIn<Text>, request: Request, text: Str, wanted: Wanted) -> Draft {
  database.read(request, state => draft_reply(state, caller.id, text, wanted))
}

pub fn draft_reply(state: State, member: Str, text: Str, wanted: Wanted) -> Draft {
  editor = access.editor(state, member, text)
  draft(editor.scholar.collation(state), state.choices_of(editor), state.base_of(editor), wanted)
}

fn draft(collated: Collation, made: [Choice], base: Base?, wanted: Wanted) -> Draft {
  start = if wanted.from is some(id) { error.found(collated.columns.get(id)) } else { 0 }
  var shown = List<PassageView>(), next: Int? = none, choices_needed = 0
  for passage in choices.passages(collated, made, base) {
    if passage.is_mere_spelling() { continue }
    if passage.needs_choice() { choices_needed += 1 } else if wanted.open { continue }
    if passage.to <= start or next is not none { continue }
    if shown.size < wanted.limit {
      shown.push(view(collated, passage))
    } else {
      next = collated.layout.places[passage.from].id
    }
  }

  Draft { revision: collated.layout.revision, base, choices_needed, passages: shown, next }
}

type OwnWords = Text where it.size <= 1_000
data NewChoice { first: Int, last: Int, follow: Text? = none, own: OwnWords? = none }
type Batch = List<NewChoice> where 1 <= it.size <= 5_000

// `revision` is that of the draft that the editor was looking at.
data NewChoices is Json { choices: Batch, revision: Int? = none }

fn pick(new: NewChoice) -> Pick {
  match (new.follow, new.own) {
    (some(siglum), none) => :follow(siglum)
    (none, some(words)) => :own(own_words(words))
    else => fail error.bad_request("a choice has either follow or own", code: "bad_choice")
  }
}

fn own_words(typed: Str) -> List<Text> {
  parsed = transcription.parse(typed) catch e {
    if e.flaw is :no_words { return [] }
    fail error.bad_request("word {e.word} {e.flaw.explanation}", code: "bad_choice")
  }

  if parsed.words.any(word => word.is_damaged) {
    fail error.bad_request("the editor's own words have no brackets", code: "bad_choice")
  }

  parsed.words.map(word => word.text)
}

// Choices that don't overlap, and the columns that they cover.
data Proposal { revision: Int, choices: List<Choice>, columns: List<Size>, is_covered: List<Bool> }

fn Proposal.overlaps(self, choice: Choice) -> Bool {
  @is_covered[@columns[choice.first]..@columns[choice.last] + 1].has(true)
}

fn propose(collated: Collation, batch: [NewChoice]) -> Proposal {
  var proposal = Proposal {
    revision: collated.layout.revision,
    choices: [],
    columns: collated.columns,
    is_covered: List.filled(collated.size(), false),
  }

  for at, new in batch {
    picked = pick(new)
    choice = choices.choose(collated, new.first, new.last, picked) catch refusal {
      fail error.bad_request("choice {at + 1} {refusal.explanation}", code: "bad_choice")
    }

    error.check(
      not proposal.overlaps(choice),
      "choice {at + 1} overlaps another",
      code: "bad_choice",
    )
    for column in collated.columns[choice.first]..=collated.columns[choice.last] {
      proposal.is_covered[column] = true
    }

    proposal.choices.push(choice)
  }

  proposal
}

// A new choice replaces each saved one that it overlaps.
fn choose(caller: SignedIn<Text>, request: Request, text: Str, new: NewChoices) -> Response {
  prepared = prepare(request, state => {
    propose(access.editor(state, caller.id, text).scholar.collation(state), new.choices)
  })

  database.write(request, caller, (state, tx) => {
    editor = access.editor(state, tx.user_id, text)
    proposal = prepared.get()
    revision = editor.scholar.layout(state).revision
    if proposal.revision != revision or (new.revision else revision) != revision {
      fail error.conflict("the manuscripts have changed, so read the draft again", code: "changed")
    }

    for saved in state.choices_of(editor) {
      if proposal.overlaps(saved) { _ = state.remove_choice(editor, saved.first) }
    }

    for choice in proposal.choices { state.add_choice(editor, choice) }

    http.empty(204)
  })
}

fn withdraw(caller: SignedIn<Text>, request: Request, text: Str, first: Int) -> Response {
  database.write(request, caller, (state, tx) => {
    editor = access.editor(state, tx.user_id, text)
    if not state.remove_choice(editor, first) { fail error.not_found() }
    http.empty(204)
  })
}

data NewBase is Json { manuscripts: List<Text>, ignore: Ignored }

fn set_base(caller: SignedIn<Text>, request: Request, text: Str, new: NewBase) -> Response {
  base = Base { manuscripts: new.manuscripts, ignore: new.ignore }
  database.write(request, caller, (state, tx) => {
    editor = access.editor(state, tx.user_id, text)
    error.check(not base.manuscripts.is_empty(), "a base needs a manuscript", code: "bad_base")
    for at, siglum in base.manuscripts {
      error.check(
        state.manuscripts.has((text, siglum)),
        "siglum {at + 1} isn't a manuscript of this text",
        code: "bad_base",
      )
      error.check(
        not base.manuscripts[..at].has(siglum),
        "siglum {at + 1} is repeated",
        code: "bad_base",
      )
    }

    state.set_base(editor, base)
    http.empty(204)
  })
}

fn clear_base(caller: SignedIn<Text>, request: Request, text: Str) -> Response {
  database.write(request, caller, (state, tx) => {
    state.clear_base(access.editor(state, tx.user_id, text))
    http.empty(204)
  })
}
