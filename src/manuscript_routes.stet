// The routes by which scholars enter manuscripts, and see how they line up.
import error
import json { Json }
import unicode
import server/http { Request, Response, SignedIn }
import server/private_rows { Private }
import server/verbs { Verbs }
import ./access { Scholar }
import ./collation { Collation, Manuscript }
import ./commentary { Comment }
import ./layout { max_places }
import ./likeness { Ignored }
import ./preparation { prepare }
import ./proofreading { Subject }
import ./revision { Revised, Sent }
import ./state { database, State }
import ./witness { Cell }

const max_manuscripts = 30
const max_siglum_chars = 16

pub fn add_routes(edit router: http.Router<Text>) {
  router.write("PUT /texts/:text/manuscripts/:siglum", put)
  router.write("DELETE /texts/:text/manuscripts/:siglum", remove)
  router.read("GET /texts/:text/manuscripts/:siglum", show)
  router.read("GET /texts/:text/manuscripts", list)
  router.read("GET /texts/:text/collation", show_collation)
}

type Source = Text where it.size <= 600_000
type Description = Text where it.char_count() <= 1_000

// Without a description, a correction keeps the old one.
data NewManuscript { transcription: Source, description: Description? = none }
NewManuscript is Json { null_is_none = false }

pub data ManuscriptView is Json {
  siglum: Text,
  description: Text,
  transcriber: Text,
  words: Int,
  transcription: Text? = none,
}

fn view(siglum: Str, manuscript: Manuscript) -> ManuscriptView {
  ManuscriptView {
    siglum,
    description: manuscript.description,
    transcriber: manuscript.transcriber,
    words: manuscript.places.size,
  }
}

fn is_siglum(name: Str) -> Bool {
  name.char_count() <= max_siglum_chars
    and name.char_list().first() is some(first)
    and (unicode.is_letter(first) or first.is_digit())
    and name.char_list().all(c => unicode.is_letter(c) or c.is_digit() or c is '-' | '_' | '.')
}

fn put(
  caller: SignedIn<Text>,
  request: Request,
  text: Str,
  siglum: Str,
  new: NewManuscript,
) -> Response {
  error.check(is_siglum(siglum), "a siglum is up to {max_siglum_chars} letters, digits, -, _ or .")
  sent = Sent(siglum, new.transcription) catch e {
    fail error.bad_request("word {e.word} {e.flaw.explanation}", code: "bad_transcription")
  }

  // Other writers wait for a change, so align first, and only again if another manuscript came.
  prepared = prepare(request, state => plan(state, access.scholar(state, caller.id, text), sent))

  database.write(request, caller, (state, tx) => {
    scholar = access.scholar(state, tx.user_id, text)
    proposed = prepared.get()
    is_current = proposed.revision == scholar.layout(state).revision
    Plan { revised, followed, .. } = if is_current { proposed } else { plan(state, scholar, sent) }

    earlier = scholar.manuscript(state, siglum)
    manuscript = Manuscript {
      description: new.description else earlier?.description else "",
      transcriber: earlier?.transcriber else tx.user_id,
      source: sent.source,
      places: revised.places,
    }

    state.layouts.put(text, Private(text, revised.layout))
    state.manuscripts.put((text, siglum), Private(text, manuscript))

    // Comments may have come or gone since the plan was made.
    for id, moved in follow_comments(state, scholar, revised, known: followed) {
      state.comments.put((text, id), Private(text, moved else continue))
    }

    http.json_of(if earlier is none { 201 } else { 200 }, view(siglum, manuscript))
  })
}

// By its id, each comment in its new places, or none if it stays.
type Followed = Map<Text, Comment?>

// `revision` is the one that it starts from.
data Plan { revision: Int, revised: Revised, followed: Followed }

// Refuses a manuscript that this scholar can't enter, and otherwise aligns it.
fn plan(state: State, scholar: Scholar, sent: Sent) -> Plan {
  if scholar.manuscript(state, sent.siglum) is some(earlier) {
    scholar.permit_change(earlier.transcriber)
  } else if state.manuscripts.count_under(scholar.text) >= max_manuscripts {
    fail error.conflict("a text has at most {max_manuscripts} manuscripts", code: "limit")
  }

  revised = scholar.sources(state).put(sent) catch _ {
    fail error.conflict("a text has at most {max_places} places", code: "limit")
  }

  followed = follow_comments(state, scholar, revised, known: Map())
  Plan { revision: scholar.layout(state).revision, revised, followed }
}

// Where the text's comments go. Those in `known` aren't worked out again.
fn follow_comments(state: State, scholar: Scholar, revised: Revised, known: Followed) -> Followed {
  shift = revised.shift else return Map()
  var followed: Followed = Map()
  for ((_, id), row) in state.comments.all().under(scholar.text).to_list() {
    followed[id] = if known.get(id) is some(moved) {
      moved
    } else {
      shift.follow(scholar.read(row))
    }
  }

  followed
}

fn remove(caller: SignedIn<Text>, request: Request, text: Str, siglum: Str) -> Response {
  database.write(request, caller, (state, tx) => {
    scholar = access.scholar(state, tx.user_id, text)
    leaving = error.found(scholar.manuscript(state, siglum))
    scholar.permit_change(leaving.transcriber)
    state.layouts.put(text, Private(text, scholar.sources(state).remove(siglum)))
    state.manuscripts.remove((text, siglum))
    http.empty(204)
  })
}

fn show(caller: SignedIn<Text>, request: Request, text: Str, siglum: Str) -> ManuscriptView {
  database.read(request, state => show_reply(state, caller.id, text, siglum))
}

pub fn show_reply(state: State, member: Str, text: Str, siglum: Str) -> ManuscriptView {
  manuscript = error.found(access.scholar(state, member, text).manuscript(state, siglum))
  ManuscriptView { ..view(siglum, manuscript), transcription: manuscript.source }
}

pub data ManuscriptList is Json { manuscripts: List<ManuscriptView> }

fn list(caller: SignedIn<Text>, request: Request, text: Str) -> ManuscriptList {
  database.read(request, state => list_reply(state, caller.id, text))
}

pub fn list_reply(state: State, member: Str, text: Str) -> ManuscriptList {
  manuscripts = access.scholar(state, member, text).manuscripts(state)
  ManuscriptList { manuscripts: manuscripts.map(((siglum, each)) => view(siglum, each)) }
}

type PageSize = Int where 1 <= it <= 5_000

// An empty `alone` is `some(none)`, so that it doesn't pass for the whole collation.
pub data Wanted is http.Query { from: Int? = none, limit: PageSize = 500, alone: Text?? = none }

table Leniency | ignored: Ignored? {
  nothing      | none
  points       | :points
  spelling     | :spelling
}

// This is read late, since a bad one is refused only with `alone`, and only to the text's team.
pub data Ignoring { ignore: Leniency? = none }
pub Ignoring is http.Query { null_is_none = false }

type CellState = legible | omitted | damaged
data CellView { state: CellState, word: Text? }
data PlaceView { place: Int, cells: List<CellView> }
pub data CollationView is Json { manuscripts: List<Text>, places: List<PlaceView>, next: Int? }

fn cell_view(cell: Cell) -> CellView {
  if cell.is_damaged { return CellView { state: :damaged, word: cell.text } }
  CellView { state: if cell.text is none { :omitted } else { :legible }, word: cell.text }
}

fn show_collation(
  caller: SignedIn<Text>,
  request: Request,
  text: Str,
  wanted: Wanted,
  ignoring: http.Later<Ignoring>,
) -> CollationView {
  database.read(request, state => collation_reply(state, caller.id, text, wanted, ignoring))
}

pub fn collation_reply(
  state: State,
  member: Str,
  text: Str,
  wanted: Wanted,
  ignoring: http.Later<Ignoring>,
) -> CollationView {
  scholar = access.scholar(state, member, text)
  collated = scholar.collation(state)
  siglum = wanted.alone else return collation_view(collated, wanted, none)
  row = collated.witnesses.find_where(each => each.siglum == siglum)
    else fail error.bad_request("alone isn't a manuscript of this text")

  ignore = if ignoring.read().ignore is some(given) {
    given.ignored
  } else if scholar.is_editor() {
    state.base_of(access.editor(state, member, text))?.ignore
  } else {
    none  // The base is private, and a list that followed it would give it away.
  }

  collation_view(collated, wanted, Subject { row, ignore })
}

// The places in the columns from `from` up to `to` where the subject stands alone, or without a
// subject, all that aren't vacant.
spec fn places_to_list(collated: Collation, subject: Subject?, from: Int, to: Int) -> [Int] {
  if not (0 <= from < to <= collated.size()) { return [] }

  last = to - 1
  is_listed = if subject is some(given) {
    given.is_alone(collated, last)
  } else {
    not collated.is_vacant(last)
  }

  earlier = places_to_list(collated, subject, from, last)
  if is_listed { earlier + [Int(collated.layout.places[last].id)] } else { earlier }
}

fn collation_view(collated: Collation, wanted: Wanted, subject: Subject?) -> CollationView {
  spec first = if wanted.from is some(id) { collated.columns.get(id) } else { some(0) }
  claim succeeds == (first is not none)

  // A page has the first `limit` places that are left to list, and `next` is the one after them.
  claim if succeeds and first is some(from) {
    left = places_to_list(collated, subject, from, collated.size())
    result.places.map(each => each.place) == left[..min(wanted.limit, left.size)]
      and result.next == left.get(wanted.limit)
  }

  start = if wanted.from is some(id) { error.found(collated.columns.get(id)) } else { 0 }
  var places = List<PlaceView>(), next: Int? = none
  for column in start..collated.size() {
    invariant next is none and places.size <= wanted.limit
    invariant places.map(each => each.place) == places_to_list(collated, subject, start, column)

    if collated.is_vacant(column) { continue }
    if subject is some(given) and not given.stands_alone(collated, column) { continue }
    id = collated.layout.places[column].id
    if places.size == wanted.limit {
      proof list_only_grows(collated, subject, start, column + 1, collated.size())
      next = id
      break
    }

    cells = collated.witnesses.map(each => cell_view(each.cells[column]))
    places.push(PlaceView { place: id, cells })
  }

  CollationView { manuscripts: collated.witnesses.map(each => each.siglum), places, next }
}

proof fn list_only_grows(collated: Collation, subject: Subject?, from: Int, to: Int, end: Int) {
  require 0 <= from <= to <= end <= collated.size()

  spec part = places_to_list(collated, subject, from, to)
  spec whole = places_to_list(collated, subject, from, end)
  claim part.size <= whole.size and whole[..part.size] == part

  if to < end { list_only_grows(collated, subject, from, to, end - 1) }
}
