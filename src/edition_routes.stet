// The routes by which an editor previews and releases an edition, and anyone reads it.
import codec
import error
import json { Json }
import sha256
import server/http { Anyone, Created, Reply, Request, Response, SignedIn }
import server/verbs { Verbs }
import ./access { Editor }
import ./apparatus { display, running_text, Note, Printed }
import ./collation { Collation }
import ./commentary { Attached }
import ./edition { Edition, Source }
import ./likeness { Base }
import ./page
import ./preparation { prepare }
import ./state { database, Release, State }

const max_editions = 100
const page_size = 100

pub fn add_routes(edit router: http.Router<Text>) {
  router.read("GET /texts/:text/preview", preview)
  router.write("POST /texts/:text/editions", release)
  router.read("GET /editions", list)
  router.read("GET /editions/:text/:number", show)
  router.read("GET /editions/:text/:number/page", show_page)
  router.read("GET /editions/:text/:number/manuscripts/:siglum", rebuild)
}

data EditionView is Json {
  title: Text,
  text: Text,
  words: List<Printed>,
  apparatus: List<Note>,
  manuscripts: List<Source>,
  comments: List<Attached>,
  base: Base?,
  version: Text? = none,  // Only a preview has one.
}

fn view(title: Str, take built: Edition) -> EditionView {
  claim result.text == running_text(result.words)
  claim result.words == old built.words
    and result.apparatus == old built.apparatus
    and result.manuscripts == old built.manuscripts
    and result.comments == old built.comments
    and result.base == old built.base

  Edition { words, apparatus, manuscripts, comments, base } = take built
  EditionView { title, text: display(words), words, apparatus, manuscripts, comments, base }
}

// It's a hash of all that a reader would get, so it changes just when some of that does. The
// JSON has all of that but which notes have their spellings on the page.
fn version_of(shown: EditionView) -> Text {
  var published = json.encode(shown)
  for at, note in shown.apparatus {
    if page.shows_spellings(note, page.newest_style) { published.add(" {at}") }
  }

  codec.hex(sha256.sha256(published))
}

fn build(state: State, editor: Editor) -> Edition {
  manuscripts = editor.scholar.manuscripts(state)
  collated = Collation(editor.scholar.layout(state), manuscripts)
  edition.build(
    collated,
    manuscripts,
    state.choices_of(editor),
    editor.scholar.comments(state),
    state.base_of(editor),
  ) catch reason {
    fail match reason {
      :no_manuscripts => error.conflict("the text has no manuscripts", code: "no_manuscripts")
      :choices_needed(count) =>
        error.conflict("passages that need a choice: {count}", code: "undecided")
    }
  }
}

fn preview(caller: SignedIn<Text>, request: Request, text: Str) -> Response {
  database.read(request, state => preview_reply(state, caller.id, text))
}

pub fn preview_reply(state: State, member: Str, text: Str) -> Response {
  editor = access.editor(state, member, text)
  var shown = view(editor.scholar.work.title, build(state, editor))
  shown.version = version_of(shown)
  http.json_of(200, shown)
}

data ReleaseView is Json { id: Text, number: Int, title: Text, released_at: Moment }

fn release_view(id: Str, number: Int, released: Release) -> ReleaseView {
  ReleaseView { id, number, title: released.title, released_at: released.at }
}

data NewRelease is Json { version: Text? = none }

// A release needs no body. One that can't be read is refused, since it may have named a preview.
fn named_version(body: http.Body) -> Text? {
  if body.bytes.trim().is_empty() { return none }
  new = json.decode<NewRelease>(body.bytes) catch _ {
    fail error.bad_request("a release's body is a JSON object, whose version is a text")
  }

  new.version
}

// The edition is built before the change, so that other writers needn't wait for it. It's the text
// as it stood at one moment of this request.
fn release(caller: SignedIn<Text>, request: Request, text: Str, body: http.Body) -> Response {
  named = named_version(body)
  prepared = prepare(request, state => {
    editor = access.editor(state, caller.id, text)
    built = build(state, editor)
    is_stale =
      named is some(version) and version != version_of(view(editor.scholar.work.title, built))
    (built, state.releases.count_under(text) + 1, is_stale)
  })

  database.write(request, caller, (state, tx) => {
    editor = access.editor(state, tx.user_id, text)
    (built, number, is_stale) = prepared.get()
    if number > max_editions {
      fail error.conflict("a text has at most {max_editions} editions", code: "limit")
    }

    if state.releases.has((text, number)) {
      fail error.conflict("another edition has just been released", code: "changed")
    }

    if is_stale {
      fail error.conflict("the edition has changed, so read the preview again", code: "changed")
    }

    released = Release {
      title: editor.scholar.work.title,
      at: tx.now,
      page_style: page.newest_style,
    }

    state.releases.insert((text, number), released)
    state.editions.insert((text, number), built)
    Created(release_view(text, number, released)).respond()
  })
}

pub data Wanted is http.Query { text: Text? = none, from: Text = "" }
pub data ReleaseList is Json { editions: List<ReleaseView>, next: Text? }

fn list(_: Anyone, request: Request, wanted: Wanted) -> ReleaseList {
  database.read(request, state => list_reply(state, wanted))
}

pub fn list_reply(state: State, wanted: Wanted) -> ReleaseList {
  rows = if wanted.text is some(id) { state.releases.all().under(id) } else { state.releases.all() }
  found = rows.page(wanted.from, page_size, ((id, number), row) => release_view(id, number, row))
  ReleaseList { editions: found.items, next: found.next }
}

fn show(_: Anyone, request: Request, text: Str, number: Int) -> Response {
  database.read(request, state => show_reply(state, text, number))
}

pub fn show_reply(state: State, text: Str, number: Int) -> Response {
  title = error.found(state.releases.get((text, number))).title
  http.json_of(200, view(title, error.found(state.editions.get((text, number)))))
}

fn show_page(_: Anyone, request: Request, text: Str, number: Int) -> Response {
  database.read(request, state => page_reply(state, text, number))
}

pub fn page_reply(state: State, text: Str, number: Int) -> Response {
  Release { title, page_style, .. } = error.found(state.releases.get((text, number)))
  http.text(200, page.render(title, error.found(state.editions.get((text, number))), page_style))
}

fn rebuild(_: Anyone, request: Request, text: Str, number: Int, siglum: Str) -> Response {
  database.read(request, state => rebuild_reply(state, text, number, siglum))
}

pub fn rebuild_reply(state: State, text: Str, number: Int, siglum: Str) -> Response {
  http.text(200, error.found(error.found(state.editions.get((text, number))).rebuild(siglum)))
}
