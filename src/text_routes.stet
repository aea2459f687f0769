// The routes that start a text, list the caller's texts and manage a text's team.
import error
import json { Json }
import server/http { Created, Reply, Request, Response, SignedIn }
import server/verbs { Verbs }
import ./access
import ./state { database, Person, State, Title, Work }

const max_texts_per_member = 200
const max_scholars = 100
const page_size = 100

pub fn add_routes(edit router: http.Router<Text>) {
  router.write("POST /texts", create)
  router.read("GET /texts", list)
  router.read("GET /texts/:text", show)
  router.write("POST /texts/:text/scholars", add_scholar)
  router.write("DELETE /texts/:text/scholars/:scholar", remove_scholar)
}

data NewText is Json { title: Title }
pub data TextView is Json { id: Text, title: Text, editor: Text, scholars: List<Person> }
pub data TextList is Json { texts: List<TextView>, next: Text? }

fn view(id: Str, work: Work) -> TextView {
  TextView { id, title: work.title, editor: work.editor, scholars: work.scholars }
}

fn create(caller: SignedIn<Text>, request: Request, new: NewText) -> Response {
  database.write(request, caller, (state, tx) => {
    if state.works.count_by(it => it.editor, tx.user_id) >= max_texts_per_member {
      fail error.conflict("you can edit at most {max_texts_per_member} texts", code: "limit")
    }

    id = tx.new_id()
    work = Work { title: new.title, editor: tx.user_id }
    state.works.insert(id, work)
    Created(view(id, work)).respond()
  })
}

pub data Cursor is http.Query { from: Text = "" }

fn list(caller: SignedIn<Text>, request: Request, cursor: Cursor) -> TextList {
  database.read(request, state => list_reply(state, caller.id, cursor))
}

pub fn list_reply(state: State, member: Str, cursor: Cursor) -> TextList {
  rows = state.works.all_with_key(it => it.member, member)
  page = rows.page(cursor.from, page_size, (id, work) => view(id, work))
  TextList { texts: page.items, next: page.next }
}

fn show(caller: SignedIn<Text>, request: Request, text: Str) -> TextView {
  database.read(request, state => show_reply(state, caller.id, text))
}

pub fn show_reply(state: State, member: Str, text: Str) -> TextView {
  view(text, access.scholar(state, member, text).work)
}

data NewScholar is Json { name: Text }

fn add_scholar(caller: SignedIn<Text>, request: Request, text: Str, new: NewScholar) -> Response {
  found = database.members().by_name(new.name)
  database.write(request, caller, (state, tx) => {
    var work = access.editor(state, tx.user_id, text).scholar.work
    member = error.check_field("name", found, "isn't a member's name")
    if not work.has_on_team(member.id) {
      if work.scholars.size >= max_scholars {
        fail error.conflict("a text has at most {max_scholars} scholars", code: "limit")
      }

      work.scholars.push(Person { id: member.id, name: member.name })
      state.works.put(text, work)
    }

    http.json_of(200, view(text, work))
  })
}

// What the scholar has entered stays with the text. Like adding one, this is safe to repeat.
fn remove_scholar(caller: SignedIn<Text>, request: Request, text: Str, scholar: Str) -> Response {
  database.write(request, caller, (state, tx) => {
    var work = access.editor(state, tx.user_id, text).scholar.work
    if work.scholars.find_where(each => each.id == scholar) is some(at) {
      _ = work.scholars.remove(at)
      state.works.put(text, work)
      tx.withhold_stored_responses(scholar)
    }

    http.empty(204)
  })
}
