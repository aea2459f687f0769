// The routes that start a text and list the caller's texts.
import error
import json { Json }
import server/http { Created, Reply, Request, Response, SignedIn }
import server/verbs { Verbs }
import ./access
import ./state { database, Title, Work }

const max_texts_per_member = 200

pub fn add_routes(edit router: http.Router<Text>) {
  router.write("POST /texts", create)
  router.read("GET /texts", list)
  router.read("GET /texts/:text", show)
}

data NewText is Json { title: Title }
data TextView is Json { id: Text, title: Text }
data TextList is Json { texts: List<TextView> }

fn view(id: Str, work: Work) -> TextView { TextView { id, title: work.title } }

fn create(caller: SignedIn<Text>, request: Request, new: NewText) -> Response {
  database.write(request, caller, (state, tx) => {
    if state.works.count_by(it => it.member, tx.user_id) >= max_texts_per_member {
      fail error.conflict("you can edit at most {max_texts_per_member} texts", code: "limit")
    }

    id = tx.new_id()
    work = Work { title: new.title, editor: tx.user_id }
    state.works.insert(id, work)
    Created(view(id, work)).respond()
  })
}

fn list(caller: SignedIn<Text>, request: Request) -> TextList {
  database.read(request, state => {
    rows = state.works.all_with_key(it => it.member, caller.id)
    TextList { texts: rows.to_list().map(((id, work)) => view(id, work)) }
  })
}

fn show(caller: SignedIn<Text>, request: Request, text: Str) -> TextView {
  database.read(request, state => view(text, access.scholar(state, caller.id, text).work))
}
