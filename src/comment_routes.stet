// The routes by which scholars enter commentaries, which come out with the next edition.
import error
import json { Json }
import server/http { Created, Reply, Request, Response, SignedIn }
import server/private_rows { Private }
import server/verbs { Verbs }
import ./access { Scholar }
import ./commentary { Comment }
import ./preparation { prepare }
import ./quotation { Occurrence, Quote }
import ./state { database, State }

const max_comments = 5_000
const max_commentary_bytes = 8_000_000
const max_comment_places = 200
const page_size = 200

pub fn add_routes(edit router: http.Router<Text>) {
  router.read("GET /texts/:text/search", search)
  router.write("POST /texts/:text/comments", create)
  router.read("GET /texts/:text/comments", list)
  router.write("DELETE /texts/:text/comments/:id", remove)
}

pub data Search is http.Query { quote: Quote, skip: Size = 0 }
pub data Found is Json { count: Int, occurrences: List<Occurrence> }

fn search(caller: SignedIn<Text>, request: Request, text: Str, wanted: Search) -> Found {
  database.read(request, state => search_reply(state, caller.id, text, wanted))
}

pub fn search_reply(state: State, member: Str, text: Str, wanted: Search) -> Found {
  found = quotation.find(access.scholar(state, member, text).collation(state), wanted.quote)
  rest = found[min(wanted.skip, found.size)..]
  Found { count: found.size, occurrences: rest.first_items(page_size) }
}

type Name = Text where 1 <= it.char_count() <= 100
type Remark = Text where 1 <= it.size <= 32_000

data Places { first: Size, last: Size }
data NewComment is Json { commentator: Name, quote: Quote, text: Remark, at: Places? = none }

data CommentView is Json {
  id: Text,
  commentator: Text,
  quote: Text,
  text: Text,
  at: Places,
  entered_by: Text,
}

fn view(id: Str, comment: Comment) -> CommentView {
  Comment { commentator, quote, text, first, last, entered_by } = comment
  CommentView { id, commentator, quote, text, at: Places { first, last }, entered_by }
}

// Where a new comment goes. The service never guesses between two occurrences of its quote.
fn locate(state: State, scholar: Scholar, new: NewComment) -> Places {
  places = new.at else match quotation.find(scholar.collation(state), new.quote) {
    [only] => Places { first: only.first, last: only.last }
    [] => fail error.conflict("no manuscript has the quote, so give `at`", code: "quote_not_found")
    else =>
      fail error.conflict("the quote is in several places, so give `at`", code: "quote_ambiguous")
  }

  span = error.check_field(
    "at",
    scholar.layout(state).span(places.first, places.last),
    "needs two of the text's places, in order",
  )
  error.check(
    span.size() <= max_comment_places,
    "a comment covers at most {max_comment_places} places",
  )
  places
}

fn create(caller: SignedIn<Text>, request: Request, text: Str, new: NewComment) -> Response {
  // Other writers wait for a change, so search first, and only again if the words may have moved.
  prepared = prepare(request, state => {
    scholar = access.scholar(state, caller.id, text)
    (locate(state, scholar, new), scholar.layout(state).revision)
  })

  database.write(request, caller, (state, tx) => {
    scholar = access.scholar(state, tx.user_id, text)
    (located, revision) = prepared.get()
    is_current = revision == scholar.layout(state).revision
    places = if is_current { located } else { locate(state, scholar, new) }
    others = scholar.comments(state)
    if others.size >= max_comments
        or others.sum(each => each.text.size) + new.text.size > max_commentary_bytes {
      fail error.conflict(
        "a text has at most {max_comments} comments, of {max_commentary_bytes} bytes in all",
        code: "limit",
      )
    }

    id = tx.new_id()
    comment = Comment {
      commentator: new.commentator,
      quote: new.quote,
      text: new.text,
      first: places.first,
      last: places.last,
      entered_by: tx.user_id,
    }

    state.comments.insert((text, id), Private(text, comment))
    Created(view(id, comment)).respond()
  })
}

pub data Cursor is http.Query { from: Text = "" }
pub data CommentList is Json { comments: List<CommentView>, next: Text? }

fn list(caller: SignedIn<Text>, request: Request, text: Str, cursor: Cursor) -> CommentList {
  database.read(request, state => list_reply(state, caller.id, text, cursor))
}

pub fn list_reply(state: State, member: Str, text: Str, cursor: Cursor) -> CommentList {
  scholar = access.scholar(state, member, text)
  rows = state.comments.all().under(text)
  page = rows.page(cursor.from, page_size, ((_, id), row) => view(id, scholar.read(row)))
  CommentList { comments: page.items, next: page.next }
}

fn remove(caller: SignedIn<Text>, request: Request, text: Str, id: Str) -> Response {
  database.write(request, caller, (state, tx) => {
    scholar = access.scholar(state, tx.user_id, text)
    scholar.permit_change(scholar.read(error.found(state.comments.get((text, id)))).entered_by)
    state.comments.remove((text, id))
    http.empty(204)
  })
}
