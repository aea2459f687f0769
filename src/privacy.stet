// Proves that no GET tells anyone but a text's editor what has been chosen. Nothing calls this
// code.
import error
import server/http { Response }
import ./access { Editor }
import ./choice_routes
import ./choices { Choice }
import ./comment_routes
import ./edition_routes
import ./likeness { Base }
import ./manuscript_routes
import ./state { State }
import ./text_routes

// Every GET route that reads the stored data, with its inputs. Add a case for each new one.
pub type Get =
  | texts(text_routes.Cursor)
  | text
  | manuscripts
  | manuscript(siglum: Text)
  | collation(manuscript_routes.Wanted, http.Later<manuscript_routes.Ignoring>)
  | search(comment_routes.Search)
  | comments(comment_routes.Cursor)
  | draft(choice_routes.Wanted)
  | preview
  | editions(edition_routes.Wanted)
  | edition(number: Int)
  | page(number: Int)
  | rebuilt(number: Int, siglum: Text)

// Whether this asks for lone readings, and doesn't say what to ignore.
fn Get.leaves_out_ignore(self) -> Bool {
  :collation(wanted, ignoring) = self else return false
  given = ignoring.read() catch _ { return false }
  wanted.alone is not none and given.ignore is none
}

type Reply =
  | texts(text_routes.TextList)
  | text(text_routes.TextView)
  | manuscripts(manuscript_routes.ManuscriptList)
  | manuscript(manuscript_routes.ManuscriptView)
  | collation(manuscript_routes.CollationView)
  | search(comment_routes.Found)
  | comments(comment_routes.CommentList)
  | draft(choice_routes.Draft)
  | editions(edition_routes.ReleaseList)
  | response(Response)
  | refusal(error.Error)

fn reply_to(state: State, viewer: Str, text: Str, get: Get) -> Reply {
  match get {
    :texts(cursor) => :texts(text_routes.list_reply(state, viewer, cursor))
    :text => :text(text_routes.show_reply(state, viewer, text))
    :manuscripts => :manuscripts(manuscript_routes.list_reply(state, viewer, text))
    :manuscript(siglum) => :manuscript(manuscript_routes.show_reply(state, viewer, text, siglum))
    :collation(wanted, ignoring) =>
      :collation(manuscript_routes.collation_reply(state, viewer, text, wanted, ignoring))
    :search(wanted) => :search(comment_routes.search_reply(state, viewer, text, wanted))
    :comments(cursor) => :comments(comment_routes.list_reply(state, viewer, text, cursor))
    :draft(wanted) => :draft(choice_routes.draft_reply(state, viewer, text, wanted))
    :preview => :response(edition_routes.preview_reply(state, viewer, text))
    :editions(wanted) => :editions(edition_routes.list_reply(state, wanted))
    :edition(number) => :response(edition_routes.show_reply(state, text, number))
    :page(number) => :response(edition_routes.page_reply(state, text, number))
    :rebuilt(number, siglum) => :response(edition_routes.rebuild_reply(state, text, number, siglum))
  }
}

fn outcome(state: State, viewer: Str, text: Str, get: Get) -> Reply {
  reply_to(state, viewer, text, get) catch refusal { :refusal(refusal) }
}

pub type Change = add(Choice) | remove(first: Int) | set_base(Base) | clear_base

// No choice or base that any editor makes or withdraws changes the reply or the refusal that a GET
// gets, unless it's for the draft or the preview of a text that the viewer edits. That text's base
// may also change the viewer's list of lone readings, if they don't say what to ignore.
pub fn choice_changes_no_reply(
  edit state: State,
  viewer: Str,
  text: Str,
  get: Get,
  editor: Editor,
  change: Change,
) -> ProofOnly<Bool> fails nothing {
  claim result

  is_editor = state.works.get(text) is some(work) and work.editor == viewer
  if is_editor and get is :draft(_) | :preview { return proof_only(true) }

  is_own_base = is_editor and editor.scholar.text == text and change is :set_base(_) | :clear_base
  if is_own_base and get.leaves_out_ignore() { return proof_only(true) }

  before = outcome(state, viewer, text, get)
  match change {
    :add(choice) => state.add_choice(editor, choice)
    :remove(first) => _ = state.remove_choice(editor, first)
    :set_base(base) => state.set_base(editor, base)
    :clear_base => state.clear_base(editor)
  }

  after = outcome(state, viewer, text, get)
  proof_only(identical(before, after))
}
