// Who may do what. Handlers look inside a text's rows only through these functions, and don't test
// the caller themselves.
import error
import ./state { State, Work }

// A member who works on one text.
pub check Scholar { pub text: Text, pub work: Work, member: Text }

// Anyone else gets 404, as if the text didn't exist.
pub fn scholar(state: State, member: Str, text: Str) -> Scholar {
  work = error.found(state.works.get(text))
  if not work.has_on_team(member) { fail error.not_found() }
  Scholar { text, work, member }
}

// The one member of a text's team who chooses its readings and releases it.
pub check Editor { pub scholar: Scholar }

pub fn editor(state: State, member: Str, text: Str) -> Editor {
  claim if succeeds {
    state.works.get(text) is some(work) and work.editor == member
  }

  found = scholar(state, member, text)
  if found.work.editor != member { fail error.forbidden("only the text's editor can do that") }
  Editor { scholar: found }
}
