// Who may do what. Handlers look inside a text's rows only through these functions, and don't test
// the caller themselves.
import error
import ./state { State, Work }

// A member who works on one text.
pub check Scholar { pub text: Text, pub work: Work }

// Anyone else gets 404, as if the text didn't exist.
pub fn scholar(state: State, member: Str, text: Str) -> Scholar {
  work = error.found(state.works.get(text))
  if work.editor != member { fail error.not_found() }
  Scholar { text, work }
}
