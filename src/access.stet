// Who may do what. Handlers look inside a text's rows only through these functions, and don't test
// the caller themselves.
import error
import server/private_rows { Private, Reader }
import ./collation { Collation, Manuscript }
import ./commentary { Comment }
import ./layout { Layout }
import ./revision { Sources }
import ./state { State, Work }

// A member who works on one text.
pub check Scholar { pub readonly text: Text, pub readonly work: Work, member: Text, reader: Reader }

// Anyone else gets 404, as if the text didn't exist.
pub fn scholar(state: State, member: Str, text: Str) -> Scholar {
  claim if succeeds {
    result.reader.owner == text and state.works.get(text) is some(work) and work.has_on_team(member)
  }

  work = error.found(state.works.get(text))
  if not work.has_on_team(member) { fail error.not_found() }
  Scholar { text, work, member, reader: private_rows.read_as(text) }
}

pub fn Scholar.read<T: Copy + Owned>(self, row: Private<T>) -> T {
  row.read(@reader) else panic("a text's rows belong to it")
}

pub fn Scholar.layout(self, state: State) -> Layout {
  @read(state.layouts.get(@text) else return Layout {})
}

pub fn Scholar.manuscript(self, state: State, siglum: Str) -> Manuscript? {
  @read(try state.manuscripts.get((@text, siglum)))
}

// They're in the order of their sigla.
pub fn Scholar.manuscripts(self, state: State) -> List<(Text, Manuscript)> {
  claim result.all_distinct(each => each.0)

  state.manuscripts.all().under(@text).to_list().map((((_, siglum), row)) => (siglum, @read(row)))
}

pub fn Scholar.sources(self, state: State) -> Sources {
  Sources { layout: @layout(state), manuscripts: @manuscripts(state) }
}

pub fn Scholar.collation(self, state: State) -> Collation {
  Collation(@layout(state), @manuscripts(state))
}

pub fn Scholar.comments(self, state: State) -> List<Comment> {
  state.comments.all().under(@text).values().map(row => @read(row))
}

pub fn Scholar.is_editor(self) -> Bool { @member == @work.editor }

// Refuses to let a scholar change what another one entered. The editor may change anything.
pub fn Scholar.permit_change(self, entered_by: Str) {
  claim succeeds == (@member == entered_by or @member == @work.editor)

  if @member != entered_by and @member != @work.editor {
    fail error.forbidden("only the editor or the scholar who entered this can change it")
  }
}

// The one member of a text's team who chooses its readings and releases it.
pub check Editor { pub readonly scholar: Scholar, reader: Reader }
  where scholar.member == scholar.work.editor

pub fn editor(state: State, member: Str, text: Str) -> Editor {
  claim if succeeds {
    result.reader.owner == member and result.scholar.text == text
  }

  claim if succeeds {
    state.works.get(text) is some(work) and work.editor == member
  }

  found = scholar(state, member, text)
  if found.work.editor != member { fail error.forbidden("only the text's editor can do that") }
  Editor { scholar: found, reader: private_rows.read_as(member) }
}

pub fn Editor.read<T: Copy + Owned>(self, row: Private<T>) -> T {
  row.read(@reader) else panic("a text's choices and base belong to its editor")
}
