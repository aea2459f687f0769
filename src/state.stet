// The stored data, and the rules that every change to it has to follow.
import server/saved_state { Tx }
import server/store

pub type Title = Text where 1 <= it.char_count() <= 200

// A text that's being edited, and the ids of the members who work on it.
pub data Work { title: Title, editor: Text }

pub data WorkIndexes { member: store.Index<Text> }

pub WorkIndexes is store.Indexes<Text, Work> {
  fn add_keys(edit self, _id: Text, work: Work) { @member.add(work.editor) }
}

pub type State { pub works: store.Table<Text, Work, store.InMemory, WorkIndexes> = store.Table() }

pub State is store.Tables

pub const database = saved_state.Database<State>.new()

pub State is saved_state.Stored {
  keeps_members = true

  fn rules(before: State, after: State, edit tx: Tx) {
    // A new table won't compile until it's listed here.
    State { works } = after

    own_works = works.all_old_rows(before.works, work => work.editor == tx.user_id)
      and works.all_new_values(before.works, work => work.editor, id => id == tx.user_id)
    tx.guard_rule("only its editor changes a text", own_works)
  }
}
