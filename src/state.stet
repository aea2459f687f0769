// The stored data, and the rules that every change to it has to follow.
import server/private_rows { Private }
import server/saved_state { Tx }
import server/store
import ./access { Editor }
import ./choices { Choice }
import ./collation { Manuscript }
import ./commentary { Comment }
import ./edition { Edition }
import ./layout { Layout }
import ./likeness { Base }
import ./page { Style }

pub type Title = Text where 1 <= it.char_count() <= 200

pub data Person { id: Text, name: Text }

// A text that's being edited, and its team. `editor` is a member's id.
pub data Work { title: Title, editor: Text, scholars: List<Person> = [] }

pub fn Work.has_on_team(self, member: Str) -> Bool {
  member == @editor or @scholars.any(scholar => scholar.id == member)
}

pub data WorkIndexes { editor: store.Index<Text>, member: store.Index<Text> }

pub WorkIndexes is store.Indexes<Text, Work> {
  fn add_keys(edit self, _id: Text, work: Work) {
    @editor.add(work.editor)
    @member.add(work.editor)
    for scholar in work.scholars { @member.add(scholar.id) }
  }
}

// What a list of editions shows, kept apart from the edition so that it's quick to read.
pub data Release {
  title: Title,
  at: Moment,
  page_style: Style = :original,  // The default is for releases from before there was a choice.
}

// A text's own rows are keyed by its id, which is also their owner.
pub type State {
  pub works: store.Table<Text, Work, store.InMemory, WorkIndexes> = store.Table(),
  pub layouts: store.Table<Text, Private<Layout>> = store.Table(),
  pub manuscripts: store.Table<(Text, Text), Private<Manuscript>> = store.Table(),  // by siglum
  pub comments: store.Table<(Text, Text), Private<Comment>> = store.Table(),        // by id

  // These are by their first place, and belong to the editor. Even a count of them would tell
  // something, so other modules reach them only through the methods that take an Editor.
  choices: store.Table<(Text, Int), Private<Choice>> = store.Table(),
  bases: store.Table<Text, Private<Base>> = store.Table(),  // as private as the choices

  // These are by the edition's number, and are public.
  pub releases: store.Table<(Text, Int), Release> = store.Table(),
  pub editions: store.Table<(Text, Int), Edition> = store.Table(),
}

pub State is store.Tables

pub fn State.choices_of(self, editor: Editor) -> List<Choice> {
  @choices.all().under(editor.scholar.text).values().map(row => editor.read(row))
}

pub fn State.add_choice(edit self, editor: Editor, choice: Choice) {
  @choices.insert((editor.scholar.text, choice.first), Private(editor.scholar.work.editor, choice))
}

// Returns false if no choice starts at that place.
pub fn State.remove_choice(edit self, editor: Editor, first: Int) -> Bool {
  if not @choices.has((editor.scholar.text, first)) { return false }
  @choices.remove((editor.scholar.text, first))
  true
}

// A manuscript that has been removed is passed over, and with none left there's no base.
pub fn State.base_of(self, editor: Editor) -> Base? {
  saved = editor.read(try @bases.get(editor.scholar.text))
  left = saved.manuscripts.filter(siglum => @manuscripts.has((editor.scholar.text, siglum)))
  if left.is_empty() { none } else { Base { ..saved, manuscripts: left } }
}

pub fn State.set_base(edit self, editor: Editor, base: Base) {
  @bases.put(editor.scholar.text, Private(editor.scholar.work.editor, base))
}

pub fn State.clear_base(edit self, editor: Editor) {
  if @bases.has(editor.scholar.text) { @bases.remove(editor.scholar.text) }
}

fn State.has_on_team(self, text: Str, member: Str) -> Bool {
  @works.get(text) is some(work) and work.has_on_team(member)
}

fn State.has_editor(self, text: Str, member: Str) -> Bool {
  @works.get(text) is some(work) and work.editor == member
}

pub const database = saved_state.Database<State>.new()

pub State is saved_state.Stored {
  keeps_members = true

  fn rules(before: State, after: State, edit tx: Tx) {
    // A new table won't compile until it's listed here.
    State { works, layouts, manuscripts, comments, choices, bases, releases, editions } = after

    own_works = works.all_old_rows(before.works, work => work.editor == tx.user_id)
      and works.all_new_values(before.works, work => work.editor, id => id == tx.user_id)
    kept_own_works = tx.keeps_rule("only its editor changes a text", own_works)
    proved require kept_own_works

    by_team = layouts.all_changes(
      before.layouts,
      (text, _, _) => after.has_on_team(text, tx.user_id),
    )
      and manuscripts.all_changes(
        before.manuscripts,
        ((text, _), _, _) => after.has_on_team(text, tx.user_id),
      )
      and comments.all_changes(
        before.comments,
        ((text, _), _, _) => after.has_on_team(text, tx.user_id),
      )
    kept_by_team = tx.keeps_rule("only a text's team changes its manuscripts and comments", by_team)
    proved require kept_by_team

    by_editor = choices.all_changes(
      before.choices,
      ((text, _), _, _) => after.has_editor(text, tx.user_id),
    ) and choices.all_new_values(before.choices, row => row.owner, id => id == tx.user_id)
    kept_by_editor = tx.keeps_rule("a text's choices are its editor's alone", by_editor)
    proved require kept_by_editor

    base_by_editor = bases.all_changes(
      before.bases,
      (text, _, _) => after.has_editor(text, tx.user_id),
    ) and bases.all_new_values(before.bases, row => row.owner, id => id == tx.user_id)
    kept_base_by_editor = tx.keeps_rule("a text's base is its editor's alone", base_by_editor)
    proved require kept_base_by_editor

    // Otherwise a choice could show in a row that others read, as a revision or a time of change.
    leaves_no_trace = (choices.all_changes(before.choices, (_, _, _) => false)
        and bases.all_changes(before.bases, (_, _, _) => false))
      or (works.all_changes(before.works, (_, _, _) => false)
        and layouts.all_changes(before.layouts, (_, _, _) => false)
        and manuscripts.all_changes(before.manuscripts, (_, _, _) => false)
        and comments.all_changes(before.comments, (_, _, _) => false)
        and releases.all_changes(before.releases, (_, _, _) => false)
        and editions.all_changes(before.editions, (_, _, _) => false))
    kept_no_trace =
      tx.keeps_rule("a change to the choices or the base changes nothing else", leaves_no_trace)
    proved require kept_no_trace

    is_final = releases.all_old_rows(before.releases, _ => false)
      and editions.all_old_rows(before.editions, _ => false)
    kept_final = tx.keeps_rule("a released edition never changes", is_final)
    proved require kept_final

    released_by_editor = editions.all_changes(
      before.editions,
      ((text, _), _, _) => after.has_editor(text, tx.user_id),
    )
      and releases.all_changes(
        before.releases,
        ((text, _), _, _) => after.has_editor(text, tx.user_id),
      )
    kept_released_by_editor = tx.keeps_rule("only its editor releases a text", released_by_editor)
    proved require kept_released_by_editor
  }
}
