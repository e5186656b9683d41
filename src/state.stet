// The stored data, and the rules that every change to it has to pass.
import server/private_rows { Private }
import server/saved_state { Tx }
import server/store

pub type ProjectTitle = Text where 1 <= it.char_count() <= 200
pub type Criteria = Text where 1 <= it.char_count() <= 10_000

// One researcher's search of the literature.
pub data Project { title: ProjectTitle, criteria: Criteria }

// Every key begins with a project's id, and that project owns the `Private` rows.
pub type State { pub projects: store.Table<Text, Private<Project>> = store.Table() }
pub State is store.Tables

pub const database = saved_state.Database<State>.new()

pub State is saved_state.Stored {
  keeps_members = true

  fn rules(before: State, after: State, edit tx: Tx) {
    State { projects } = after  // A new table won't compile until it's listed here.

    owns_itself = projects.all_changes(before.projects, (id, _, row) => row?.owner == id)
    tx.guard_rule("a project is kept, and is private to itself", owns_itself)
  }
}
