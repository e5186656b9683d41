// The stored data, and the rules that every change to it has to pass.
import server/private_rows { Private }
import server/saved_state { Tx }
import server/store

pub type ProjectTitle = Text where 1 <= it.char_count() <= 200
pub type Criteria = Text where 1 <= it.char_count() <= 10_000

// One researcher's search of the literature.
pub data Project { title: ProjectTitle, criteria: Criteria }

pub type Role = researcher | assistant

pub data SeatIndexes { member: store.Index<Text>, researcher: store.Index<Text> }

SeatIndexes is store.Indexes<(Text, Text), Role> {
  fn add_keys(edit self, key: (Text, Text), role: Role) {
    @member.add(key.1)
    if role is :researcher { @researcher.add(key.1) }
  }
}

// Every key begins with a project's id, and that project owns the `Private` rows.
pub type State {
  pub projects: store.Table<Text, Private<Project>> = store.Table(),

  // Each project's team, by member.
  pub seats: store.Table<(Text, Text), Role, store.InMemory, SeatIndexes> = store.Table(),
}

pub State is store.Tables

pub const database = saved_state.Database<State>.new()

pub State is saved_state.Stored {
  keeps_members = true

  fn rules(before: State, after: State, edit tx: Tx) {
    State { projects: _, seats: _ } = after  // A new table won't compile until it's listed here.

    guard_teams(before, after, edit tx)
    guard_quotas(before, after, edit tx)
  }
}

fn State.is_researcher(self, project: Str, member: Str) -> Bool {
  @seats.get((project, member)) is some(:researcher)
}

fn guard_teams(before: State, after: State, edit tx: Tx) {
  by_researcher = after.projects.all_changes(before.projects, (project, _, row) => {
    row?.owner == project and after.is_researcher(project, tx.user_id)
  })

  tx.guard_rule("only the researcher changes a project", by_researcher)

  seated = after.seats.all_changes(before.seats, ((project, member), old_role, new_role) => {
    match (old_role, new_role) {
      (none, some(:researcher)) => member == tx.user_id and not before.projects.has(project)
      (none, some(:assistant)) => before.is_researcher(project, tx.user_id)
      (some(:assistant), none) => member == tx.user_id or before.is_researcher(project, tx.user_id)
      else => false
    }
  })

  tx.guard_rule("only the researcher chooses her team", seated)
}

// An honest request can break these, so each has a message, which the caller gets with a 409.
fn guard_quotas(before: State, after: State, edit tx: Tx) {
  few_projects = after.seats.count_by(it => it.researcher, tx.user_id) <= 100
  tx.guard_rule("projects", few_projects, message: "A researcher can have 100 projects.")

  few_seats = after.seats.all_changes(before.seats, ((project, _), _, _) => {
    after.seats.count_under(project) <= 100
  })

  tx.guard_rule("seats", few_seats, message: "A team can have 100 members.")
}
