// The stored data, and the rules that every change to it has to pass.
import server/private_rows { Private }
import server/saved_state { Tx }
import server/store
import ./references { Reference }
import ./work { Verdict, Work, WorkId }

pub type ProjectTitle = Text where 1 <= it.char_count() <= 200
pub type Criteria = Text where 1 <= it.char_count() <= 10_000

// One researcher's search of the literature.
pub data Project { title: ProjectTitle, criteria: Criteria }

pub type Role = researcher | assistant

pub data SeatIndexes { member: store.Index<Text>, researcher: store.Index<Text> }

SeatIndexes is store.Indexes<(Text, Text), Role> {
  fn add_keys(edit self, key: (Text, Text), role: Role) {
    @member.add(key.1)
    if role is :researcher { @researcher.add(key.1) }
  }
}

pub data WorkIndexes { holder: store.Index<(Text, Text)> }

WorkIndexes is store.Indexes<(Text, WorkId), Work> {
  fn add_keys(edit self, key: (Text, WorkId), work: Work) {
    if work.hold is some(hold) { @holder.add((key.0, hold.reader)) }
  }
}

pub data MergeIndexes { kept: store.Index<(Text, WorkId)> }

MergeIndexes is store.Indexes<(Text, WorkId), WorkId> {
  fn add_keys(edit self, key: (Text, WorkId), kept: WorkId) { @kept.add((key.0, kept)) }
}

pub data ReferenceIndexes { title: store.Index<(Text, Text)>, surname: store.Index<(Text, Text)> }

ReferenceIndexes is store.Indexes<(Text, WorkId), Private<Reference>> {
  fn add_keys(edit self, key: (Text, WorkId), stored: Private<Reference>) {
    reference = stored.read_for_index(@title)
    if reference.title_key() is some(title) { @title.add((key.0, title)) }
    if reference.surname_key() is some(surname) { @surname.add((key.0, surname)) }
  }
}

// A way that a work has been written, whose keys lead later references to it.
pub data Spelling { work: WorkId, reference: Reference }

pub data SpellingIndexes {
  work: store.Index<(Text, WorkId)>,
  doi: store.Index<(Text, Text)>,
  name: store.Index<(Text, Text)>,
}

SpellingIndexes is store.Indexes<(Text, Int), Private<Spelling>> {
  fn add_keys(edit self, key: (Text, Int), stored: Private<Spelling>) {
    spelling = stored.read_for_index(@work)
    @work.add((key.0, spelling.work))
    if spelling.reference.doi_key() is some(doi) { @doi.add((key.0, doi)) }
    if spelling.reference.name_key() is some(name) { @name.add((key.0, name)) }
  }
}

// A project, the citing work and the cited one.
pub type Citation = (Text, WorkId, WorkId)

pub data CitationIndexes { cited: store.Index<(Text, WorkId)> }

CitationIndexes is store.Indexes<Citation, ()> {
  fn add_keys(edit self, key: Citation, _row: ()) { @cited.add((key.0, key.2)) }
}

pub type Note = Text where it.char_count() <= 4_000

// A ruling is the researcher's own decision, which she may make as often as she likes.
pub data Judgment {
  work: WorkId,
  reader: Text,
  verdict: Verdict,
  note: Note,
  at: Moment,
  is_ruling: Bool,
}

pub data JudgmentIndexes { work: store.Index<(Text, WorkId)> }

JudgmentIndexes is store.Indexes<(Text, Int), Private<Judgment>> {
  fn add_keys(edit self, key: (Text, Int), stored: Private<Judgment>) {
    @work.add((key.0, stored.read_for_index(@work).work))
  }
}

// Every key begins with a project's id, and that project owns the `Private` rows.
pub type State {
  pub projects: store.Table<Text, Private<Project>> = store.Table(),

  // Each project's team, by member.
  pub seats: store.Table<(Text, Text), Role, store.InMemory, SeatIndexes> = store.Table(),

  pub works: store.Table<(Text, WorkId), Work, store.InMemory, WorkIndexes> = store.Table(),
  pub citations: store.Table<Citation, (), store.InMemory, CitationIndexes> = store.Table(),

  // The work that each merged id now means. Spellings and judgments keep the id that they had.
  pub merges: store.Table<(Text, WorkId), WorkId, store.InMemory, MergeIndexes> = store.Table(),

  // The fullest description that's known of each work.
  pub references: store.Table<(
    Text,
    WorkId,
  ), Private<Reference>, store.InMemory, ReferenceIndexes> = store.Table(),

  // These are numbered in the order that they were entered.
  pub spellings: store.Table<(Text, Int), Private<Spelling>, store.InMemory, SpellingIndexes> =
    store.Table(),
  pub judgments: store.Table<(Text, Int), Private<Judgment>, store.InMemory, JudgmentIndexes> =
    store.Table(),
}

pub State is store.Tables

pub const database = saved_state.Database<State>.new()

pub State is saved_state.Stored {
  keeps_members = true

  fn rules(before: State, after: State, edit tx: Tx) {
    // A new table won't compile until it's listed here.
    State {
      projects: _,
      seats: _,
      works: _,
      citations: _,
      merges: _,
      references: _,
      spellings: _,
      judgments: _,
    } = after

    guard_teams(before, after, edit tx)
    guard_catalog(before, after, edit tx)
    guard_reading(before, after, edit tx)
    guard_quotas(before, after, edit tx)
  }
}

fn State.is_researcher(self, project: Str, member: Str) -> Bool {
  @seats.get((project, member)) is some(:researcher)
}

// The work that an id means, even if it has been merged.
fn State.work_now(self, key: (Text, WorkId)) -> Work? {
  @works.get((key.0, @merges.get(key) else key.1))
}

fn guard_teams(before: State, after: State, edit tx: Tx) {
  by_researcher = after.projects.all_changes(before.projects, (project, _, row) => {
    row?.owner == project and after.is_researcher(project, tx.user_id)
  })

  tx.guard_rule("only the researcher changes a project", by_researcher)

  seated = after.seats.all_changes(before.seats, ((project, member), old_role, new_role) => {
    match (old_role, new_role) {
      (none, some(:researcher)) => member == tx.user_id and not before.projects.has(project)
      (none, some(:assistant)) => before.is_researcher(project, tx.user_id)
      (some(:assistant), none) => member == tx.user_id or before.is_researcher(project, tx.user_id)
      else => false
    }
  })

  tx.guard_rule("only the researcher chooses her team", seated)
}

fn guard_catalog(before: State, after: State, edit tx: Tx) {
  by_team = after.works.all_changes(
    before.works,
    (key, _, _) => before.seats.has((key.0, tx.user_id)),
  )
    and after.citations.all_changes(
      before.citations,
      (key, _, _) => before.seats.has((key.0, tx.user_id)),
    )
    and after.merges.all_changes(
      before.merges,
      (key, _, _) => before.seats.has((key.0, tx.user_id)),
    )
    and after.references.all_changes(
      before.references,
      (key, _, _) => before.seats.has((key.0, tx.user_id)),
    )
    and after.spellings.all_changes(
      before.spellings,
      (key, _, _) => before.seats.has((key.0, tx.user_id)),
    )
  tx.guard_rule("only its team changes a project's works", by_team)

  joins_works = after.citations.all_changes(before.citations, ((project, from, to), _, row) => {
    row is none
      or (from != to and after.works.has((project, from)) and after.works.has((project, to)))
  })

  tx.guard_rule("a citation joins two works", joins_works)

  is_gone = after.merges.all_changes(before.merges, (key, _, kept) => {
    kept is some(id)
      and after.works.has((key.0, id))
      and not after.works.has(key)
      and after.citations.count_under(key) == 0
      and after.citations.count_by(it => it.cited, key) == 0
      and after.merges.count_by(it => it.kept, key) == 0
  })

  tx.guard_rule("a merged id leads to a work, and is no longer one", is_gone)
}

fn guard_reading(before: State, after: State, edit tx: Tx) {
  not_taken = after.works.all_changes(before.works, (_, old_work, new_work) => {
    if old_work is some(was)
        and was.holder(tx.now) is some(holder)
        and new_work is some(work)
        and work.hold is some(hold) {
      hold.reader == holder or work.readers.has(holder)
    } else {
      true
    }
  })

  tx.guard_rule("nobody takes over another reader's claim", not_taken)

  kept = after.judgments.all_old_rows(before.judgments, _ => false)
  tx.guard_rule("a judgment is never changed or removed", kept)

  once = after.judgments.all_changes(before.judgments, ((project, _), _, stored) => {
    judgment = stored?.read(private_rows.read_as(project)) else return false
    if judgment.is_ruling { return before.is_researcher(project, tx.user_id) }
    was = before.works.get((project, judgment.work)) else return false
    judgment.reader == tx.user_id
      and not was.readers.has(tx.user_id)
      and after.work_now((project, judgment.work)) is some(work)
      and work.readers.has(tx.user_id)
  })

  tx.guard_rule("nobody judges a work twice", once)

  remembered = after.works.all_changes(before.works, (key, old_work, _) => {
    was = old_work else return true
    after.work_now(key) is some(work) and was.readers.all(reader => work.readers.has(reader))
  })

  tx.guard_rule("a work remembers its readers", remembered)

  stands = after.works.all_changes(before.works, (key, old_work, _) => {
    was = old_work else return true
    work = after.work_now(key) else return false
    before.is_researcher(key.0, tx.user_id) or was.decision is none or was.decision == work.decision
  })

  tx.guard_rule("only the researcher changes a decision", stands)
}

// An honest request can break these, so each has a message, which the caller gets with a 409.
fn guard_quotas(before: State, after: State, edit tx: Tx) {
  few_projects = after.seats.count_by(it => it.researcher, tx.user_id) <= 100
  tx.guard_rule("projects", few_projects, message: "A researcher can have 100 projects.")

  few_seats = after.seats.all_changes(before.seats, ((project, _), _, _) => {
    after.seats.count_under(project) <= 100
  })

  tx.guard_rule("seats", few_seats, message: "A team can have 100 members.")

  few_works =
    after.works.all_changes(before.works, (key, _, _) => after.works.count_under(key.0) <= 50_000)
  tx.guard_rule("works", few_works, message: "A project can have 50,000 works.")

  few_citations = after.citations.all_changes(
    before.citations,
    (key, _, _) => after.citations.count_under(key.0) <= 200_000,
  )
  tx.guard_rule("citations", few_citations, message: "A project can have 200,000 citations.")

  few_spellings = after.spellings.all_changes(
    before.spellings,
    (key, _, _) => after.spellings.count_under(key.0) <= 200_000,
  )
  tx.guard_rule("spellings", few_spellings, message: "A project can have 200,000 spellings.")

  few_judgments = after.judgments.all_changes(before.judgments, (key, _, _) => {
    after.judgments.count_under(key.0) <= 200_000
  })

  tx.guard_rule("judgments", few_judgments, message: "A project can have 200,000 judgments.")
}
