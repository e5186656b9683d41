// The stored data.
part rules, soundness

import server/private_rows { Private }
import server/saved_state { Tx }
import server/store
import ./quotas { Quota }
import ./references { Reference }
import ./work { Verdict, Work, WorkId }

pub type ProjectTitle = Text where 1 <= it.char_count() <= 200
pub type Criteria = Text where 1 <= it.char_count() <= 10_000

// One researcher's search of the literature.
pub data Project { title: ProjectTitle, criteria: Criteria }

pub type Role = researcher | assistant

pub data SeatIndexes { member: store.Index<Text>, researcher: store.Index<Text> }

SeatIndexes is store.Indexes<(Text, Text), Role> {
  fn add_keys(edit self, key: (Text, Text), role: Role) {
    @member.add(key.1)
    if role is :researcher { @researcher.add(key.1) }
  }
}

pub data WorkIndexes { holder: store.Index<(Text, Text)> }

WorkIndexes is store.Indexes<(Text, WorkId), Work> {
  fn add_keys(edit self, key: (Text, WorkId), work: Work) {
    if work.hold is some(hold) { @holder.add((key.0, hold.reader)) }
  }
}

pub data MergeIndexes { kept: store.Index<(Text, WorkId)> }

MergeIndexes is store.Indexes<(Text, WorkId), WorkId> {
  fn add_keys(edit self, key: (Text, WorkId), kept: WorkId) { @kept.add((key.0, kept)) }
}

pub data ReferenceIndexes {
  title: store.Index<(Text, Text)>,
  surname: store.Index<(Text, Text)>,
  name: store.Index<(Text, Text)>,
  name_without_doi: store.Index<(Text, Text)>,
}

ReferenceIndexes is store.Indexes<(Text, WorkId), Private<Reference>> {
  fn add_keys(edit self, key: (Text, WorkId), stored: Private<Reference>) {
    reference = stored.read_for_index(@title)
    if reference.title_key() is some(title) { @title.add((key.0, title)) }
    if reference.surname_key() is some(surname) { @surname.add((key.0, surname)) }

    // Parts that were gathered from several references may be too long for one key.
    if reference.name_key() is some(name) and name.size <= 8_000 {
      @name.add((key.0, name))
      if reference.doi is none { @name_without_doi.add((key.0, name)) }
    }
  }
}

// A way that a work has been written, whose keys lead later references to it.
pub data Spelling {
  work: WorkId,
  reference: Reference,

  // Nobody need have written this one. It records a name that the work has by being shown with it.
  is_kept_name: Bool = false,
}

pub data SpellingIndexes {
  work: store.Index<(Text, WorkId)>,
  doi: store.Index<(Text, Text)>,
  name: store.Index<(Text, Text)>,
  kept_name: store.Index<(Text, Text)>,
}

SpellingIndexes is store.Indexes<(Text, Int), Private<Spelling>> {
  fn add_keys(edit self, key: (Text, Int), stored: Private<Spelling>) {
    spelling = stored.read_for_index(@work)
    if spelling.is_kept_name {
      if spelling.reference.name_key() is some(name) { @kept_name.add((key.0, name)) }
      return
    }

    @work.add((key.0, spelling.work))
    if spelling.reference.doi_key() is some(doi) { @doi.add((key.0, doi)) }
    if spelling.reference.name_key() is some(name) { @name.add((key.0, name)) }
  }
}

// A project, the citing work and the cited one.
pub type Citation = (Text, WorkId, WorkId)

pub data CitationIndexes { cited: store.Index<(Text, WorkId)> }

CitationIndexes is store.Indexes<Citation, ()> {
  fn add_keys(edit self, key: Citation, _row: ()) { @cited.add((key.0, key.2)) }
}

// A project, and the lower and higher ids of two of its works.
pub type PairKey = (Text, WorkId, WorkId)

pub fn pair_key(project: Str, a: WorkId, b: WorkId) -> PairKey { (project, min(a, b), max(a, b)) }

pub data PairIndexes { higher: store.Index<(Text, WorkId)> }

PairIndexes is store.Indexes<PairKey, ()> {
  fn add_keys(edit self, key: PairKey, _row: ()) { @higher.add((key.0, key.2)) }
}

pub type Note = Text where it.char_count() <= 4_000

// A ruling is the researcher's own decision, which she may make as often as she likes.
pub data Judgment {
  work: WorkId,
  reader: Text,
  verdict: Verdict,
  note: Note,
  at: Moment,
  is_ruling: Bool,
}

pub data JudgmentIndexes { work: store.Index<(Text, WorkId)> }

JudgmentIndexes is store.Indexes<(Text, Int), Private<Judgment>> {
  fn add_keys(edit self, key: (Text, Int), stored: Private<Judgment>) {
    @work.add((key.0, stored.read_for_index(@work).work))
  }
}

// Every key begins with a project's id, and that project owns the `Private` rows.
pub type State {
  pub projects: store.Table<Text, Private<Project>> = store.Table(),

  // Each project's team, by member.
  pub seats: store.Table<(Text, Text), Role, store.InMemory, SeatIndexes> = store.Table(),

  pub works: store.Table<(Text, WorkId), Work, store.InMemory, WorkIndexes> = store.Table(),
  pub citations: store.Table<Citation, (), store.InMemory, CitationIndexes> = store.Table(),

  // The work that each merged id now means. Spellings and judgments keep the id that they had.
  pub merges: store.Table<(Text, WorkId), WorkId, store.InMemory, MergeIndexes> = store.Table(),

  // The works that the researcher has said are different, by the ids that they have now.
  pub apart: store.Table<PairKey, (), store.InMemory, PairIndexes> = store.Table(),

  // What each work is shown with: its first reference, with any gaps filled from later ones.
  pub references: store.Table<(
    Text,
    WorkId,
  ), Private<Reference>, store.InMemory, ReferenceIndexes> = store.Table(),

  // These are numbered in the order that they were entered.
  pub spellings: store.Table<(Text, Int), Private<Spelling>, store.InMemory, SpellingIndexes> =
    store.Table(),
  pub judgments: store.Table<(Text, Int), Private<Judgment>, store.InMemory, JudgmentIndexes> =
    store.Table(),
}

pub State is store.Tables

pub const database = saved_state.Database<State>.new()

pub State is saved_state.Stored {
  keeps_members = true

  fn rules(before: State, after: State, edit tx: Tx) {
    // A new table won't compile until it's listed here.
    State {
      projects: _,
      seats: _,
      works: _,
      citations: _,
      merges: _,
      apart: _,
      references: _,
      spellings: _,
      judgments: _,
    } = after

    by_team = all_worked_on(before, after, project => before.seats.has((project, tx.user_id)))
    kept_by_team = tx.keeps_rule("only its team changes a project's works", by_team)
    proved require kept_by_team

    guard_teams(before, after, edit tx)
    guard_catalog(before, after, edit tx)
    guard_reading(before, after, edit tx)
    guard_apart(before, after, edit tx)
    guard_quotas(before, after, edit tx)
  }
}
