// A project's works and citations, and which work each reference means.
import error
import json { Json }
import server/private_rows { Private }
import ./access { Viewer }
import ./apart
import ./conflicts
import ./lookalikes
import ./merging
import ./names
import ./references { Reference, SentReference }
import ./state { Judgment, Spelling, State }
import ./work { Work, WorkId }

pub fn work_of(state: State, viewer: Viewer, id: WorkId) -> Work {
  state.works.get(viewer.key(id)) else panic("a work is missing")
}

pub fn edit_work(edit state: State, viewer: Viewer, id: WorkId, change: fn(edit Work)) {
  var work = work_of(state, viewer, id)
  change(edit work)
  state.works.put(viewer.key(id), work)
}

pub fn reference_of(state: State, viewer: Viewer, id: WorkId) -> Reference {
  viewer.open(state.references.get(viewer.key(id)) else panic("a work has no reference"))
}

// Returns the id that a work has now, after any merges.
pub fn current(state: State, viewer: Viewer, id: WorkId) -> WorkId {
  state.merges.get(viewer.key(id)) else id
}

// The same, for an id that a caller sent.
pub fn find(state: State, viewer: Viewer, id: Int) -> WorkId {
  found = current(state, viewer, id)
  if not state.works.has(viewer.key(found)) { fail error.not_found() }
  found
}

// A work's id, and those of the works that were merged into it.
pub fn all_ids(state: State, viewer: Viewer, id: WorkId) -> List<WorkId> {
  claim every other: WorkId {
    result.has(other) == (other == id or state.merges.row((viewer.project(), other)) == id)
  }

  var ids = state.merges.all_with_key(it => it.kept, viewer.key(id)).keys().map(key => key.1)
  ids.insert(0, id)
  ids
}

pub fn cites(state: State, viewer: Viewer, id: WorkId) -> List<WorkId> {
  claim every to: WorkId {
    result.has(to) == (state.citations.row((viewer.project(), id, to)) is not none)
  }

  state.citations.all().under(viewer.key(id)).keys().map(key => key.2)
}

pub fn cited_by(state: State, viewer: Viewer, id: WorkId) -> List<WorkId> {
  claim every from: WorkId {
    result.has(from) == (state.citations.row((viewer.project(), from, id)) is not none)
  }

  state.citations.all_with_key(it => it.cited, viewer.key(id)).keys().map(key => key.1)
}

pub fn spellings(state: State, viewer: Viewer, id: WorkId) -> List<Reference> {
  all_ids(state, viewer, id).flat_map(each_id => {
    rows = state.spellings.all_with_key(it => it.work, viewer.key(each_id))
    rows.map(row => viewer.open(row.value()).reference)
  })
}

// Oldest first.
pub fn judgments(state: State, viewer: Viewer, id: WorkId) -> List<Judgment> {
  var rows = all_ids(state, viewer, id).flat_map(each_id => {
    state.judgments.all_with_key(it => it.work, viewer.key(each_id)).to_list()
  })

  rows.sort_by(((key, _)) => key.1)
  rows.map(((_, stored)) => viewer.open(stored))
}

// The works that a member has claimed, including those whose claims have run out.
pub fn held_by(state: State, viewer: Viewer, member: Str) -> List<WorkId> {
  state.works.all_with_key(it => it.holder, (viewer.project(), member)).map(row => row.key().1)
}

// The earliest spelling wins, so that a key goes on meaning the same work.
pub fn first_work(state: State, viewer: Viewer, rows: [Private<Spelling>]) -> WorkId? {
  current(state, viewer, viewer.open(try rows.first()).work)
}

fn with_doi(state: State, viewer: Viewer, reference: Reference) -> WorkId? {
  claim if state.has_sound_catalog() and result is some(id) {
    state.works.row(viewer.key(id)) is not none
  }

  key = (copy viewer.project(), try reference.doi_key())
  first_work(state, viewer, state.spellings.all_with_key(it => it.doi, key).limit(1).values())
}

fn add_work(edit state: State, viewer: Viewer, reference: Reference) -> WorkId {
  id = state.works.count_under(viewer.project()) + state.merges.count_under(viewer.project()) + 1
  if state.merges.has(viewer.key(id)) { panic("a new work has a merged one's id") }
  state.works.insert(viewer.key(id), Work {})
  state.references.insert(viewer.key(id), viewer.seal(reference))
  id
}

pub fn add_spelling(edit state: State, viewer: Viewer, take spelling: Spelling) {
  claim identical(state, State { ..old state, spellings: state.spellings })
  claim state.differs_only_in_catalog(old state, viewer.project())
  claim if (old state).has_sound_catalog()
      and state.works.row(viewer.key(spelling.work)) is not none {
    state.has_sound_catalog()
  }

  number = state.spellings.count_under(viewer.project())
  state.spellings.insert(viewer.key(number), viewer.seal(spelling))
}

fn complete_reference(edit state: State, viewer: Viewer, id: WorkId, other: Reference) {
  known = reference_of(state, viewer, id)
  completed = known.completed_by(other)
  if completed == known { return }
  names.keep_all(edit state, viewer, [known, completed])
  state.references.put(viewer.key(id), viewer.seal(completed))
}

// A DOI may be mistyped, and that mustn't take a paper off the researcher's list or decide one that
// nobody has read. So a decision only passes to an unread work that looks like the same paper,
// and never to one that's hers to decide.
fn may_merge_unasked(state: State, viewer: Viewer, a: WorkId, b: WorkId) -> Bool {
  if apart.has(state, viewer, a, b) or merging.settles_doubt(state, viewer, a, b) { return false }

  match [a, b].count(id => work_of(state, viewer, id).decision is not none) {
    0 => true
    1 => {
      ours = reference_of(state, viewer, a).title_key() else return true
      theirs = reference_of(state, viewer, b).title_key() else return true
      lookalikes.are_similar(ours, theirs)
    }
    else => false
  }
}

// Returns the work that a reference means, and adds one if it's new. `field` is its place in the
// request.
pub fn identify(
  edit state: State,
  viewer: Viewer,
  reference: Reference,
  field: Str,
  now: Moment,
) -> WorkId {
  claim state.differs_only_in_catalog(old state, viewer.project())
  claim if succeeds { state.carries_on(old state, viewer.project(), now) }
  claim if succeeds and (old state).has_sound_catalog() {
    state.keeps_decisions(old state, viewer.project())
      and state.keeps_doubts(old state, viewer.project())
      and state.works.row(viewer.key(result)) is not none
  }

  by_doi = with_doi(state, viewer, reference)
  name = reference.name_key()
  by_name = names.keep(edit state, viewer, name)

  // If the DOI's work has this very name, there are no titles to compare.
  if by_doi is some(owner) and by_name != owner {
    conflicts.require_none(state, viewer, owner, reference, field)
  }

  // Where each has a DOI, only the DOIs can say that they're the same work.
  namesake = if by_name is some(named)
      and (reference.doi is none or reference_of(state, viewer, named).doi is none) {
    some(named)
  } else {
    none
  }

  var id = by_doi else namesake else add_work(edit state, viewer, reference)

  // Restating the claims after each edit keeps their proof quick.
  prove state.carries_on(old state, viewer.project(), now)

  // A reference with one work's DOI and another's name shows that they're one. If the DOI's work
  // was spelled so before the other had that name, or when names matched less well, they're left
  // for the researcher.
  if namesake is some(other)
      and other != id
      and name is some(key)
      and not names.is_spelled(state, viewer, id, key)
      and may_merge_unasked(state, viewer, id, other) {
    id = merging.merge(edit state, viewer, id, other, now)
  }

  prove state.carries_on(old state, viewer.project(), now)
  complete_reference(edit state, viewer, id, reference)
  prove state.carries_on(old state, viewer.project(), now)
  prove if (old state).has_sound_catalog() {
    state.keeps_decisions(old state, viewer.project())
      and state.keeps_doubts(old state, viewer.project())
      and state.works.row(viewer.key(id)) is not none
  }

  // Another work's name doesn't become a spelling of this one.
  is_new_name = name is some(key)
    and (by_name is not some(named) or current(state, viewer, named) == id)
    and names.first_spelled(state, viewer, key) is none
  if is_new_name or (reference.doi is not none and by_doi is none) {
    add_spelling(edit state, viewer, Spelling { work: id, reference })
  }

  id
}

// A citation counts once however often it's entered, and a paper can't vouch for itself.
pub fn add_citation(edit state: State, viewer: Viewer, from: WorkId, to: WorkId) {
  if from != to { state.citations.put((viewer.project(), from, to), ()) }
}
