// Which work a reference means.
import ./access { Viewer }
import ./apart
import ./catalog
import ./conflicts
import ./lookalikes
import ./merging
import ./names
import ./references { Reference }
import ./state { Spelling, State }
import ./work { WorkId }

fn with_doi(state: State, viewer: Viewer, reference: Reference) -> WorkId? {
  claim if state.has_sound_catalog() and result is some(id) {
    state.works.row(viewer.key(id)) is not none
  }

  key = (copy viewer.project(), try reference.doi_key())
  catalog.first_work(
    state,
    viewer,
    state.spellings.all_with_key(it => it.doi, key).limit(1).values(),
  )
}

fn complete_reference(edit state: State, viewer: Viewer, id: WorkId, other: Reference) {
  known = catalog.reference_of(state, viewer, id)
  completed = known.completed_by(other)
  if completed == known { return }
  names.keep_all(edit state, viewer, [known, completed])
  state.references.put(viewer.key(id), viewer.seal(completed))
}

// A DOI may be mistyped, and that mustn't take a paper off the researcher's list or decide one that
// nobody has read. So a decision only passes to an unread work that looks like the same paper,
// and never to one that's hers to decide.
fn may_merge_unasked(state: State, viewer: Viewer, a: WorkId, b: WorkId) -> Bool {
  if apart.has(state, viewer, a, b) or merging.settles_doubt(state, viewer, a, b) { return false }

  match [a, b].count(id => catalog.work_of(state, viewer, id).decision is not none) {
    0 => true
    1 => {
      ours = catalog.reference_of(state, viewer, a).title_key() else return true
      theirs = catalog.reference_of(state, viewer, b).title_key() else return true
      lookalikes.are_similar(ours, theirs)
    }
    else => false
  }
}

// Returns the work that a reference means, and adds one if it's new. `field` is its place in the
// request.
pub fn identify(
  edit state: State,
  viewer: Viewer,
  reference: Reference,
  field: Str,
  now: Moment,
) -> WorkId {
  claim state.differs_only_in_catalog(old state, viewer.project())
  claim if succeeds { state.carries_on(old state, viewer.project(), now) }
  claim if succeeds and (old state).has_sound_catalog() {
    state.keeps_decisions(old state, viewer.project())
      and state.keeps_doubts(old state, viewer.project())
      and state.works.row(viewer.key(result)) is not none
  }

  by_doi = with_doi(state, viewer, reference)
  name = reference.name_key()
  by_name = names.keep(edit state, viewer, name)

  // If the DOI's work has this very name, there are no titles to compare.
  if by_doi is some(owner) and by_name != owner {
    conflicts.require_none(state, viewer, owner, reference, field)
  }

  // Where each has a DOI, only the DOIs can say that they're the same work.
  namesake = if by_name is some(named)
      and (reference.doi is none or catalog.reference_of(state, viewer, named).doi is none) {
    some(named)
  } else {
    none
  }

  var id = by_doi else namesake else catalog.add_work(edit state, viewer, reference)

  // Restating the claims after each edit keeps their proof quick.
  prove state.carries_on(old state, viewer.project(), now)

  // A reference with one work's DOI and another's name shows that they're one. If the DOI's work
  // was spelled so before the other had that name, or when names matched less well, they're left
  // for the researcher.
  if namesake is some(other)
      and other != id
      and name is some(key)
      and not names.is_spelled(state, viewer, id, key)
      and may_merge_unasked(state, viewer, id, other) {
    id = merging.merge(edit state, viewer, id, other, now)
  }

  prove state.carries_on(old state, viewer.project(), now)
  complete_reference(edit state, viewer, id, reference)
  prove state.carries_on(old state, viewer.project(), now)
  prove if (old state).has_sound_catalog() {
    state.keeps_decisions(old state, viewer.project())
      and state.keeps_doubts(old state, viewer.project())
      and state.works.row(viewer.key(id)) is not none
  }

  // Another work's name doesn't become a spelling of this one.
  is_new_name = name is some(key)
    and (by_name is not some(named) or catalog.current(state, viewer, named) == id)
    and names.first_spelled(state, viewer, key) is none
  if is_new_name or (reference.doi is not none and by_doi is none) {
    catalog.add_spelling(edit state, viewer, Spelling { work: id, reference })
  }

  id
}
