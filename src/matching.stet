// Which work a reference means. It's looked up by its DOI, and by its name, which is its title,
// first author and year (names.stet).
import ./access { Viewer }
import ./apart
import ./catalog
import ./conflicts
import ./lookalikes
import ./merging
import ./names { Holder }
import ./references { Reference }
import ./state { Spelling, State }
import ./work { WorkId }

// Returns the work that a reference means, which it may first add, merge or fill in. `field` is its
// place in the request.
pub fn identify(
  edit state: State,
  viewer: Viewer,
  reference: Reference,
  field: Str,
  now: Moment,
) -> WorkId {
  claim state.differs_only_in_catalog(old state, viewer.project())
  claim if succeeds {
    state.stays_sound_and_keeps_works(old state, viewer.project(), now)
  }

  claim if succeeds and (old state).has_sound_catalog() {
    state.keeps_decisions(old state, viewer.project())
      and state.keeps_doubts(old state, viewer.project())
      and state.works.row(viewer.key(result)) is not none
  }

  leads = look_up(state, viewer, reference)

  // If the DOI's work has this very name, there are no titles to compare.
  if leads.by_doi is some(owner) and leads.by_name?.work != owner {
    conflicts.require_none(state, viewer, owner, reference, field)
  }

  // If the reference means another work, it mustn't take the name from this one.
  if leads.by_name is some(holder) { names.keep(edit state, viewer, holder) }
  id = follow(edit state, viewer, reference, leads, now)
  complete_reference(edit state, viewer, id, reference)

  is_new_doi = reference.doi is not none and leads.by_doi is none
  if is_new_doi or is_new_name(state, viewer, id, leads) {
    catalog.add_spelling(edit state, viewer, Spelling { work: id, reference })
  }

  id
}

// A reference's name, and where its DOI and that name led before it was entered.
data Leads { name: Text?, by_doi: WorkId?, by_name: Holder? }

spec fn are_works(state: State, viewer: Viewer, leads: Leads) -> Bool {
  (if leads.by_doi is some(id) { state.works.row(viewer.key(id)) is not none })
    and if leads.by_name is some(holder) { state.works.row(viewer.key(holder.work)) is not none }
}

fn look_up(state: State, viewer: Viewer, reference: Reference) -> Leads {
  claim if state.has_sound_catalog() { are_works(state, viewer, result) }

  name = reference.name_key()
  by_name = if name is some(key) { names.holder_of(state, viewer, key) } else { none }
  Leads { name, by_doi: with_doi(state, viewer, reference), by_name }
}

// The earliest spelling wins, so that a DOI goes on meaning the same work.
fn with_doi(state: State, viewer: Viewer, reference: Reference) -> WorkId? {
  claim if state.has_sound_catalog() and result is some(id) {
    state.works.row(viewer.key(id)) is not none
  }

  key = (copy viewer.project(), try reference.doi_key())
  rows = state.spellings.all_with_key(it => it.doi, key)
  catalog.spelled_work(state, viewer, try rows.limit(1).values().first())
}

// Returns the work that the leads come to. Two may merge into it, and with none it's a new work.
fn follow(
  edit state: State,
  viewer: Viewer,
  reference: Reference,
  leads: Leads,
  now: Moment,
) -> WorkId {
  claim state.differs_only_in_catalog(old state, viewer.project())
  claim if succeeds {
    state.stays_sound_and_keeps_works(old state, viewer.project(), now)
  }

  claim if succeeds and (old state).has_sound_catalog() and are_works(old state, viewer, leads) {
    state.keeps_decisions(old state, viewer.project())
      and state.keeps_doubts(old state, viewer.project())
      and state.works.row(viewer.key(result)) is not none
  }

  match (leads.by_doi, namesake(state, viewer, reference, leads)) {
    (some(owner), some(named)) if joins(state, viewer, owner, named, leads) => {
      merging.merge(edit state, viewer, owner, named, now)
    }
    (some(owner), _) => owner
    (none, some(named)) => named
    (none, none) => catalog.add_work(edit state, viewer, reference)
  }
}

// The work with the reference's name. Where each has a DOI, only the DOIs can say that they match.
fn namesake(state: State, viewer: Viewer, reference: Reference, leads: Leads) -> WorkId? {
  named = (try leads.by_name).work
  if reference.doi is none or catalog.reference_of(state, viewer, named).doi is none {
    return named
  }

  none
}

// Whether a reference with the DOI of `owner` and the name of `named` merges the two.
fn joins(state: State, viewer: Viewer, owner: WorkId, named: WorkId, leads: Leads) -> Bool {
  name = leads.name else return false
  if owner == named { return false }

  // If the DOI's work was spelled so before the other had that name, or when names matched less
  // well, they're left for the researcher.
  if names.is_spelled(state, viewer, owner, name) { return false }
  may_merge_unasked(state, viewer, owner, named)
}

// A DOI may be mistyped, and that mustn't take a paper off the researcher's list or decide one that
// nobody has read. So a decision only passes to an unread work that looks like the same paper,
// and never to one that's hers to decide.
fn may_merge_unasked(state: State, viewer: Viewer, a: WorkId, b: WorkId) -> Bool {
  if apart.has(state, viewer, a, b) or merging.settles_doubt(state, viewer, a, b) { return false }

  match [a, b].count(id => catalog.work_of(state, viewer, id).decision is not none) {
    0 => true
    1 => {
      ours = catalog.reference_of(state, viewer, a).title_key() else return true
      theirs = catalog.reference_of(state, viewer, b).title_key() else return true
      lookalikes.are_similar(ours, theirs)
    }
    else => false
  }
}

// Fills in the parts that a work is shown without.
fn complete_reference(edit state: State, viewer: Viewer, id: WorkId, other: Reference) {
  claim identical(state, State {
    ..old state,
    references: state.references,
    spellings: state.spellings,
  })

  claim state.differs_only_in_catalog(old state, viewer.project())
  claim if (old state).has_sound_catalog() { state.has_sound_catalog() }

  known = catalog.reference_of(state, viewer, id)
  completed = known.completed_by(other)
  if completed == known { return }
  names.keep_all(edit state, viewer, [known, completed])
  state.references.put(viewer.key(id), viewer.seal(completed))
}

// Whether the reference's name is a new spelling of the work `id`. Another work's name isn't.
fn is_new_name(state: State, viewer: Viewer, id: WorkId, leads: Leads) -> Bool {
  name = leads.name else return false
  if leads.by_name is some(holder) and catalog.current(state, viewer, holder.work) != id {
    return false
  }

  names.first_spelled(state, viewer, name) is none
}
