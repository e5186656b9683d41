// A project's works and citations, and which work each reference means.
import error
import json { Json }
import server/private_rows { Private }
import ./access { Viewer }
import ./apart
import ./lookalikes
import ./merging
import ./names
import ./references { Reference, SentReference }
import ./state { Judgment, Spelling, State }
import ./trails { Graph, Survey }
import ./work { Work, WorkId }

pub type Bibliography = List<SentReference> where it.size <= 1_000

pub fn work_of(state: State, viewer: Viewer, id: WorkId) -> Work {
  state.works.get(viewer.key(id)) else panic("a work is missing")
}

pub fn edit_work(edit state: State, viewer: Viewer, id: WorkId, change: fn(edit Work)) {
  var work = work_of(state, viewer, id)
  change(edit work)
  state.works.put(viewer.key(id), work)
}

pub fn reference_of(state: State, viewer: Viewer, id: WorkId) -> Reference {
  viewer.open(state.references.get(viewer.key(id)) else panic("a work has no reference"))
}

// Returns the id that a work has now, after any merges.
pub fn current(state: State, viewer: Viewer, id: WorkId) -> WorkId {
  state.merges.get(viewer.key(id)) else id
}

// The same, for an id that a caller sent.
pub fn find(state: State, viewer: Viewer, id: Int) -> WorkId {
  found = current(state, viewer, id)
  if not state.works.has(viewer.key(found)) { fail error.not_found() }
  found
}

// A work's id, and those of the works that were merged into it.
pub fn all_ids(state: State, viewer: Viewer, id: WorkId) -> List<WorkId> {
  claim every other: WorkId {
    result.has(other) == (other == id or state.merges.row((viewer.project(), other)) == id)
  }

  var ids = state.merges.all_with_key(it => it.kept, viewer.key(id)).keys().map(key => key.1)
  ids.insert(0, id)
  ids
}

pub fn cites(state: State, viewer: Viewer, id: WorkId) -> List<WorkId> {
  claim every to: WorkId {
    result.has(to) == (state.citations.row((viewer.project(), id, to)) is not none)
  }

  state.citations.all().under(viewer.key(id)).keys().map(key => key.2)
}

pub fn cited_by(state: State, viewer: Viewer, id: WorkId) -> List<WorkId> {
  claim every from: WorkId {
    result.has(from) == (state.citations.row((viewer.project(), from, id)) is not none)
  }

  state.citations.all_with_key(it => it.cited, viewer.key(id)).keys().map(key => key.1)
}

pub fn spellings(state: State, viewer: Viewer, id: WorkId) -> List<Reference> {
  all_ids(state, viewer, id).flat_map(each_id => {
    rows = state.spellings.all_with_key(it => it.work, viewer.key(each_id))
    rows.map(row => viewer.open(row.value()).reference)
  })
}

// Oldest first.
pub fn judgments(state: State, viewer: Viewer, id: WorkId) -> List<Judgment> {
  var rows = all_ids(state, viewer, id).flat_map(each_id => {
    state.judgments.all_with_key(it => it.work, viewer.key(each_id)).to_list()
  })

  rows.sort_by(((key, _)) => key.1)
  rows.map(((_, stored)) => viewer.open(stored))
}

// The judgment with this number is the reader's doubt, and was saved under this id.
spec fn is_doubt(state: State, project: Str, number: Int, id: WorkId, reader: Str) -> Bool {
  state.judgments.row((project, number)) is some(stored)
    and stored.read(private_rows.read_as(project)) is some(judgment)
    and judgment.work == id
    and judgment.reader == reader
    and judgment.verdict is :unsure
}

spec fn has_doubt(state: State, project: Str, id: WorkId, reader: Str) -> Bool {
  any number: Int { is_doubt(state, project, number, id, reader) }
}

// The reader was unsure of this work, under any id that it has had.
pub spec fn was_unsure(state: State, project: Str, id: WorkId, reader: Str) -> Bool {
  any other: WorkId {
    (other == id or state.merges.row((project, other)) == id)
      and has_doubt(state, project, other, reader)
  }
}

pub fn doubters(state: State, viewer: Viewer, id: WorkId) -> Set<Text> {
  spec project = viewer.project()
  claim every reader: Text { result.has(reader) == was_unsure(state, project, id, reader) }

  var found = Set<Text>()
  ids = all_ids(state, viewer, id)
  for at, each_id in ids {
    invariant every reader: Text {
      found.has(reader) == any done in ids[..at] { has_doubt(state, project, done, reader) }
    }

    found.add_all(doubters_under(state, viewer, each_id))
  }

  found
}

fn doubters_under(state: State, viewer: Viewer, id: WorkId) -> Set<Text> {
  spec project = viewer.project()
  claim every reader: Text { result.has(reader) == has_doubt(state, project, id, reader) }

  var found = Set<Text>()
  for row in state.judgments.all_with_key(it => it.work, viewer.key(id)) {
    invariant every reader: Text {
      found.has(reader) == any number: Int {
        is_doubt(state, project, number, id, reader)
          and not _rest.rows_left().has((project, number))
      }
    }

    judgment = viewer.open(row.value())
    if judgment.verdict is :unsure { found.add(judgment.reader) }
  }

  found
}

// The works that a member has claimed, including those whose claims have run out.
pub fn held_by(state: State, viewer: Viewer, member: Str) -> List<WorkId> {
  state.works.all_with_key(it => it.holder, (viewer.project(), member)).map(row => row.key().1)
}

spec fn has_citation(graph: Graph, from: WorkId, to: WorkId) -> Bool {
  graph.cites.get(from) is some(cited) and cited.has(to)
}

// The graph has all of the project's stored works and citations, and nothing else.
pub spec fn is_graph_of(state: State, project: Str, graph: Graph) -> Bool {
  (every id: WorkId { graph.works.get(id) == state.works.row((project, id)) })
    and every from: WorkId {
      every to: WorkId {
        has_citation(graph, from, to) == (state.citations.row((project, from, to)) is not none)
      }
    }
}

pub fn survey(state: State, viewer: Viewer) -> Survey {
  claim is_graph_of(state, viewer.project(), result.graph)
  claim result.graph.works.size == state.works.count_under(viewer.project())

  project = viewer.project()
  var graph = Graph { works: Map(), cites: Map() }
  for row in state.works.all().under(project) {
    invariant graph.cites.is_empty()
    invariant graph.works.size + _rest.rows_left().size() == state.works.count_under(project)
    invariant every id: WorkId {
      graph.works.get(id)
        == if _rest.rows_left().has((project, id)) { none } else { state.works.row((project, id)) }
    }

    graph.works[row.key().1] = row.value()
  }

  for row in state.citations.all().under(project) {
    invariant every from: WorkId {
      every to: WorkId {
        has_citation(graph, from, to)
          == (state.citations.row((project, from, to)) is not none
            and not _rest.rows_left().has((project, from, to)))
      }
    }

    (_, from, to) = row.key()
    graph.cites.get_or_insert(from, []).push(to)
  }

  Survey(graph)
}

// The earliest spelling wins, so that a key goes on meaning the same work.
pub fn first_work(state: State, viewer: Viewer, rows: [Private<Spelling>]) -> WorkId? {
  current(state, viewer, viewer.open(try rows.first()).work)
}

fn with_doi(state: State, viewer: Viewer, reference: Reference) -> WorkId? {
  claim if state.has_sound_catalog() and result is some(id) {
    state.works.row(viewer.key(id)) is not none
  }

  key = (copy viewer.project(), try reference.doi_key())
  first_work(state, viewer, state.spellings.all_with_key(it => it.doi, key).limit(1).values())
}

fn add_work(edit state: State, viewer: Viewer, reference: Reference) -> WorkId {
  id = state.works.count_under(viewer.project()) + state.merges.count_under(viewer.project()) + 1
  if state.merges.has(viewer.key(id)) { panic("a new work has a merged one's id") }
  state.works.insert(viewer.key(id), Work {})
  state.references.insert(viewer.key(id), viewer.seal(reference))
  id
}

pub fn add_spelling(edit state: State, viewer: Viewer, take spelling: Spelling) {
  claim identical(state, State { ..old state, spellings: state.spellings })
  claim state.differs_only_in_catalog(old state, viewer.project())
  claim if (old state).has_sound_catalog()
      and state.works.row(viewer.key(spelling.work)) is not none {
    state.has_sound_catalog()
  }

  number = state.spellings.count_under(viewer.project())
  state.spellings.insert(viewer.key(number), viewer.seal(spelling))
}

fn complete_reference(edit state: State, viewer: Viewer, id: WorkId, other: Reference) {
  known = reference_of(state, viewer, id)
  completed = known.completed_by(other)
  if completed == known { return }
  names.keep_all(edit state, viewer, [known, completed])
  state.references.put(viewer.key(id), viewer.seal(completed))
}

// A DOI may be mistyped, and that mustn't take a paper off the researcher's list or decide one that
// nobody has read. So a decision only passes to an unread work that looks like the same paper,
// and never to one that's hers to decide.
fn may_merge_unasked(state: State, viewer: Viewer, a: WorkId, b: WorkId) -> Bool {
  if apart.has(state, viewer, a, b) or merging.settles_doubt(state, viewer, a, b) { return false }

  match [a, b].count(id => work_of(state, viewer, id).decision is not none) {
    0 => true
    1 => {
      ours = reference_of(state, viewer, a).title_key() else return true
      theirs = reference_of(state, viewer, b).title_key() else return true
      lookalikes.are_similar(ours, theirs)
    }
    else => false
  }
}

// Refuses a reference that has this work's DOI, but seems to be about another paper.
fn require_no_conflict(state: State, viewer: Viewer, id: WorkId, reference: Reference, field: Str) {
  title = reference.title_key() else return
  shown = reference_of(state, viewer, id)
  known_title = shown.title else return
  if has_title_like(shown, title)
      or reference.shares_surname_and_year(shown)
      or spellings(state, viewer, id).any(spelling => has_title_like(spelling, title)) {
    return
  }

  // A sentence's values go to the sender, and stay out of the log.
  conflict = error.conflict("the DOI belongs to another work", code: "doi_conflict")
  fail error.with_sentence(
    error.with_field(conflict, "{field}.doi"),
    `the DOI belongs to "{title}"`,
    [("title", known_title)],
  )
}

fn has_title_like(reference: Reference, title_key: Str) -> Bool {
  reference.title_key() is some(own) and lookalikes.are_similar(own, title_key)
}

// Returns the work that a reference means, and adds one if it's new. `field` is its place in the
// request.
pub fn identify(
  edit state: State,
  viewer: Viewer,
  reference: Reference,
  field: Str,
  now: Moment,
) -> WorkId {
  claim state.differs_only_in_catalog(old state, viewer.project())
  claim if succeeds { state.carries_on(old state, viewer.project(), now) }
  claim if succeeds and (old state).has_sound_catalog() {
    state.keeps_decisions(old state, viewer.project())
      and state.keeps_doubts(old state, viewer.project())
      and state.works.row(viewer.key(result)) is not none
  }

  by_doi = with_doi(state, viewer, reference)
  name = reference.name_key()
  by_name = names.keep(edit state, viewer, name)

  // If the DOI's work has this very name, there are no titles to compare.
  if by_doi is some(owner) and by_name != owner {
    require_no_conflict(state, viewer, owner, reference, field)
  }

  // Where each has a DOI, only the DOIs can say that they're the same work.
  namesake = if by_name is some(named)
      and (reference.doi is none or reference_of(state, viewer, named).doi is none) {
    some(named)
  } else {
    none
  }

  var id = by_doi else namesake else add_work(edit state, viewer, reference)

  // Restating the claims after each edit keeps their proof quick.
  prove state.carries_on(old state, viewer.project(), now)

  // A reference with one work's DOI and another's name shows that they're one. If the DOI's work
  // was spelled so before the other had that name, or when names matched less well, they're left
  // for the researcher.
  if namesake is some(other)
      and other != id
      and name is some(key)
      and not names.is_spelled(state, viewer, id, key)
      and may_merge_unasked(state, viewer, id, other) {
    id = merging.merge(edit state, viewer, id, other, now)
  }

  prove state.carries_on(old state, viewer.project(), now)
  complete_reference(edit state, viewer, id, reference)
  prove state.carries_on(old state, viewer.project(), now)
  prove if (old state).has_sound_catalog() {
    state.keeps_decisions(old state, viewer.project())
      and state.keeps_doubts(old state, viewer.project())
      and state.works.row(viewer.key(id)) is not none
  }

  // Another work's name doesn't become a spelling of this one.
  is_new_name = name is some(key)
    and (by_name is not some(named) or current(state, viewer, named) == id)
    and names.first_spelled(state, viewer, key) is none
  if is_new_name or (reference.doi is not none and by_doi is none) {
    add_spelling(edit state, viewer, Spelling { work: id, reference })
  }

  id
}

// A citation counts once however often it's entered, and a paper can't vouch for itself.
pub fn add_citation(edit state: State, viewer: Viewer, from: WorkId, to: WorkId) {
  if from != to { state.citations.put((viewer.project(), from, to), ()) }
}

// A paper, and the work that each of the references just entered for it means.
pub data Entered is Json { id: WorkId, cites: List<WorkId> }

pub fn add_citations(
  edit state: State,
  viewer: Viewer,
  from: WorkId,
  citations: [SentReference],
  now: Moment,
) -> Entered {
  claim state.leaves_others(old state, viewer.project())
  claim state.differs_only_in_catalog(old state, viewer.project())
  claim if succeeds { state.carries_on(old state, viewer.project(), now) }
  claim if succeeds and (old state).has_sound_catalog() {
    state.keeps_decisions(old state, viewer.project())
      and state.keeps_doubts(old state, viewer.project())
  }

  if not citations.is_empty() and not work_of(state, viewer, from).is_accepted() {
    fail error.conflict("only an accepted paper's citations are entered", code: "not_accepted")
  }

  var cited = List<WorkId>()
  for at, sent in citations {
    invariant cited.size == at and state.carries_on(old state, viewer.project(), now)
    invariant if (old state).has_sound_catalog() {
      state.keeps_decisions(old state, viewer.project())
        and state.keeps_doubts(old state, viewer.project())
        and every id in cited { state.meant_by(viewer.project(), id) is not none }
    }

    cited.push(identify(edit state, viewer, sent.kept(), "citations[{at}]", now))
  }

  // A later reference may have merged an earlier one's work, or the citing paper itself.
  entered = Entered {
    id: current(state, viewer, from),
    cites: cited.map(id => current(state, viewer, id)),
  }

  for to in entered.cites { add_citation(edit state, viewer, entered.id, to) }
  entered
}
