// Entering the references that an accepted paper cites.
import error
import json { Json }
import ./access { Viewer }
import ./catalog
import ./matching
import ./references { SentReference }
import ./state { State }
import ./work { WorkId }

pub type Bibliography = List<SentReference> where it.size <= 1_000

// A paper, and the work that each of the references just entered for it means.
pub data Entered is Json { id: WorkId, cites: List<WorkId> }

pub fn add_citations(
  edit state: State,
  viewer: Viewer,
  from: WorkId,
  citations: [SentReference],
  now: Moment,
) -> Entered {
  claim state.differs_only_in_catalog(old state, viewer.project())
  claim if succeeds {
    state.stays_sound_and_keeps_works(old state, viewer.project(), now)
  }

  claim if succeeds and (old state).has_sound_catalog() {
    state.keeps_decisions(old state, viewer.project())
      and state.keeps_doubts(old state, viewer.project())
  }

  if not citations.is_empty() and not catalog.work_of(state, viewer, from).is_accepted() {
    fail error.conflict("only an accepted paper's citations are entered", code: "not_accepted")
  }

  var cited = List<WorkId>()
  for at, sent in citations {
    invariant cited.size == at
      and state.stays_sound_and_keeps_works(old state, viewer.project(), now)
    invariant if (old state).has_sound_catalog() {
      state.keeps_decisions(old state, viewer.project())
        and state.keeps_doubts(old state, viewer.project())
        and every id in cited { state.meant_by(viewer.project(), id) is not none }
    }

    cited.push(matching.identify(edit state, viewer, sent.kept(), "citations[{at}]", now))
  }

  // A later reference may have merged an earlier one's work, or the citing paper itself.
  entered = Entered {
    id: catalog.current(state, viewer, from),
    cites: cited.map(id => catalog.current(state, viewer, id)),
  }

  for to in entered.cites { catalog.add_citation(edit state, viewer, entered.id, to) }
  entered
}
