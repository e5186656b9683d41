// The order in which waiting works are read.
import ./trails { has_trail, Survey }
import ./work { Stage, WorkId }

// What a citation from this paper is worth, in thousandths: the chance that its next reference
// will be accepted, going by those decided so far. It starts at 500, as if one of two had been.
fn usefulness(survey: Survey, cited: [WorkId]) -> Int {
  claim 0 <= result < 1000

  decided = cited.filter_map(id => survey.graph.works[id].decision)
  1000 * (decided.count(decision => decision is :accepted) + 1) / (decided.size + 2)
}

// Each work's score is the total usefulness of the accepted papers that cite it and have a trail.
fn scores(survey: Survey) -> Map<WorkId, Int> {
  var totals = Map<WorkId, Int>()
  for paper, cited in survey.graph.cites {
    if not survey.graph.works[paper].is_accepted() or survey.depth(paper) is none { continue }
    worth = usefulness(survey, cited)
    for id in cited { totals.get_or_insert(id, 0) += worth }
  }

  totals
}

pub data Place { id: WorkId, stage: Stage, score: Int, depth: Size }

// Returns the waiting works: uncertain calls first, and then by score. A tie goes to the shorter
// trail, and then the earlier find.
pub fn queue(survey: Survey) -> List<Place> {
  claim every id: WorkId {
    result.any(place => place.id == id)
      == (survey.graph.works.get(id) is some(work)
        and work.decision is none
        and has_trail(survey.graph, id))
  }

  totals = scores(survey)
  waiting = survey.graph.works.keys().filter(id => survey.status(id) is :waiting)
  var places = waiting.map(id => Place {
    id,
    stage: survey.graph.works[id].stage(),
    score: totals.get(id) else panic("a waiting work is cited by the paper before it on its trail"),
    depth: survey.depth(id) else panic("a waiting work has a trail"),
  })

  places.sort_by(place => (Int(place.stage), -place.score, place.depth, place.id))
  places
}
