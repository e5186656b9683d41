// Small graphs for the tests of trails and ranking.
import ./trails { Graph, Survey }
import ./work { Work, WorkId }

pub const start = Work { decision: :accepted, is_start: true }
pub const accepted = Work { decision: :accepted }
pub const rejected = Work { decision: :rejected }
pub const unread = Work {}

// The works are numbered from 1.
pub fn survey_of(works: [Work], citations: [(WorkId, WorkId)]) -> Survey {
  var graph = Graph { works: Map(), cites: Map() }
  for at, work in works { graph.works[at + 1] = work }
  for (from, to) in citations { graph.cites.get_or_insert(from, []).push(to) }
  Survey(graph)
}
