// Surveys a project's stored works and citations, for trails.stet to search.
import ./access { Viewer }
import ./state { State }
import ./trails { Graph, Survey }
import ./work { WorkId }

spec fn has_citation(graph: Graph, from: WorkId, to: WorkId) -> Bool {
  graph.cites.get(from) is some(cited) and cited.has(to)
}

// The graph has all of the project's stored works and citations, and nothing else.
pub spec fn is_graph_of(state: State, project: Str, graph: Graph) -> Bool {
  (every id: WorkId { graph.works.get(id) == state.works.row((project, id)) })
    and every from: WorkId {
      every to: WorkId {
        has_citation(graph, from, to) == (state.citations.row((project, from, to)) is not none)
      }
    }
}

pub fn of(state: State, viewer: Viewer) -> Survey {
  claim is_graph_of(state, viewer.project(), result.graph)
  claim result.graph.works.size == state.works.count_under(viewer.project())

  project = viewer.project()
  var graph = Graph { works: Map(), cites: Map() }
  for row in state.works.all().under(project) {
    invariant graph.cites.is_empty()
    invariant graph.works.size + _rest.rows_left().size() == state.works.count_under(project)
    invariant every id: WorkId {
      graph.works.get(id)
        == if _rest.rows_left().has((project, id)) { none } else { state.works.row((project, id)) }
    }

    graph.works[row.key().1] = row.value()
  }

  for row in state.citations.all().under(project) {
    invariant every from: WorkId {
      every to: WorkId {
        has_citation(graph, from, to)
          == (state.citations.row((project, from, to)) is not none
            and not _rest.rows_left().has((project, from, to)))
      }
    }

    (_, from, to) = row.key()
    graph.cites.get_or_insert(from, []).push(to)
  }

  Survey(graph)
}
