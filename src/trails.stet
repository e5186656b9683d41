// Which works have a trail from a starting paper, and so which are suspended.
//
// None of this is stored. It's worked out from the starting papers each time, so it can't go stale,
// and a loop of citations can't keep itself alive as it would under a count of citers.
import ./work { Work, WorkId }

// `cites` has the works that each paper cites.
pub data Graph { works: Map<WorkId, Work>, cites: Map<WorkId, List<WorkId>> }

spec fn begins_trails(graph: Graph, id: WorkId) -> Bool {
  graph.works.get(id) is some(work) and work.is_start and work.decision is some(:accepted)
}

spec fn leads_to(graph: Graph, from: WorkId, to: WorkId) -> Bool {
  graph.works.get(from) is some(work)
    and work.decision is some(:accepted)
    and graph.cites.get(from) is some(cited)
    and cited.has(to)
}

// A trail begins at a starting paper, and each work on it is cited by the accepted paper before it.
pub spec fn is_trail(graph: Graph, path: [WorkId], end: WorkId) -> Bool {
  path.size > 0
    and begins_trails(graph, path[0])
    and path[path.size - 1] == end
    and every i in 1..path.size { leads_to(graph, path[i - 1], path[i]) }
}

// Unlike a plain List, this has no limit on its length.
spec data Chain { works: List<WorkId> }

pub spec fn has_trail(graph: Graph, id: WorkId) -> Bool {
  any chain: Chain { is_trail(graph, chain.works, id) }
}

// How the search reached a work. `depth` counts the citations from a starting paper.
data Step { from: WorkId?, depth: Size }

spec fn is_grounded(graph: Graph, steps: Map<WorkId, Step>, id: WorkId) -> Bool {
  steps.get(id) is some(step) and match step.from {
    none => begins_trails(graph, id) and step.depth == 0
    some(from) => leads_to(graph, from, id)
      and steps.get(from) is some(earlier)
      and step.depth == earlier.depth + 1
  }
}

spec fn is_sound(graph: Graph, steps: Map<WorkId, Step>) -> Bool {
  every id: WorkId {
    if steps.has(id) { is_grounded(graph, steps, id) }
  }
}

spec fn has_starts(graph: Graph, steps: Map<WorkId, Step>) -> Bool {
  every id: WorkId {
    if begins_trails(graph, id) { steps.has(id) }
  }
}

spec fn is_followed(graph: Graph, steps: Map<WorkId, Step>, from: WorkId) -> Bool {
  every to: WorkId {
    if leads_to(graph, from, to) { steps.has(to) }
  }
}

spec fn is_closed(graph: Graph, steps: Map<WorkId, Step>) -> Bool {
  every from: WorkId {
    if steps.has(from) { is_followed(graph, steps, from) }
  }
}

// A project's graph, with a shortest trail to each work that has one.
pub type Survey { pub readonly graph: Graph, steps: Map<WorkId, Step> }
  claim is_sound(@graph, @steps) and has_starts(@graph, @steps) and is_closed(@graph, @steps)

pub fn Survey.new(take graph: Graph) -> Survey {
  claim identical(result.graph, graph)

  steps = search(graph)
  Survey { graph, steps }
}

// A breadth-first search from the starting papers.
fn search(graph: Graph) -> Map<WorkId, Step> {
  claim is_sound(graph, result) and has_starts(graph, result) and is_closed(graph, result)

  var steps = Map<WorkId, Step>(), found = List<WorkId>()
  for id, work in graph.works {
    invariant every other: WorkId {
      if steps.get(other) is some(step) { step.depth == 0 }
    }

    if work.is_start and work.is_accepted() {
      steps[id] = Step { from: none, depth: 0 }
      found.push(id)
    }
  }

  var done: Size = 0
  while done < found.size {
    invariant is_sound(graph, steps) and has_starts(graph, steps) and done <= found.size
    invariant every other: WorkId { steps.has(other) == found.has(other) }
    invariant every i in 0..done { is_followed(graph, steps, found[i]) }

    follow(graph, found[done], edit steps, edit found)
    done += 1
  }

  steps
}

// Adds the works that `from` leads to, unless they've been found already.
fn follow(graph: Graph, from: WorkId, edit steps: Map<WorkId, Step>, edit found: List<WorkId>) {
  proved require is_sound(graph, steps) and steps.has(from)
  proved require every id: WorkId { steps.has(id) == found.has(id) }
  claim is_sound(graph, steps) and is_followed(graph, steps, from)
  claim every id: WorkId { steps.has(id) == found.has(id) }
  claim found.size >= (old found).size and found[..(old found).size] == old found

  if graph.works.get(from)?.decision is not some(:accepted) { return }
  cited = graph.cites.get(from) else return
  depth = steps[from].depth + 1
  for at, to in cited {
    invariant is_sound(graph, steps) and steps.get(from)?.depth == depth - 1
    invariant every id: WorkId { steps.has(id) == found.has(id) }
    invariant every i in 0..at { steps.has(cited[i]) }

    if steps.has(to) { continue }
    steps[to] = Step { from, depth }
    found.push(to)
  }
}

proof fn trail_ends_in_steps(survey: Survey, path: [WorkId], end: WorkId) {
  require is_trail(survey.graph, path, end)
  claim survey.steps.has(end)

  if path.size > 1 {
    trail_ends_in_steps(survey, path[..path.size - 1], path[path.size - 2])
  }
}

// The trail that the search took to a work.
spec fn traced(survey: Survey, id: WorkId) -> [WorkId] {
  require survey.steps.has(id)
  decreases survey.steps[id].depth
  claim is_trail(survey.graph, result, id)

  if survey.steps[id].from is some(from) { traced(survey, from) + [id] } else { [id] }
}

proof fn chain_is_trail(graph: Graph, chain: Chain, id: WorkId) {
  require is_trail(graph, chain.works, id)
  claim has_trail(graph, id)
}

proof fn steps_are_trails(survey: Survey, id: WorkId) {
  claim survey.steps.has(id) == has_trail(survey.graph, id)

  if survey.steps.has(id) {
    chain_is_trail(survey.graph, Chain { works: traced(survey, id) }, id)
  }

  prove every chain: Chain {
    if is_trail(survey.graph, chain.works, id) { survey.steps.has(id) }
  } by {
    trail_ends_in_steps(survey, chain.works, id)
  }
}

// Returns a trail that ends at this work, starting paper first.
pub fn Survey.trail(self, id: WorkId) -> List<WorkId>? {
  claim if result is some(path) { is_trail(@graph, path, id) }
  claim if result is none { not has_trail(@graph, id) }

  proof steps_are_trails(self, id)
  if not @steps.has(id) { return none }
  var backward: List<WorkId> = [id], at = id
  while @steps[at].from is some(from) {
    invariant @steps.has(at) and backward.size > 0
    invariant backward[0] == id and backward[backward.size - 1] == at
    invariant every i in 1..backward.size { leads_to(@graph, backward[i], backward[i - 1]) }

    backward.push(from)
    at = from
  }

  backward.reversed()
}

// The number of citations on the work's shortest trail.
pub fn Survey.depth(self, id: WorkId) -> Size? {
  claim (result is not none) == has_trail(@graph, id)

  proof steps_are_trails(self, id)
  @steps.get(id)?.depth
}

pub type Status = accepted | rejected | waiting | suspended

pub fn Survey.status(self, id: WorkId) -> Status {
  require @graph.works.has(id)
  spec decision = @graph.works[id].decision
  claim (result is :accepted) == (decision is some(:accepted))
  claim (result is :rejected) == (decision is some(:rejected))
  claim (result is :suspended) == (decision is none and not has_trail(@graph, id))

  match @graph.works[id].decision {
    some(:accepted) => :accepted
    some(:rejected) => :rejected
    none => if @depth(id) is none { :suspended } else { :waiting }
  }
}

// Returns the works that are waiting in one survey of a project, and suspended in another.
pub fn cut_off(before: Survey, after: Survey) -> List<WorkId> {
  claim every id: WorkId {
    result.has(id)
      == (before.graph.works.get(id) is some(was)
        and was.decision is none
        and after.graph.works.get(id) is some(work)
        and work.decision is none
        and has_trail(before.graph, id)
        and not has_trail(after.graph, id))
  }

  before.graph.works.keys().filter(id => {
    before.status(id) is :waiting and after.graph.works.has(id) and after.status(id) is :suspended
  })
}

spec fn is_unread(graph: Graph, id: WorkId) -> Bool {
  graph.works.get(id) is some(work) and work.decision is none
}

pub data Counts { found: Int, accepted: Int, rejected: Int, waiting: Int, suspended: Int }

pub fn Survey.counts(self) -> Counts {
  claim result.found == @graph.works.size
  claim result.accepted + result.rejected + result.waiting + result.suspended == result.found
  spec ids = @graph.works.keys()
  claim result.accepted == ids.count(id => @graph.works.get(id)?.decision is some(:accepted))
  claim result.rejected == ids.count(id => @graph.works.get(id)?.decision is some(:rejected))
  claim result.waiting == ids.count(id => is_unread(@graph, id) and has_trail(@graph, id))
  claim result.suspended == ids.count(id => is_unread(@graph, id) and not has_trail(@graph, id))

  statuses = @graph.works.keys().map(id => @status(id))
  Counts {
    found: @graph.works.size,
    accepted: statuses.count(status => status is :accepted),
    rejected: statuses.count(status => status is :rejected),
    waiting: statuses.count(status => status is :waiting),
    suspended: statuses.count(status => status is :suspended),
  }
}
