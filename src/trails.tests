import ./graphs { accepted, rejected, start, survey_of, unread }

test "a loop of accepted papers doesn't keep itself alive" {
  citations = [(1, 2), (2, 3), (3, 4), (4, 3), (4, 5)]
  whole = survey_of([start, accepted, accepted, accepted, unread], citations)
  expect whole.trail(5) == [1, 2, 3, 4, 5] and whole.status(5) == :waiting

  cut = survey_of([start, rejected, accepted, accepted, unread], citations)
  expect cut.trail(2) == [1, 2] and cut.trail(4) is none
  expect cut.counts() == Counts { found: 5, accepted: 3, rejected: 1, waiting: 0, suspended: 1 }
}

test "a starting paper that's rejected begins no trail" {
  survey = survey_of([Work { ..start, decision: :rejected }, unread], [(1, 2)])
  expect survey.status(2) == :suspended
}

test "each trail is a shortest one, in every graph of four accepted papers" {
  pairs = [(1, 2), (1, 3), (1, 4), (2, 3), (2, 4), (3, 2), (3, 4), (4, 2), (4, 3), (4, 1)]
  for chosen in 0..(1 << pairs.size) {
    var citations = List<(WorkId, WorkId)>()
    for at, pair in pairs {
      if (chosen >> at) & 1 == 1 { citations.push(pair) }
    }

    survey = survey_of([start, accepted, accepted, accepted], citations)
    for (from, to) in citations {
      before = survey.depth(from) else continue
      expect survey.depth(to) is some(depth) and depth <= before + 1
      expect survey.trail(from)?.size == before + 1
    }
  }
}
