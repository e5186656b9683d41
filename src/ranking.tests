import ./graphs { accepted, rejected, start, survey_of, unread }

fn scored(survey: Survey) -> List<(WorkId, Int)> {
  queue(survey).map(place => (place.id, place.score))
}

test "a work that more accepted papers cite comes first" {
  survey = survey_of([start, start, unread, unread], [(1, 3), (1, 4), (2, 4)])
  expect scored(survey) == [(4, 1000), (3, 500)]
}

test "one paper whose references keep being accepted outweighs two whose references don't" {
  works = [start, start, start, accepted, accepted, rejected, rejected, unread, unread]
  useful = [(1, 4), (1, 5), (1, 9)]
  useless = [(2, 6), (2, 7), (2, 8), (3, 6), (3, 7), (3, 8)]
  expect scored(survey_of(works, [useful[..], useless[..]].flat_map(part => part)))
    == [(9, 750), (8, 500)]
}

test "a paper that's rejected or has no trail adds nothing" {
  survey = survey_of([start, rejected, accepted, unread, unread], [(1, 4), (2, 4), (3, 4), (3, 5)])
  expect scored(survey) == [(4, 500)]
}

test "a tie goes to the shorter trail, and then the earlier find" {
  works = [start, start, accepted, unread, unread, unread]
  survey = survey_of(works, [(1, 3), (3, 4), (2, 6), (2, 5)])
  expect scored(survey) == [(5, 500), (6, 500), (4, 500)]
}
