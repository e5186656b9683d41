// Which works a reader may claim, and which one they're handed next.
import ./ranking
import ./trails { has_trail, Survey }
import ./work { Work, WorkId }

pub table Refusal | message: Literal {
  already_judged  | "you have already judged the work"
  decided         | "the work has already been decided"
  suspended       | "no trail leads to the work"
  for_researcher  | "two readers were unsure, so the researcher decides"
  claimed         | "someone else has claimed the work"
}

pub spec fn is_open_to(survey: Survey, id: WorkId, reader: Str, now: Moment) -> Bool {
  survey.graph.works.get(id) is some(work)
    and work.decision is none
    and not work.readers.has(reader)
    and not work.has_two_doubts()
    and has_trail(survey.graph, id)
    and not (work.hold is some(hold) and now < hold.until and hold.reader != reader)
}

// Returns why this reader may not claim or judge the work, or none if they may.
pub fn refusal(survey: Survey, id: WorkId, reader: Str, now: Moment) -> Refusal? {
  require survey.graph.works.has(id)
  claim (result is none) == is_open_to(survey, id, reader, now)

  work = survey.graph.works[id]
  if work.readers.has(reader) { return :already_judged }
  match survey.status(id) {
    :accepted | :rejected => :decided
    :suspended => :suspended
    :waiting if work.stage() is :researcher => :for_researcher
    :waiting => if work.holder(now) is some(holder) and holder != reader { :claimed } else { none }
  }
}

// Whether this work makes a likely repeat, for the reader, of any that's in an open pair with it.
pub fn is_covered(work: Work, reader: Str, now: Moment) -> Bool {
  work.decision is not none or work.holder(now) is not none or work.readers.has(reader)
}

// Returns the first work in the queue that the reader may claim, and hasn't already. Likely repeats
// come after all the others.
pub fn next(survey: Survey, reader: Str, now: Moment, is_repeat: fn(WorkId) -> Bool) -> WorkId? {
  claim if result is some(id) { is_open_to(survey, id, reader, now) }

  // Nobody is sent away while there's a work that they could read.
  claim if result is none {
    every id: WorkId {
      if is_open_to(survey, id, reader, now) {
        survey.graph.works[id].hold is some(hold) and now < hold.until
      }
    }
  }

  // A likely repeat is only handed out when every such work is one.
  claim if result is some(handed) and is_repeat(handed) {
    every id: WorkId {
      if is_open_to(survey, id, reader, now) and survey.graph.works[id].holder(now) is none {
        is_repeat(id)
      }
    }
  }

  var first_repeat: WorkId? = none
  for place in ranking.queue(survey) {
    is_free = survey.graph.works[place.id].holder(now) is none
    if not is_free or refusal(survey, place.id, reader, now) is not none { continue }
    if not is_repeat(place.id) { return place.id }
    first_repeat = first_repeat else place.id
  }

  first_repeat
}
