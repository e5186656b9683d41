// One distinct work, and what has been decided about it.

// A project numbers its works from 1, in the order that they're found.
pub type WorkId = Int

pub type Decision = accepted | rejected

// A reader's claim on a work. It runs out so that a work isn't stuck with someone who has gone.
pub data Hold { reader: Text, until: Moment }

pub const hold_time = 24h

pub data Work { decision: Decision? = none, is_start: Bool = false, hold: Hold? = none }

pub fn Work.is_accepted(self) -> Bool { @decision is some(:accepted) }

pub fn Work.holder(self, now: Moment) -> Str? {
  if @hold is some(hold) and now < hold.until { hold.reader } else { none }
}

pub fn Work.decide(edit self, decision: Decision) {
  @decision = decision
  @hold = none
}
