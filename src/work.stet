// One distinct work, and what has been decided about it.

// A project numbers its works from 1, in the order that they're found.
pub type WorkId = Int

pub type Verdict = accept | reject | unsure
pub type Decision = accepted | rejected

// A reader's claim on a work. It runs out so that a work isn't stuck with someone who has gone.
pub data Hold { reader: Text, until: Moment }

pub const hold_time = 24h

pub data Work {
  decision: Decision? = none,
  first_decision: Int? = none,  // the number of the judgment that first decided it
  is_start: Bool = false,
  hold: Hold? = none,
  readers: List<Text> = [],  // everyone who has judged it
}

pub fn Work.is_accepted(self) -> Bool { @decision is some(:accepted) }

pub fn Work.holder(self, now: Moment) -> Str? {
  if @hold is some(hold) and now < hold.until { hold.reader } else { none }
}

pub fn Work.decide(edit self, decision: Decision) {
  @decision = decision
  @hold = none
}

pub fn Work.judge(edit self, reader: Str, verdict: Verdict) {
  claim @readers.has(reader)

  @readers.push(reader)
  match verdict {
    :accept => @decide(:accepted)
    :reject => @decide(:rejected)
    :unsure => @hold = none
  }
}

// Who an undecided work is waiting for. The queue has them in this order.
pub type Stage = researcher | second_reading | first_reading

// Every reader of an undecided work was unsure of it.
pub fn Work.stage(self) -> Stage {
  match @readers.size {
    0 => :first_reading
    1 => :second_reading
    else => :researcher
  }
}
