// One distinct work, and what has been decided about it.

// A project numbers its works from 1, in the order that they're found.
pub type WorkId = Int

pub type Verdict = accept | reject | unsure
pub type Decision = accepted | rejected

// A reader's claim on a work. It runs out so that a work isn't stuck with someone who has gone.
pub data Hold { reader: Text, until: Moment }

pub const hold_time = 24h

pub data Work {
  decision: Decision? = none,
  first_decision: Int? = none,  // the number of the judgment that first decided it
  is_start: Bool = false,
  hold: Hold? = none,
  readers: List<Text> = [],  // everyone who has judged it

  // While it's undecided, the readers who only ever accepted or rejected it, before it was sent
  // back. Once it's decided, only its judgments say who was unsure.
  sure_readers: List<Text> = [],
}

pub fn Work.is_accepted(self) -> Bool { @decision is some(:accepted) }

pub fn Work.holder(self, now: Moment) -> Str? {
  if @hold is some(hold) and now < hold.until { hold.reader } else { none }
}

pub fn Work.decide(edit self, decision: Decision) {
  @decision = decision
  @hold = none
}

pub fn Work.judge(edit self, reader: Str, verdict: Verdict) {
  claim @readers == old @readers + [reader] and @hold is none
  claim @sure_readers == old @sure_readers
  claim match verdict {
    :accept => @decision is some(:accepted)
    :reject => @decision is some(:rejected)
    :unsure => @decision == old @decision
  }

  @readers.push(reader)
  match verdict {
    :accept => @decide(:accepted)
    :reject => @decide(:rejected)
    :unsure => @hold = none
  }
}

// Makes it unread again. Its readers stay, so that none of them judges it twice.
pub fn Work.reopen(edit self, doubters: Set<Text>) {
  claim @decision is none and @first_decision is none
  claim @readers == old @readers and @is_start == old @is_start and @hold == old @hold
  claim every reader: Text {
    @is_doubted_by(reader) == (@readers.has(reader) and doubters.has(reader))
  }

  @decision = none
  @first_decision = none
  @sure_readers = @readers.filter(reader => not doubters.has(reader))
}

// Who an undecided work is waiting for. The queue has them in this order.
pub type Stage = researcher | second_reading | first_reading

// Whether this reader was ever unsure of an undecided work.
pub fn Work.is_doubted_by(self, reader: Str) -> Bool {
  @readers.has(reader) and not @sure_readers.has(reader)
}

pub spec fn Work.has_two_doubts(self) -> Bool {
  any a in @readers {
    any b in @readers { a != b and @is_doubted_by(a) and @is_doubted_by(b) }
  }
}

pub fn Work.stage(self) -> Stage {
  claim (result is :first_reading) == every reader in @readers { not @is_doubted_by(reader) }
  claim (result is :researcher) == @has_two_doubts()

  first = @readers.first_where(reader => @is_doubted_by(reader)) else return :first_reading
  has_second = @readers.any(reader => reader != first and @is_doubted_by(reader))
  if has_second { :researcher } else { :second_reading }
}

// Two different readers were unsure of it, and nobody has decided it since.
pub fn Work.awaits_researcher(self) -> Bool {
  claim result == (@decision is none and @has_two_doubts())

  @decision is none and @stage() is :researcher
}

// A claim is of use while it runs, if its holder could still judge the work.
spec fn is_of_use(hold: Hold?, work: Work, now: Moment) -> Bool {
  hold is some(held)
    and now < held.until
    and work.decision is none
    and not work.has_two_doubts()
    and not work.readers.has(held.reader)
}

// Nobody else can have taken the work from this reader: they hold it, they've judged it, or it's
// past anyone's reading.
pub spec fn Work.is_safe_for(self, reader: Str, now: Moment) -> Bool {
  @readers.has(reader) or match @hold {
    some(hold) => hold.reader == reader and now < hold.until
    none => @decision is not none or @has_two_doubts()
  }
}

// Returns what's known of two entries for one work, or none if their decisions differ.
pub fn Work.merged_with(self, other: Work, now: Moment) -> Work? {
  claim (result is none) == (@decision is some(a) and other.decision is some(b) and a != b)
  claim if result is some(merged) {
    (@decision is none or merged.decision == @decision)
      and (other.decision is none or merged.decision == other.decision)
      and (merged.decision is none) == (@decision is none and other.decision is none)
      and merged.is_start == (@is_start or other.is_start)
      and every reader: Text {
        merged.readers.has(reader) == (@readers.has(reader) or other.readers.has(reader))
      }
  }

  // A reader of both entries counts once, so their doubt still goes to a second reader.
  claim every reader: Text {
    if result is some(merged)
        and @readers.count_of(reader) <= 1
        and other.readers.count_of(reader) <= 1 {
      merged.readers.count_of(reader) <= 1
    }
  }

  // A doubt of either entry stands, even if its reader was sure of the other.
  claim every reader: Text {
    if result is some(merged) {
      merged.is_doubted_by(reader) == (@is_doubted_by(reader) or other.is_doubted_by(reader))
    }
  }

  claim if result is some(merged) {
    merged.first_decision == match (@first_decision, other.first_decision) {
      (some(a), some(b)) => some(min(a, b))
      (a, b) => a else b
    }
  }

  claim if result is some(merged) {
    merged.hold
      == if is_of_use(@hold, merged, now) {
        @hold
      } else if is_of_use(other.hold, merged, now) {
        other.hold
      } else {
        none
      }
  }

  claim every reader: Text {
    if result is some(merged) and @is_safe_for(reader, now) { merged.is_safe_for(reader, now) }
  }

  claim if result is some(merged)
      and merged.decision is none
      and (@awaits_researcher() or other.awaits_researcher()) {
    merged.awaits_researcher()
  }

  if @decision is some(ours) and other.decision is some(theirs) and ours != theirs { return none }

  readers = @readers + other.readers.filter(reader => not @readers.has(reader))
  var merged = Work {
    decision: @decision else other.decision,
    first_decision: [@first_decision, other.first_decision].filter_map(turn => turn).min(),
    is_start: @is_start or other.is_start,
    readers,
    sure_readers: readers.filter(
      reader => not (@is_doubted_by(reader) or other.is_doubted_by(reader))
    ),
  }

  // One claim carries over, if its holder could still judge the work.
  if merged.decision is none and merged.stage() is not :researcher {
    holds = [@hold, other.hold].filter_map(hold => hold)
    merged.hold =
      holds.first_where(hold => now < hold.until and not merged.readers.has(hold.reader))
  }

  merged
}
