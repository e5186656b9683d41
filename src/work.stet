// One distinct work, and what has been decided about it.

// A project numbers its works from 1, in the order that they're found.
pub type WorkId = Int

pub type Decision = accepted | rejected

pub data Work { decision: Decision? = none, is_start: Bool = false }

pub fn Work.is_accepted(self) -> Bool { @decision is some(:accepted) }
