// What the proofs of rules.stet say about the stored rows. None of this runs. A new store is sound,
// and every change is proved to leave it so.
part of state

// Since `was`, only this project's works, references, citations and pairs have been edited.
pub spec fn State.differs_only_in_catalog(self, was: State, project: Str) -> Bool {
  identical(@projects, was.projects)
    and identical(@seats, was.seats)
    and identical(@judgments, was.judgments)
    and (every key: (Text, Int) {
      if key.0 != project {
        @works.row(key) == was.works.row(key)
          and @merges.row(key) == was.merges.row(key)
          and @references.row(key) == was.references.row(key)
          and @spellings.row(key) == was.spellings.row(key)
      }
    })
    and every key: Citation {
      if key.0 != project {
        @citations.row(key) == was.citations.row(key) and @apart.row(key) == was.apart.row(key)
      }
    }
}

// A merged id leads straight to a work, and is no longer one.
pub spec fn State.has_sound_merges(self) -> Bool {
  every project: Text {
    every id: WorkId {
      if @merges.row((project, id)) is some(kept) {
        @works.row((project, kept)) is not none and @works.row((project, id)) is none
      }
    }
  }
}

pub spec fn State.has_sound_citations(self) -> Bool {
  every project: Text {
    every from: WorkId {
      every to: WorkId {
        if @citations.row((project, from, to)) is not none {
          from != to
            and @works.row((project, from)) is not none
            and @works.row((project, to)) is not none
        }
      }
    }
  }
}

// A later reference is never led to a work that doesn't exist.
pub spec fn State.has_sound_spellings(self) -> Bool {
  opaque
  every project: Text {
    every number: Int {
      if @spellings.row((project, number)) is some(stored)
          and stored.read(private_rows.read_as(project)) is some(spelling) {
        @meant_by(project, spelling.work) is not none
      }
    }
  }
}

pub spec fn State.has_sound_catalog(self) -> Bool {
  @has_sound_merges() and @has_sound_citations() and @has_sound_spellings()
}

spec fn State.current_id(self, project: Str, id: WorkId) -> WorkId {
  @merges.row((project, id)) else id
}

// The work that an id means, as `work_now` finds it.
pub spec fn State.meant_by(self, project: Str, id: WorkId) -> Work? {
  @works.row((project, @current_id(project, id)))
}

// Every id that meant a work in `was` still does, and that work has kept its readers.
pub spec fn State.keeps_works(self, was: State, project: Str) -> Bool {
  opaque
  every id: WorkId {
    if was.meant_by(project, id) is some(earlier) {
      @meant_by(project, id) is some(work) and every reader: Text {
        if earlier.readers.has(reader) { work.readers.has(reader) }
      }
    }
  }
}

pub spec fn State.keeps_decisions(self, was: State, project: Str) -> Bool {
  opaque
  every id: WorkId {
    if was.meant_by(project, id)?.decision is some(decision) {
      @meant_by(project, id)?.decision == decision
    }
  }
}

// Every id whose work was waiting for the researcher in `was` still means one that is.
pub spec fn State.keeps_doubts(self, was: State, project: Str) -> Bool {
  opaque
  every id: WorkId {
    if was.meant_by(project, id) is some(earlier) and earlier.awaits_researcher() {
      @meant_by(project, id) is some(work) and work.awaits_researcher()
    }
  }
}

// The other projects' works and merged ids are as they were in `was`.
pub spec fn State.leaves_others(self, was: State, project: Str) -> Bool {
  opaque
  every key: (Text, WorkId) {
    if key.0 != project {
      @works.row(key) == was.works.row(key) and @merges.row(key) == was.merges.row(key)
    }
  }
}

pub proof fn others_keep_doubts(before: State, after: State, project: Str) {
  require after.leaves_others(before, project)
  claim every other: Text { other == project or after.keeps_doubts(before, other) }
}

pub proof fn decisions_stand(before: State, after: State, project: Str) {
  claim if before.has_sound_merges()
      and after.leaves_others(before, project)
      and after.keeps_works(before, project)
      and after.keeps_decisions(before, project) {
    every key: (Text, WorkId) {
      if before.works.row(key) is some(was) {
        after.works.row((key.0, after.merges.row(key) else key.1)) is some(work)
          and (was.decision is none or was.decision == work.decision)
      }
    }
  }
}

// No work that's still there has been taken from a reader since `was`.
pub spec fn State.keeps_holds(self, was: State, now: Moment) -> Bool {
  opaque
  every key: (Text, WorkId) {
    (was.merges.row(key) is none or @merges.row(key) is not none)
      and if was.works.row(key) is some(earlier) {
        match @works.row(key) {
          some(work) => every reader: Text {
            if earlier.is_safe_for(reader, now) { work.is_safe_for(reader, now) }
          }
          none => @merges.row(key) is not none
        }
      }
  }
}

// A work that someone had claimed in `was` isn't now claimed by another, unless they've judged it.
spec fn State.takes_no_claim(self, was: State, now: Moment) -> Bool {
  opaque
  every key: (Text, WorkId) {
    if was.works.row(key)?.hold is some(earlier)
        and now < earlier.until
        and @works.row(key) is some(work)
        and work.hold is some(later) {
      later.reader == earlier.reader or work.readers.has(earlier.reader)
    }
  }
}

// A reader's judgment, as opposed to a ruling.
pub spec fn State.reader_judgment(self, project: Str, number: Int) -> Judgment? {
  judgment = try (try @judgments.row((project, number))).read(private_rows.read_as(project))
  if judgment.is_ruling { none } else { judgment }
}

pub spec fn State.ruling(self, project: Str, number: Int) -> Judgment? {
  judgment = try (try @judgments.row((project, number))).read(private_rows.read_as(project))
  if judgment.is_ruling { judgment } else { none }
}

// Every judgment in `was` is still there, and any that's new is a ruling in this project.
pub spec fn State.adds_only_rulings(self, was: State, project: Str) -> Bool {
  every key: (Text, Int) {
    @judgments.row(key) == was.judgments.row(key)
      or (key.0 == project
        and was.judgments.row(key) is none
        and @judgments.row(key) is some(stored)
        and stored.read(private_rows.read_as(project)) is some(judgment)
        and judgment.is_ruling)
  }
}

// Whoever has a judgment of a work is among its readers, even after merges.
spec fn State.lists_readers(self) -> Bool {
  opaque
  every project: Text {
    every number: Int {
      if @reader_judgment(project, number) is some(judgment) {
        @meant_by(project, judgment.work) is some(work) and work.readers.has(judgment.reader)
      }
    }
  }
}

// No judgment that's new since `was` is by someone who has another of the same work, under any id
// that it had then. This looks at the judgments themselves, and not at the work's list of readers.
spec fn State.repeats_no_judgment(self, was: State) -> Bool {
  every project: Text {
    every new: Int {
      every other: Int {
        if new != other
            and was.judgments.row((project, new)) is none
            and @reader_judgment(project, new) is some(a)
            and @reader_judgment(project, other) is some(b)
            and a.reader == b.reader {
          was.current_id(project, a.work) != was.current_id(project, b.work)
        }
      }
    }
  }
}

// The two tables that say which works are apart. A proof then sees at once that an edit to any
// other table leaves that as it was.
pub spec data Pairing {
  apart: store.Table<PairKey, (), store.InMemory, PairIndexes>,
  merges: store.Table<(Text, WorkId), WorkId, store.InMemory, MergeIndexes>,
}

pub spec fn State.pairing(self) -> Pairing { Pairing { apart: @apart, merges: @merges } }

// Each pair is two different ids, of which neither has been merged.
pub spec fn Pairing.is_sound(self) -> Bool {
  opaque
  every project: Text {
    every a: WorkId {
      every b: WorkId {
        if @apart.row((project, a, b)) is not none {
          a < b and @merges.row((project, a)) is none and @merges.row((project, b)) is none
        }
      }
    }
  }
}

pub spec fn Pairing.current_id(self, project: Str, id: WorkId) -> WorkId {
  @merges.row((project, id)) else id
}

pub spec fn Pairing.has_pair(self, project: Str, a: WorkId, b: WorkId) -> Bool {
  @apart.row((project, min(a, b), max(a, b))) is not none
}

// The works that these ids mean are kept apart.
pub spec fn Pairing.is_apart(self, project: Str, a: WorkId, b: WorkId) -> Bool {
  @has_pair(project, @current_id(project, a), @current_id(project, b))
}

pub spec fn Pairing.keeps_apart(self, was: Pairing) -> Bool {
  opaque
  if was.is_sound() {
    @is_sound() and every project: Text {
      every a: WorkId {
        every b: WorkId {
          if was.is_apart(project, a, b) { @is_apart(project, a, b) }
        }
      }
    }
  }
}

// Since `was`, the pairs that had `gone` have been given `kept` in its place.
pub spec fn Pairing.moves_pairs(
  self,
  was: Pairing,
  project: Str,
  gone: WorkId,
  kept: WorkId,
) -> Bool {
  opaque
  every key: PairKey {
    (owner, a, b) = key
    (@apart.row(key) is not none)
      == if owner != project {
        was.apart.row(key) is not none
      } else {
        a < b
          and a != gone
          and b != gone
          and (was.apart.row(key) is not none
            or (a == kept and was.has_pair(project, gone, b))
            or (b == kept and was.has_pair(project, gone, a)))
      }
  }
}

// Since `was`, `gone` and the ids that led to it have come to lead to `kept`.
pub spec fn Pairing.redirects(
  self,
  was: Pairing,
  project: Str,
  gone: WorkId,
  kept: WorkId,
) -> Bool {
  opaque
  every key: (Text, WorkId) {
    @merges.row(key)
      == if key.0 == project and (key.1 == gone or was.merges.row(key) == gone) {
        some(kept)
      } else {
        was.merges.row(key)
      }
  }
}

pub proof fn merging_keeps_apart(
  before: Pairing,
  after: Pairing,
  project: Str,
  gone: WorkId,
  kept: WorkId,
) {
  require gone != kept and not before.has_pair(project, gone, kept)
  require before.merges.row((project, gone)) is none and before.merges.row((project, kept)) is none
  require before.is_sound()
    and after.moves_pairs(before, project, gone, kept)
    and after.redirects(before, project, gone, kept)
  claim after.keeps_apart(before)

  prove after.is_sound()

  // Each pair is still there, with `kept` in place of `gone`.
  prove every a: WorkId {
    every b: WorkId {
      if before.has_pair(project, a, b) {
        after.has_pair(project, if a == gone { kept } else { a }, if b == gone { kept } else { b })
      }
    }
  }
}

// Ids whose works were apart in `was` still mean two works, whether or not those are still apart.
spec fn Pairing.joins_none_apart(self, was: Pairing) -> Bool {
  opaque
  every project: Text {
    every a: WorkId {
      every b: WorkId {
        if was.is_apart(project, a, b) { @current_id(project, a) != @current_id(project, b) }
      }
    }
  }
}

// Since `was`, nothing has been merged, and any pair that has changed is one that this member
// withdrew in their own project.
spec fn State.only_withdraws(self, was: State, member: Str) -> Bool {
  opaque
  identical(@merges, was.merges) and every key: PairKey {
    @apart.row(key) == was.apart.row(key)
      or (@apart.row(key) is none and was.is_researcher(key.0, member))
  }
}

proof fn apart_is_never_joined(before: State, after: State, member: Str) {
  claim if before.pairing().is_sound()
      and (after.pairing().keeps_apart(before.pairing()) or after.only_withdraws(before, member)) {
    after.pairing().is_sound() and after.pairing().joins_none_apart(before.pairing())
  }
}

spec fn State.is_sound(self) -> Bool { @has_sound_catalog() and @lists_readers() }

// If `was` was sound, so is this. Every id still means a work, which has kept its readers. No claim
// has been taken from its reader, and works that were apart still are. Each step of a route that
// edits works claims this.
pub spec fn State.stays_sound_and_keeps_works(self, was: State, project: Str, now: Moment) -> Bool {
  (if was.has_sound_catalog() {
    @has_sound_catalog()
      and @keeps_works(was, project)
      and @keeps_holds(was, now)
      and @pairing().keeps_apart(was.pairing())
  }) and if was.is_sound() { @lists_readers() }
}

pub proof fn new_state_is_sound() { claim State {}.is_sound() and State {}.pairing().is_sound() }
