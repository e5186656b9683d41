// What the proofs of rules.stet say about the stored rows. None of this runs.
part of state

// Since `was`, only this project's works, references and citations have been edited.
pub spec fn State.differs_only_in_catalog(self, was: State, project: Str) -> Bool {
  identical(@projects, was.projects)
    and identical(@seats, was.seats)
    and identical(@judgments, was.judgments)
    and (every key: (Text, Int) {
      if key.0 != project {
        @works.row(key) == was.works.row(key)
          and @merges.row(key) == was.merges.row(key)
          and @references.row(key) == was.references.row(key)
          and @spellings.row(key) == was.spellings.row(key)
      }
    })
    and every key: Citation {
      if key.0 != project { @citations.row(key) == was.citations.row(key) }
    }
}

// A merged id leads straight to a work, and is no longer one.
pub spec fn State.has_sound_merges(self) -> Bool {
  every project: Text {
    every id: WorkId {
      if @merges.row((project, id)) is some(kept) {
        @works.row((project, kept)) is not none and @works.row((project, id)) is none
      }
    }
  }
}

pub spec fn State.has_sound_citations(self) -> Bool {
  every project: Text {
    every from: WorkId {
      every to: WorkId {
        if @citations.row((project, from, to)) is not none {
          from != to
            and @works.row((project, from)) is not none
            and @works.row((project, to)) is not none
        }
      }
    }
  }
}

// A later reference is never led to a work that doesn't exist.
pub spec fn State.has_sound_spellings(self) -> Bool {
  every project: Text {
    every number: Int {
      if @spellings.row((project, number)) is some(stored)
          and stored.read(private_rows.read_as(project)) is some(spelling) {
        @meant_by(project, spelling.work) is not none
      }
    }
  }
}

pub spec fn State.has_sound_catalog(self) -> Bool {
  @has_sound_merges() and @has_sound_citations() and @has_sound_spellings()
}

// The work that an id means, as `work_now` finds it.
pub spec fn State.meant_by(self, project: Str, id: WorkId) -> Work? {
  @works.row((project, @merges.row((project, id)) else id))
}

// Every id that meant a work in `was` still does.
pub spec fn State.keeps_works(self, was: State, project: Str) -> Bool {
  every id: WorkId {
    if was.meant_by(project, id) is not none { @meant_by(project, id) is not none }
  }
}

pub proof fn new_state_is_sound() { claim State {}.has_sound_catalog() }
