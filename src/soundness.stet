// What the proofs of rules.stet say about the stored rows. None of this runs.
part of state

// Since `was`, only this project's works, references and citations have been edited.
pub spec fn State.differs_only_in_catalog(self, was: State, project: Str) -> Bool {
  identical(@projects, was.projects)
    and identical(@seats, was.seats)
    and identical(@judgments, was.judgments)
    and (every key: (Text, Int) {
      if key.0 != project {
        @works.row(key) == was.works.row(key)
          and @merges.row(key) == was.merges.row(key)
          and @references.row(key) == was.references.row(key)
          and @spellings.row(key) == was.spellings.row(key)
      }
    })
    and every key: Citation {
      if key.0 != project { @citations.row(key) == was.citations.row(key) }
    }
}
