// How much one researcher or project may store. rules.stet holds every change to these.

// A request that would go past the `most` gets 409, with the message.
pub table Quota | most: Int | message: Literal {
  projects      | 100       | "A researcher can have 100 projects."
  seats         | 100       | "A team can have 100 members."
  works         | 50_000    | "A project can have 50,000 works."
  citations     | 200_000   | "A project can have 200,000 citations."
  spellings     | 200_000   | "A project can have 200,000 spellings."
  judgments     | 200_000   | "A project can have 200,000 judgments."
  pairs_apart   | 200_000   | "A project can keep 200,000 pairs apart."
}
