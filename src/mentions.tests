// The references that the scenes share, and those that agreement.tests draws from.
import unicode
import ./model { Name, Parts, Written }

pub const mice = Parts {
  title: "Dreams of mice",
  authors: ["Berg, J."],
  year: 2001,
  doi: "10.1000/182",
}

pub const nurses = Parts { title: "Shift work in nurses", authors: ["Okafor, N."], year: 2010 }

// Lookalikes of those two.
pub const undated = Parts { ..mice, year: none, doi: none }
pub const review = Parts { ..mice, title: "Dreams of mice: a review", doi: none }
pub const typo = Parts { ..nurses, title: "Shift work in nurces" }

// There are only six papers, so that random citations often repeat and form loops.
pub table Paper | author: Text? | year: Int? {
  a             | none          | none
  b             | "Berg"        | 2001
  c             | "Berg"        | 2001
  d             | "Li"          | 2002
  e             | "Li"          | none
  f             | none          | 2001
}

pub type Form = title | doi | both

// A part that's taken from another paper. That may leave out the author or the year.
pub type Slip = doi_of(Paper) | author_of(Paper) | year_of(Paper)

// One way to refer to a paper. An ornate one is spelled differently, and has a second author.
pub data Mention { paper: Paper, form: Form, is_ornate: Bool = false, slip: Slip? = none }

pub fn Mention.written(self) -> Written {
  // No two papers' titles are within two typos of each other.
  title: Text? = if @form is :doi { none } else { @paper.name.repeat(3) }
  surname = if @slip is some(:author_of(other)) { other.author } else { @paper.author }
  year = if @slip is some(:year_of(other)) { other.year } else { @paper.year }
  doi: Text? = match (@form, @slip) {
    (:title, _) => none
    (_, some(:doi_of(other))) => other.name
    else => @paper.name
  }

  var parts = Parts { year }
  if @is_ornate {
    parts.title = title.map(word => "The paper: {word.upper_ascii()}.")
    parts.doi = doi.map(word => "doi:10.1/{word.upper_ascii()}")
    if surname is some(word) { parts.authors = ["Jan {word}", "Okafor, N."] }
  } else {
    parts.title = title.map(word => "Paper {word}")
    parts.doi = doi.map(word => "10.1/{word}")
    if surname is some(word) { parts.authors = ["{word}, J."] }
  }

  Written { name: Name { title, surname, year }, doi, parts }
}

pub fn in_each_case(text: Str) -> List<Text> { [text, unicode.upper(text), unicode.lower(text)] }
