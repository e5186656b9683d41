// A reference as someone wrote it, and the keys that say which work it means.
import json { Json }
import unicode
import ./dois { Doi, SentDoi }
import ./surnames
import ./titles

const max_authors = 100

pub type Title = Text
  where it.char_count() <= 500 and not unicode.trim(it).is_empty(),
    "must have 1 to 500 characters, and not be blank"

pub type Author = Text where 1 <= it.char_count() <= 200
pub type Authors = List<Author> where it.size <= max_authors
pub type Year = Int where -9999 <= it <= 9999

pub data Reference {
  title: Title? = none,
  authors: Authors = [],
  year: Year? = none,
  doi: Doi? = none,
} where title is not none or doi is not none, "needs a title or a DOI"

pub Reference is Json { writes_null = true }

// A reference in a request, which may have more authors, or a longer link, than is kept.
pub data SentReference {
  title: Title? = none,
  authors: List<Author> = [],
  year: Year? = none,
  doi: SentDoi? = none,
} where title is not none or doi is not none, "needs a title or a DOI"

pub SentReference is Json

pub fn SentReference.kept(self) -> Reference {
  doi = @doi.map(sent => dois.kept(sent))
  Reference { title: @title, authors: @authors.first_items(max_authors), year: @year, doi }
}

pub fn Reference.doi_key(self) -> Text? { dois.key(try @doi) }

pub fn Reference.title_key(self) -> Text? { titles.key(try @title) }

pub fn Reference.surname_key(self) -> Text? { surnames.key(try @authors.first()) }

// The title, first author and year. A part that's missing only matches one that's missing too, or
// an undated "Annual Report" would join every year's report into one.
pub fn Reference.name_key(self) -> Text? {
  year = if @year is some(known) { "{known}" } else { "" }
  "{year}/{@surname_key() else ""}/{try @title_key()}"
}

// Here a part that's missing is never shared.
pub fn Reference.shares_surname_and_year(self, other: Reference) -> Bool {
  @year is not none
    and @year == other.year
    and @surname_key() is some(ours)
    and other.surname_key() == ours
}

// Adds the parts that only `other` has.
pub fn Reference.completed_by(self, other: Reference) -> Reference {
  Reference {
    title: @title else other.title,
    authors: if @authors.is_empty() { other.authors } else { @authors },
    year: @year else other.year,
    doi: @doi else other.doi,
  }
}
