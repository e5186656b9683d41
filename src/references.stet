// A reference as someone wrote it, and the keys that say which work it means.
import json { Json }
import unicode
import ./plain_text { is_invisible, without }
import ./surnames
import ./titles

const max_authors = 100
const max_doi_size = 300

pub type Title = Text
  where it.char_count() <= 500 and not unicode.trim(it).is_empty(),
    "must have 1 to 500 characters, and not be blank"

pub type Author = Text where 1 <= it.char_count() <= 200
pub type Authors = List<Author> where it.size <= max_authors
pub type Year = Int where -9999 <= it <= 9999

// A link's query or fragment may hold anything, and be of any length.
pub type SentDoi = Text where is_doi(without_query(it)), "isn't a DOI"

// Earlier builds saved links that had nothing but a query after the slash, and those have no key.
pub type Doi = Text
  where it.size <= max_doi_size and (bare_doi(it) is not none or is_doi(without_query(it))),
    "isn't a DOI"

pub data Reference {
  title: Title? = none,
  authors: Authors = [],
  year: Year? = none,
  doi: Doi? = none,
} where title is not none or doi is not none, "needs a title or a DOI"

pub Reference is Json { writes_null = true }

// A reference in a request, which may have more authors, or a longer link, than is kept.
pub data SentReference {
  title: Title? = none,
  authors: List<Author> = [],
  year: Year? = none,
  doi: SentDoi? = none,
} where title is not none or doi is not none, "needs a title or a DOI"

pub SentReference is Json

pub fn SentReference.kept(self) -> Reference {
  doi = @doi.map(sent => Doi(if sent.size <= max_doi_size { sent } else { without_query(sent) }))
  Reference { title: @title, authors: @authors.first_items(max_authors), year: @year, doi }
}

// A DOI that has nothing but stray marks after its slash is kept as it was written.
pub fn Reference.doi_key(self) -> Text? {
  decoded = try bare_doi(without_query(try @doi))
  doi = bare_doi(without_stray_marks(decoded)) else decoded
  trimmed = without_stray_ending(doi)
  if trimmed.has('/') { trimmed } else { doi }
}

pub fn Reference.title_key(self) -> Text? { titles.key(try @title) }

pub fn Reference.surname_key(self) -> Text? { surnames.key(try @authors.first()) }

// The title, first author and year. A part that's missing only matches one that's missing too, or
// an undated "Annual Report" would join every year's report into one.
pub fn Reference.name_key(self) -> Text? {
  year = if @year is some(known) { "{known}" } else { "" }
  "{year}/{@surname_key() else ""}/{try @title_key()}"
}

// Here a part that's missing is never shared.
pub fn Reference.shares_surname_and_year(self, other: Reference) -> Bool {
  @year is not none
    and @year == other.year
    and @surname_key() is some(ours)
    and other.surname_key() == ours
}

// Adds the parts that only `other` has.
pub fn Reference.completed_by(self, other: Reference) -> Reference {
  Reference {
    title: @title else other.title,
    authors: if @authors.is_empty() { other.authors } else { @authors },
    year: @year else other.year,
    doi: @doi else other.doi,
  }
}

const trailing_punctuation = ascii_set(".,;")

fn is_doi(written: Str) -> Bool {
  written.size <= max_doi_size and bare_doi(written) is not none
}

fn without_label(written: Str) -> Text {
  unicode.trim(written).lower_ascii().trim_prefix("doi:").trim_prefix("doi ").trim()
}

// Returns none if it isn't a link to doi.org.
fn link_path(text: Str) -> Str? {
  host = text.trim_prefix("https://").trim_prefix("http://").trim_prefix("dx.").trim_prefix("www.")
  host.strip_prefix("doi.org/")
}

// Returns a DOI in lower case, without its label, its link or the end of its sentence.
fn bare_doi(written: Str) -> Text? {
  text = without_label(written)
  unlinked: Text = if link_path(text) is some(path) {
    (try (try path.percent_decode()).utf8()).lower_ascii()
  } else {
    text
  }

  doi = unlinked.trim_chars(trailing_punctuation)
  (prefix, suffix) = doi.cut('/')
  registrant = try prefix.strip_prefix("10.")
  is_number = not registrant.is_empty() and registrant.bytes.all(b => b.is_digit() or b == '.')
  if not is_number or (try suffix).is_empty() or doi.chars.any(c => c.is_space()) { return none }
  doi
}

// Removes a link's query and fragment. This comes before decoding, since a ? or a # that's encoded
// is the DOI's own.
fn without_query(written: Str) -> Str {
  if link_path(without_label(written)) is none { return written }

  link = unicode.trim(written)
  for at, byte in link.bytes {
    if byte == '?' or (byte == '#' and is_fragment(link[at + 1..])) { return link[..at] }
  }

  written
}

const query_or_fragment = ascii_set("?#")

// Many DOIs end in a # of their own, so this looks at what follows one.
fn is_fragment(after: Str) -> Bool {
  end = after.find_in(query_or_fragment)
  text = after[..end else after.size].percent_decode() else return true
  not text.chars.all(c => is_unseen(c) or (end is none and c is '.' | ',' | ';' | '/' | ')'))
}

fn is_unseen(c: Char) -> Bool { c == '\\' or is_invisible(c) }

// Removes what copying adds to a DOI: invisible characters, backslashes and typeset dashes.
fn without_stray_marks(doi: Str) -> Text {
  unicode.split_where(without(doi, c => is_unseen(c)), c => is_dash(c)).join("-")
}

// The second is the minus sign.
fn is_dash(c: Char) -> Bool { unicode.category(c).label == "Pd" or c == '\u{2212}' }

// Removes any closing slashes, punctuation and brackets that weren't opened, in whatever order.
fn without_stray_ending(doi: Str) -> Text {
  var unclosed = 0, end: Size = 0
  for at, byte in doi.bytes {
    if byte == '/' or trailing_punctuation.has(byte) or (byte == ')' and unclosed == 0) { continue }
    if byte == '(' { unclosed += 1 }
    if byte == ')' { unclosed -= 1 }
    end = at + 1
  }

  doi.first_bytes(end)
}
