// A reference as someone wrote it, and the keys that say which work it means.
import json { Json }
import unicode
import ./bibtex
import ./plain_text { fold, is_invisible, split_words, without }
import ./titles

const max_authors = 100
const max_doi_size = 300

pub type Title = Text
  where it.char_count() <= 500 and not unicode.trim(it).is_empty(),
    "must have 1 to 500 characters, and not be blank"

pub type Author = Text where 1 <= it.char_count() <= 200
pub type Authors = List<Author> where it.size <= max_authors
pub type Year = Int where -9999 <= it <= 9999

// A link's query or fragment may hold anything, and be of any length.
pub type SentDoi = Text where is_doi(without_query(it)), "isn't a DOI"

// Earlier builds saved links that had nothing but a query after the slash, and those have no key.
pub type Doi = Text
  where it.size <= max_doi_size and (bare_doi(it) is not none or is_doi(without_query(it))),
    "isn't a DOI"

pub data Reference {
  title: Title? = none,
  authors: Authors = [],
  year: Year? = none,
  doi: Doi? = none,
} where title is not none or doi is not none, "needs a title or a DOI"

pub Reference is Json { writes_null = true }

// A reference in a request, which may have more authors, or a longer link, than is kept.
pub data SentReference {
  title: Title? = none,
  authors: List<Author> = [],
  year: Year? = none,
  doi: SentDoi? = none,
} where title is not none or doi is not none, "needs a title or a DOI"

pub SentReference is Json

pub fn SentReference.kept(self) -> Reference {
  doi = @doi.map(sent => Doi(if sent.size <= max_doi_size { sent } else { without_query(sent) }))
  Reference { title: @title, authors: @authors.first_items(max_authors), year: @year, doi }
}

// A DOI that has nothing but stray marks after its slash is kept as it was written.
pub fn Reference.doi_key(self) -> Text? {
  decoded = try bare_doi(without_query(try @doi))
  doi = bare_doi(without_stray_marks(decoded)) else decoded
  trimmed = without_stray_ending(doi)
  if trimmed.has('/') { trimmed } else { doi }
}

pub fn Reference.title_key(self) -> Text? { titles.key(try @title) }

pub fn Reference.surname_key(self) -> Text? { surname(try @authors.first()) }

// The title, first author and year. A part that's missing only matches one that's missing too, or
// an undated "Annual Report" would join every year's report into one.
pub fn Reference.name_key(self) -> Text? {
  year = if @year is some(known) { "{known}" } else { "" }
  "{year}/{@surname_key() else ""}/{try @title_key()}"
}

// Here a part that's missing is never shared.
pub fn Reference.shares_surname_and_year(self, other: Reference) -> Bool {
  @year is not none
    and @year == other.year
    and @surname_key() is some(ours)
    and other.surname_key() == ours
}

// Adds the parts that only `other` has.
pub fn Reference.completed_by(self, other: Reference) -> Reference {
  Reference {
    title: @title else other.title,
    authors: if @authors.is_empty() { other.authors } else { @authors },
    year: @year else other.year,
    doi: @doi else other.doi,
  }
}

const trailing_punctuation = ascii_set(".,;")

fn is_doi(written: Str) -> Bool {
  written.size <= max_doi_size and bare_doi(written) is not none
}

fn without_label(written: Str) -> Text {
  unicode.trim(written).lower_ascii().trim_prefix("doi:").trim_prefix("doi ").trim()
}

// Returns none if it isn't a link to doi.org.
fn link_path(text: Str) -> Str? {
  host = text.trim_prefix("https://").trim_prefix("http://").trim_prefix("dx.").trim_prefix("www.")
  host.strip_prefix("doi.org/")
}

// Returns a DOI in lower case, without its label, its link or the end of its sentence.
fn bare_doi(written: Str) -> Text? {
  text = without_label(written)
  unlinked: Text = if link_path(text) is some(path) {
    (try (try path.percent_decode()).utf8()).lower_ascii()
  } else {
    text
  }

  doi = unlinked.trim_chars(trailing_punctuation)
  (prefix, suffix) = doi.cut('/')
  registrant = try prefix.strip_prefix("10.")
  is_number = not registrant.is_empty() and registrant.bytes.all(b => b.is_digit() or b == '.')
  if not is_number or (try suffix).is_empty() or doi.chars.any(c => c.is_space()) { return none }
  doi
}

// Removes a link's query and fragment. This comes before decoding, since a ? or a # that's encoded
// is the DOI's own.
fn without_query(written: Str) -> Str {
  if link_path(without_label(written)) is none { return written }

  link = unicode.trim(written)
  for at, byte in link.bytes {
    if byte == '?' or (byte == '#' and is_fragment(link[at + 1..])) { return link[..at] }
  }

  written
}

const query_or_fragment = ascii_set("?#")

// Many DOIs end in a # of their own, so this looks at what follows one.
fn is_fragment(after: Str) -> Bool {
  end = after.find_in(query_or_fragment)
  text = after[..end else after.size].percent_decode() else return true
  not text.chars.all(c => is_unseen(c) or (end is none and c is '.' | ',' | ';' | '/' | ')'))
}

fn is_unseen(c: Char) -> Bool { c == '\\' or is_invisible(c) }

// Removes what copying adds to a DOI: invisible characters, backslashes and typeset dashes.
fn without_stray_marks(doi: Str) -> Text {
  unicode.split_where(without(doi, c => is_unseen(c)), c => is_dash(c)).join("-")
}

// The second is the minus sign.
fn is_dash(c: Char) -> Bool { unicode.category(c).label == "Pd" or c == '\u{2212}' }

// Removes any closing slashes, punctuation and brackets that weren't opened, in whatever order.
fn without_stray_ending(doi: Str) -> Text {
  var unclosed = 0, end: Size = 0
  for at, byte in doi.bytes {
    if byte == '/' or trailing_punctuation.has(byte) or (byte == ')' and unclosed == 0) { continue }
    if byte == '(' { unclosed += 1 }
    if byte == ')' { unclosed -= 1 }
    end = at + 1
  }

  doi.first_bytes(end)
}

// Returns the surname's last word, which is "berg" in "van der Berg, J.", "Jan van der Berg" and
// "van der Berg JA et al."
fn surname(author: Str) -> Text? {
  typed = unicode.nfkc(without(bibtex.decode(author), c => is_inside_name(c)))
  parts = unicode.split_where(typed, c => is_comma(c))
  words = name_words(parts[0])
  is_mixed = is_mixed_case(words)
  for at, word in reverse words {
    if not is_initials(word, is_mixed) or is_short_surname(words, at, parts[1..]) {
      return fold(word)
    }
  }

  fold(try (words.first_where(word => word.char_count() > 1) else words.first()))
}

// NFKC turns every other width of these, such as the full-width comma, into one of them.
fn is_comma(c: Char) -> Bool { c is ',' | '、' | '،' }

// Those that are common surnames too, such as Le and Du, are left out.
const particles: List<Text> = [
  "da", "de", "del", "den", "der", "dos", "la", "ten", "ter", "van", "von",
]

// Whether a word that looks like initials is a surname, as in "de WIT J" and "LE ROY, Jean".
// `later_parts` are what follows each comma.
fn is_short_surname(words: [Text], at: Size, later_parts: [Str]) -> Bool {
  if words[at].char_count() == 1 { return false }
  previous = words[..at].last() else ""
  if particles.has(previous) { return true }
  if at < words.size - 1 { return false }

  next =
    later_parts.map(part => name_words(part)).first_where(part => is_name(part)) else return false
  particles.has(fold(previous)) or not is_name_and_initials(next)
}

// Like a suffix, these may follow a comma without being anyone's name.
const not_names: List<Text> = ["et", "and", "editor", "editors", "ii", "iv", "md", "phd"]

fn is_name(words: [Text]) -> Bool {
  first = fold(words.first() else return false)
  not (suffixes.has(first) or not_names.has(first) or first.chars.any(c => c.is_digit()))
}

// After a comma, "Okafor M" is taken for a second author, and so is "Jan A."
fn is_name_and_initials(words: [Text]) -> Bool {
  is_mixed = is_mixed_case(words)
  are_initials = words.map(word => is_initials(word, is_mixed))
  are_initials.has(false) and are_initials.last() == true
}

fn is_mixed_case(words: [Text]) -> Bool {
  letters = words.join("")
  letters.chars.any(c => unicode.is_lower(c)) and letters.chars.any(c => unicode.is_upper(c))
}

// The words of one part of a name, without "(Ed.)", "Jr." or "et al."
fn name_words(name: Str) -> List<Text> {
  var words = split_words(outside_brackets(name))
  if words.is_empty() { words = split_words(name) }

  folded = words.map(word => fold(word))
  for at in 1..folded.size {
    if folded[at..] is ["et", "al" | "alii", ..] | ["and", "others", ..] {
      words.truncate(at)
      break
    }
  }

  while words.size > 1 and suffixes.has(folded[words.size - 1]) { _ = words.pop() }
  words
}

const suffixes: List<Text> = ["jr", "sr", "2nd", "3rd", "4th", "iii", "ed", "eds"]

// Apostrophes, stray accents and soft hyphens don't end a word.
fn is_inside_name(c: Char) -> Bool {
  c is '‘' | 'ʼ' | '´' | '`' | '\\' | '"' | '^' or is_invisible(c)
}

fn outside_brackets(text: Str) -> Text {
  var outside = "", is_inside = false
  for c in text.chars {
    if not is_inside { outside.push_char(c) }
    if c is '(' | '[' | ')' | ']' { is_inside = c is '(' | '[' }
  }

  outside
}

const short_surnames: List<Text> = [
  "do", "du", "fu", "gu", "he", "ho", "hu", "ko", "le", "li", "lu", "ma", "ng", "oh", "qi", "su",
  "vu", "wu", "xu", "ye", "yu",
]

// Where a name is all in one case, its capitals don't show which word is the initials. So "JA" and
// "FHC" are taken for initials, and "LI" and "DOE" for surnames.
fn is_initials(word: Str, name_is_mixed_case: Bool) -> Bool {
  if not word.chars.all(c => unicode.is_upper(c) or unicode.is_lower(c)) { return false }

  match word.char_count() {
    1 => true
    2 | 3 if name_is_mixed_case => word.chars.all(c => unicode.is_upper(c))
    2 => not short_surnames.has(fold(word))
    3 => word.is_ascii() and word.lower_ascii().find_in(vowels) is none
    else => false
  }
}

const vowels = ascii_set("aeiouy")
