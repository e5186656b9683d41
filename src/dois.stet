// Reading a DOI, so that the ways of writing one have the same key.
import unicode
import ./plain_text { is_invisible, without }

const max_doi_size = 300

// A link's query or fragment may hold anything, and be of any length.
pub type SentDoi = Text where is_doi(without_query(it)), "isn't a DOI"

// Earlier builds saved links that had nothing but a query after the slash, and those have no key.
pub type Doi = Text
  where it.size <= max_doi_size and (bare_doi(it) is not none or is_doi(without_query(it))),
    "isn't a DOI"

fn is_doi(written: Str) -> Bool {
  written.size <= max_doi_size and bare_doi(written) is not none
}

// A link is kept as it was sent, unless its query or fragment makes it too long.
pub fn kept(sent: SentDoi) -> Doi {
  Doi(if sent.size <= max_doi_size { sent } else { without_query(sent) })
}

// A DOI that has nothing but stray marks after its slash is kept as it was written.
pub fn key(written: Doi) -> Text? {
  // A link may have encoded its stray marks, so they can only be removed once it's decoded.
  decoded = try bare_doi(without_query(written))

  // What's left is read again, since it may now end in punctuation, or no longer be a DOI.
  doi = bare_doi(without_stray_marks(decoded)) else decoded
  trimmed = without_stray_ending(doi)
  if trimmed.has('/') { trimmed } else { doi }
}

const trailing_punctuation = ascii_set(".,;")

// Returns a DOI in lower case, without its label, its link or the end of its sentence.
fn bare_doi(written: Str) -> Text? {
  text = without_label(written)
  unlinked: Text = if link_path(text) is some(path) {
    (try (try path.percent_decode()).utf8()).lower_ascii()
  } else {
    text
  }

  doi = unlinked.trim_chars(trailing_punctuation)
  (prefix, suffix) = doi.cut('/')
  registrant = try prefix.strip_prefix("10.")
  is_number = not registrant.is_empty() and registrant.bytes.all(b => b.is_digit() or b == '.')
  if not is_number or (try suffix).is_empty() or doi.chars.any(c => c.is_space()) { return none }
  doi
}

fn without_label(written: Str) -> Text {
  unicode.trim(written).lower_ascii().trim_prefix("doi:").trim_prefix("doi ").trim()
}

// Returns none if it isn't a link to doi.org.
fn link_path(text: Str) -> Str? {
  host = text.trim_prefix("https://").trim_prefix("http://").trim_prefix("dx.").trim_prefix("www.")
  host.strip_prefix("doi.org/")
}

// Removes a link's query and fragment. This comes before decoding, since a ? or a # that's encoded
// is the DOI's own.
fn without_query(written: Str) -> Str {
  if link_path(without_label(written)) is none { return written }

  link = unicode.trim(written)
  for at, byte in link.bytes {
    if byte == '?' or (byte == '#' and is_fragment(link[at + 1..])) { return link[..at] }
  }

  written
}

const query_or_fragment = ascii_set("?#")

// Many DOIs end in a # of their own, so this looks at what follows one.
fn is_fragment(after: Str) -> Bool {
  end = after.find_in(query_or_fragment)
  text = after[..end else after.size].percent_decode() else return true
  not text.chars.all(c => is_unseen(c) or (end is none and is_closing_mark(c)))
}

// Removes what copying adds to a DOI: invisible characters, backslashes and typeset dashes.
fn without_stray_marks(doi: Str) -> Text {
  unicode.split_where(without(doi, c => is_unseen(c)), c => is_dash(c)).join("-")
}

fn is_unseen(c: Char) -> Bool { c == '\\' or is_invisible(c) }

// The second is the minus sign.
fn is_dash(c: Char) -> Bool { unicode.category(c).label == "Pd" or c == '\u{2212}' }

// Removes the closing marks at its end, in whatever order, but not a bracket that was opened.
fn without_stray_ending(doi: Str) -> Text {
  var unclosed = 0, end: Size = 0
  for at, byte in doi.bytes {
    is_paired = byte == ')' and unclosed > 0
    if is_closing_mark(Char(byte)) and not is_paired { continue }
    if byte == '(' { unclosed += 1 }
    if is_paired { unclosed -= 1 }
    end = at + 1
  }

  doi.first_bytes(end)
}

// These may follow a DOI in a sentence or a link, without being part of it.
fn is_closing_mark(c: Char) -> Bool { c is '.' | ',' | ';' | '/' | ')' }
