// Finding the surname in an author's name, whatever its style.
import unicode
import ./bibtex
import ./plain_text { fold, is_invisible, split_words, without }

// Returns the surname's last word, which is "berg" in "van der Berg, J.", "Jan van der Berg" and
// "van der Berg JA et al."
pub fn key(author: Str) -> Text? {
  typed = unicode.nfkc(without(bibtex.decode(author), c => is_inside_name(c)))
  parts = unicode.split_where(typed, c => is_comma(c))
  words = name_words(parts[0])
  is_mixed = is_mixed_case(words)
  for at, word in reverse words {
    if not is_initials(word, is_mixed) or is_placed_as_surname(words, at, parts[1..]) {
      return fold(word)
    }
  }

  fold(try (words.first_where(word => word.char_count() > 1) else words.first()))
}

// Apostrophes, stray accents and soft hyphens don't end a word.
fn is_inside_name(c: Char) -> Bool {
  c is '‘' | 'ʼ' | '´' | '`' | '\\' | '"' | '^' or is_invisible(c)
}

// NFKC turns every other width of these, such as the full-width comma, into one of them.
fn is_comma(c: Char) -> Bool { c is ',' | '、' | '،' }

const suffixes: List<Text> = ["jr", "sr", "2nd", "3rd", "4th", "iii", "ed", "eds"]

// The words of one part of a name, without "(Ed.)", "Jr." or "et al."
fn name_words(name: Str) -> List<Text> {
  var words = split_words(outside_brackets(name))
  if words.is_empty() { words = split_words(name) }

  folded = words.map(word => fold(word))
  for at in 1..folded.size {
    if folded[at..] is ["et", "al" | "alii", ..] | ["and", "others", ..] {
      words.truncate(at)
      break
    }
  }

  while words.size > 1 and suffixes.has(folded[words.size - 1]) { _ = words.pop() }
  words
}

fn outside_brackets(text: Str) -> Text {
  var outside = "", is_inside = false
  for c in text.chars {
    if not is_inside { outside.push_char(c) }
    if c is '(' | '[' | ')' | ']' { is_inside = c is '(' | '[' }
  }

  outside
}

fn is_mixed_case(words: [Text]) -> Bool {
  letters = words.join("")
  letters.chars.any(c => unicode.is_lower(c)) and letters.chars.any(c => unicode.is_upper(c))
}

const two_letter_surnames: List<Text> = [
  "do", "du", "fu", "gu", "he", "ho", "hu", "ko", "le", "li", "lu", "ma", "ng", "oh", "qi", "su",
  "vu", "wu", "xu", "ye", "yu",
]

const vowels = ascii_set("aeiouy")

// Where a name is all in one case, its capitals don't show which word is the initials. So "JA" and
// "FHC" are taken for initials, and "LI" and "DOE" for surnames.
fn is_initials(word: Str, name_is_mixed_case: Bool) -> Bool {
  if not word.chars.all(c => unicode.is_upper(c) or unicode.is_lower(c)) { return false }

  match word.char_count() {
    1 => true
    2 | 3 if name_is_mixed_case => word.chars.all(c => unicode.is_upper(c))
    2 => not two_letter_surnames.has(fold(word))
    3 => word.is_ascii() and word.lower_ascii().find_in(vowels) is none
    else => false
  }
}

// Those that are common surnames too, such as Le and Du, are left out.
const particles: List<Text> = [
  "da", "de", "del", "den", "der", "dos", "la", "ten", "ter", "van", "von",
]

// Whether a word that looks like initials stands where only a surname would, as in "de WIT J" and
// "LE ROY, Jean". `later_parts` are what follows each comma.
fn is_placed_as_surname(words: [Text], at: Size, later_parts: [Str]) -> Bool {
  if words[at].char_count() == 1 { return false }
  previous = words[..at].last() else ""
  if particles.has(previous) { return true }
  if at < words.size - 1 { return false }

  next =
    later_parts.map(part => name_words(part)).first_where(part => is_name(part)) else return false
  particles.has(fold(previous)) or not is_name_and_initials(next)
}

// Like a suffix, these may follow a comma without being anyone's name.
const not_names: List<Text> = ["et", "and", "editor", "editors", "ii", "iv", "md", "phd"]

fn is_name(words: [Text]) -> Bool {
  first = fold(words.first() else return false)
  not (suffixes.has(first) or not_names.has(first) or first.chars.any(c => c.is_digit()))
}

// After a comma, "Okafor M" is taken for a second author, and so is "Jan A."
fn is_name_and_initials(words: [Text]) -> Bool {
  is_mixed = is_mixed_case(words)
  are_initials = words.map(word => is_initials(word, is_mixed))
  are_initials.has(false) and are_initials.last() == true
}
