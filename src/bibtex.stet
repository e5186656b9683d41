// BibTeX's accents and special letters, as they come in authors' names.
import unicode

// Each command, and the combining mark that it puts on the next letter.
const accents: List<(Text, Text)> = [
  ("`", "\u{300}"),
  ("'", "\u{301}"),
  ("^", "\u{302}"),
  ("~", "\u{303}"),
  ("=", "\u{304}"),
  ("u", "\u{306}"),
  (".", "\u{307}"),
  (`"`, "\u{308}"),
  ("r", "\u{30a}"),
  ("H", "\u{30b}"),
  ("v", "\u{30c}"),
  ("d", "\u{323}"),
  ("c", "\u{327}"),
  ("k", "\u{328}"),
  ("b", "\u{331}"),
  ("t", "\u{361}"),
]

// A command comes before any shorter one that it begins with. \i and \j are there to take accents.
const special_letters: List<(Text, Text)> = [
  ("aa", "å"),
  ("AA", "Å"),
  ("ae", "æ"),
  ("AE", "Æ"),
  ("oe", "œ"),
  ("OE", "Œ"),
  ("ss", "ß"),
  ("SS", "ẞ"),
  ("dh", "ð"),
  ("DH", "Ð"),
  ("dj", "đ"),
  ("DJ", "Đ"),
  ("ng", "ŋ"),
  ("NG", "Ŋ"),
  ("th", "þ"),
  ("TH", "Þ"),
  ("o", "ø"),
  ("O", "Ø"),
  ("l", "ł"),
  ("L", "Ł"),
  ("i", "i"),
  ("j", "j"),
]

// Returns the name as it would be typed, with no braces. Other commands are left as they are.
pub fn decode(name: Str) -> Text {
  // A new piece begins at the space after a special letter. `marks` wait for their letter.
  var pieces: List<Text> = [""], marks = "", rest = name
  while rest.next_char() is some(c) {
    if c is '{' | '}' { continue }
    if c == '\\' and command_at(rest, special_letters) is some((letter, after)) {
      pieces[pieces.size - 1].add(letter + marks)
      rest = after.trim_start()
      if rest != after { pieces.push("") }
    } else if c == '\\' and command_at(rest, accents) is some((mark, after)) and has_letter(after) {
      marks = mark + marks
      rest = after.trim_start_chars(before_letter)
      continue
    } else {
      pieces[pieces.size - 1].add("{c}{marks}")
    }

    marks.clear()
  }

  var typed = ""
  for piece in pieces {
    if is_new_word(typed, piece) { typed.push(' ') }
    typed.add(piece)
  }

  typed
}

// Returns what the command that `text` begins with stands for, and the text after it. Nothing has
// to end the command, since some tools strip the braces from `Gon\c{c}alves`.
fn command_at(text: Str, commands: [(Text, Text)]) -> (Text, Str)? {
  (command, meaning) = try commands.first_where(((command, _)) => text.starts_with(command))
  (meaning, text.trim_prefix(command))
}

const before_letter = ascii_set("\{ ")

fn has_letter(argument: Str) -> Bool {
  argument.trim_start_chars(before_letter).chars.first() is some(c)
    and (c == '\\' or unicode.is_letter(c))
}

// The space only ends the command in `S\o rensen`, but it also ends the word in `Wei\ss JA` and
// `Wei\ss et al.`
fn is_new_word(before: Str, after: Str) -> Bool {
  last = before.char_list().last_where(c => unicode.is_letter(c)) else return false
  next = after.chars.first() else return false
  if unicode.is_upper(next) { return unicode.is_lower(last) }
  next.is_digit() or ["et al", "et. al", "and "].any(ending => after.starts_with(ending))
}
