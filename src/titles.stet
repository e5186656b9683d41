// Reading a title, so that the ways of writing one have the same key.
import unicode
import ./plain_text { fold, split_words }

// A title that's nothing but tags keeps them.
pub fn key(written: Str) -> Text {
  untagged = without_tags(written)
  plain_title(if unicode.trim(untagged).is_empty() { written } else { untagged })
}

const tags: List<Text> = ["i", "b", "em", "strong", "sub", "sup", "scp"]

// Removes the plain opening and closing tags that publishers put in titles.
fn without_tags(title: Str) -> Text {
  var untagged = ""
  for at, piece in title.split('<').list() {
    (inside, after) = piece.cut('>')
    if at == 0 {
      untagged.add(piece)
    } else if after is some(text) and tags.has(inside.trim_prefix("/").lower_ascii()) {
      untagged.add(text)
    } else {
      untagged.add("<{piece}")
    }
  }

  untagged
}

// Spaces are left out, so that "data base", "data-base" and "database" agree.
fn plain_title(title: Str) -> Text {
  folded = fold(title)
  var words = split_words(folded.replace("&amp;", "&").replace("&", " and "))
  if unicode.trim(folded).is_empty() { return unicode.trim(title) }  // It's nothing but accents.
  if words.is_empty() { return unicode.trim(folded) }
  if words.size > 1 and words[0] is "a" | "an" | "the" { _ = words.remove(0) }

  var joined = ""
  for word in words {
    // "Version 1.5" isn't "version 15".
    if joined.bytes.last() is some(last) and last.is_digit() and word[0].is_digit() {
      joined.push(' ')
    }

    joined.add(word)
  }

  joined
}
