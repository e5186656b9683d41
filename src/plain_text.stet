// The ways of simplifying text that DOIs, titles and surnames share.
import text_search
import unicode

// Removes the differences of case, accents and ligatures.
pub fn fold(text: Str) -> Text { text_search.fold(unicode.fold_full(unicode.nfkc(text))) }

pub fn split_words(text: Str) -> List<Text> {
  joined = text.replace("'", "").replace("’", "")
  parts = unicode.split_where(joined, c => not is_part_of_word(c))
  parts.filter(part => not part.is_empty()).map(part => copy part)
}

// Marks count because they're the vowels of some scripts, and + and # because C, C++ and C# differ.
fn is_part_of_word(c: Char) -> Bool {
  c is '+' | '#' or unicode.category(c).label[0] is 'L' | 'M' | 'N'
}

pub fn is_invisible(c: Char) -> Bool { unicode.category(c).label == "Cf" }

pub fn without(text: Str, is_dropped: fn(Char) -> Bool) -> Text {
  unicode.split_where(text, c => is_dropped(c)).join("")
}
