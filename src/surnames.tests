import server/scenarios
import ./mentions { in_each_case, mice, nurses }
import ./model { Parts }
import ./team { expect_works, new_team, team_with_start, with_server }

test "a surname is found in each style of citation" {
  author = each(
    "van der Berg, J. A.",
    "Jan van der Berg",
    "van der Berg JA",
    "Berg J.-A.",
    "J. Berg et al.",
    "Jan Berg Jr.",
    "JAN BERG",
    "BÉRG, Jan",
  )

  expect key(author) == "berg"
}

// Whatever surrounds a surname, two authors then match exactly when their surnames do.
test "a surname is found whatever its initials, its capitals and what follows it" {
  (written, expected) = each(
    ("Smith", "smith"),
    ("van der Berg", "berg"),
    ("García-López", "lopez"),
    ("Иванов", "иванов"),
    ("Doe", "doe"),
    ("Li", "li"),
    ("O‘Neil", "oneil"),
    ("Oʼneil", "oneil"),
    ("O´Neil", "oneil"),
    ("Mül\u{ad}ler", "muller"),
    (`M{\"u}ller`, "muller"),
  )

  styles = ["@", "@, J. A.", "@ J", "@ JA", "@ FHC", "@ J.-A.", "J. A. @", "JA @", "Jan @"]
  endings = [
    "",
    " Jr.",
    " 3rd",
    " III",
    " ed.",
    " (Eds.)",
    " [editor]",
    " et al.",
    " et. al",
    " Et Al.",
    " and others",
  ]

  for name in styles.flat_map(style => in_each_case(style.replace("@", written))) {
    for ending in endings.flat_map(ending => in_each_case(ending)) {
      expect (name + ending, key(name + ending)) == (name + ending, some(expected))
    }
  }
}

// The name, with each choice of its words in capitals.
fn in_any_capitals(name: Str) -> List<Text> {
  var ways: List<Text> = [""]
  for word in name.words() {
    ways = ways.flat_map(way => ["{way} {word}", "{way} {unicode.upper(word)}"])
  }

  ways.map(way => copy way.trim())
}

fn expect_surname(names: [Text], style: Str, expected: Str) {
  for name in names {
    author = style.replace("@", name)
    expect (author, key(author)) == (author, some(copy expected))
  }
}

test "capitals don't change a surname that comes before a given name" {
  (name, expected) = each(
    ("de Wit", "wit"),
    ("de Sá", "sa"),
    ("Van Wyk", "wyk"),
    ("van der Wal", "wal"),
    ("Le Roy", "roy"),
    ("St. Cyr", "cyr"),
    ("da Silva Sá", "sa"),
    ("García-Paz", "paz"),
    ("Ek", "ek"),
  )

  for given in ["J.", "J. A.", "JA", "J.-A.", "Jan", "Jan Willem", "J. Willem", "Jr., J."] {
    for style in ["@, {given}", "@ Jr.,{given}", "@, {given} et al.", "@, {given}, Okafor, M."] {
      for cased in [style, unicode.upper(style)] {
        expect_surname(in_any_capitals(name) + [unicode.lower(name)], cased, expected)
      }
    }
  }
}

test "capitals don't change a surname that comes after a particle" {
  (particle, name) = (each("de", "van", "van der", "de la"), each("Wit", "Sá", "Wyk"))
  expect_surname(in_any_capitals("{particle} {name}"), "@, Jan A.", fold(name))
  for style in ["@", "@ JA", "J. @", "Jan @", "@ J, Okafor M", "@, Jr."] {
    expect_surname(in_any_capitals(name).map(last => "{particle} {last}"), style, fold(name))
  }
}

test "initials before a comma aren't a surname, unless a given name follows it" {
  (name, expected) = each(("Berg", "berg"), ("van der Berg", "berg"), ("Le", "le"), ("Du", "du"))
  others = ["Okafor M", "Okafor MB.", "Li X, de Wit J", "Okafor M.B. et al.", "Jr., Okafor M"]
  endings = ["", "Jr.", "3rd", "II", "et al.", "and others", "(Ed.)", "editors", "PhD", "2001"]
  for initials in ["J", "JA", "FHC", "J.A."] {
    for after in others[..] + endings {
      for author in in_each_case("{name} {initials}, {after}") {
        expect (author, key(author)) == (author, some(expected))
      }
    }
  }
}

// The last four are narrow and small forms of the others.
test "a name has the same surname whichever comma it's written with" {
  comma = each("，", "、", "،", "､", "﹐", "﹑", "︐")
  pieces = ["王", "Berg JA", "de WIT", "LE ROY", `Wei\ss`, "Jan", "J.", "Jr.", "Okafor M", ""]
  for (first, second) in pieces.flat_map(a => pieces.map(b => (a, b))) {
    for plain in ["{first},{second}", "{first}, {second}, J."] {
      author = plain.replace(",", comma)
      expect (author, key(author)) == (author, key(plain))
    }
  }
}

// Each way that BibTeX can write a command, with the letter that it goes on, if any.
fn bibtex_forms(command: Str, letter: Str) -> List<Text> {
  forms: List<Text> = ["\\{command}\{{letter}}", "\\{command} {letter}", "\\{command}{letter}"]
  forms + forms.map(form => "\{{form}}")
}

// These are typed and in BibTeX.
fn accented_letters() -> List<(Text, Text)> {
  var letters = List<(Text, Text)>()
  for (typed, command, letter) in [
    ("à", "`", "a"),
    ("É", "'", "E"),
    ("í", "'", `\i`),
    ("ô", "^", "o"),
    ("ü", `"`, "u"),
    ("ñ", "~", "n"),
    ("ễ", "~", `\^e`),
    ("ā", "=", "a"),
    ("Ż", ".", "Z"),
    ("ğ", "u", "g"),
    ("й", "u", "и"),
    ("ř", "v", "r"),
    ("ǰ", "v", `\j`),
    ("ő", "H", "o"),
    ("t͡s", "t", "ts"),
    ("Ç", "c", "C"),
    ("ṣ", "d", "s"),
    ("ḵ", "b", "k"),
    ("ů", "r", "u"),
    ("ę", "k", "e"),
  ] {
    letters.extend(bibtex_forms(command, letter).map(form => (copy typed, copy form)))
  }

  commands = "aa AA ae AE oe OE o O l L ss i dh DH dj DJ ng NG th TH".words().list()
  for at, typed in "å Å æ Æ œ Œ ø Ø ł Ł ß ı ð Ð đ Đ ŋ Ŋ þ Þ".words().list() {
    letters.extend(bibtex_forms(commands[at], "").map(form => (copy typed, copy form)))
  }

  letters
}

test "a name has the same surname whether its letters are typed or in BibTeX" {
  name = each("@berg", "Be@rg", "Ber@", "@o", "K@m", "Ko@@la", "van @berg")
  for style in ["NAME", "NAME, J.", "NAME JA", "Jan NAME", "J.~NAME", "NAME et al.", "NAME (Ed.)"] {
    for (typed, form) in accented_letters() {
      // TeX reads `Ber\O JA` as one word, like `S\O RENSEN`.
      if name == "Ber@" and typed != unicode.lower(typed) { continue }
      written = style.replace("NAME", name.replace("@", form))
      expected = key(style.replace("NAME", name.replace("@", typed)))
      expect (written, key(written)) == (written, expected)
    }
  }
}

expect key(`S\O RENSEN, J.`) == "sorensen" and key(`Micha\l \.Zak`) == "zak"
expect key(`Wei\ss 3rd`) == "weiss" and key(`Jan\~{}Berg`) == "berg"
expect key("Li X") == "li" and key("JOHN DOE") == "doe" and key("WHO") == "who"
expect key("O’Neil, C.") == key("Cathy ONeil")
expect key("...") is none and key("[Anonymous]") == "anonymous"
expect key("Jan (Hans) Berg") == "berg" and key("Ed Berg") == "berg"
expect key("J. LO") == "lo" and key("王 明") == "明"

fn editorial(author: Str) -> Parts { Parts { title: "Editorial", authors: [author], year: 2001 } }

test "BibTeX's accents and special letters count as the letters that they stand for"
    with scenarios {
  cases = [
    (`Pe{\~n}a, J.`, 2),
    (`Acu{\~n}a, M.`, 3),
    ("Peña, J.", 2),
    (`Pe\~na, J.`, 2),
    (`Acu\~{n}a, M.`, 3),
    (`Gon{\c{c}}alves, J.`, 4),
    (`Gon{\c c}alves, J.`, 4),
    ("Gonçalves, J.", 4),
    (`{\AA}kerstedt, T.`, 5),
    ("Åkerstedt, T.", 5),
    (`Dvo{\v{r}}{\'a}k, J.`, 6),
    ("Dvořák, J.", 6),
    ("J.~Berg", 7),
    ("Berg, J.", 7),
  ]

  expect_works(cases, editorial)
}

test "a short surname in capitals isn't taken for initials" with scenarios {
  cases = [
    ("de WIT, J.", 2),
    ("de VOS, M.", 3),
    ("de Wit, J.", 2),
    ("de WIT, Jan", 2),
    ("DE SÁ, J.", 4),
    ("DE RÉ, M.", 5),
    ("de Sá, J.", 4),
    ("van DAM, J.", 6),
    ("van WYK, J.", 7),
    ("Berg, J.", 8),
    ("Berg JA", 8),
    ("Berg JA, Jr.", 8),
    ("Berg JA, Okafor M", 8),
  ]

  expect_works(cases, editorial)
}

test "a full-width, ideographic or Arabic comma counts as a plain one" with scenarios {
  cases = [
    ("王，伟", 2),
    ("李，伟", 3),
    ("王, 伟", 2),
    ("王、伟", 2),
    ("Berg，Jan", 4),
    ("Okafor，Jan", 5),
    ("Berg, Jan", 4),
    ("Berg، Jan", 4),
  ]

  expect_works(cases, editorial)
}

test "a wrong DOI isn't let through by two surnames that are written alike" with scenarios {
  (ours, theirs) = each((`Pe{\~n}a, J.`, `Acu{\~n}a, M.`), ("de WIT, J.", "de VOS, M."))
  with_server(() => {
    team = team_with_start()
    expect team.enter(1, [Parts { ..mice, authors: [ours] }]).json_at("cites") == "[2]"
    _ = team.judge(team.bo, 2, "reject")

    other = Parts { ..nurses, authors: [theirs], year: 2001 }
    refused = team.enter(1, [Parts { ..other, doi: mice.doi }])
    expect refused.status() == 409 and refused.text_at("error") == "doi_conflict"
    expect team.enter(1, [other]).json_at("cites") == "[3]"
    expect team.show(3).text_at("status") == "waiting"
  })
}

test "two authors' editorials stay apart, and each is one work however its author is written"
    with scenarios {
  with_server(() => {
    team = new_team()
    _ = team.start("S", [])
    style = each("NAME JA 3rd", "NAME JA", "NAME et. al.", "J. NAME (Ed.)")
    authors = [style.replace("NAME", "SMITH"), style.replace("NAME", "JONES"), "Smith, J. A."]
    expect team.enter(1, authors.map(editorial)).json_at("cites") == "[2,3,2]"
  })
}
