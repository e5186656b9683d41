import server/scenarios
import ./mentions { in_each_case, mice }
import ./model { Parts }
import ./team { team_with_start, with_server }

test "titles agree whatever their case, accents, punctuation and first article" {
  (a, b) = each(
    ("The Naïve Classifier: A Review.", "naive classifier - a review"),
    ("Sleep & Memory", "Sleep and memory"),
    ("Sleep &amp; Memory", "Sleep and memory"),
    ("Data-base eﬃciency", "Database efficiency"),
    ("Alzheimer’s disease", `{Alzheimers} Disease`),
    ("Cafe\u{301} Straße", "CAFÉ STRASSE"),
    ("COVID-19", "Covid 19"),
  )

  expect plain_title(a) == plain_title(b)
}

test "titles that differ in a letter, a number or a sign stay apart" {
  (a, b) = each(
    ("Principles of Microeconomics", "Principles of Macroeconomics"),
    ("Sleep, Part I", "Sleep, Part II"),
    ("Version 1.5", "Version 15"),
    ("Programming in C", "Programming in C++"),
    ("睡眠与记忆", "睡眠与学习"),
    ("काम", "कम"),
    ("???", "!!!"),
    ("´", "¨"),
    ("A", "The"),
  )

  expect plain_title(a) != plain_title(b)
}

expect plain_title("´") != ""

test "a plain tag around any part of a title, in any case, leaves its key as it was" {
  title = each("The CO2 of mice", "10 2 &amp; é", "<5 and >9", "???", "´")
  letters = title.char_list().map(c => "{c}")
  for name in ["i", "b", "em", "strong", "sub", "sup", "scp"].flat_map(tag => in_each_case(tag))
      + ["Sub"] {
    for to in 0..=letters.size {
      for from in 0..=to {
        pieces = letters[..from] + ["<{name}>"] + letters[from..to] + ["</{name}>"] + letters[to..]
        tagged = pieces.join("")
        expect (tagged, key(tagged)) == (tagged, key(title))
      }
    }
  }
}

test "anything else between < and > is still read as words" {
  (title, expected) = each(
    ("x <u>y</u>", "xuyu"),
    ("x <i class=a>y", "xiclassay"),
    ("x <i/> < i> <i > <//i>", "xiiii"),
    ("x <img> <i", "ximgi"),
    ("x i> ＜i＞", "xii"),
    ("x <<b>i>", "xi"),
    ("x <5 and >9", "x5and9"),
  )

  expect key(title) == expected
}

// An empty key would match, and look like, every other.
expect key("<i></i>") == "ii" and key("<b> </b>") == "bb"

test "a publisher's tags aren't part of a title, though it's shown with them" with scenarios {
  with_server(() => {
    team = team_with_start()
    titles = [
      "Sleep in <i>Drosophila</i>",
      "Sleep in Drosophila",
      "CO<SUB>2</SUB> and sleep",
      "CO2 and sleep",
      "Sleep at <5 and >9 hours",
      "Sleep at 9 hours",
    ]

    entered = team.enter(1, titles.map(title => Parts { ..mice, title, doi: none }))
    expect entered.json_at("cites") == "[2,2,3,3,4,5]"
    expect team.show(2).text_at("reference.title") == "Sleep in <i>Drosophila</i>"
  })
}
