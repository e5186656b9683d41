import server/scenarios
import ./model { Parts }
import ./team { ids_at, new_team, team_with_start, with_server }

expect are_similar("memory", "memroy") and are_similar("memory", "emory")
expect not are_similar("memory", "mammary") and not are_similar("sleep", "dreams")

// The fewest insertions, deletions and substitutions, by the textbook's table.
fn distance(a: [Char], b: [Char]) -> Int {
  var row = List.filled_by(b.size + 1, j => Int(j))
  for i, x in a {
    var next: List<Int> = [i + 1]
    for j, y in b {
      next.push(min(row[j] + if x == y { 0 } else { 1 }, min(row[j + 1], next[j]) + 1))
    }

    row = next
  }

  row[b.size]
}

// Every text of up to four of these letters, of which two begin with the same byte.
fn short_titles() -> List<Text> {
  var all = List<Text>(), longest: List<Text> = [""]
  for _ in 0..4 {
    longest = longest.flat_map(title => ["a", "ж", "з", "睡"].map(letter => "{title}{letter}"))
    all.extend(longest)
  }

  all
}

test "titles are similar exactly when one begins the other, or they're within two typos" {
  titles = short_titles()
  for a in titles {
    for b in titles {
      is_close = distance(a.char_list(), b.char_list()) <= 2
      expect are_similar(a, b) == (is_close or a.starts_with(b) or b.starts_with(a))
      expect are_similar_by(a, Tally(a), b, Tally(b)) == are_similar(a, b)
    }
  }
}

// Longer than those above, so that a subtitle changes many counts, and one count may pass 255.
test "tallies never rule out a title with a subtitle or two typos" (
  start: Text,
  subtitle: Text,
  repeats: u8,
  typos: [Char; 4],
) {
  stem = "{start}{"e".repeat(2 * Int(repeats))}"
  title = "{typos[0]}{stem}{typos[1]}"
  for other in ["{title}{subtitle}", "{typos[2]}{stem}{typos[3]}", "{stem}{typos[2]}", stem] {
    expect are_similar_by(title, Tally(title), other, Tally(other))
    expect are_similar_by(other, Tally(other), title, Tally(title))
  }
}

test "a typo, a lost subtitle or another year is suggested, and not merged" with scenarios {
  with_server(() => {
    team = new_team()
    _ = team.start("S", [])
    citations = [
      Parts { title: "Sleep and memory: a review", authors: ["Berg, J."], year: 2001 },
      Parts { title: "Sleep and memroy: a review", authors: ["Jan Berg"], year: 2001 },
      Parts { title: "Sleep and Memory", authors: ["Berg J"], year: 2001 },
      Parts { title: "Sleep and memory. A review", year: 2002 },
      Parts { title: "Dreams of mice", authors: ["Berg, J."], year: 2001 },
      Parts { title: "Sleep and memory", authors: ["Okafor, N."], year: 2001 },
    ]

    expect team.enter(1, citations).json_at("cites") == "[2,3,4,5,6,7]"
    expect team.lookalikes(2) == [3, 4, 5]

    _ = team.merge(2, 3)
    expect team.lookalikes(2) == [4, 5]
  })
}

test "a work's lookalikes can be read in parts, each of which has the total" with scenarios {
  with_server(() => {
    team = team_with_start()
    owls = List.filled_by(4, i => Parts { title: "Owls", authors: ["Berg, J."], year: 2001 + i })
    expect team.enter(1, owls).json_at("cites") == "[2,3,4,5]"

    part = team.ann.get("{team.work(2)}/lookalikes?skip=1&limit=1")
    expect ids_at(part, "items") == [4] and part.int_at("total") == 3
    past_end = team.ann.get("{team.work(2)}/lookalikes?skip=9")
    expect ids_at(past_end, "items") == [] and past_end.int_at("total") == 3
  })
}
