// A slow, plain model of one project, written from SPEC.md and NOTES.md. It calls none of the
// server's code. agreement.tests compares the two.
import json { Json }

// A reference's parts, as they're sent and shown.
pub data Parts {
  title: Text? = none,
  authors: List<Text> = [],
  year: Int? = none,
  doi: Text? = none,
}

pub Parts is Json { writes_null = true }

// A title, a first author and a year, in their plainest form.
pub data Name { title: Text? = none, surname: Text? = none, year: Int? = none }

// A reference. The test that wrote it says what its name and DOI are, so the model parses nothing.
pub data Written { name: Name, doi: Text?, parts: Parts }

pub data Hold { reader: Text, hours_left: Int = 24 }

pub data Entry {
  id: Int,
  name: Name = Name {},
  shown: Parts = Parts {},
  is_accepted: Bool? = none,
  is_start: Bool = false,
  readers: List<Text> = [],
  doubters: Set<Text> = Set(),
  hold: Hold? = none,
}

pub fn Entry.is_held_by(self, reader: Str) -> Bool { @hold?.reader == reader }

fn Entry.could_be_read_by(self, reader: Str) -> Bool {
  @is_accepted is none and @doubters.size < 2 and not @readers.has(reader)
}

fn Entry.fill_in(edit self, name: Name, parts: Parts) {
  @name = Name {
    title: @name.title else name.title,
    surname: @name.surname else name.surname,
    year: @name.year else name.year,
  }

  if @shown.title is none { @shown.title = parts.title }
  if @shown.authors.is_empty() { @shown.authors = parts.authors }
  if @shown.year is none { @shown.year = parts.year }
  if @shown.doi is none { @shown.doi = parts.doi }
}

pub data PairAnswer is Json { a: Int, b: Int, same: Bool }

pub data Judged {
  id: Int,
  reader: Text,
  verdict: Text,
  note: Text = "",
  is_ruling: Bool,
  is_in_rate: Bool = true,
}

// All but `entries` are logs, which keep the ids that the works had at the time.
pub data Model {
  entries: List<Entry> = [],
  references: List<(Written, Int)> = [],
  spellings: List<(Name, Int)> = [],
  names: List<(Name, Int)> = [],  // each time that a name came to mean a work
  citations: List<(Int, Int)> = [],
  merges: List<(Int, Int)> = [],
  apart: List<(Int, Int)> = [],
  grants: List<(Text, Int)> = [],
  judgments: List<Judged> = [],
}

pub fn Model.last_id(self) -> Int { @entries.size + @merges.size }

// The id that a work has now.
pub fn Model.current(self, id: Int) -> Int {
  var at = id
  for (gone, kept) in @merges {
    if at == gone { at = kept }
  }

  at
}

pub fn Model.entry(self, id: Int) -> edit Entry {
  current = @current(id)
  @entries.first_where(entry => entry.id == current) else panic("no such entry")
}

fn Model.works_of(self, pair: (Int, Int)) -> List<Int> {
  [@current(pair.0), @current(pair.1)].sorted()
}

pub fn Model.is_apart(self, a: Int, b: Int) -> Bool {
  @apart.any(pair => @works_of(pair) == @works_of((a, b)))
}

pub fn Model.withdraw(edit self, a: Int, b: Int) {
  @apart = @apart.filter(pair => @works_of(pair) != @works_of((a, b)))
}

// Returns the error's code if the researcher's answer about a pair is refused.
pub fn Model.settle(edit self, answer: PairAnswer) -> Text? {
  (a, b) = (answer.a, answer.b)
  if not answer.same {
    if @current(a) == @current(b) { return "same_work" }
    @apart.push((a, b))
    return none
  }

  (x, y) = (@entry(a).is_accepted, @entry(b).is_accepted)
  if @is_apart(a, b) { return "kept_apart" }
  if x is not none and y is not none and x != y { return "decisions_differ" }
  @merge(a, b)
  none
}

pub fn Model.merge(edit self, a: Int, b: Int) {
  (low, high) = (min(@current(a), @current(b)), max(@current(a), @current(b)))
  if low == high { return }
  gone = copy @entry(high)
  edit kept = @entry(low)
  kept.fill_in(gone.name, gone.shown)
  kept.is_accepted = kept.is_accepted else gone.is_accepted
  kept.is_start = kept.is_start or gone.is_start
  for reader in gone.readers { kept.readers.push_unique(reader) }
  kept.doubters.add_all(gone.doubters)
  holds = [kept.hold, gone.hold].filter_map(held => held)
  kept.hold = holds.first_where(held => kept.could_be_read_by(held.reader))

  @entries.retain(entry => entry.id != high)
  @merges.push((high, low))
  @give_shown_names()
}

fn Model.with_name(self, name: Name) -> Int? {
  @current((try @names.last_where(((given, _)) => given == name)).1)
}

// A work has the name that it's shown with, unless another had it first. Even then it does, if it
// has no DOI to be cited by and the other isn't shown with that name.
fn Model.give_shown_names(edit self) {
  for entry in copy @entries {
    if entry.name.title is none { continue }
    if @with_name(entry.name) is some(other)
        and (entry.shown.doi is not none or @entry(other).name == entry.name) {
      continue
    }

    @names.push((entry.name, entry.id))
  }
}

// The work that the earliest such reference meant.
fn Model.first_meant(self, is_such: fn(Written) -> Bool) -> Int? {
  @current((try @references.first_where(((written, _)) => is_such(written))).1)
}

fn Model.has_doi(self, id: Int) -> Bool {
  @references.any(((written, meant)) => written.doi is not none and @current(meant) == id)
}

fn Model.add_entry(edit self) -> Int {
  @entries.push(Entry { id: @last_id() + 1 })
  @last_id()
}

fn Model.with_doi(self, written: Written) -> Int? {
  @first_meant(earlier => written.doi is not none and earlier.doi == written.doi)
}

// The tests' titles are either the same or nothing like each other.
pub fn Model.conflicts(self, written: Written) -> Bool {
  id = @with_doi(written) else return false
  (ours, theirs) = (written.name, copy @entry(id).name)
  is_spelled_so =
    @spellings.any(((name, meant)) => @current(meant) == id and name.title == ours.title)
  shares_surname = ours.surname is not none and ours.surname == theirs.surname
  shares_year = ours.year is not none and ours.year == theirs.year
  ours.title is not none
    and theirs.title is not none
    and ours.title != theirs.title
    and not is_spelled_so
    and not (shares_surname and shares_year)
}

// The place of the first reference that conflicts, once those before it have been entered.
pub fn Model.first_conflict(self, references: [Written]) -> Int? {
  var trial = copy self
  for at, written in references {
    if trial.conflicts(written) { return at }
    _ = trial.identify(written)
  }

  none
}

pub fn Model.identify(edit self, written: Written) -> Int {
  by_doi = @with_doi(written)
  by_name = @with_name(written.name)
  spelled = @spellings.filter(((name, _)) => name == written.name).map(((_, id)) => @current(id))
  id = match (by_doi, by_name) {
    (some(known), some(named)) => {
      (x, y) = (copy @entry(known), copy @entry(named))
      is_settled = x.is_accepted is not none and y.is_accepted is not none
      is_unread = x.is_accepted is none and y.is_accepted is none
      is_alike = x.name.title is none or x.name.title == y.name.title
      is_hers = [x, y].any(entry => entry.is_accepted is none and entry.doubters.size >= 2)
      if not @has_doi(named)
          and not spelled.has(known)
          and not @is_apart(known, named)
          and not is_settled
          and (is_unread or (is_alike and not is_hers)) {
        @merge(known, named)
      }

      @current(known)
    }
    (some(known), none) => known
    (none, some(named)) if written.doi is none or not @has_doi(named) => named
    else => @add_entry()
  }

  @entry(id).fill_in(written.name, written.parts)
  @references.push((written, id))
  if written.name.title is not none and by_name is none { @names.push((written.name, id)) }
  @give_shown_names()

  is_new_doi = written.doi is not none and by_doi is none
  is_new_name = spelled.is_empty() and @with_name(written.name) == id
  if is_new_doi or is_new_name { @spellings.push((written.name, id)) }
  id
}

// Returns the work that each reference means, once they've all been entered.
pub fn Model.cite(edit self, from: Int, references: [Written]) -> List<Int> {
  var cited = List<Int>()
  for written in references { cited.push(@identify(written)) }
  for to in cited { @citations.push((from, to)) }
  cited.map(id => @current(id))
}

pub fn Model.cites(self, from: Int, to: Int) -> Bool {
  from != to and @citations.any(((a, b)) => @current(a) == from and @current(b) == to)
}

pub fn Model.references_of(self, id: Int) -> List<Entry> {
  @entries.filter(entry => @cites(id, entry.id))
}

// The length of the shortest trail to an entry, by trying every one that repeats no paper.
pub fn Model.depth(self, id: Int, avoided: List<Int> = []) -> Int? {
  if @entry(id).is_start and @entry(id).is_accepted == true { return 0 }
  visited = avoided + [id]
  citers = @entries.filter(entry => {
    entry.is_accepted == true and not visited.has(entry.id) and @cites(entry.id, id)
  })

  (try citers.filter_map(citer => @depth(citer.id, visited)).min()) + 1
}

// Trails may tie, so this allows any of the shortest.
pub fn Model.is_best_trail(self, trail: [Int], id: Int) -> Bool {
  @depth(id) == trail.size - 1
    and @entry(trail[0]).is_start
    and trail.last() == id
    and every i in 1..trail.size {
      @entry(trail[i - 1]).is_accepted == true and @cites(trail[i - 1], trail[i])
    }
}

pub fn Model.status(self, id: Int) -> Text {
  match @entry(id).is_accepted {
    some(true) => "accepted"
    some(false) => "rejected"
    none => if @depth(id) is none { "suspended" } else { "waiting" }
  }
}

pub fn Model.score(self, id: Int) -> Int {
  var total = 0
  for paper in @entries {
    if paper.is_accepted != true or @depth(paper.id) is none { continue }
    cited = @references_of(paper.id)
    hits = cited.count(entry => entry.is_accepted == true)
    misses = cited.count(entry => entry.is_accepted == false)
    if cited.any(entry => entry.id == id) { total += 1000 * (hits + 1) / (hits + misses + 2) }
  }

  total
}

pub fn Model.queue(self) -> List<Int> {
  waiting = @entries.map(entry => entry.id).filter(id => @status(id) == "waiting")
  waiting.sorted_by(id => (-min(@entry(id).doubters.size, 2), -@score(id), @depth(id) else 0, id))
}

// Every reason why the reader may not claim the work, as the server's error codes.
pub fn Model.refusals(self, reader: Str, id: Int) -> List<Text> {
  entry = @entry(id)
  var reasons = List<Text>()
  if entry.readers.has(reader) { reasons.push("already_judged") }
  if entry.is_accepted is not none { reasons.push("decided") }
  if @status(entry.id) == "suspended" { reasons.push("suspended") }
  if entry.is_accepted is none and entry.doubters.size >= 2 { reasons.push("for_researcher") }
  if entry.hold is not none and not entry.is_held_by(reader) { reasons.push("claimed") }
  reasons
}

// The tests' titles are either the same or nothing like each other.
pub fn Model.lookalikes(self, id: Int) -> List<Int> {
  own = @entry(id)
  alike =
    @entries.filter(other => own.name.title is not none and other.name.title == own.name.title)
  alike.map(other => other.id).filter(other => other != own.id and not @is_apart(id, other))
}

pub fn Model.open_pairs(self) -> List<(Int, Int)> {
  @entries.flat_map(
    entry => @lookalikes(entry.id).filter(b => entry.id < b).map(b => (entry.id, b))
  )
}

fn Model.is_likely_repeat(self, reader: Str, id: Int) -> Bool {
  @lookalikes(id).any(other => {
    entry = @entry(other)
    entry.is_accepted is not none or entry.hold is not none or entry.readers.has(reader)
  })
}

pub fn Model.next_for(self, reader: Str) -> Int? {
  free = @queue().filter(id => @entry(id).hold is none and @entry(id).could_be_read_by(reader))
  free.sorted_by(id => @is_likely_repeat(reader, id)).first()
}

pub fn Model.grant(edit self, reader: Str, id: Int) {
  @entry(id).hold = Hold { reader }
  @grants.push((reader, id))
}

pub fn Model.pass_hours(edit self, hours: Int) {
  for edit entry in @entries {
    held = entry.hold else continue
    hours_left = held.hours_left - hours
    entry.hold = if hours_left > 0 { Hold { ..held, hours_left } } else { none }
  }
}

pub fn Model.judge(edit self, reader: Str, id: Int, verdict: Str) {
  @judgments.push(Judged { id, reader, verdict, is_ruling: false })
  edit entry = @entry(id)
  entry.readers.push(reader)
  entry.hold = none
  if verdict == "unsure" {
    entry.doubters.add(reader)
  } else {
    entry.is_accepted = verdict == "accept"
  }
}

// The researcher's own decision. If the work has it already, all that's added is her note.
pub fn Model.decide(edit self, id: Int, is_accepted: Bool, note: Str = "") {
  verdict = if is_accepted { "accept" } else { "reject" }
  ruling = Judged { id, reader: "ann", verdict, note, is_ruling: true }
  if @entry(id).is_accepted == is_accepted {
    if note != "" { @judgments.push(Judged { ..ruling, is_in_rate: false }) }
    return
  }

  @judgments.push(ruling)
  edit entry = @entry(id)
  entry.is_accepted = is_accepted
  entry.hold = none
}

// Returns the error's code if the work can't be sent back.
pub fn Model.reopen(edit self, id: Int) -> Text? {
  if @entry(id).is_accepted != false { return "not_rejected" }
  if @entry(id).is_start { return "starting_paper" }
  @entry(id).is_accepted = none
  @judgments = @judgments.map(judged => Judged {
    ..judged,
    is_in_rate: judged.is_in_rate and @current(judged.id) != @current(id),
  })

  none
}

// Whether each of the last works to be decided is accepted now.
pub fn Model.recent(self, window: Size) -> List<Bool> {
  var decided = List<Int>()
  for judged in @judgments {
    if judged.verdict != "unsure" and judged.is_in_rate { decided.push_unique(@current(judged.id)) }
  }

  finds = decided.filter(id => not @entry(id).is_start)
  finds.last_items(window).map(id => @entry(id).is_accepted == true)
}
