// A slow, plain model of one project, written from SPEC.md and NOTES.md. It calls none of the
// server's code. agreement.tests compares the two.

// There are only six papers, so that random citations often repeat and form loops.
pub type Paper = a | b | c | d | e | f
pub type Form = title | doi | both
pub data Written { paper: Paper, form: Form }

pub data Entry {
  id: Int,
  titles: List<Paper> = [],
  dois: List<Paper> = [],
  is_accepted: Bool? = none,
  is_start: Bool = false,
  readers: List<Text> = [],
}

pub data Model { entries: List<Entry> = [], citations: List<(Int, Int)> = [], last_id: Int = 0 }

pub fn Model.entry(self, id: Int) -> edit Entry {
  @entries.first_where(entry => entry.id == id) else panic("no such entry")
}

pub fn Model.can_merge(self, a: Int, b: Int) -> Bool {
  (x, y) = (@entry(a).is_accepted, @entry(b).is_accepted)
  x is none or y is none or x == y
}

pub fn Model.merge(edit self, a: Int, b: Int) {
  if a == b { return }
  gone = copy @entry(max(a, b))
  edit kept = @entry(min(a, b))
  kept.titles += gone.titles
  kept.dois += gone.dois
  kept.is_accepted = kept.is_accepted else gone.is_accepted
  kept.is_start = kept.is_start or gone.is_start
  for reader in gone.readers { kept.readers.push_unique(reader) }

  @entries.retain(entry => entry.id != gone.id)
  for edit citation in @citations {
    if citation.0 == gone.id { citation.0 = min(a, b) }
    if citation.1 == gone.id { citation.1 = min(a, b) }
  }
}

pub fn Model.identify(edit self, written: Written) -> Int {
  Written { paper, form } = written
  by_doi = @entries.first_where(entry => form != :title and entry.dois.has(paper))?.id
  by_title = @entries.first_where(entry => form != :doi and entry.titles.has(paper))?.id
  var id = by_doi
  if by_title is some(titled) and (form == :title or @entry(titled).dois.is_empty()) {
    other = by_doi else titled
    if other == titled or @entry(other).is_accepted is none or @entry(titled).is_accepted is none {
      @merge(other, titled)
      id = min(other, titled)
    }
  }

  if id is none {
    @last_id += 1
    @entries.push(Entry { id: @last_id })
  }

  edit entry = @entry(id else @last_id)
  if form != :title and by_doi is none { entry.dois.push(paper) }
  if form != :doi and by_title is none { entry.titles.push(paper) }
  entry.id
}

pub fn Model.cite(edit self, from: Int, written: Written) {
  // This goes in first, so that it follows the citing paper through a merge.
  @citations.push((from, 0))
  to = @identify(written)
  @citations[@citations.size - 1].1 = to
}

fn Model.references_of(self, id: Int) -> List<Entry> {
  @entries.filter(entry => entry.id != id and @citations.has((id, entry.id)))
}

// The length of the shortest trail to an entry, by trying every one that repeats no paper.
pub fn Model.depth(self, id: Int, avoided: List<Int> = []) -> Int? {
  if @entry(id).is_start and @entry(id).is_accepted == true { return 0 }
  visited = avoided + [id]
  citers = @entries.filter(entry => {
    entry.is_accepted == true and not visited.has(entry.id) and @citations.has((entry.id, id))
  })

  (try citers.filter_map(citer => @depth(citer.id, visited)).min()) + 1
}

pub fn Model.status(self, id: Int) -> Text {
  match @entry(id).is_accepted {
    some(true) => "accepted"
    some(false) => "rejected"
    none => if @depth(id) is none { "suspended" } else { "waiting" }
  }
}

pub fn Model.score(self, id: Int) -> Int {
  var total = 0
  for paper in @entries {
    if paper.is_accepted != true or @depth(paper.id) is none { continue }
    cited = @references_of(paper.id)
    hits = cited.count(entry => entry.is_accepted == true)
    misses = cited.count(entry => entry.is_accepted == false)
    if cited.any(entry => entry.id == id) { total += 1000 * (hits + 1) / (hits + misses + 2) }
  }

  total
}

pub fn Model.queue(self) -> List<Int> {
  waiting = @entries.map(entry => entry.id).filter(id => @status(id) == "waiting")
  waiting.sorted_by(id => (-min(@entry(id).readers.size, 2), -@score(id), @depth(id) else 0, id))
}

pub fn Model.next_for(self, reader: Str) -> Int? {
  @queue().filter(id => @entry(id).readers.size < 2 and not @entry(id).readers.has(reader)).first()
}
