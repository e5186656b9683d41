// The rules that every change has to pass, whichever route made it.
part of state

fn State.is_researcher(self, project: Str, member: Str) -> Bool {
  @seats.get((project, member)) is some(:researcher)
}

fn State.id_now(self, key: (Text, WorkId)) -> WorkId { @merges.get(key) else key.1 }

// The work that an id means, even if it has been merged.
fn State.work_now(self, key: (Text, WorkId)) -> Work? { @works.get((key.0, @id_now(key))) }

// Tests the project of each work, or anything about one, that a change has edited.
inline fn all_worked_on(before: State, after: State, rule: fn(Str) -> Bool) -> Bool {
  after.works.all_changes(before.works, (key, _, _) => rule(key.0))
    and after.citations.all_changes(before.citations, (key, _, _) => rule(key.0))
    and after.merges.all_changes(before.merges, (key, _, _) => rule(key.0))
    and after.apart.all_changes(before.apart, (key, _, _) => rule(key.0))
    and after.references.all_changes(before.references, (key, _, _) => rule(key.0))
    and after.spellings.all_changes(before.spellings, (key, _, _) => rule(key.0))
    and after.judgments.all_changes(before.judgments, (key, _, _) => rule(key.0))
}

fn projects_worked_on(before: State, after: State) -> Set<Text> {
  var found = Set<Text>()
  _ = all_worked_on(before, after, project => collect(edit found, project))
  found
}

// Returns true, so that `all_changes` goes on to the next row.
fn collect(edit found: Set<Text>, project: Str) -> Bool {
  found.add(project)
  true
}

fn guard_teams(before: State, after: State, edit tx: Tx) {
  by_researcher = after.projects.all_changes(before.projects, (project, _, row) => {
    row?.owner == project and after.is_researcher(project, tx.user_id)
  })

  kept_by_researcher = tx.keeps_rule("only the researcher changes a project", by_researcher)
  proved require kept_by_researcher

  seated = after.seats.all_changes(before.seats, ((project, member), old_role, new_role) => {
    match (old_role, new_role) {
      (none, some(:researcher)) => member == tx.user_id and not before.projects.has(project)
      (none, some(:assistant)) => before.is_researcher(project, tx.user_id)
      (some(:assistant), none) => member == tx.user_id or before.is_researcher(project, tx.user_id)
      else => false
    }
  })

  kept_seated = tx.keeps_rule("only the researcher chooses her team", seated)
  proved require kept_seated
}

fn guard_catalog(before: State, after: State, edit tx: Tx) {
  joins_works = after.citations.all_changes(before.citations, ((project, from, to), _, row) => {
    row is none
      or (from != to and after.works.has((project, from)) and after.works.has((project, to)))
  })

  tx.guard_rule("a citation joins two works", joins_works)

  parts_works = after.apart.all_changes(before.apart, ((project, a, b), _, row) => {
    row is none or (a < b and after.works.has((project, a)) and after.works.has((project, b)))
  })

  tx.guard_rule("a pair that's apart is two works", parts_works)

  is_gone = after.merges.all_changes(before.merges, (key, _, kept) => {
    kept is some(id)
      and after.works.has((key.0, id))
      and not after.works.has(key)
      and after.citations.count_under(key) == 0
      and after.citations.count_by(it => it.cited, key) == 0
      and after.apart.count_under(key) == 0
      and after.apart.count_by(it => it.higher, key) == 0
      and after.merges.count_by(it => it.kept, key) == 0
  })

  tx.guard_rule("a merged id leads to a work, and is no longer one", is_gone)

  // Those three test the rows that changed. This says the same of every row, and is proved.
  if not tx.skips_proof {
    proved require if before.has_sound_catalog() { after.has_sound_catalog() }
  }
}

fn guard_reading(before: State, after: State, edit tx: Tx) {
  not_taken = after.works.all_changes(before.works, (_, old_work, new_work) => {
    if old_work is some(was)
        and was.holder(tx.now) is some(holder)
        and new_work is some(work)
        and work.hold is some(hold) {
      hold.reader == holder or work.readers.has(holder)
    } else {
      true
    }
  })

  tx.guard_rule("nobody takes over another reader's claim", not_taken)

  is_fixed = after.judgments.all_old_rows(before.judgments, _ => false)
  kept_is_fixed = tx.keeps_rule("a judgment is never changed or removed", is_fixed)
  proved require kept_is_fixed

  once = after.judgments.all_changes(before.judgments, ((project, _), _, stored) => {
    judgment = stored?.read(private_rows.read_as(project)) else return false
    if judgment.is_ruling { return before.is_researcher(project, tx.user_id) }
    was = before.works.get((project, judgment.work)) else return false
    judgment.reader == tx.user_id
      and not was.readers.has(tx.user_id)
      and after.work_now((project, judgment.work)) is some(work)
      and work.readers.has(tx.user_id)
  })

  tx.guard_rule("nobody judges a work twice", once)

  remembered = after.works.all_changes(before.works, (key, old_work, _) => {
    was = old_work else return true
    after.work_now(key) is some(work) and was.readers.all(reader => work.readers.has(reader))
  })

  tx.guard_rule("a work remembers its readers", remembered)

  stands = after.works.all_changes(before.works, (key, old_work, _) => {
    was = old_work else return true
    work = after.work_now(key) else return false
    before.is_researcher(key.0, tx.user_id) or was.decision is none or was.decision == work.decision
  })

  tx.guard_rule("only the researcher changes a decision", stands)

  left_to_her = after.works.all_changes(before.works, (key, old_work, _) => {
    was = old_work else return true
    before.is_researcher(key.0, tx.user_id)
      or not was.awaits_researcher()
      or after.work_now(key)?.decision is none
  })

  tx.guard_rule("only the researcher decides a work that two readers were unsure of", left_to_her)

  // These are proved from a sound state, which every change leaves sound.
  if not tx.skips_proof {
    proved require if before.is_sound() { after.lists_readers() }
    proved require if before.is_sound() { after.repeats_no_judgment(before) }
    proved require if before.is_sound() { once }
    proved require if before.is_sound() { after.takes_no_claim(before, tx.now) }
    proved require if before.is_sound() { stands }
    proved require if before.is_sound() {
      every project: Text {
        before.is_researcher(project, tx.user_id) or after.keeps_doubts(before, project)
      }
    }
  }
}

// A merge may move a pair to other ids. Only a change that merges nothing may withdraw one.
fn guard_apart(before: State, after: State, edit tx: Tx) {
  merges_nothing = after.merges.all_changes(before.merges, (_, _, _) => false)
  stay_apart = after.apart.all_changes(before.apart, ((project, a, b), _, row) => {
    row is not none
      or after.apart.has(pair_key(project, after.id_now((project, a)), after.id_now((project, b))))
      or (merges_nothing and before.is_researcher(project, tx.user_id))
  })

  tx.guard_rule("works stay apart until the researcher withdraws that", stay_apart)

  // That tests the rows that changed. These say the same of every pair of ids, and are proved.
  if not tx.skips_proof {
    proved require if before.has_sound_catalog() {
      after.pairing().keeps_apart(before.pairing()) or after.only_withdraws(before, tx.user_id)
    }

    proof apart_is_never_joined(before, after, tx.user_id)
    proved require if before.has_sound_catalog() and before.pairing().is_sound() {
      after.pairing().is_sound() and after.pairing().joins_none_apart(before.pairing())
    }
  }
}

fn guard_quotas(before: State, after: State, edit tx: Tx) {
  guard_quota(edit tx, :projects, after.seats.count_by(it => it.researcher, tx.user_id))

  few_seats = after.seats.all_changes(before.seats, ((project, _), _, _) => {
    after.seats.count_under(project) <= Quota.seats.most
  })

  tx.guard_rule(Quota.seats.name, few_seats, message: Quota.seats.message)

  for project in projects_worked_on(before, after) {
    guard_quota(edit tx, :works, after.works.count_under(project))
    guard_quota(edit tx, :citations, after.citations.count_under(project))
    guard_quota(edit tx, :spellings, after.spellings.count_under(project))
    guard_quota(edit tx, :judgments, after.judgments.count_under(project))
    guard_quota(edit tx, :pairs_apart, after.apart.count_under(project))
  }
}

// An honest request can break a quota, so it has a message, which the caller gets with a 409.
fn guard_quota(edit tx: Tx, quota: Quota, count: Int) {
  tx.guard_rule(quota.name, count <= quota.most, message: quota.message)
}
