// Lemmas which show that a new entry keeps the stored data valid.
part of state

// Whether `after` is `before` with one allowed entry, which makes `lift` of `was`.
spec fn appends(before: State, after: State, id: Int, was: Lift, lift: Lift, entry: Entry) -> Bool {
  before.lifts.row(id) == some(was)
    and after.lifts.row(id) == some(lift)
    and after.follows(before, id, lift.revision, entry)
    and was.allows(entry.by, entry.action)
    and before.is_impartial(id, entry.by, entry.action)
}

// What `State.append` needs of the lemmas below. Ids, teams and workers need none.
proof fn entry_keeps_valid(
  before: State,
  after: State,
  id: Int,
  was: Lift,
  lift: Lift,
  entry: Entry,
) {
  require if before.is_valid() {
    appends(before, after, id, was, lift, entry) and lift.is_retested()
  }

  claim if before.is_valid() {
    after.are_tests_borne_out()
      and after.are_defects_borne_out()
      and after.revives_no_undone_fix(before)
  } by {
    tests_stay_borne_out(before, after, id, was, lift, entry)
    defects_stay_borne_out(before, after, id, was, lift, entry)
    undone_fixes_stay_out_of_review(before, after, id, was, lift, entry)
  }
}

// An acceptance that's in the history stays there, whatever is added.
proof fn acceptances_last(before: State, after: State) {
  require every key: (Int, Int) {
    if before.history.row(key) is not none { after.history.row(key) == before.history.row(key) }
  }

  claim every id: Int, team: Team, test: Key, run: Int {
    if before.has_acceptance(id, team, test, run) { after.has_acceptance(id, team, test, run) }
  }

  claim every id: Int, team: Team, defect: Int, fix: Int {
    if before.has_accepted_fix(id, team, defect, fix) {
      after.has_accepted_fix(id, team, defect, fix)
    }
  }
}

proof fn tests_stay_borne_out(
  before: State,
  after: State,
  id: Int,
  was: Lift,
  lift: Lift,
  entry: Entry,
) {
  require appends(before, after, id, was, lift, entry)
  require before.is_numbered() and before.are_tests_borne_out()
  claim after.are_tests_borne_out()

  acceptances_last(before, after)
  prove every test: Key, run: Int {
    if before.has_acceptance(id, was.team, test, run) {
      after.has_acceptance(id, lift.team, test, run)
    }
  }

  prove if entry.action is :witness(witness) and witness.verdict == :accept {
    after.has_acceptance(id, lift.team, witness.test, witness.record)
  }
}

proof fn defects_stay_borne_out(
  before: State,
  after: State,
  id: Int,
  was: Lift,
  lift: Lift,
  entry: Entry,
) {
  require appends(before, after, id, was, lift, entry)
  require before.is_numbered() and before.are_defects_borne_out() and lift.is_retested()
  claim after.are_defects_borne_out()

  acceptances_last(before, after)
  prove every defect: Int, fix: Int {
    if before.has_accepted_fix(id, was.team, defect, fix) {
      after.has_accepted_fix(id, lift.team, defect, fix)
    }
  }

  prove if entry.action is :review(review) and review.verdict == :accept {
    after.has_accepted_fix(id, lift.team, review.defect, review.fix)
  }

  prove after.has_no_lost_defect(id, lift)
  prove every i in 0..was.defects.size { after.is_defect_borne_out(id, lift.team, lift.defects[i]) }
  prove every defect in lift.defects { after.is_defect_borne_out(id, lift.team, defect) }
  prove if lift.status == :handed_over { lift.is_every_major_closed() }
  prove every other: Int {
    if other != id and after.lifts.row(other) is some(kept) {
      after.has_no_lost_defect(other, kept)
        and every defect in kept.defects { after.is_defect_borne_out(other, kept.team, defect) }
    }
  }
}

proof fn undone_fixes_stay_out_of_review(
  before: State,
  after: State,
  id: Int,
  was: Lift,
  lift: Lift,
  entry: Entry,
) {
  require appends(before, after, id, was, lift, entry) and before.is_numbered()
  claim after.revives_no_undone_fix(before)
}
