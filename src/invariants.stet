// What's true of the stored data after any sequence of calls. It's proved of an empty store here,
// and `State.rules` proves that every change keeps it true.
part of state

pub proof fn empty_store_is_valid() { claim State {}.is_valid() }

pub spec fn State.is_valid(self) -> Bool {
  @is_numbered()
    and @is_borne_out()
    and @are_defects_borne_out()
    and @are_teams_borne_out()
    and @are_workers_borne_out()
}

// Whether no lift has an id that's yet to be given out, and the history has just each lift's
// entries from 1 to its revision (R5, R6).
pub spec fn State.is_numbered(self) -> Bool {
  (every id: Int {
    if @lifts.row(id) is not none { id <= @last_id }
  })
    and every key: (Int, Int) {
      (@history.row(key) is not none)
        == (@lifts.row(key.0) is some(lift) and 1 <= key.1 <= lift.revision)
    }
}

// Whether each lift's history bears out its states. This is worded from the side of whoever rides
// the lift, and not from the rules: once it's handed over, every test has passed, on the parts that
// are fitted now and with no failure since, and an inspector has accepted that very run.
pub spec fn State.is_borne_out(self) -> Bool {
  every id: Int {
    if @lifts.row(id) is some(lift) {
      (if lift.status == :handed_over { lift.is_all_witnessed() })
        and every at, test in lift.plan.tests {
          if lift.states[at] is :passed | :witnessed {
            lift.records[at] is some(run)
              and @has_pass(id, lift.team, test.key, run)
              and @has_same_parts_since(id, lift.plan, at, run)
              and @has_no_failure_since(id, lift.plan, at, run)
              and if lift.states[at] == :witnessed { @has_acceptance(id, lift.team, test.key, run) }
          }
        }
    }
  }
}

// Whether no entry after `seq` changes the team. Only then does today's team say what role that
// entry's author had. `State.rules` proves that every author had the role at the time.
spec fn State.has_same_team_since(self, id: Int, seq: Int) -> Bool {
  every later: Int {
    if later > seq and @history.row((id, later)) is some(entry) { entry.action is not :team(_) }
  }
}

// Whether entry `run` is an installer's record that the test passed.
spec fn State.has_pass(self, id: Int, team: Team, test: Key, run: Int) -> Bool {
  @history.row((id, run)) is some(entry)
    and (if @has_same_team_since(id, run) { team.installers.has(entry.by) })
    and entry.action is :record(record)
    and record.test == test
    and record.result == :passed
}

// Whether no entry after `run` replaces a component that the test depends on.
spec fn State.has_same_parts_since(self, id: Int, plan: Plan, at: Int, run: Int) -> Bool {
  every seq: Int {
    if seq > run
        and @history.row((id, seq)) is some(entry)
        and entry.action is :replacement(replacement) {
      not voiding.depends(plan, at, :replaced(replacement.component))
    }
  }
}

// Whether no entry from `run` on fails the test, or one that it comes after.
spec fn State.has_no_failure_since(self, id: Int, plan: Plan, at: Int, run: Int) -> Bool {
  every seq: Int {
    if seq >= run and @history.row((id, seq)) is some(entry) {
      not is_failure_for(plan, at, entry.action)
    }
  }
}

// Whether the action is a failed or a rejected run, of this test or of one that it has as a
// prerequisite through any chain.
spec fn is_failure_for(plan: Plan, at: Int, action: Action) -> Bool {
  key = match action {
    :record(record) if record.result == :failed => record.test
    :witness(witness) if witness.verdict == :reject => witness.test
    else => return false
  }

  0 <= at < plan.tests.size
    and (plan.tests[at].key == key or voiding.depends(plan, at, :rejected(key)))
}

// P14. If a lift was handed over, then each test that entry `seq` failed or rejected, and each that
// comes after it, was witnessed on a later run that passed.
pub proof fn no_failure_is_handed_over(state: State, id: Int, seq: Int) {
  require state.is_valid()
  claim if state.lifts.row(id) is some(lift)
      and lift.status == :handed_over
      and state.history.row((id, seq)) is some(entry) {
    every at, test in lift.plan.tests {
      if is_failure_for(lift.plan, at, entry.action) {
        lift.records[at] is some(run)
          and run > seq
          and state.has_pass(id, lift.team, test.key, run)
          and state.has_acceptance(id, lift.team, test.key, run)
      }
    }
  }
}

// Whether an inspector has accepted that run, and isn't the one who recorded it.
spec fn State.has_acceptance(self, id: Int, team: Team, test: Key, run: Int) -> Bool {
  any seq: Int {
    @history.row((id, seq)) is some(entry)
      and (if @has_same_team_since(id, seq) {
        team.inspectors.has(entry.by) and not team.installers.has(entry.by)
      })
      and @history.row((id, run)) is some(work)
      and work.by != entry.by
      and entry.action is :witness(witness)
      and witness.test == test
      and witness.record == run
      and witness.verdict == :accept
  }
}

// Whether each lift has every defect that its history raised, with the fix and the state that the
// history gives it.
pub spec fn State.are_defects_borne_out(self) -> Bool {
  every id: Int {
    if @lifts.row(id) is some(lift) {
      lift.is_retested()
        and (if lift.status == :handed_over { lift.is_every_major_closed() })
        and @has_no_lost_defect(id, lift)
        and every defect in lift.defects { @bears_out(id, lift.team, defect) }
    }
  }
}

// Whether each defect that an entry raised is one of the lift's.
spec fn State.has_no_lost_defect(self, id: Int, lift: Lift) -> Bool {
  every seq: Int {
    if @history.row((id, seq)) is some(entry) and entry.action is :defect(report) {
      any defect in lift.defects { defect.seq == seq and defect.report == report }
    }
  }
}

spec fn State.bears_out(self, id: Int, team: Team, defect: Defect) -> Bool {
  if defect.fix is some(fix) {
    @is_latest_fix(id, team, defect.seq, fix)
      and if defect.state == :closed { @has_accepted_fix(id, team, defect.seq, fix) }
  }
}

// Whether entry `fix` is an installer's fix of the defect, and no later entry is another.
spec fn State.is_latest_fix(self, id: Int, team: Team, defect: Int, fix: Int) -> Bool {
  @history.row((id, fix)) is some(entry)
    and (if @has_same_team_since(id, fix) { team.installers.has(entry.by) })
    and entry.action is :fix(made)
    and made.defect == defect
    and every seq: Int {
      if seq > fix and @history.row((id, seq)) is some(later) and later.action is :fix(other) {
        other.defect != defect
      }
    }
}

// Whether an inspector has accepted that fix, and isn't the one who made it.
spec fn State.has_accepted_fix(self, id: Int, team: Team, defect: Int, fix: Int) -> Bool {
  any seq: Int {
    @history.row((id, seq)) is some(entry)
      and (if @has_same_team_since(id, seq) {
        team.inspectors.has(entry.by) and not team.installers.has(entry.by)
      })
      and @history.row((id, fix)) is some(work)
      and work.by != entry.by
      and entry.action is :review(review)
      and review.defect == defect
      and review.fix == fix
      and review.verdict == :accept
  }
}

// Whether the action, if it signs anything off, is by someone who has done no work on the lift
// (R22).
pub spec fn State.is_impartial(self, id: Int, by: Str, action: Action) -> Bool {
  if action is :witness(_) | :review(_) | :handover(_) { not @has_worked(id, by) }
}

spec fn State.has_worked(self, id: Int, name: Str) -> Bool {
  any seq: Int {
    @history.row((id, seq)) is some(entry)
      and entry.by == name
      and entry.action is :record(_) | :replacement(_) | :fix(_)
  }
}

spec fn State.are_workers(self, id: Int, names: [Text]) -> Bool {
  every name: Text { names.has(name) == @has_worked(id, name) }
}

// Whether each saved list of workers agrees with its lift's history.
pub spec fn State.are_workers_borne_out(self) -> Bool {
  every id: Int {
    if @workers.row(id) is some(names) { @are_workers(id, names) }
  }
}

// Data from before the `workers` table has no such lists, so P13 holds on it too, whatever else is
// there.
pub proof fn data_without_workers_is_borne_out(state: State) {
  claim State { ..state, workers: State {}.workers }.are_workers_borne_out()
}

// P8 and P9, worded from the history and not from the lift's own list of defects. If a lift was
// handed over and entry `seq` raised a major defect, then an inspector accepted its latest fix, and
// each test that it covers was witnessed on a passing run that came after that fix.
pub proof fn no_major_defect_is_handed_over(state: State, id: Int, seq: Int) {
  require state.is_valid()
  claim if state.lifts.row(id) is some(lift)
      and lift.status == :handed_over
      and state.history.row((id, seq)) is some(entry)
      and entry.action is :defect(report)
      and report.severity == :major {
    any fix: Int {
      state.is_latest_fix(id, lift.team, seq, fix)
        and state.has_accepted_fix(id, lift.team, seq, fix)
        and every at, test in lift.plan.tests {
          if defects.covers(lift.plan, report, at) {
            lift.records[at] is some(run)
              and run > fix
              and state.has_pass(id, lift.team, test.key, run)
              and state.has_acceptance(id, lift.team, test.key, run)
          }
        }
    }
  }
}

// Whether entry `seq`, if it's a replacement, has left no earlier fix that it may have undone up
// for review. That may be false of one that was saved before R15 reopened defects, so it's no part
// of `is_valid`. `State.rules` proves that it's true of each new entry, and stays true.
pub spec fn State.is_heeded(self, id: Int, seq: Int) -> Bool {
  if @lifts.row(id) is some(lift)
      and @history.row((id, seq)) is some(entry)
      and entry.action is :replacement(replacement) {
    every defect in lift.defects {
      if defect.state == :fixed
          and defects.concerns(lift.plan, defect.report, replacement.component) {
        defect.fix is some(fix) and fix > seq
      }
    }
  }
}

pub spec fn State.still_heeds(self, before: State) -> Bool {
  every id: Int, seq: Int {
    if before.is_heeded(id, seq) { @is_heeded(id, seq) }
  }
}

// P15, worded from the history. If entry `seq` came after a fix, and replaced a component that the
// defect concerns, then nobody can accept that fix.
pub proof fn no_undone_fix_is_accepted(state: State, id: Int, seq: Int, by: Str, review: Review) {
  require state.is_valid() and state.is_heeded(id, seq)
  claim if state.lifts.row(id) is some(lift)
      and state.history.row((id, review.defect)) is some(raised)
      and raised.action is :defect(report)
      and seq > review.fix
      and state.history.row((id, seq)) is some(entry)
      and entry.action is :replacement(replacement)
      and defects.concerns(lift.plan, report, replacement.component) {
    not lift.allows(by, :review(review))
  }
}

// Whether each lift whose team has changed has the team of its latest change.
pub spec fn State.are_teams_borne_out(self) -> Bool {
  every id: Int, seq: Int {
    if @lifts.row(id) is some(lift)
        and @history.row((id, seq)) is some(entry)
        and entry.action is :team(_) {
      any latest: Int {
        @history.row((id, latest)) is some(change)
          and change.action is :team(team)
          and team == lift.team
          and @has_same_team_since(id, latest)
      }
    }
  }
}

// P12. If entry `seq` changes the team, and neither it nor any later change lists someone, then
// they aren't a member. `outsider_learns_nothing` says what they're told.
pub proof fn taken_off_is_outsider(state: State, id: Int, seq: Int, name: Str) {
  require state.is_valid()
  require state.history.row((id, seq)) is some(entry) and entry.action is :team(_)
  require every later: Int {
    if later >= seq
        and state.history.row((id, later)) is some(change)
        and change.action is :team(team) {
      not team.installers.has(name) and not team.inspectors.has(name)
    }
  }

  claim not state.is_member(name, id)
}
