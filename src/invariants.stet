// What's true of the stored data after any sequence of calls, and the promises of SPEC.md that
// follow from it. The terms that they use are defined in invariants/, by subject.
part of state

// Each of the last four has a file in invariants/.
pub spec fn State.is_valid(self) -> Bool {
  @is_numbered()
    and @are_tests_borne_out()
    and @are_defects_borne_out()
    and @are_teams_borne_out()
    and @are_workers_borne_out()
}

// Whether no lift has an id that's yet to be given out, and the history has just each lift's
// entries from 1 to its revision (R5, R6).
pub spec fn State.is_numbered(self) -> Bool {
  (every id: Int {
    if @lifts.row(id) is not none { id <= @last_id }
  })
    and every key: (Int, Int) {
      (@history.row(key) is not none)
        == (@lifts.row(key.0) is some(lift) and 1 <= key.1 <= lift.revision)
    }
}

// `State.rules` proves that every change keeps a valid store valid.
pub proof fn empty_store_is_valid() { claim State {}.is_valid() }

// P8 and P9, worded from the history and not from the lift's own list of defects. If a lift was
// handed over and entry `seq` raised a major defect, then an inspector accepted its latest fix, and
// each test that it covers was witnessed on a passing run that came after that fix.
pub proof fn no_major_defect_is_handed_over(state: State, id: Int, seq: Int) {
  require state.is_valid()
  claim if state.lifts.row(id) is some(lift)
      and lift.status == :handed_over
      and state.history.row((id, seq)) is some(entry)
      and entry.action is :defect(report)
      and report.severity == :major {
    any fix: Int {
      state.is_latest_fix(id, lift.team, seq, fix)
        and state.has_accepted_fix(id, lift.team, seq, fix)
        and every at, test in lift.plan.tests {
          if defects.covers(lift.plan, report, at) {
            lift.records[at] is some(run)
              and run > fix
              and state.has_pass(id, lift.team, test.key, run)
              and state.has_acceptance(id, lift.team, test.key, run)
          }
        }
    }
  }
}

// P12. If entry `seq` changes the team, and neither it nor any later change lists someone, then
// they aren't a member. `outsider_learns_nothing` says what they're told.
pub proof fn taken_off_is_outsider(state: State, id: Int, seq: Int, name: Str) {
  require state.is_valid()
  require state.history.row((id, seq)) is some(entry) and entry.action is :team(_)
  require every later: Int {
    if later >= seq
        and state.history.row((id, later)) is some(change)
        and change.action is :team(team) {
      not team.installers.has(name) and not team.inspectors.has(name)
    }
  }

  claim not state.is_member(name, id)
}

// P13 is one of `State.rules`, and its proof only needs the saved lists of workers to be right. So
// it also holds on any data from before the `workers` table, which has no such lists.
pub proof fn data_without_workers_is_borne_out(state: State) {
  claim State { ..state, workers: State {}.workers }.are_workers_borne_out()
}

// P14. If a lift was handed over, then each test that entry `seq` failed or rejected, and each that
// comes after it, was witnessed on a later run that passed.
pub proof fn no_failure_is_handed_over(state: State, id: Int, seq: Int) {
  require state.is_valid()
  claim if state.lifts.row(id) is some(lift)
      and lift.status == :handed_over
      and state.history.row((id, seq)) is some(entry) {
    every at, test in lift.plan.tests {
      if is_failure_for(lift.plan, at, entry.action) {
        lift.records[at] is some(run)
          and run > seq
          and state.has_pass(id, lift.team, test.key, run)
          and state.has_acceptance(id, lift.team, test.key, run)
      }
    }
  }
}

// P15, worded from the history. If entry `seq` came after a fix, and replaced a component that the
// defect concerns, then nobody can accept that fix.
pub proof fn no_undone_fix_is_accepted(state: State, id: Int, seq: Int, by: Str, review: Review) {
  require state.is_valid() and state.leaves_no_undone_fix(id, seq)
  claim if state.lifts.row(id) is some(lift)
      and state.history.row((id, review.defect)) is some(raised)
      and raised.action is :defect(report)
      and seq > review.fix
      and state.history.row((id, seq)) is some(entry)
      and entry.action is :replacement(replacement)
      and defects.concerns(lift.plan, report, replacement.component) {
    not lift.allows(by, :review(review))
  }
}
