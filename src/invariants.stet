// What's true of the stored data after any sequence of calls. It's proved of an empty store here,
// and `State.rules` proves that every change keeps it true.
part of state

pub proof fn empty_store_is_valid() { claim State {}.is_valid() }

pub spec fn State.is_valid(self) -> Bool { @is_numbered() and @is_borne_out() }

// Whether no lift has an id that's yet to be given out, and the history has just each lift's
// entries from 1 to its revision (R5, R6).
pub spec fn State.is_numbered(self) -> Bool {
  (every id: Int {
    if @lifts.row(id) is not none { id <= @last_id }
  })
    and every key: (Int, Int) {
      (@history.row(key) is not none)
        == (@lifts.row(key.0) is some(lift) and 1 <= key.1 <= lift.revision)
    }
}

// Whether each lift's history bears out its states. This is worded from the side of whoever rides
// the lift, and not from the rules: once it's handed over, every test has passed, on the parts that
// are fitted now, and an inspector has accepted that very run.
pub spec fn State.is_borne_out(self) -> Bool {
  every id: Int {
    if @lifts.row(id) is some(lift) {
      (if lift.status == :handed_over { lift.is_all_witnessed() })
        and every at, test in lift.plan.tests {
          if lift.states[at] is :passed | :witnessed {
            lift.records[at] is some(run)
              and @has_pass(id, lift.team, test.key, run)
              and @has_same_parts_since(id, lift.plan, at, run)
              and if lift.states[at] == :witnessed { @has_acceptance(id, lift.team, test.key, run) }
          }
        }
    }
  }
}

// Whether entry `run` is an installer's record that the test passed.
spec fn State.has_pass(self, id: Int, team: Team, test: Key, run: Int) -> Bool {
  @history.row((id, run)) is some(entry)
    and team.installers.has(entry.by)
    and entry.action is :record(record)
    and record.test == test
    and record.result == :passed
}

// Whether no entry after `run` replaces a component that the test depends on.
spec fn State.has_same_parts_since(self, id: Int, plan: Plan, at: Int, run: Int) -> Bool {
  every seq: Int {
    if seq > run
        and @history.row((id, seq)) is some(entry)
        and entry.action is :replacement(replacement) {
      not voiding.depends(plan, at, :replaced(replacement.component))
    }
  }
}

// Whether an inspector, who installs nothing on this lift, has accepted that run.
spec fn State.has_acceptance(self, id: Int, team: Team, test: Key, run: Int) -> Bool {
  any seq: Int {
    @history.row((id, seq)) is some(entry)
      and team.inspectors.has(entry.by)
      and not team.installers.has(entry.by)
      and entry.action is :witness(witness)
      and witness.test == test
      and witness.record == run
      and witness.verdict == :accept
  }
}
