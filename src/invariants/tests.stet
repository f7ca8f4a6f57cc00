// What a lift's history has to show for each test that stands as passed or witnessed.
part of state

// Whether each lift's history bears out its states. This is worded from the side of whoever rides
// the lift, and not from the rules: once it's handed over, every test has passed, on the parts that
// are fitted now and with no failure since, and an inspector has accepted that very run.
pub spec fn State.are_tests_borne_out(self) -> Bool {
  every id: Int {
    if @lifts.row(id) is some(lift) {
      (if lift.status == :handed_over { lift.is_all_witnessed() })
        and every at, test in lift.plan.tests {
          if lift.states[at] is :passed | :witnessed {
            lift.records[at] is some(run)
              and @has_pass(id, lift.team, test.key, run)
              and @has_same_parts_since(id, lift.plan, at, run)
              and @has_no_failure_since(id, lift.plan, at, run)
              and if lift.states[at] == :witnessed { @has_acceptance(id, lift.team, test.key, run) }
          }
        }
    }
  }
}

// Whether entry `run` is an installer's record that the test passed.
spec fn State.has_pass(self, id: Int, team: Team, test: Key, run: Int) -> Bool {
  @history.row((id, run)) is some(entry)
    and @is_by(id, team, run, :installer)
    and entry.action is :record(record)
    and record.test == test
    and record.result == :passed
}

// Whether no entry after `run` replaces a component that the test depends on.
spec fn State.has_same_parts_since(self, id: Int, plan: Plan, at: Int, run: Int) -> Bool {
  every seq: Int {
    if seq > run
        and @history.row((id, seq)) is some(entry)
        and entry.action is :replacement(replacement) {
      not voiding.depends(plan, at, :component(replacement.component))
    }
  }
}

// Whether no entry from `run` on fails the test, or one that it comes after.
spec fn State.has_no_failure_since(self, id: Int, plan: Plan, at: Int, run: Int) -> Bool {
  every seq: Int {
    if seq >= run and @history.row((id, seq)) is some(entry) {
      not is_failure_for(plan, at, entry.action)
    }
  }
}

// Whether the action is a failed or a rejected run, of this test or of one that it has as a
// prerequisite through any chain.
spec fn is_failure_for(plan: Plan, at: Int, action: Action) -> Bool {
  key = match action {
    :record(record) if record.result == :failed => record.test
    :witness(witness) if witness.verdict == :reject => witness.test
    else => return false
  }

  0 <= at < plan.tests.size
    and (plan.tests[at].key == key or voiding.depends(plan, at, :prerequisite(key)))
}

// Whether an inspector has accepted that run, and isn't the one who recorded it.
spec fn State.has_acceptance(self, id: Int, team: Team, test: Key, run: Int) -> Bool {
  any seq: Int {
    @history.row((id, seq)) is some(entry)
      and @is_by(id, team, seq, :inspector)
      and @history.row((id, run)) is some(work)
      and work.by != entry.by
      and entry.action is :witness(witness)
      and witness.test == test
      and witness.record == run
      and witness.verdict == :accept
  }
}
