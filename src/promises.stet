// What a lift promises, in SPEC.md's words. Nothing here calls the code that it judges.
part of lift

// Whether the lift is as a new one has to be (R5).
pub fn Lift.is_untouched(self) -> Bool {
  @status == :open
    and @revision == 0
    and @states.all(state => state == :pending)
    and @records.all(record => record is none)
    and @defects.is_empty()
}

// Whether the roles, R7 to R13, R15 to R20 and the cap on entries allow the action.
pub spec fn Lift.allows(self, caller: Str, action: Action) -> Bool {
  @status == :open and @revision < 5_000 and match action {
    :record(record) => @team.installers.has(caller) and any at, test in @plan.tests {
      test.key == record.test
        and (record.result == :failed or @states[at] is :pending | :failed | :void)
        and not @is_held(at)
        and every earlier in test.after { @states[earlier] is :passed | :witnessed }
    }
    :witness(witness) => @team.inspectors.has(caller) and any at, test in @plan.tests {
      test.key == witness.test
        and (@states[at] == :passed or (@states[at] == :witnessed and witness.verdict == :reject))
        and @records[at] == witness.record
        and (witness.verdict == :reject
          or every earlier in test.after { @states[earlier] == :witnessed })
    }
    :replacement(replacement) => @team.installers.has(caller) and any at, key in @plan.components {
      key == replacement.component
        and @serials[at] == replacement.old_serial
        and replacement.new_serial != replacement.old_serial
    }
    :handover(handover) => @team.inspectors.has(caller)
      and handover.revision == @revision
      and @is_all_witnessed()
      and @is_every_major_closed()
    :defect(report) => (@team.installers.has(caller) or @team.inspectors.has(caller))
      and match report.subject {
        :component(key) => @plan.components.has(key)
        :test(key) => any test in @plan.tests { test.key == key }
        :neither => true
      }
    :fix(fix) => @team.installers.has(caller)
      and any defect in @defects { defect.seq == fix.defect and defect.state == :open }
    :review(review) => @team.inspectors.has(caller) and any defect in @defects {
      defect.seq == review.defect and defect.state == :fixed and defect.fix == review.fix
    }
    :team(_) => caller == @team.owner
  }
}

// Whether a call gave the current revision, or none (R23).
pub spec fn Lift.is_at(self, expected_revision: Number?) -> Bool {
  if expected_revision is some(expected) { expected == @revision }
}

// Whether this is the lift that a successful action makes of `was`, in every field, and `voided` is
// the tests that became void, in plan order.
pub spec fn Lift.follows(self, was: Lift, action: Action, voided: [Key]) -> Bool {
  // A field that's added to Lift has to be named here too.
  Lift { name, team, plan, serials, states, records, status, revision, defects: listed } = self

  name == was.name
    and team == (if action is :team(new_team) { new_team } else { was.team })
    and plan == was.plan
    and revision == was.revision + 1
    and status == (if action is :handover(_) { :handed_over } else { was.status })
    and (every at, serial in serials { serial == was.serial_after(action, at) })
    and (every at, state in states { state == was.state_after(action, at) })
    and (every at, record in records { record == was.record_after(action, at) })
    and listed.size == was.defects.size + (if action is :defect(_) { 1 } else { 0 })
    and (every i, defect in was.defects { listed[i] == was.defect_after(action, defect) })
    and (if action is :defect(report) {
      listed[was.defects.size] == Defect { seq: revision, report, state: :open, fix: none }
    })
    and (every at, test in plan.tests {
      voided.has(test.key) == (states[at] == :void and was.states[at] != :void)
    })
    and plan.is_in_order(voided)
    and are_distinct(voided)
}

// The serial that a successful action leaves a component with (R11).
pub spec fn Lift.serial_after(self, action: Action, at: Int) -> Serial {
  require 0 <= at < @serials.size

  match action {
    :replacement(replacement) if replacement.component == @plan.components[at] =>
      replacement.new_serial
    else => @serials[at]
  }
}

// The seq of a test's latest record after a successful action. Voiding leaves it alone (R12).
pub spec fn Lift.record_after(self, action: Action, at: Int) -> Int? {
  require 0 <= at < @records.size

  match action {
    :record(record) if record.test == @plan.tests[at].key => @revision + 1
    else => @records[at]
  }
}

// What a successful action makes of one of the lift's defects (R15, R18, R19).
pub spec fn Lift.defect_after(self, action: Action, defect: Defect) -> Defect {
  match action {
    :fix(fix) if fix.defect == defect.seq => Defect { ..defect, state: :fixed, fix: @revision + 1 }
    :review(review) if review.defect == defect.seq => Defect {
      ..defect,
      state: if review.verdict == :accept { :closed } else { :open },
    }
    :replacement(replacement)
      if defect.state == :fixed
        and defects.concerns(@plan, defect.report, replacement.component) => Defect {
          ..defect,
          state: :open,
        }
    else => defect
  }
}

// The state that a successful action leaves a test in (R7, R9, R11, R12, R15, R19).
pub spec fn Lift.state_after(self, action: Action, at: Int) -> TestState {
  require 0 <= at < @states.size

  (key, state) = (@plan.tests[at].key, @states[at])
  voided: TestState = if state == :pending { :pending } else { :void }
  match action {
    :record(record) if record.test == key => if record.result == :passed {
      :passed
    } else {
      :failed
    }
    :record(record)
      if record.result == :failed and voiding.depends(@plan, at, :prerequisite(record.test)) =>
        voided
    :witness(witness) if witness.test == key => if witness.verdict == :accept {
      :witnessed
    } else {
      :failed
    }
    :witness(witness)
      if witness.verdict == :reject and voiding.depends(@plan, at, :prerequisite(witness.test)) =>
        voided
    :replacement(replacement) if voiding.depends(@plan, at, :component(replacement.component)) =>
      voided
    :defect(report) if defects.covers(@plan, report, at) => voided
    :review(review) if review.verdict == :reject and @is_covered_by(review.defect, at) => voided
    else => state
  }
}

pub spec fn Lift.is_covered_by(self, seq: Int, at: Int) -> Bool {
  any defect in @defects {
    defect.seq == seq and defects.covers(@plan, defect.report, at)
  }
}

// R17
pub spec fn Lift.is_held(self, at: Int) -> Bool {
  any defect in @defects {
    defect.state == :open and defects.covers(@plan, defect.report, at)
  }
}

// Whether an installer says that a test has failed, or an inspector rejects its latest run.
pub spec fn Lift.is_bad_news(self, caller: Str, action: Action) -> Bool {
  any at, test in @plan.tests {
    match action {
      :record(record) =>
        @team.installers.has(caller) and record.test == test.key and record.result == :failed
      :witness(witness) => @team.inspectors.has(caller)
        and witness.test == test.key
        and @records[at] == witness.record
        and witness.verdict == :reject
      else => false
    }
  }
}

pub spec fn Lift.is_all_witnessed(self) -> Bool {
  every state in @states { state == :witnessed }
}

pub spec fn Lift.is_every_major_closed(self) -> Bool {
  every defect in @defects {
    if defect.report.severity == :major { defect.state == :closed }
  }
}

// Whether every prerequisite of a witnessed test is witnessed too.
pub spec fn Lift.is_witnessed_in_order(self) -> Bool {
  every at, test in @plan.tests {
    if @states[at] == :witnessed {
      every earlier in test.after { @states[earlier] == :witnessed }
    }
  }
}

// Whether each test that a defect covers stands as passed only on a run since its latest fix.
pub spec fn Lift.is_retested(self) -> Bool {
  every defect in @defects {
    (if defect.state != :open { defect.fix is some(fix) and fix <= @revision })
      and every at, state in @states {
        if state is :passed | :witnessed and defects.covers(@plan, defect.report, at) {
          defect.state != :open
            and defect.fix is some(fix)
            and @records[at] is some(run)
            and run > fix
        }
      }
  }
}

// P3
pub proof fn handover_decision(lift: Lift, caller: Str, revision: Number) {
  claim (lift.refusal(caller, :handover(Handover { revision })) is none)
    == (lift.team.inspectors.has(caller)
      and lift.status == :open
      and revision == lift.revision
      and revision < 5_000
      and lift.is_all_witnessed()
      and lift.is_every_major_closed())
}

// A lift only compares each seq with the next, since its claims are tested whenever it's read.
pub proof fn seqs_ascend(lift: Lift) {
  claim every j, later in lift.defects {
    every i in 0..j { lift.defects[i].seq < later.seq }
  }
}
