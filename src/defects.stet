// A lift's defects, and the tests that they cover (R15 to R17).
import ./entries { Report }
import ./plan { Key, Plan, TestState }
import ./voiding { Cause }

pub type DefectState = open | fixed | closed

// A defect as its lift keeps it. Its note and its author are only in its entry, since the whole
// lift is saved at each change.
pub data Defect { seq: Int, report: Report, state: DefectState, fix: Int? }

pub fn Defect.blocks_handover(self) -> Bool { @report.severity == :major and @state != :closed }

pub fn position(defects: [Defect], seq: Int) -> Size {
  claim result < defects.size and defects[result].seq == seq

  defects.find_where(defect => defect.seq == seq) else panic("the lift has this defect")
}

// Whether a defect that was reported in this way covers the test (R16).
pub spec fn covers(plan: Plan, report: Report, at: Int) -> Bool {
  report.severity == :major and match report.subject {
    :component(key) => voiding.depends(plan, at, :component(key))
    :test(key) => voiding.depends(plan, at, :test(key))
    :neither => false
  }
}

// Whether the defect names this component, or a test that depends on it (R15).
pub spec fn concerns(plan: Plan, report: Report, component: Key) -> Bool {
  match report.subject {
    :component(key) => key == component
    :test(key) => any at, test in plan.tests {
      test.key == key and voiding.depends(plan, at, :component(component))
    }
    :neither => false
  }
}

// A defect that covers a test covers those that come after it.
pub proof fn covering_spreads(plan: Plan, report: Report) {
  claim every at, test in plan.tests {
    every earlier in test.after {
      if covers(plan, report, earlier) { covers(plan, report, at) }
    }
  }

  // Whichever it names, it covers the dependents of one cause.
  if report.subject is :component(key) { voiding.dependence_spreads(plan, :component(key)) }

  // The prover finds this case by itself, but it holds for the same reason.
  if report.subject is :test(key) { voiding.dependence_spreads(plan, :test(key)) }
}

// A replacement has already voided each test that a defect which it reopens covers.
pub proof fn reopened_cover_dependents(plan: Plan, component: Key) {
  claim every report: Report, at: Int {
    if 0 <= at < plan.tests.size
        and concerns(plan, report, component)
        and covers(plan, report, at) {
      voiding.depends(plan, at, :component(component))
    }
  }

  prove every at in 0..plan.tests.size {
    every other, test in plan.tests {
      if voiding.depends(plan, at, :test(test.key))
          and voiding.depends(plan, other, :component(component)) {
        voiding.depends(plan, at, :component(component))
      }
    }
  } by {
    voiding.dependence_chains(plan, at, other, :component(component))
  }
}

// The defects once the component's replacement has reopened the fixed ones that concern it.
pub fn reopen(plan: Plan, defects: [Defect], component: Key) -> List<Defect> {
  claim result.size == defects.size and every i, defect in defects {
    result[i]
      == if defect.state == :fixed and concerns(plan, defect.report, component) {
        Defect { ..defect, state: :open }
      } else {
        defect
      }
  }

  tests = voiding.dependents(plan, :component(component))
  defects.map(defect => {
    is_undone = defect.state == :fixed and match defect.report.subject {
      :component(key) => key == component
      :test(key) => tests.has(key)
      :neither => false
    }

    if is_undone { Defect { ..defect, state: :open } } else { defect }
  })
}

// The cause whose dependents are the tests that the defect covers.
fn cause_of(report: Report) -> Cause? {
  if report.severity == :minor { return none }
  match report.subject {
    :component(key) => :component(key)
    :test(key) => :test(key)
    :neither => none
  }
}

// The tests' states once the defect has voided those that it covers.
pub fn void_covered(plan: Plan, states: [TestState], report: Report) -> List<TestState> {
  require states.size == plan.tests.size
  claim result.size == states.size and every at, state in states {
    result[at] == if covers(plan, report, at) and state != :pending { :void } else { state }
  }

  voiding.void(plan, states, cause_of(report) else return copy states)
}

// The seqs of the open defects that cover the test, in the order given (R17).
pub fn holding(plan: Plan, defects: [Defect], at: Size) -> List<Int> {
  require at < plan.tests.size
  claim every seq: Int {
    result.has(seq) == any defect in defects {
      defect.seq == seq and defect.state == :open and covers(plan, defect.report, at)
    }
  }

  claim result.is_empty() == every defect in defects {
    not (defect.state == :open and covers(plan, defect.report, at))
  }

  if not defects.any(defect => defect.state == :open) { return [] }

  causes = voiding.causes(plan, at)
  var seqs = List<Int>()
  for defect in defects {
    if defect.state == :open and cause_of(defect.report) is some(cause) and causes.has(cause) {
      seqs.push(defect.seq)
    }
  }

  seqs
}
