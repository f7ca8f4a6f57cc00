// Which tests a replacement, a failure, a rejection or a defect voids (R7, R9, R10, R12, R16).
part proofs/voiding

import ./plan { Key, Plan, TestState, are_distinct }

// Something that a test can depend on. Each case is named for what it is to the tests that it
// touches, and not for an event, since several events void the same tests.
pub type Cause =
  | component(Key)     // A replacement voids its dependents, and so does a major defect in it.
  | prerequisite(Key)  // A failed or rejected run voids the tests after this one, but not this one.
  | test(Key)          // A major defect in a test voids that test too.

// Positions of tests, each of which has the next as a prerequisite.
pub spec data Chain { tests: List<Int> }

// Whether the test uses that component, has that prerequisite, or is that test.
pub spec fn is_touched(plan: Plan, at: Int, cause: Cause) -> Bool {
  0 <= at < plan.tests.size and match cause {
    :component(key) => any used in plan.tests[at].uses { plan.components[used] == key }
    :prerequisite(key) => any earlier in plan.tests[at].after { plan.tests[earlier].key == key }
    :test(key) => plan.tests[at].key == key
  }
}

pub spec fn is_prerequisite(plan: Plan, earlier: Int, at: Int) -> Bool {
  0 <= at < plan.tests.size and any each in plan.tests[at].after { each == earlier }
}

pub spec fn leads(plan: Plan, chain: Chain, at: Int, cause: Cause) -> Bool {
  chain.tests.size > 0
    and chain.tests[0] == at
    and (every i in 1..chain.tests.size {
      is_prerequisite(plan, chain.tests[i], chain.tests[i - 1])
    })
    and is_touched(plan, chain.tests[chain.tests.size - 1], cause)
}

// Whether zero or more prerequisite steps lead from this test to one that the cause touches.
pub spec fn depends(plan: Plan, at: Int, cause: Cause) -> Bool {
  any chain: Chain { leads(plan, chain, at, cause) }
}

// The keys of the tests that depend on the cause, in plan order (P1).
pub fn dependents(plan: Plan, cause: Cause) -> List<Key> {
  claim every at, test in plan.tests { result.has(test.key) == depends(plan, at, cause) }
  claim plan.is_in_order(result) and are_distinct(result)

  // A prerequisite comes earlier in the plan, so one pass finds every chain.
  var is_dependent = List<Bool>()
  for at, test in plan.tests {
    invariant is_dependent.size == at
    invariant every i in 0..at { is_dependent[i] == depends(plan, i, cause) }

    touched = match cause {
      :component(key) => test.uses.any(used => plan.components[used] == key)
      :prerequisite(key) => test.after.any(earlier => plan.tests[earlier].key == key)
      :test(key) => test.key == key
    }

    proof depends_by_one_step(plan, at, cause)
    is_dependent.push(touched or test.after.any(earlier => is_dependent[earlier]))
  }

  plan.keys_where(is_dependent)
}

// Every cause that the test depends on. This takes one pass, where asking for the dependents of
// each of a lift's defects could take thousands.
pub fn causes(plan: Plan, at: Size) -> Set<Cause> {
  require at < plan.tests.size
  claim every cause: Cause { result.has(cause) == depends(plan, at, cause) }

  // This goes back through the plan from the test. A prerequisite comes earlier, so by its turn,
  // `found` has it if any chain from the test leads to it.
  var found = Set<Cause>()
  for i, test in reverse plan.tests {
    invariant accounts_for(plan, at, found, i)

    if i == at or found.has(:prerequisite(test.key)) {
      spec before = found
      add_touching(edit found, plan, i)
      proof visit_accounts(plan, at, before, found, i)
    }
  }

  found
}

// Adds each cause that touches the test.
fn add_touching(edit found: Set<Cause>, plan: Plan, at: Size) {
  require at < plan.tests.size
  claim every cause: Cause {
    found.has(cause) == ((old found).has(cause) or is_touched(plan, at, cause))
  }

  test = plan.tests[at]
  found.add(:test(test.key))
  for used in test.uses { found.add(:component(plan.components[used])) }
  for earlier in test.after { found.add(:prerequisite(plan.tests[earlier].key)) }
}

// Whether `after` is `before` with the cause's dependents voided, and nothing else changed.
pub spec fn is_voided(plan: Plan, before: [TestState], after: [TestState], cause: Cause) -> Bool {
  after.size == before.size and every at, state in before {
    after[at] == if depends(plan, at, cause) and state != :pending { :void } else { state }
  }
}

// The tests' states once the cause has voided its dependents (P2).
pub fn void(plan: Plan, states: [TestState], cause: Cause) -> List<TestState> {
  require states.size == plan.tests.size
  claim is_voided(plan, states, result, cause)

  keys = dependents(plan, cause)
  List.filled_by(states.size, at => {
    if states[at] != :pending and keys.has(plan.tests[at].key) { :void } else { states[at] }
  })
}
