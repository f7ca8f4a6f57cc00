// Lemmas about chains of prerequisites.
part of voiding

// R10's wording of "depends" agrees with P1's.
pub proof fn depends_by_one_step(plan: Plan, at: Int, cause: Cause) {
  require 0 <= at < plan.tests.size
  claim depends(plan, at, cause)
    == (is_touched(plan, at, cause)
      or any earlier in plan.tests[at].after { depends(plan, earlier, cause) })

  prove if is_touched(plan, at, cause) { leads(plan, Chain { tests: [at] }, at, cause) }

  prove every earlier in plan.tests[at].after {
    every chain: Chain {
      if leads(plan, chain, earlier, cause) { depends(plan, at, cause) }
    }
  } by {
    lengthen(plan, chain, earlier, at, cause)
  }

  prove every chain: Chain {
    if leads(plan, chain, at, cause) and chain.tests.size > 1 {
      is_prerequisite(plan, chain.tests[1], at) and depends(plan, chain.tests[1], cause)
    }
  } by {
    prove leads(plan, Chain { tests: chain.tests[1..] }, chain.tests[1], cause)
  }
}

// A test depends on whatever touches it, and on whatever its prerequisites depend on.
pub proof fn dependence_spreads(plan: Plan, cause: Cause) {
  claim every at, test in plan.tests {
    (if is_touched(plan, at, cause) { depends(plan, at, cause) }) and every earlier in test.after {
      if depends(plan, earlier, cause) { depends(plan, at, cause) }
    }
  } by {
    depends_by_one_step(plan, at, cause)
  }
}

// A test that leads to another depends on whatever that one does.
pub proof fn dependence_chains(plan: Plan, at: Int, other: Int, cause: Cause) {
  require 0 <= at < plan.tests.size and 0 <= other < plan.tests.size
  claim if depends(plan, at, :test(plan.tests[other].key)) and depends(plan, other, cause) {
    depends(plan, at, cause)
  }

  decreases at

  depends_by_one_step(plan, at, :test(plan.tests[other].key))
  prove every earlier in plan.tests[at].after {
    if depends(plan, earlier, :test(plan.tests[other].key)) and depends(plan, other, cause) {
      depends(plan, earlier, cause)
    }
  } by {
    dependence_chains(plan, earlier, other, cause)
  }
}

proof fn lengthen(plan: Plan, chain: Chain, earlier: Int, at: Int, cause: Cause) {
  require leads(plan, chain, earlier, cause) and is_prerequisite(plan, earlier, at)
  claim depends(plan, at, cause)

  prove leads(plan, Chain { tests: [at] + chain.tests }, at, cause)
}

// Whether `causes`, as it goes back through the plan, has found that `at` leads to this test.
spec fn is_reached(plan: Plan, at: Int, found: Set<Cause>, test: Int) -> Bool {
  0 <= test < plan.tests.size and (test == at or found.has(:prerequisite(plan.tests[test].key)))
}

// Whether the causes of `at` are those found, and those of the reached tests among the first
// `left`.
spec fn accounts_for(plan: Plan, at: Int, found: Set<Cause>, left: Int) -> Bool {
  every cause: Cause {
    depends(plan, at, cause)
      == (found.has(cause) or any test in 0..left {
        is_reached(plan, at, found, test) and depends(plan, test, cause)
      })
  }
}

// A reached test can be traded for the causes that touch it, and for its prerequisites.
proof fn visit_accounts(plan: Plan, at: Int, before: Set<Cause>, after: Set<Cause>, test: Int) {
  require is_reached(plan, at, before, test) and accounts_for(plan, at, before, test + 1)
  require every cause: Cause {
    after.has(cause) == (before.has(cause) or is_touched(plan, test, cause))
  }

  claim accounts_for(plan, at, after, test)

  prove every earlier in 0..test {
    is_reached(plan, at, after, earlier)
      == (is_reached(plan, at, before, earlier) or is_prerequisite(plan, earlier, test))
  }

  prove every cause: Cause {
    depends(plan, at, cause)
      == (after.has(cause) or any earlier in 0..test {
        is_reached(plan, at, after, earlier) and depends(plan, earlier, cause)
      })
  } by {
    depends_by_one_step(plan, test, cause)
  }
}
