// Lemmas about chains of prerequisites.
part of voiding

// R10's wording of "depends" agrees with P1's.
pub proof fn depends_by_one_step(plan: Plan, at: Int, cause: Cause) {
  require 0 <= at < plan.tests.size
  claim depends(plan, at, cause)
    == (is_touched(plan, at, cause)
      or any earlier in plan.tests[at].after { depends(plan, earlier, cause) })

  prove if is_touched(plan, at, cause) { leads(plan, Chain { tests: [at] }, at, cause) }

  prove every earlier in plan.tests[at].after {
    every chain: Chain {
      if leads(plan, chain, earlier, cause) { depends(plan, at, cause) }
    }
  } by {
    lengthen(plan, chain, earlier, at, cause)
  }

  prove every chain: Chain {
    if leads(plan, chain, at, cause) and chain.tests.size > 1 {
      is_prerequisite(plan, chain.tests[1], at) and depends(plan, chain.tests[1], cause)
    }
  } by {
    prove leads(plan, Chain { tests: chain.tests[1..] }, chain.tests[1], cause)
  }
}

// A test depends on whatever touches it, and on whatever its prerequisites depend on.
pub proof fn dependence_spreads(plan: Plan, cause: Cause) {
  claim every at, test in plan.tests {
    (if is_touched(plan, at, cause) { depends(plan, at, cause) }) and every earlier in test.after {
      if depends(plan, earlier, cause) { depends(plan, at, cause) }
    }
  } by {
    depends_by_one_step(plan, at, cause)
  }
}

proof fn lengthen(plan: Plan, chain: Chain, earlier: Int, at: Int, cause: Cause) {
  require leads(plan, chain, earlier, cause) and is_prerequisite(plan, earlier, at)
  claim depends(plan, at, cause)

  prove leads(plan, Chain { tests: [at] + chain.tests }, at, cause)
}
