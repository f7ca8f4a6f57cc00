import ./plan { DraftTest }

// Two chains lead from d to the brake. The last test shares its key with a component.
fn diamond() -> Plan {
  drafts = [
    DraftTest { key: "a", uses: ["brake"] },
    DraftTest { key: "b", uses: ["door", "brake"] },
    DraftTest { key: "c", after: ["a"] },
    DraftTest { key: "d", after: ["c", "b"] },
    DraftTest { key: "e", after: ["a"] },
    DraftTest { key: "brake", uses: ["door"] },
  ]

  Plan.of(["brake", "door"], drafts) else panic("a valid plan")
}

test "dependents are found through chains, once each and in plan order" {
  expect dependents(diamond(), :component("brake")) == ["a", "b", "c", "d", "e"]
  expect dependents(diamond(), :component("door")) == ["b", "d", "brake"]
  expect dependents(diamond(), :prerequisite("a")) == ["c", "d", "e"]
  expect dependents(diamond(), :prerequisite("brake")) == []
  expect dependents(diamond(), :test("a")) == ["a", "c", "d", "e"]
  expect dependents(diamond(), :test("brake")) == ["brake"]
}

test "a test's causes are those that have it as a dependent" {
  (plan, key) = (diamond(), each("a", "b", "c", "d", "e", "brake", "door"))
  cause = each(Cause.component(key), :prerequisite(key), :test(key))
  for at, test in plan.tests {
    expect causes(plan, at).has(cause) == dependents(plan, cause).has(test.key)
  }
}

test "a chain runs through a pending or void test, which stays as it is" {
  middle = each(TestState.pending, :void)
  expect void(
    diamond(),
    [:witnessed, :failed, middle, :passed, :pending, :witnessed],
    :prerequisite("a"),
  ) == [:witnessed, :failed, middle, :void, :pending, :witnessed]
  expect void(
    diamond(),
    [:witnessed, :failed, middle, :passed, :pending, :witnessed],
    :component("brake"),
  ) == [:void, :void, middle, :void, :pending, :witnessed]
}
