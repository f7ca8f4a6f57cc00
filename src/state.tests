// Each test breaks a rule in `State.rules` on purpose, so that it's noticed if the rule is
// weakened.
import ./plan { DraftTest, Plan }
import ./team { Team }

fn new_lift() -> Lift {
  team = Team.of("ann", ["ann"], ["bob"], ["ann", "bob"]) else panic("a valid team")
  plan = Plan.of(["brake"], [DraftTest { key: "hold", uses: ["brake"] }]) else panic("a valid plan")
  Lift("Block A", team, plan, ["B1"])
}

fn is_allowed(before: State, change: fn(edit State)) -> Bool {
  var after = copy before, tx = saved_state.fake_tx("ann", Moment.epoch())
  change(edit after)
  saved_state.run_rules(before, after, edit tx)
  tx.broken_rule is none
}

test "an id is never reused" {
  before = State { last_id: 5 }
  expect is_allowed(before, state => { _ = state.add_lift(new_lift()) })
  expect not is_allowed(before, state => state.lifts.insert(5, new_lift()))
  expect not is_allowed(before, state => { state.last_id = 4 })
}
