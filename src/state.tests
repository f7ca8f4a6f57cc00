// Each test breaks a rule in `State.rules` on purpose, so that it's noticed if the rule is
// weakened.
import error
import ./entries { Record }
import ./plan { DraftTest, Plan }
import ./team { Team }

fn new_lift(owner: Str = "ann") -> Lift {
  team = Team.of(owner, ["ann", "cy"], ["bob"], ["ann", "bob", "cy"]) else panic("a valid team")
  plan = Plan.of(["brake"], [DraftTest { key: "hold", uses: ["brake"] }]) else panic("a valid plan")
  Lift("Block A", team, plan, ["B1"])
}

fn is_allowed(before: State, change: fn(edit State) fails error.Error) -> Bool {
  var after = copy before, tx = saved_state.fake_tx("ann", Moment.epoch())
  change(edit after)
  saved_state.run_rules(before, after, edit tx)
  tx.broken_rule is none
}

test "an id is never reused" {
  before = State { last_id: 5 }
  expect is_allowed(before, state => { _ = state.add_lift(new_lift()) })
  expect not is_allowed(before, state => state.lifts.insert(5, new_lift()))
  expect not is_allowed(before, state => { state.last_id = 4 })
}

const failed_run: Action = :record(Record { test: "hold", result: :failed })

fn State.act(edit self, by: Str, action: Action) {
  expect @append(1, by, Moment.epoch(), "", action) is :added(_, _)
}

fn state_with_an_entry() -> State {
  var state = State {}
  _ = state.add_lift(new_lift())
  state.act("ann", failed_run)
  state
}

test "an entry is never changed or removed" {
  before = state_with_an_entry()
  expect is_allowed(before, state => state.act("ann", failed_run))
  expect not is_allowed(before, state => state.history.remove((1, 1)))
  expect not is_allowed(before, state => {
    _ = state.history.update((1, 1), entry => { entry.note = "x" })
  })
}

test "each change to a lift has the next entry of its history" {
  before = state_with_an_entry()
  expect not is_allowed(before, state => state.lifts.put(1, new_lift()))
  expect not is_allowed(before, state => {
    _ = state.lifts.update(1, lift => { _ = lift.step("ann", failed_run) })
  })
}

test "a lift that has a history is never deleted" {
  var before = state_with_an_entry()
  _ = before.add_lift(new_lift())
  expect is_allowed(before, state => state.lifts.remove(2))
  expect not is_allowed(before, state => state.lifts.remove(1))
}

test "lifts are capped for each owner and in all, and a deleted one doesn't count" {
  var state = State {}
  caps = Caps { per_owner: 2, in_all: 3 }
  for id in 1..=2 { expect state.add_lift(new_lift("ann"), caps) == id }
  expect state.add_lift(new_lift("ann"), caps) fails e and e.code == "limit"
  expect state.add_lift(new_lift("cy"), caps) == 3
  expect state.add_lift(new_lift("cy"), caps) fails e and e.code == "limit"

  state.delete_lift("ann", 1)
  expect state.add_lift(new_lift("ann"), caps) == 4
}
