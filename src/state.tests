// Each test breaks a rule in `State.rules` on purpose, so that it's noticed if the rule is
// weakened.
import error
import ./entries { Handover, Record, Replacement, Serial, Witness }
import ./plan { DraftTest, Key, Plan }
import ./team { Names, Team }

fn team_of(owner: Str, installers: Names = ["ann", "cy"], inspectors: Names = ["bob"]) -> Team {
  Team.of(owner, installers, inspectors, ["ann", "bob", "cy"]) else panic("a valid team")
}

fn new_lift(owner: Str = "ann") -> Lift {
  plan = Plan.of(["brake"], [DraftTest { key: "hold", uses: ["brake"] }]) else panic("a valid plan")
  Lift("Block A", team_of(owner), plan, ["B1"])
}

// The first rule that a change by this caller breaks.
fn broken_rule(before: State, by: Str, change: fn(edit State) fails error.Error) -> Text? {
  var after = copy before, tx = saved_state.fake_tx(by, Moment.epoch())
  change(edit after)
  saved_state.run_rules(before, after, edit tx)
  "{try tx.broken_rule}"
}

test "an id is never reused" {
  (before, rule) = (State { last_id: 5 }, "an id is never reused")
  expect broken_rule(before, "ann", state => { _ = state.add_lift(new_lift()) }) is none
  expect broken_rule(before, "ann", state => state.lifts.insert(5, new_lift())) == rule
  expect broken_rule(before, "ann", state => state.lifts.insert(6, new_lift())) == rule
  expect broken_rule(before, "ann", state => { state.last_id = 4 }) == rule
}

const failed_run: Action = :record(Record { test: "hold", result: :failed })
const passed_run: Action = :record(Record { test: "hold", result: :passed })

fn new_brake(new_serial: Serial) -> Action {
  :replacement(Replacement { component: "brake", old_serial: "B1", new_serial })
}

fn entry_of(by: Str, action: Action, take voided: List<Key> = []) -> Entry {
  Entry { by, at: Moment.epoch(), note: "", action, voided }
}

fn State.act(edit self, by: Str, action: Action, at: Moment = Moment.epoch()) {
  expect @append(1, by, at, "", action) is :added(_, _)
}

// Has ann change lift 1, and adds no entry.
fn State.act_silently(edit self, action: Action) {
  _ = @lifts.update(1, lift => { expect lift.step("ann", action) is :done(_) })
}

fn state_with_an_entry() -> State {
  var state = State {}
  _ = state.add_lift(new_lift())
  state.act("ann", failed_run)
  state
}

test "an entry is never changed or removed" {
  (before, rule) = (state_with_an_entry(), "an entry is never changed or removed")
  expect broken_rule(before, "ann", state => state.act("ann", failed_run)) is none
  expect broken_rule(before, "ann", state => state.history.remove((1, 1))) == rule
  expect broken_rule(before, "ann", state => {
    _ = state.history.update((1, 1), entry => { entry.note = "x" })
  }) == rule
}

test "a new lift is untouched, and its creator owns it" {
  rule = "a new lift is untouched"
  var tested = new_lift()
  _ = tested.step("ann", passed_run)
  expect broken_rule(State {}, "ann", state => { _ = state.add_lift(tested) }) == rule
  expect broken_rule(State {}, "cy", state => { _ = state.add_lift(new_lift("ann")) })
    == "its creator owns a new lift"
}

test "a lift that was handed over is never changed or deleted" {
  rule = "a lift that was handed over is never changed or deleted"
  var before = state_with_an_entry()
  before.act("ann", passed_run)
  before.act("bob", :witness(Witness { test: "hold", record: 2, verdict: :accept }))

  handover: Action = :handover(Handover { revision: 3 })
  expect broken_rule(before, "bob", state => state.act("bob", handover)) is none
  before.act("bob", handover)
  expect broken_rule(before, "ann", state => state.lifts.put(1, new_lift())) == rule
  expect broken_rule(before, "ann", state => state.lifts.remove(1)) == rule
}

test "each change to a lift is the one that its next entry tells of" {
  (before, rule) =
    (state_with_an_entry(), "each change to a lift is the one that its next entry tells of")
  expect broken_rule(before, "ann", state => state.lifts.put(1, new_lift())) == rule
  expect broken_rule(before, "ann", state => state.act_silently(failed_run)) == rule

  for (entry, is_true) in [
    (entry_of("ann", new_brake("B2"), ["hold"]), true),
    (entry_of("ann", new_brake("B3"), ["hold"]), false),
    (entry_of("ann", new_brake("B2")), false),
    (entry_of("bob", new_brake("B2"), ["hold"]), false),
    (entry_of("ann", failed_run), false),
  ] {
    broken = broken_rule(before, entry.by, state => {
      state.act_silently(new_brake("B2"))
      state.history.insert((1, 2), entry)
    })

    if is_true { expect broken is none } else { expect broken == rule }
  }
}

test "an entry is only added with its change to the lift" {
  (before, rule) = (state_with_an_entry(), "an entry is only added with its change to the lift")
  entry = entry_of("ann", failed_run)
  expect broken_rule(before, "ann", state => state.history.insert((1, 2), entry)) == rule
  for key in [(1, 0), (1, 3), (2, 1)] {
    expect broken_rule(before, "ann", state => {
      state.act("ann", failed_run)
      state.history.insert(key, entry)
    }) == rule
  }
}

test "an entry says who really made it, and when" {
  (before, rule) = (state_with_an_entry(), "an entry says who really made it, and when")
  expect broken_rule(before, "cy", state => state.act("ann", failed_run)) == rule
  expect broken_rule(before, "ann", state => state.act("ann", failed_run, Moment.epoch() + 1s))
    == rule
}

test "only its owner changes a lift's team, by an entry" {
  (before, rule) = (state_with_an_entry(), "only its owner changes a lift's team, by an entry")
  change: Action = :team(team_of("cy"))
  expect broken_rule(before, "ann", state => state.act("ann", change)) is none
  expect broken_rule(before, "cy", state => state.act("ann", change)) == rule
  expect broken_rule(before, "ann", state => state.act_silently(change)) == rule
}

test "nobody witnesses a run on a lift that they worked on" {
  var before = state_with_an_entry()
  before.act("ann", passed_run)
  before.act("ann", :team(team_of("cy", ["cy"], ["ann", "bob"])))

  acceptance: Action = :witness(Witness { test: "hold", record: 2, verdict: :accept })
  expect broken_rule(before, "bob", state => state.act("bob", acceptance)) is none
  expect broken_rule(before, "ann", state => {
    state.act_silently(acceptance)
    state.history.insert((1, 4), entry_of("ann", acceptance))
  }) == "nobody signs off a lift that they worked on"
}

test "nobody hands over a lift that they worked on" {
  var before = state_with_an_entry()
  before.act("cy", new_brake("B2"))
  before.act("ann", passed_run)
  before.act("bob", :witness(Witness { test: "hold", record: 3, verdict: :accept }))
  before.act("ann", :team(team_of("ann", ["ann"], ["bob", "cy"])))

  handover: Action = :handover(Handover { revision: 5 })
  expect broken_rule(before, "bob", state => state.act("bob", handover)) is none
  expect broken_rule(before, "cy", state => {
    state.act("bob", handover)
    state.history.put((1, 6), entry_of("cy", handover))
  }) == "nobody signs off a lift that they worked on"
}

test "work that was saved with no list of workers still bars its author" {
  var state = state_with_an_entry()
  state.act("cy", new_brake("B2"))
  state.act("ann", passed_run)
  state.act("ann", :team(team_of("ann", ["ann"], ["bob", "cy"])))
  state.workers.remove(1)

  acceptance: Action = :witness(Witness { test: "hold", record: 3, verdict: :accept })
  expect state.append(1, "cy", Moment.epoch(), "", acceptance) is :refused(:forbidden)
  state.act("bob", acceptance)
  expect state.workers.get(1) is some(names) and names == ["ann", "cy"]

  handover: Action = :handover(Handover { revision: 5 })
  expect state.append(1, "cy", Moment.epoch(), "", handover) is :refused(:forbidden)
}

test "a lift is only deleted by its owner, and never once it has a history" {
  var before = state_with_an_entry()
  _ = before.add_lift(new_lift())
  expect broken_rule(before, "ann", state => state.lifts.remove(2)) is none
  expect broken_rule(before, "cy", state => state.lifts.remove(2))
    == "only its owner deletes a lift"
  expect broken_rule(before, "ann", state => state.lifts.remove(1))
    == "a lift that has a history is never deleted"
}

test "lifts are capped for each owner and in all, and a deleted one doesn't count" {
  var state = State {}
  caps = Caps { per_owner: 2, in_all: 3 }
  for id in 1..=2 { expect state.add_lift(new_lift("ann"), caps) == id }
  expect state.add_lift(new_lift("ann"), caps) fails e and e.code == "limit"
  expect state.add_lift(new_lift("cy"), caps) == 3
  expect state.add_lift(new_lift("cy"), caps) fails e and e.code == "limit"

  state.delete_lift("ann", 1)
  expect state.add_lift(new_lift("ann"), caps) == 4
}

test "a lift counts toward its current owner, and can't be passed to one who is at the cap" {
  var state = State {}
  (caps, now) = (Caps { per_owner: 1 }, Moment.epoch())
  for owner in ["ann", "cy"] { _ = state.add_lift(new_lift(owner), caps) }
  expect state.append(1, "ann", now, "", :team(team_of("cy")), caps: caps) is :refused(:limit)
  expect state.append(1, "ann", now, "", :team(team_of("cy")), 1, caps) is :refused(:stale)
  expect state.append(1, "ann", now, "", :team(team_of("ann")), caps: caps) is :added(1, _)

  state.delete_lift("cy", 2)
  expect state.append(1, "ann", now, "", :team(team_of("cy")), caps: caps) is :added(2, _)
  expect state.add_lift(new_lift("cy"), caps) fails e and e.code == "limit"
  expect state.add_lift(new_lift("ann"), caps) == 3

  state.finish_lift()
  expect state.append(1, "cy", now, "", :team(team_of("ann")), caps: caps) is :refused(:handed_over)
}

// Has lift 1 pass its test, and hands it over. That takes three entries.
fn State.finish_lift(edit self) {
  revision = @lift_for("ann", 1).revision
  @act("ann", passed_run)
  @act("bob", :witness(Witness { test: "hold", record: revision + 1, verdict: :accept }))
  @act("bob", :handover(Handover { revision: revision + 2 }))
}

test "a lift that was handed over still counts toward both caps" {
  var state = state_with_an_entry()
  state.finish_lift()
  expect state.add_lift(new_lift("ann"), Caps { per_owner: 1 }) fails e and e.code == "limit"
  expect state.add_lift(new_lift("cy"), Caps { in_all: 1 }) fails e and e.code == "limit"
}

test "a handover can be the last entry that fits, and `handed_over` then outranks `limit`" {
  var state = state_with_an_entry()
  for _ in 1..4_997 { state.act("ann", failed_run) }
  state.finish_lift()
  expect state.lift_for("ann", 1).revision == 5_000
  expect state.append(1, "ann", Moment.epoch(), "", new_brake("B2")) is :refused(:handed_over)
}
