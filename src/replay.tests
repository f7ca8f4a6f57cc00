// P5: makes generated calls on a generated plan, and checks the server against a plain model. The
// model is written from SPEC.md's words, uses none of the server's code, and learns of a change
// only from the lift's history.
import json { Json }
import server/scenarios { Reply, kill, start }
import ./clients {
  client, hand_over, has_fields, outcome, plan_with, record, refit, shown_lift, with_server,
  witness,
}

with scenarios

type Part = brake | door
type Trial = a | b | c | d
type Serial = first | second

data ModelTest is Json { key: Text, uses: List<Text>, after: List<Text> }

type Model {
  tests: List<ModelTest>,
  states: Map<Text, Text>,
  serials: Map<Text, Text> = Map.of_pairs([("brake", "B1"), ("door", "D1")]),
  records: Map<Text, Int> = Map(),
  status: Text = "open",
  revision: Int = 0,
}

fn Model.test(self, key: Str) -> ModelTest {
  @tests.first_where(test => test.key == key) else panic("a test")
}

fn Model.follows(self, key: Str, earlier: Str) -> Bool {
  @test(key).after.any(each => each == earlier or @follows(each, earlier))
}

fn Model.depends(self, key: Str, part: Str) -> Bool {
  @test(key).uses.has(part) or @test(key).after.any(each => @depends(each, part))
}

fn Model.blocking(self) -> List<Text> {
  @tests.map(test => test.key).filter(key => @states[key] != "witnessed")
}

fn Model.replay(edit self, entry: json.Node) {
  @revision += 1
  expect entry.at("seq").int() == @revision

  var reached = List<Text>()
  keys = @tests.map(test => test.key)
  match entry.at("kind").text() {
    "record" => {
      key = entry.at("test").text()
      @states[key] = if entry.at("result").text() == "pass" { "passed" } else { "failed" }
      @records[key] = @revision
    }
    "witness" => {
      (key, is_accepted) = (entry.at("test").text(), entry.at("verdict").text() == "accept")
      @states[key] = if is_accepted { "witnessed" } else { "failed" }
      if not is_accepted { reached = keys.filter(each => @follows(each, key)) }
    }
    "replacement" => {
      part = entry.at("component").text()
      @serials[part] = entry.at("new_serial").text()
      reached = keys.filter(each => @depends(each, part))
    }
    "handover" => @status = "handed_over"
    else => panic("an unknown kind")
  }

  voided = reached.filter(key => @states[key] is "passed" | "witnessed" | "failed")
  expect entry.at("voided").items().map(key => key.text()) == voided
  for key in voided { @states[key] = "void" }
}

fn Model.expect_shown(self) {
  var records = json.object()
  for test in @tests { records = records.int(test.key, @records.get(test.key)) }
  fields = json.object()
    .put("states", @states)
    .object("records", records)
    .put("status", @status)
    .put("revision", @revision)
    .put("blocking", @blocking())
  shown = shown_lift()
  expect has_fields(shown, fields.finish())
  for part in Part.all {
    expect shown.text_at("components.{Int(part)}.serial") == @serials[part.name]
  }
}

// Checks a reply against the first of the rule's refusals that applies, and then catches up with
// the history.
fn Model.check(edit self, reply: Reply, refusals: [(Bool, Str)]) {
  word = if @status != "open" {
    some("handed_over")
  } else {
    refusals.first_where(each => each.0)?.1
  }

  expect outcome(reply) == if word is some(refused) { "409 {refused}" } else { "201" }

  history = json.parse(client("bob").get("/lifts/1/history?after={@revision}").body)
  entries = history.at("entries").items().list()
  expect entries.size == if word is none { 1 } else { 0 }
  for entry in entries {
    expect json.equals(entry.json(), reply.body)
    @replay(entry)
  }

  @expect_shown()
}

fn Model.record(edit self, key: Str, passes: Bool) {
  @check(record(key, if passes { "pass" } else { "fail" }), [
    (@states[key] is "passed" | "witnessed", "already_passed"),
    (not @test(key).after.all(each => @states[each] is "passed" | "witnessed"), "prerequisite"),
  ])
}

fn Model.witness(edit self, key: Str, accepts: Bool, is_stale: Bool = false) {
  seq = (@records.get(key) else 0) + if is_stale { 1 } else { 0 }
  @check(witness(key, seq, if accepts { "accept" } else { "reject" }), [
    (@states[key] != "passed", "not_witnessable"),
    (is_stale, "stale"),
    (accepts and @test(key).after.any(each => @states[each] != "witnessed"), "prerequisite"),
  ])
}

type Call =
  | record(Trial, Bool)
  | witness(Trial, accepts: Bool, is_stale: Bool)
  | refit(Part, is_stale: Bool, Serial)
  | hand_over(is_stale: Bool)
  // Single calls seldom get far, so these two take every test a stage further.
  | pass_all
  | accept_all
  | crash

type Calls = List<Call> where it.size <= 16

fn Model.make(edit self, call: Call) {
  match call {
    :record(trial, passes) => @record(trial.name, passes)
    :witness(trial, accepts, is_stale) => @witness(trial.name, accepts, is_stale)
    :refit(part, is_stale, serial) => {
      old_serial = if is_stale { "other" } else { copy @serials[part.name] }
      @check(refit(part.name, old_serial, serial.name), [
        (is_stale, "stale"),
        (old_serial == serial.name, "same_serial"),
      ])
    }
    :hand_over(is_stale) => @check(hand_over(@revision + if is_stale { 1 } else { 0 }), [
      (is_stale, "stale"),
      (not @blocking().is_empty(), "blocked"),
    ])
    :pass_all => for trial in Trial.all { @record(trial.name, true) }
    :accept_all => for trial in Trial.all { @witness(trial.name, true) }
    :crash => {
      kill()
      start([])
    }
  }
}

// `users` has the test that uses each part, and `links[i][j]` says whether test i is after test j.
fn plan_tests(users: [Trial; 2], links: [[Bool; 4]; 4]) -> List<ModelTest> {
  Trial.all.map(trial => ModelTest {
    key: trial.name,
    uses: Part.all.filter(part => users[Int(part)] == trial).map(part => copy part.name),
    after: Trial.all[..Int(trial)]
      .filter(each => links[Int(trial)][Int(each)])
      .map(each => copy each.name),
  })
}

test "a lift is always its history, replayed on its plan" (
  users: [Trial; 2],
  links: [[Bool; 4]; 4],
  calls: Calls,
) {
  set_time_limit(120s)
  with_server(() => {
    tests = plan_tests(users, links)
    expect client("ann").post("/lifts", plan_with("tests", json.encode(tests))).status() == 201

    var model = Model { tests, states: Map.of(tests, test => (test.key, "pending")) }
    for call in calls { model.make(call) }

    // Whatever came before, the lift can still be finished.
    for call in [Call.pass_all, :accept_all, :hand_over(false)] { model.make(call) }
    expect model.status == "handed_over"
  })
}
