// Helpers for the tests that run the real server on a simulated network, disk and clock.
import json
import server/scenarios { Reply, TestClient, as_user }
import ./main

// In most tests ann and cy install, bob and di inspect, and eve and fay are no members.
pub fn with_server(scene: fn()) {
  pairs = ["ann", "bob", "cy", "di", "eve", "fay"].map(name => "{name}:{token_of(name)}")
  scenarios.run(main.main, settings: ["TOKENS={pairs.join(",")}"], scene)
}

pub fn token_of(name: Str) -> Text { "token-for-tests-{name}" }

pub fn client(name: Str) -> TestClient {
  as_user(name).with_header("authorization", "Bearer {token_of(name)}")
}

// Describes a reply as its status, followed by its error's word if it has one.
pub fn outcome(reply: Reply) -> Text {
  if reply.status() < 400 {
    "{reply.status()}"
  } else {
    "{reply.status()} {reply.text_at("error")}"
  }
}

// Whether the reply is an object that has all the fields of `expected`, with the same values.
pub fn has_fields(reply: Reply, expected: Str) -> Bool {
  (actual, wanted) = (json.parse(reply.body), json.parse(expected))
  wanted.root().entries().list().all(field => actual.at(field.name).equals(field.value))
}

pub fn expect_reply(reply: Reply, status: Int, fields: Str) {
  expect reply.status() == status and has_fields(reply, fields)
}

// JSON that's refused as a seq or a revision. Some of it could be mistaken for `right`.
pub fn malformed_numbers(right: Int) -> List<Text> {
  ["-1", "1000000001", "9".repeat(30), "{right}.0", "{right}e0", "\"{right}\"", "null"]
}

// The plan of SPEC.md's first example.
pub const usual_plan = """
  \{"name":"Block A","installers":["ann","cy"],"inspectors":["bob","di"],
  "components":[\{"key":"brake","serial":"B1"},\{"key":"door","serial":"D1"}],
  "tests":[
    \{"key":"hold","uses":["brake"],"after":[]},
    \{"key":"stop","uses":[],"after":["hold"]},
    \{"key":"force","uses":["door"],"after":[]}]}
  """

// A plan with one test, and only ann and bob as its members.
pub const small_plan = """
  \{"name":"Block B","installers":["ann"],"inspectors":["bob"],
  "components":[\{"key":"brake","serial":"B1"}],"tests":[\{"key":"hold","uses":["brake"]}]}
  """

// The small plan, with a second test that comes after the first.
pub const chain_plan = """
  \{"name":"Block C","installers":["ann"],"inspectors":["bob"],
  "components":[\{"key":"brake","serial":"B1"}],
  "tests":[\{"key":"hold","uses":["brake"]},\{"key":"stop","after":["hold"]}]}
  """

// The usual plan, with one field's JSON replaced.
pub fn plan_with(field: Str, value: Str) -> Text {
  var plan = json.parse(usual_plan).tree()
  _ = plan.put(field, json.parse(value).tree())
  plan.json()
}

// Has ann create a lift.
pub fn add_lift(plan: Str = usual_plan) {
  expect client("ann").post("/lifts", plan).status() == 201
}

// The helpers below act on lift 1, unless they're given another id.
pub fn shown_lift() -> Reply { client("ann").get("/lifts/1") }

// Starts a body, with a revision if one is given.
fn body_at(revision: Int?) -> json.Writer {
  json.object().put("revision", revision else return json.object())
}

pub fn record(
  test: Str,
  result: Str = "pass",
  by: Str = "ann",
  id: Int = 1,
  revision: Int? = none,
) -> Reply {
  body = body_at(revision).put("result", result).finish()
  client(by).post("/lifts/{id}/tests/{test}/records", body)
}

pub fn witness(
  test: Str,
  seq: Int,
  verdict: Str = "accept",
  by: Str = "bob",
  id: Int = 1,
) -> Reply {
  body = json.object().put("record", seq).put("verdict", verdict).finish()
  client(by).post("/lifts/{id}/tests/{test}/witness", body)
}

pub fn refit(
  component: Str,
  old_serial: Str,
  new_serial: Str,
  by: Str = "ann",
  id: Int = 1,
) -> Reply {
  body = json.object().put("old_serial", old_serial).put("new_serial", new_serial).finish()
  client(by).post("/lifts/{id}/components/{component}/replacements", body)
}

// An empty key is left out.
pub fn raise(
  severity: Str,
  component: Str = "",
  test: Str = "",
  by: Str = "bob",
  id: Int = 1,
) -> Reply {
  var body = json.object().put("severity", severity).put("note", "Slips")
  if component != "" { body = body.put("component", component) }
  if test != "" { body = body.put("test", test) }
  client(by).post("/lifts/{id}/defects", body.finish())
}

pub fn fix(defect: Int, by: Str = "ann", id: Int = 1, revision: Int? = none) -> Reply {
  client(by).post("/lifts/{id}/defects/{defect}/fixes", body_at(revision).finish())
}

pub fn review(
  defect: Int,
  seq: Int,
  verdict: Str = "accept",
  by: Str = "bob",
  id: Int = 1,
) -> Reply {
  body = json.object().put("fix", seq).put("verdict", verdict).finish()
  client(by).post("/lifts/{id}/defects/{defect}/review", body)
}

pub fn change_team(
  installers: [Text],
  inspectors: [Text],
  owner: Str? = none,
  by: Str = "ann",
  id: Int = 1,
  revision: Int? = none,
) -> Reply {
  var body = body_at(revision).put("installers", installers).put("inspectors", inspectors)
  if owner is some(name) { body = body.put("owner", name) }
  client(by).post("/lifts/{id}/team", body.finish())
}

pub fn hand_over(revision: Int, by: Str = "bob", id: Int = 1) -> Reply {
  client(by).post("/lifts/{id}/handover", json.object().put("revision", revision).finish())
}

// Records a pass of each test and accepts it, which makes two entries for each.
pub fn pass_and_accept(tests: [Str]) {
  for test in tests {
    expect witness(test, record(test).int_at("seq")).status() == 201
  }
}

// Adds a lift with the chain plan and five entries. bob raises a major defect in its brake as entry
// 2, and rejects ann's fix of it, which is entry 3.
pub fn add_lift_with_a_rejected_fix() {
  add_lift(chain_plan)
  _ = [record("hold"), raise("major", component: "brake"), fix(2), record("hold")]
  expect_reply(review(2, 3, "reject"), 201, `{"seq":5}`)
}
