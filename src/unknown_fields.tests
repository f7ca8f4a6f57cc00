// An unknown field is refused where ignoring it could leave a test unrepeated.
import json
import server/scenarios
import ./clients { add_lift, client, outcome, plan_with, raise, small_plan, with_server }

with scenarios

test "a plan's test can't have a misspelled field" {
  with_server(() => {
    plan = """
      \{"name":"Block E","installers":["ann"],"inspectors":["bob"],
      "components":[\{"key":"brake","serial":"B1"}],
      "tests":[\{"key":"hold","uses":["brake"]},\{"key":"stop","afer":["hold"]}]}
      """
    expect outcome(client("ann").post("/lifts", plan)) == "400 invalid_field"
    expect client("ann").post("/lifts", plan.replace("afer", `\u0061fter`)).int_at("id") == 1
  })
}

test "a new defect can't have a misspelled field" {
  with_server(() => {
    add_lift()
    (bob, path) = (client("bob"), "/lifts/1/defects")
    defect = `{"severity":"major","note":"Cracked","components":["brake"]}`
    expect outcome(bob.post(path, defect)) == "400 invalid_field"
    expect bob.get(path).int_at("defects.size") == 0
  })
}

// A field's name is any text at all, one that's nearly right, or one from another kind of object.
type Name = any_text(Text) | likely(Likely)

type Likely =
  | afer
  | use
  | components
  | tests
  | key
  | after
  | severity
  | note
  | component
  | test
  | serial
  | revision

fn Name.text(self) -> Text {
  match self {
    :any_text(text) => text
    :likely(likely) => likely.name
  }
}

// Adds a field to the front of a JSON object.
fn with_field(object: Str, name: Str, value: Str) -> Text {
  "\{{json.quote(name)}:{value},{object[1..]}"
}

test "a test or a defect with any unknown field is refused, unless a field is missing too" (
  drawn: Name,
  sample: json.Sample,
) {
  name = drawn.text()
  with_server(() => {
    add_lift()
    ann = client("ann")
    for value in [sample.tree().json(), "null", "[]"] {
      if name is not "key" | "uses" | "after" {
        (sound, stray) =
          (`{"key":"a","uses":["brake","door"]}`, with_field(`{"key":"b"}`, name, value))
        for tests in ["[{sound},{stray}]", "[{stray},{sound}]"] {
          expect outcome(ann.post("/lifts", plan_with("tests", tests))) == "400 invalid_field"
        }

        expect outcome(ann.post("/lifts", plan_with("tests", "[{stray},\{}]")))
          == "400 missing_field"
      }

      if name is not "severity" | "note" | "component" | "test" {
        for (defect, expected) in [
          (`{"severity":"major","note":"x"}`, "400 invalid_field"),
          (`{"severity":"minor","note":"x","test":"unknown"}`, "400 invalid_field"),
          (`{"severity":"major"}`, "400 missing_field"),
        ] {
          expect outcome(ann.post("/lifts/1/defects", with_field(defect, name, value))) == expected
        }
      }
    }
  })
}

test "an unknown field anywhere else is ignored" {
  value = each("null", `["hold"]`)
  with_server(() => {
    brake = `{"key":"brake","serial":"B1"}`
    plan = small_plan.replace(brake, with_field(brake, "afer", value))
    expect outcome(client("ann").post("/lifts", with_field(plan, "afer", value))) == "201"
    expect outcome(raise("minor")) == "201"
    for (by, path, body) in [
      (
        "ann",
        "components/brake/replacements",
        `{"old_serial":"B1","new_serial":"B2","revision":0}`,
      ),
      ("ann", "defects/1/fixes", `{"note":"x"}`),
      ("bob", "defects/1/review", `{"fix":3,"verdict":"accept","revision":0}`),
      ("ann", "tests/hold/records", `{"result":"pass"}`),
      ("bob", "tests/hold/witness", `{"record":5,"verdict":"accept","revision":0}`),
      ("ann", "team", `{"installers":["ann"],"inspectors":["bob"]}`),
      ("bob", "handover", `{"revision":7}`),
    ] {
      expect outcome(client(by).post("/lifts/1/{path}", with_field(body, "afer", value))) == "201"
    }
  })
}
