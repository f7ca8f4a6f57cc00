// Recording a test's result (R7).
import json
import server/scenarios
import ./clients {
  add_lift, client, hand_over, has_fields, outcome, pass_and_accept, record, shown_lift,
  with_server, witness,
}

with scenarios

test "a record sets its test's state, and its entry says who made it and when" {
  with_server(() => {
    add_lift()
    entry = client("cy").post("/lifts/1/tests/hold/records", `{"result":"fail","note":"Slid 4 cm"}`)
    expect entry.status() == 201 and json.equals(entry.body, """
      \{"seq":1,"kind":"record","by":"cy","at":"2027-03-01T09:00:00Z","note":"Slid 4 cm",
      "voided":[],"test":"hold","result":"fail"}
      """)
    expect shown_lift().text_at("states.hold") == "failed"

    expect has_fields(record("hold"), `{"seq":2,"result":"pass","note":""}`)
    expect has_fields(shown_lift(), """
      \{"revision":2,"states":\{"hold":"passed","stop":"pending","force":"pending"},
      "records":\{"hold":2,"stop":null,"force":null},"blocking":["hold","stop","force"]}
      """)
  })
}

test "a test is only recorded after its prerequisites pass, and isn't passed twice" {
  with_server(() => {
    add_lift()
    for result in ["pass", "fail"] { expect outcome(record("stop", result)) == "409 prerequisite" }
    expect outcome(record("hold", "fail")) == "201"
    expect outcome(record("stop")) == "409 prerequisite"
    expect outcome(record("hold")) == "201"
    expect outcome(record("hold")) == "409 already_passed"
    expect record("stop").int_at("seq") == 3
  })
}

test "a failure that follows a pass is recorded, and the pass can't be accepted" {
  with_server(() => {
    add_lift()
    _ = record("hold")
    expect outcome(record("hold", "fail")) == "201"
    expect outcome(witness("hold", 1)) == "409 not_witnessable"
    _ = record("hold")
    expect outcome(witness("hold", 1)) == "409 stale"
  })
}

test "a witnessed test can still fail, and then it and those that follow it have to be repeated" {
  with_server(() => {
    add_lift()
    pass_and_accept(["hold", "stop", "force"])
    expect has_fields(record("hold", "fail"), `{"seq":7,"result":"fail","voided":["stop"]}`)
    expect has_fields(shown_lift(), """
      \{"states":\{"hold":"failed","stop":"void","force":"witnessed"},
      "records":\{"hold":7,"stop":3,"force":5}}
      """)

    pass_and_accept(["hold"])
    expect has_fields(hand_over(9), `{"error":"blocked","blocking":["stop"]}`)
    pass_and_accept(["stop"])
    expect outcome(hand_over(11)) == "201"
  })
}

test "an unknown test outranks a wrong role, then a bad body, and then the rule" {
  with_server(() => {
    add_lift()
    (ann, path) = (client("ann"), "/lifts/1/tests/stop/records")
    large = " ".repeat(1_048_577)
    expect outcome(client("eve").post("/lifts/x/tests/BAD/records", large)) == "413 too_large"
    expect outcome(client("eve").post(path, "")) == "404 not_found"
    for key in ["brake", "BAD"] {
      expect outcome(client("bob").post("/lifts/1/tests/{key}/records", "")) == "404 not_found"
    }

    expect outcome(client("bob").post(path, "")) == "403 forbidden"
    expect outcome(ann.post(path, "")) == "400 bad_json"
    expect outcome(ann.post(path, `{"note":7}`)) == "400 missing_field"
    for body in [`{"result":null}`, `{"result":"passed"}`, `{"result":"pass","note":null}`] {
      expect outcome(ann.post(path, body)) == "400 invalid_field"
    }

    for (size, expected) in [(2_001, "400 invalid_field"), (2_000, "409 prerequisite")] {
      body = json.object().put("result", "pass").put("note", "🛗".repeat(size)).finish()
      expect outcome(ann.post(path, body)) == expected
    }

    expect shown_lift().int_at("revision") == 0
  })
}
