// Raising a defect (R15, R16).
import json
import server/scenarios
import ./clients {
  add_lift, client, expect_reply, hand_over, has_fields, outcome, pass_and_accept, raise, record,
  refit, shown_lift, small_plan, with_server,
}

with scenarios

test "any member raises a defect, and its entry has null for what it doesn't name" {
  member = each("ann", "bob", "cy", "di")
  with_server(() => {
    add_lift()
    entry = client(member).post("/lifts/1/defects", `{"severity":"major","note":"No pit ladder"}`)
    expect entry.status() == 201 and json.equals(entry.body, """
      \{"seq":1,"kind":"defect","by":"{member}","at":"2027-03-01T09:00:00Z","note":"No pit ladder",
      "voided":[],"severity":"major","component":null,"test":null}
      """)

    on_door = raise("minor", component: "door", by: member)
    expect has_fields(on_door, `{"seq":2,"severity":"minor","component":"door","test":null}`)
    expect has_fields(raise("major", test: "stop"), `{"seq":3,"component":null,"test":"stop"}`)
    expect has_fields(shown_lift(), `{"revision":3,"defects":[1,3]}`)
    expect outcome(client("ann").delete("/lifts/1")) == "409 has_history"
  })
}

test "a major defect voids what it covers, and blocks the handover even if that's nothing" {
  (component, test, voided) = each(
    ("brake", "", `["hold","stop"]`),
    ("door", "", `["force"]`),
    ("", "hold", `["hold","stop"]`),
    ("", "stop", `["stop"]`),
    ("", "", `[]`),
  )
  with_server(() => {
    add_lift()
    pass_and_accept(["hold", "stop", "force"])
    expect raise("major", component, test).json_at("voided") == voided
    expect outcome(hand_over(6)) == "409 stale"
    expect json.equals(hand_over(7).body, """
      \{"error":"blocked","blocking":{voided},"defects":[7]}
      """)
  })
}

test "a defect voids a failed test but not a pending one, and leaves the records alone" {
  with_server(() => {
    add_lift()
    _ = record("hold", "fail")
    expect has_fields(raise("major", test: "hold"), `{"voided":["hold"]}`)
    expect has_fields(raise("major", component: "brake"), `{"voided":[]}`)
    _ = refit("brake", "B1", "B2")
    expect has_fields(shown_lift(), """
      \{"states":\{"hold":"void","stop":"pending","force":"pending"},
      "records":\{"hold":1,"stop":null,"force":null},"defects":[2,3]}
      """)
  })
}

test "a minor defect voids nothing, and doesn't block the handover" {
  with_server(() => {
    add_lift()
    pass_and_accept(["hold", "stop", "force"])
    for reply in [
      raise("minor", component: "brake"),
      raise("minor", test: "hold"),
      raise("minor"),
    ] {
      expect has_fields(reply, `{"voided":[]}`)
    }

    expect has_fields(shown_lift(), `{"blocking":[],"defects":[]}`)
    expect outcome(hand_over(9)) == "201"
  })
}

test "a minor defect in a failed test doesn't void it, or hold its next run" {
  with_server(() => {
    add_lift(small_plan)
    _ = record("hold", "fail")
    expect_reply(raise("minor", test: "hold", by: "ann"), 201, """
      \{"seq":2,"kind":"defect","by":"ann","severity":"minor","component":null,"test":"hold",
      "voided":[]}
      """)
    expect_reply(record("hold", revision: 2), 201, """
      \{"seq":3,"kind":"record","by":"ann","test":"hold","result":"pass","voided":[]}
      """)
  })
}

test "an empty note outranks a test that the plan lacks, on an open lift too" {
  with_server(() => {
    add_lift(small_plan)
    body = `{"severity":"major","test":"stop","note":""}`
    expect outcome(client("ann").post("/lifts/1/defects", body)) == "400 invalid_field"
  })
}

test "a bad body outranks a key that the plan lacks, which outranks a handover" {
  with_server(() => {
    add_lift()
    pass_and_accept(["hold", "stop", "force"])
    _ = hand_over(6)

    (ann, path) = (client("ann"), "/lifts/1/defects")
    expect outcome(client("eve").post(path, "")) == "404 not_found"
    expect outcome(ann.post(path, "")) == "400 bad_json"
    for body in [`{"severity":7}`, `{"note":""}`, `{"severity":"major","component":"A","test":7}`] {
      expect outcome(ann.post(path, body)) == "400 missing_field"
    }

    for body in [
      `{"severity":"Major","note":"x","test":"unknown"}`,
      `{"severity":null,"note":"x"}`,
      `{"severity":"major","note":"","test":"unknown"}`,
      `{"severity":"major","note":null}`,
      `{"severity":"major","note":"x","component":"brake","test":"hold"}`,
      `{"severity":"minor","note":"x","component":"unknown","test":"unknown"}`,
      `{"severity":"major","note":"x","component":null}`,
      `{"severity":"major","note":"x","component":"brake","test":null}`,
      `{"severity":"major","note":"x","component":"Brake"}`,
      `{"severity":"major","note":"x","test":""}`,
    ] {
      expect outcome(ann.post(path, body)) == "400 invalid_field"
    }

    for (size, expected) in [(2_001, "400 invalid_field"), (2_000, "409 handed_over")] {
      body = json.object().put("severity", "major").put("note", "🛗".repeat(size)).finish()
      expect outcome(ann.post(path, body)) == expected
    }

    for severity in ["major", "minor"] {
      expect outcome(raise(severity, component: "hold")) == "422 bad_target"
      expect outcome(raise(severity, test: "brake")) == "422 bad_target"
      expect outcome(raise(severity, test: "hold")) == "409 handed_over"
    }
  })
}
