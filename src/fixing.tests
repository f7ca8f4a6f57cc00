// Fixing a defect (R18).
import json
import server/scenarios
import ./clients {
  add_lift, client, fix, hand_over, has_fields, outcome, pass_and_accept, raise, record, shown_lift,
  with_server,
}

with scenarios

test "a fix voids nothing, and its tests can be repeated before it's reviewed" {
  with_server(() => {
    add_lift()
    pass_and_accept(["hold", "stop", "force"])
    _ = raise("major", component: "brake")
    entry = client("cy").post("/lifts/1/defects/7/fixes", `{"note":"Springs reset"}`)
    expect entry.status() == 201 and json.equals(entry.body, """
      \{"seq":8,"kind":"fix","by":"cy","at":"2027-03-01T09:00:00Z","note":"Springs reset",
      "voided":[],"defect":7}
      """)
    expect outcome(fix(7)) == "409 not_open"
    expect has_fields(shown_lift(), `{"states":{"hold":"void","stop":"void","force":"witnessed"}}`)

    pass_and_accept(["hold", "stop"])
    expect json.equals(hand_over(12).body, `{"error":"blocked","blocking":[],"defects":[7]}`)
  })
}

test "a test is held until every defect that covers it is fixed" {
  with_server(() => {
    add_lift()
    _ = [raise("major", component: "brake"), raise("major", test: "hold"), fix(2)]
    expect has_fields(record("hold"), `{"error":"held","defects":[1]}`)
    expect has_fields(fix(1), `{"seq":4,"defect":1,"note":""}`)
    expect outcome(record("stop")) == "409 prerequisite"
    expect outcome(record("hold")) == "201"
  })
}

test "only the plain seq of one of the lift's defects names it, and 404 outranks a wrong role" {
  with_server(() => {
    for _ in 0..2 { add_lift() }
    _ = [raise("minor"), record("hold"), raise("minor"), fix(3)]
    for seq in ["0", "2", "4", "5", "01", "+1", "-1", "1.0", "x", "%ff", "9".repeat(30)] {
      for member in ["ann", "bob"] {
        expect outcome(client(member).post("/lifts/1/defects/{seq}/fixes", "")) == "404 not_found"
      }
    }

    expect outcome(fix(1, id: 2)) == "404 not_found"
    expect outcome(client("ann").post("/lifts/1/defects/x/fixes", " ".repeat(1_048_577)))
      == "413 too_large"
  })
}

test "a wrong role outranks a bad body, then a handover, and then the rule" {
  with_server(() => {
    add_lift()
    _ = [raise("minor"), fix(1), raise("minor")]
    pass_and_accept(["hold", "stop", "force"])
    expect outcome(hand_over(9)) == "201"

    path = "/lifts/1/defects/1/fixes"
    expect outcome(client("bob").post(path, "")) == "403 forbidden"
    expect outcome(client("ann").post(path, "")) == "400 bad_json"
    expect outcome(client("ann").post(path, `{"note":null}`)) == "400 invalid_field"
    for defect in [1, 3] { expect outcome(fix(defect)) == "409 handed_over" }
  })
}
