// Reviewing a defect's fix (R19).
import json
import server/scenarios
import ./clients {
  add_lift, chain_plan, client, expect_reply, fix, hand_over, has_fields, malformed_numbers,
  outcome, pass_and_accept, raise, record, review, shown_lift, with_server, witness,
}

with scenarios

test "accepting a fix closes its defect for good, and restores no test" {
  with_server(() => {
    add_lift()
    pass_and_accept(["hold", "stop", "force"])
    _ = [raise("major", test: "stop"), fix(7)]
    entry =
      client("di").post("/lifts/1/defects/7/review", `{"fix":8,"verdict":"accept","note":"Ok"}`)
    expect entry.status() == 201 and json.equals(entry.body, """
      \{"seq":9,"kind":"review","by":"di","at":"2027-03-01T09:00:00Z","note":"Ok","voided":[],
      "defect":7,"fix":8,"verdict":"accept"}
      """)

    expect outcome(fix(7)) == "409 not_open"
    for verdict in ["accept", "reject"] { expect outcome(review(7, 8, verdict)) == "409 not_fixed" }
    expect json.equals(hand_over(9).body, `{"error":"blocked","blocking":["stop"],"defects":[]}`)
    expect outcome(witness("stop", 3)) == "409 not_witnessable"
    pass_and_accept(["stop"])
    expect outcome(hand_over(11)) == "201"
  })
}

test "rejecting a fix voids and holds the tests again, and only the next fix can be accepted" {
  with_server(() => {
    add_lift()
    _ = [raise("major", component: "brake"), fix(1)]
    pass_and_accept(["hold", "stop", "force"])
    expect has_fields(review(1, 2, "reject"), `{"seq":9,"voided":["hold","stop"]}`)
    expect has_fields(record("hold"), `{"error":"held","defects":[1]}`)
    for seq in [2, 3] { expect outcome(review(1, seq)) == "409 not_fixed" }

    expect fix(1).int_at("seq") == 10
    for verdict in ["accept", "reject"] { expect outcome(review(1, 2, verdict)) == "409 stale" }
    pass_and_accept(["hold", "stop"])
    expect has_fields(review(1, 10), `{"seq":15,"voided":[]}`)
    expect outcome(hand_over(15)) == "201"
  })
}

test "a review names its own defect's fix, and rejecting a minor one voids nothing" {
  with_server(() => {
    add_lift()
    _ = [raise("minor", component: "brake"), raise("major"), fix(1), fix(2), record("hold")]
    expect outcome(review(1, 4)) == "409 stale"
    expect has_fields(review(1, 3, "reject"), `{"voided":[]}`)
    expect shown_lift().text_at("states.hold") == "passed"
    expect outcome(fix(1)) == "201"
  })
}

test "only an inspector reviews a defect, with a whole number for the fix" {
  with_server(() => {
    add_lift()
    _ = [raise("minor"), fix(1)]
    for seq in ["2", "3", "01"] {
      expect outcome(client("ann").post("/lifts/1/defects/{seq}/review", "")) == "404 not_found"
    }

    (bob, path) = (client("bob"), "/lifts/1/defects/1/review")
    expect outcome(client("ann").post(path, "")) == "403 forbidden"
    for body in [`{"fix":-1}`, `{"verdict":7}`] {
      expect outcome(bob.post(path, body)) == "400 missing_field"
    }

    expect outcome(review(1, 2, "Accept")) == "400 invalid_field"
    for seq in malformed_numbers(2) {
      expect outcome(bob.post(path, `{"verdict":"accept","fix":` + seq + "}"))
        == "400 invalid_field"
    }

    for seq in [0, 1_000_000_000] { expect outcome(review(1, seq)) == "409 stale" }
    pass_and_accept(["hold", "stop", "force"])
    expect outcome(hand_over(8)) == "201"
    for seq in [0, 2] { expect outcome(review(1, seq)) == "409 handed_over" }
  })
}

test "a defect whose fix is rejected voids the retest, and still blocks the handover" {
  with_server(() => {
    for _ in 0..2 { add_lift() }
    (ann, bob) = (client("ann"), client("bob"))
    expect_reply(ann.post("/lifts", chain_plan), 201, """
      \{"id":3,"revision":0,"blocking":["hold","stop"],"defects":[]}
      """)
    expect_reply(record("hold", id: 3), 201, `{"seq":1,"kind":"record","test":"hold"}`)

    slips = `{"severity":"major","component":"brake","note":"Slips when warm"}`
    expect_reply(bob.post("/lifts/3/defects", slips), 201, """
      \{"seq":2,"kind":"defect","by":"bob","severity":"major","component":"brake","test":null,
      "note":"Slips when warm","voided":["hold"]}
      """)
    expect_reply(record("stop", "fail", id: 3), 409, `{"error":"held","defects":[2]}`)
    expect_reply(ann.post("/lifts/3/defects/2/fixes", `{"note":"Springs reset"}`), 201, """
      \{"seq":3,"kind":"fix","by":"ann","defect":2,"note":"Springs reset","voided":[]}
      """)
    expect_reply(record("hold", id: 3), 201, `{"seq":4,"kind":"record","test":"hold"}`)
    expect_reply(review(2, 3, "reject", id: 3), 201, """
      \{"seq":5,"kind":"review","by":"bob","defect":2,"fix":3,"verdict":"reject","note":"",
      "voided":["hold"]}
      """)
    expect_reply(hand_over(5, id: 3), 409, """
      \{"error":"blocked","blocking":["hold","stop"],"defects":[2]}
      """)
  })
}
