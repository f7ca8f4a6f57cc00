// A replacement reopens the fixed defects that it may have undone (R15).
import server/scenarios
import ./clients {
  add_lift, add_lift_with_a_rejected_fix, change_team, client, expect_reply, fix, has_fields,
  outcome, raise, record, refit, review, with_server,
}

with scenarios

fn defect_states() -> List<Text> {
  listed = client("bob").get("/lifts/1/defects")
  List.filled_by(listed.int_at("defects.size"), at => listed.text_at("defects.{at}.state"))
}

test "a fix can't be accepted once the faulty part is back in, and the defect needs a new one" {
  with_server(() => {
    add_lift()
    _ = [raise("major", component: "brake"), refit("brake", "B1", "B2"), fix(1), record("hold")]
    expect has_fields(refit("brake", "B2", "B1"), `{"seq":5,"voided":["hold"]}`)
    for verdict in ["accept", "reject"] { expect outcome(review(1, 3, verdict)) == "409 not_fixed" }
    expect client("bob").get("/lifts/1/defects").int_at("defects.0.fix") == 3
    expect has_fields(record("hold"), `{"error":"held","defects":[1]}`)

    _ = [refit("brake", "B1", "B2"), fix(1)]
    expect outcome(review(1, 3)) == "409 stale"
    expect outcome(review(1, 7)) == "201"

    expect outcome(refit("brake", "B2", "B1")) == "201"
    expect defect_states() == ["closed"]
  })
}

test "a new part reopens a defect's second fix, even if it has no test left to void" {
  with_server(() => {
    add_lift_with_a_rejected_fix()
    _ = [change_team(["bob"], ["ann"], "bob"), fix(2, by: "bob")]
    expect_reply(refit("brake", "B1", "B2", by: "bob"), 201, """
      \{"seq":8,"kind":"replacement","component":"brake","new_serial":"B2","voided":[]}
      """)
    expect_reply(record("hold", by: "bob"), 409, `{"error":"held","defects":[2]}`)
    expect_reply(client("ann").get("/lifts/1/defects"), 200, """
      \{"defects":[\{"seq":2,"by":"bob","note":"Slips","severity":"major","component":"brake",
      "test":null,"state":"open","fix":7}],"next":null}
      """)
  })
}

test "a replacement reopens just the defects that name its component or a test that depends on it" {
  severity = each("major", "minor")
  with_server(() => {
    add_lift()
    for (component, test) in [
      ("brake", ""),
      ("", "hold"),
      ("", "stop"),
      ("door", ""),
      ("", "force"),
      ("", ""),
    ] {
      _ = fix(raise(severity, component, test).int_at("seq"))
    }

    _ = refit("brake", "B1", "B2")
    expect defect_states() == ["open", "open", "open", "fixed", "fixed", "fixed"]
  })
}
