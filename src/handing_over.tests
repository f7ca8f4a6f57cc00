// Handing a lift over (R13).
import json
import server/scenarios { kill, start }
import ./clients {
  add_lift, chain_plan, client, expect_reply, hand_over, has_fields, outcome, pass_and_accept,
  record, refit, shown_lift, with_server, witness,
}

with scenarios

test "SPEC.md's first example: a new brake blocks the handover until its tests are witnessed again" {
  with_server(() => {
    add_lift()
    pass_and_accept(["hold", "stop", "force"])
    expect has_fields(refit("brake", "B1", "B2"), `{"seq":7,"voided":["hold","stop"]}`)
    expect outcome(hand_over(6)) == "409 stale"
    expect json.equals(
      hand_over(7).body,
      `{"error":"blocked","blocking":["hold","stop"],"defects":[]}`,
    )

    pass_and_accept(["hold"])
    _ = record("stop")
    expect json.equals(hand_over(10).body, `{"error":"blocked","blocking":["stop"],"defects":[]}`)
    _ = witness("stop", 10)
    expect has_fields(hand_over(11), `{"seq":12,"kind":"handover","revision":11,"voided":[]}`)
  })
}

test "only an inspector hands a lift over, and then it can be read but not changed" {
  with_server(() => {
    add_lift()
    pass_and_accept(["hold", "stop", "force"])
    expect outcome(hand_over(6, by: "eve")) == "404 not_found"
    expect outcome(hand_over(6, by: "ann")) == "403 forbidden"
    expect outcome(client("bob").post("/lifts/1/handover", `{"note":7}`)) == "400 missing_field"
    expect outcome(hand_over(6, by: "di")) == "201"

    for reply in [record("hold"), witness("hold", 1), refit("brake", "B1", "B2"), hand_over(7)] {
      expect outcome(reply) == "409 handed_over"
    }

    expect outcome(hand_over(-1)) == "400 invalid_field"
    expect has_fields(shown_lift(), `{"status":"handed_over","revision":7,"blocking":[]}`)
  })
}

test "a lift is handed over after a failed run, a new brake, its retests and a restart" {
  with_server(() => {
    created = client("ann").post("/lifts", chain_plan)
    expect_reply(created, 201, """
      \{"id":1,"owner":"ann","status":"open","revision":0,
      "states":\{"hold":"pending","stop":"pending"},"blocking":["hold","stop"]}
      """)

    expect_reply(
      record("hold"),
      201,
      `{"seq":1,"kind":"record","by":"ann","test":"hold","result":"pass","note":"","voided":[]}`,
    )
    slid =
      client("ann").post("/lifts/1/tests/stop/records", `{"result":"fail","note":"Slid too far"}`)
    expect_reply(
      slid,
      201,
      `{"seq":2,"test":"stop","result":"fail","note":"Slid too far","voided":[]}`,
    )
    expect_reply(refit("brake", "B1", "B2"), 201, """
      \{"seq":3,"kind":"replacement","component":"brake","old_serial":"B1","new_serial":"B2",
      "voided":["hold","stop"]}
      """)

    blocked = hand_over(3)
    expect outcome(blocked) == "409 blocked" and has_fields(blocked, `{"blocking":["hold","stop"]}`)
    expect_reply(record("hold"), 201, `{"seq":4,"test":"hold","result":"pass"}`)
    expect outcome(witness("hold", 1)) == "409 stale"
    expect_reply(record("stop"), 201, `{"seq":5,"test":"stop","result":"pass"}`)
    expect_reply(witness("hold", 4), 201, """
      \{"seq":6,"kind":"witness","by":"bob","test":"hold","record":4,"verdict":"accept","voided":[]}
      """)

    kill()
    start([])
    expect_reply(
      witness("stop", 5),
      201,
      `{"seq":7,"kind":"witness","test":"stop","record":5,"verdict":"accept"}`,
    )
    expect_reply(
      hand_over(7),
      201,
      `{"seq":8,"kind":"handover","by":"bob","revision":7,"voided":[]}`,
    )
  })
}
