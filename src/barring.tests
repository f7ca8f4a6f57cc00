// Someone who has worked on a lift never signs it off (R22).
import server/scenarios { kill, start }
import ./clients {
  add_lift, add_lift_with_a_rejected_fix, change_team, client, expect_reply, fix, hand_over,
  has_fields, outcome, pass_and_accept, raise, record, refit, review, shown_lift, small_plan,
  with_server, witness,
}

with scenarios

test "after any record, replacement or fix, an inspector can't witness, review or hand over" {
  work = each("pass", "fail", "replacement", "fix")
  with_server(() => {
    add_lift()
    _ = raise("minor")
    _ = match work {
      "replacement" => refit("brake", "B1", "B2", by: "cy")
      "fix" => fix(1, by: "cy")
      else => record("force", work, by: "cy")
    }

    // The rest of the work is ann's.
    _ = [change_team(["ann"], ["bob", "cy"]), refit("door", "D1", "D2")]
    _ = [record("hold"), raise("minor"), fix(6)]
    kill()
    start([])
    for verdict in ["accept", "reject"] {
      expect outcome(witness("hold", 5, verdict, by: "cy")) == "403 forbidden"
      expect outcome(review(6, 7, verdict, by: "cy")) == "403 forbidden"
    }

    expect outcome(hand_over(6, by: "cy")) == "409 stale"
    expect outcome(hand_over(7, by: "cy")) == "409 blocked"
    _ = witness("hold", 5)
    pass_and_accept(["stop", "force"])
    expect outcome(witness("hold", 5, "reject", by: "cy")) == "403 forbidden"
    expect outcome(hand_over(12, by: "cy")) == "403 forbidden"

    expect client("cy").get("/lifts/1/history").int_at("entries.size") == 12
    expect outcome(raise("minor", by: "cy")) == "201"
    expect outcome(hand_over(13)) == "201"
    expect outcome(hand_over(14, by: "cy")) == "409 handed_over"
  })
}

test "an installer who becomes an inspector witnesses no run, whoever recorded it" {
  with_server(() => {
    add_lift()
    _ = [record("hold", by: "cy"), record("stop", by: "cy"), record("force", "fail", by: "cy")]
    expect outcome(change_team(["ann"], ["bob", "cy"])) == "201"
    for verdict in ["accept", "reject"] {
      expect outcome(witness("hold", 1, verdict, by: "cy")) == "403 forbidden"
    }

    // Every other refusal comes first.
    expect outcome(witness("force", 3, by: "cy")) == "409 not_witnessable"
    expect outcome(witness("hold", 2, by: "cy")) == "409 stale"
    expect outcome(witness("stop", 2, by: "cy")) == "409 prerequisite"
    expect shown_lift().int_at("revision") == 4

    expect outcome(witness("hold", 1)) == "201"
    expect outcome(witness("force", record("force").int_at("seq"), by: "cy")) == "403 forbidden"
  })
}

test "someone who made a fix reviews no fix, even after a time off the lift" {
  with_server(() => {
    add_lift()
    _ = [raise("major", by: "cy"), fix(1, by: "cy")]
    _ = [change_team(["ann"], ["bob"]), change_team(["ann"], ["bob", "cy"])]
    for verdict in ["accept", "reject"] {
      expect outcome(review(1, 2, verdict, by: "cy")) == "403 forbidden"
    }

    expect has_fields(shown_lift(), `{"revision":4,"defects":[1]}`)
    _ = [review(1, 2, "reject"), fix(1)]
    expect outcome(review(1, 2, by: "cy")) == "409 stale"
    expect outcome(review(1, 6, by: "cy")) == "403 forbidden"
  })
}

test "an installer who swaps roles with the inspector can't review that person's fix" {
  with_server(() => {
    add_lift_with_a_rejected_fix()
    _ = [change_team(["bob"], ["ann"], "bob"), fix(2, by: "bob")]
    expect outcome(review(2, 7, by: "ann")) == "403 forbidden"
  })
}

test "a barred inspector is still told what blocks the handover" {
  with_server(() => {
    add_lift_with_a_rejected_fix()
    _ = [change_team(["bob"], ["ann"], "bob"), fix(2, by: "bob"), refit("brake", "B1", "B2", "bob")]
    expect_reply(hand_over(8, by: "ann"), 409, """
      \{"error":"blocked","blocking":["hold","stop"],"defects":[2]}
      """)
  })
}

test "creating a lift, a defect, a change of team and work on another lift bar nobody" {
  with_server(() => {
    for _ in 0..2 { add_lift() }
    _ = [record("hold", id: 2), raise("major", by: "ann"), fix(1, by: "cy")]
    _ = change_team(["cy"], ["ann"], "cy")
    expect outcome(review(1, 2, by: "ann")) == "201"
    for test in ["hold", "stop", "force"] {
      expect outcome(witness(test, record(test, by: "cy").int_at("seq"), by: "ann")) == "201"
    }

    expect outcome(hand_over(10, by: "ann")) == "201"
  })
}

test "a former installer who only raised a defect can reject a run" {
  with_server(() => {
    add_lift(small_plan)
    _ = change_team(["bob"], ["ann"], "bob")
    _ = [record("hold", by: "bob"), record("hold", "fail", by: "bob")]
    _ = [raise("minor", test: "hold", by: "ann"), record("hold", by: "bob")]
    expect_reply(witness("hold", 5, "reject", by: "ann"), 201, """
      \{"seq":6,"kind":"witness","by":"ann","test":"hold","record":5,"verdict":"reject","voided":[]}
      """)
  })
}

test "the verdicts that someone gave before they worked on the lift still count" {
  with_server(() => {
    add_lift()
    pass_and_accept(["hold", "stop"])
    _ = [change_team(["ann", "bob"], ["di"]), record("force", by: "bob")]
    _ = [change_team(["ann"], ["bob", "di"]), witness("force", 6, by: "di")]
    expect outcome(hand_over(8, by: "bob")) == "403 forbidden"
    expect outcome(hand_over(8, by: "di")) == "201"
  })
}
