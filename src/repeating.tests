// A record, a fix or a change of team that names the revision that it was meant for (R23).
import server/scenarios { Reply }
import ./clients {
  add_lift, add_lift_with_a_rejected_fix, change_team, client, expect_reply, fix, hand_over,
  malformed_numbers, outcome, pass_and_accept, raise, record, refit, review, shown_lift, small_plan,
  with_server,
}

with scenarios

fn send(path: Str, body: Str) -> Reply { client("ann").post("/lifts/1/{path}", body) }

test "a pass on the old brake that's sent again doesn't count for the new one" {
  with_server(() => {
    add_lift()
    pass = `{"result":"pass","revision":0}`
    expect outcome(send("tests/hold/records", pass)) == "201"
    _ = refit("brake", "B1", "B2")
    expect outcome(send("tests/hold/records", pass)) == "409 stale"
    expect shown_lift().text_at("states.hold") == "void"
  })
}

test "a fix that's sent again doesn't undo its rejection" {
  with_server(() => {
    add_lift()
    _ = raise("major", component: "brake")
    expect outcome(send("defects/1/fixes", `{"revision":1}`)) == "201"
    _ = review(1, 2, "reject")
    expect outcome(send("defects/1/fixes", `{"revision":1}`)) == "409 stale"
    expect outcome(record("hold")) == "409 held"
  })
}

test "a change of team that's sent again doesn't put back someone who was taken off" {
  with_server(() => {
    add_lift()
    team = `{"installers":["ann","eve"],"inspectors":["bob"],"revision":0}`
    expect outcome(send("team", team)) == "201"
    _ = change_team(["ann"], ["bob"])
    expect outcome(send("team", team)) == "409 stale"
    expect outcome(client("eve").get("/lifts/1")) == "404 not_found"
  })
}

test "the current revision is taken, and no entry shows it" {
  with_server(() => {
    add_lift()
    _ = raise("minor")
    for reply in [
      record("hold", revision: 1),
      fix(1, revision: 2),
      change_team(["ann"], ["bob"], revision: 3),
    ] {
      expect outcome(reply) == "201" and not reply.body.contains("revision")
    }

    expect not client("ann").get("/lifts/1/history").body.contains("revision")
  })
}

test "a stale fix uses up no revision, and a change of team and a fix are then taken at theirs" {
  with_server(() => {
    add_lift_with_a_rejected_fix()
    late_fix = `{"note":"Springs reset","revision":2}`
    expect_reply(send("defects/2/fixes", late_fix), 409, `{"error":"stale"}`)

    expect_reply(change_team(["bob"], ["ann"], "bob", revision: 5), 201, """
      \{"seq":6,"kind":"team","owner":"bob","installers":["bob"],"inspectors":["ann"]}
      """)

    new_fix = `{"note":"Linings changed","revision":6}`
    expect_reply(client("bob").post("/lifts/1/defects/2/fixes", new_fix), 201, """
      \{"seq":7,"kind":"fix","by":"bob","defect":2,"voided":[]}
      """)
  })
}

test "a failure that follows a pass is taken at the current revision" {
  with_server(() => {
    add_lift(small_plan)
    _ = [change_team(["bob"], ["ann"], "bob"), record("hold", by: "bob")]
    slipped = `{"result":"fail","note":"Slipped on the second run","revision":2}`
    expect_reply(client("bob").post("/lifts/1/tests/hold/records", slipped), 201, """
      \{"seq":3,"kind":"record","by":"bob","test":"hold","result":"fail","voided":[]}
      """)
  })
}

test "a revision has the handover's form, which outranks a bad team but not a missing field" {
  with_server(() => {
    add_lift()
    _ = raise("minor")
    for revision in malformed_numbers(1) {
      head = `{"revision":` + revision
      whole = head + `,"result":"pass","installers":["zed"],"inspectors":["bob"]}`
      for path in ["tests/hold/records", "defects/1/fixes", "team"] {
        expect outcome(send(path, whole)) == "400 invalid_field"
      }

      for path in ["tests/hold/records", "team"] {
        expect outcome(send(path, head + "}")) == "400 missing_field"
      }

      both_roles = head + `,"installers":["ann"],"inspectors":["ann"]}`
      expect outcome(send("team", both_roles)) == "400 invalid_field"
    }
  })
}

test "a stale revision comes after a bad team and a handover, and before any rule's word" {
  with_server(() => {
    add_lift()
    _ = [raise("major", test: "force"), raise("minor"), fix(2)]
    for revision in [2, 4, 1_000_000_000] {
      for reply in [
        record("force", revision: revision),
        record("stop", revision: revision),
        fix(2, revision: revision),
      ] {
        expect outcome(reply) == "409 stale"
      }
    }

    _ = [fix(1), review(1, 4)]
    pass_and_accept(["hold", "stop", "force"])
    expect outcome(record("hold", revision: 0)) == "409 stale"
    expect outcome(change_team(["zed"], ["bob"], revision: 0)) == "422 bad_team"
    expect outcome(hand_over(11)) == "201"
    for reply in [
      record("hold", revision: 0),
      fix(2, revision: 0),
      change_team(["ann"], ["bob"], revision: 0),
    ] {
      expect outcome(reply) == "409 handed_over"
    }
  })
}
