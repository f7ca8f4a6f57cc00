// P7. With `only: []`, `simulate` adds no faults, and tries many orders of the server's tasks.
import tasks
import server/scenarios
import ./clients {
  add_lift, change_team, client, fix, hand_over, has_fields, outcome, pass_and_accept, raise,
  record, refit, review, shown_lift, usual_plan, with_server, witness,
}

with scenarios

test "of a replacement and a handover that race, exactly one succeeds" {
  set_time_limit(120s)
  with_server(() => {
    add_lift()
    pass_and_accept(["hold", "stop", "force"])
    (replaced, handed) = simulate(only: [], () => {
      tasks.all(() => outcome(refit("brake", "B1", "B2")), () => outcome(hand_over(6)))
    })

    if replaced == "201" {
      expect handed == "409 stale"
      expect has_fields(shown_lift(), `{"status":"open","revision":7,"blocking":["hold","stop"]}`)
    } else {
      expect replaced == "409 handed_over" and handed == "201"
      expect has_fields(shown_lift(), `{"status":"handed_over","revision":7,"blocking":[]}`)
    }
  })
}

test "an acceptance that races a replacement never outlives it" {
  with_server(() => {
    add_lift()
    _ = record("hold")
    (accepted, replaced) = simulate(only: [], () => {
      tasks.all(() => outcome(witness("hold", 1)), () => refit("brake", "B1", "B2").int_at("seq"))
    })

    expect (accepted, replaced) is ("201", 3) | ("409 not_witnessable", 2)
    expect shown_lift().text_at("states.hold") == "void"
  })
}

test "a deletion that races a record never loses it" {
  with_server(() => {
    add_lift()
    outcomes = simulate(only: [], () => {
      tasks.all(
        () => outcome(client("ann").delete("/lifts/1")),
        () => outcome(record("hold", by: "cy")),
      )
    })

    expect outcomes is ("200", "404 not_found") | ("409 has_history", "201")
  })
}

test "simultaneous calls get different ids, and only one of them replaces a serial" {
  with_server(() => {
    add_lift()
    replies = simulate(only: [], () => tasks.map_index(3, i => {
      (
        client("ann").post("/lifts", usual_plan).int_at("id"),
        outcome(refit("door", "D1", "new {i}")),
      )
    }))

    expect replies.map(reply => reply.0).sorted() == [2, 3, 4]
    expect replies.map(reply => reply.1).sorted() == ["201", "409 stale", "409 stale"]
  })
}

test "of a major defect and a handover that race, exactly one succeeds" {
  set_time_limit(120s)
  with_server(() => {
    add_lift()
    pass_and_accept(["hold", "stop", "force"])
    outcomes = simulate(only: [], () => {
      tasks.all(() => outcome(raise("major", by: "ann")), () => outcome(hand_over(6)))
    })

    expect outcomes is ("201", "409 stale") | ("409 handed_over", "201")
  })
}

test "a run that races the rejection of a fix never outlives it" {
  with_server(() => {
    add_lift()
    _ = [raise("major", component: "brake"), fix(1)]
    (recorded, rejected) = simulate(only: [], () => {
      tasks.all(() => outcome(record("hold")), () => review(1, 2, "reject").json_at("voided"))
    })

    expect (recorded, rejected, shown_lift().text_at("states.hold")) is ("201", `["hold"]`, "void")
      | ("409 held", `[]`, "pending")
  })
}

test "of two fixes of a defect that race one succeeds, and so does one of two reviews" {
  with_server(() => {
    add_lift()
    _ = raise("major")
    (fixes, reviews) = simulate(
      only: [],
      () => (
        tasks.all(() => outcome(fix(1)), () => outcome(fix(1, by: "cy"))),
        tasks.all(() => outcome(review(1, 2)), () => outcome(review(1, 2, "reject", by: "di"))),
      ),
    )

    expect fixes is ("201", "409 not_open") | ("409 not_open", "201")
    expect (reviews, shown_lift().json_at("defects")) is (("201", "409 not_fixed"), `[]`)
      | (("409 not_fixed", "201"), `[1]`)
  })
}

test "of two calls that race to pass a lift on, exactly one succeeds" {
  with_server(() => {
    add_lift()
    outcomes = simulate(only: [], () => {
      tasks.all(
        () => outcome(change_team(["ann", "cy"], ["bob"], "cy")),
        () => outcome(change_team(["eve"], ["bob"], "eve")),
      )
    })

    owner = client("bob").get("/lifts/1").text_at("owner")
    expect (outcomes, owner) is (("201", "403 forbidden"), "cy") | (("404 not_found", "201"), "eve")
  })
}

test "a run that races its installer's removal never comes after it" {
  with_server(() => {
    add_lift()
    outcomes = simulate(only: [], () => {
      tasks.all(
        () => outcome(record("hold", by: "cy")),
        () => change_team(["ann"], ["bob"]).int_at("seq"),
      )
    })

    expect outcomes is ("201", 2) | ("404 not_found", 1)
  })
}

test "of calls that race with the same revision, exactly one succeeds" {
  with_server(() => {
    add_lift()
    outcomes = simulate(only: [], () => {
      tasks.all(
        () => outcome(record("hold", "fail", "cy", revision: 0)),
        () => outcome(change_team(["ann", "cy"], ["bob"], revision: 0)),
      )
    })

    expect outcomes is ("201", "409 stale") | ("409 stale", "201")
  })
}

test "an acceptance of a fix that races a replacement never comes after it" {
  with_server(() => {
    add_lift()
    _ = [raise("major", component: "brake"), fix(1)]
    outcomes = simulate(only: [], () => {
      tasks.all(() => outcome(review(1, 2)), () => refit("brake", "B1", "B2").int_at("seq"))
    })

    expect outcomes is ("201", 4) | ("409 not_fixed", 3)
  })
}
