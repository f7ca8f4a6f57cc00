// Reading a lift, a list of lifts, a history and a list of defects.
import json
import server/scenarios
import ./clients {
  add_lift, chain_plan, change_team, client, expect_reply, fix, has_fields, outcome, plan_with,
  raise, record, review, small_plan, usual_plan, with_server,
}

with scenarios

test "every member sees a lift, and to anyone else it doesn't exist" {
  with_server(() => {
    created = client("ann").post("/lifts", usual_plan)
    listed = `{"lifts":[{"id":1,"name":"Block A","status":"open","revision":0}],"next":null}`
    for member in ["ann", "bob", "cy", "di"] {
      expect json.equals(client(member).get("/lifts/1").body, created.body)
      expect json.equals(client(member).get("/lifts").body, listed)
    }

    expect outcome(client("eve").get("/lifts/1")) == "404 not_found"
    expect client("eve").get("/lifts/1").body == client("eve").get("/lifts/2").body
    expect json.equals(client("eve").get("/lifts").body, `{"lifts":[],"next":null}`)
  })
}

test "only plain decimal names a lift" {
  with_server(() => {
    add_lift()
    for id in ["0", "2", "01", "+1", "-1", "1.0", "1/", "x", "%ff", "1%2F", "9".repeat(30)] {
      expect outcome(client("ann").get("/lifts/{id}")) == "404 not_found"
    }

    expect outcome(client("ann").put("/lifts/x", "")) == "405 method_not_allowed"
  })
}

test "a GET's body and unknown query parameters are ignored" {
  with_server(() => {
    add_lift()
    expect outcome(client("ann").call("GET", "/lifts/1?after=x", "not JSON")) == "200"
    for query in ["", "x=1&x=2&y", "x=%zz", "%ff=%ff"] {
      expect client("ann").get("/lifts?{query}").int_at("lifts.size") == 1
    }
  })
}

test "`after` is 1 to 10 digits" {
  with_server(() => {
    add_lift()
    expect client("ann").get("/lifts?after=0000000000").int_at("lifts.size") == 1
    expect client("ann").get("/lifts?after=9999999999").int_at("lifts.size") == 0
    for after in ["", "x", "-1", "+1", "1.0", "00000000001", "%zz", "1&after=2"] {
      expect outcome(client("ann").get("/lifts?after={after}")) == "400 invalid_field"
    }
  })
}

test "a listing starts after the given id, skips a deleted lift, and has each current revision" {
  with_server(() => {
    for plan in [usual_plan, usual_plan, chain_plan, small_plan] { add_lift(plan) }
    _ = client("ann").delete("/lifts/2")
    _ = [record("hold", id: 3), raise("minor", id: 3), change_team(["bob"], ["ann"], "bob", id: 4)]
    expect_reply(client("bob").get("/lifts?after=1"), 200, """
      \{"lifts":[\{"id":3,"name":"Block C","status":"open","revision":2},
      \{"id":4,"name":"Block B","status":"open","revision":1}],"next":null}
      """)
  })
}

test "a page has 100 of the caller's lifts, and `next` only if more follow" {
  set_time_limit(120s)
  with_server(() => {
    expect client("ann").post("/lifts", plan_with("inspectors", `["eve"]`)).status() == 201
    for _ in 0..101 { add_lift() }

    // `next` mustn't tell bob of this one.
    expect client("ann").post("/lifts", plan_with("inspectors", `["eve"]`)).status() == 201

    first = client("bob").get("/lifts")
    expect first.int_at("lifts.size") == 100 and first.int_at("next") == 101
    expect first.int_at("lifts.0.id") == 2 and first.int_at("lifts.99.id") == 101

    full = client("bob").get("/lifts?after=2")
    expect full.int_at("lifts.size") == 100 and has_fields(full, `{"next":null}`)
    expect client("bob").get("/lifts?after=101").int_at("lifts.0.id") == 102
  })
}

test "a history has its own lift's entries, and only members see it" {
  with_server(() => {
    for _ in 0..2 { add_lift() }
    expect json.equals(client("bob").get("/lifts/1/history").body, `{"entries":[],"next":null}`)

    entry = record("hold")
    expect outcome(client("ann").post("/lifts/2/tests/force/records", `{"result":"pass"}`)) == "201"
    history = client("bob").get("/lifts/1/history")
    expect history.int_at("entries.size") == 1
      and json.equals(history.json_at("entries.0"), entry.body)
    expect client("bob").get("/lifts/2/history").text_at("entries.0.test") == "force"

    expect outcome(client("eve").get("/lifts/1/history?after=x")) == "404 not_found"
    expect outcome(client("bob").get("/lifts/1/history?after=x")) == "400 invalid_field"
  })
}

test "a page has 100 entries, and `next` only if more follow" {
  set_time_limit(120s)
  with_server(() => {
    add_lift()
    for _ in 0..101 { _ = record("hold", "fail") }

    first = client("bob").get("/lifts/1/history")
    expect first.int_at("entries.size") == 100 and first.int_at("next") == 100

    full = client("bob").get("/lifts/1/history?after=1")
    expect full.int_at("entries.0.seq") == 2 and full.int_at("entries.99.seq") == 101
    expect has_fields(full, `{"next":null}`)
    expect client("bob").get("/lifts/1/history?after=9999999999").int_at("entries.size") == 0
  })
}

test "a lift's members see all of its defects, each with its state and its latest fix" {
  with_server(() => {
    for _ in 0..2 { add_lift() }
    _ = raise("major", id: 2)
    expect json.equals(client("bob").get("/lifts/1/defects").body, `{"defects":[],"next":null}`)

    _ = [raise("major", component: "brake"), raise("minor", test: "stop", by: "cy"), raise("major")]
    _ = [fix(1), review(1, 4, "reject"), fix(1), review(1, 6), fix(2), review(2, 8, "reject")]
    _ = [fix(3), raise("minor", by: "ann")]
    for member in ["ann", "bob"] {
      expect json.equals(client(member).get("/lifts/1/defects").body, """
        \{"next":null,"defects":[
          \{"seq":1,"by":"bob","note":"Slips","severity":"major","component":"brake","test":null,
          "state":"closed","fix":6},
          \{"seq":2,"by":"cy","note":"Slips","severity":"minor","component":null,"test":"stop",
          "state":"open","fix":8},
          \{"seq":3,"by":"bob","note":"Slips","severity":"major","component":null,"test":null,
          "state":"fixed","fix":10},
          \{"seq":11,"by":"ann","note":"Slips","severity":"minor","component":null,"test":null,
          "state":"open","fix":null}]}
        """)
    }

    expect outcome(client("eve").get("/lifts/1/defects?after=x")) == "404 not_found"
    expect outcome(client("bob").get("/lifts/1/defects?after=x")) == "400 invalid_field"
  })
}

test "a page has 100 defects, however many other entries lie among them" {
  set_time_limit(120s)
  with_server(() => {
    add_lift()
    for _ in 0..101 { _ = fix(raise("major").int_at("seq")) }

    first = client("bob").get("/lifts/1/defects")
    expect first.int_at("defects.size") == 100 and first.int_at("next") == 199
    for after in [1, 2] {
      full = client("bob").get("/lifts/1/defects?after={after}")
      expect full.int_at("defects.0.seq") == 3 and full.int_at("defects.99.seq") == 201
      expect has_fields(full, `{"next":null}`)
    }

    expect client("bob").get("/lifts/1/defects?after=9999999999").int_at("defects.size") == 0
    expect client("bob").get("/lifts/1").int_at("defects.size") == 101
  })
}
