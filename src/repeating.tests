// A record, a fix or a change of team that names the revision that it was meant for (R23).
import server/scenarios { Reply }
import ./clients {
  add_lift, change_team, client, outcome, raise, record, refit, review, shown_lift, with_server,
}

with scenarios

fn send(path: Str, body: Str) -> Reply { client("ann").post("/lifts/1/{path}", body) }

test "a pass on the old brake that's sent again doesn't count for the new one" {
  with_server(() => {
    add_lift()
    pass = `{"result":"pass","revision":0}`
    expect outcome(send("tests/hold/records", pass)) == "201"
    _ = refit("brake", "B1", "B2")
    expect outcome(send("tests/hold/records", pass)) == "409 stale"
    expect shown_lift().text_at("states.hold") == "void"
  })
}

test "a fix that's sent again doesn't undo its rejection" {
  with_server(() => {
    add_lift()
    _ = raise("major", component: "brake")
    expect outcome(send("defects/1/fixes", `{"revision":1}`)) == "201"
    _ = review(1, 2, "reject")
    expect outcome(send("defects/1/fixes", `{"revision":1}`)) == "409 stale"
    expect outcome(record("hold")) == "409 held"
  })
}

test "a change of team that's sent again doesn't put back someone who was taken off" {
  with_server(() => {
    add_lift()
    team = `{"installers":["ann","eve"],"inspectors":["bob"],"revision":0}`
    expect outcome(send("team", team)) == "201"
    _ = change_team(["ann"], ["bob"])
    expect outcome(send("team", team)) == "409 stale"
    expect outcome(client("eve").get("/lifts/1")) == "404 not_found"
  })
}
