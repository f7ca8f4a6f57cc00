// P6. Each test runs many times, with a different fault inside `simulate`: a kill, a power loss, a
// full disk or a failed sync, at each write and sync in turn.
import server/scenarios { power_loss, set_disk_fault, start }
import ./clients {
  add_lift, change_team, client, has_fields, outcome, pass_and_accept, raise, refit, shown_lift,
  usual_plan, with_server,
}

with scenarios

test "a new serial, its voiding and its entry are saved together, or none of them is" {
  set_time_limit(120s)
  with_server(() => {
    add_lift()
    pass_and_accept(["hold", "stop"])
    reply = simulate(() => refit("brake", "B1", "B2"))
    power_loss()
    start([])

    (lift, history) = (shown_lift(), client("bob").get("/lifts/1/history"))
    if reply.end is :status(201) or lift.text_at("components.0.serial") != "B1" {
      expect lift.text_at("components.0.serial") == "B2" and history.int_at("entries.size") == 5
      expect has_fields(
        lift,
        `{"revision":5,"states":{"hold":"void","stop":"void","force":"pending"}}`,
      )
    } else {
      expect history.int_at("entries.size") == 4
      expect has_fields(lift, `{"revision":4,"blocking":["force"]}`)
    }
  })
}

test "a defect, its voiding and its entry are saved together, or none of them is" {
  set_time_limit(120s)
  with_server(() => {
    add_lift()
    pass_and_accept(["hold", "stop", "force"])
    reply = simulate(() => raise("major", component: "brake"))
    power_loss()
    start([])

    (lift, listed) = (shown_lift(), client("bob").get("/lifts/1/defects"))
    if reply.end is :status(201) or listed.int_at("defects.size") > 0 {
      expect listed.text_at("defects.0.note") == "Slips"
      expect has_fields(lift, `{"revision":7,"blocking":["hold","stop"],"defects":[7]}`)
    } else {
      expect client("bob").get("/lifts/1/history").int_at("entries.size") == 6
      expect has_fields(lift, `{"revision":6,"blocking":[],"defects":[]}`)
    }
  })
}

test "a new team, its entry and who lists the lift are saved together, or none of them is" {
  set_time_limit(120s)
  with_server(() => {
    add_lift()
    reply = simulate(() => change_team(["eve"], ["bob"], "eve"))
    power_loss()
    start([])

    saved = (
      client("bob").get("/lifts/1").text_at("owner"),
      client("bob").get("/lifts/1/history").int_at("entries.size"),
      client("ann").get("/lifts").int_at("lifts.size"),
      client("eve").get("/lifts").int_at("lifts.size"),
    )

    expect saved is ("eve", 1, 0, 1)
      or (saved is ("ann", 0, 1, 0) and reply.end is not :status(201))
  })
}

test "an answered creation or deletion lasts, and no id is given out twice" {
  set_time_limit(120s)
  with_server(() => {
    add_lift()
    ann = client("ann")
    (created, deleted) = simulate(() => (ann.post("/lifts", usual_plan), ann.delete("/lifts/1")))
    power_loss()
    start([])

    (has_first, has_second) =
      (outcome(ann.get("/lifts/1")) == "200", outcome(ann.get("/lifts/2")) == "200")
    if created.end is :status(201) { expect has_second }
    if deleted.end is :status(200) { expect not has_first }
    expect ann.get("/lifts").int_at("lifts.size") == [has_first, has_second].count(has => has)
    expect ann.post("/lifts", usual_plan).int_at("id") == if has_second { 3 } else { 2 }
  })
}

test "a full disk refuses a change in the API's own format" {
  with_server(() => {
    add_lift()
    set_disk_fault(:full)
    expect outcome(refit("brake", "B1", "B2")) == "507 server_error"
    set_disk_fault(:ok)
    expect refit("brake", "B1", "B2").int_at("seq") == 1
  })
}
