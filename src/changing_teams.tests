// Changing a lift's team (R20, R21). barring.tests has what a new inspector may not do.
import server/scenarios { Reply, kill, start }
import ./clients {
  add_lift, change_team, client, fix, hand_over, has_fields, outcome, pass_and_accept, raise,
  record, refit, review, shown_lift, small_plan, token_of, with_server, witness,
}

with scenarios

fn send(body: Str, by: Str = "ann") -> Reply { client(by).post("/lifts/1/team", body) }

test "the owner swaps roles with the inspector, and passes the lift on" {
  with_server(() => {
    expect has_fields(client("ann").post("/lifts", small_plan), `{"owner":"ann","revision":0}`)
    expect outcome(change_team(["bob"], ["ann"], "bob", by: "bob")) == "403 forbidden"
    expect outcome(change_team(["bob"], ["ann"])) == "422 bad_team"

    entry = send(`{"owner":"bob","installers":["bob"],"inspectors":["ann"],"note":"New rota"}`)
    expect entry.status() == 201 and has_fields(entry, """
      \{"seq":1,"kind":"team","by":"ann","owner":"bob","installers":["bob"],"inspectors":["ann"],
      "note":"New rota","voided":[]}
      """)

    expect outcome(change_team(["ann"], ["bob"])) == "403 forbidden"
    expect outcome(record("hold")) == "403 forbidden"
    expect outcome(client("ann").delete("/lifts/1")) == "403 forbidden"
    expect outcome(client("bob").delete("/lifts/1")) == "409 has_history"
    expect has_fields(
      record("hold", by: "bob"),
      `{"seq":2,"kind":"record","by":"bob","test":"hold"}`,
    )
    expect has_fields(shown_lift(), """
      \{"owner":"bob","installers":["bob"],"inspectors":["ann"],"revision":2,
      "states":\{"hold":"passed"},"records":\{"hold":2}}
      """)

    expect change_team(["ann", "bob"], ["cy"], by: "bob").text_at("owner") == "bob"
  })
}

test "the team as it stands is a change like any other, and the lists keep the order given" {
  with_server(() => {
    add_lift()
    expect has_fields(change_team(["ann", "cy"], ["bob", "di"]), `{"seq":1,"note":""}`)
    team = `{"owner":"ann","installers":["cy","ann"],"inspectors":["di","eve","bob"]}`
    expect has_fields(change_team(["cy", "ann"], ["di", "eve", "bob"]), team)
    expect has_fields(shown_lift(), team)
  })
}

test "a newcomer sees all that was done, and the work of those who left still counts" {
  with_server(() => {
    add_lift()
    _ = [refit("door", "D1", "D2"), raise("major", component: "door"), fix(2)]
    pass_and_accept(["hold", "stop"])
    _ = record("force")
    (before, defects) = (shown_lift(), client("bob").get("/lifts/1/defects"))
    expect outcome(change_team(["cy"], ["eve"], "cy")) == "201"

    eve = client("eve")
    for field in ["states", "records", "components", "tests", "blocking", "defects"] {
      expect eve.get("/lifts/1").json_at(field) == before.json_at(field)
    }

    expect eve.get("/lifts").int_at("lifts.0.id") == 1
    expect eve.get("/lifts/1/history").int_at("entries.size") == 9
    expect eve.get("/lifts/1/defects").body == defects.body
    for reply in [witness("force", 8, by: "eve"), review(2, 3, by: "eve"), hand_over(11, "eve")] {
      expect outcome(reply) == "201"
    }
  })
}

test "someone who was taken off is an outsider, until they're put back" {
  name = each("ann", "bob")
  with_server(() => {
    add_lift()
    _ = [record("hold"), change_team(["cy"], ["di"], "cy")]
    kill()
    start([])
    for path in ["", "/history", "/defects"] {
      expect outcome(client(name).get("/lifts/1{path}")) == "404 not_found"
    }

    expect outcome(raise("minor", by: name)) == "404 not_found"
    expect outcome(change_team([name], ["di"], by: name)) == "404 not_found"
    expect client(name).get("/lifts").int_at("lifts.size") == 0

    _ = change_team(["cy"], [name], by: "cy")
    expect client(name).get("/lifts").int_at("lifts.size") == 1
    expect client(name).get("/lifts/1/history").int_at("entries.size") == 3
    expect outcome(raise("minor", by: name)) == "201"
  })
}

test "a new team has its owner as an installer, known names, and nobody twice" {
  with_server(() => {
    add_lift()
    for reply in [
      change_team(["ann", "zed"], ["bob"]),
      change_team(["ann"], [""]),
      change_team(["ann", "ann"], ["bob"]),
      change_team(["ann"], ["bob", "bob"]),
      change_team(["ann", "cy"], ["cy"]),
      change_team(["cy"], ["bob"]),
    ] {
      expect outcome(reply) == "422 bad_team"
    }

    for owner in ["bob", "cy", "zed", "Ann", ""] {
      expect outcome(change_team(["ann"], ["bob"], owner)) == "422 bad_team"
    }

    expect shown_lift().int_at("revision") == 0
  })
}

test "a member who has lost their token can't be listed again" {
  with_server(() => {
    add_lift()
    kill()
    start(["TOKENS=ann:{token_of("ann")},bob:{token_of("bob")}"])
    expect outcome(change_team(["ann", "cy"], ["bob"])) == "422 bad_team"
    expect outcome(change_team(["ann"], ["bob"])) == "201"
  })
}

test "the caller is judged first, then the body, then the team, and then the handover" {
  with_server(() => {
    add_lift()
    pass_and_accept(["hold", "stop", "force"])
    _ = hand_over(6)
    expect outcome(send("", by: "eve")) == "404 not_found"
    for member in ["bob", "cy"] { expect outcome(send("", member)) == "403 forbidden" }
    expect outcome(send("")) == "400 bad_json"
    for body in [`{"installers":7,"owner":7,"note":7}`, `{"inspectors":["bob"]}`] {
      expect outcome(send(body)) == "400 missing_field"
    }

    for names in ["[]", "null", `"bob"`, "[null]", "[1]", "[{`"bob",`.repeat(20)}\"di\"]"] {
      for head in [`{"installers":["zed"],"inspectors":`, `{"inspectors":["zed"],"installers":`] {
        expect outcome(send(head + names + "}")) == "400 invalid_field"
      }
    }

    long_note = `"note":"` + "x".repeat(2_001) + `"`
    for field in [`"owner":null`, `"owner":7`, `"owner":["ann"]`, `"note":null`, long_note] {
      body = `{"installers":["zed"],"inspectors":["zed"],` + field + "}"
      expect outcome(send(body)) == "400 invalid_field"
    }

    expect outcome(change_team(["zed"], ["bob"])) == "422 bad_team"
    expect outcome(change_team(["ann"], ["bob"])) == "409 handed_over"
  })
}
