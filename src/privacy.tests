// R2, on the whole server. Each scene is played twice, in worlds that differ in a lift of ann's,
// and eve has to be sent the same bytes in both.
import server/scenarios { Reply, anonymous }
import server/two_worlds
import ./clients {
  add_lift, change_team, client, fix, hand_over, outcome, pass_and_accept, plan_with, raise, record,
  refit, review, shown_lift, with_server, witness,
}

with scenarios

type Stage = untouched | under_test | witnessed | handed_over

fn take_lift_to(stage: Stage) -> Reply {
  if stage == :under_test {
    expect outcome(record("hold")) == "201"
    expect outcome(raise("major", component: "door")) == "201"
    minor = raise("minor")
    expect outcome(minor) == "201" and outcome(fix(minor.int_at("seq"))) == "201"
  }

  if stage is :witnessed | :handed_over { pass_and_accept(["hold", "stop", "force"]) }
  if stage == :handed_over { expect outcome(hand_over(6)) == "201" }
  shown_lift()
}

// Has eve call each route of lift 1, in ways that would get a member each success and refusal.
fn probe() {
  eve = client("eve")
  var sent: List<Reply> = [eve.delete("/lifts/1"), hand_over(0, by: "eve"), hand_over(6, by: "eve")]
  for path in [
    "", "/history", "/history?after=1", "/history?after=x", "/defects", "/defects?after=x",
  ] {
    sent.push(eve.get("/lifts/1{path}"))
  }

  for test in ["hold", "stop", "unknown"] {
    sent.push(record(test, by: "eve"))
    sent.push(raise("major", test: test, by: "eve"))
    for (seq, verdict) in [(1, "accept"), (1, "reject"), (2, "accept")] {
      sent.push(witness(test, seq, verdict, by: "eve"))
    }
  }

  for component in ["brake", "unknown"] {
    sent.push(raise("minor", component, by: "eve"))
    for (old_serial, new_serial) in [("B1", "B2"), ("B1", "B1"), ("B2", "B3")] {
      sent.push(refit(component, old_serial, new_serial, by: "eve"))
    }
  }

  for defect in 1..=4 {
    sent.push(fix(defect, by: "eve"))
    for seq in [4, 5] { sent.push(review(defect, seq, by: "eve")) }
  }

  for owner in ["eve", "zed"] { sent.push(change_team(["eve"], ["bob"], owner, by: "eve")) }

  for path in [
    "tests/hold/records", "tests/hold/witness", "components/brake/replacements", "handover",
    "defects", "defects/2/fixes", "defects/3/review", "team",
  ] {
    for body in [
      "",
      `{}`,
      `{"result":0,"record":0,"verdict":0,"old_serial":0,"new_serial":0,"revision":-1}`,
    ] {
      sent.push(eve.post("/lifts/1/{path}", body))
    }
  }

  for reply in sent { expect outcome(reply) == "404 not_found" }
}

test "an outsider can't tell whether a lift exists" {
  set_time_limit(120s)
  stage = each(Stage.all)

  // A new lift's id tells how many came before it, as R5 requires.
  two_worlds.run(
    with_server,
    worlds => {
      _ = worlds.secretly(owner: client("ann"), outsiders: [client("eve"), anonymous()], () => {
        add_lift()
        take_lift_to(stage)
      })

      probe()
    },
    except: ["POST /lifts"],
  )
}

test "a member of another lift can't tell a lift from one that was deleted" {
  set_time_limit(120s)
  eves_plan = each(plan_with("installers", `["ann","eve"]`), plan_with("inspectors", `["eve"]`))
  two_worlds.run(with_server, worlds => {
    add_lift()
    expect outcome(client("ann").post("/lifts", eves_plan)) == "201"
    _ = worlds.secretly_either(
      owner: client("ann"),
      outsiders: [client("eve")],
      () => take_lift_to(:under_test),
      () => client("ann").delete("/lifts/1"),
    )

    probe()
    _ = client("eve").post("/lifts", eves_plan)
    worlds.also_get(["/lifts?after=0", "/lifts?after=1", "/lifts/2", "/lifts/2/history"])
  })
}

test "someone who was taken off a lift can't tell what has become of it" {
  set_time_limit(120s)
  two_worlds.run(with_server, worlds => {
    add_lift()
    expect outcome(change_team(["eve"], ["bob"], "eve")) == "201"
    expect outcome(change_team(["ann"], ["bob"], "ann", by: "eve")) == "201"
    _ = worlds.secretly(owner: client("ann"), outsiders: [client("eve")], () => {
      take_lift_to(:under_test)
    })

    probe()
    _ = client("eve").post("/lifts", plan_with("installers", `["eve"]`))
  })
}
