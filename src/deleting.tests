// Deleting a lift (R14).
import json
import server/scenarios { kill, start }
import ./clients {
  add_lift, client, hand_over, outcome, pass_and_accept, record, shown_lift, usual_plan,
  with_server,
}

with scenarios

test "the owner deletes an untouched lift, and its id isn't used again" {
  with_server(() => {
    add_lift()
    expect outcome(client("eve").delete("/lifts/1")) == "404 not_found"
    for member in ["bob", "cy"] {
      expect outcome(client(member).delete("/lifts/1")) == "403 forbidden"
    }

    deleted = client("ann").call("DELETE", "/lifts/1", "not JSON")
    expect deleted.status() == 200 and json.equals(deleted.body, `{"deleted":1}`)

    kill()
    start([])
    for reply in [shown_lift(), record("hold"), client("ann").delete("/lifts/1")] {
      expect outcome(reply) == "404 not_found"
    }

    expect client("bob").get("/lifts").int_at("lifts.size") == 0
    expect client("ann").post("/lifts", usual_plan).int_at("id") == 2
  })
}

test "a lift that has a history, or was handed over, can't be deleted" {
  with_server(() => {
    add_lift()
    _ = record("hold", "fail")
    expect outcome(client("ann").delete("/lifts/1")) == "409 has_history"

    pass_and_accept(["hold", "stop", "force"])
    _ = hand_over(7)
    expect outcome(client("cy").delete("/lifts/1")) == "403 forbidden"
    expect outcome(client("ann").delete("/lifts/1")) == "409 handed_over"
  })
}
