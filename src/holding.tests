// An open defect holds the tests that it covers (R17).
import json
import server/scenarios
import ./clients { add_lift, outcome, raise, record, refit, shown_lift, with_server }

with scenarios

test "a covered test is held whatever the result, ahead of its prerequisites" {
  result = each("pass", "fail")
  with_server(() => {
    add_lift()
    _ = [raise("major", test: "stop"), raise("minor", test: "hold"), raise("major")]
    _ = [raise("major", component: "brake"), raise("major", test: "hold")]

    expect record("hold", result).status() == 409
    expect json.equals(record("hold", result).body, `{"error":"held","defects":[4,5]}`)
    expect json.equals(record("stop", result).body, `{"error":"held","defects":[1,4,5]}`)
    expect outcome(record("stop", result, by: "bob")) == "403 forbidden"
    expect shown_lift().int_at("revision") == 5
    expect outcome(record("force", result)) == "201"
  })
}

test "a defect in a test doesn't hold its prerequisites" {
  with_server(() => {
    add_lift()
    _ = raise("major", test: "stop")
    expect outcome(record("hold")) == "201"
    expect outcome(record("stop")) == "409 held"
  })
}

test "a new serial doesn't lift the hold" {
  with_server(() => {
    add_lift()
    _ = raise("major", component: "brake")
    expect outcome(refit("brake", "B1", "B2")) == "201"
    expect outcome(record("hold")) == "409 held"
  })
}
