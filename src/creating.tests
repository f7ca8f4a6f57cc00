// POST /lifts.
import server/scenarios { kill, start }
import ./clients { client, has_fields, outcome, plan_with, usual_plan, with_server }

with scenarios

fn create(body: Str) -> Text { outcome(client("ann").post("/lifts", body)) }

test "ids count from 1, outlast a kill, and aren't used up by a refusal" {
  with_server(() => {
    first = client("ann").post("/lifts", usual_plan)
    expect first.status() == 201 and has_fields(first, usual_plan)
    expect has_fields(first, `{"id":1,"owner":"ann"}`)
    expect outcome(client("eve").post("/lifts", usual_plan)) == "422 bad_team"

    kill()
    start([])
    expect has_fields(client("cy").post("/lifts", usual_plan, :text), `{"id":2,"owner":"cy"}`)
  })
}

test "a repeated idempotency key is ignored" {
  with_server(() => {
    ann = client("ann").with_header("idempotency-key", "same")
    for id in 1..=2 { expect ann.post("/lifts", usual_plan).int_at("id") == id }
  })
}

test "a body has to be a JSON object in UTF-8" {
  with_server(() => {
    for body in ["", "[]", "null", "1", `{"name":`, usual_plan + "x", `{"name":"\ud800"}`] {
      expect create(body) == "400 bad_json"
    }

    not_utf8 = concat([`{"name":"`, [0xff], `"}`])
    expect outcome(client("ann").call_with_bytes("POST", "/lifts", not_utf8)) == "400 bad_json"

    deep = "[".repeat(500) + "]".repeat(500)
    expect create(`{"x":null,"x":` + deep + "," + usual_plan[1..]) == "201"
  })
}

test "a name has 1 to 200 code points, and a list 1 to 20 names" {
  with_server(() => {
    expect create(`{"name":7,"installers":[]}`) == "400 missing_field"
    expect create(plan_with("name", "\"{"🛗".repeat(200)}\"")) == "201"
    for name in [`""`, "null", "7", "\"{"x".repeat(201)}\""] {
      expect create(plan_with("name", name)) == "400 invalid_field"
    }

    for names in ["[]", "null", `"bob"`, "[null]", "[1]", "[{`"bob",`.repeat(20)}\"di\"]"] {
      expect create(plan_with("installers", names)) == "400 invalid_field"
      expect create(plan_with("inspectors", names)) == "400 invalid_field"
    }
  })
}

test "a team has its owner as an installer, known names, and nobody twice" {
  with_server(() => {
    for names in [`["cy"]`, `["ann","ann"]`, `["ann","bob"]`, `["ann","zed"]`, `["ann",""]`] {
      expect create(plan_with("installers", names)) == "422 bad_team"
    }

    for names in [`["ann"]`, `["bob","bob"]`, `["Bob"]`] {
      expect create(plan_with("inspectors", names)) == "422 bad_team"
    }
  })
}
