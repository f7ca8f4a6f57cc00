// POST /lifts.
import json
import server/scenarios { kill, start }
import ./clients { client, has_fields, outcome, plan_with, usual_plan, with_server }

with scenarios

fn create(body: Str) -> Text { outcome(client("ann").post("/lifts", body)) }

test "ids count from 1, outlast a kill, and aren't used up by a refusal" {
  with_server(() => {
    first = client("ann").post("/lifts", usual_plan)
    expect first.status() == 201 and has_fields(first, usual_plan)
    expect has_fields(first, `{"id":1,"owner":"ann"}`)
    expect outcome(client("eve").post("/lifts", usual_plan)) == "422 bad_team"

    kill()
    start([])
    expect has_fields(client("cy").post("/lifts", usual_plan, :text), `{"id":2,"owner":"cy"}`)
  })
}

test "a repeated idempotency key is ignored" {
  with_server(() => {
    ann = client("ann").with_header("idempotency-key", "same")
    for id in 1..=2 { expect ann.post("/lifts", usual_plan).int_at("id") == id }
  })
}

test "a body has to be a JSON object in UTF-8" {
  with_server(() => {
    for body in ["", "[]", "null", "1", `{"name":`, usual_plan + "x", `{"name":"\ud800"}`] {
      expect create(body) == "400 bad_json"
    }

    not_utf8 = concat([`{"name":"`, [0xff], `"}`])
    expect outcome(client("ann").call_with_bytes("POST", "/lifts", not_utf8)) == "400 bad_json"

    deep = "[".repeat(500) + "]".repeat(500)
    expect create(`{"x":null,"x":` + deep + "," + usual_plan[1..]) == "201"
  })
}

test "half a surrogate pair is bad JSON, even where nothing reads it" {
  with_server(() => {
    for field in [`"x":"\ud800"`, `"\udc00":1`, `"x":[{"y":"\ud800a"}]`, `"name":"\ud800"`] {
      expect create("\{{field},{usual_plan[1..]}") == "400 bad_json"
    }

    expect create(`{"x":"\ud83d\uded7",` + usual_plan[1..]) == "201"
  })
}

test "a name has 1 to 200 code points, and a list 1 to 20 names" {
  with_server(() => {
    expect create(`{"name":7,"installers":[]}`) == "400 missing_field"
    expect create(plan_with("name", "\"{"🛗".repeat(200)}\"")) == "201"
    for name in [`""`, "null", "7", "\"{"x".repeat(201)}\""] {
      expect create(plan_with("name", name)) == "400 invalid_field"
    }

    for names in ["[]", "null", `"bob"`, "[null]", "[1]", "[{`"bob",`.repeat(20)}\"di\"]"] {
      expect create(plan_with("installers", names)) == "400 invalid_field"
      expect create(plan_with("inspectors", names)) == "400 invalid_field"
    }
  })
}

test "a team has its owner as an installer, known names, and nobody twice" {
  with_server(() => {
    for names in [`["cy"]`, `["ann","ann"]`, `["ann","bob"]`, `["ann","zed"]`, `["ann",""]`] {
      expect create(plan_with("installers", names)) == "422 bad_team"
    }

    for names in [`["ann"]`, `["bob","bob"]`, `["Bob"]`] {
      expect create(plan_with("inspectors", names)) == "422 bad_team"
    }
  })
}

test "a new lift is open, with its lists in the order given and its defaults filled in" {
  with_server(() => {
    tests = `[{"key":"door","uses":["door","brake"]},{"key":"b"},{"key":"a","after":["b","door"]}]`
    expect has_fields(client("ann").post("/lifts", plan_with("tests", tests)), """
      \{"status":"open","revision":0,"blocking":["door","b","a"],
      "states":\{"door":"pending","b":"pending","a":"pending"},
      "records":\{"door":null,"b":null,"a":null},
      "tests":[
        \{"key":"door","uses":["door","brake"],"after":[]},
        \{"key":"b","uses":[],"after":[]},
        \{"key":"a","uses":[],"after":["b","door"]}]}
      """)
  })
}

test "a field that's missing at any depth outranks an invalid one" {
  with_server(() => {
    expect create(plan_with("components", `[7,{"key":"BAD"}]`)) == "400 missing_field"
    expect create(plan_with("tests", `[{"uses":null}]`).replace(`"Block A"`, "7"))
      == "400 missing_field"
    expect create(plan_with("tests", "[{`{"key":"a"},`.repeat(200)}\{}]")) == "400 missing_field"
  })
}

test "components and tests have a form and a size" {
  with_server(() => {
    long_serial = json.object().put("key", "brake").put("serial", "é".repeat(101)).finish()
    too_many = "[{`{"key":"a","serial":"1"},`.repeat(100)}{`{"key":"b","serial":"1"}`}]"
    for components in [
      "[]",
      `{}`,
      "[7]",
      `[{"key":"brake","serial":""}]`,
      "[{long_serial}]",
      too_many,
    ] {
      expect create(plan_with("components", components)) == "400 invalid_field"
    }

    for test in [
      "null",
      `{"key":null}`,
      `{"key":""}`,
      `{"key":"Hold"}`,
      `{"key":"a_b"}`,
      `{"key":"` + "k".repeat(41) + `"}`,
      `{"key":"a","uses":null}`,
      `{"key":"a","after":["A"]}`,
      `{"key":"a","uses":[` + `"door",`.repeat(100) + `"brake"]}`,
      `{"key":"a"},`.repeat(200) + `{"key":"b"}`,
    ] {
      expect create(plan_with("tests", "[{test}]")) == "400 invalid_field"
    }
  })
}

test "a plan repeats no key, uses every component, and only refers back" {
  with_server(() => {
    first = `{"key":"a","uses":["brake","door"]}`
    for rest in [
      `{"key":"a"}`,
      `{"key":"b","uses":["door","door"]}`,
      `{"key":"b","uses":["a"]}`,
      `{"key":"b","after":["a","a"]}`,
      `{"key":"b","after":["b"]}`,
      `{"key":"b","after":["door"]}`,
      `{"key":"b","after":["c"]},{"key":"c"}`,
    ] {
      expect create(plan_with("tests", "[{first},{rest}]")) == "422 bad_plan"
    }

    unused_door = plan_with("tests", `[{"key":"a","uses":["brake"]}]`)
    expect create(unused_door) == "422 bad_plan"
    expect outcome(client("eve").post("/lifts", unused_door)) == "422 bad_team"
    expect create(usual_plan.replace(`"door"`, `"brake"`)) == "422 bad_plan"
    expect create(usual_plan.replace("D1", "B1").replace("hold", "0-".repeat(20))) == "201"
  })
}
