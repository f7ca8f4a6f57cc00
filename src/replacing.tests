// Replacing a component (R10 to R12).
import server/scenarios
import ./clients { add_lift, client, has_fields, outcome, record, refit, shown_lift, with_server }

with scenarios

test "a replacement sets the serial and voids its dependents, and leaves `records` alone" {
  with_server(() => {
    add_lift()
    _ = [record("hold"), record("stop", "fail"), record("force")]
    expect has_fields(refit("brake", "B1", "B2", by: "cy"), """
      \{"seq":4,"kind":"replacement","by":"cy","note":"","component":"brake",
      "old_serial":"B1","new_serial":"B2","voided":["hold","stop"]}
      """)
    expect has_fields(shown_lift(), """
      \{"components":[\{"key":"brake","serial":"B2"},\{"key":"door","serial":"D1"}],
      "states":\{"hold":"void","stop":"void","force":"passed"},
      "records":\{"hold":1,"stop":2,"force":3}}
      """)
  })
}

test "refitting an earlier serial restores nothing, and only changed tests are listed" {
  with_server(() => {
    add_lift()
    _ = record("hold")
    expect has_fields(refit("brake", "B1", "B2"), `{"voided":["hold"]}`)
    expect has_fields(refit("brake", "B2", "B1"), `{"voided":[]}`)
    expect has_fields(shown_lift(), `{"states":{"hold":"void","stop":"pending","force":"pending"}}`)
  })
}

test "a replacement needs an installer, the current serial and a different one" {
  with_server(() => {
    add_lift()
    expect outcome(refit("hold", "B1", "B2", by: "bob")) == "404 not_found"
    expect outcome(refit("brake", "", "", by: "bob")) == "403 forbidden"
    expect outcome(client("ann").post("/lifts/1/components/brake/replacements", `{"old_serial":7}`))
      == "400 missing_field"
    for serial in ["", "é".repeat(101)] {
      expect outcome(refit("brake", "B1", serial)) == "400 invalid_field"
      expect outcome(refit("brake", serial, "B2")) == "400 invalid_field"
    }

    for serial in ["D1", "b1", "B1 "] {
      expect outcome(refit("brake", serial, serial)) == "409 stale"
    }

    expect outcome(refit("brake", "B1", "B1")) == "409 same_serial"
    expect refit("brake", "B1", "é".repeat(100)).int_at("seq") == 1
  })
}
