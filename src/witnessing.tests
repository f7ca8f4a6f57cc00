// Witnessing a test (R8, R9).
import server/scenarios
import ./clients {
  add_lift, client, has_fields, malformed_numbers, outcome, pass_and_accept, record, refit,
  shown_lift, with_server, witness,
}

with scenarios

test "SPEC.md's second example: a run on the old brake can't be accepted" {
  with_server(() => {
    add_lift()
    _ = record("hold")
    expect has_fields(refit("brake", "B1", "B2"), `{"seq":2,"voided":["hold"]}`)
    expect outcome(witness("hold", 1)) == "409 not_witnessable"
    _ = record("hold")
    for verdict in ["accept", "reject"] {
      expect outcome(witness("hold", 1, verdict)) == "409 stale"
    }

    expect has_fields(witness("hold", 3), """
      \{"seq":4,"kind":"witness","by":"bob","test":"hold","record":3,"verdict":"accept","voided":[]}
      """)
    expect has_fields(
      shown_lift(),
      `{"states":{"hold":"witnessed","stop":"pending","force":"pending"}}`,
    )
    expect outcome(witness("hold", 3)) == "409 not_witnessable"
    expect outcome(record("hold")) == "409 already_passed"
  })
}

test "accepting needs witnessed prerequisites, and rejecting doesn't" {
  with_server(() => {
    add_lift()
    _ = [record("hold"), record("stop")]
    expect outcome(witness("stop", 1)) == "409 stale"
    expect outcome(witness("stop", 2)) == "409 prerequisite"
    expect has_fields(witness("stop", 2, "reject"), `{"seq":3,"verdict":"reject","voided":[]}`)
    expect outcome(witness("stop", 2)) == "409 not_witnessable"
  })
}

test "a rejection fails its test, and voids those that follow it" {
  with_server(() => {
    add_lift()
    _ = [record("hold"), record("stop"), record("force")]
    expect has_fields(witness("hold", 1, "reject", by: "di"), `{"by":"di","voided":["stop"]}`)
    expect has_fields(shown_lift(), `{"states":{"hold":"failed","stop":"void","force":"passed"}}`)
  })
}

test "a witnessed run can still be rejected, but not accepted again" {
  inspector = each("bob", "di")
  with_server(() => {
    add_lift()
    pass_and_accept(["hold", "stop", "force"])
    for seq in [1, 3] {
      expect outcome(witness("hold", seq, by: inspector)) == "409 not_witnessable"
    }

    expect outcome(witness("hold", 3, "reject", inspector)) == "409 stale"
    expect has_fields(witness("hold", 1, "reject", inspector), `{"seq":7,"voided":["stop"]}`)
    expect has_fields(
      shown_lift(),
      `{"states":{"hold":"failed","stop":"void","force":"witnessed"}}`,
    )
    expect outcome(witness("hold", 1, "reject", inspector)) == "409 not_witnessable"
  })
}

test "only an inspector witnesses, with a whole number for the record" {
  with_server(() => {
    add_lift()
    _ = record("hold")
    expect outcome(witness("hold", 1, by: "cy")) == "403 forbidden"
    expect outcome(witness("hold", 1, "Accept")) == "400 invalid_field"

    (bob, path) = (client("bob"), "/lifts/1/tests/hold/witness")
    expect outcome(bob.post(path, `{"record":-1}`)) == "400 missing_field"
    for seq in malformed_numbers(1) {
      expect outcome(bob.post(path, `{"verdict":"accept","record":` + seq + "}"))
        == "400 invalid_field"
    }

    for seq in [0, 1_000_000_000] { expect outcome(witness("hold", seq)) == "409 stale" }
  })
}
