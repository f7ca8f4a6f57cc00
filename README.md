# Lift acceptance test register

An HTTP service where installers record a new lift's commissioning tests, and inspectors witness
them. Replacing a component voids every test that depends on it, and the lift can't be handed over
until those are repeated and witnessed again. [SPEC.md](SPEC.md) has the API, and
[NOTES.md](NOTES.md) what was decided where that is silent.

## Running it

    stet build
    PORT=8080 DATA=data TOKENS=ann:[REDACTED],bob:[REDACTED] tmp/main

It listens on 127.0.0.1. In another shell, ann creates a lift and records a test, and bob accepts it
and hands the lift over:

    ann='authorization: Bearer [REDACTED]'
    bob='authorization: Bearer [REDACTED]'
    curl 127.0.0.1:8080/lifts -H "$ann" -d '{"name": "Block A",
      "installers": ["ann"], "inspectors": ["bob"],
      "components": [{"key": "brake", "serial": "B1"}],
      "tests": [{"key": "hold", "uses": ["brake"]}]}'
    curl 127.0.0.1:8080/lifts/1/tests/hold/records -H "$ann" -d '{"result": "pass"}'
    curl 127.0.0.1:8080/lifts/1/tests/hold/witness -H "$bob" -d '{"record": 1, "verdict": "accept"}'
    curl 127.0.0.1:8080/lifts/1/handover -H "$bob" -d '{"revision": 2}'

## What's proved

These are about the functions that decide, for every plan and every lift.

- A test depends on a component exactly when a chain of prerequisites leads from it to a test that
  uses the component. Dependents are listed once each, in plan order (P1, `voiding.dependents`).
- Voiding makes each dependent test void unless it was pending, and changes no other (P2,
  `voiding.void`).
- A handover is allowed exactly when an inspector names an open lift's current revision, that is
  below 5,000, and every test is witnessed (P3, `handover_decision`).
- A record, witness, replacement or handover succeeds exactly when the roles, R7 to R13 and the cap
  on entries allow. A success raises the revision by one, and a refusal changes nothing. If witnessed
  tests had only witnessed prerequisites, they still do (P4, `Lift.step`).
- A success leaves each test in the state that the rules give, and reports just those that became
  void. No step changes a lift that was handed over.
- Once a serial changes, each test that uses that component is void or pending, so at least one test
  blocks the handover.
- Only an inspector, who isn't one of the lift's installers, can make a test witnessed, and only by
  naming the record that the lift holds as that test's latest.
- A plan that's accepted has the components, tests and references that were given, and no cycle.
- Looking a lift up by its id succeeds only for a member.

## What's checked on every change

The store refuses to save a change that reuses an id, alters or removes an entry, changes a lift
without adding its next entry, or deletes a lift that has a history.

## What's only tested

- Reading requests and writing replies, which word a refusal gets, and which teams and plans are
  refused.
- That `GET /lifts` has only the caller's lifts, paging, deletion and the caps on lifts.
- That a lift, with its serials and latest records, equals its replayed history (P5), on generated
  plans and calls against a separate model.
- That changes survive kills, power losses and disk faults whole (P6), and that simultaneous calls
  act one at a time (P7), in simulation.
- The largest plan, a full history and 50,000 lifts, on the built program, by the scripts in test/.

## Where things are

In src/, `team`, `plan`, `voiding`, `entries` and `lift` are the rules, and `promises` restates them
for the proofs. `state` is what's saved. `routes`, `bodies`, `paging`, `views` and `failures` are the
HTTP side, and `refusals` lists the error words.
