# Lift acceptance test register

A new lift has to pass a set of tests before it goes into service, and a test that passed on the old
brake says nothing about a new one. This HTTP service keeps track of which results still count, and
refuses to hand a lift over until they all do.

Installers record each test, and inspectors witness it. Replacing a component voids every test that
depends on it, and those have to be repeated and witnessed again. Any member of the lift's team can
raise a defect. A major one voids the tests that it covers, and holds up the handover until an
inspector accepts its fix. The installer who owns the lift can change its team, but nobody who has
worked on a lift can sign any of it off.

[SPEC.md](SPEC.md) has the whole API. [NOTES.md](NOTES.md) has the rules that must always hold, and
what was decided where SPEC.md is silent.

## Running it

Build the service, and start it with a folder for its data and a token for each caller:

    stet build
    PORT=8080 DATA=data TOKENS=ann:[REDACTED],bob:[REDACTED] tmp/main

It listens on 127.0.0.1. Each token has to be 16 or more characters from `A-Z`, `a-z`, `0-9` and `-`,
or the service exits with status 2. It checks only that form, so make your tokens at random.

## Taking a lift to its handover

Run these in another shell, while the register is still empty. The comments show the parts of the
replies that matter. First ann, an installer, creates a lift with one test that uses its brake. She
records a pass, and bob, an inspector, accepts it.

    ann='authorization: Bearer [REDACTED]'
    bob='authorization: Bearer [REDACTED]'
    lift=127.0.0.1:8080/lifts/1
    curl 127.0.0.1:8080/lifts -H "$ann" -d '{"name": "Block A",
      "installers": ["ann"], "inspectors": ["bob"],
      "components": [{"key": "brake", "serial": "B1"}],
      "tests": [{"key": "hold", "uses": ["brake"]}]}'
    # 201 {"id":1, "revision":0, "states":{"hold":"pending"}}
    curl $lift/tests/hold/records -H "$ann" -d '{"result": "pass", "revision": 0}'
    # 201 {"seq":1, "kind":"record"}
    curl $lift/tests/hold/witness -H "$bob" -d '{"record": 1, "verdict": "accept"}'
    # 201 {"seq":2, "kind":"witness"}

Each change adds an entry to the lift's history, and the latest entry's `seq` is the lift's
`revision`. Now ann replaces the brake. That voids the witnessed test, so the handover is refused.

    curl $lift/components/brake/replacements -H "$ann" -d '{"old_serial": "B1", "new_serial": "B2"}'
    # 201 {"seq":3, "voided":["hold"]}
    curl $lift/handover -H "$bob" -d '{"revision": 3}'
    # 409 {"error":"blocked", "blocking":["hold"], "defects":[]}

She repeats the test on the new brake, and bob accepts that run and hands the lift over. After that,
it can be read but never changed.

    curl $lift/tests/hold/records -H "$ann" -d '{"result": "pass", "revision": 3}'
    # 201 {"seq":4, "kind":"record"}
    curl $lift/tests/hold/witness -H "$bob" -d '{"record": 4, "verdict": "accept"}'
    # 201 {"seq":5, "kind":"witness"}
    curl $lift/handover -H "$bob" -d '{"revision": 5}'
    # 201 {"seq":6, "kind":"handover"}
    curl $lift -H "$ann"
    # 200 {"status":"handed_over", "states":{"hold":"witnessed"}}

## Advice for callers

Send the lift's current `revision` with each record, fix and change of team. A late repeat then gets
409 `stale`. A repeat without it runs again, and can count an old pass for a new part, undo the
rejection of a fix or put back someone who was taken off. After `stale`, read the history, and send
the call with the new revision only if it isn't there and still applies. A `fail` that got `stale`
wasn't recorded, so the earlier pass stands until you send it again.

If a fix takes a new part, record the replacement before the fix. A replacement reopens each `fixed`
defect that names that component or a test that depends on it, and the defect then needs a new fix.
A `closed` defect stays closed even if the faulty part goes back in, so raise a new one.

If your client is a page on another origin and its calls have a cookie, send each POST with
one `content-type: application/json`. A POST that has no content type, or a form's, or `text/plain`,
gets 401 even with a good token, and so does any call with an `upgrade` header. The token goes in
`authorization`, since one in a cookie signs nobody in.

## Looking after the data

To take a backup, stop the service and copy the whole DATA folder, as in `cp -a data backup`. To
restore it, start the service with DATA naming a copy of that backup. A copy that's made while the
service is running may not open, even if `cp` reports no error.

If DATA is mistyped, the service starts a new, empty register there. So after the first start, set
`DATA_THERE=1`, which makes it refuse to start unless DATA already holds a register.

Data from an earlier version opens as it is. A replacement that was saved before replacements
reopened defects reopens none, but every old record, replacement and fix does bar its author from
signing off. A version from before that bar won't open the data again once this one has added an
entry, so take a backup if you may need to go back.

## Limits to know about

- A lift's owner can change its inspectors without their consent, even one who has objected.
- Nobody can change the team of a lift that's full, at 5,000 entries, or was handed over, or whose
  owner is no longer in TOKENS.
- A lift can be passed to someone without asking them, and it counts toward their cap of 2,000 lifts.

## What's proved

`stet prove` shows that these hold for every plan and every sequence of calls. P numbers are the
promises in SPEC.md.

- A plan, a team, a change to a lift or a deletion is accepted exactly when SPEC.md's rules allow it,
  apart from the caps on lifts. It then does just what they say, and a refusal changes nothing (P3,
  P4).
- Replacing a component voids the tests that depend on it, however indirectly, unless they're still
  pending, and changes no other test (P1, P2).
- When a lift is handed over, each test has a pass that someone else accepted. Since that run, no
  component that the test depends on was replaced, and no run of it or of its prerequisites was
  recorded as failed or rejected (P14). The lift is never changed or deleted afterward.
- By then, each major defect's latest fix was accepted by someone else, and each test that the defect
  covers was run after that fix (P8, P9).
- A fix can't be accepted if, since it was made, a component was replaced that its defect names, or
  that its defect's test depends on (P15).
- Nobody who has recorded a run, replaced a component or made a fix on a lift goes on to witness,
  review or hand over on it (P13).
- Only a lift's owner changes its team, and that undoes no work (P10, P11). Someone who was taken off
  is no longer a member, until they're put back (P12).
- Each change to a lift adds one entry, which has its real author and time and is never altered.
- Someone who isn't a member and names a lift gets the same `not_found` whether or not it exists, and
  changes nothing.

### Where the proofs stop

- They trust the server library and its store. They begin after a request is read, don't say that a
  reply's JSON is right, and mostly leave out calls that panic.
- They know a caller only by name, so "someone else" means another name.
- A failure or a rejection counts only once it's recorded. A `fail` with a stale `revision` is
  refused, and so is a rejection by someone who has worked on the lift.
- On data from an earlier version, what they say of a handed-over lift's history, and P12 and P15,
  hold only if that data already agreed with its history, which nothing checks. P15 also leaves out
  the replacements that were saved before replacements reopened defects.
- The proof about outsiders trusts each handler to pass the real caller, and to check them before it
  judges a body. It leaves out `GET /lifts`, replies about the caller's own lifts, and timing. A new
  lift's id does tell how many came before it, and a 404 does take longer for a lift that exists.

## What's only tested

`stet test --scripts` checks the rest:

- Requests are read and replies are written as SPEC.md says. That covers `revision`, unknown fields,
  which refusal comes first, the order of lists of defects, paging, and text coming back exactly.
- A token signs in the right name, a malformed one stops the service from starting, and only the
  names in TOKENS can be members. Cookies and origins stop only the calls that could be forged.
- The caps on lifts apply at the right counts, `GET /lifts` has just the caller's lifts, and the
  whole server gives an outsider the same replies with and without a hidden lift, apart from new ids.
- Each lift equals its history as a separate model replays it, on small generated plans (P5).
- In simulation, changes survive kills, power losses and disk faults whole (P6), and simultaneous
  calls act one at a time (P7).
- The built program handles the largest plan, a full history, the most defects and fixes, and 50,000
  lifts.
