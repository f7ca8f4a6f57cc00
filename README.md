# Lift acceptance test register

An HTTP service where installers record a new lift's commissioning tests, and inspectors witness
them. Replacing a component voids every test that depends on it, and the lift can't be handed over
until those are repeated and witnessed again. Any member can raise a defect, and a major one voids the
tests that it covers and holds up the handover until an inspector accepts its fix. The lift's owner
can change its team, and the work that's been done still counts, but nobody who has worked on a lift
can sign any of it off.
[SPEC.md](SPEC.md) has the API, and [NOTES.md](NOTES.md) what was decided where that is silent.

## Running it

    stet build
    PORT=8080 DATA=data TOKENS=ann:[REDACTED],bob:[REDACTED] tmp/main

Each token has to be 16 or more characters from `A-Z`, `a-z`, `0-9` and `-`, or the service exits
with status 2. It checks only that form, so make your tokens at random.

It listens on 127.0.0.1. In another shell, ann creates a lift and records a test, and bob accepts it
and hands the lift over:

    ann='authorization: Bearer [REDACTED]'
    bob='authorization: Bearer [REDACTED]'
    curl 127.0.0.1:8080/lifts -H "$ann" -d '{"name": "Block A",
      "installers": ["ann"], "inspectors": ["bob"],
      "components": [{"key": "brake", "serial": "B1"}],
      "tests": [{"key": "hold", "uses": ["brake"]}]}'
    curl 127.0.0.1:8080/lifts/1/tests/hold/records -H "$ann" -d '{"result": "pass", "revision": 0}'
    curl 127.0.0.1:8080/lifts/1/tests/hold/witness -H "$bob" -d '{"record": 1, "verdict": "accept"}'
    curl 127.0.0.1:8080/lifts/1/handover -H "$bob" -d '{"revision": 2}'

Send the lift's current `revision` with each record, fix and change of team. A late repeat then gets
409 `stale`. A repeat without it runs again, and can count an old pass for a new part, undo the
rejection of a fix or put back someone who was taken off. After `stale`, read the history, and send
the call with the new revision only if it isn't there and still applies. A `fail` that got `stale`
wasn't recorded.

If a fix takes a new part, record the replacement before the fix. A replacement reopens each `fixed`
defect that names that component or a test that depends on it, and the defect then needs a new fix.
A `closed` defect stays closed even if the faulty part goes back in, so raise a new one.

If your client is a page on another origin and its calls have a cookie, send each POST with
one `content-type: application/json`. A POST that has no content type, or a form's, or `text/plain`,
gets 401 even with a good token, and so does any call with an `upgrade` header. The token goes in
`authorization`, since one in a cookie signs nobody in.

Data from an earlier build opens as it is. Its replacements reopen no defects, but its records,
replacements and fixes do bar their authors from signing off. An earlier build won't open the data
again once this one has added an entry, so take a backup if you may need to go back.

## What's proved

### The functions that decide

These hold for every plan and every lift. An *action* is a record, witness, replacement, defect, fix,
review, change of team or handover. R and P numbers are SPEC.md's rules and promises.

- A plan is accepted exactly when R3 and R4 allow. A team is accepted exactly when its owner is an
  installer, and each name is known and appears once. Each is then kept as it was given.
- A new lift is open, at revision 0, with no defects and every test pending and unrecorded.
- A test depends on a component exactly when it uses the component, or a chain of prerequisites leads
  from it to a test that does. Dependents are listed once each, in plan order (P1,
  `voiding.dependents`).
- Voiding makes each dependent test void unless it was pending, and changes no other (P2,
  `voiding.void`).
- Once a serial changes, each test that uses that component is void or pending, so at least one test
  blocks the handover.
- A handover is allowed exactly when the lift is open and has under 5,000 entries, an inspector names
  its current revision, every test is witnessed and every major defect is closed (P3,
  `handover_decision`).
- A lift takes an action exactly when the roles, R7 to R13, R15 to R20 and the cap on entries allow,
  and the call gave the current revision or none (R23). That raises its revision by one, and a refusal
  changes nothing (P4, `Lift.step`). Saving the action, even a handover, can still be refused, as the
  next section says.
- When an installer reports that a test failed, or an inspector rejects its latest run, the lift is
  never left ready for a handover. That leaves out a `fail` with a stale revision, and a rejection by
  someone who has worked on the lift. Both are refused, and the earlier pass stands.
- An action leaves the status, the team, each serial, each defect, each test's state and each latest
  record as the rules give them, and changes nothing else but the revision. It reports just the tests
  that became void, in plan order. No action changes a lift that was handed over.
- If every witnessed test's prerequisites were witnessed before an action, they still are (P4).
- Only a current inspector can make a test witnessed, and only by naming its latest record. Nobody
  is an inspector and an installer of one lift at once, though they may be one after the other.
- A change of team leaves every test's state, latest record, serial and defect as it was (P11).
- A lift's `blocking` has just its tests that aren't witnessed, in plan order.
- The defects that hold a test are just the open ones that cover it (`defects.holding`), and a lift's
  `defects` has just the major ones that aren't closed. That both lists ascend is only tested.

### The stored data

An action is saved only if the rules allow it, and it's no witness, review or handover by someone who
has worked on the lift. Such an action is always saved, except that passing a lift to another owner
may get `limit`. That this happens just at the cap is only tested. Saving adds the entry that was
asked for, changes the lift to match and touches nothing else but that lift's list of who has worked
on it (`State.append`). That list always agrees with the history, even on data from an earlier build.
A deletion succeeds exactly when R14 allows. A refused action, creation or deletion changes nothing.

No route can break the following rules. The store also checks them before it saves each change.

- Each change to a lift is the one that its next entry tells of, and one that the entry's author was
  allowed to make, in the role that they had then. No entry is added without its change.
- Only a lift's current owner changes its team, and the same change adds an entry with the new team
  (P10).
- Once someone has a record, a replacement or a fix in a lift's history, they never witness, review or
  hand over on that lift (P13).
- An entry has the real caller and time, and is never changed or removed.
- A lift that was handed over is never changed or deleted.
- A new lift is untouched, is owned by its caller and has an id that was never used. Only its owner
  deletes a lift.

These hold after any sequence of calls on data that this build began:

- A handed-over lift has every test witnessed. For each witnessed test, the history has a record of
  a pass, an acceptance of that very run by someone else, and no replacement since that run of a
  component that the test depends on.
- For each failed or rejected run in a handed-over lift's history, that test and every test that has
  it as a prerequisite, through any chain, was witnessed on a later run that passed (P14,
  `no_failure_is_handed_over`).
- Nobody can accept a fix if, since it was made, a component was replaced that its defect names, or
  that its defect's test depends on (P15, `no_undone_fix_is_accepted`).
- For each major defect in a handed-over lift's history, someone other than its fixer accepted
  its latest fix, and each test that it covers was witnessed on a passing run recorded after that fix
  (P8, P9, `no_major_defect_is_handed_over`).
- If a change of team leaves someone out, and no later one lists them, they aren't a member (P12,
  `taken_off_is_outsider`).
- A lift's entries are numbered from 1 to its revision with no gap, and a lift that has any is never
  deleted.

### What an outsider is told

If someone who isn't a member reads, changes or deletes a lift, or reads its history or its defects,
they get one fixed `not_found` and nothing changes, whether or not it exists
(`outsider_learns_nothing`).

### Where the proofs stop

- They take the server library and its store on trust. Apart from `Lift.step`, which can't panic,
  they're about calls that don't panic.
- They begin after a request is read, and don't say that a reply's JSON is right.
- They know a caller only by name, so "someone else" means another name. Which name a token signs
  in, and that the known names are those in TOKENS, are only tested.
- On data from an earlier build, the six rules about any sequence of calls hold only if that data
  already met them. Nothing checks this when the data is opened. The exception is P15, which just
  leaves out the replacements that an earlier build saved, provided that the data met the other five.
- The proof about outsiders covers the functions in src/replies.stet that take a lift's id. It trusts
  each handler to pass the real caller, and to call them before judging a body. It leaves out
  `GET /lifts`, replies about the caller's own lifts, and timing. A new lift's id does tell how many
  came before it, and a 404 does take longer for a lift that exists, both of which R2 allows.

## What's only tested

- Reading requests and writing replies, and which word a member's refusal gets. That includes that
  names, serials and notes come back exactly as they were sent, that a new team's owner defaults to
  the current one, that a body's `revision` is the one that's judged, and that an unknown field is
  refused in a plan's test or a new defect and ignored elsewhere.
- That the service starts only if every token has the right form, and that a refusal leaves DATA
  alone and quotes nothing from TOKENS.
- That a call needs a known bearer token, and that on every route a host name, a cookie or an origin
  makes no difference, except that SPEC.md's forgeable calls get 401 and change nothing.
- That `GET /lifts` has just the caller's lifts, even after a change of team. Also what a history and
  a list of defects show, paging, and the caps on lifts.
- That the whole server sends an outsider the same bytes with and without a hidden lift, on every
  route, apart from a new lift's id.
- That each lift, its team and its defects, as they're shown, equal its replayed history (P5).
  Generated callers act on several lifts, of up to six tests that share up to three components,
  against a separate model.
- That changes survive kills, power losses and disk faults whole (P6), and that simultaneous calls
  act one at a time (P7), in simulation.
- The largest plan, a full history, 4,997 defects, a replacement after 2,499 fixes, and 50,000 lifts,
  on the built program, by the scripts in test/.

## Where things are

In src/, `team`, `plan`, `voiding`, `entries`, `defects` and `lift` are the rules, and `promises`
restates them for the proofs. `state` is what's saved, `rules` says how that may change, and
`invariants` what's always true of it. `routes`, `replies`, `bodies`, `paging`, `views` and `failures`
are the HTTP side, `refusals` lists the error words, and `privacy` is the proof about outsiders.
`tokens` reads TOKENS, and proofs/ has lemmas.
