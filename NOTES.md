# Notes

## Open questions
1. Should a `fail` with a stale `revision` count anyway? The ticket makes no exception for it, so it
   gets 409 `stale` like any record (R23), and rule 15 is taken to be about runs that were recorded.
   Until the installer sends it again, the earlier pass can still be accepted and handed over.

## Rules that must always hold
1. A lift is never handed over until every test is witnessed, and nothing changes it afterward.
2. Replacing a component voids every test that depends on it, however indirectly, and no other.
3. An inspector's acceptance counts only for the run that they named, and only once that test's
   prerequisites are witnessed.
4. Once someone has recorded a run, replaced a component or made a fix on a lift, they never witness,
   review or hand over on that lift.
5. Only a lift's members can see it, or learn that it exists, beyond what ids, the cap on lifts and
   timing give away (R2).
6. The history tells the whole story: each change adds one entry, no entry is ever altered, and a
   refused call changes nothing.
7. A change that was answered is never lost, and none is ever half saved.
8. The service never runs with a token that isn't of the form that SPEC.md gives.
9. Apart from SPEC.md's forgeable calls, a cookie or an origin never changes who is let in.
10. No lift is handed over with a major defect unless an inspector has accepted that defect's latest
    fix.
11. A test that a major defect covers counts toward handover only on a run recorded after that
    defect's latest fix.
12. Only a lift's current owner changes its team, and each change is in its history.
13. A change of team leaves every test's state, latest record, serial and defect as it was.
14. Someone who has been taken off a lift is an outsider to it, until they're put back.
15. A failed or rejected run blocks the handover until that test, and every test that has it as a
    prerequisite through any chain, has been run again and witnessed.
16. A fix can't be accepted if, since it was made, a component was replaced that its defect names, or
    that its defect's test depends on. A replacement by a build that reopened no defects doesn't count.

## Other rules that a user would notice
- If a JSON object repeats a name, the last value counts.
- A body that begins with a byte-order mark is `bad_json`.
- An `after` parameter that's empty or given twice is `invalid_field`.
- A name in a member list that isn't in TOKENS is `bad_team`, even if it's empty or is already on
  the team. So is an empty `owner`. A malformed key in `uses` or `after` is `invalid_field`.
- A change of team is history, so a lift can't be deleted after one.
- A minor defect that isn't closed at the handover stays as it is, since that lift can't be changed.
- An `idempotency-key` header is ignored, so it doesn't stop a repeated call from running again.
- A GET route also answers HEAD.
- If a call has `sec-fetch-site`, that alone says where it's from, and only `same-origin` and `none`
  are the service's own. Otherwise its `origin` is another's unless it names the call's host and
  port, or a name in HOSTS.
- Any host name is served, unless HOSTS lists some. No CORS headers are sent.
- A failure that SPEC.md doesn't list keeps its HTTP status, such as 507 for a full disk. Its word
  is the server library's if there is one, and otherwise `server_error` or `bad_request`.
- PORT defaults to 8080, and DATA to `data`. The service doesn't start without TOKENS, or if a token
  is listed twice. A name in TOKENS ends at its first colon, and may have several tokens.
- TOKENS may also be a JSON object from each token to its name. Its tokens need the same form.
