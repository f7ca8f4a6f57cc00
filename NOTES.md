# Notes

## Rules that must always hold
1. A lift is never handed over until every test is witnessed and an inspector has accepted each major
   defect's latest fix, and nothing changes it afterward. A test counts only on a run that came after:
   - each failed or rejected run of it, or of a prerequisite through any chain, and
   - the latest fix of each major defect that covers it.
2. Replacing a component voids every test that depends on it, however indirectly, and no other.
3. An inspector's acceptance counts only for the run that they named, and only once that test's
   prerequisites are witnessed.
4. A fix can't be accepted if, since it was made, a component was replaced that its defect names, or
   that its defect's test depends on. A replacement that was saved before R15 reopened defects
   doesn't count.
5. Once someone has recorded a run, replaced a component or made a fix on a lift, they never witness,
   review or hand over on that lift.
6. Only a lift's current members can see it, or learn that it exists, beyond what ids, the cap on
   lifts and timing give away (R2). Someone who has been taken off is an outsider until they're put
   back.
7. Only a lift's current owner changes its team, and the change leaves every test's state, latest
   record, serial and defect as it was.
8. The history tells the whole story: each change to a lift or its team adds one entry, no entry is
   ever altered, and a refused call changes nothing.
9. A change that was answered is never lost, and none is ever half saved.
10. The service never runs with a token that isn't of the form that SPEC.md gives.
11. Apart from SPEC.md's forgeable calls, a cookie or an origin never changes who is let in.

## Other rules that a user would notice
- If a JSON object repeats a name, the last value counts.
- A body that begins with a byte-order mark is `bad_json`.
- An `after` parameter that's empty or given twice is `invalid_field`.
- An empty `owner`, or an empty name in a member list, is `bad_team`. A malformed key in `uses` or
  `after` is `invalid_field`.
- An `idempotency-key` header is ignored, so it doesn't stop a repeated call from running again.
- A GET route also answers HEAD.
- If a call has `sec-fetch-site`, that alone says where it's from, and only `same-origin` and `none`
  are the service's own. Otherwise its `origin` is another's unless it names the call's host and
  port, or a name in HOSTS.
- Any host name is served, unless HOSTS lists some. No CORS headers are sent.
- A failure that SPEC.md doesn't list keeps its HTTP status, such as 507 for a full disk. Its word
  is the server library's if there is one, and otherwise `server_error` or `bad_request`.
- PORT defaults to 8080, and DATA to `data`. The service doesn't start without TOKENS, or if a token
  is listed twice. A name in TOKENS ends at its first colon, and may have several tokens.
- TOKENS may also be a JSON object from each token to its name. Its tokens need the same form.
