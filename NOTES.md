# Notes

## Open questions
- R2 says that to an outsider a lift doesn't exist, but R5 counts ids across the service. So anyone
  who creates a lift learns how many were created before it, and a `limit` can tell them that the
  service holds 50,000. Is that acceptable? Both follow SPEC.md, and neither tells whose a lift is or
  what it holds.
- Does R2 cover timing? An outsider's 404 is slower for a lift that exists, by about half a
  millisecond for the largest plan, which hints at its size and at whether it was deleted. The
  alternative is to keep each lift's members in a table of their own, and look there first.
- Half a surrogate pair, such as `"\ud800"`, fits RFC 8259's grammar but has no UTF-8 form. Should
  it refuse a whole body? It's `bad_json` anywhere, even in an unknown field. The alternative is to
  ignore it there, and give `invalid_field` in a field that's read.
- Which address should the service listen on? SPEC.md names only a port, and allows no other
  variable. It listens on 127.0.0.1, since its tokens travel in plain HTTP. Other machines reach it
  through a proxy.
- GET and DELETE bodies "are ignored", but any body over the limit gets 413. Should a large one on
  those methods be ignored too? It gets 413, since that row of the table doesn't say "POST".
- SPEC.md allows only three variables, but the server library also reads its own optional ones, such
  as HOSTS, STET_MEMORY and BACKUP_SENT, which names a folder that it then reads. Is that acceptable?
  They are left as they are, and none has to be set.
- The server library has two more refusals that SPEC.md's table lacks. A path of over 4,096 bytes gets
  414, even ahead of 401, and a `stet-owner` header that names someone else gets 412. Is that
  acceptable? The limit on a path could be raised, but not removed.

## Rules that must always hold
1. A lift is never handed over until every test is witnessed, and nothing changes it afterward.
2. Replacing a component voids every test that depends on it, however indirectly, and no other.
3. An inspector's acceptance counts only for the run that they named, and only once that test's
   prerequisites are witnessed.
4. Nobody witnesses their own work.
5. Only a lift's members can see it, or learn that it exists, beyond what ids and the cap on lifts
   give away (see the question about R5).
6. The history tells the whole story: each change adds one entry, no entry is ever altered, and a
   refused call changes nothing.
7. A change that was answered is never lost, and none is ever half saved.
8. The service never runs with a token that isn't of the form that SPEC.md gives.
9. Apart from SPEC.md's forgeable POST, a cookie or an origin never changes who is let in. The server
   library falls short of this in two cases, and only server/origins, which the service does without,
   can turn its check off. With both a cookie and another origin, it also gives 401 to any call that
   has an `upgrade` header, and to a POST whose content type is malformed or sent twice.

## Other rules that a user would notice
- If a JSON object repeats a name, the last value counts.
- A body that begins with a byte-order mark, or has half a surrogate pair anywhere, is `bad_json`.
- An `after` parameter that's empty or given twice is `invalid_field`.
- A name in a member list that isn't in TOKENS is `bad_team`, even if it's empty. A malformed key in
  `uses` or `after` is `invalid_field`.
- An `idempotency-key` header is ignored, so a repeated call runs again.
- A GET route also answers HEAD.
- If a POST has `sec-fetch-site`, that alone says where it's from, and only `same-origin` and `none`
  are the service's own. Otherwise its `origin` is another's unless it names the call's host and
  port, or a name in HOSTS.
- Any host name is served, unless HOSTS lists some. No CORS headers are sent.
- A failure that SPEC.md doesn't list keeps its HTTP status, such as 507 for a full disk. Its word
  is the server library's if there is one, and otherwise `server_error` or `bad_request`.
- PORT defaults to 8080, and DATA to `data`. The service doesn't start without TOKENS, or if a token
  is listed twice. A name in TOKENS ends at its first colon, and may have several tokens.
- TOKENS may also be a JSON object from each token to its name. Its tokens need the same form.
