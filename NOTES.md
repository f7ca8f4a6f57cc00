# Notes

## Open questions
- Which address should the service listen on? SPEC.md names only a port, and allows no other
  variable. It listens on 127.0.0.1, since its tokens travel in plain HTTP. Other machines reach it
  through a proxy.
- GET and DELETE bodies "are ignored", but any body over the limit gets 413. Should a large one on
  those methods be ignored too? It gets 413, since that row of the table doesn't say "POST".

## Rules that must always hold
1. A lift is never handed over until every test is witnessed, and nothing changes it afterward.
2. Replacing a component voids every test that depends on it, however indirectly, and no other.
3. An inspector's acceptance counts only for the run that they named, and only once that test's
   prerequisites are witnessed.
4. Nobody witnesses their own work.
5. Only a lift's members can see it, or learn that it exists.
6. The history tells the whole story: each change adds one entry, no entry is ever altered, and a
   refused call changes nothing.
7. A change that was answered is never lost, and none is ever half saved.
