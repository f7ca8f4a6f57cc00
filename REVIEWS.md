# Reviews

## 2027-01-06, at f91a59a

**No bug was found.**

### What was tried, on the built program
- 53,821 random calls of all eight kinds on 320 lifts, with restarts, against a separate model of
  SPEC.md. Every reply, lift, history and listing matched, for members, outsiders and people who had
  been taken off.
- 24 clients at once, killed 15 times while busy. All 4,052 answered changes survived, and each
  history was one that the rules allow.
- Odd paths, queries, methods, headers, JSON, text and callers' names. Also forgeable calls, and
  bodies at 1 MiB and a byte over, whole and chunked.
- 5,000 major defects on a plan with the most tests, components and links, where the slowest was
  raised in 17 ms and memory peaked at 67 MB. Of 2,030 racing calls that passed a lift to one owner,
  exactly 2,000 succeeded. The cap of 50,000 lifts wasn't tried.
- Data from the build before defects, which reads the same and can change its team. That build
  refuses newer data and leaves it usable.
- DATA through a link, a second process on it, and each of its files cut short. The service either
  had every lift and entry, or refused to start and said why.

### For the owner to decide
Each of these was seen. None breaks a rule, but each could hurt a user. The worst come first.

1. **A lift's owner can drop an inspector who objects.** Inspector bob raised a major defect. Owner
   ann replaced him with her fellow installer cy, who accepted her fix and her run and handed the
   lift over. bob then got 404 for it. Should a change of inspectors need an inspector's consent?
2. **"Own work" is only a run or a fix (R22).** cy replaced the brake, became the inspector, accepted
   ann's run on that brake and handed the lift over. Someone who recorded every run can likewise
   become the inspector who hands over. Should a lift's past installers be barred from inspecting it?
3. **Any member can freeze a lift for good.** One raised 5,000 defects in 29 s. A full lift can't be
   fixed, handed over or deleted, and the owner's call to take that member off gets 409 `limit`, so
   they go on reading it. Nobody can be taken off a handed-over lift either. Should the team be
   exempt from those two refusals?
4. **Any caller can use up another's 2,000 lifts for good.** cy passed 2,000 witnessed lifts to
   someone who had made no call, and handed them over as their inspector. That person's first
   `POST /lifts` got 409 `limit`, and a handed-over lift can't be deleted or passed on. Should a new
   owner have to agree?
5. **A late repeat of a call undoes a newer decision,** since `idempotency-key` is ignored, and
   neither of these calls names what it expects to find. A change of team that was sent again put
   back someone who had since been taken off. A fix that was sent again after its rejection made the
   defect `fixed`, which ends its hold. Should they name a revision, as a handover does?
6. **If a lift's owner leaves, nobody can change its team.** With the owner out of TOKENS, the
   remaining member got 403. The only way out is a new token under the old owner's name, so the
   history would credit the change to them.
7. **The first team isn't kept.** After one change, an original inspector who had made no entry
   appeared nowhere in the lift or its history. So an auditor can't tell who was dropped.
8. **TOKENS is judged by form alone.** `aaaaaaaaaaaaaaaa` is a good token, as README.md warns. But
   the names `a"b` and `a{b}` stop the service from starting, with a message that doesn't say that
   a name can't have those characters.

## 2027-01-06, at 01a71a5

**No bug was found.** This review looked where the one above didn't.

### What was tried, on the built program
- The cap of 50,000 lifts, where 300 racing calls took exactly the last 100 places. Then 68,000
  changes of team and 3,300 deletions from 24 clients, with five kills and three clean stops. After
  each restart, all 30 callers' listings and caps were right.
- 2,400 lifts on the largest plan, listed by up to 200 clients at once, and changed under a
  STET_MEMORY of 128M. No call failed, and the slowest took 5.6 s.
- 60,000 mutated bodies, nested up to 300 deep, which were all judged as Python's JSON reader judges
  them. Bodies of 1 MiB of nesting, digits, escapes or repeated names took at most 22 ms.
- A caller who is taken off a lift, or stops owning it, while their body is arriving. Also pipelined
  callers, a request inside a body, a body cut short and 700 stalled uploads.
- DATA removed, moved or replaced while in use, and writes that the disk refuses. Between runs, each
  file removed, put back from an older copy or given a flipped bit. There was never a wrong answer,
  only the right one, a 5xx or a refusal to start.
- Thousands of entries from the first build and from the one before teams, with kills while starting,
  and going back and forth between builds. R22 holds for runs and fixes that the old builds saved.
- 30 odd settings of TOKENS, 4,000 callers, and good calls among 18,000 with bad tokens.

A clock that's set back and a real power loss weren't tried.

### For the owner to decide
Each of these was seen, and none breaks a rule. They're numbered on from the list above, worst first.

9. **A misspelled optional field can let a test go unrepeated,** since unknown fields are ignored. A
   plan gave `stop` the field `"afer":["hold"]`, and got 201. Replacing the brake then left `stop`
   witnessed, and the lift was handed over on the old brake's run. A major defect sent with
   `"components":["brake"]` likewise voided nothing. Should unknown fields be refused?
10. **A fix can be undone before it's accepted.** bob reported brake B1 as cracked. ann fitted B2,
    recorded the fix and put B1 back. bob's acceptance of that fix got 201, and after a retest the
    lift was handed over with B1. Should a replacement make a fix `stale`, as it voids a run (R15)?
11. **A failure that follows a pass can't be recorded.** It got `already_passed` and left no trace,
    and the earlier pass was accepted. A second inspector's rejection then got `not_witnessable`, and
    the lift was handed over. They have to know to raise a major defect. Should a `fail` always count?
12. **One damaged bit can stop every lift's writes, much later.** With a bit flipped in a file under
    DATA/store, the service started, and one page of one history got 500. After 8,706 more changes,
    writes got 503, even for a new lift and after a restart. An earlier backup would lack them all.
13. **README.md says to take a backup, but not how.** Of 40 copies made by `cp -a` while the service
    was busy, four wouldn't open, though `cp` reported nothing. The log names `stet deploy backup`.
14. **A mistyped DATA starts an empty register,** with only a warning in the log, and gives out id 1
    again. `DATA_THERE=1` prevents that, but README.md doesn't mention it.
