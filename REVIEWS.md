# Reviews

## 2027-01-06, at f91a59a

**No bug was found.**

### What was tried, on the built program
- 53,821 random calls of all eight kinds on 320 lifts, with restarts, against a separate model of
  SPEC.md. Every reply, lift, history and listing matched, for members, outsiders and people who had
  been taken off.
- 24 clients at once, killed 15 times while busy. All 4,052 answered changes survived, and each
  history was one that the rules allow.
- Odd paths, queries, methods, headers, JSON, text and callers' names. Also forgeable calls, and
  bodies at 1 MiB and a byte over, whole and chunked.
- 5,000 major defects on a plan with the most tests, components and links, where the slowest was
  raised in 17 ms and memory peaked at 67 MB. Of 2,030 racing calls that passed a lift to one owner,
  exactly 2,000 succeeded. The cap of 50,000 lifts wasn't tried.
- Data from the build before defects, which reads the same and can change its team. That build
  refuses newer data and leaves it usable.
- DATA through a link, a second process on it, and each of its files cut short. The service either
  had every lift and entry, or refused to start and said why.

### For the owner to decide
Each of these was seen. None breaks a rule, but each could hurt a user. The worst come first.

1. **A lift's owner can drop an inspector who objects.** Inspector bob raised a major defect. Owner
   ann replaced him with her fellow installer cy, who accepted her fix and her run and handed the
   lift over. bob then got 404 for it. Should a change of inspectors need an inspector's consent?
2. **"Own work" is only a run or a fix (R22).** cy replaced the brake, became the inspector, accepted
   ann's run on that brake and handed the lift over. Someone who recorded every run can likewise
   become the inspector who hands over. Should a lift's past installers be barred from inspecting it?
3. **Any member can freeze a lift for good.** One raised 5,000 defects in 29 s. A full lift can't be
   fixed, handed over or deleted, and the owner's call to take that member off gets 409 `limit`, so
   they go on reading it. Nobody can be taken off a handed-over lift either. Should the team be
   exempt from those two refusals?
4. **Any caller can use up another's 2,000 lifts for good.** cy passed 2,000 witnessed lifts to
   someone who had made no call, and handed them over as their inspector. That person's first
   `POST /lifts` got 409 `limit`, and a handed-over lift can't be deleted or passed on. Should a new
   owner have to agree?
5. **A late repeat of a call undoes a newer decision,** since `idempotency-key` is ignored, and
   neither of these calls names what it expects to find. A change of team that was sent again put
   back someone who had since been taken off. A fix that was sent again after its rejection made the
   defect `fixed`, which ends its hold. Should they name a revision, as a handover does?
6. **If a lift's owner leaves, nobody can change its team.** With the owner out of TOKENS, the
   remaining member got 403. The only way out is a new token under the old owner's name, so the
   history would credit the change to them.
7. **The first team isn't kept.** After one change, an original inspector who had made no entry
   appeared nowhere in the lift or its history. So an auditor can't tell who was dropped.
8. **TOKENS is judged by form alone.** `aaaaaaaaaaaaaaaa` is a good token, as README.md warns. But
   the names `a"b` and `a{b}` stop the service from starting, with a message that doesn't say that
   a name can't have those characters.
