# Reviews

## 2027-01-07, after the ticket "Undo an edit"

One bug was found. Everything here was seen through the built server.

Each case is a fresh project that starts on 2026-12-07, and days are in that December. Mia is the
manager. Her edit 1 has Ann's `design` (5 days), Bo's `build` (5, after `design`) and Cy's `test`
(3, after `build`), with `launch` promised for the 31st after `test`. Later edits are numbered from
2, and are sent on the latest revision unless a base is given.

### Bug: an edit that was wholly undone is still blamed

**Input.** Mia sets `design` to 8 (edit 2), and undoes that (edit 3). Ann then sets `design` to 12,
which is held.

**Right answer.** `together_with` is empty. Ann's edit found the plan just as it was when the
promise was made, and breaks it alone. Nothing of edit 2 is left, and rule 6 in NOTES.md says that
no bystander is named. NOTES.md does name a rise that the held edit replaces, but this one was gone
before hers was sent. If Bo sets `build` to 12 in place of Ann's edit, nobody is named.

**What it did.** Both the 202 and `GET /projects/:id/edits/4` have
`"together_with":[{"number":2,"author":"mia","was_seen":true,"task":"design"}]`. When Mia tries to
take back the edit that's named, she gets 409 `nothing_to_undo`.

It's the same if Mia retypes the 5 in place of undoing, and in these cases:
- A dependency. Mia adds `docs` (10 days), makes `build` wait for it (edit 3) and undoes that. Cy
  sets `test` to 6. Bo's edit to make `build` wait for `docs` is held, and names edit 3.
- A holiday. Mia adds the 10th (edit 2) and undoes that. Bo sets `build` to 11. Her new edit to add
  the 10th is held, and names edit 2 as well as Bo's.
- A recorded date. Ann records that `design` started on the 7th. Mia corrects that to the 10th
  (edit 3) and undoes it. Ann's correction to the 16th is held, and names edit 3.

### For the owner to decide

These follow README.md or NOTES.md, or aren't ruled out by them, but could hurt a user.

1. **Should an undo reach a new task that has an old one's name?** Ann records that `design` ran 7
   to 9, and clears that (edit 3). Mia removes `design`, and later adds a new `design` of 10 days
   for Ann. Ann's undo of edit 3 gets 201, and the new task shows as finished on the 9th. A removed
   dependency comes back in the same way, even on a new task of someone else's if Mia undoes it.
2. **Should the manager be able to undo over a later change?** This is the open question in
   NOTES.md. The `conflict` also comes when the later change has itself been undone: Ann sets
   `design` to 8, then to 9, and undoes the 9. Mia's undo of the 8 is refused.
3. **Should an undo free a held edit?** Ann's 12 for `design` is held. Mia sets `design` to 6, and
   undoes that. The plan is as Ann saw it, but her edit stays blocked by a `conflict`.
4. **Should an undo take blame for putting things back?** Ann cuts `design` to 2 and undoes that.
   Bo's 12 for `build`, on base 1, is late by itself, but names her undo. And if Ann records that
   `design` ran 7 to 18, and Mia clears that and undoes her clearing, Bo's 8 for `build` names Mia
   for the overrun, and not Ann.
5. **Is it all right for a held edit to name nobody when another edit ended a presumption?** Mia
   adds `docs` after `design`, and Bo records that it started on the 14th. Mia sets the status date
   to the 14th, and promises `launch` for the 30th (edit 5). Bo undoes his start, which uses all five
   spare days. Cy's 6 for `test`, harmless on base 5, is held with an empty `together_with`.
6. **Should the server start on a data file that has been cut short?** With its journal cut in half
   by hand, it logged that it had removed an incomplete line, and served revision 5 of a plan that
   had reached 31. That's the server library's way of starting, so keep backups.

### What else was tried, with nothing found

- 900 random histories, of 45 edits, undos and acceptances each, with restarts. Every schedule was
  compared with a separate day-by-day model. No undo changed what its old edit hadn't, each that
  came straight after its edit brought back every date, and accepting did what `GET` had shown.
- A stranger on a project's routes, a removed member, and an author who had lost the task.
- An `Idempotency-Key` repeated, reused for another edit, and repeated after a restart.
- Twelve undos of one edit at once, of which one took effect.
- A kill during a run of undos, which lost none that had been answered, and data behind a link.
- Names with NUL, quotes and emoji, dates in the years 0 and 9999, and edit numbers out of range.
- 1,000 tasks, 1,000 holidays and 50 milestones, with undos of up to 2,000 changes that were held,
  blocked and accepted. No call took over 0.4 seconds.

## 2027-01-07, a second review of the same code

Three more bugs were found, all seen through the built server. In each, a held edit names a
bystander, against rule 6 in NOTES.md. No date, hold or stored edit was found wrong. Cases are set
up as in the review above, whose bug wasn't tried again.

### Bug 1: an edit that shortened the chain, or left it as long, is blamed

**Input.** In one edit, Mia sets `design` to 6 and `build` to 1 (edit 2). That brings `launch`
forward from the 23rd to the 18th. Cy sets `test` to 13, which is held with a forecast of
2027-01-01.

**Right answer.** `together_with` is empty. README.md says that it has "the edits that have
lengthened `chain`". The chain is `design`, `build`, `test`, and edit 2 made it three days shorter.

**What it did.** It names edit 2, with `design`. Mia undoes the edit that's named, and the forecast
for Cy's edit gets worse: 2027-01-06.

Each of these, as edit 2, leaves the chain as long as it was. Each is named when Cy's 10 for `test`
is held, though that's just as late without it.
- Mia moves a holiday that edit 1 had on the 10th to the 11th. Her reply shows that no date moved.
- Mia sets `design` to 7 and `build` to 3.
- Mia splits `build` into `build` (3 days) and a new `review` (2), which `test` waits for instead.
- Mia swaps the order of `design` and `build`.

### Bug 2: a dependency that delayed nothing is blamed, once its task has been cut

**Input.** Edit 1 also has Ann's `docs` (12 days, with no dependencies). Ann cuts `docs` to 10, so
that it finishes on the 18th, as `build` does. Cy makes `test` wait for `docs` too (edit 3), which
moves no date. He then sets `test` to 10, which is held.

**Right answer.** `together_with` is empty. Edit 3 only used up the slack of `docs` (rule 12), and
with it undone, the forecast is still 2027-01-01. If `docs` has 10 days from the start, the same
plan and edits name nobody.

**What it did.** It gives the chain `docs`, `test`, and names edit 3.

### Bug 3: a holiday that cost no day is blamed

**Input.** Ann records that `design` ran 9 to 15 (edit 2), which is two days late and five weekdays
long, as estimated. Mia then adds a holiday on the 10th (edit 3), which moves no date. Bo sets
`build` to 10, which is held.

**Right answer.** Only edit 2 is named. The late start is the whole of `design`'s delay. The holiday
lies between two recorded dates, and with it undone, the forecast is still 2027-01-01.

**What it did.** It names edits 2 and 3.

### For the owner to decide

These follow README.md or NOTES.md, or aren't ruled out by them, but could hurt a user.

1. **Should a start that's one day late hide the delays before it?** Ann sets `design` to 9, which
   costs four days. Bo records that `build` started on the 21st, one working day after it could
   have. Cy's 6 for `test` is held, and names only Bo. With Bo's edit undone it's still late, and
   only then is Ann named.
2. **Should members be able to freeze a project for good?** Three members added and removed
   dependencies among their own tasks, and all but filled the history in five seconds. One can do it
   alone, with two refills of their allowance. Once it's full, an edit that was held earlier doesn't
   show as `blocked`, but accepting it gets 409, in spite of rule 9. The error is `conflict`, which
   otherwise means "read the plan, and send a new edit".
3. **Should one member's start bind another's task?** Cy adds his own `x` after `design`, and
   records that it started on the 14th. Ann can then neither set `design` to 6 nor record that it
   finished on the 14th (`started_too_early`), and the dependency isn't hers to remove. Such a start
   after `test` has the whole chain presumed over. With a status date of 2027-01-04 and none of its
   tasks reported, `launch` is then forecast for December 23, and isn't late.
4. **Should days left survive a correction to the past?** Ann records that `design` started on the
   7th, and has 2 days left from the 14th, so it finishes on the 15th. If she corrects the start to
   the 9th, it finishes on the 17th. If Mia adds a holiday on the 10th instead, it's the 16th.
5. **Should a repeat always get its first answer?** If an edit used the last of its sender's
   allowance, a repeat with the same `Idempotency-Key` gets 429, though the edit was applied. And a
   stranger who adds Ann to a team of their own, and removes her, makes her repeats in other
   projects get `already_done`, however small the reply was. Neither applies an edit twice.
6. **Is "about 256 MB a day" close enough?** Within one allowance, one user made 84 projects of
   1,000 tasks and 50 milestones. They took 650 MB of memory and 470 MB of disk, after a restart.

### What else was tried, with nothing found

- 8,965 random histories of 14 edits, from old and new bases, with status dates, days left, recorded
  dates and changing promises. Dates, `moved` and slack were compared with a separate day-by-day
  model, slack by slipping each task until the end moved. Blame was screened by replaying subsets of
  the edits, and the shortest of the flagged cases were read by hand.
- Data saved by three earlier versions (bf879fb, f8949b2 and c4ba411), with 150 projects each. Dates
  and decided edits came through unchanged. Further edits, undos and acceptances gave no panic.
- Paging through 2,601 edits, a sparse queue of held ones, and 252 projects.
- Misspelled, repeated, null and mistyped fields, impossible dates, and user names that differ only
  in case or need escaping in a path.
- Accepting, rejecting and withdrawing one edit at once, 30 times. One decision won each time.
- 1,000 tasks, 9,000 dependencies and 50 milestones, with 64-byte names of control characters and
  replies of up to 38 MB. No call took over half a second. A plan with 4,900 late chains took 1.5
  seconds, and another project's edit waited for it, as NOTES.md says.
