# Reviews

## 2027-01-07, after the ticket "Undo an edit"

One bug was found. Everything here was seen through the built server.

Each case is a fresh project that starts on 2026-12-07, and days are in that December. Mia is the
manager. Her edit 1 has Ann's `design` (5 days), Bo's `build` (5, after `design`) and Cy's `test`
(3, after `build`), with `launch` promised for the 31st after `test`. Later edits are numbered from
2, and are sent on the latest revision unless a base is given.

### Bug: an edit that was wholly undone is still blamed

**Input.** Mia sets `design` to 8 (edit 2), and undoes that (edit 3). Ann then sets `design` to 12,
which is held.

**Right answer.** `together_with` is empty. Ann's edit found the plan just as it was when the
promise was made, and breaks it alone. Nothing of edit 2 is left, and rule 6 in NOTES.md says that
no bystander is named. NOTES.md does name a rise that the held edit replaces, but this one was gone
before hers was sent. If Bo sets `build` to 12 in place of Ann's edit, nobody is named.

**What it did.** Both the 202 and `GET /projects/:id/edits/4` have
`"together_with":[{"number":2,"author":"mia","was_seen":true,"task":"design"}]`. When Mia tries to
take back the edit that's named, she gets 409 `nothing_to_undo`.

It's the same if Mia retypes the 5 in place of undoing, and in these cases:
- A dependency. Mia adds `docs` (10 days), makes `build` wait for it (edit 3) and undoes that. Cy
  sets `test` to 6. Bo's edit to make `build` wait for `docs` is held, and names edit 3.
- A holiday. Mia adds the 10th (edit 2) and undoes that. Bo sets `build` to 11. Her new edit to add
  the 10th is held, and names edit 2 as well as Bo's.
- A recorded date. Ann records that `design` started on the 7th. Mia corrects that to the 10th
  (edit 3) and undoes it. Ann's correction to the 16th is held, and names edit 3.

### For the owner to decide

These follow README.md or NOTES.md, or aren't ruled out by them, but could hurt a user.

1. **Should an undo reach a new task that has an old one's name?** Ann records that `design` ran 7
   to 9, and clears that (edit 3). Mia removes `design`, and later adds a new `design` of 10 days
   for Ann. Ann's undo of edit 3 gets 201, and the new task shows as finished on the 9th. A removed
   dependency comes back in the same way, even on a new task of someone else's if Mia undoes it.
2. **Should the manager be able to undo over a later change?** This is the open question in
   NOTES.md. The `conflict` also comes when the later change has itself been undone: Ann sets
   `design` to 8, then to 9, and undoes the 9. Mia's undo of the 8 is refused.
3. **Should an undo free a held edit?** Ann's 12 for `design` is held. Mia sets `design` to 6, and
   undoes that. The plan is as Ann saw it, but her edit stays blocked by a `conflict`.
4. **Should an undo take blame for putting things back?** Ann cuts `design` to 2 and undoes that.
   Bo's 12 for `build`, on base 1, is late by itself, but names her undo. And if Ann records that
   `design` ran 7 to 18, and Mia clears that and undoes her clearing, Bo's 8 for `build` names Mia
   for the overrun, and not Ann.
5. **Is it all right for a held edit to name nobody when another edit ended a presumption?** Mia
   adds `docs` after `design`, and Bo records that it started on the 14th. Mia sets the status date
   to the 14th, and promises `launch` for the 30th (edit 5). Bo undoes his start, which uses all five
   spare days. Cy's 6 for `test`, harmless on base 5, is held with an empty `together_with`.
6. **Should the server start on a data file that has been cut short?** With its journal cut in half
   by hand, it logged that it had removed an incomplete line, and served revision 5 of a plan that
   had reached 31. That's the server library's way of starting, so keep backups.

### What else was tried, with nothing found

- 900 random histories, of 45 edits, undos and acceptances each, with restarts. Every schedule was
  compared with a separate day-by-day model. No undo changed what its old edit hadn't, each that
  came straight after its edit brought back every date, and accepting did what `GET` had shown.
- A stranger on a project's routes, a removed member, and an author who had lost the task.
- An `Idempotency-Key` repeated, reused for another edit, and repeated after a restart.
- Twelve undos of one edit at once, of which one took effect.
- A kill during a run of undos, which lost none that had been answered, and data behind a link.
- Names with NUL, quotes and emoji, dates in the years 0 and 9999, and edit numbers out of range.
- 1,000 tasks, 1,000 holidays and 50 milestones, with undos of up to 2,000 changes that were held,
  blocked and accepted. No call took over 0.4 seconds.
