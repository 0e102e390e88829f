# Notes

## Open questions
- **Can a rise be taken back once a finished task has used its days?** Here it can't, so it stays
  named even if it's then undone. The undo moves no date, and nobody else could be named for those
  days, so rules 6 and 10 outrank rule 19.
- **Should a new dependency be named if it only used up slack that a cut had made?** It still is.
  That's the second review's bug 2 in REVIEWS.md, which the ticket left out. Rule 12 says no, but a
  cut in a different edit excuses nothing.

## Rules that must always hold
1. No task starts before every task that it depends on has finished.
2. A holiday or a weekend never counts as a working day.
3. A recorded actual date never moves, unless someone edits that very date.
4. An edit that would break a promised milestone takes effect only when the manager accepts it.
5. Nobody's edit is lost, or overwritten by someone who hadn't seen it.
6. When an edit is held, the edits that share the blame are named, and no bystander is.
7. Only a project's team sees it, and only a task's owner or the manager changes that task.
8. Accepting a held edit never undoes what its author has said since.
9. A held edit that nothing has overtaken can still be accepted.
10. Recording a finish on its forecast day doesn't move the blame off the edit that raised the
    estimate.
11. Where the edits since the promise only raised estimates, undoing the ones that are named leaves
    the milestone on time, or no later than the held edit would make it by itself.
12. Nobody is named for only using up slack.
13. No unrecorded start or finish is forecast before the status date, unless that task is presumed
    over.
14. A missing report never gets a status date refused, except as `too_far`.
15. A project with no status date gets the dates, holds and blame that it got before there were any.
16. An undo changes nothing that the old edit didn't change.
17. If an undo takes effect straight after the old edit, every date is as it was before that edit.
18. An edit about a removed task never changes a new task that only shares its name.
19. Nobody is named for an edit that was wholly taken back.

## Other rules
Dates
- Weekends are Saturday and Sunday, in every project.
- Only edits move dates, and the clock never does. A task that should have started last week keeps
  that date until the manager sets a status date.
- A dependency is finish-to-start: a task starts on the first working day after it, with no lag.
- A milestone is reached when the last of its tasks finishes, and is on time on its promised day.
- A recorded date may be a day off, or before the project's start, but no later than tomorrow in
  UTC. A recorded finish needs a recorded start.
- An edit that would push a dependency past its dependent's recorded start is refused. The way out
  is to remove the dependency or to correct the date.
- A moved milestone's `chain` is empty if it only moved because its tasks were chosen afresh.
- A finished task's slack is null. Slack also stops at a dependent task's recorded start.

The status date
- It's the first day still available for work. Only the manager sets it, to any day up to tomorrow
  in UTC, and a later one is refused with the name `status_date`. It can't be cleared, but one on or
  before the project's start only affects tasks that started earlier still.
- It's refused as `too_far` if it would push a task past the year 9999.
- A task with no recorded start begins no earlier than the first working day on or after it. A
  started, unfinished task finishes no earlier than that working day, and keeps its `duration`.
- A task that a started or finished task waits for, directly or through others, is presumed over. It
  has the dates that it would have with no status date, and `started_too_early` is judged on those.
- A task is `overdue` for its `start` if it has none on record, though the project's start and its
  dependencies' dates allow a working day before the status date. It's overdue for its `finish` if
  it's started and unfinished, and its duration runs out before the status date. That goes for a
  task that's presumed over too.
- The status date *sets* a task that's overdue and not presumed over. A move has no `via` if it's to
  a later start that the status date sets, or from such a start to an earlier one.

Days left
- `set_remaining` sets `duration` to the working days from the recorded start to the day before its
  `date`, plus `remaining`. They're counted on the plan as the edit's earlier changes leave it, and
  afresh whenever a held edit is weighed. Once it has taken effect, the number stays.
- For conflicts, blame and an author's last word, it's a `set_duration` to that number.
- Its refusals come in this order: `not_allowed`, `unknown_task`, `in_the_future`, `not_in_progress`
  (no recorded start on or before `date`, or a recorded finish) and `too_large` (over 10,000 days).

Merging
- An edit is refused as a `conflict` if it would change a duration, a dependency, an actual date or
  a holiday that someone else was the last to change, after its `base`. Giving the same value is no
  conflict.
- So is one that would hand over a task that someone else added after its `base`.
- So is one that would change a task that someone else added in place of the one that it's about, or
  a dependency on that task, even a milestone's. It's about the task that its `base` had, one that
  its author has added since, and the one that was there when it was held.
- That comes after every other refusal. Its `names` are the task, both ends of a dependency, or the
  milestone.
- An edit that only restates a value causes no conflict for anyone else, and takes no blame.
- An edit that makes a cycle is refused, and so is removing a task that something waits for.

Holding
- Any edit that breaks a promise is held, even if it does so alone or is the manager's own. A
  late actual date is held like any other edit.
- Accepting an edit leaves the promised date as it was, so the milestone shows as late. From then
  on, an edit that leaves it late is only held if it makes it later still, or brings the promise
  forward.
- A held edit stays held until it's decided, even if it has become harmless or been superseded.
- An acceptance is refused with `plan_changed` unless it names the latest revision.
- A held edit shows as `blocked`, and can't be accepted, if it would now be refused, or is by
  someone who has lost the task or left. It can still be rejected or withdrawn.
- It's also blocked, as a `conflict`, if it would change a duration, a dependency, an actual date, a
  holiday, an owner, a milestone or the status date to something other than its author's last word
  on that. The `names` are those of the first such thing, or `status_date`.
- That word is in the last edit about it that they sent after the held one and that has taken
  effect, even if it left the plan as it was. Adding or removing a task says everything about that
  task, including which dependencies and actual dates it doesn't have.
- A held edit may remove what has gone since, or add a task that's now there just as the edit would
  leave it. If that task differs in any way, it's blocked with `task_exists`.
- A change that can't be made at all is blocked with its own error, whoever caused that. So a held
  estimate for a task that its author has since removed gets `unknown_task`.
- A rejected or withdrawn edit keeps its record of what it would have done when it was held.

Undoing an edit
- The old edit's author or the manager may undo it. After the 403 come `not_in_effect`,
  `cannot_undo` and `nothing_to_undo`, with no `names`, and then the refusals of any other edit. So
  an author who has lost the task gets `not_allowed`, and a task that's gone gets `unknown_task`.
- A change of a kind that can't be undone gets `cannot_undo` even if it only restated something.
- An undo's `base` is the revision that the old edit made, for conflicts, blame and `was_seen`. So
  it does put back what the caller's own later edits changed again. But it never overwrites what
  someone else has changed since, even if it's the manager's.
- To take away one of a task's recorded dates, it clears both and gives the other again. That isn't
  its author's word on a date that the old edit left alone, so it blocks no held edit of theirs.
- Taking away a start is refused as `finish_before_start` if a finish has been recorded since.
- A held undo keeps its changes. It's blocked as a `conflict` if they would now alter a recorded
  date that the old edit left alone.

Blame
- It goes back to when the milestone's date or tasks were last set, even if its date is no later. So
  someone who has seen the new promise, and breaks it, is told of no edit from before it, nor of the
  one that brought it forward.
- If the edit could have been made on its `base` without breaking that promise, blame also goes back
  to the base. It then names too whatever has since made the promise, brought it forward or given it
  the chain's last task.
- A rise is named even if the held edit replaces that estimate. One from 3 to 5 is named when a 6
  for that task is held, though the 6 would be late without it. But not if it
  had gone back to 3 first, whether by an undo or not.
- An edit is weighed by what it did when it was made, so a cut in it counts even if it has been
  overridden since. It doesn't if the edit that reversed it goes unnamed, or if the held edit
  overrides it and was harmless on a base from before it.
- Weighing doesn't excuse an edit for changing the promise or the milestone's tasks. A status date
  counts for all of its task's lateness, including the delays that it hides.
- A late start that its own edit made up for, as by a short run, isn't named. The delays before it
  are then named as if it had been prompt.
- An edit that's let off on one chain is weighed again on the next late one that shares its task,
  unless someone else was named for that task.
- A `set_milestone` that's held is never put down to the manager's own earlier edits.
- `chain` is one chain. Of two tasks that finish together, it takes the one that has slipped less.
  Two dependencies finish together if no working day parts them.
- Other chains are taken latest first, and of two that tie, the one that has slipped less. Each is
  judged with the delays on those before it undone, but not what the same edits did elsewhere.
- A rise in a finished task's estimate is named if it came before the finish was recorded, and the
  task used any of the days that it added. Adding a task counts as a rise from nothing.
- A finished task overruns by going past the estimate that stood just before the edit that recorded
  its finish. An estimate in that edit or a later one takes no blame and excuses none, even if the
  finish is corrected afterward.
- An overrun is put down to the edit that recorded the finish, even if the task still met its date,
  unless it met it by a start before the project's that the same edit recorded. The milestone's own
  task also overruns by finishing late on a day off, and no rise excuses that.
- A new holiday between a finished task's dates is only named for it if the task finished late, and
  would have overrun without that holiday and those that were added after it. Any other counts as a
  day that the task used, so a rise that made the room is named in its place.
- A late start that's recorded is only blamed if the task started later than it could have.
- To judge the delays before a late start on `chain`, only that start and any later one are taken
  back, so new holidays and the delays after it still count. That goes for a start in the held edit
  too. Any other chain through that task is judged as usual, with those delays undone.
- Correcting a recorded date to a later one is blamed too, if that date is late. One that only
  crosses days that were already off isn't, unless it's the finish of the milestone's own task.
  Clearing an early finish that the promise relied on, and recording a later one, is a correction.
- `chain` goes back no further than a task that the status date sets. What that task waited for
  takes no blame from that chain, and nor does a holiday before the status date. If it has started,
  neither do its estimate and its recorded start.
- If that task is later than at the point that blame goes back to, the last edit since then that
  moved the status date later, and hasn't been wholly taken back, is named with it. What's compared
  is its start, or its finish once it has started. Setting the first status date moves it later.
- A held edit that gives a status date, even the same one, is never put down to an earlier one.
- In judging other chains, undoing leaves the status date where it is.
- The status date excuses no recorded date. A late start is blamed even if the status date had
  forecast it, unless it already did so at the point that blame goes back to.
- A reply may stop at 200,000 names, as README.md says. Rules 6, 10 and 11 give way past that many.
- The search for late chains never gives up. A plan that's built to have thousands of them, for each
  of 50 milestones, takes about 9 seconds, and all other writes wait. Nor does weighing, which takes
  about 4 seconds for 400 edits that each changed dependencies at both ends of 1,000 tasks.

People and limits
- Anyone can sign up, and each account has its own allowance. So many accounts, or one over many
  days, can fill the server.
- A manager may add any user to a team without asking them. A project keeps its manager and its
  start date, and neither projects nor accounts can be deleted.
- A plan has at most 1,000 tasks, 50 milestones, 1,000 holidays and 10,000 dependencies, counting
  those of milestones. A name has 1 to 64 bytes, and a duration is 1 to 10,000 working days.
- An edit has at most 2,000 changes and 2 MB, and gets 422 if it needs over 30 seconds to weigh. An
  undo has as many changes as it needs, which can be 3,000.
- A project has at most 200 members, 100,000 edits and 250,000 changed facts in its history, which
  include a milestone's date and each of its tasks. A user manages at most 1,000 projects.
- A project that reaches its limit on edits or history takes no more edits, even the manager's.
- Each user may store about 256 MB a day, and gets 429 for sending or accepting an edit until that
  has refilled enough. An edit counts as its reply's size, plus 25 KB, plus 2.5 KB for each fact
  that the project's history gains meanwhile. A restart refills every allowance.
