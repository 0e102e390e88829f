# Notes

## Rules that must always hold
1. No task starts before every task that it depends on has finished.
2. A holiday or a weekend never counts as a working day.
3. A recorded actual date never moves, unless someone edits that very date.
4. No unrecorded start or finish is forecast before the status date, unless that task is presumed
   over.
5. A missing report never gets a status date refused, except as `too_far`.
6. An edit that would break a promised milestone takes effect only when the manager accepts it.
7. Nobody's edit is lost, or overwritten by someone who hadn't seen it. Nor does accepting a held
   edit undo what its own author has said since.
8. A held edit that nothing has overtaken can still be accepted, unless the project's history is
   full.
9. An edit about a removed task never changes a new task that only shares its name.
10. An undo changes nothing that the old edit didn't change. If it takes effect straight after that
    edit, every date is as it was before.
11. Only a project's team sees it, and only a task's owner or the manager changes that task.
12. When an edit is held, the edits that share the blame are named, and no bystander is.
    - An edit that only used up slack, or was wholly taken back, is a bystander.
    - Recording a finish on its forecast day doesn't move the blame off the edit that raised the
      estimate.
    - Where the edits since the promise only raised estimates, undoing the ones that are named
      leaves the milestone on time, or no later than the held edit would make it by itself.

    These are the exceptions. "Who is named" and "Known limits" in README.md have the details.
    - A rise stays named once a finished task has used its days, even if it's then taken back.
    - A change of dependencies can be named though it delayed nothing, as after its task was cut.
    - An undo is named for putting back a cut, or someone else's overrun.
    - A delay can go unnamed if it's on another chain and more than estimates have changed, if a
      status date leaves blame unclear, or if the reply already has 200,000 names.

## Other rules
Dates
- Weekends are Saturday and Sunday, in every project.
- A dependency is finish-to-start: a task starts on the first working day after it, with no lag.
- A milestone is reached when the last of its tasks finishes, and is on time on its promised day.
- A recorded date may be a day off, or before the project's start, but no later than tomorrow in
  UTC. A recorded finish needs a recorded start.
- An edit that would push a dependency past its dependent's recorded start is refused. The way out
  is to remove the dependency or to correct the date.
- A moved milestone's `chain` is empty if it only moved because its tasks were chosen afresh.
- A finished task's slack is null. Slack also stops at a dependent task's recorded start.

The status date
- It may be any day up to tomorrow in UTC, and a later one is refused with the name `status_date`.
  It can't be cleared, but one on or before the project's start only affects tasks that started
  earlier still.
- It's refused as `too_far` if it would push a task past the year 9999.
- A started task that runs on until the status date keeps its `duration`.
- For a task that's presumed over, `started_too_early` is judged on the dates that it would have
  with no status date. Such a task can still be `overdue`.
- A task could have started before the status date if the project's start and its dependencies'
  dates allow a working day before it.
- A move has no `via` if it's to a later start that the status date sets, or from such a start to an
  earlier one.

Days left
- The days so far run from the recorded start to the day before the report's `date`. They're counted
  afresh whenever a held edit is weighed. Once it has taken effect, the number stays.
- For conflicts, blame and an author's last word, a report is a `set_duration` to that number.
- Its refusals come in this order: `not_allowed`, `unknown_task`, `in_the_future`, `not_in_progress`
  (no recorded start on or before `date`, or a recorded finish) and `too_large` (over 10,000 days).

Merging
- An edit is refused as a `conflict` if it would change a duration, a dependency, an actual date or
  a holiday that someone else was the last to change, after its `base`. Giving the same value is no
  conflict.
- So is one that would hand over a task that someone else added after its `base`.
- Where a task's name is reused, an edit is about the task that its `base` had, one that its author
  has added since, and the one that was there when it was held. A milestone's dependency on the new
  task counts as a dependency too.
- The `conflict` over a reused name comes after every other refusal. Its `names` are the task, both
  ends of a dependency, or the milestone.
- An edit that only restates a value causes no conflict for anyone else.
- An edit that makes a cycle is refused, and so is removing a task that something waits for.

Holding
- Any edit that breaks a promise is held, even if it does so alone or is the manager's own. A
  late actual date is held like any other edit.
- Accepting an edit leaves the promised date as it was, so the milestone shows as late. From then
  on, an edit that leaves it late is only held if it makes it later still, or brings the promise
  forward.
- A held edit stays held until it's decided, even if it has become harmless or been superseded.
- An acceptance is refused with `plan_changed` unless it names the latest revision.
- A held edit shows as `blocked`, and can't be accepted, if it would now be refused, or is by
  someone who has lost the task or left. It can still be rejected or withdrawn.
- It's also blocked, as a `conflict`, if it would change a duration, a dependency, an actual date, a
  holiday, an owner, a milestone or the status date to something other than its author's last word
  on that. The `names` are those of the first such thing, or `status_date`.
- That word is in the last edit about it that they sent after the held one and that has taken
  effect, even if it left the plan as it was. Adding or removing a task says everything about that
  task, including which dependencies and actual dates it doesn't have.
- A held edit may remove what has gone since, or add a task that's now there just as the edit would
  leave it. If that task differs in any way, it's blocked with `task_exists`.
- A change that can't be made at all is blocked with its own error, whoever caused that. So a held
  estimate for a task that its author has since removed gets `unknown_task`.
- A rejected or withdrawn edit keeps its record of what it would have done when it was held.

Undoing an edit
- After the 403 come `not_in_effect`, `cannot_undo` and `nothing_to_undo`, with no `names`, and then
  the refusals of any other edit. So an author who has lost the task gets `not_allowed`, and a task
  that's gone gets `unknown_task`.
- A change of a kind that can't be undone gets `cannot_undo` even if it only restated something.
- An undo's `base` counts for conflicts, blame and `was_seen`. So it does put back what the caller's
  own later edits changed again. But it never overwrites what someone else has changed since, even
  if it's the manager's.
- To take away one of a task's recorded dates, it clears both and gives the other again. That isn't
  its author's word on a date that the old edit left alone, so it blocks no held edit of theirs.
- Taking away a start is refused as `finish_before_start` if a finish has been recorded since.
- A held undo keeps its changes. It's blocked as a `conflict` if they would now alter a recorded
  date that the old edit left alone.

People and limits
- Anyone can sign up, and each account has its own allowance. So many accounts, or one over many
  days, can fill the server.
- A manager may add any user to a team without asking them. A project keeps its manager and its
  start date, and neither projects nor accounts can be deleted.
- A plan has at most 1,000 tasks, 50 milestones, 1,000 holidays and 10,000 dependencies, counting
  those of milestones. A name has 1 to 64 bytes, and a duration is 1 to 10,000 working days.
- An edit has at most 2,000 changes and 2 MB, and gets 422 if it needs over 30 seconds to weigh. An
  undo has as many changes as it needs, which can be 3,000.
- A project has at most 200 members, 100,000 edits and 250,000 changed facts in its history, which
  include a milestone's date and each of its tasks. A user manages at most 1,000 projects.
- Each user may store about 256 MB a day, and gets 429 for sending or accepting an edit until that
  has refilled enough. An edit counts as its reply's size, plus 25 KB, plus 2.5 KB for each fact
  that the project's history gains meanwhile. A restart refills every allowance.
