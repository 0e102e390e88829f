# Shared Project Schedule

This HTTP service keeps one project plan for a team. Each member edits their own tasks, often
without having seen the latest plan. The service merges those edits, and works out each task's
start, finish and slack in working days. Slack is how long a task can slip without delaying the
project's end.

Two edits can each be harmless, and together make a promised milestone late. The service then holds
the later one for the project's manager, and names the earlier edits that share the blame.

## Running it

Build the server and start it. The first build takes a few minutes.

    stet build
    tmp/main

It listens on `HOST` and `PORT` (127.0.0.1:8080), and keeps its data in the folder `DATA` (data/).
Set `HOSTS` to the names that it's called by, if it's deployed under one.

Anyone who can reach the service can sign up and store data, so run it where only trusted people can
reach it.

## An example

Mia promises a launch with three working days to spare. Ann and Bo each take two of them. With a new
server running, paste this into another terminal. It needs curl 7.82 or later, and the later
examples carry on in the same shell.

```sh
field() { sed -n "s/.*\"$1\":\"\([^\"]*\)\".*/\1/p"; }
join() { curl -s 127.0.0.1:8080/join --json "{\"name\":\"$1\",\"password\":\"a long password\"}" | field token; }
call() { curl -s -H "Authorization: Bearer $1" "127.0.0.1:8080$2" ${3:+--json} ${3:+"$3"}; echo; }

MIA=$(join mia) ANN=$(join ann) BO=$(join bo)
P=/projects/$(call $MIA /projects '{"title":"Launch","start":"2027-01-04"}' | field id)
call $MIA $P/team '{"name":"ann"}'
call $MIA $P/team '{"name":"bo"}'
call $MIA $P/edits '{"base":0,"changes":[
  {"type":"add_task","task":"design","owner":"ann","duration":3},
  {"type":"add_task","task":"build","owner":"bo","duration":5,"after":["design"]},
  {"type":"set_milestone","milestone":"launch","promised":"2027-01-18","after":["build"]}]}'

call $ANN $P/edits '{"base":1,"changes":[{"type":"set_duration","task":"design","duration":5}]}'
call $BO $P/edits '{"base":1,"changes":[{"type":"set_duration","task":"build","duration":7}]}'

call $MIA $P/edits/3/accept '{"revision":2}'
call $MIA $P/schedule
```

Each edit that takes effect makes a new *revision* of the plan, and an edit's `base` is the last one
that its author saw. Ann's edit is applied. Bo's is held until Mia accepts it, and his reply
includes these fields:

```json
{"number": 3, "author": "bo", "status": "held", "base": 1, "revision": 2,
 "moved": {
   "tasks": [{"task": "build", "from": {"start": "2027-01-11", "finish": "2027-01-15"},
              "to": {"start": "2027-01-11", "finish": "2027-01-19"}, "via": null}],
   "milestones": [{"milestone": "launch", "from": "2027-01-15", "to": "2027-01-19", "chain": ["build"]}],
   "end": {"from": "2027-01-15", "to": "2027-01-19", "chain": ["build"]}},
 "breaks": [{"milestone": "launch", "promised": "2027-01-18", "forecast": "2027-01-19",
             "chain": ["design", "build"],
             "together_with": [{"number": 2, "author": "ann", "was_seen": false, "task": "design"}]}]}
```

- `moved` has the dates that an edit moved, or would move. A task's `via` is the dependency that
  passed the move on to it, and a `chain` leads from the task that the edit moved directly.
- `breaks` has the promises that it breaks. There, `chain` is the tasks that set the milestone's
  date, and `together_with` the edits that share the blame.
- A held edit that can't be accepted shows `blocked`, with a refusal. Had Bo gone on to send 5 days
  after all, his held 7 would be blocked by a `conflict` with the names `["build"]`.

## A weekly update

The clock moves nothing. Each week, the manager sets the *status date*, the first day still
available for work, and owners report where they stand. Here it's Monday, December 14, and nobody
has reported.

```sh
P=/projects/$(call $MIA /projects '{"title":"Site","start":"2026-12-07"}' | field id)
call $MIA $P/team '{"name":"ann"}'
call $MIA $P/edits '{"base":0,"changes":[
  {"type":"add_task","task":"design","owner":"ann","duration":5},
  {"type":"add_task","task":"build","duration":5,"after":["design"]},
  {"type":"set_milestone","milestone":"launch","promised":"2026-12-31","after":["build"]}]}'

call $MIA $P/edits '{"base":1,"changes":[{"type":"set_status_date","date":"2026-12-14"}]}'
call $MIA $P/schedule

call $ANN $P/edits '{"base":2,"changes":[
  {"type":"set_actual_start","task":"design","date":"2026-12-07"},
  {"type":"set_remaining","task":"design","remaining":2,"date":"2026-12-14"}]}'
call $MIA $P/schedule
```

In the first schedule, `design` has moved to December 14 to 18, and has `"overdue": "start"`. Ann
then reports that it began on the 7th and needs two more days. So its `duration` is 7, it finishes
on the 15th, and nothing is overdue.

- A task with no recorded start begins on the status date or later, and a started one finishes then
  or later. A status date that breaks a promise is held like any other edit.
- A task that a started task waits for, directly or through others, is *presumed over*, and keeps
  the dates that it would have with no status date.
- `overdue` is `"start"` if a task could have started before the status date and has no start on
  record, `"finish"` if it has started and its duration ran out before then, and otherwise null. The
  status date *sets* a task that's overdue and not presumed over.
- `set_remaining` says that a task in progress needs that many working days from the morning of
  `date`. It counts as a `set_duration` to those and the days so far, and needs no status date.

## Undoing an edit

Ann types 15 for 5, and takes it back. There's no body, so she needn't read the plan first.

```sh
P=/projects/$(call $MIA /projects '{"title":"Shop","start":"2026-12-07"}' | field id)
call $MIA $P/team '{"name":"ann"}'
call $ANN $P/edits '{"base":0,"changes":[{"type":"add_task","task":"design","duration":5}]}'
call $ANN $P/edits '{"base":1,"changes":[{"type":"set_duration","task":"design","duration":15}]}'

curl -s -X POST -H "Authorization: Bearer $ANN" 127.0.0.1:8080$P/edits/2/undo
```

That sends a new edit in her name, whose reply includes:

```json
{"number": 3, "author": "ann", "status": "applied", "base": 2, "revision": 3, "undoes": 2,
 "changes": [{"type": "set_duration", "task": "design", "duration": 5}]}
```

- It puts each duration, dependency, recorded date and holiday that the old edit changed back to
  what it was just before that edit took effect. What's already back is left out.
- The old edit keeps its record and its status, and an undo can itself be undone.
- It gets 409 `not_in_effect` if the old edit is held, rejected or withdrawn, `cannot_undo` if that
  adds, removes or hands over a task or is about a milestone or the status date, and
  `nothing_to_undo` if nothing is left to put back.
- Otherwise it's applied, held or refused like any edit, with the old edit's revision as its `base`.
  So it's a `conflict` if someone else has changed the same thing since.

## Reusing a task's name

A task that's added after another of its name was removed is a new task. An undo that would change
it, or a dependency on it, is a `conflict` if the old edit was about the old one. So is any other
edit whose `base` had the old task, if someone else added the new one, and a held one is blocked.

**A task that one edit removes and adds again doesn't count as new.** It's the same task with new
values, so older edits and undos can still reach it. To keep them out, use two edits.

## Who is named

When an edit is held, its reply gives the `chain` of tasks that sets each late milestone's date, and
names the earlier edits that share the blame in `together_with`. Five rules cover most cases.

1. **An edit is named if it has made the chain longer since the promise was made.** It may have
   raised an estimate, added a task, a dependency or a holiday, or recorded a late start or finish.
2. **An edit isn't named for using up slack, or once it has been wholly taken back.**
3. **An edit is weighed whole.** It isn't named if it took as much off the chain as it added.
4. **If another chain would still be late, its delays are named too.**
5. **If the held edit was harmless on its `base`, blame also goes back to that base.** So the edits
   that have lengthened the chain or tightened the promise since then are named.

Each edit is listed once. Its `task` is the first that it delayed on `chain`, or else the
earliest-starting one that it's blamed for, with ties going by name. An edit that only changed
holidays or the promise has no `task`.

The rest of this section has the finer rules and the exceptions, for when a name surprises you.

### How far back blame goes

- It goes back to when the milestone's date or tasks were last set, even if its date is no later. So
  someone who has seen the new promise, and breaks it, is told of no edit from before it, nor of the
  one that brought it forward.
- An edit was harmless on its `base` if it could have been made there without breaking that promise.
  Blame then also names whatever has since made the promise, brought it forward or given it the
  chain's last task.
- A `set_milestone` that's held is never put down to the manager's own earlier edits.

### Which chain is shown

`chain` is one chain. Of two tasks that finish together, it takes the one that has slipped less. Two
dependencies finish together if no working day parts them. It goes back no further than a recorded
date that met the plan, a task that started later than it could have, or a task that the status date
sets.

### Estimates, and edits that were taken back

- An edit that only restates a value takes no blame.
- A rise is named even if the held edit replaces that estimate. One from 3 to 5 is named when a 6
  for that task is held, though the 6 would be late without it.
- An edit isn't named once it has been wholly taken back, whether by an undo or by retyping. So that
  rise isn't named if the estimate had gone back to 3 first.
- It's too late to take a rise back once a finished task has used the days that it added.
- An edit that takes back an earlier rise and adds those days elsewhere is named in the earlier
  one's place.

### Finished tasks

- A rise in a finished task's estimate is named if it came before the finish was recorded, and the
  task used any of the days that it added. Adding a task counts as a rise from nothing.
- A finished task overruns by going past the estimate that stood just before the edit that recorded
  its finish. An estimate in that edit or a later one takes no blame and excuses none, even if the
  finish is corrected afterward.
- An overrun is put down to the edit that recorded the finish, even if the task still met its date,
  unless it met it by a start before the project's that the same edit recorded. The milestone's own
  task also overruns by finishing late on a day off, and no rise excuses that.
- A new holiday between a finished task's dates is only named for it if the task finished late, and
  would have overrun without that holiday and those that were added after it. So if it had room for
  some, the first that were added are named. Any other counts as a day that the task used, so a rise
  that made the room is named in its place.

### Late starts and corrected dates

- A recorded start is only blamed for being late if the task could have started sooner.
- The delays before a late start on `chain` are named too, as for another chain, if the milestone
  would have missed its day with a prompt start, and by more than the held edit would by itself.
- To judge that, only that start and any later one are taken back, so new holidays and the delays
  after it still count. That goes for a start in the held edit too. Any other chain through that
  task is judged as usual, with those delays undone.
- A late start that its own edit made up for, as by a short run, isn't named. The delays before it
  are then named as if it had been prompt.
- Correcting a recorded date to a later one is blamed too, if that date is late. A correction that
  only crosses days that were already off isn't, unless it's to the finish of the milestone's own
  task. Clearing an early finish that the promise relied on, and recording a later one, is a
  correction.

### Edits that both add and cut

- An edit is weighed on each chain by itself, by its estimates, holidays, recorded dates and
  dependencies. A cut in another edit excuses nothing.
- It's weighed by what it did when it was made, so a cut in it counts even if it has been overridden
  since. The cut doesn't count if the edit that reversed it goes unnamed, or if the held edit
  overrides it and was harmless on a base from before it.
- Weighing doesn't excuse an edit for changing the promise or the milestone's tasks. A status date
  counts for all of its task's lateness, including the delays that it hides.
- An edit that's let off on one chain is weighed again on the next late one that shares its task,
  unless someone else was named for that task.

Where an edit changed dependencies, **the chain is measured just before the edit and just after,
over its own tasks and those that the edit dropped from it.** So an edit can be named though it
delayed nothing.
- Other work that held the chain up doesn't count, and nor does what a dropped task still waits for.
- A dropped task counts for no more than it did at the promise, and one that's brought in counts for
  all that it has gained since.
- A cut counts only for a task that's still on the chain. So it's lost if a later edit drops that
  task, or if a recorded date or the status date has the chain begin after it.

### Other late chains

Another chain's delays are named if it would still miss the promised day with the named delays
undone, and by more than the held edit would by itself. That goes on for any number of chains. They
are taken latest first, and of two that tie, the one that has slipped less comes first. Each is
judged with the delays on those before it undone, but not what the same edits did elsewhere.

What undoing would give is exact if estimates were only raised. Otherwise **undoing takes away the
time that was added, and puts nothing back.** So a parallel delay can go unnamed.
- A task gets the fewest days that it has been given since the promise, a late start goes back to
  its planned day, and a new task or dependency is dropped, unless it's on `chain` and its edit
  isn't named. What was cut or removed stays so.
- Every new holiday is dropped, so a chain that's only late by a holiday isn't named for that.
- A chain isn't followed back past a recorded date that met the plan. Nor is one followed if it only
  misses by running into a day off.
- The promise, the status date and whatever the held edit says stay as they are.

### With a status date

- If the status date sets the first task of `chain`, what that task waited for takes no blame from
  that chain, and nor does a holiday before the status date. If the task has started, neither do its
  estimate and its recorded start.
- If that task is later than at the point that blame goes back to, the last edit since then that
  moved the status date later, and hasn't been wholly taken back, is named with it. What's compared
  is its start, or its finish once it has started. Setting the first status date moves it later.
- A held edit that gives a status date, even the same one, is never put down to an earlier one.
- The status date excuses no recorded date. A late start is blamed even if the status date had
  forecast it, unless it already did so at the point that blame goes back to.

Where that leaves blame unclear, **a status date is only named for the first task of `chain`, and
nothing is named in its place.** So a held edit can name nobody, even if it was harmless on its
base.
- A status date isn't named for another chain, nor for a task that's new since the point that blame
  goes back to.
- An edit isn't named for ending a presumption, as by clearing a later task's start. Nor is an older
  status date that the task then falls under.

### Very large plans

- Once a reply has 200,000 names, over all of its milestones, it leaves out any more that come from
  other chains, or from rises in finished tasks. A single milestone never has that many.
- The search for late chains never gives up. A plan that's built to have thousands of them, for each
  of 50 milestones, takes about 9 seconds, and all other writes wait. Nor does weighing, which takes
  about 4 seconds for 400 edits that each changed dependencies at both ends of 1,000 tasks.

## Routes

Apart from `/join`, `/login` and `/healthz`, each takes `Authorization: Bearer TOKEN`. A write with
an `Idempotency-Key` header is safe to repeat, though if its reply was very large, the repeat gets
409 `already_done` in its place. A list's `next` goes in `?from=` for its next page.

| Route | Body | Who | |
|-|-|-|-|
| `POST /join`, `POST /login` | `name`, `password` | anyone | Returns a `token`. `POST /logout` ends it |
| `POST /projects` | `title`, `start` | any user | They become its manager |
| `GET /projects` | | any user | Those whose team they're on |
| `POST /projects/:id/team` | `name` | manager | Adds a user |
| `DELETE /projects/:id/team/:name` | | manager | Removes one who owns no task |
| `GET /projects/:id/schedule` | | team | The `revision`, the `status_date`, all dates and slack, and what's `overdue` |
| `POST /projects/:id/edits` | `base`, `changes` | team | 201 if it's applied, and 202 if it's held |
| `GET /projects/:id/edits` | | team | `?status=held` is the manager's queue |
| `GET /projects/:id/edits/:number` | | team | A held one is shown against the latest plan |
| `POST /projects/:id/edits/:number/accept` | `revision` | manager | The `revision` that they saw it at |
| `POST /projects/:id/edits/:number/reject` | | manager | |
| `POST /projects/:id/edits/:number/withdraw` | | its author | |
| `POST /projects/:id/edits/:number/undo` | | its author, or the manager | 201 or 202, for a new edit that has `undoes` |

An edit's changes take effect together or not at all. The manager may make any of them.

| `type` | Fields | Who else |
|-|-|-|
| `add_task` | `task`, `duration`, and optionally `owner` and `after` (a list) | any member, for themselves |
| `set_duration` | `task`, `duration` | its owner |
| `set_remaining` | `task`, `remaining`, `date` | its owner |
| `add_dependency`, `remove_dependency` | `task`, `after` | its owner |
| `set_actual_start`, `set_actual_finish` | `task`, `date` | its owner |
| `clear_actuals`, `remove_task` | `task` | its owner |
| `set_owner` | `task`, `owner` | |
| `add_holiday`, `remove_holiday` | `date` | |
| `set_milestone` | `milestone`, `promised`, `after` (a list) | |
| `remove_milestone` | `milestone` | |
| `set_status_date` | `date` | |

A refused edit gets 403 or 409, as in `{"error":"cycle","message":"…","names":["build","docs"]}`.
[src/refusal.stet](src/refusal.stet) lists the reasons, and [NOTES.md](NOTES.md) has the finer rules
and the limits on sizes. A user who has stored too much for now gets 429.

## Known limits

- A new dependency can be named though it delayed nothing, after its task was cut.
- An undo is named for putting back a cut, or someone else's overrun.
- One member's recorded start binds the tasks before it, whoever owns them. They can't be made to
  finish on or after that day, and they're presumed over.
- Correcting a start, or adding a past holiday, moves a finish that came from days left.
- A project that has reached its limit on edits or history takes no more edits, even the manager's,
  and the way out is a new project. Once the history is full, a held edit isn't shown as blocked,
  but it can't be accepted.
- A repeated write can get 429 or `already_done` though it took effect, and the allowance is only a
  rough measure of storage.
- The server starts on a data file that was cut short, and serves what's left. So keep backups.

## What makes sure of it

The rules that are listed here as proved have been checked by the compiler for every input. They are
about dates, holding and merging edits, undoing, and who may see or change a plan. Who is named for
a late milestone is only tested, and so are the other things at the end of this page. To check it
all, run `stet prove --thorough` and `stet test --thorough --scripts`.

**Proved of dates**
- In every schedule, a task starts after all of its dependencies have finished, and its recorded
  dates are the ones that it has.
- The tasks that are presumed over are just those that a started task waits for, directly or through
  others. The status date counts for none of them in these rules.
- No calculated start or finish is before the status date.
- A calculated start is the first working day that the project's start, its dependencies and the
  status date allow.
- A calculated start or finish is never a holiday or a weekend, and an unfinished task spans exactly
  as many working days as its duration. If it has started and those ran out before the status date,
  it finishes on the first working day from then instead.

**Proved of an edit**
- It leaves each duration, dependency, recorded date, holiday, owner, milestone and the status date
  as its last change about that says, and everything else as it was. Days left are added to the
  working days since the recorded start, by the start and the holidays that its earlier changes
  leave.
- It's found to break a promise exactly when it would leave a milestone late, and that milestone is
  new, reached later than it was, or promised for an earlier day.
- It doesn't overwrite a change that its author hadn't seen: one that the history shows someone else
  made after its `base`, and that still stands. Nor does it hand over a task that someone else added
  since, though finding who added the task is only tested.
- It changes no task that was added in place of one that its `base` had, nor a dependency on such a
  task, unless its author added that and it isn't an undo. Finding those tasks in the history is
  only tested, and so is sparing them where the `base` lacked the old one.
- Each change that it makes, except to a task's owner, goes into the history under its author's
  name. This rule and the last two wouldn't cover a new route that saved a plan without
  `take_effect`.
- A held edit is blocked if it would go against a later edit by its own author. Finding those edits,
  and the duration that a report of days left came to in them, is only tested.
- If its changes can be made and leave a plan that has a schedule, merging it is refused for only
  four reasons: a change that its author hadn't seen, a later edit of their own, a task that's found
  to be new, or being an undo that would alter something that the old edit didn't.

**Proved of an undo**
- Its changes put back each duration, dependency, recorded date and holiday that the old edit
  changed. On the plan as it is when the undo is sent, they alter no other, and no milestone or
  status date.
- Even if it was held, it's refused if it would alter any of these that the old edit didn't. That's
  checked on every call.
- Both rules go by what the history says of the old edit. It's only tested that the history has the
  right values, that the route looks up the right edit, and that an undo leaves owners alone.

**Proved for every route,** and also checked on every write
- A plan changes only by the changes of the one edit that takes effect in that write, and an edit
  that's marked applied or accepted has reached the plan. An edit keeps its author, base and
  changes.
- A plan only breaks a promise when the manager accepts a held edit.
- An edit is saved under its sender's name. A held one is decided once: accepted or rejected by the
  manager, or withdrawn by its author.
- The manager is the user who created the project, and only they change the team. Any other member
  changes nothing in the plan but the tasks in their own name, and an outsider changes none of it.

**Proved of privacy**
- A project's stored plan and edits are only opened for a member of its team, or by the store's
  rules.
- Opening a project refuses anyone else just as if it didn't exist. That no reply gives it away by
  other means, such as the list of projects or the history, is only tested.

The proofs take the library's word for how rows are stored and who is signed in. They cover the
calls that return, and a write that panics or runs out of time saves nothing.

**Checked at run time**
- Every write is checked to only add to the history, and to keep within the limits on teams,
  projects, edits and history.
- Every edit is checked to have an unused number, and not to have the manager's name unless the
  manager sent it.
- Every calculation is checked to give each task its dates, exactly once.

**Blame is only tested.** Each of its rules has plain cases, and these hold on generated histories:
- With actual dates and changing promises, but no status date, an edit that was harmless on its base
  names a later one. Each named edit touched a late chain or the promise, and those that can be
  replayed are enough to make the milestone late.
- On those histories, an overrun that only used up slack isn't named, and recording the forecast
  finish leaves a task's rises named. Nobody is named for an edit that was wholly taken back, or for
  a holiday that a finished task had room for.
- On a line of tasks, a single edit of several changes is named exactly when it made the forecast
  later. After several such edits, a later forecast names someone.
- If edits make several changes, with recorded dates and status dates too, one that was harmless on
  its base still names a later one, within the limits in "Who is named".
- With status dates, `chain` stops at a task that the status date sets, and at most one status date
  is named. An edit that was harmless on its base names a later one, unless a presumption has ended.
- Where estimates only rose, undoing the named edits leaves no more than the held edit's own delay,
  and nobody is named for a task that had the slack. The names are compared with those of a slow
  model, which lists every chain, with a status date and without. It also judges the rises before
  late starts.

**These are only tested too**
- A valid edit is taken, and a held one can be accepted if nothing has overtaken it. The server's
  answers are compared with a slow model's, on generated edits from old and new bases.
- An undo straight after a generated edit brings back every date. Who may undo, and when an undo is
  held, refused or blocked, are compared with the slow model's answers.
- The tasks that are `overdue` are compared with a slow model's. A missing report never gets a
  status date refused, short of the year 9999.
- Other tests cover slack, the moved dates and their chains, the reasons that a change can't be
  made, and each user's allowance.
- The routes are tested on how requests and dates are read and written, and with simultaneous edits,
  crashes, disk faults and the largest plan.
