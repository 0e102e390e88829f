// Which tasks are on the chain that sets a milestone's date, and where that chain begins. A chain
// is listed from the milestone backward.
import ../calendar { Boundary }
import ../history { Baseline }
import ../plan { Name }
import ./evidence { Evidence }

// The milestone's task that finishes last.
pub fn last_task(evidence: Evidence, milestone: Name, ties: Baseline) -> Name {
  schedule = evidence.schedule
  latest(schedule.plan.milestones[milestone].after, ties, name => schedule.dates[name].finish)
    else panic("a milestone has a task")
}

// The dependency that finishes last, where only working days count. It's none if the task's
// dependencies didn't keep it from starting when the project did.
pub fn waited_for(evidence: Evidence, name: Name, ties: Baseline) -> Name? {
  schedule = evidence.schedule
  last = try latest(schedule.plan.tasks[name].after, ties, it => evidence.position_after(it))
  opens = schedule.calendar.position(schedule.plan.start)
  if evidence.position_after(last) > opens { last } else { none }
}

// A tie goes to the task that has slipped least, since one that has only caught up with another has
// delayed nothing. So blame can't use `Schedule.last_of`, which takes the first that's listed.
fn latest(names: [Name], ties: Baseline, end_of: fn(Name) -> Int) -> Name? {
  var last = 0, last_end = end_of(try names.first())
  for at in 1..names.size {
    end = end_of(names[at])
    if end > last_end
        or (end == last_end
          and planned_finish(names[at], ties) > planned_finish(names[last], ties)) {
      last = at
      last_end = end
    }
  }

  names[last]
}

fn planned_finish(name: Name, baseline: Baseline) -> Int {
  baseline.tasks.get(name)?.finish else Int.min_value()
}

// A task, and those that it waited for, as far back as the status date or a recorded date allows.
pub fn chain_behind(evidence: Evidence, last: Name, since: Baseline, ties: Baseline) -> List<Name> {
  var chain: List<Name> = [last]
  loop {
    name = chain[chain.size - 1]
    if evidence.schedule.is_set_by_status_date(name) { return chain }
    if anchor(evidence, name, since) is not none { return chain }
    chain.push(waited_for(evidence, name, ties) else return chain)
  }
}

// The day that a chain rests on, if one of this task's recorded dates begins it. That's a date
// which met the baseline, or a start that was late for some other reason than a dependency.
pub fn anchor(evidence: Evidence, name: Name, since: Baseline) -> Boundary? {
  start = try evidence.schedule.plan.tasks[name].actual_start
  if has_met_finish(evidence, name, since) { return evidence.schedule.dates[name].finish + 1 }
  if has_met_start(evidence, name, since) or days_idle(evidence, name) > 0 { start } else { none }
}

// Whether a chain only begins with this task because of its late start.
pub fn has_late_start(evidence: Evidence, name: Name, since: Baseline) -> Bool {
  anchor(evidence, name, since) is not none
    and not has_met_start(evidence, name, since)
    and not has_met_finish(evidence, name, since)
    and not evidence.schedule.is_set_by_status_date(name)
}

// The first day on which a holiday delays a chain that begins with this task. One that hasn't
// started may be waiting only for the status date, once its dependencies' delays are undone.
pub fn first_day(evidence: Evidence, name: Name, since: Baseline) -> Boundary {
  schedule = evidence.schedule
  task = schedule.plan.tasks[name]
  var opens = anchor(evidence, name, since) else schedule.plan.start

  // A dependency that ran wholly on holidays isn't on the chain, but the task still waited for it.
  for earlier in task.after {
    if has_met_finish(evidence, earlier, since) {
      opens = max(opens, schedule.dates[earlier].finish + 1)
    }
  }

  status = schedule.status_date_for(name) else return opens
  if task.actual_start is not none and not schedule.is_set_by_status_date(name) { return opens }

  // If holidays fill the time until the status date, they'd hold the task back without it.
  if schedule.calendar.days_between(opens, status) > 0 { status } else { opens }
}

// The working days for which a task could have been under way, and wasn't.
pub fn days_idle(evidence: Evidence, name: Name) -> Int {
  schedule = evidence.schedule
  schedule.calendar.days_between(schedule.ready(name), schedule.dates[name].start)
}

fn has_met_start(evidence: Evidence, name: Name, since: Baseline) -> Bool {
  evidence.schedule.plan.tasks[name].actual_start is some(start)
    and since.tasks.get(name) is some(was)
    and start <= was.start
}

pub fn has_met_finish(evidence: Evidence, name: Name, since: Baseline) -> Bool {
  evidence.schedule.plan.tasks[name].actual_finish is some(finish)
    and since.tasks.get(name) is some(was)
    and finish <= was.finish
}
