// What has made a chain later since a baseline: its tasks, the dependencies between them, the
// holidays in its way, and the status date. A finished task has its own rules, in finished.stet.
import ../calendar { Boundary }
import ../history { Baseline }
import ../plan { Name }
import ./chain { days_idle, first_day }
import ./culprits { Record }
import ./evidence { Evidence }
import ./finished

// The edits that one rule blames, by their revisions, and the task that they delayed. A holiday has
// no task. A reply that's full leaves out a delay that's optional.
pub data Delay { edits: List<Int>, task: Name?, is_optional: Bool = false }

// A chain, from the milestone backward, and the delays that were found on it.
pub data Trail { chain: List<Name>, delays: List<Delay> }

pub fn to_task(name: Name, take edits: List<Int>, is_optional: Bool = false) -> List<Delay> {
  if edits.is_empty() { [] } else { [Delay { edits, task: name, is_optional }] }
}

pub fn to_no_task(take edits: List<Int>) -> List<Delay> {
  if edits.is_empty() { [] } else { [Delay { edits, task: none }] }
}

// `chain` is listed backward. `is_whole` says that it ends with the milestone's own task.
pub fn on_chain(evidence: Evidence, chain: [Name], is_whole: Bool, since: Baseline) -> List<Delay> {
  var found = List<Delay>()
  for at, name in chain {
    found += of_task(evidence, name, is_last: is_whole and at == 0, since)
    if chain.get(at + 1) is some(earlier) { found += of_link(evidence, name, earlier, since) }
  }

  first = chain[chain.size - 1]
  found + before_chain(evidence, first, since) + of_status_date(evidence, first, since)
}

// A new dependency, and the holidays between its two tasks.
pub fn of_link(evidence: Evidence, name: Name, earlier: Name, since: Baseline) -> List<Delay> {
  dates = evidence.schedule.dates
  to_task(name, culprits.adding_link(evidence, :link(name, earlier), since))
    + of_holidays(evidence, dates[earlier].finish + 1, dates[name].start, since)
}

// The holidays that kept a chain's first task from starting.
pub fn before_chain(evidence: Evidence, first: Name, since: Baseline) -> List<Delay> {
  start = evidence.schedule.dates[first].start
  of_holidays(evidence, first_day(evidence, first, since), start, since)
}

// The new holidays in `first..end`.
pub fn of_holidays(
  evidence: Evidence,
  first: Boundary,
  end: Boundary,
  since: Baseline,
) -> List<Delay> {
  to_no_task(culprits.adding_holidays(evidence.new_holidays(first, end, since)))
}

// The status date, if it sets this task and has it later than the baseline did.
fn of_status_date(evidence: Evidence, name: Name, since: Baseline) -> List<Delay> {
  schedule = evidence.schedule
  if not schedule.is_set_by_status_date(name) { return [] }
  (was, now) = (since.tasks.get(name) else return [], schedule.dates[name])
  has_started = schedule.plan.tasks[name].actual_start is not none
  is_later = if has_started { now.finish > was.finish } else { now.start > was.start }
  if is_later {
    to_task(name, culprits.advancing_status_date(evidence, since))
  } else {
    []
  }
}

// What made one task longer or later. `is_last` says that it's the milestone's own.
pub fn of_task(evidence: Evidence, name: Name, is_last: Bool, since: Baseline) -> List<Delay> {
  schedule = evidence.schedule
  (task, dates) = (schedule.plan.tasks[name], schedule.dates[name])
  finishes_late = since.tasks.get(name) is not some(was) or dates.finish > was.finish
  if task.actual_finish is not none {
    time_taken = finished.time_taken(evidence, name, is_last, since)
    return if finishes_late { time_taken + of_start(evidence, name, since) } else { time_taken }
  }

  reopening: List<Delay> = if finishes_late {
    to_task(name, culprits.clearing(evidence, :actual_finish(name), since))
  } else {
    []
  }

  // With a lower estimate or an earlier start, it would still run until the status date.
  if task.actual_start is not none and schedule.is_set_by_status_date(name) {
    first = first_day(evidence, name, since)
    return reopening + of_holidays(evidence, first, dates.finish + 1, since)
  }

  estimates = evidence.past.writes_since(:duration(name), since.revision)
  reopening
    + to_task(name, culprits.rises(estimates, task.duration))
    + of_holidays(evidence, dates.start, dates.finish + 1, since)
    + of_start(evidence, name, since)
}

// The edits that recorded, corrected or cleared a task's start, if that's later than it was.
fn of_start(evidence: Evidence, name: Name, since: Baseline) -> List<Delay> {
  start = evidence.schedule.dates[name].start
  if since.tasks.get(name) is some(was) and start <= was.start { return [] }
  if evidence.schedule.plan.tasks[name].actual_start is none {
    return to_task(name, culprits.clearing(evidence, :actual_start(name), since))
  }

  record = Record { fact: :actual_start(name), day: start }
  var edits = culprits.correcting(evidence, record, since)

  // If it started as soon as it could, it's only late because of what it waited for.
  if days_idle(evidence, name) > 0 { edits += culprits.recording(evidence, record, since) }
  to_task(name, edits)
}
