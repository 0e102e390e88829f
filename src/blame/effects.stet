// What each edit did to a chain's tasks and holidays when it was made. Here a chain is listed from
// its first task, and times are positions in the schedule's calendar.
import ../calendar { Day, is_weekend }
import ../history { Baseline, Fact }
import ../plan { Name }
import ./chain { days_idle, first_day }
import ./cuts { Cuts, timing_facts }
import ./evidence { Evidence }
import ./finished { absorbed_holidays }
import ./ledger { Effect, Ledger }
import ./search { Timing }

// Notes what each edit did to a task's length, and to its start unless that follows from the chain.
pub fn note_task(evidence: Evidence, chain: [Name], at: Int, since: Baseline, edit ledger: Ledger) {
  schedule = evidence.schedule
  name = chain[at]
  is_held_back = schedule.is_set_by_status_date(name)
  revisions = edits_to_timing(evidence, name, is_held_back, since)
  if revisions.is_empty() { return }

  due = due_to_start(evidence, name, since)
  has_own_start = at == 0 or days_idle(evidence, name) > 0
  var setting = Setting {
    opens: 0,
    is_held_back,
    absorbed: absorbed_holidays(evidence, name, since),
  }

  for revision in revisions {
    start = around(evidence, :actual_start(name), revision)
    finish = around(evidence, :actual_finish(name), revision)

    // Recording a start gains no time unless it's before the project's.
    setting.opens = match start.after else start.before {
      some(day) => min(due, schedule.calendar.position(max(day, schedule.plan.start)))
      none => due
    }

    was = timing_at(evidence, name, revision - 1, setting)
    now = timing_at(evidence, name, revision, setting)
    if has_own_start and (now.opens != was.opens or start.differs()) {
      later = now.opens - was.opens
      ledger.note(revision, Effect { part: :start(at), days: later, is_recorded: start.differs() })
    }

    var days = now.days - was.days
    if finish.after is some(day) {
      if not finish.differs() {
        days = max(days, 0)  // A later start doesn't bring a recorded finish forward.
      } else if at == chain.size - 1 and schedule.calendar.is_day_off(day) {
        days += 1  // A finish on a day off does move the milestone.
      }
    }

    ledger.note(revision, Effect { part: :work(at), days, is_recorded: finish.differs() })
  }
}

// The edits that changed a task's estimate, its recorded dates, or a status date that holds it
// back.
fn edits_to_timing(
  evidence: Evidence,
  name: Name,
  is_held_back: Bool,
  since: Baseline,
) -> Set<Int> {
  var facts = timing_facts(name), revisions = Set<Int>()
  if is_held_back { facts.push(:status_date) }
  for fact in facts {
    for write in evidence.past.writes_since(fact, since.revision) {
      revisions.add(write.stamp.revision)
    }
  }

  revisions
}

// The position from which a task's start counts as lost time.
fn due_to_start(evidence: Evidence, name: Name, since: Baseline) -> Int {
  schedule = evidence.schedule
  (ready, start) = (schedule.ready(name), schedule.dates[name].start)
  planned = since.tasks.get(name)?.start else schedule.plan.start

  // A status date hides the delays before it, and so answers for them.
  if schedule.is_set_by_status_date(name) {
    first = min(ready, planned)
    return schedule.calendar.position(first) - evidence.new_holidays(first, start, since).size
  }

  schedule.calendar.position(max(ready, min(start, planned)))
}

// A fact's values just before an edit, and just after.
data Around { before: Int?, after: Int? }

fn Around.differs(self) -> Bool { @before != @after }

fn around(evidence: Evidence, fact: Fact, revision: Int) -> Around {
  Around {
    before: evidence.past.value_at(fact, revision - 1),
    after: evidence.past.value_at(fact, revision),
  }
}

// What a task's timing depends on, besides its own estimate and recorded dates.
pub data Setting {
  opens: Int,                  // where it begins if it has no start on record
  is_held_back: Bool,          // whether the status date counts
  absorbed: Set<Day> = Set(),  // holidays that count as days that it used
}

pub fn timing_at(evidence: Evidence, name: Name, revision: Int, setting: Setting) -> Timing {
  calendar = evidence.schedule.calendar
  start = evidence.past.value_at(:actual_start(name), revision)
  opens = if start is some(day) { calendar.position(day) } else { setting.opens }
  if start is some(first) and evidence.past.value_at(:actual_finish(name), revision) is some(last) {
    absorbed = setting.absorbed.count(day => first <= day <= last)
    return Timing { opens, days: calendar.days_between(first, last + 1) + absorbed }
  }

  timing = Timing { opens, days: evidence.estimate_at(name, revision) }
  if setting.is_held_back and evidence.past.value_at(:status_date, revision) is some(status) {
    return timing.held_back(calendar.position(status), has_started: start is not none)
  }

  timing
}

// Notes each holiday that was added or removed while the chain runs.
pub fn note_holidays(
  evidence: Evidence,
  cuts: Cuts,
  chain: [Name],
  since: Baseline,
  edit ledger: Ledger,
) {
  schedule = evidence.schedule
  first = if schedule.is_set_by_status_date(chain[0]) {
    first_day(evidence, chain[0], since)
  } else {
    schedule.plan.tasks[chain[0]].actual_start else schedule.plan.start
  }

  var absorbed = Set<Day>()
  for name in chain { absorbed.add_all(absorbed_holidays(evidence, name, since)) }
  for day in cuts.holidays.union(Set.of(schedule.plan.holidays)) {
    if day < first or is_weekend(day) or absorbed.has(day) { continue }
    name = chain.get(chain.partition_point(it => schedule.dates[it].finish < day)) else continue
    for write in evidence.past.writes_since(:holiday(day), since.revision) {
      revision = write.stamp.revision
      if write.to is not none {
        ledger.note(revision, Effect { part: :holiday(day), days: 1 })
      } else if gains_by_removal(evidence, name, revision, since) {
        ledger.note(revision, Effect { part: :holiday(day), days: -1 })
      }
    }
  }
}

// Removing a holiday gains nothing once its task has finished, unless it's only being moved within
// that task.
fn gains_by_removal(evidence: Evidence, name: Name, revision: Int, since: Baseline) -> Bool {
  if evidence.past.value_at(:actual_finish(name), revision - 1) is none { return true }
  dates = evidence.schedule.dates[name]
  evidence.new_holidays(dates.start, dates.finish + 1, since)
    .any(it => it.added.revision == revision)
}
