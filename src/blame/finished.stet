// Who answers for the time that a finished task took: those who raised its estimate, those who
// added holidays, or whoever recorded its finish.
import ../calendar { Day }
import ../history { Baseline }
import ../plan { Name }
import ./chain { has_met_finish }
import ./culprits { Record }
import ./delays { Delay, to_no_task, to_task }
import ./evidence { Evidence, held_revision }

// `is_last` says that it's the milestone's own task.
pub fn time_taken(evidence: Evidence, name: Name, is_last: Bool, since: Baseline) -> List<Delay> {
  dates = evidence.schedule.dates[name]
  is_late = not has_met_finish(evidence, name, since)

  // Running into a day off holds up no other task, but it does move the milestone.
  has_extra_day = is_late and is_last and evidence.schedule.calendar.is_day_off(dates.finish)
  absorbed = absorbed_holidays(evidence, name, since, has_extra_day)
  var found = to_task(name, used_rises(evidence, name, absorbed.size, since), is_optional: true)
  if is_late {
    holidays = evidence.new_holidays(dates.start, dates.finish + 1, since)
    found += to_no_task(culprits.adding_holidays(holidays.filter(it => not absorbed.has(it.day))))
  }

  // A task can overrun and still meet its date, by using up time that others were counting on.
  record = Record { fact: :actual_finish(name), day: dates.finish, counts_days_off: is_last }
  has_overrun = days_to_spare(evidence, name, since, has_extra_day) < 0
  if has_overrun and (is_late or not came_with_head_start(evidence, name)) {
    found += to_task(name, culprits.recording(evidence, record, since))
  }

  if is_late {
    found += to_task(name, culprits.correcting(evidence, record, since))
  }

  found
}

// The rises from before the finish was recorded, if the task used any of the days that they added.
// The holidays that it absorbed count as days that it used.
fn used_rises(evidence: Evidence, name: Name, absorbed: Int, since: Baseline) -> List<Int> {
  until = last_unfinished(evidence, name)
  used = evidence.schedule.working_days(name) + absorbed
  estimates = evidence.past.writes_between(:duration(name), since.revision, until)
  culprits.rises(estimates, min(used, evidence.estimate_at(name, until)))
}

// The new holidays that cost a task no day, though it finished late, since it wouldn't have overrun
// without them. If it only had room for some, they're the last that were added. An unfinished task
// has none.
pub fn absorbed_holidays(
  evidence: Evidence,
  name: Name,
  since: Baseline,
  has_extra_day: Bool = false,
) -> Set<Day> {
  finish = evidence.schedule.plan.tasks[name].actual_finish else return Set()
  if has_met_finish(evidence, name, since) { return Set() }
  holidays = evidence.new_holidays(evidence.schedule.dates[name].start, finish + 1, since)
    .sorted_by(it => it.added.revision)

  // Without a holiday on that very day, there'd be no extra day.
  keeps_extra_day = has_extra_day and not holidays.any(it => it.day == finish)
  room = days_to_spare(evidence, name, since, keeps_extra_day)
  Set.of(holidays.last_items(max(room, 0)).map(it => it.day))
}

// How many more working days it could have used without overrunning. No estimate excuses an extra
// day, or the correction of an early finish that the baseline relied on.
fn days_to_spare(evidence: Evidence, name: Name, since: Baseline, has_extra_day: Bool) -> Int {
  estimate = evidence.estimate_at(name, last_unfinished(evidence, name))
  expected = since.tasks.get(name)?.working_days else 0
  finishes = evidence.past.writes_since(:actual_finish(name), since.revision)
  was_early =
    finishes.first()?.from is not none and expected < evidence.estimate_at(name, since.revision)
  allowed = if has_extra_day or was_early { min(estimate, expected) } else { estimate }
  allowed - evidence.schedule.working_days(name) - if has_extra_day { 1 } else { 0 }
}

// The last revision at which a finished task had no finish. Correcting the date doesn't change it.
pub fn last_unfinished(evidence: Evidence, name: Name) -> Int {
  writes = evidence.past.writes_to(:actual_finish(name))
  if writes.last()?.to is none { return held_revision }  // The held edit records it.
  record = writes.last_where(write => write.from is none) else panic("a finish was once recorded")
  record.stamp.revision - 1
}

// Whether the edit that recorded a task's finish also had it start before the project did.
fn came_with_head_start(evidence: Evidence, name: Name) -> Bool {
  evidence.schedule.dates[name].start < evidence.schedule.plan.start
    and evidence.past.last_write(:actual_start(name))?.stamp.revision
      == evidence.past.last_write(:actual_finish(name))?.stamp.revision
}
