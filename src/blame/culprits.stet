// Which edits since a baseline made one fact worse, and haven't been taken back. Each is given by
// the revision that it made. delays.stet says which facts matter to a chain.
import ../calendar { Boundary, Day, is_weekend }
import ../history { Baseline, Fact, Write }
import ../plan { Name }
import ./evidence { DayOff, Evidence, held_revision }

// The writes that raised a fact toward this value, newest first. The value may be the held edit's,
// so a rise only stands if it was from below both that and all that was written since.
pub fn rises(writes: [Write], value: Int) -> List<Int> {
  var found = List<Int>(), ceiling = value
  for write in reverse writes {
    ceiling = min(ceiling, write.to else 0)
    if ceiling > (write.from else 0) { found.push(write.stamp.revision) }
  }

  found
}

// The edit that added a dependency, of a task or of a milestone.
pub fn adding_link(evidence: Evidence, link: Fact, since: Baseline) -> List<Int> {
  rises(evidence.past.writes_since(link, since.revision), 1)
}

pub fn adding_holidays(holidays: [DayOff]) -> List<Int> {
  holidays.filter_map(it => if it.added.revision == held_revision {
    none
  } else {
    it.added.revision
  })
}

// The edits that made a promise, or brought it forward.
pub fn tightening_promise(evidence: Evidence, milestone: Name, since: Baseline) -> List<Int> {
  var found = List<Int>(), floor: Int = evidence.schedule.plan.milestones[milestone].promised
  for write in reverse evidence.past.writes_since(:promised(milestone), since.revision) {
    floor = max(floor, write.to else Int.max_value())
    if floor < (write.from else Int.max_value()) { found.push(write.stamp.revision) }
  }

  found
}

// The last edit that moved the status date later. Every write after it came from the status date or
// beyond, and so added nothing. It isn't named if the held edit gives a status date too.
pub fn advancing_status_date(evidence: Evidence, since: Baseline) -> List<Int> {
  status = evidence.schedule.plan.status_date else return []
  if evidence.is_said(:status_date) { return [] }
  writes = evidence.past.writes_since(:status_date, since.revision)
  last = writes.last_where(write => write.from is not some(from) or from < status) else return []
  [last.stamp.revision]
}

// The edit that cleared a recorded date which the baseline had.
pub fn clearing(evidence: Evidence, date: Fact, since: Baseline) -> List<Int> {
  writes = evidence.past.writes_since(date, since.revision)
  last = writes.last() else return []
  if last.to is none and writes[0].from is not none { [last.stamp.revision] } else { [] }
}

// One of a task's recorded dates, as it is now. Days off count for the finish of the milestone's
// own task, since that's the milestone's date.
pub data Record { fact: Fact, day: Day, counts_days_off: Bool = false }

// The edit that recorded this date, unless the baseline's was no better.
pub fn recording(evidence: Evidence, record: Record, since: Baseline) -> List<Int> {
  writes = evidence.past.writes_since(record.fact, since.revision)
  last = writes.last() else return []
  is_worse =
    writes[0].from is not some(from) or loses_time(evidence, record, from, record.day, since)
  if last.to == record.day and is_worse { [last.stamp.revision] } else { [] }
}

// The edits that took this date off an earlier day. One from before it was last cleared only counts
// if the baseline had it before the project's start.
pub fn correcting(evidence: Evidence, record: Record, since: Baseline) -> List<Int> {
  writes = evidence.past.writes_since(record.fact, since.revision)
  had_head_start = writes.first()?.from is some(first) and first < evidence.schedule.plan.start
  var found = List<Int>(), ceiling: Int = record.day
  for write in reverse writes {
    if write.to is none and not had_head_start { break }
    ceiling = min(ceiling, write.to else ceiling)
    from = write.from else continue
    if loses_time(evidence, record, from, ceiling, since) { found.push(write.stamp.revision) }
  }

  found
}

// Whether moving a recorded date between these days crosses one that wasn't off at the baseline.
fn loses_time(evidence: Evidence, record: Record, from: Day, to: Day, since: Baseline) -> Bool {
  if to <= from { return false }
  if record.counts_days_off { return true }
  (first, end): (Boundary, Boundary) = if record.fact is :actual_finish(_) {
    (from + 1, to + 1)
  } else {
    (from, to)
  }

  if evidence.schedule.calendar.days_between(first, end) > 0 { return true }
  for day in first..end {
    if is_weekend(day) { continue }
    if not evidence.past.writes_since(:holiday(day), since.revision).is_empty() { return true }
  }

  false
}
