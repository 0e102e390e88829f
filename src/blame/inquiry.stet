// Which earlier edits share the blame for a late milestone.
//
// This walks back along the chain of tasks that sets the milestone's date, and looks for what has
// made that chain longer since the milestone was promised. An edit that has been undone isn't
// named. Nor is one that's off the chain, unless beside.stet finds that its own would be late too.
// The tasks before a late start count as such a chain. On each, weigh.stet then lets off an edit
// that took as much off it as it added.
//
// If the held edit was harmless on its base, a second walk looks for what has gone wrong since
// then.
part beside, weigh

import ../calendar { Boundary, Calendar, Day, is_weekend }
import ../history { Baseline, Fact, Stamp, Write }
import ../plan { Milestone, Name }
import ./chain {
  anchor, chain_behind, days_idle, first_day, has_late_start, has_met_finish, last_task, waited_for,
}
import ./evidence { Addition, Evidence, held_revision }
import ./search { Late, Link, Stage, Timing }

pub data Blame { chain: List<Name>, causes: List<Cause> }

// An edit, and the first task on the chain that it delayed, or else the first on another chain. It
// has none if it only changed holidays or the promise.
pub data Cause { stamp: Stamp, task: Name? }

// Fifty milestones could each name 100,000 edits, which is too much to store or send. So once an
// inquiry has named this many, it leaves out other chains, and the rises in finished tasks.
const max_causes = 200_000

// Milestones often share most of their chains, so one inquiry serves them all.
pub type Inquiry {
  evidence: read Evidence,
  cuts: Cuts,
  judged: Judged = Judged {},
  outline: Frozen<Outline>,
  room: Int = max_causes,  // less those that have been named
}

pub fn Inquiry.new(evidence: Evidence) -> Inquiry {
  Inquiry { evidence, cuts: Cuts(evidence), outline: Frozen.of(Outline(evidence)) }
}

// What has been found for one milestone. Each cause is kept under its revision, with the rank of
// the earliest-starting task that it's blamed for.
type Trail {
  harmless_at: Int?,            // the held edit's base, if it was harmless there
  elsewhere: Set<Int> = Set(),  // the edits that another trail has named
  at: Int = 0,                  // the rank of the task that's being blamed
  is_last: Bool = true,         // whether that task is the milestone's own
  causes: Map<Int, (Stamp, Int?)> = Map(),
  doubts: List<Int> = [],         // the causes that are still to be weighed
  delays: List<(Int, Int)> = [],  // each task's rank, with an edit that was blamed for it
}

// `foreseen` is what the edit would have made of its base, if that would have kept this promise.
pub fn Inquiry.trace(edit self, milestone: Name, promised: Baseline, foreseen: Baseline?) -> Blame {
  var trail = Trail { harmless_at: foreseen?.revision }
  var chain = @walk(milestone, promised, promised, edit trail)
  if foreseen is some(baseline) {
    from_base = @walk(milestone, baseline, promised, edit trail)
    if from_base.size > chain.size { chain = from_base }
  }

  // Other chains are judged against whichever baseline goes back further.
  since = if foreseen is some(base) and base.revision < promised.revision { base } else { promised }
  others = @look_beside(milestone, chain, since, edit trail)

  var causes = trail.found(@outline)
  for revision, cause in take others.found(@outline) {
    if causes.size >= @room { break }
    if causes.get(revision)?.task is none { causes[revision] = cause }
  }

  @room -= causes.size
  Blame { chain: chain.reversed(), causes: causes.values().sorted_by(it => it.stamp.revision) }
}

// Blames the edits since a baseline that have made the chain longer, or the promise harder to keep.
// `promised` settles ties, so that every walk follows the same chain. Returns as much of that as it
// went through, from the milestone backward.
fn Inquiry.walk(
  edit self,
  milestone: Name,
  since: Baseline,
  promised: Baseline,
  edit trail: Trail,
) -> List<Name> {
  last = last_task(@evidence, milestone, promised)
  var chain = List<Name>()
  @extend(edit chain, last, since, promised, edit trail)
  @weigh(() => chain, since, edit trail)
  @blame_earlier_promises(milestone, since, edit trail)
  @blame_rises(:milestone_link(milestone, last), 1, since, edit trail)
  chain
}

// Adds a task to a chain, and those that it waited for, and blames their delays.
fn Inquiry.extend(
  self,
  edit chain: List<Name>,
  from: Name,
  since: Baseline,
  promised: Baseline,
  edit trail: Trail,
) {
  tasks = chain_behind(@evidence, from, since, promised)
  for at, task in tasks {
    @examine(task, is_last: chain.is_empty(), since, edit trail)
    chain.push(task)
    if tasks.get(at + 1) is some(earlier) { @blame_link(task, earlier, since, edit trail) }
  }

  name = tasks[tasks.size - 1]
  @blame_holidays(
    first_day(@evidence, name, since),
    @evidence.schedule.dates[name].start,
    since,
    edit trail,
  )
  if @evidence.schedule.is_set_by_status_date(name)
      and @evidence.schedule.plan.status_date is some(status) {
    @blame_status_date(name, status, since, edit trail)
  }
}

// Blames a new dependency, and the holidays between its two tasks.
fn Inquiry.blame_link(self, name: Name, earlier: Name, since: Baseline, edit trail: Trail) {
  trail.at = @outline.ranks[name]
  @blame_rises(:link(name, earlier), 1, since, edit trail)
  @blame_holidays(
    @evidence.schedule.dates[earlier].finish + 1,
    @evidence.schedule.dates[name].start,
    since,
    edit trail,
  )
}

// If the status date has this task later than a baseline did, blames the last edit since then that
// moved it later and hasn't been taken back.
fn Inquiry.blame_status_date(self, name: Name, status: Day, since: Baseline, edit trail: Trail) {
  was = since.tasks.get(name) else return
  now = @evidence.schedule.dates[name]
  has_started = @evidence.schedule.plan.tasks[name].actual_start is not none
  is_later = if has_started { now.finish > was.finish } else { now.start > was.start }
  if @evidence.is_said(:status_date) or not is_later { return }

  // Every write after this one came from the status date or beyond it, and so added nothing.
  writes = @evidence.past.writes_since(:status_date, since.revision)
  if writes.last_where(write => write.from is not some(from) or from < status) is some(last) {
    trail.blame(last.stamp, :status_date)
  }
}

// Blames the edits since a baseline that added holidays in `first..end`, apart from some.
fn Inquiry.blame_holidays(
  self,
  first: Boundary,
  end: Boundary,
  since: Baseline,
  edit trail: Trail,
  except: Set<Day> = Set(),
) {
  for holiday in @evidence.new_holidays(first, end, since) {
    if trail.causes.has(holiday.added.revision) or except.has(holiday.day) { continue }
    @blame_rises(:holiday(holiday.day), 1, since, edit trail)
  }
}

// Blames the edits that made this task longer or later.
fn Inquiry.examine(self, name: Name, is_last: Bool, since: Baseline, edit trail: Trail) {
  trail.at = @outline.ranks[name]
  trail.is_last = is_last
  schedule = @evidence.schedule
  task = schedule.plan.tasks[name]
  dates = schedule.dates[name]
  expected = copy since.tasks.get(name)
  starts_late = expected is not some(was) or dates.start > was.start
  finishes_late = expected is not some(then) or dates.finish > then.finish

  if task.actual_finish is none {
    if finishes_late { @blame_record(:actual_finish(name), none, since, edit trail) }

    // With a lower estimate or an earlier start, it would still run until the status date.
    if task.actual_start is not none and schedule.is_set_by_status_date(name) {
      return @blame_holidays(first_day(@evidence, name, since), dates.finish + 1, since, edit trail)
    }

    @blame_rises(:duration(name), task.duration, since, edit trail)
    @blame_holidays(dates.start, dates.finish + 1, since, edit trail)
  } else {
    @blame_time_taken(name, finishes_late, since, edit trail)
    if not finishes_late { return }
    @blame_corrections(:actual_finish(name), dates.finish, since, edit trail)
  }

  if not starts_late { return }
  if task.actual_start is none {
    return @blame_record(:actual_start(name), none, since, edit trail)
  }

  @blame_corrections(:actual_start(name), dates.start, since, edit trail)

  // Had it started as soon as it could, it would only be late because of what it waited for.
  if days_idle(@evidence, name) > 0 {
    @blame_record(:actual_start(name), dates.start, since, edit trail)
  }
}

// Blames the rises in a finished task's estimate that it used, the holidays that it had no room
// for, and its record if it overran.
fn Inquiry.blame_time_taken(
  self,
  name: Name,
  finishes_late: Bool,
  since: Baseline,
  edit trail: Trail,
) {
  dates = @evidence.schedule.dates[name]
  used = @evidence.schedule.working_days(name)
  until = @last_unfinished(name)
  estimate = @evidence.estimate_at(name, until)

  // Running into a day off holds up no other task, but it does move the milestone.
  is_day_off = @evidence.schedule.calendar.is_day_off(dates.finish)
  has_extra_day = finishes_late and trail.is_last and is_day_off

  absorbed = @absorbed(name, since, has_extra_day)
  estimates = @evidence.past.writes_between(:duration(name), since.revision, until)
  trail.blame_rises(:duration(name), estimates, min(used + absorbed.size, estimate), @room)
  if finishes_late {
    @blame_holidays(dates.start, dates.finish + 1, since, edit trail, absorbed)
  }

  // A task can overrun and still meet its date, by using up time that others were counting on.
  if @days_to_spare(name, since, has_extra_day) < 0
      and (finishes_late or not @came_with_head_start(name)) {
    @blame_record(:actual_finish(name), dates.finish, since, edit trail)
  }
}

// How many more working days a finished task could have used without overrunning. No estimate
// excuses an extra day, or the correction of an early finish that the baseline relied on.
fn Inquiry.days_to_spare(self, name: Name, since: Baseline, has_extra_day: Bool) -> Int {
  estimate = @evidence.estimate_at(name, @last_unfinished(name))
  expected = since.tasks.get(name)?.working_days else 0
  was_early = @evidence.past.writes_since(:actual_finish(name), since.revision).first()?.from
      is not none
    and expected < @evidence.estimate_at(name, since.revision)
  allowed = if has_extra_day or was_early { min(estimate, expected) } else { estimate }
  allowed - @evidence.schedule.working_days(name) - if has_extra_day { 1 } else { 0 }
}

// The new holidays that cost a task no day, though it finished late, since it wouldn't have overrun
// without them. If it only had room for some, they're the last that were added. For blame, they
// count as days that it used.
fn Inquiry.absorbed(self, name: Name, since: Baseline, has_extra_day: Bool = false) -> Set<Day> {
  finish = @evidence.schedule.plan.tasks[name].actual_finish else return Set()
  if has_met_finish(@evidence, name, since) { return Set() }
  holidays = @evidence.new_holidays(@evidence.schedule.dates[name].start, finish + 1, since)
    .sorted_by(it => it.added.revision)

  // Without a holiday on that very day, there'd be no extra day.
  room = @days_to_spare(name, since, has_extra_day and not holidays.any(it => it.day == finish))
  Set.of(holidays.last_items(max(room, 0)).map(it => it.day))
}

// The last revision at which a finished task had no finish. Correcting the date doesn't change it.
fn Inquiry.last_unfinished(self, name: Name) -> Int {
  writes = @evidence.past.writes_to(:actual_finish(name))
  if writes.last()?.to is none { return held_revision }  // The held edit records it.
  record = writes.last_where(write => write.from is none) else panic("a finish was once recorded")
  record.stamp.revision - 1
}

// Whether the edit that recorded a task's finish also had it start before the project did.
fn Inquiry.came_with_head_start(self, name: Name) -> Bool {
  @evidence.schedule.dates[name].start < @evidence.schedule.plan.start
    and @evidence.past.last_write(:actual_start(name))?.stamp
      == @evidence.past.last_write(:actual_finish(name))?.stamp
}

// Blames the edits since a baseline that raised a fact toward this value.
fn Inquiry.blame_rises(self, fact: Fact, value: Int, since: Baseline, edit trail: Trail) {
  trail.blame_rises(fact, @evidence.past.writes_since(fact, since.revision), value)
}

// Blames the edits that made a promise or brought it forward, unless that has been taken back.
fn Inquiry.blame_earlier_promises(self, milestone: Name, since: Baseline, edit trail: Trail) {
  var floor: Int = @evidence.schedule.plan.milestones[milestone].promised
  for write in reverse @evidence.past.writes_since(:promised(milestone), since.revision) {
    floor = max(floor, write.to else Int.max_value())
    from = write.from else Int.max_value()
    if floor < from { trail.blame(write.stamp, :promised(milestone)) }
  }
}

// Blames the edit that gave an actual date this value, unless the baseline's was no better.
// If the value is none, the edit cleared the date, which only counts if the baseline had it.
fn Inquiry.blame_record(self, fact: Fact, value: Int?, since: Baseline, edit trail: Trail) {
  writes = @evidence.past.writes_since(fact, since.revision)
  last = writes.last() else return
  is_worse = match (writes[0].from, value) {
    (some(from), some(to)) => @is_delay(fact, from, to, since, trail.is_last)
    (from, to) => from != to
  }

  if last.to == value and is_worse { trail.blame(last.stamp, fact) }
}

// Blames the edits that took an actual date off an earlier day than this one, unless that has been
// taken back. Clearing it only counts if the baseline had it before the project's start.
fn Inquiry.blame_corrections(self, fact: Fact, day: Day, since: Baseline, edit trail: Trail) {
  opens = @evidence.schedule.plan.start
  writes = @evidence.past.writes_since(fact, since.revision)
  had_head_start = writes.first()?.from is some(first) and first < opens
  var ceiling: Int = day
  for write in reverse writes {
    if write.to is none and not had_head_start { return }
    ceiling = min(ceiling, write.to else ceiling)
    from = write.from else continue
    if @is_delay(fact, from, ceiling, since, trail.is_last) { trail.blame(write.stamp, fact) }
  }
}

// Whether moving an actual date between these days loses time. Days that were already off at the
// baseline only count in the finish of the milestone's own task, which is the last on its chain.
fn Inquiry.is_delay(self, fact: Fact, from: Day, to: Day, since: Baseline, is_last: Bool) -> Bool {
  if to <= from { return false }
  if fact is :actual_finish(_) and is_last { return true }
  (first, end): (Boundary, Boundary) = if fact is :actual_finish(_) {
    (from + 1, to + 1)
  } else {
    (from, to)
  }

  if @evidence.schedule.calendar.position(end) > @evidence.schedule.calendar.position(first) {
    return true
  }

  for day in first..end {
    if is_weekend(day) { continue }
    if @evidence.past.last_write(:holiday(day)) is some(write)
        and write.stamp.revision > since.revision {
      return true
    }
  }

  false
}

// Blames each write that raised a fact toward this value, unless the rise has been taken back. The
// value may be the held edit's, so `ceiling` is the lowest of it and all that were written since.
fn Trail.blame_rises(
  edit self,
  fact: Fact,
  writes: [Write],
  value: Int,
  room: Int = Int.max_value(),
) {
  var ceiling = value
  for write in reverse writes {
    if @causes.size >= room { break }
    ceiling = min(ceiling, write.to else 0)
    if ceiling > (write.from else 0) { @blame(write.stamp, fact) }
  }
}

fn Trail.found(self, outline: Outline) -> Map<Int, Cause> {
  Map.of_pairs(
    @causes.map(
      (revision, (stamp, at)) => (revision, Cause { stamp, task: at.map(i => outline.by_start[i]) })
    )
  )
}

fn Trail.blame(edit self, stamp: Stamp, fact: Fact) {
  is_promise = fact is :promised(_) | :milestone_link(_, _)
  if not @causes.has(stamp.revision) and not is_promise { @doubts.push(stamp.revision) }
  edit cause = @causes.get_or_insert_by(stamp.revision, () => (stamp, none))
  if not is_promise and fact is not :holiday(_) {
    cause.1 = min(cause.1 else @at, @at)
    @delays.push((@at, stamp.revision))
  }
}

// Of the tasks that have been blamed since the last call, those whose edits were all let off.
fn Trail.take_excused(edit self, outline: Outline) -> Set<Name> {
  delays = replace(edit @delays, [])
  named = Set.of(delays.filter(it => @causes.has(it.1)).map(it => it.0))
  Set.of(delays.filter(it => not named.has(it.0)).map(it => outline.by_start[it.0]))
}
