// Which earlier edits share the blame for a late milestone.
//
// This walks back along the chain of tasks that sets the milestone's date, and looks for what has
// made that chain longer since the milestone was promised. An edit that's off the chain, or that
// has been undone, isn't named.
import time { Date }
import ./calendar { Boundary, Day, is_weekend }
import ./history { Baseline, Fact, History, Stamp }
import ./plan { Name }
import ./schedule { Schedule }
import ./views { date_of }

pub data Blame { chain: List<Name>, causes: List<Cause> }

// An edit, and the tasks on the chain that it delayed or the holidays that it put in their way.
pub data Cause { stamp: Stamp, tasks: List<Name> = [], holidays: List<Date> = [] }

type Inquiry {
  schedule: read Schedule,
  history: History,
  baseline: Baseline,
  causes: Map<Int, Cause> = Map(),  // by revision
}

// `schedule` has the edit that's being weighed, which isn't in the history and so isn't named.
pub fn trace(
  schedule: Schedule,
  milestone: Name,
  history: History,
  take baseline: Baseline,
) -> Blame {
  var inquiry = Inquiry { schedule, history, baseline }
  var name =
    inquiry.last_of(schedule.plan.milestones[milestone].after) else panic("a milestone has a task")
  end = schedule.dates[name].finish

  var chain = List<Name>()
  loop {
    chain.push(name)
    match inquiry.examine(name) {
      :waited_for(earlier) => name = earlier
      :began(day) => {
        inquiry.blame_holidays(day, end)
        break
      }
    }
  }

  Blame {
    chain: chain.reversed(),
    causes: inquiry.causes.values().sorted_by(it => it.stamp.revision),
  }
}

// The task that finishes last. A tie goes to the one that has slipped least, since a task that has
// only caught up with another has delayed nothing.
fn Inquiry.last_of(self, names: [Name]) -> Name? {
  try names.max_by(
    name => (@schedule.dates[name].finish, @baseline.tasks.get(name)?.finish else Int.min_value())
  )
}

// Where the chain goes from a task: to a dependency, or to the first day that it rests on.
type Lead = waited_for(Name) | began(Boundary)

// Blames the edits that made this task longer or later.
fn Inquiry.examine(edit self, name: Name) -> Lead {
  schedule = @schedule
  task = schedule.plan.tasks[name]
  dates = schedule.dates[name]
  expected = copy @baseline.tasks.get(name)
  starts_late = expected is not some(was) or dates.start > was.start
  finishes_late = expected is not some(then) or dates.finish > then.finish

  if task.actual_finish is none {
    @blame_rises(:duration(name), task.duration, name)
    if finishes_late { @blame_record(:actual_finish(name), none, name) }
  } else if not finishes_late {
    return :began(dates.finish + 1)
  } else if schedule.working_days(name) > (expected?.working_days else 0) {
    @blame_record(:actual_finish(name), dates.finish, name)
  }

  last = @last_of(task.after.filter(it => schedule.dates[it].finish >= schedule.plan.start))
  if task.actual_start is none {
    if starts_late { @blame_record(:actual_start(name), none, name) }
  } else if not starts_late {
    return :began(dates.start)
  } else {
    // A task that started as soon as it could was only late because of what it waited for.
    ready = if last is some(it) { schedule.dates[it].finish + 1 } else { schedule.plan.start }
    if schedule.calendar.position(dates.start) > schedule.calendar.position(ready) {
      @blame_record(:actual_start(name), dates.start, name)
      return :began(dates.start)
    }
  }

  earlier = last else return :began(schedule.plan.start)
  @blame_rises(:link(name, earlier), 1, name)
  :waited_for(earlier)
}

// The edits that raised a fact, and whose rise hasn't since been taken back.
fn Inquiry.standing_rises(self, fact: Fact, value: Int) -> List<Stamp> {
  var stamps = List<Stamp>(), ceiling = value
  for write in reverse @history.since(@baseline.revision, fact) {
    from = write.from else 0
    if min(write.to else 0, ceiling) > from { stamps.push(write.stamp) }
    ceiling = min(ceiling, from)
  }

  stamps
}

fn Inquiry.blame_rises(edit self, fact: Fact, value: Int, task: Name) {
  for stamp in @standing_rises(fact, value) { _ = @cause(stamp).tasks.push_unique(task) }
}

// Blames the edit that gave an actual date this value. If that's none, it cleared the date, which
// only counts if the promise was made with the date in place.
fn Inquiry.blame_record(edit self, fact: Fact, value: Int?, task: Name) {
  writes = @history.since(@baseline.revision, fact)
  last = writes.last() else return
  if last.to == value and writes[0].from != value { _ = @cause(last.stamp).tasks.push_unique(task) }
}

fn Inquiry.blame_holidays(edit self, first: Boundary, last: Day) {
  for day in @schedule.plan.holidays.filter(day => first <= day <= last and not is_weekend(day)) {
    for stamp in @standing_rises(:holiday(day), 1) { @cause(stamp).holidays.push(date_of(day)) }
  }
}

fn Inquiry.cause(edit self, stamp: Stamp) -> edit Cause {
  @causes.get_or_insert(stamp.revision, Cause { stamp })
}
