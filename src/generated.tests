// Generated changes. There are few tasks and days, so that changes often meet.
import ./dates { january }
import ./plan { Change, Name, Plan }
import ./sample {
  as_of, cleared, editor, finished, holiday, lasts, link, no_holiday, no_promise, promise, removal,
  started, task, unlink,
}
import ./schedule { Schedule }

pub type Slot = Int where 0 <= it <= 4
pub type Length = Int where 1 <= it <= 6
pub type DayOfMonth = Int where 1 <= it <= 24

pub type Step =
  | set_duration(Slot, Length)
  | add_link(Slot, Slot)
  | remove_link(Slot, Slot)
  | start(Slot, DayOfMonth)
  | finish(Slot, DayOfMonth)
  | clear(Slot)
  | add_holiday(DayOfMonth)
  | remove_holiday(DayOfMonth)
  | add(Slot, Length)
  | remove(Slot)
  | promise(DayOfMonth, Slot)
  | drop_promise

pub fn name_of(slot: Slot) -> Name { ["a", "b", "c", "d", "e"][slot] }

pub fn Step.change(self) -> Change {
  match self {
    :set_duration(slot, days) => lasts(name_of(slot), days)
    :add_link(slot, after) => link(name_of(slot), name_of(after))
    :remove_link(slot, after) => unlink(name_of(slot), name_of(after))
    :start(slot, day) => started(name_of(slot), january(day))
    :finish(slot, day) => finished(name_of(slot), january(day))
    :clear(slot) => cleared(name_of(slot))
    :add_holiday(day) => holiday(january(day))
    :remove_holiday(day) => no_holiday(january(day))
    :add(slot, days) => task(name_of(slot), "mia", days)
    :remove(slot) => removal(name_of(slot))
    :promise(day, slot) => promise("end", january(day), ["d", name_of(slot)])
    :drop_promise => no_promise("end")
  }
}

// A step in a project that may have a status date.
pub type DatedStep = plain(Step) | set_status_date(DayOfMonth)

pub fn DatedStep.change(self) -> Change {
  match self {
    :plain(step) => step.change()
    :set_status_date(day) => as_of(january(day))
  }
}

// The schedule after the manager has made these changes, or none if they're refused.
pub fn attempt(schedule: Schedule, changes: [Change]) -> Schedule? {
  Schedule(schedule.plan.edited(editor("mia"), changes)) catch _ { return none }
}

// Starts from a diamond of tasks, and takes each of the steps that isn't refused.
pub fn schedule_after(steps: [Step]) -> Schedule { diamond_after(steps.map(it => it.change())) }

pub fn dated_schedule_after(steps: [DatedStep]) -> Schedule {
  diamond_after(steps.map(it => it.change()))
}

pub fn diamond() -> List<Change> {
  [
    task("a", "mia", 2),
    task("b", "mia", 3, ["a"]),
    task("c", "mia", 2, ["a"]),
    task("d", "mia", 1, ["b", "c"]),
  ]
}

fn diamond_after(changes: [Change]) -> Schedule {
  var schedule = Schedule(Plan { start: january(4) }.edited(editor("mia"), diamond()))
  for change in changes {
    if attempt(schedule, [change]) is some(next) { schedule = next }
  }

  schedule
}

// Whether some chain through this task would miss the promise, even if nothing else held it up.
pub fn is_on_late_chain(schedule: Schedule, name: Name) -> Bool {
  misses_from(schedule, name, schedule.calendar.position(schedule.dates[name].finish + 1))
}

fn misses_from(schedule: Schedule, name: Name, end: Int) -> Bool {
  milestone = schedule.plan.milestones["end"]
  (milestone.after.has(name) and end > schedule.calendar.position(milestone.promised + 1))
    or schedule.plan.tasks.any((next, task) => {
      task.after.has(name) and misses_from(schedule, next, end + schedule.working_days(next))
    })
}
