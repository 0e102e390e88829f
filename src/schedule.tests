import time
import ./calendar { last_day }
import ./dates { january }
import ./generated { DatedStep, DayOfMonth, attempt, dated_schedule_after }
import ./plan { Change }
import ./sample {
  as_of, editor, finished, holiday, lasts, launch, link, promise, removal, started, task,
}

fn from_to(start: Int, finish: Int) -> Dates {
  Dates { start: january(start), finish: january(finish) }
}

fn dates_of(name: Name, changes: [Change]) -> Dates { Schedule(launch(changes)).dates[name] }

test "a task starts on the first working day after its last dependency" {
  schedule = Schedule(launch())
  expect schedule.dates["design"] == from_to(4, 6) and schedule.dates["docs"] == from_to(7, 8)
  expect schedule.dates["build"] == from_to(7, 13) and schedule.dates["ship"] == from_to(14, 14)
  expect schedule.end() == january(14)
  expect dates_of("build", [lasts("design", 5)]) == from_to(11, 15)
}

test "an empty plan has no end" { expect Schedule(Plan { start: january(4) }).end() is none }

test "a milestone is reached with the last of its tasks" {
  schedule = Schedule(launch([promise("beta", january(20), ["docs", "build", "design"])]))
  expect schedule.forecast(schedule.plan.milestones["beta"]) == january(13)
}

test "holidays delay a start and stretch a task" {
  expect dates_of("design", [holiday(january(4))]) == from_to(5, 7)
  expect dates_of("build", [holiday(january(7)), holiday(january(12))]) == from_to(8, 15)
}

test "actual dates stay put, whatever else changes" {
  other = each(lasts("design", 9), holiday(january(5)), holiday(january(9)))

  // The 9th is a Saturday.
  actuals = [started("design", january(5)), finished("design", january(9))]
  expect dates_of("design", [other] + actuals) == from_to(5, 9)
  expect dates_of("docs", [other] + actuals) == from_to(11, 12)
}

test "a start that's recorded on a day off stays, but the day doesn't count" {
  expect dates_of("docs", [started("docs", january(9))]) == from_to(9, 12)
}

test "a task may really have started before the project, but none is planned to" {
  early = Plan {
    ..launch([started("design", january(4)), finished("design", january(5))]),
    start: january(11),
  }

  expect Schedule(early).dates["design"] == from_to(4, 5)
  expect Schedule(early).dates["docs"] == from_to(11, 12)
}

test "a recorded start can't come before a dependency's finish" {
  too_early = Refusal { reason: :started_too_early, names: ["docs", "design"] }
  expect Schedule(launch([started("docs", january(6))])) fails e and e == too_early
  expect Schedule(launch([started("docs", january(7)), lasts("design", 4)])) fails e
    and e == too_early
}

test "a recorded finish needs a start that isn't after it" {
  expect Schedule(launch([finished("design", january(6))])) fails Refusal {
    reason: :finish_before_start,
    ..,
  }

  expect Schedule(launch([
    started("design", january(7)),
    finished("design", january(6)),
  ])) fails Refusal { reason: :finish_before_start, .. }

  expect dates_of("design", [started("design", january(6)), finished("design", january(6))])
    == from_to(6, 6)
}

test "a cycle is refused, and named" {
  expect Schedule(launch([link("docs", "docs")])) fails Refusal { reason: :cycle, names: ["docs"] }
  expect Schedule(launch([link("design", "docs")])) fails e
    and e.reason is :cycle
    and e.names.sorted() == ["design", "docs"]
}

test "a task that something waits for has to exist" {
  expect Schedule(launch([link("docs", "x")])) fails Refusal { reason: :unknown_task, names: ["x"] }
  expect Schedule(launch([removal(each("docs", "ship"))])) fails Refusal {
    reason: :unknown_task,
    ..,
  }
}

test "a plan can't run past the end of the calendar" {
  var plan = Plan { start: last_day }.edited(editor("mia"), [task("a", "bo", 1)])
  expect Schedule(plan).end() == last_day
  expect Schedule(plan.edited(editor("mia"), [
    each(lasts("a", 2), task("b", "bo", 1, ["a"])),
  ])) fails Refusal { reason: :too_far, .. }
}

test "work that hasn't been reported waits for the first working day from the status date" {
  expect dates_of("design", [as_of(january(each(1, 4)))]) == from_to(4, 6)
  expect dates_of("design", [as_of(january(9)), holiday(january(11))]) == from_to(12, 14)
  expect dates_of("design", [as_of(january(6)), started("design", january(4))]) == from_to(4, 6)
  expect dates_of("design", [as_of(january(9)), started("design", january(4))]) == from_to(4, 11)
  expect dates_of("design", [
    as_of(january(9)),
    started("design", january(4)),
    finished("design", january(5)),
  ]) == from_to(4, 5)
}

test "all that a started task waits for is presumed over, and nothing else is" {
  changes = [
    task("blog", "bo", 1, ["design"]),
    started("build", january(7)),
    started("ship", january(14)),
    as_of(january(20)),
  ]
  expect dates_of("design", changes) == from_to(4, 6) and dates_of("docs", changes) == from_to(7, 8)
  expect dates_of("build", changes) == from_to(7, 13)
  expect dates_of("ship", changes) == from_to(14, 20)
  expect dates_of("blog", changes) == from_to(20, 20)
}

fn is_workday(plan: Plan, day: Day) -> Bool {
  time.Date.from_day_number(day).weekday() <= 5 and not plan.holidays.has(day)
}

fn is_available(plan: Plan, day: Day) -> Bool {
  is_workday(plan, day) and day >= (plan.status_date else day)
}

fn is_presumed_over(plan: Plan, name: Name) -> Bool {
  plan.tasks.any((later, it) => {
    it.after.has(name) and (it.actual_start is not none or is_presumed_over(plan, later))
  })
}

// A slow model, which walks through the calendar a day at a time.
fn model_dates(plan: Plan, name: Name) -> Dates {
  if plan.status_date is not none and is_presumed_over(plan, name) {
    return model_dates(Plan { ..plan, status_date: none }, name)
  }

  own = plan.tasks[name]
  finishes = own.after.map(earlier => model_dates(plan, earlier).finish)
  var start = own.actual_start else plan.start
  if own.actual_start is none {
    while not is_available(plan, start) or finishes.any(day => day >= start) { start += 1 }
  }

  if own.actual_finish is some(recorded) { return Dates { start, finish: recorded } }
  var finish: Day = start - 1, left: Int = own.duration
  while left > 0 {
    finish += 1
    if is_workday(plan, finish) { left -= 1 }
  }

  while not is_available(plan, finish) { finish += 1 }
  Dates { start, finish }
}

test "each task is as early as a slow model says" (steps: List<DatedStep>) {
  schedule = dated_schedule_after(steps)
  for name, _ in schedule.plan.tasks {
    expect schedule.dates[name] == model_dates(schedule.plan, name)
  }
}

test "a status date is taken whatever is unreported, and refuses no other edit" (
  steps: List<DatedStep>,
  day: DayOfMonth,
  next: DatedStep,
) {
  before = dated_schedule_after(steps)
  expect attempt(before, [as_of(january(day))]) is some(after)
    and (attempt(after, [next.change()]) is none) == (attempt(before, [next.change()]) is none)
}

// Where the model would put a task, if the status date held up everything but that task.
fn model_overdue(plan: Plan, name: Name) -> Overdue? {
  (own, status) = (plan.tasks[name], try plan.status_date)
  finishes = own.after.map(earlier => model_dates(plan, earlier).finish + 1)
  var alone = Plan {
    start: (finishes + [plan.start]).max() else plan.start,
    holidays: plan.holidays,
  }

  alone.tasks[name] = Task { ..own, after: [] }
  dates = model_dates(alone, name)
  if own.actual_start is none and dates.start < status { return :start }
  if own.actual_finish is none and dates.finish < status { :finish } else { none }
}

test "a task is overdue just when a slow model says so" (steps: List<DatedStep>) {
  schedule = dated_schedule_after(steps)
  for name, _ in schedule.plan.tasks {
    expect schedule.overdue(name) == model_overdue(schedule.plan, name)
  }
}
