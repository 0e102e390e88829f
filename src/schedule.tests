import ./calendar { last_day }
import ./dates { january }
import ./plan { Change, OfTask }
import ./sample { editor, finished, holiday, lasts, launch, link, promise, started, task }

fn from_to(start: Int, finish: Int) -> Dates {
  Dates { start: january(start), finish: january(finish) }
}

fn dates_of(name: Name, changes: [Change]) -> Dates { Schedule(launch(changes)).dates[name] }

test "a task starts on the first working day after its last dependency" {
  schedule = Schedule(launch())
  expect schedule.dates["design"] == from_to(4, 6) and schedule.dates["docs"] == from_to(7, 8)
  expect schedule.dates["build"] == from_to(7, 13) and schedule.dates["ship"] == from_to(14, 14)
  expect schedule.end() == january(14)
  expect dates_of("build", [lasts("design", 5)]) == from_to(11, 15)
}

test "an empty plan has no end" { expect Schedule(Plan { start: january(4) }).end() is none }

test "a milestone is reached with the last of its tasks" {
  schedule = Schedule(launch([promise("beta", 20, ["docs", "build", "design"])]))
  expect schedule.forecast(schedule.plan.milestones["beta"]) == january(13)
}

test "holidays delay a start and stretch a task" {
  expect dates_of("design", [holiday(4)]) == from_to(5, 7)
  expect dates_of("build", [holiday(7), holiday(12)]) == from_to(8, 15)
}

test "actual dates stay put, whatever else changes" {
  other = each(lasts("design", 9), holiday(5), holiday(9))
  actuals = [started("design", 5), finished("design", 9)]  // The 9th is a Saturday.
  expect dates_of("design", [other] + actuals) == from_to(5, 9)
  expect dates_of("docs", [other] + actuals) == from_to(11, 12)
}

test "a start that's recorded on a day off stays, but the day doesn't count" {
  expect dates_of("docs", [started("docs", 9)]) == from_to(9, 12)
}

test "a task may really have started before the project, but none is planned to" {
  early = Plan { ..launch([started("design", 4), finished("design", 5)]), start: january(11) }
  expect Schedule(early).dates["design"] == from_to(4, 5)
  expect Schedule(early).dates["docs"] == from_to(11, 12)
}

test "a recorded start can't come before a dependency's finish" {
  too_early = Refusal { reason: :started_too_early, names: ["docs", "design"] }
  expect Schedule(launch([started("docs", 6)])) fails e and e == too_early
  expect Schedule(launch([started("docs", 7), lasts("design", 4)])) fails e and e == too_early
}

test "a recorded finish needs a start that isn't after it" {
  expect Schedule(launch([finished("design", 6)])) fails Refusal {
    reason: :finish_before_start,
    ..,
  }

  expect Schedule(launch([started("design", 7), finished("design", 6)])) fails Refusal {
    reason: :finish_before_start,
    ..,
  }

  expect dates_of("design", [started("design", 6), finished("design", 6)]) == from_to(6, 6)
}

test "a cycle is refused, and named" {
  expect Schedule(launch([link("docs", "docs")])) fails Refusal { reason: :cycle, names: ["docs"] }
  expect Schedule(launch([link("design", "docs")])) fails e
    and e.reason is :cycle
    and e.names.sorted() == ["design", "docs"]
}

test "a task that something waits for has to exist" {
  expect Schedule(launch([link("docs", "x")])) fails Refusal { reason: :unknown_task, names: ["x"] }
  expect Schedule(launch([:remove_task(OfTask { task: each("docs", "ship") })])) fails Refusal {
    reason: :unknown_task,
    ..,
  }
}

test "a plan can't run past the end of the calendar" {
  var plan = Plan { start: last_day }.edited(editor("mia"), [task("a", "bo", 1)])
  expect Schedule(plan).end() == last_day
  expect Schedule(plan.edited(editor("mia"), [
    each(lasts("a", 2), task("b", "bo", 1, ["a"])),
  ])) fails Refusal { reason: :too_far, .. }
}
