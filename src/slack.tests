import ./dates { january }
import ./generated { DatedStep, attempt, dated_schedule_after }
import ./plan { Change, WorkingDays }
import ./sample { finished, holiday, lasts, launch, started, task }

fn slack_after(changes: [Change]) -> Map<Name, Int> { of_tasks(Schedule(launch(changes))) }

test "only tasks off the critical path have slack, which is in working days" {
  expect slack_after([]) == Map.of_pairs([("design", 0), ("build", 0), ("docs", 3), ("ship", 0)])
  expect slack_after([holiday(january(12))])["docs"] == 3
  expect slack_after([task("blog", "bo", 1)])["blog"] == 8
}

test "a finished task has no slack, and a recorded start limits it" {
  expect not slack_after([started("docs", january(7)), finished("docs", january(7))]).has("docs")
  expect slack_after([
    started("docs", january(8)),
    lasts("build", 1),
    task("long", "bo", 20),
  ])["design"] == 1
}

test "a task can take its slack without moving the end, but not a day more" (
  steps: List<DatedStep>,
) {
  schedule = dated_schedule_after(steps)
  for name, slack in of_tasks(schedule) {
    // The status date may have stretched it past its duration.
    (dates, calendar) = (schedule.dates[name], schedule.calendar)
    longest =
      WorkingDays(calendar.position(dates.finish + 1) - calendar.position(dates.start) + slack)
    expect slack >= 0
    expect attempt(schedule, [lasts(name, longest)]) is some(slipped)
      and slipped.end() == schedule.end()
    if attempt(schedule, [lasts(name, longest + 1)]) is some(late) {
      expect late.end() != schedule.end()
    }
  }
}
