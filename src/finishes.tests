// Who is named for a task that has finished: those who raised its estimate, or whoever reported it.
import server/scenarios
import ./blame/named { named, named_in }
import ./dates { december, january }
import ./desk { launch_desk }
import ./generated { Length }
import ./plan { Change }
import ./sample { finished, holiday, lasts, promise, ran, started, task }
import ./team { Team, with_plan }

fn with_two_tasks(scene: fn(Team)) {
  changes = [
    task("design", "ann", 3),
    task("build", "bo", 3, ["design"]),
    promise("launch", december(17), ["build"]),
  ]

  with_plan("2026-12-07", changes, scene)
}

test "a rise stays named once its days are used, and the report only if it overran" with scenarios {
  with_two_tasks(team => {
    (finish, building, forecast, expected): (Int, Int, Text, List<Text>) = each(
      (11, 5, "2026-12-18", ["2 design"]),
      (14, 5, "2026-12-21", ["2 design", "3 design"]),
      (9, 7, "2026-12-18", []),
    )

    team.apply(team.mia, [lasts("design", 5)])
    team.apply(team.ann, ran("design", december(7), december(finish)))
    held = team.send(team.bo, [lasts("build", building)])
    expect named_in(held) == expected
    expect held.text_at("breaks.0.forecast") == forecast
  })
}

test "a rise after the finish takes no blame, and excuses none" with scenarios {
  with_two_tasks(team => {
    team.apply(team.ann, ran("design", december(7), december(11)))
    team.apply(team.mia, [lasts("design", 5)])
    held = team.send(team.bo, [lasts("build", 5)])
    expect named_in(held) == ["2 design"]
    expect held.text_at("breaks.0.forecast") == "2026-12-18"
  })
}

// The task after `design` is made far too long.
const long_build: List<Change> = [lasts("build", 30)]

type Estimates = List<Length> where it.size <= 4

// Design takes 3 days when the launch is promised. It's given some estimates, and is then finished,
// and given some more.
test "a finished task's blame goes to the rises that it used, and to a report that overran" (
  earlier: Estimates,
  used: Length,
  later: Estimates,
) {
  var desk = launch_desk(), estimate = 3, raised_from = Map<Text, Int>()
  for days in earlier {
    desk.apply("mia", [lasts("design", days)])
    raised_from["{desk.revision} design"] = estimate
    estimate = days
  }

  var expected = named([], long_build, desk).filter(it => used > raised_from[it])
  desk.apply("ann", [
    started("design", january(4)),
    finished("design", january([4, 5, 6, 7, 8, 11][used - 1])),
  ])
  if used > estimate { expected.push("{desk.revision} design") }
  expect named([], long_build, desk) == expected

  for days in later {
    desk.apply("mia", [lasts("design", days)])
    expect named([], long_build, desk) == expected
  }
}

test "a holiday isn't named for a task that ran on just that day, and met its date" {
  var desk = launch_desk()
  desk.apply("mia", [holiday(january(4))])
  desk.apply("ann", [started("design", january(4)), finished("design", january(4))])
  expect named([], long_build, desk).is_empty()
}

type Weekday = Int where 0 <= it <= 9  // from January 4

fn day_of(weekday: Int) -> Int { 4 + weekday + weekday / 5 * 2 }

type Weekdays = List<Weekday> where it.size <= 4

// Design is given an estimate, and runs between two weekdays. The holidays are added one by one,
// before or after that's recorded.
test "the holidays in a finished task that are named are just enough to have kept it to its estimate" (
  estimate: Length,
  one: Weekday,
  other: Weekday,
  days_off: Weekdays,
  is_recorded_first: Bool,
) {
  (first, last) = (min(one, other), max(one, other))
  record = [started("design", january(day_of(first))), finished("design", january(day_of(last)))]
  var desk = launch_desk(), inside = Map<Int, Text>()
  desk.apply("mia", [lasts("design", estimate)])
  if is_recorded_first { desk.apply("ann", record) }
  for day in days_off {
    desk.apply("mia", [holiday(january(day_of(day)))])
    if first <= day <= last { _ = inside.get_or_insert(day, "{desk.revision} -") }
  }

  if not is_recorded_first { desk.apply("ann", record) }

  // It was expected to finish on the third day.
  days_over = if last < 3 { 0 } else { last - first + 1 - estimate }
  found = named([], long_build, desk)
  expect inside.values().filter(it => found.has(it))
    == inside.values().first_items(max(days_over, 0))
  expect last < 3 or not found.is_empty()
}
