// Who is named for a task that has finished: those who raised its estimate, those who added
// holidays, or whoever reported it.
import server/scenarios
import ../dates { december, january }
import ../desk { launch_desk }
import ../generated { Length }
import ../plan { Change }
import ../sample { cleared, finished, holiday, lasts, link, promise, ran, started, task }
import ../team { Team, with_plan, with_team, with_team_and }
import ./named { named, named_for, named_in }

// Rises and overruns.

fn with_two_tasks(scene: fn(Team)) {
  changes = [
    task("design", "ann", 3),
    task("build", "bo", 3, ["design"]),
    promise("launch", december(17), ["build"]),
  ]

  with_plan("2026-12-07", changes, scene)
}

test "a rise stays named once its days are used, and the report only if it overran" with scenarios {
  with_two_tasks(team => {
    (finish, building, forecast, expected): (Int, Int, Text, List<Text>) = each(
      (11, 5, "2026-12-18", ["2 design"]),
      (14, 5, "2026-12-21", ["2 design", "3 design"]),
      (9, 7, "2026-12-18", []),
    )

    team.apply(team.mia, [lasts("design", 5)])
    team.apply(team.ann, ran("design", december(7), december(finish)))
    held = team.send(team.bo, [lasts("build", building)])
    expect named_in(held) == expected
    expect held.text_at("breaks.0.forecast") == forecast
  })
}

test "a rise after the finish takes no blame, and excuses none" with scenarios {
  with_two_tasks(team => {
    team.apply(team.ann, ran("design", december(7), december(11)))
    team.apply(team.mia, [lasts("design", 5)])
    held = team.send(team.bo, [lasts("build", 5)])
    expect named_in(held) == ["2 design"]
    expect held.text_at("breaks.0.forecast") == "2026-12-18"
  })
}

test "a rise is named when the finish that used it is what's held" {
  expect named(
    [[lasts("design", 4)], [started("design", january(4))]],
    [finished("design", january(14))],
  ) == ["2 design"]
}

test "a late actual date is named, and one that was on time isn't" {
  expect named([[started("design", january(4))], [finished("design", january(6))]]).is_empty()
  expect named([[started("design", january(4))], [finished("design", january(8))]]) == ["3 design"]
  expect named([[started("design", january(5))], [finished("design", january(7))]]) == ["2 design"]
}

test "an overrun is named even if it only used up time that had been gained" {
  expect named([
    [lasts("design", 2)],
    [started("design", january(4)), finished("design", january(6))],
  ]) == ["3 design"]
  expect named([[started("design", january(1))], [finished("design", january(6))]]) == ["3 design"]
}

test "an edit that records both a head start and the overrun that used it up isn't named" {
  expect named([[started("design", january(1)), finished("design", january(6))]]).is_empty()
  expect named([[started("design", january(1)), finished("design", january(7))]]) == ["2 design"]
}

test "a new task that took the time it was given is put down to whoever added it" {
  added = [task("study", "ann", 2), link("design", "study")]
  expect named([added, [started("study", january(4)), finished("study", january(5))]])
    == ["2 study"]
  expect named([added, [started("study", january(4)), finished("study", january(6))]])
    == ["2 study", "3 study"]
}

test "an estimate that comes with a finish, or before its correction, changes no blame" {
  (five, report) =
    (lasts("design", 5), [started("design", january(4)), finished("design", january(8))])
  expect named([[five], report + [lasts("design", 3)]]) == ["2 design"]
  expect named([[five], report + [lasts("design", 6)]]) == ["2 design"]
  expect named([report, [five], [finished("design", january(7))]]) == ["4 design"]
}

test "a rise doesn't excuse a milestone's own task for finishing on a day off" {
  var desk = launch_desk()
  desk.apply("ann", [lasts("docs", 4)])
  desk.apply("ann", [started("docs", january(7)), finished("docs", january(9))])
  found = desk.assess("mia", [promise("manual", january(8), ["docs"])]).breaks[0]
  expect named_for(found) == ["3 docs"]
}

test "a recorded finish that used up a head start is named" with scenarios {
  plan = [task("a", "ann", 3), task("b", "bo", 3, ["a"]), promise("m", december(8), ["b"])]
  with_plan("2026-12-01", plan, team => {
    team.apply(team.ann, [started("a", december(1) - 1)])
    team.apply(team.ann, [each(finished("a", december(3)), lasts("a", 4))])
    held = team.send(team.bo, [lasts("b", 4)], base: 2)
    expect named_in(held) == ["3 a"]
    expect held.json_at("breaks.0.together_with.0")
      == `{"number":3,"author":"ann","was_seen":false,"task":"a"}`
  })
}

test "it's too late to take back a rise once a finished task has used its days" with scenarios {
  with_team(team => {
    team.send_fresh(team.mia, [lasts("design", 8)])
    team.send_fresh(team.ann, ran("design", december(7), december(16)))
    expect team.undo(team.mia, 2).status() == 201
    expect team.named(team.cy, [lasts("test", 7)]) == ["2 design"]
  })
}

// The task after `design` is made far too long.
const long_build: List<Change> = [lasts("build", 30)]

type Estimates = List<Length> where it.size <= 4

// Design takes 3 days when the launch is promised. It's given some estimates, and is then finished,
// and given some more.
test "a finished task's blame goes to the rises that it used, and to a report that overran" (
  earlier: Estimates,
  used: Length,
  later: Estimates,
) {
  var desk = launch_desk(), estimate = 3, raised_from = Map<Text, Int>()
  for days in earlier {
    desk.apply("mia", [lasts("design", days)])
    raised_from["{desk.revision} design"] = estimate
    estimate = days
  }

  var expected = named([], long_build, desk).filter(it => used > raised_from[it])
  desk.apply("ann", [
    started("design", january(4)),
    finished("design", january([4, 5, 6, 7, 8, 11][used - 1])),
  ])
  if used > estimate { expected.push("{desk.revision} design") }
  expect named([], long_build, desk) == expected

  for days in later {
    desk.apply("mia", [lasts("design", days)])
    expect named([], long_build, desk) == expected
  }
}

// Corrected finishes.

test "correcting an overrun that the promise allowed for is only named if it costs a day" {
  known = [
    started("design", january(4)),
    finished("design", january(8)),
    promise("launch", january(20), ["ship"]),
  ]
  expect named([known, [finished("design", january(each(7, 9)))]]).is_empty()
  expect named([known, [finished("design", january(11))]]) == ["3 design"]
}

test "an early finish that's cleared and recorded again is a correction, even within the estimate" {
  early = [
    started("design", january(4)),
    finished("design", january(4)),
    promise("launch", january(18), ["ship"]),
  ]
  clear = [cleared("design")]
  expect named([early, clear, [started("design", january(4)), finished("design", january(6))]])
    == ["4 design"]
}

// Holidays between its recorded dates.

test "a holiday that a finished task had room for isn't named, whichever came first"
    with scenarios {
  with_team(team => {
    is_added_first = each(false, true)
    if is_added_first { team.send_fresh(team.mia, [holiday(december(10))]) }
    team.send_fresh(team.ann, ran("design", december(9), december(15)))
    if not is_added_first { team.send_fresh(team.mia, [holiday(december(10))]) }
    expect team.named(team.bo, [lasts("build", 10)])
      == [if is_added_first { "3 design" } else { "2 design" }]
  })
}

test "one after that task is named" with scenarios {
  with_team(team => {
    team.send_fresh(team.ann, ran("design", december(9), december(15)))
    team.send_fresh(team.mia, [holiday(december(17))])
    expect team.named(team.bo, [lasts("build", 9)]) == ["2 design", "3 -"]
  })
}

test "and so is one that the task would have overrun without, whichever came first" with scenarios {
  with_team(team => {
    is_added_first = each(false, true)
    if is_added_first { team.send_fresh(team.mia, [holiday(december(10))]) }
    team.send_fresh(team.ann, ran("design", december(7), december(14)))
    if not is_added_first { team.send_fresh(team.mia, [holiday(december(10))]) }
    expect team.named(team.bo, [lasts("build", 11)]) == [if is_added_first { "2 -" } else { "3 -" }]
  })
}

test "if it had room for one of two, the one that was added first is named" with scenarios {
  with_team(team => {
    for day in [11, 10] { team.send_fresh(team.mia, [holiday(december(day))]) }
    team.send_fresh(team.ann, ran("design", december(7), december(14)))
    expect team.named(team.bo, [lasts("build", 11)]) == ["2 -"]
  })
}

test "if a rise made the room, that's named in the holiday's place" with scenarios {
  with_team(team => {
    team.send_fresh(team.ann, [lasts("design", 6)])
    team.send_fresh(team.mia, [holiday(december(10))])
    team.send_fresh(team.ann, ran("design", december(7), december(14)))
    expect team.named(team.bo, [lasts("build", 11)]) == ["2 design"]
  })
}

test "it's still named for another late chain, unless that had room too" with scenarios {
  with_team_and([task("docs", "cy", 10), link("test", "docs")], team => {
    team.send_fresh(team.ann, ran("design", december(9), december(15)))
    team.send_fresh(team.mia, [holiday(december(10))])
    has_finished = each(false, true)
    team.send_fresh(
      team.cy,
      if has_finished { ran("docs", december(8), december(21)) } else { [lasts("docs", 11)] },
    )
    expect team.named(team.cy, [lasts("test", 9)])
      == if has_finished { ["2 design", "4 docs"] } else { ["2 design", "3 -", "4 docs"] }
  })
}

test "a holiday isn't named for a task that ran on just that day, and met its date" {
  var desk = launch_desk()
  desk.apply("mia", [holiday(january(4))])
  desk.apply("ann", [started("design", january(4)), finished("design", january(4))])
  expect named([], long_build, desk).is_empty()
}

type Weekday = Int where 0 <= it <= 9  // from January 4

fn day_of(weekday: Int) -> Int { 4 + weekday + weekday / 5 * 2 }

type Weekdays = List<Weekday> where it.size <= 4

// Design is given an estimate, and runs between two weekdays. The holidays are added one by one,
// before or after that's recorded.
test "the holidays in a finished task that are named are just enough to have kept it to its estimate" (
  estimate: Length,
  one: Weekday,
  other: Weekday,
  days_off: Weekdays,
  is_recorded_first: Bool,
) {
  (first, last) = (min(one, other), max(one, other))
  record = [started("design", january(day_of(first))), finished("design", january(day_of(last)))]
  var desk = launch_desk(), inside = Map<Int, Text>()
  desk.apply("mia", [lasts("design", estimate)])
  if is_recorded_first { desk.apply("ann", record) }
  for day in days_off {
    desk.apply("mia", [holiday(january(day_of(day)))])
    if first <= day <= last { _ = inside.get_or_insert(day, "{desk.revision} -") }
  }

  if not is_recorded_first { desk.apply("ann", record) }

  // It was expected to finish on the third day.
  days_over = if last < 3 { 0 } else { last - first + 1 - estimate }
  found = named([], long_build, desk)
  expect inside.values().filter(it => found.has(it))
    == inside.values().first_items(max(days_over, 0))
  expect last < 3 or not found.is_empty()
}
