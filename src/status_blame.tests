// Who is named in a project that has a status date.
import server/scenarios
import ./blame/named { named, named_in }
import ./dates { december, january }
import ./plan { Change }
import ./sample { as_of, cleared, finished, holiday, lasts, link, promise, started, task }
import ./team { with_team }

test "a status date is named with the task that it held back" with scenarios {
  with_team(team => {
    team.apply(team.mia, [as_of(december(14))])
    held = team.send(team.cy, [lasts("test", 5)])
    expect named_in(held) == ["2 design"]
    expect held.text_at("breaks.0.forecast") == "2027-01-01"
    expect held.json_at("breaks.0.chain") == `["design","build","test"]`
    expect held.json_at("breaks.0.together_with.0.was_seen") == "false"
  })
}

test "the chain begins at that task, and only the last status date is named" with scenarios {
  with_team(team => {
    team.apply(team.ann, [lasts("design", 6)])
    team.apply(team.ann, [started("design", december(7)), finished("design", december(14))])
    for day in [17, 18] { team.apply(team.mia, [as_of(december(day))]) }
    held = team.send(team.cy, [lasts("test", 6)])
    expect named_in(held) == ["5 build"]
    expect held.text_at("breaks.0.forecast") == "2027-01-01"
    expect held.json_at("breaks.0.chain") == `["build","test"]`
  })
}

const long_ship: List<Change> = [lasts("ship", 20)]

fn named_of_dates(days: [Int]) -> List<Text> {
  named(days.map(day => List.filled(1, as_of(january(day)))), long_ship)
}

test "a status date that was taken back isn't named, but one that partly stands is" {
  expect named_of_dates([6, 4]).is_empty()
  expect named_of_dates([6, 8, 6]) == ["2 design"]
  expect named_of_dates([6, 8, 7]) == ["3 design"]
  expect named_of_dates([8, 5, 6]) == ["4 design"]
  expect named_of_dates([6, 6]) == ["2 design"]
}

test "a status date isn't named unless its task is later than it was at the promise" {
  // The 9th is a Saturday.
  promised = [as_of(january(9)), promise("launch", january(29), ["ship"])]
  expect named([promised, [as_of(january(11))], [lasts("design", 4)]], long_ship) == ["4 design"]
  expect named([promised, [as_of(january(12))]], long_ship) == ["3 design"]
  expect named([[as_of(january(6))], [task("study", "ann", 1), link("design", "study")]], long_ship)
    == ["3 study"]
}

test "a status date since the base is named if the edit was harmless there" {
  expect named(
    [[as_of(january(6))], [promise("launch", january(20), ["ship"])]],
    [lasts("ship", 4)],
  ) == ["2 design"]
}

test "a held status date is put down to rises, and never to an earlier status date" {
  edits: List<List<Change>> = [[as_of(january(5))], [lasts("build", 6)]]
  expect named(edits, each([as_of(january(12))], [as_of(january(5)), lasts("ship", 20)]))
    == ["3 build"]
}

test "a started task's estimate and start are only named until its duration has run out" {
  edits: List<List<Change>> = [[lasts("design", 4)], [started("design", january(5))]]
  expect named(edits + [[as_of(january(8))]], long_ship) == ["2 design", "3 design"]
  expect named(edits + [[as_of(january(11))]], long_ship) == ["4 design"]
}

test "neither a new dependency of that task is named, nor a holiday before the status date" {
  study = [
    task("study", "ann", 1),
    link("design", "study"),
    started("study", january(4)),
    finished("study", january(4)),
  ]
  expect named(
    [study, [holiday(january(6))], [as_of(january(7))], [holiday(january(7))]],
    long_ship,
  ) == ["4 design", "5 -"]
  expect named(
    [[started("design", january(4))], [holiday(january(5))], [as_of(january(11))]],
    long_ship,
  ) == ["4 design"]
}

test "a recorded date is blamed even if the status date had forecast it" {
  expect named([[as_of(january(6))], [started("design", january(6))]], long_ship) == ["3 design"]
  expect named(
    [[started("design", january(4))], [as_of(january(8))], [finished("design", january(8))]],
    long_ship,
  ) == ["4 design"]
  expect named(
    [
      [as_of(january(6)), promise("launch", january(20), ["ship"])],
      [started("design", january(6))],
    ],
    long_ship,
  ).is_empty()
}

test "clearing a finish that the promise relied on is named along with the status date" {
  done = [
    started("design", january(4)),
    finished("design", january(6)),
    promise("launch", january(20), ["ship"]),
  ]
  reopened = [cleared("design"), started("design", january(4))]
  expect named([done, [as_of(january(7))], reopened], long_ship) == ["3 design", "4 design"]
}

test "nobody is named for ending the presumption that a task is over" {
  promised = [
    as_of(january(7)),
    started("build", january(7)),
    promise("launch", january(20), ["docs"]),
  ]
  expect named([promised, [cleared("build")]], [lasts("docs", 20)]).is_empty()
}

test "a chain goes on through a task that's presumed over" {
  expect named(
    [[lasts("design", 4)], [started("build", january(8))], [as_of(january(11))]],
    long_ship,
  ) == ["2 design"]
}

test "holidays that fill the time until the status date are named in its place" {
  expect named([[as_of(january(5))], [holiday(january(4))]], long_ship) == ["3 -"]
}
