// Who is named for the delays on the chain that sets a milestone's date.
import server/scenarios
import ../dates { december, january }
import ../plan { Change, WorkingDays }
import ../sample {
  as_of, cleared, finished, holiday, lasts, link, no_holiday, promise, started, task,
}
import ../team { with_team, with_team_and }
import ./named { breach_after, named, named_for, named_in }

// Estimates, dependencies and holidays.

test "an edit that's too much by itself has no company" {
  expect named([]).is_empty() and breach_after([]).chain == ["design", "build", "ship"]
}

test "each edit that lengthened the chain is named, and one off the chain isn't" {
  expect named([
    [lasts("design", 4)],
    [lasts("docs", 3)],
    [lasts("build", 6)],
    [lasts("design", 5)],
  ]) == ["2 design", "4 build", "5 design"]
}

test "an edit that moved no milestone is named once its task is on the chain" {
  found = breach_after([[lasts("docs", 4)], [lasts("build", 6)]], [lasts("docs", 9)])
  expect found.chain == ["design", "docs", "ship"] and named_for(found) == ["2 docs"]
}

test "an edit that only used up its own slack isn't named" {
  expect named([[lasts("docs", 5)]]).is_empty()
  expect named([[task("x", "bo", 5, ["design"]), link("ship", "x")]]).is_empty()
}

test "new tasks and links are named" {
  found = breach_after([[task("test", "bo", 1, ["build"])], [link("ship", "test")]])
  expect found.chain == ["design", "build", "test", "ship"]
  expect named_for(found) == ["2 test", "3 ship"]
}

test "a holiday is named only if it takes a working day from the chain" {
  found = breach_after([
    [holiday(january(1)), holiday(january(9)), holiday(january(29))],
    [holiday(january(5))],
    [holiday(january(12))],
    [no_holiday(january(5))],
  ])
  expect named_for(found) == ["4 -"]
}

test "a new dependency on a task that was cut is named if that task is on the chain"
    with scenarios {
  with_team_and([task("docs", "ann", 12)], team => {
    (days, chain, expected): (WorkingDays, Text, List<Text>) =
      each((10, `["docs","test"]`, ["3 test"]), (9, `["design","build","test"]`, []))
    team.send_fresh(team.ann, [lasts("docs", days)])
    team.send_fresh(team.cy, [link("test", "docs")])
    expect team.named(team.cy, [lasts("test", 10)]) == expected
    expect team.shown(4).json_at("breaks.0.chain") == chain
  })
}

// Recorded dates.

test "whoever started as soon as they could isn't blamed for the wait" {
  expect named([[lasts("design", 5)], [started("build", january(11))]]) == ["2 design"]
  expect named([[lasts("design", 4)], [started("build", january(12))]]) == ["2 design", "3 build"]
}

test "nothing before a date that was met is named" {
  found = breach_after([
    [holiday(january(5))],
    [started("design", january(4)), finished("design", january(6))],
  ])
  expect found.together_with.is_empty()
  expect breach_after([[started("build", january(7))]]).chain == ["build", "ship"]
}

// Building ends on Friday the 15th, so shipping starts on the Monday either way. The docs are only
// named because they'd still be late if building weren't.
test "finishing on a Saturday holds up no more than finishing on the Friday" {
  docs = [started("docs", january(7)), finished("docs", january(each(15, 16)))]
  expect breach_after([[lasts("build", 7)], docs]).chain == ["design", "build", "ship"]
  expect named([[lasts("build", 7)], docs]) == ["2 build", "3 docs"]
  expect named([[lasts("build", 7), promise("launch", january(20), ["ship"])], docs]).is_empty()
}

test "correcting a start from a Saturday to the Monday isn't named" {
  expect named([
    [started("build", january(9))],
    [started("build", january(11))],
    [started("build", january(12))],
  ]) == ["4 build"]
}

test "clearing an early finish that the promise relied on is named" {
  early = [started("design", january(4)), finished("design", january(4))]
  clear = [cleared("design")]
  expect named([early + [promise("launch", january(18), ["ship"])], clear]) == ["3 design"]
  expect named([early, clear]).is_empty()
}

// Edits that were undone, or whose old values were retyped.

test "a rise that was taken back isn't named, but one that partly stands is" {
  expect named([[lasts("build", 7)], [lasts("build", 5)]]).is_empty()
  expect named([[lasts("build", 7)], [lasts("build", 6)]]) == ["2 build"]
  expect named([[lasts("build", 3)], [lasts("build", 5)]]) == ["3 build"]
}

test "an estimate that was undone or retyped isn't named, even if the held edit raises it again"
    with scenarios {
  with_team(team => {
    team.send_fresh(team.mia, [lasts("design", 8)])
    if each(true, false) {
      expect team.undo(team.mia, 2).status() == 201
    } else {
      team.send_fresh(team.mia, [lasts("design", 5)])
    }

    expect team.named(team.ann, [lasts("design", 12)]).is_empty()
  })
}

test "one that stands in part is named" with scenarios {
  with_team(team => {
    for days in [8, 6] { team.send_fresh(team.mia, [lasts("design", days)]) }
    expect team.named(team.ann, [lasts("design", 12)]) == ["2 design"]
  })
}

test "a holiday that was undone isn't named when it's added again" with scenarios {
  with_team(team => {
    team.send_fresh(team.mia, [holiday(december(10))])
    expect team.undo(team.mia, 2).status() == 201
    team.send_fresh(team.bo, [lasts("build", 11)])
    expect team.named(team.mia, [holiday(december(10))]) == ["4 build"]
  })
}

test "nor is a dependency" with scenarios {
  with_team(team => {
    team.send_fresh(team.mia, [task("docs", "mia", 10)])
    team.send_fresh(team.mia, [link("build", "docs")])
    expect team.undo(team.mia, 3).status() == 201
    team.send_fresh(team.cy, [lasts("test", 6)])
    expect team.named(team.bo, [link("build", "docs")]) == ["2 docs", "5 test"]
  })
}

test "nor is the correction of a recorded date" with scenarios {
  with_team(team => {
    team.send_fresh(team.ann, [started("design", december(7))])
    team.send_fresh(team.mia, [started("design", december(10))])
    expect team.undo(team.mia, 3).status() == 201
    expect team.named(team.ann, [started("design", december(16))]).is_empty()
  })
}

test "an undo is named for putting back a cut" with scenarios {
  with_team(team => {
    team.send_fresh(team.ann, [lasts("design", 2)])
    expect team.undo(team.ann, 2).status() == 201
    expect team.named(team.bo, [lasts("build", 12)]) == ["3 design"]
  })
}

// The status date.

test "a status date is named with the task that it held back" with scenarios {
  with_team(team => {
    team.apply(team.mia, [as_of(december(14))])
    held = team.send(team.cy, [lasts("test", 5)])
    expect named_in(held) == ["2 design"]
    expect held.text_at("breaks.0.forecast") == "2027-01-01"
    expect held.json_at("breaks.0.chain") == `["design","build","test"]`
    expect held.json_at("breaks.0.together_with.0.was_seen") == "false"
  })
}

test "the chain begins at that task, and only the last status date is named" with scenarios {
  with_team(team => {
    team.apply(team.ann, [lasts("design", 6)])
    team.apply(team.ann, [started("design", december(7)), finished("design", december(14))])
    for day in [17, 18] { team.apply(team.mia, [as_of(december(day))]) }
    held = team.send(team.cy, [lasts("test", 6)])
    expect named_in(held) == ["5 build"]
    expect held.text_at("breaks.0.forecast") == "2027-01-01"
    expect held.json_at("breaks.0.chain") == `["build","test"]`
  })
}

const long_ship: List<Change> = [lasts("ship", 20)]

fn named_of_dates(days: [Int]) -> List<Text> {
  named(days.map(day => List.filled(1, as_of(january(day)))), long_ship)
}

test "a status date that was taken back isn't named, but one that partly stands is" {
  expect named_of_dates([6, 4]).is_empty()
  expect named_of_dates([6, 8, 6]) == ["2 design"]
  expect named_of_dates([6, 8, 7]) == ["3 design"]
  expect named_of_dates([8, 5, 6]) == ["4 design"]
  expect named_of_dates([6, 6]) == ["2 design"]
}

test "a status date isn't named unless its task is later than it was at the promise" {
  // The 9th is a Saturday.
  promised = [as_of(january(9)), promise("launch", january(29), ["ship"])]
  expect named([promised, [as_of(january(11))], [lasts("design", 4)]], long_ship) == ["4 design"]
  expect named([promised, [as_of(january(12))]], long_ship) == ["3 design"]
  expect named([[as_of(january(6))], [task("study", "ann", 1), link("design", "study")]], long_ship)
    == ["3 study"]
}

test "a status date since the base is named if the edit was harmless there" {
  expect named(
    [[as_of(january(6))], [promise("launch", january(20), ["ship"])]],
    [lasts("ship", 4)],
  ) == ["2 design"]
}

test "a held status date is put down to rises, and never to an earlier status date" {
  edits: List<List<Change>> = [[as_of(january(5))], [lasts("build", 6)]]
  expect named(edits, each([as_of(january(12))], [as_of(january(5)), lasts("ship", 20)]))
    == ["3 build"]
}

test "a started task's estimate and start are only named until its duration has run out" {
  edits: List<List<Change>> = [[lasts("design", 4)], [started("design", january(5))]]
  expect named(edits + [[as_of(january(8))]], long_ship) == ["2 design", "3 design"]
  expect named(edits + [[as_of(january(11))]], long_ship) == ["4 design"]
}

test "neither a new dependency of that task is named, nor a holiday before the status date" {
  study = [
    task("study", "ann", 1),
    link("design", "study"),
    started("study", january(4)),
    finished("study", january(4)),
  ]
  expect named(
    [study, [holiday(january(6))], [as_of(january(7))], [holiday(january(7))]],
    long_ship,
  ) == ["4 design", "5 -"]
  expect named(
    [[started("design", january(4))], [holiday(january(5))], [as_of(january(11))]],
    long_ship,
  ) == ["4 design"]
}

test "a recorded date is blamed even if the status date had forecast it" {
  expect named([[as_of(january(6))], [started("design", january(6))]], long_ship) == ["3 design"]
  expect named(
    [[started("design", january(4))], [as_of(january(8))], [finished("design", january(8))]],
    long_ship,
  ) == ["4 design"]
  expect named(
    [
      [as_of(january(6)), promise("launch", january(20), ["ship"])],
      [started("design", january(6))],
    ],
    long_ship,
  ).is_empty()
}

test "clearing a finish that the promise relied on is named along with the status date" {
  done = [
    started("design", january(4)),
    finished("design", january(6)),
    promise("launch", january(20), ["ship"]),
  ]
  reopened = [cleared("design"), started("design", january(4))]
  expect named([done, [as_of(january(7))], reopened], long_ship) == ["3 design", "4 design"]
}

test "nobody is named for ending the presumption that a task is over" {
  promised = [
    as_of(january(7)),
    started("build", january(7)),
    promise("launch", january(20), ["docs"]),
  ]
  expect named([promised, [cleared("build")]], [lasts("docs", 20)]).is_empty()
}

test "a chain goes on through a task that's presumed over" {
  expect named(
    [[lasts("design", 4)], [started("build", january(8))], [as_of(january(11))]],
    long_ship,
  ) == ["2 design"]
}

test "holidays that fill the time until the status date are named in its place" {
  expect named([[as_of(january(5))], [holiday(january(4))]], long_ship) == ["3 -"]
}
