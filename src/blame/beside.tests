// Who is named for the delays on other chains than the one that sets a milestone's date.
import server/scenarios
import ../dates { december, january }
import ../desk { Desk }
import ../plan { Change, Plan, WorkingDays }
import ../sample { as_of, holiday, lasts, link, needs, promise, ran, started, task }
import ../team { with_plan, with_team, with_team_and }
import ./named { named, named_in }

// Chains that run side by side.

//   api (Ann) --> test (Cy)
//   ui (Bo) ---/
// Each takes 3 days unless it's told otherwise, which leaves three working days to spare.
fn side_by_side(api: WorkingDays = 3, tester: Name = "cy") -> List<Change> {
  [
    task("api", "ann", api),
    task("ui", "bo", 3),
    task("test", tester, 3, ["api", "ui"]),
    promise("launch", january(21), ["test"]),
  ]
}

// Who is named on that plan, with no server.
fn on_api_and_ui(edits: [List<Change>], held: [Change] = [lasts("test", 5)]) -> List<Text> {
  var desk = Desk { plan: Plan { start: january(11) } }
  desk.apply("mia", side_by_side(tester: "mia"), base: 0)
  named(edits, held, desk)
}

test "a delay beside the chain is named if it would still break the promise" with scenarios {
  with_plan("2027-01-11", side_by_side(), team => {
    (api, ui, forecast, expected): (WorkingDays, WorkingDays, Text, List<Text>) = each(
      (5, 5, "2027-01-22", ["2 api", "3 ui"]),
      (6, 5, "2027-01-25", ["2 api", "3 ui"]),
      (6, 4, "2027-01-25", ["2 api"]),
    )

    team.apply(team.ann, [lasts("api", api)])
    team.apply(team.bo, [lasts("ui", ui)])
    held = team.send(team.cy, [lasts("test", 5)])
    expect named_in(held) == expected
    expect held.text_at("breaks.0.forecast") == forecast
    expect held.json_at("breaks.0.chain") == `["api","test"]`
  })
}

test "nothing is named if the held edit would be as late by itself" with scenarios {
  with_plan("2027-01-11", side_by_side(api: 5), team => {
    team.apply(team.bo, [lasts("ui", 5)])
    held = team.send(team.cy, [lasts("test", 5)])
    expect named_in(held).is_empty()
    expect held.text_at("breaks.0.forecast") == "2027-01-22"
  })
}

test "a chain that's only late by a delay that it shares isn't named" with scenarios {
  plan = [
    task("spec", "ann", 1),
    task("api", "ann", 5, ["spec"]),
    task("ui", "bo", 3, ["spec"]),
    task("test", "cy", 2, ["api", "ui"]),
    promise("launch", january(21), ["test"]),
  ]

  with_plan("2027-01-11", plan, team => {
    team.apply(team.bo, [lasts("ui", 5)])
    team.apply(team.ann, [lasts("spec", 2)])
    held = team.send(team.cy, [lasts("test", 3)])
    expect named_in(held) == ["3 spec"]
    expect held.text_at("breaks.0.forecast") == "2027-01-22"
  })
}

test "each of a milestone's own tasks can be named" with scenarios {
  plan = [task("api", "ann", 3), task("ui", "bo", 3), promise("launch", january(15), ["api", "ui"])]
  with_plan("2027-01-11", plan, team => {
    team.apply(team.ann, [lasts("api", 5)])
    team.apply(team.bo, [lasts("ui", 5)])
    held = team.send(team.mia, [holiday(january(13))])
    expect named_in(held) == ["2 api", "3 ui"]
    expect held.text_at("breaks.0.forecast") == "2027-01-18"
  })
}

test "parallel overruns, late starts and new tasks are named too" {
  expect on_api_and_ui([ran("api", january(11), january(15)), ran("ui", january(11), january(15))])
    == ["2 api", "3 ui"]
  expect on_api_and_ui([ran("api", january(11), january(15)), ran("ui", january(11), january(14))])
    == ["2 api"]
  expect on_api_and_ui([[started("api", january(13))], [started("ui", january(13))]])
    == ["2 api", "3 ui"]
  expect on_api_and_ui([[started("api", january(13))], [started("ui", january(12))]]) == ["2 api"]

  api = [lasts("api", 6)]
  expect on_api_and_ui([api, [task("art", "bo", 5)], [link("test", "art")]])
    == ["2 api", "3 art", "4 test"]
  expect on_api_and_ui([api, [task("art", "bo", 4)], [link("test", "art")]]) == ["2 api"]
}

test "parallel rises stay named as the work is reported" {
  reports = [
    ran("api", january(11), january(15)),
    ran("ui", january(11), january(15)),
    [started("test", january(18))],
  ].filter(_ => each(true, false))
  expect on_api_and_ui([[lasts("api", 5)], [lasts("ui", 5)]] + reports) == ["2 api", "3 ui"]
}

test "an edit shows its task on the chain, or else its earliest, with ties going by name" {
  expect on_api_and_ui([[lasts("api", 6), lasts("ui", 5)]]) == ["2 api"]
  expect on_api_and_ui([[lasts("api", 6)], [lasts("ui", 5), lasts("test", 4)]])
    == ["2 api", "3 test"]

  art = [task("art", "bo", 5), link("test", "art")]
  expect on_api_and_ui([[lasts("api", 7)], [lasts("ui", 6)] + art]) == ["2 api", "3 art"]
  expect on_api_and_ui([[lasts("api", 5)], [holiday(january(12)), lasts("ui", 5)]])
    == ["2 api", "3 ui"]
}

test "a chain that's only late by a new holiday isn't named" {
  expect on_api_and_ui([[lasts("api", 5)], [lasts("ui", 4)], [holiday(january(12))]])
    == ["2 api", "4 -"]
}

test "a holiday that only a late chain beside the first one meets is named" {
  expect on_api_and_ui([[started("api", january(18))], [lasts("ui", 5)], [holiday(january(12))]])
    == ["2 api", "3 ui", "4 -"]
}

test "a rise is undone to the lowest estimate before it" {
  edits: List<List<Change>> = [
    [lasts("test", 1)],
    [lasts("test", 3)],
    [lasts("api", 6)],
    [lasts("ui", 5)],
  ]
  expect on_api_and_ui(edits, [holiday(january(12)), holiday(january(13))]) == ["3 test", "4 api"]
}

test "an estimate that the held edit restates counts toward what it would do by itself" {
  expect on_api_and_ui([[lasts("api", 5)], [lasts("ui", 5)]], [lasts("api", 5), lasts("test", 5)])
    == ["2 api"]
}

test "parallel delays from before the latest promise are named if the edit was harmless on its base" {
  edits: List<List<Change>> = [
    [lasts("api", 5)],
    [lasts("ui", 5)],
    [promise("launch", january(20), ["test"])],
  ]
  expect on_api_and_ui(edits) == ["2 api", "3 ui", "4 -"]
  expect on_api_and_ui(edits, [lasts("test", 7)]).is_empty()
}

test "other chains are judged from the status date" {
  // Only with the status date does a day more for `ui` miss the promise.
  rises: List<List<Change>> = [[lasts("api", 5)], [lasts("ui", 4)]]
  expect on_api_and_ui(rises) == ["2 api"]
  expect on_api_and_ui(rises + [[as_of(january(12))]]) == ["2 api", "3 ui", "4 api"]
}

test "a rise beside the chain isn't named if the status date would hold its task back anyway" {
  edits: List<List<Change>> = [[lasts("api", 7)], [lasts("ui", 5), started("ui", january(11))]]
  expect on_api_and_ui(edits + [[started("api", january(11)), as_of(january(14))]])
    == ["2 api", "3 ui"]
  expect on_api_and_ui(edits + [[started("api", january(11)), as_of(january(each(15, 18)))]])
    == ["2 api"]
}

test "another chain names neither the status date, nor a holiday before it" {
  edits: List<List<Change>> = [
    [started("api", january(18))],
    [lasts("ui", 4)],
    [holiday(january(12))],
    [as_of(january(14))],
  ]
  expect on_api_and_ui(edits) == ["2 api", "3 ui"]
}

// The tasks before one that started later than it could have.

test "a start that's a day late doesn't hide the rise or the overrun before it" with scenarios {
  with_team(team => {
    team.send_fresh(
      team.ann,
      if each(true, false) {
        [lasts("design", 9)]
      } else {
        ran("design", december(7), december(17))
      },
    )
    team.send_fresh(team.bo, [started("build", december(21))])
    held = team.send(team.cy, [lasts("test", 6)], base: each(1, 3))
    expect named_in(held) == ["2 design", "3 build"]
    expect held.text_at("breaks.0.forecast") == "2027-01-04"
    expect held.json_at("breaks.0.chain") == `["build","test"]`
  })
}

test "they aren't named if a prompt start would have kept the promise" with scenarios {
  with_team(team => {
    team.send_fresh(team.ann, [lasts("design", 6)])
    team.send_fresh(team.bo, [started("build", december(21))])
    held = team.send(team.cy, [lasts("test", 5)], team.revision())
    expect named_in(held) == ["3 build"]
    expect held.text_at("breaks.0.forecast") == "2027-01-01"
  })
}

test "the delays after the start count toward missing it" with scenarios {
  with_team(team => {
    team.send_fresh(team.ann, [lasts("design", 7)])
    team.send_fresh(team.bo, [started("build", december(17))])
    team.send_fresh(team.bo, [lasts("build", 7)])
    expect team.named(team.cy, [lasts("test", 6)]) == ["2 design", "3 build", "4 build"]
    expect team.named(team.cy, [lasts("test", 5)]) == ["3 build", "4 build"]
  })
}

test "two late starts hide nothing either" with scenarios {
  with_team(team => {
    team.send_fresh(team.ann, [lasts("design", 7)])
    team.send_fresh(team.bo, [started("build", december(17))])
    team.send_fresh(team.cy, [started("test", december(25))])
    expect team.named(team.cy, [lasts("test", 8)]) == ["2 design", "3 build", "4 test"]
  })
}

test "nor does one that's itself held" with scenarios {
  with_team(team => {
    team.send_fresh(team.ann, [lasts("design", 9)])
    team.send_fresh(team.cy, [lasts("test", 6)], 202)
    expect team.accept(3).status() == 200
    expect team.named(team.bo, [started("build", december(21))]) == ["2 design", "3 test"]
  })
}

test "a holiday before the start is such a delay, even if the task waits for nothing"
    with scenarios {
  with_team(team => {
    team.send_fresh(team.mia, [holiday(december(7))])
    (name, day) = each(("design", 9), ("build", 16))
    team.send_fresh(team.mia, [started(name, december(day))])
    expect team.named(team.cy, [lasts("test", 9)]) == ["2 -", "3 {name}"]
    expect team.named(team.cy, [lasts("test", 8)]) == ["3 {name}"]
  })
}

test "each late chain before the start is named, and so is one before a late start beside it"
    with scenarios {
  others = [task("study", "cy", 5), task("docs", "cy", 5, ["study"]), link("test", "docs")]
  with_team_and(others + [task("art", "bo", 5), link("build", "art")], team => {
    for name in ["design", "art", "study"] { team.send_fresh(team.mia, [lasts(name, 9)]) }
    for name in ["build", "docs"] { team.send_fresh(team.mia, [started(name, december(21))]) }
    expect team.named(team.cy, [lasts("test", 6)])
      == ["2 design", "3 art", "4 study", "5 build", "6 docs"]
  })
}

test "a task that the status date sets still hides what came before it" with scenarios {
  with_team(team => {
    team.send_fresh(team.ann, [lasts("design", 9)])
    team.send_fresh(team.bo, [started("build", december(21))])
    team.send_fresh(team.mia, [as_of(december(28))])
    expect team.named(team.cy, [lasts("test", 6)]) == ["4 build"]
  })
}

test "a report of days left is named behind a late start, and a status date that sets nothing isn't"
    with scenarios {
  with_team(team => {
    team.send_fresh(team.ann, [
      started("design", december(7)),
      needs("design", 4, from: december(14)),
    ])
    team.send_fresh(team.bo, [started("build", december(21))])
    team.send_fresh(team.mia, [as_of(december(22))])
    held = team.send(team.cy, [lasts("test", 6)], team.revision())
    expect named_in(held) == ["2 design", "3 build"]
    expect held.text_at("breaks.0.forecast") == "2027-01-04"
    expect held.json_at("breaks.0.chain") == `["build","test"]`
  })
}
