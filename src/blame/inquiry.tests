// How far back blame goes, and what a reply shows of it.
import server/scenarios
import ../dates { december, january }
import ../desk { launch_desk }
import ../plan { Change }
import ../sample { cleared, finished, lasts, no_promise, promise, started, task }
import ../team { with_plan, with_team_and }
import ./named { named, named_for, named_in }

test "edits from before the latest promise aren't named" {
  expect named([
    [lasts("design", 4)],
    [promise("launch", january(20), ["ship"])],
    [lasts("build", 6)],
  ]) == ["4 build"]
  expect named([[lasts("design", 4)]], [promise("launch", january(14), ["ship"])]).is_empty()
}

// Eight days of building were harmless at revision 1, which is the last edit's base.
test "a promise that was made harder since the base is named, if it still is" {
  (build, dropped) = (lasts("build", 8), no_promise("launch"))
  due = [15, 18, 22].map(day => promise("launch", january(day), ["ship"]))
  expect named([[due[1]], [due[0]]], [build]) == ["2 -", "3 -"]
  expect named([[due[1]], [due[0]], [due[1]]], [build]) == ["2 -"]
  expect named([[due[0]], [due[2]], [due[1]]], [build]) == ["4 -"]
  expect named([[due[0]], [dropped], [due[1]]], [build]) == ["4 -"]
  expect named([[promise("beta", january(15), ["build"])]], [build]) == ["2 -"]
}

test "giving a milestone the task that makes it late is named" {
  var desk = launch_desk()
  desk.apply("bo", [task("blog", "bo", 1)])
  desk.apply("mia", [promise("launch", january(19), ["ship", "blog"])])
  desk.apply("mia", [promise("launch", january(19), ["ship", "blog", "docs"])])
  found = desk.assess("bo", [lasts("blog", 20)], base: 2).breaks[0]
  expect named_for(found) == ["3 -"]

  // His edit can't be made on revision 1, which lacks the task, so it wasn't harmless there.
  expect desk.assess("bo", [lasts("blog", 20)], base: 1).breaks[0].together_with.is_empty()
}

test "a promise that would have been kept on its base names what others have done since" {
  var desk = launch_desk()
  desk.apply("ann", [lasts("design", 4)])
  base = each(1, 2)
  found = desk.assess("mia", [promise("launch", january(14), ["ship"])], base).breaks[0]
  expect named_for(found) == if base == 1 { ["2 design"] } else { [] }
}

test "taking back time that the base had gained is named" {
  (gain, loss, delayed): (List<Change>, Change, Name) = each(
    ([started("design", january(4)), finished("design", january(5))], cleared("design"), "design"),
    ([lasts("design", 2)], started("build", january(7)), "build"),
  )

  var desk = launch_desk()
  desk.apply("mia", gain)
  desk.apply("mia", [loss])
  found = desk.assess("bo", [lasts("build", 9)], base: 2).breaks[0]
  expect named_for(found) == ["3 {delayed}"]
}

test "a delay is still named after the milestone has been given another task" with scenarios {
  plan = [
    task("a", "ann", 3),
    task("b", "bo", 3, ["a"]),
    task("x", "mia", 1),
    promise("m", january(21), ["b"]),
  ]

  with_plan("2027-01-11", plan, team => {
    team.apply(team.ann, [lasts("a", 5)])
    team.apply(team.mia, [promise("m", january(21), ["b", "x"])])
    held = team.send(team.bo, [lasts("b", 5)])
    expect held.status() == 202
    expect held.json_at("breaks.0.together_with")
      == `[{"number":2,"author":"ann","was_seen":false,"task":"a"}]`
  })
}

test "bringing a promise forward is named, unless the edit would have broken it anyway"
    with scenarios {
  with_plan("2027-01-11", [task("a", "ann", 3), promise("m", january(22), ["a"])], team => {
    team.apply(team.mia, [promise("m", january(14), ["a"])])
    held = team.send(team.ann, [lasts("a", 6)])
    expect held.status() == 202
    expect held.json_at("breaks.0.together_with")
      == `[{"number":2,"author":"mia","was_seen":false}]`
    expect team.mia.get("{team.project}/edits/3").json_at("breaks") == held.json_at("breaks")
    expect named_in(team.send(team.ann, [lasts("a", 11)])).is_empty()
  })
}

test "each broken promise names the delays on its own chain" with scenarios {
  beta = promise("beta", december(23), ["build"])
  with_team_and([beta], team => {
    team.send_fresh(team.ann, [lasts("design", 7)])
    team.send_fresh(team.cy, [lasts("test", 6)])
    held = team.send(team.bo, [lasts("build", 7)], team.revision())
    expect named_in(held) == ["2 design", "3 test"]
    expect held.text_at("breaks.0.forecast") == "2027-01-01"
    expect held.text_at("breaks.0.milestone") == "launch" and held.int_at("breaks.size") == 2
    expect held.text_at("breaks.1.milestone") == "beta"
    expect held.text_at("breaks.1.forecast") == "2026-12-24"
    expect held.json_at("breaks.1.together_with")
      == `[{"number":2,"author":"ann","was_seen":true,"task":"design"}]`
  })
}

test "each named edit says whether the author had seen it" {
  var desk = launch_desk()
  desk.apply("ann", [lasts("design", 4)])
  desk.apply("mia", [lasts("ship", 2)])
  desk.apply("bo", [lasts("build", 6)])
  found = desk.assess("bo", [lasts("build", 7)], base: 2).breaks[0].together_with
  expect found.map(it => (it.author, it.was_seen)) == [("ann", true), ("mia", false), ("bo", true)]
}

test "once a reply is full, it leaves out other chains and the rises in finished tasks" {
  var desk = launch_desk()
  for change in [lasts("design", 4), lasts("build", 7), lasts("docs", 6), lasts("docs", 7)] {
    desk.apply("mia", [change])
  }

  desk.apply("mia", [started("design", january(4)), finished("design", january(7))])
  held = [lasts("ship", 9)]
  after = desk.assess("mia", held).after
  evidence = Evidence(after, desk.history(), held)
  var inquiry = Inquiry(evidence)
  inquiry.room = 7

  // Each trace stands for one of several late milestones.
  expected: List<List<Int>> = [[2, 3, 4, 5], [2, 3, 5], [3]]
  for numbers in expected {
    found = inquiry.trace("launch", desk.history().baseline("launch"), none)
    expect found.causes.map(it => it.stamp.number) == numbers
  }
}
