// Edits that were undone, or whose old values were retyped, before another was held.
import server/scenarios
import ./dates { december }
import ./plan { WorkingDays }
import ./sample { holiday, lasts, link, started, task }
import ./team { with_team, with_team_and }

with scenarios

test "an estimate that was undone or retyped isn't named, even if the held edit raises it again" {
  with_team(team => {
    team.send_fresh(team.mia, [lasts("design", 8)])
    if each(true, false) {
      expect team.undo(team.mia, 2).status() == 201
    } else {
      team.send_fresh(team.mia, [lasts("design", 5)])
    }

    expect team.named(team.ann, [lasts("design", 12)]).is_empty()
  })
}

test "one that stands in part is named" {
  with_team(team => {
    for days in [8, 6] { team.send_fresh(team.mia, [lasts("design", days)]) }
    expect team.named(team.ann, [lasts("design", 12)]) == ["2 design"]
  })
}

test "a holiday that was undone isn't named when it's added again" {
  with_team(team => {
    team.send_fresh(team.mia, [holiday(december(10))])
    expect team.undo(team.mia, 2).status() == 201
    team.send_fresh(team.bo, [lasts("build", 11)])
    expect team.named(team.mia, [holiday(december(10))]) == ["4 build"]
  })
}

test "nor is a dependency" {
  with_team(team => {
    team.send_fresh(team.mia, [task("docs", "mia", 10)])
    team.send_fresh(team.mia, [link("build", "docs")])
    expect team.undo(team.mia, 3).status() == 201
    team.send_fresh(team.cy, [lasts("test", 6)])
    expect team.named(team.bo, [link("build", "docs")]) == ["2 docs", "5 test"]
  })
}

test "nor is the correction of a recorded date" {
  with_team(team => {
    team.send_fresh(team.ann, [started("design", december(7))])
    team.send_fresh(team.mia, [started("design", december(10))])
    expect team.undo(team.mia, 3).status() == 201
    expect team.named(team.ann, [started("design", december(16))]).is_empty()
  })
}

test "an undo is named for putting back a cut" {
  with_team(team => {
    team.send_fresh(team.ann, [lasts("design", 2)])
    expect team.undo(team.ann, 2).status() == 201
    expect team.named(team.bo, [lasts("build", 12)]) == ["3 design"]
  })
}

test "a new dependency on a task that was cut is named if that task is on the chain" {
  with_team_and([task("docs", "ann", 12)], team => {
    (days, chain, expected): (WorkingDays, Text, List<Text>) =
      each((10, `["docs","test"]`, ["3 test"]), (9, `["design","build","test"]`, []))
    team.send_fresh(team.ann, [lasts("docs", days)])
    team.send_fresh(team.cy, [link("test", "docs")])
    expect team.named(team.cy, [lasts("test", 10)]) == expected
    expect team.shown(4).json_at("breaks.0.chain") == chain
  })
}
