// Edits that were undone, or whose old values were retyped, before another was held.
import server/scenarios
import ./dates { december }
import ./plan { WorkingDays }
import ./sample { holiday, lasts, link, ran, started, task }
import ./team { with_crew, with_crew_and }

with scenarios

test "an estimate that was undone or retyped isn't named, even if the held edit raises it again" {
  with_crew(crew => {
    crew.send_fresh(crew.mia, [lasts("design", 8)])
    if each(true, false) {
      expect crew.undo(crew.mia, 2).status() == 201
    } else {
      crew.send_fresh(crew.mia, [lasts("design", 5)])
    }

    expect crew.named(crew.ann, [lasts("design", 12)]).is_empty()
  })
}

test "one that stands in part is named" {
  with_crew(crew => {
    for days in [8, 6] { crew.send_fresh(crew.mia, [lasts("design", days)]) }
    expect crew.named(crew.ann, [lasts("design", 12)]) == ["2 design"]
  })
}

test "a holiday that was undone isn't named when it's added again" {
  with_crew(crew => {
    crew.send_fresh(crew.mia, [holiday(december(10))])
    expect crew.undo(crew.mia, 2).status() == 201
    crew.send_fresh(crew.bo, [lasts("build", 11)])
    expect crew.named(crew.mia, [holiday(december(10))]) == ["4 build"]
  })
}

test "nor is a dependency" {
  with_crew(crew => {
    crew.send_fresh(crew.mia, [task("docs", "mia", 10)])
    crew.send_fresh(crew.mia, [link("build", "docs")])
    expect crew.undo(crew.mia, 3).status() == 201
    crew.send_fresh(crew.cy, [lasts("test", 6)])
    expect crew.named(crew.bo, [link("build", "docs")]) == ["2 docs", "5 test"]
  })
}

test "nor is the correction of a recorded date" {
  with_crew(crew => {
    crew.send_fresh(crew.ann, [started("design", december(7))])
    crew.send_fresh(crew.mia, [started("design", december(10))])
    expect crew.undo(crew.mia, 3).status() == 201
    expect crew.named(crew.ann, [started("design", december(16))]).is_empty()
  })
}

test "it's too late to take back a rise once a finished task has used its days" {
  with_crew(crew => {
    crew.send_fresh(crew.mia, [lasts("design", 8)])
    crew.send_fresh(crew.ann, ran("design", december(7), december(16)))
    expect crew.undo(crew.mia, 2).status() == 201
    expect crew.named(crew.cy, [lasts("test", 7)]) == ["2 design"]
  })
}

test "an undo is named for putting back a cut" {
  with_crew(crew => {
    crew.send_fresh(crew.ann, [lasts("design", 2)])
    expect crew.undo(crew.ann, 2).status() == 201
    expect crew.named(crew.bo, [lasts("build", 12)]) == ["3 design"]
  })
}

test "a new dependency on a task that was cut is named if that task is on the chain" {
  with_crew_and([task("docs", "ann", 12)], crew => {
    (days, chain, expected): (WorkingDays, Text, List<Text>) =
      each((10, `["docs","test"]`, ["3 test"]), (9, `["design","build","test"]`, []))
    crew.send_fresh(crew.ann, [lasts("docs", days)])
    crew.send_fresh(crew.cy, [link("test", "docs")])
    expect crew.named(crew.cy, [lasts("test", 10)]) == expected
    expect crew.shown(4).json_at("breaks.0.chain") == chain
  })
}
