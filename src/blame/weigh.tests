// Edits that both add time to a chain and take some off it.
import server/scenarios { kill, start }
import ../dates { december }
import ../plan { Change }
import ../sample { as_of, holiday, lasts, link, no_holiday, ran, removal, started, task, unlink }
import ../team { with_team, with_team_and }
import ./named { named_in }

with scenarios

fn moved() -> List<Change> { [lasts("design", 7), lasts("build", 3)] }

fn split() -> List<Change> {
  [
    lasts("build", 3),
    task("review", "bo", 2, ["build"]),
    link("test", "review"),
    unlink("test", "build"),
  ]
}

fn swapped() -> List<Change> {
  [
    unlink("build", "design"),
    link("design", "build"),
    unlink("test", "build"),
    link("test", "design"),
  ]
}

test "an edit that shortened the chain isn't named" {
  with_team(team => {
    team.send_fresh(team.mia, [lasts("design", 6), lasts("build", 1)])
    expect team.named(team.cy, [lasts("test", 13)]).is_empty()
  })
}

test "nor is one that moves days, splits a task or swaps two" {
  with_team(team => {
    team.send_fresh(team.mia, each(moved(), split(), swapped()))
    expect team.named(team.cy, [lasts("test", 10)]).is_empty()
  })
}

test "nor one that moves a holiday, even again or inside a finished task" {
  with_team_and([holiday(december(10))], team => {
    if each(false, true) {
      team.send_fresh(team.ann, ran("design", december(7), december(14)))
    }

    team.send_fresh(team.mia, [no_holiday(december(10)), holiday(december(11))])
    expect team.named(team.cy, [lasts("test", 10)]).is_empty()
    team.send_fresh(team.mia, [no_holiday(december(11)), holiday(december(9))])
    expect team.named(team.cy, [lasts("test", 10)]).is_empty()
  })
}

test "nor one that renames a task, merges two, or makes up for its own late start" {
  with_team(team => {
    team.send_fresh(
      team.mia,
      each(
        [
          task("spec", "ann", 5),
          link("build", "spec"),
          unlink("build", "design"),
          removal("design"),
        ],
        [lasts("build", 10), unlink("build", "design"), removal("design")],
        [started("design", december(9)), lasts("design", 3)],
        ran("design", december(7), december(15)) + [lasts("build", 3)],
        ran("design", december(7), december(9)) + [lasts("build", 7)],
        [as_of(december(9)), lasts("build", 3)],
      ),
    )

    expect team.named(team.cy, [lasts("test", 10)]).is_empty()
  })
}

test "one that added more than it took off is named, and another edit's cut excuses nothing" {
  with_team(team => {
    if each(true, false) {
      team.send_fresh(team.mia, [lasts("design", 8), lasts("build", 4)])
      expect team.named(team.cy, [lasts("test", 8)]) == ["2 design"]
      team.send_fresh(team.ann, [lasts("design", 6)])
    } else {
      team.send_fresh(team.ann, [lasts("design", 7)])
      team.send_fresh(team.bo, [lasts("build", 3)])
    }

    expect team.named(team.cy, [lasts("test", 10)]) == ["2 design"]
  })
}

test "a cut only counts if it took time off that chain" {
  with_team_and([task("docs", "ann", 3), link("build", "docs"), holiday(december(10))], team => {
    team.send_fresh(team.ann, ran("design", december(7), december(14)))
    cut = each(
      lasts("docs", 1),
      unlink("build", "docs"),
      lasts("design", 2),
      no_holiday(december(10)),
    )
    team.send_fresh(team.mia, [lasts("build", 6), cut])
    expect team.named(team.cy, [lasts("test", 10)]).has("3 build")
  })
}

test "nor does it count for a task that the status date holds back anyway" {
  with_team(team => {
    team.send_fresh(team.mia, [started("design", december(7)), as_of(december(14))])
    team.send_fresh(team.mia, [lasts("design", 3), lasts("build", 6)])
    expect team.named(team.cy, [lasts("test", 10)]) == ["2 design", "3 build"]
  })
}

test "an edit that waits for longer work in place of shorter is named" {
  with_team_and([task("study", "ann", 4), task("docs", "ann", 2, ["study"])], team => {
    team.send_fresh(team.bo, [unlink("build", "design"), link("build", "docs")])
    expect team.named(team.cy, [lasts("test", 10)]) == ["2 build"]
  })
}

test "a later rise is put down to its own edit, and not to the replanning before it" {
  with_team(team => {
    team.send_fresh(team.mia, each(moved(), split(), swapped()))
    team.send_fresh(team.bo, [lasts("build", 6)])
    expect team.named(team.cy, [lasts("test", 10)]) == ["3 build"]
  })
}

test "undoing such an edit isn't named either" {
  with_team(team => {
    team.send_fresh(team.mia, each(moved(), swapped()))
    expect team.undo(team.mia, 2).status() == 201
    expect team.named(team.cy, [lasts("test", 10)]).is_empty()
  })
}

test "an edit that takes back a rise, and adds its days elsewhere, is named in its place" {
  with_team(team => {
    (rise, move, expected): (Change, List<Change>, Text) = each(
      (lasts("design", 7), [lasts("design", 5), lasts("build", 7)], "3 build"),
      (holiday(december(10)), [no_holiday(december(10)), holiday(december(11))], "3 -"),
      (lasts("design", 9), [lasts("design", 7), lasts("build", 7)], "2 design"),
    )

    team.send_fresh(team.mia, [rise])
    team.send_fresh(team.mia, move)
    expect team.named(team.cy, [lasts("test", 9)]) == [expected]
  })
}

test "an edit is weighed on each late chain by itself" {
  others = [
    task("docs", "cy", 3, ["design"]),
    task("print", "cy", 2, ["docs"]),
    link("test", "print"),
  ]
  with_team_and(others, team => {
    (replanning, expected): (List<Change>, List<Text>) = each(
      ([lasts("docs", 4), lasts("print", 1)], ["3 build", "4 print"]),
      ([lasts("docs", 4), lasts("build", 4)], ["2 docs", "3 build", "4 print"]),
      (moved(), ["2 design", "3 build", "4 print"]),
    )

    team.send_fresh(team.mia, replanning)
    team.send_fresh(team.bo, [lasts("build", 8)])
    team.send_fresh(team.cy, [lasts("print", 3)])
    expect team.named(team.cy, [lasts("test", 9)]) == expected
  })
}

test "a late start that's made up for doesn't hide the rise before it" {
  with_team(team => {
    team.send_fresh(team.ann, [lasts("design", 9)])
    team.send_fresh(team.bo, [started("build", december(21)), lasts("build", 4)])
    expect team.named(team.cy, [lasts("test", 6)]) == ["2 design"]
  })
}

test "a cut that the held edit overrides only counts if that edit's base had it" {
  with_team(team => {
    team.send_fresh(team.mia, moved())
    held = team.send(team.mia, [lasts("build", 10)])
    expect named_in(held) == ["2 design"]
    expect held.text_at("breaks.0.forecast") == "2027-01-01"
    expect team.named(team.bo, [lasts("build", 10)]).is_empty()
  })
}

test "moved days and an undone holiday aren't named beside a rise, even after a restart" {
  with_team_and([task("docs", "ann", 10), link("test", "docs")], team => {
    team.send_fresh(team.mia, moved())
    team.send_fresh(team.ann, [lasts("docs", 13)])
    team.send_fresh(team.mia, [holiday(december(25))])
    expect team.undo(team.mia, 4).status() == 201
    held = team.send(team.cy, [lasts("test", 7)], team.revision())
    expect named_in(held) == ["3 docs"]
    expect held.text_at("breaks.0.forecast") == "2027-01-01"
    expect held.json_at("breaks.0.chain") == `["docs","test"]`

    kill()
    start([])
    expect team.shown(6).body == held.body
  })
}
