// Edits that both add time to a chain and take some off it.
import server/scenarios { kill, start }
import ./clients { blame_in, send_edit }
import ./dates { december }
import ./plan { Change }
import ./sample { as_of, holiday, lasts, link, no_holiday, ran, removal, started, task, unlink }
import ./team { with_crew, with_crew_and }

with scenarios

fn moved() -> List<Change> { [lasts("design", 7), lasts("build", 3)] }

fn split() -> List<Change> {
  [
    lasts("build", 3),
    task("review", "bo", 2, ["build"]),
    link("test", "review"),
    unlink("test", "build"),
  ]
}

fn swapped() -> List<Change> {
  [
    unlink("build", "design"),
    link("design", "build"),
    unlink("test", "build"),
    link("test", "design"),
  ]
}

test "an edit that shortened the chain isn't named" {
  with_crew(crew => {
    crew.send_fresh(crew.mia, [lasts("design", 6), lasts("build", 1)])
    expect crew.named(crew.cy, [lasts("test", 13)]).is_empty()
  })
}

test "nor is one that moves days, splits a task or swaps two" {
  with_crew(crew => {
    crew.send_fresh(crew.mia, each(moved(), split(), swapped()))
    expect crew.named(crew.cy, [lasts("test", 10)]).is_empty()
  })
}

test "nor one that moves a holiday, even again or inside a finished task" {
  with_crew_and([holiday(december(10))], crew => {
    if each(false, true) {
      crew.send_fresh(crew.ann, ran("design", december(7), december(14)))
    }

    crew.send_fresh(crew.mia, [no_holiday(december(10)), holiday(december(11))])
    expect crew.named(crew.cy, [lasts("test", 10)]).is_empty()
    crew.send_fresh(crew.mia, [no_holiday(december(11)), holiday(december(9))])
    expect crew.named(crew.cy, [lasts("test", 10)]).is_empty()
  })
}

test "nor one that renames a task, merges two, or makes up for its own late start" {
  with_crew(crew => {
    crew.send_fresh(
      crew.mia,
      each(
        [
          task("spec", "ann", 5),
          link("build", "spec"),
          unlink("build", "design"),
          removal("design"),
        ],
        [lasts("build", 10), unlink("build", "design"), removal("design")],
        [started("design", december(9)), lasts("design", 3)],
        ran("design", december(7), december(15)) + [lasts("build", 3)],
        ran("design", december(7), december(9)) + [lasts("build", 7)],
        [as_of(december(9)), lasts("build", 3)],
      ),
    )

    expect crew.named(crew.cy, [lasts("test", 10)]).is_empty()
  })
}

test "one that added more than it took off is named, and another edit's cut excuses nothing" {
  with_crew(crew => {
    if each(true, false) {
      crew.send_fresh(crew.mia, [lasts("design", 8), lasts("build", 4)])
      expect crew.named(crew.cy, [lasts("test", 8)]) == ["2 design"]
      crew.send_fresh(crew.ann, [lasts("design", 6)])
    } else {
      crew.send_fresh(crew.ann, [lasts("design", 7)])
      crew.send_fresh(crew.bo, [lasts("build", 3)])
    }

    expect crew.named(crew.cy, [lasts("test", 10)]) == ["2 design"]
  })
}

test "a cut only counts if it took time off that chain" {
  with_crew_and([task("docs", "ann", 3), link("build", "docs"), holiday(december(10))], crew => {
    crew.send_fresh(crew.ann, ran("design", december(7), december(14)))
    cut = each(
      lasts("docs", 1),
      unlink("build", "docs"),
      lasts("design", 2),
      no_holiday(december(10)),
    )
    crew.send_fresh(crew.mia, [lasts("build", 6), cut])
    expect crew.named(crew.cy, [lasts("test", 10)]).has("3 build")
  })
}

test "nor does it count for a task that the status date holds back anyway" {
  with_crew(crew => {
    crew.send_fresh(crew.mia, [started("design", december(7)), as_of(december(14))])
    crew.send_fresh(crew.mia, [lasts("design", 3), lasts("build", 6)])
    expect crew.named(crew.cy, [lasts("test", 10)]) == ["2 design", "3 build"]
  })
}

test "an edit that waits for longer work in place of shorter is named" {
  with_crew_and([task("study", "ann", 4), task("docs", "ann", 2, ["study"])], crew => {
    crew.send_fresh(crew.bo, [unlink("build", "design"), link("build", "docs")])
    expect crew.named(crew.cy, [lasts("test", 10)]) == ["2 build"]
  })
}

test "a later rise is put down to its own edit, and not to the replanning before it" {
  with_crew(crew => {
    crew.send_fresh(crew.mia, each(moved(), split(), swapped()))
    crew.send_fresh(crew.bo, [lasts("build", 6)])
    expect crew.named(crew.cy, [lasts("test", 10)]) == ["3 build"]
  })
}

test "undoing such an edit isn't named either" {
  with_crew(crew => {
    crew.send_fresh(crew.mia, each(moved(), swapped()))
    expect crew.undo(crew.mia, 2).status() == 201
    expect crew.named(crew.cy, [lasts("test", 10)]).is_empty()
  })
}

test "an edit that takes back a rise, and adds its days elsewhere, is named in its place" {
  with_crew(crew => {
    (rise, move, named): (Change, List<Change>, Text) = each(
      (lasts("design", 7), [lasts("design", 5), lasts("build", 7)], "3 build"),
      (holiday(december(10)), [no_holiday(december(10)), holiday(december(11))], "3 -"),
      (lasts("design", 9), [lasts("design", 7), lasts("build", 7)], "2 design"),
    )

    crew.send_fresh(crew.mia, [rise])
    crew.send_fresh(crew.mia, move)
    expect crew.named(crew.cy, [lasts("test", 9)]) == [named]
  })
}

test "an edit is weighed on each late chain by itself" {
  others = [
    task("docs", "cy", 3, ["design"]),
    task("print", "cy", 2, ["docs"]),
    link("test", "print"),
  ]
  with_crew_and(others, crew => {
    (replanning, named): (List<Change>, List<Text>) = each(
      ([lasts("docs", 4), lasts("print", 1)], ["3 build", "4 print"]),
      ([lasts("docs", 4), lasts("build", 4)], ["2 docs", "3 build", "4 print"]),
      (moved(), ["2 design", "3 build", "4 print"]),
    )

    crew.send_fresh(crew.mia, replanning)
    crew.send_fresh(crew.bo, [lasts("build", 8)])
    crew.send_fresh(crew.cy, [lasts("print", 3)])
    expect crew.named(crew.cy, [lasts("test", 9)]) == named
  })
}

test "a late start that's made up for doesn't hide the rise before it" {
  with_crew(crew => {
    crew.send_fresh(crew.ann, [lasts("design", 9)])
    crew.send_fresh(crew.bo, [started("build", december(21)), lasts("build", 4)])
    expect crew.named(crew.cy, [lasts("test", 6)]) == ["2 design"]
  })
}

test "a cut that the held edit overrides only counts if that edit's base had it" {
  with_crew(crew => {
    crew.send_fresh(crew.mia, moved())
    expect blame_in(crew.send(crew.mia, [lasts("build", 10)])) == ("2027-01-01", [(2, "design")])
    expect crew.named(crew.bo, [lasts("build", 10)]).is_empty()
  })
}

test "moved days and an undone holiday aren't named beside a rise, even after a restart" {
  with_crew_and([task("docs", "ann", 10), link("test", "docs")], crew => {
    crew.send_fresh(crew.mia, moved())
    crew.send_fresh(crew.ann, [lasts("docs", 13)])
    crew.send_fresh(crew.mia, [holiday(december(25))])
    expect crew.undo(crew.mia, 4).status() == 201
    held = send_edit(crew.cy, crew.project, [lasts("test", 7)], crew.revision())
    expect blame_in(held) == ("2027-01-01", [(3, "docs")])
    expect held.json_at("breaks.0.chain") == `["docs","test"]`

    kill()
    start([])
    expect crew.shown(6).body == held.body
  })
}
