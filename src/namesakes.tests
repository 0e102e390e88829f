// Edits about a task that has been removed, when the plan has a namesake: a new task of that name.
import server/scenarios
import ./clients { refusal_in }
import ./dates { december }
import ./plan { Name }
import ./sample { finished, lasts, link, promise, removal, started, task, unlink }
import ./team { Team, with_team, with_team_and }

with scenarios

// Mia removes `docs`, and then adds one of 9 days.
fn replace_docs(team: Team, owner: Name) {
  team.send_fresh(team.mia, [removal("docs")])
  team.send_fresh(team.mia, [task("docs", owner, 9)])
}

// As in "9 days, 2026-12-07 to 2026-12-17".
fn docs(team: Team) -> Text {
  schedule = team.schedule()
  for at in 0..schedule.int_at("tasks.size") {
    if schedule.text_at("tasks.{at}.task") != "docs" { continue }
    (start, finish) = (schedule.text_at("tasks.{at}.start"), schedule.text_at("tasks.{at}.finish"))
    return "{schedule.int_at("tasks.{at}.duration")} days, {start} to {finish}"
  }

  panic("the plan has no docs")
}

const untouched = "9 days, 2026-12-07 to 2026-12-17"

test "an undo doesn't reach a new task, though the new task's own edits can be undone" {
  with_team_and([task("docs", "ann", 2)], team => {
    team.send_fresh(team.ann, [lasts("docs", 4)])
    team.send_fresh(team.ann, [lasts("design", 6)])
    replace_docs(team, "bo")
    expect refusal_in(team.undo(team.mia, 2)) == `conflict ["docs"]`
    expect docs(team) == untouched
    expect team.undo(team.ann, 3).status() == 201

    team.send_fresh(team.bo, [lasts("docs", 10)])
    expect team.undo(team.bo, 7).status() == 201
    expect docs(team) == untouched
  })
}

test "nor does a held edit, a dependency that's put back, or an edit from an old base" {
  with_team_and([task("docs", "ann", 2), link("build", "docs")], team => {
    team.send_fresh(team.ann, [started("docs", december(7)), finished("docs", december(22))], 202)
    team.send_fresh(team.bo, [unlink("build", "docs")])
    replace_docs(team, "ann")
    expect team.shown(2).text_at("blocked.error") == "conflict"
    expect refusal_in(team.accept(2)) == `conflict ["docs"]`
    expect refusal_in(team.undo(team.bo, 3)) == `conflict ["build","docs"]`
    expect refusal_in(team.send(team.ann, [started("docs", december(7))])) == `conflict ["docs"]`
    team.send_fresh(team.ann, [started("docs", december(7))])
  })
}

test "someone who added the new task may edit it from an old base, but not undo into it" {
  with_team_and([task("docs", "ann", 2)], team => {
    team.send_fresh(team.mia, [lasts("docs", 4)])
    replace_docs(team, "ann")
    expect refusal_in(team.undo(team.mia, 2)) == `conflict ["docs"]`
    team.apply(team.mia, [started("docs", december(7))])
  })
}

test "an edit is about a task that its base lacked, if its author added it or it was held for it" {
  with_team(team => {
    adder = each(team.ann, team.mia)
    team.send_fresh(adder, [task("docs", "ann", 2)])
    team.send_fresh(team.bo, [link("build", "docs")])
    expect team.send(team.ann, [started("docs", december(7)), finished("docs", december(22))])
        .status()
      == 202
    team.send_fresh(team.bo, [unlink("build", "docs")])
    replace_docs(team, "ann")
    expect refusal_in(team.accept(4)) == `conflict ["docs"]`
    expect team.send(team.ann, [started("docs", december(7))]).status()
      == if adder.name == "ann" { 409 } else { 201 }
  })
}

test "a milestone isn't given the new task from a base that had the old one" {
  with_team_and([task("docs", "ann", 2)], team => {
    team.send_fresh(team.ann, [removal("docs")])
    team.send_fresh(team.bo, [task("docs", "bo", 9)])
    manual = promise("manual", december(31), ["docs"])
    expect refusal_in(team.send(team.mia, [manual])) == `conflict ["manual"]`

    // This base has neither task.
    expect team.send(team.mia, [manual], base: 2).status() == 201
  })
}

test "an edit about the old task that's refused for something else keeps that error" {
  with_team_and([task("docs", "ann", 2)], team => {
    replace_docs(team, "ann")
    expect team.send(team.bo, [started("docs", december(7))]).status() == 403
    expect refusal_in(team.send(team.ann, [finished("docs", december(8))]))
      == `finish_before_start ["docs"]`
    expect team.send(team.ann, [link("docs", "design"), link("design", "docs")]).text_at("error")
      == "cycle"
  })
}

test "a task that one edit removes and adds again is still the same task" {
  with_team_and([task("docs", "ann", 2)], team => {
    team.send_fresh(team.mia, [removal("docs"), task("docs", "ann", 9)])
    team.apply(team.ann, [started("docs", december(7))])
  })
}
