// Edits about a task that has been removed, when the plan has a namesake: a new task of that name.
import server/scenarios
import ./clients { send_edit }
import ./dates { december }
import ./plan { Name }
import ./sample { finished, lasts, link, promise, removal, started, task, unlink }
import ./team { Crew, refusal_in, with_crew, with_crew_and }

with scenarios

// Mia removes `docs`, and then adds one of 9 days.
fn replace_docs(crew: Crew, owner: Name) {
  crew.send_fresh(crew.mia, [removal("docs")])
  crew.send_fresh(crew.mia, [task("docs", owner, 9)])
}

// As in "9 days, 2026-12-07 to 2026-12-17".
fn docs(crew: Crew) -> Text {
  schedule = crew.schedule()
  for at in 0..schedule.int_at("tasks.size") {
    if schedule.text_at("tasks.{at}.task") != "docs" { continue }
    (start, finish) = (schedule.text_at("tasks.{at}.start"), schedule.text_at("tasks.{at}.finish"))
    return "{schedule.int_at("tasks.{at}.duration")} days, {start} to {finish}"
  }

  panic("the plan has no docs")
}

const untouched = "9 days, 2026-12-07 to 2026-12-17"

test "an undo doesn't reach a new task, though the new task's own edits can be undone" {
  with_crew_and([task("docs", "ann", 2)], crew => {
    crew.send_fresh(crew.ann, [lasts("docs", 4)])
    crew.send_fresh(crew.ann, [lasts("design", 6)])
    replace_docs(crew, "bo")
    expect refusal_in(crew.undo(crew.mia, 2)) == `conflict ["docs"]`
    expect docs(crew) == untouched
    expect crew.undo(crew.ann, 3).status() == 201

    crew.send_fresh(crew.bo, [lasts("docs", 10)])
    expect crew.undo(crew.bo, 7).status() == 201
    expect docs(crew) == untouched
  })
}

test "nor does a held edit, a dependency that's put back, or an edit from an old base" {
  with_crew_and([task("docs", "ann", 2), link("build", "docs")], crew => {
    crew.send_fresh(crew.ann, [started("docs", december(7)), finished("docs", december(22))], 202)
    crew.send_fresh(crew.bo, [unlink("build", "docs")])
    replace_docs(crew, "ann")
    expect crew.shown(2).text_at("blocked.error") == "conflict"
    expect refusal_in(crew.accept(2)) == `conflict ["docs"]`
    expect refusal_in(crew.undo(crew.bo, 3)) == `conflict ["build","docs"]`
    expect refusal_in(crew.send(crew.ann, [started("docs", december(7))])) == `conflict ["docs"]`
    crew.send_fresh(crew.ann, [started("docs", december(7))])
  })
}

test "someone who added the new task may edit it from an old base, but not undo into it" {
  with_crew_and([task("docs", "ann", 2)], crew => {
    crew.send_fresh(crew.mia, [lasts("docs", 4)])
    replace_docs(crew, "ann")
    expect refusal_in(crew.undo(crew.mia, 2)) == `conflict ["docs"]`
    crew.apply(crew.mia, [started("docs", december(7))])
  })
}

test "an edit is about a task that its base lacked, if its author added it or it was held for it" {
  with_crew(crew => {
    adder = each(crew.ann, crew.mia)
    crew.send_fresh(adder, [task("docs", "ann", 2)])
    crew.send_fresh(crew.bo, [link("build", "docs")])
    expect crew.send(crew.ann, [started("docs", december(7)), finished("docs", december(22))])
        .status()
      == 202
    crew.send_fresh(crew.bo, [unlink("build", "docs")])
    replace_docs(crew, "ann")
    expect refusal_in(crew.accept(4)) == `conflict ["docs"]`
    expect crew.send(crew.ann, [started("docs", december(7))]).status()
      == if adder.name == "ann" { 409 } else { 201 }
  })
}

test "a milestone isn't given the new task from a base that had the old one" {
  with_crew_and([task("docs", "ann", 2)], crew => {
    crew.send_fresh(crew.ann, [removal("docs")])
    crew.send_fresh(crew.bo, [task("docs", "bo", 9)])
    manual = promise("manual", december(31), ["docs"])
    expect refusal_in(crew.send(crew.mia, [manual])) == `conflict ["manual"]`

    // This base has neither task.
    expect send_edit(crew.mia, crew.project, [manual], base: 2).status() == 201
  })
}

test "an edit about the old task that's refused for something else keeps that error" {
  with_crew_and([task("docs", "ann", 2)], crew => {
    replace_docs(crew, "ann")
    expect crew.send(crew.bo, [started("docs", december(7))]).status() == 403
    expect refusal_in(crew.send(crew.ann, [finished("docs", december(8))]))
      == `finish_before_start ["docs"]`
    expect crew.send(crew.ann, [link("docs", "design"), link("design", "docs")]).text_at("error")
      == "cycle"
  })
}

test "a task that one edit removes and adds again is still the same task" {
  with_crew_and([task("docs", "ann", 2)], crew => {
    crew.send_fresh(crew.mia, [removal("docs"), task("docs", "ann", 9)])
    crew.apply(crew.ann, [started("docs", december(7))])
  })
}
