// Edits that were harmless on their base, and are held because of what has happened since.
import server/scenarios { Reply }
import ./clients { Team, send_edit, set_up_team, with_server }
import ./dates { in_2026 }
import ./plan { Actual, Change, Promise }
import ./sample { lasts, promise, task }

with scenarios

fn expect_held_with(reply: Reply, together_with: Str) {
  expect reply.status() == 202
  expect reply.json_at("breaks.0.together_with") == together_with
}

test "a recorded finish that used up a head start is named" {
  with_server(() => {
    Team { project, ann, bo, .. } = set_up_team("2026-12-01", [
      task("a", "ann", 3),
      task("b", "bo", 3, ["a"]),
      :set_milestone(Promise { milestone: "m", promised: in_2026(12, 8), after: ["b"] }),
    ])

    start = Change.set_actual_start(Actual { task: "a", date: in_2026(11, 30) })
    finish = Change.set_actual_finish(Actual { task: "a", date: in_2026(12, 3) })
    for change in [start, each(finish, lasts("a", 4))] {
      expect send_edit(ann, project, [change]).status() == 201
    }

    held = send_edit(bo, project, [lasts("b", 4)], base: 2)
    expect_held_with(held, `[{"number":3,"author":"ann","was_seen":false,"task":"a"}]`)
  })
}

test "a delay is still named after the milestone has been given another task" {
  with_server(() => {
    Team { project, mia, ann, bo } = set_up_team("2027-01-11", [
      task("a", "ann", 3),
      task("b", "bo", 3, ["a"]),
      task("x", "mia", 1),
      promise("m", 21, ["b"]),
    ])

    expect send_edit(ann, project, [lasts("a", 5)]).status() == 201
    expect send_edit(mia, project, [promise("m", 21, ["b", "x"])]).status() == 201
    held = send_edit(bo, project, [lasts("b", 5)])
    expect_held_with(held, `[{"number":2,"author":"ann","was_seen":false,"task":"a"}]`)
  })
}

test "bringing a promise forward is named, unless the edit would have broken it anyway" {
  with_server(() => {
    Team { project, mia, ann, .. } =
      set_up_team("2027-01-11", [task("a", "ann", 3), promise("m", 22, ["a"])])
    expect send_edit(mia, project, [promise("m", 14, ["a"])]).status() == 201
    held = send_edit(ann, project, [lasts("a", 6)])
    expect_held_with(held, `[{"number":2,"author":"mia","was_seen":false}]`)
    expect mia.get("{project}/edits/3").json_at("breaks") == held.json_at("breaks")
    expect_held_with(send_edit(ann, project, [lasts("a", 11)]), "[]")
  })
}
