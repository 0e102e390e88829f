// Edits that were harmless on their base, and are held because of what has happened since.
import server/scenarios { Reply }
import ./clients { Team, send_edit, set_up_team, with_server }
import ./dates { december, january }
import ./sample { finished, lasts, promise, started, task }

with scenarios

fn expect_held_with(reply: Reply, together_with: Str) {
  expect reply.status() == 202
  expect reply.json_at("breaks.0.together_with") == together_with
}

test "a recorded finish that used up a head start is named" {
  with_server(() => {
    Team { project, ann, bo, .. } = set_up_team("2026-12-01", [
      task("a", "ann", 3),
      task("b", "bo", 3, ["a"]),
      promise("m", december(8), ["b"]),
    ])

    start = started("a", december(1) - 1)
    finish = finished("a", december(3))
    for change in [start, each(finish, lasts("a", 4))] {
      expect send_edit(ann, project, [change]).status() == 201
    }

    held = send_edit(bo, project, [lasts("b", 4)], base: 2)
    expect_held_with(held, `[{"number":3,"author":"ann","was_seen":false,"task":"a"}]`)
  })
}

test "a delay is still named after the milestone has been given another task" {
  with_server(() => {
    Team { project, mia, ann, bo } = set_up_team("2027-01-11", [
      task("a", "ann", 3),
      task("b", "bo", 3, ["a"]),
      task("x", "mia", 1),
      promise("m", january(21), ["b"]),
    ])

    expect send_edit(ann, project, [lasts("a", 5)]).status() == 201
    expect send_edit(mia, project, [promise("m", january(21), ["b", "x"])]).status() == 201
    held = send_edit(bo, project, [lasts("b", 5)])
    expect_held_with(held, `[{"number":2,"author":"ann","was_seen":false,"task":"a"}]`)
  })
}

test "bringing a promise forward is named, unless the edit would have broken it anyway" {
  with_server(() => {
    Team { project, mia, ann, .. } =
      set_up_team("2027-01-11", [task("a", "ann", 3), promise("m", january(22), ["a"])])
    expect send_edit(mia, project, [promise("m", january(14), ["a"])]).status() == 201
    held = send_edit(ann, project, [lasts("a", 6)])
    expect_held_with(held, `[{"number":2,"author":"mia","was_seen":false}]`)
    expect mia.get("{project}/edits/3").json_at("breaks") == held.json_at("breaks")
    expect_held_with(send_edit(ann, project, [lasts("a", 11)]), "[]")
  })
}
