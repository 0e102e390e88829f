// Edits that were harmless on their base, and are held because of what has happened since.
import time
import server/scenarios { Reply }
import ./clients { Team, send_edit, set_up_team, with_server }
import ./plan { Actual, Change, Promise }
import ./sample { lasts, task }

with scenarios

fn in_2026(month: Int, day: Int) -> time.Date {
  time.Date.of(2026, month, day) else panic("there's no such date")
}

fn expect_held_with(reply: Reply, together_with: Str) {
  expect reply.status() == 202
  expect reply.json_at("breaks.0.together_with") == together_with
}

test "a recorded finish that used up a head start is named" {
  with_server(() => {
    Team { project, ann, bo, .. } = set_up_team("2026-12-01", [
      task("a", "ann", 3),
      task("b", "bo", 3, ["a"]),
      :set_milestone(Promise { milestone: "m", promised: in_2026(12, 8), after: ["b"] }),
    ])

    start = Change.set_actual_start(Actual { task: "a", date: in_2026(11, 30) })
    finish = Change.set_actual_finish(Actual { task: "a", date: in_2026(12, 3) })
    for change in [start, each(finish, lasts("a", 4))] {
      expect send_edit(ann, project, [change]).status() == 201
    }

    held = send_edit(bo, project, [lasts("b", 4)], base: 2)
    expect_held_with(held, `[{"number":3,"author":"ann","was_seen":false,"task":"a"}]`)
  })
}
