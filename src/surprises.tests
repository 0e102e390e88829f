// Edits that were harmless on their base, and are held because of what has happened since.
import server/scenarios { Reply }
import ./dates { january }
import ./sample { lasts, promise, task }
import ./team { with_plan }

with scenarios

fn expect_held_with(reply: Reply, together_with: Str) {
  expect reply.status() == 202
  expect reply.json_at("breaks.0.together_with") == together_with
}

test "a delay is still named after the milestone has been given another task" {
  plan = [
    task("a", "ann", 3),
    task("b", "bo", 3, ["a"]),
    task("x", "mia", 1),
    promise("m", january(21), ["b"]),
  ]

  with_plan("2027-01-11", plan, team => {
    team.apply(team.ann, [lasts("a", 5)])
    team.apply(team.mia, [promise("m", january(21), ["b", "x"])])
    held = team.send(team.bo, [lasts("b", 5)])
    expect_held_with(held, `[{"number":2,"author":"ann","was_seen":false,"task":"a"}]`)
  })
}

test "bringing a promise forward is named, unless the edit would have broken it anyway" {
  with_plan("2027-01-11", [task("a", "ann", 3), promise("m", january(22), ["a"])], team => {
    team.apply(team.mia, [promise("m", january(14), ["a"])])
    held = team.send(team.ann, [lasts("a", 6)])
    expect_held_with(held, `[{"number":2,"author":"mia","was_seen":false}]`)
    expect team.mia.get("{team.project}/edits/3").json_at("breaks") == held.json_at("breaks")
    expect_held_with(team.send(team.ann, [lasts("a", 11)]), "[]")
  })
}
