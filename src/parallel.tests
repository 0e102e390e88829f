// Delays on other chains than the one that sets a milestone's date.
import server/scenarios { Reply }
import ./clients { add_to_team, blame_in, create_project, send_edit, sign_up, with_server }
import ./plan { Change, WorkingDays }
import ./sample { holiday, lasts, promise, task }

//   api (Ann) --> test (Cy)
//   ui (Bo) ---/
// Each takes 3 days unless it's told otherwise, which leaves three working days to spare.
fn side_by_side(api: WorkingDays = 3) -> List<Change> {
  [
    task("api", "ann", api),
    task("ui", "bo", 3),
    task("test", "cy", 3, ["api", "ui"]),
    promise("launch", 21, ["test"]),
  ]
}

// Mia makes the plan, and then each of these is sent from that base. Returns the last one's reply.
fn send_in_turn(plan: [Change], edits: [(Text, Change)]) -> Reply {
  team = ["mia", "ann", "bo", "cy"].map(name => sign_up(name))
  project = create_project(team[0], "2027-01-11")
  for member in team[1..] {
    expect add_to_team(team[0], project, member.name).status() == 200
  }

  expect send_edit(team[0], project, plan, base: 0).status() == 201
  replies = edits.map(((name, change)) => {
    send_edit(team.first_where(it => it.name == name) else panic("no such member"), project, [
      change,
    ])
  })

  expect replies[..replies.size - 1].all(reply => reply.status() == 201)
  replies[replies.size - 1]
}

test "a delay beside the chain is named if it would still break the promise" with scenarios {
  with_server(() => {
    (api, ui, forecast, named): (WorkingDays, WorkingDays, Text, List<(Int, Text)>) = each(
      (5, 5, "2027-01-22", [(2, "api"), (3, "ui")]),
      (6, 5, "2027-01-25", [(2, "api"), (3, "ui")]),
      (6, 4, "2027-01-25", [(2, "api")]),
    )

    held = send_in_turn(side_by_side(), [
      ("ann", lasts("api", api)),
      ("bo", lasts("ui", ui)),
      ("cy", lasts("test", 5)),
    ])
    expect blame_in(held) == (forecast, named)
    expect held.json_at("breaks.0.chain") == `["api","test"]`
  })
}

test "nothing is named if the held edit would be as late by itself" with scenarios {
  with_server(() => {
    held = send_in_turn(side_by_side(api: 5), [("bo", lasts("ui", 5)), ("cy", lasts("test", 5))])
    expect blame_in(held) == ("2027-01-22", [])
  })
}

test "a chain that's only late by a delay that it shares isn't named" with scenarios {
  with_server(() => {
    plan = [
      task("spec", "ann", 1),
      task("api", "ann", 5, ["spec"]),
      task("ui", "bo", 3, ["spec"]),
      task("test", "cy", 2, ["api", "ui"]),
      promise("launch", 21, ["test"]),
    ]

    held = send_in_turn(plan, [
      ("bo", lasts("ui", 5)),
      ("ann", lasts("spec", 2)),
      ("cy", lasts("test", 3)),
    ])
    expect blame_in(held) == ("2027-01-22", [(3, "spec")])
  })
}

test "each of a milestone's own tasks can be named" with scenarios {
  with_server(() => {
    plan = [task("api", "ann", 3), task("ui", "bo", 3), promise("launch", 15, ["api", "ui"])]
    held =
      send_in_turn(plan, [("ann", lasts("api", 5)), ("bo", lasts("ui", 5)), ("mia", holiday(13))])
    expect blame_in(held) == ("2027-01-18", [(2, "api"), (3, "ui")])
  })
}
