// Tests of the whole server, which find each route by themselves.
import server/access_test { Customer }
import server/request_search
import server/scenarios { TestClient, anonymous }
import server/two_worlds
import ./clients { add_to_team, create_project, send_acceptance, send_edit, sign_up, with_server }
import ./dates { january }
import ./plan { Change, Name }
import ./sample {
  as_of, cleared, finished, give, holiday, lasts, link, needs, no_holiday, no_promise, promise,
  removal, started, task, unlink,
}
import ./team { set_up_launch }

// One change of each kind, which together leave every date as it was.
fn every_change(name: Str, first: Name) -> List<Change> {
  (extra, milestone): (Name, Name) = ("{name} extra", "{name} beta")
  [
    task(extra, name, 1),
    lasts(extra, 2),
    give(extra, name),
    link(extra, first),
    unlink(extra, first),
    started(extra, january(4)),
    needs(extra, 1, from: january(5)),
    finished(extra, january(5)),
    cleared(extra),
    holiday(january(6)),
    no_holiday(january(6)),
    promise(milestone, january(29), [extra]),
    no_promise(milestone),
    removal(extra),
    as_of(january(4)),
  ]
}

fn set_up_customer(name: Str) -> Customer {
  (manager, owner, spare) = (sign_up(name), sign_up("{name}-owner"), sign_up("{name}-spare"))
  project = create_project(manager)
  gone = sign_up("{name}-gone")
  for member in [owner, spare, gone] {
    expect add_to_team(manager, project, member.name).status() == 200
  }

  expect manager.delete("{project}/team/{gone.name}").status() == 200

  (first, second): (Name, Name) = ("{name} first", "{name} second")
  changes = [
    task(first, owner.name, 2),
    task(second, name, 1, [first]),
    promise("{name} launch", january(8), [second]),
  ]
  expect send_edit(manager, project, changes, base: 0).status() == 201
  for days in 5..10 {
    expect send_edit(owner, project, [lasts(first, days)]).status() == 202
  }

  expect send_acceptance(manager, "{project}/edits/2", 1).status() == 200
  expect manager.post("{project}/edits/3/reject", "").status() == 200
  expect owner.post("{project}/edits/4/withdraw", "").status() == 200
  expect send_edit(manager, project, every_change(name, first)).status() == 201
  expect send_edit(manager, project, [lasts(second, 2)]).status() == 202
  expect send_acceptance(manager, "{project}/edits/8", 3).status() == 200
  expect manager.post("{project}/edits/8/undo", "").status() == 201
  Customer {
    people: [manager, owner],
    refused: [
      (owner, "POST DELETE /projects/:id/team/*"),
      (owner, "POST /projects/:id/edits/:number/accept /projects/:id/edits/:number/reject"),
    ],
    leavers: [(spare, manager.new_request("DELETE", "{project}/team/{spare.name}", ""))],
  }
}

test "each route keeps teams apart" with scenarios {
  set_time_limit(5m)

  // A manager may put any user on their team, by name. That shows them nothing of the user's.
  access_test.run(with_server, set_up_customer, [
    :shared_input("POST /projects/:id/team", "name"),
    :shared_input("DELETE /projects/:id/team/:name", "name"),
  ])
}

test "no sequence of requests breaks a rule" (seed: request_search.Seed) with scenarios {
  set_time_limit(5m)
  request_search.run(with_server, seed, set_up_customer)
}

fn set_up_own(eve: TestClient) -> Text {
  own = create_project(eve)
  plan = [task("build", "eve", 5), promise("launch", january(19), ["build"])]
  expect send_edit(eve, own, plan, base: 0).status() == 201
  own
}

// This shows `two_worlds` what to try on the secret project.
fn use_every_write(eve: TestClient, own: Str) {
  for _ in 0..3 {
    expect send_edit(eve, own, [lasts("build", 20)]).status() == 202
  }

  expect send_acceptance(eve, "{own}/edits/2", 1).status() == 200
  expect eve.post("{own}/edits/3/reject", "").status() == 200
  expect eve.post("{own}/edits/4/withdraw", "").status() == 200
  expect eve.post("{own}/edits/2/undo", "").status() == 201
  expect add_to_team(eve, own, "mia").status() == 200
  expect eve.delete("{own}/team/mia").status() == 200
}

test "an outsider can't tell that a project exists" with scenarios {
  set_time_limit(5m)
  two_worlds.run(with_server, worlds => {
    (mia, eve) = (sign_up("mia"), sign_up("eve"))
    _ = worlds.secretly(owner: mia, outsiders: [eve, anonymous()], () => {
      mia.post("/projects", `{"title":"Merger","start":"2027-01-04"}`)
    })

    use_every_write(eve, set_up_own(eve))
  })
}

// Eve's plan has the same names, so a history that mixed projects up would refuse or blame her
// edit.
test "an outsider can't tell that a project was edited" with scenarios {
  set_time_limit(5m)
  two_worlds.run(with_server, worlds => {
    (team, eve) = (set_up_launch(), sign_up("eve"))
    own = set_up_own(eve)
    _ = worlds.secretly(owner: team.mia, outsiders: [eve, anonymous()], () => {
      team.send(team.mia, [lasts("build", 6), promise("launch", january(18), ["ship"])])
    })

    use_every_write(eve, own)
  })
}
