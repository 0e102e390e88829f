// Tests of the whole server, which find each route by themselves.
import server/access_test { Customer }
import server/request_search
import server/scenarios
import ./clients { add_to_team, create_project, send_edit, sign_up, with_server }
import ./sample { task }

fn set_up_customer(name: Str) -> Customer {
  (manager, owner, spare) = (sign_up(name), sign_up("{name}-owner"), sign_up("{name}-spare"))
  project = create_project(manager)
  for member in [owner, spare] {
    expect add_to_team(manager, project, member.name).status() == 200
  }

  expect send_edit(manager, project, [task("{name}'s task", owner.name, 2)], base: 0).status()
    == 201
  Customer {
    people: [manager, owner],
    refused: [(owner, "POST DELETE /projects/:id/team/*")],
    leavers: [(spare, manager.new_request("DELETE", "{project}/team/{spare.name}", ""))],
  }
}

test "each route keeps teams apart" with scenarios {
  set_time_limit(5m)

  // A manager may put any user on their team, by name. That shows them nothing of the user's.
  access_test.run(with_server, set_up_customer, [
    :shared_input("POST /projects/:id/team", "name"),
    :shared_input("DELETE /projects/:id/team/:name", "name"),
  ])
}

test "no sequence of requests breaks a rule" (seed: request_search.Seed) with scenarios {
  request_search.run(with_server, seed, set_up_customer)
}
