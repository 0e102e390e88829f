// Tests of the whole server, which find each route by themselves.
import server/access_test { Customer }
import server/request_search
import server/scenarios
import ./clients { create_project, send_edit, sign_up, with_server }
import ./sample { task }

fn set_up_customer(name: Str) -> Customer {
  manager = sign_up(name)
  project = create_project(manager)
  expect send_edit(manager, project, [task("{name}'s task", name, 2)]).status() == 201
  Customer { people: [manager] }
}

test "each route keeps teams apart" with scenarios {
  set_time_limit(5m)
  access_test.run(with_server, set_up_customer)
}

test "no sequence of requests breaks a rule" (seed: request_search.Seed) with scenarios {
  request_search.run(with_server, seed, set_up_customer)
}
