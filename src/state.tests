// These tests break each rule in `State.rules` on purpose. The routes never do, so nothing else
// would notice if a rule were weakened or removed.
import ./history { Stamp, Write }
import ./plan { Change }
import ./sample { lasts, launch }

// In these tests, a user's id is their name.
fn project_of(manager: Str, others: [Text]) -> Project {
  var team = Map.of(others, name => (name, name))
  team[manager] = manager
  Project { title: "launch", manager, team }
}

fn put_plan(edit state: State, changes: [Change], last_edit: Int = 1) {
  state.plans.put("p", Private("p", Current { plan: launch(changes), last_edit }))
}

fn put_edit(edit state: State, number: Int, status: Status = :held) {
  row = Edit { author: "bo", status, submitted: Moment.epoch(), base: 0, revision: 1 }
  state.edits.put(("p", number), Private("p", row))
}

fn add_writes(edit state: State, from: Int, to: Int) {
  for revision in from..to {
    write = Write { stamp: Stamp { number: revision, author: "bo", revision }, from: none, to: 1 }
    state.archive.writes.insert(("p", "duration", "build", "", revision), write)
  }
}

// Whether the rules let this user make this change to a State that has the sample project.
fn is_allowed(user_id: Str, make_change: fn(edit State)) -> Bool {
  var before = State {}
  before.projects.put("p", Private("p", project_of("mia", ["ann", "bo"])))
  put_plan(edit before, [])
  add_writes(edit before, 0, 1)
  put_edit(edit before, 1, :accepted)
  put_edit(edit before, 2, :held)
  var after = copy before, tx = saved_state.fake_tx(user_id, Moment.epoch())
  make_change(edit after)
  saved_state.run_rules(before, after, edit tx)
  tx.broken_rule is none
}

test "a project's rows are kept under its own id" {
  expect not is_allowed("mia", state => state.plans.put("p", Private("q", Current {
    plan: launch(),
  })))
}

test "only the manager changes the team, and it has at most 200 members" {
  full = Private("p", project_of("mia", List.filled_by(199, i => "{i}")))
  overfull = Private("p", project_of("mia", List.filled_by(200, i => "{i}")))
  expect is_allowed("mia", state => state.projects.put("p", full))
  expect not is_allowed("ann", state => state.projects.put("p", full))
  expect not is_allowed("mia", state => state.projects.put("p", overfull))
}

test "only the team changes the plan" {
  expect is_allowed("bo", state => put_plan(edit state, [lasts("build", 4)]))
  expect not is_allowed("eve", state => put_plan(edit state, [lasts("build", 4)]))
}

fn add_projects(edit state: State, count: Int) {
  for i in 0..count {
    state.projects.put("{i}", Private("{i}", project_of("eve", [])))
  }
}

test "a manager has at most 1,000 projects" {
  expect is_allowed("eve", state => add_projects(edit state, 1_000))
  expect not is_allowed("eve", state => add_projects(edit state, 1_001))
}

test "a project has at most 100,000 edits" {
  expect is_allowed("bo", state => put_edit(edit state, 100_000))
  expect not is_allowed("bo", state => put_edit(edit state, 100_001))
}

test "history is only added to" {
  expect is_allowed("bo", state => add_writes(edit state, 1, 2))
  expect not is_allowed(
    "mia",
    state => state.archive.writes.remove(("p", "duration", "build", "", 0)),
  )
}

test "only accepting a held edit breaks a promise" {
  expect is_allowed("bo", state => put_plan(edit state, [lasts("build", 8)]))
  expect not is_allowed(each("bo", "mia"), state => put_plan(edit state, [lasts("build", 9)]))
  for user_id in ["mia", "bo"] {
    expect (user_id == "mia") == is_allowed(user_id, state => {
      put_plan(edit state, [lasts("build", 9)], last_edit: 2)
      put_edit(edit state, 2, :accepted)
    })
  }
}

test "a held edit is decided once, by the manager or its author" {
  (user_id, status) =
    (each("mia", "bo", "ann"), each(Status.accepted, :rejected, :withdrawn, :applied))
  expect is_allowed(user_id, state => put_edit(edit state, 2, status))
    == ((user_id, status) is ("mia", :accepted | :rejected) | ("bo", :withdrawn))
  expect not is_allowed(user_id, state => put_edit(edit state, 1, :held))
  expect not is_allowed(user_id, state => put_edit(edit state, 3, :accepted))
}

test "a project's history has at most 250,000 writes" {
  count = each(250_000, 250_001)
  expect (count == 250_000) == is_allowed("bo", state => {
    put_plan(edit state, [lasts("build", 4)])
    add_writes(edit state, 1, count)
  })
}
