// These tests break each rule in `State.rules` on purpose. The routes never do, so nothing else
// would notice if a rule were weakened or removed.
import ./dates { january }
import ./history { Stamp, Write }
import ./sample { give, holiday, lasts, launch, no_promise, task }

// In these tests, a user's id is their name.
fn project_of(manager: Str, others: [Text]) -> Project {
  var team = Map.of(others, name => (name, name))
  team[manager] = manager
  Project { title: "launch", manager, team }
}

fn put_plan(edit state: State, changes: [Change], last_edit: Int, revision: Int = 2) {
  state.plans.put("p", Private("p", Current { plan: launch(changes), revision, last_edit }))
}

fn put_edit(
  edit state: State,
  number: Int,
  status: Status = :held,
  author: Str = "bo",
  base: Int = 0,
) {
  row = Edit { author, status, submitted: Moment.epoch(), base, revision: 2 }
  state.edits.put(("p", number), Private("p", row))
}

fn put_changes(edit state: State, number: Int, changes: List<Change>) {
  state.details.put(("p", number), Private("p", Details { changes, moved: Moves {}, breaks: [] }))
}

// Saves Bo's edit 3, as one that has taken effect at once.
fn apply(edit state: State, changes: List<Change>) {
  put_edit(edit state, 3, :applied)
  put_changes(edit state, 3, changes)
  put_plan(edit state, changes, last_edit: 3)
}

fn add_writes(edit state: State, from: Int, to: Int) {
  for revision in from..to {
    write = Write { stamp: Stamp { number: revision, author: "bo", revision }, from: none, to: 1 }
    state.archive.writes.insert(("p", "duration", "build", "", revision), write)
  }
}

// Whether the rules let this user make this change to a State that has the sample project.
fn is_allowed(user_id: Str, make_change: fn(edit State)) -> Bool {
  var before = State {}
  before.projects.put("p", Private("p", project_of("mia", ["ann", "bo"])))
  put_plan(edit before, [], last_edit: 1, revision: 1)
  add_writes(edit before, 0, 1)
  put_edit(edit before, 1, :accepted)
  put_edit(edit before, 2, :held)
  put_changes(edit before, 1, [lasts("build", 4)])
  put_changes(edit before, 2, [lasts("build", 9)])
  var after = copy before, tx = saved_state.fake_tx(user_id, Moment.epoch())
  make_change(edit after)
  saved_state.run_rules(before, after, edit tx)
  tx.broken_rule is none
}

test "a project's rows are kept under its own id" {
  owner = each("p", "q")
  expect (owner == "p") == is_allowed("bo", state => {
    apply(edit state, [lasts("build", 5)])
    state.plans.put("p", Private(owner, Current { plan: launch(), revision: 2, last_edit: 3 }))
  })
}

test "only the manager changes the team, and it has at most 200 members" {
  full = Private("p", project_of("mia", List.filled_by(199, i => "{i}")))
  overfull = Private("p", project_of("mia", List.filled_by(200, i => "{i}")))
  expect is_allowed("mia", state => state.projects.put("p", full))
  expect not is_allowed("ann", state => state.projects.put("p", full))
  expect not is_allowed("mia", state => state.projects.put("p", overfull))
}

test "only the team changes the plan" {
  expect is_allowed("bo", state => apply(edit state, [lasts("build", 4)]))
  expect not is_allowed("eve", state => apply(edit state, [lasts("build", 4)]))
}

test "a member changes only their own tasks, and sends edits in their own name" {
  change = each(
    lasts("docs", 1),
    give("build", "ann"),
    task("x", "ann", 1),
    holiday(january(29)),
    no_promise("launch"),
  )
  (user_id, author) = (each("bo", "mia"), each("bo", "mia"))
  expect (user_id == "mia" and author == "mia") == is_allowed(user_id, state => {
    apply(edit state, [change])
    put_edit(edit state, 3, :applied, author)
  })

  expect (user_id == author) == is_allowed(user_id, state => put_edit(edit state, 3, :held, author))
  expect not differ_only_in_tasks_of("bo", launch(), launch([change]))
  expect not differ_only_in_tasks_of("bo", launch([change]), launch())
}

test "a project's manager is whoever created it" {
  id = each("p", "new")
  expect not is_allowed("mia", state => state.projects.put(id, Private(id, project_of("ann", [
    "mia",
  ]))))
  expect not is_allowed("mia", state => state.projects.remove("p"))
}

fn add_projects(edit state: State, count: Int) {
  for i in 0..count {
    state.projects.put("{i}", Private("{i}", project_of("eve", [])))
  }
}

test "a manager has at most 1,000 projects" {
  expect is_allowed("eve", state => add_projects(edit state, 1_000))
  expect not is_allowed("eve", state => add_projects(edit state, 1_001))
}

test "a project has at most 100,000 edits" {
  expect is_allowed("bo", state => put_edit(edit state, 100_000))
  expect not is_allowed("bo", state => put_edit(edit state, 100_001))
}

test "history is only added to" {
  expect is_allowed("bo", state => add_writes(edit state, 1, 2))
  expect not is_allowed(
    "mia",
    state => state.archive.writes.remove(("p", "duration", "build", "", 0)),
  )
}

test "only accepting a held edit breaks a promise" {
  expect is_allowed("bo", state => apply(edit state, [lasts("build", 8)]))
  expect not is_allowed(each("bo", "mia"), state => apply(edit state, [lasts("build", 9)]))
  for user_id in ["mia", "bo"] {
    expect (user_id == "mia") == is_allowed(user_id, state => {
      put_plan(edit state, [lasts("build", 9)], last_edit: 2)
      put_edit(edit state, 2, :accepted)
    })
  }
}

test "an acceptance lets through the changes of that edit, and no others" {
  changes: List<Change> = each([lasts("build", 10)], [lasts("build", 9), lasts("docs", 1)], [])
  rewrites_edit = each(false, true)
  expect not is_allowed("mia", state => {
    put_plan(edit state, changes, last_edit: 2)
    put_edit(edit state, 2, :accepted)
    if rewrites_edit { put_changes(edit state, 2, changes) }
  })
}

test "a plan changes only with an edit that takes effect then, and by one revision" {
  expect not is_allowed("bo", state => put_plan(edit state, [lasts("build", 4)], each(1, 3)))
  expect not is_allowed("bo", state => {
    apply(edit state, [lasts("build", 4)])
    put_edit(edit state, 3, :held)
  })

  expect not is_allowed("bo", state => {
    apply(edit state, [lasts("build", 4)])
    put_plan(edit state, [lasts("build", 4)], last_edit: 3, revision: each(1, 3))
  })
}

test "a new plan is empty" {
  is_empty = each(true, false)
  expect is_empty == is_allowed("eve", state => {
    add_projects(edit state, 1)
    plan = if is_empty { Plan { start: 0 } } else { launch() }
    state.plans.put("0", Private("0", Current { plan }))
  })
}

test "an edit doesn't count as having taken effect unless the plan has it" {
  expect not is_allowed("mia", state => put_edit(edit state, 2, :accepted))
  expect not is_allowed("bo", state => put_edit(edit state, 3, :applied))
}

test "an edit keeps its author, base and changes" {
  expect not is_allowed("mia", state => put_edit(edit state, 2, :rejected, author: "ann"))
  expect not is_allowed("mia", state => put_edit(edit state, 2, :rejected, base: 1))
  expect not is_allowed("bo", state => put_changes(edit state, 2, [lasts("build", 10)]))
}

test "a held edit is decided once, by the manager or its author" {
  (user_id, status) =
    (each("mia", "bo", "ann"), each(Status.accepted, :rejected, :withdrawn, :applied))
  expect is_allowed(user_id, state => {
    put_edit(edit state, 2, status)
    if status is :accepted { put_plan(edit state, [lasts("build", 9)], last_edit: 2) }
  }) == ((user_id, status) is ("mia", :accepted | :rejected) | ("bo", :withdrawn))

  expect not is_allowed(user_id, state => put_edit(edit state, 1, :held))
  expect not is_allowed(user_id, state => put_edit(edit state, 3, :accepted))
}

test "a project's history has at most 250,000 writes" {
  count = each(250_000, 250_001)
  expect (count == 250_000) == is_allowed("bo", state => {
    apply(edit state, [lasts("build", 4)])
    add_writes(edit state, 1, count)
  })
}
