// A project on a running server, the people who work on it, and short ways to act as them.
import json { Json }
import time { Date }
import server/scenarios { Reply, TestClient }
import ./blame/named { named_in }
import ./clients { add_to_team, create_project, send_acceptance, send_edit, sign_up, with_server }
import ./dates { december }
import ./plan { Change }
import ./sample { launch_changes, promise, task }

pub data Team { project: Text, mia: TestClient, ann: TestClient, bo: TestClient, cy: TestClient }

// Mia manages the project, and these changes are her edit 1.
pub fn set_up_team(start: Str, changes: [Change]) -> Team {
  (mia, ann, bo, cy) = (sign_up("mia"), sign_up("ann"), sign_up("bo"), sign_up("cy"))
  project = create_project(mia, start)
  for name in ["ann", "bo", "cy"] { expect add_to_team(mia, project, name).status() == 200 }
  expect send_edit(mia, project, changes, base: 0).status() == 201
  Team { project, mia, ann, bo, cy }
}

// The plan in sample.tests.
pub fn set_up_launch() -> Team { set_up_team("2027-01-04", launch_changes()) }

pub fn with_plan(start: Str, changes: [Change], scene: fn(Team)) {
  with_server(() => scene(set_up_team(start, changes)))
}

// The plan that most scenes use, in December.
//
//   design (Ann, 7-11) --> build (Bo, 14-18) --> test (Cy, 21-23)
// The launch is promised for the 31st.
pub fn with_team(scene: fn(Team)) { with_team_and([], scene) }

// Edit 1 makes these changes too.
pub fn with_team_and(extra: [Change], scene: fn(Team)) {
  changes = [
    task("design", "ann", 5),
    task("build", "bo", 5, ["design"]),
    task("test", "cy", 3, ["build"]),
    promise("launch", december(31), ["test"]),
  ]

  with_plan("2026-12-07", changes + extra, scene)
}

// By default, the author hasn't looked at the plan since it was set up.
pub fn Team.send(self, author: TestClient, changes: [Change], base: Int = 1) -> Reply {
  send_edit(author, @project, changes, base)
}

pub fn Team.apply(self, author: TestClient, changes: [Change]) {
  expect @send(author, changes).status() == 201
}

pub fn Team.hold(self, author: TestClient, changes: [Change]) {
  expect @send(author, changes).status() == 202
}

// Sends an edit on the latest revision.
pub fn Team.send_fresh(self, author: TestClient, changes: [Change], status: Int = 201) {
  expect send_edit(author, @project, changes, @revision()).status() == status
}

// Sends an edit on the latest revision, which is held. Returns the edits that it names.
pub fn Team.named(self, author: TestClient, changes: [Change]) -> List<Text> {
  reply = send_edit(author, @project, changes, @revision())
  expect reply.status() == 202 and @shown(reply.int_at("number")).body == reply.body
  named_in(reply)
}

pub fn Team.accept(self, number: Int) -> Reply {
  send_acceptance(@mia, "{@project}/edits/{number}", @revision())
}

pub fn Team.shown(self, number: Int) -> Reply { @cy.get("{@project}/edits/{number}") }

pub fn Team.undo(self, caller: TestClient, number: Int) -> Reply {
  caller.post("{@project}/edits/{number}/undo", "")
}

pub fn Team.schedule(self) -> Reply { @mia.get("{@project}/schedule") }

pub fn Team.revision(self) -> Int { @schedule().int_at("revision") }

data Shown is Json { tasks: List<ShownTask> }
data ShownTask is Json { start: Date, finish: Date, overdue: Text? }

// Each task's days and what's overdue, as in "14-18 start, 21-25, 28-30".
pub fn Team.days(self) -> Text {
  json.decode<Shown>(@schedule().body).tasks
    .map(it => Text("{it.start.day}-{it.finish.day} {it.overdue else ""}".trim()))
    .join(", ")
}
