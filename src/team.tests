// A project in December 2026. The 7th is a Monday.
//
//   design (Ann, 7-11) --> build (Bo, 14-18) --> test (Cy, 21-23)
// The launch is promised for the 31st.
import json { Json }
import time { Date }
import server/scenarios { Reply, TestClient }
import ./clients { add_to_team, create_project, send_acceptance, send_edit, sign_up, with_server }
import ./dates { december }
import ./plan { Change }
import ./sample { promise, task }

pub data Crew { project: Text, mia: TestClient, ann: TestClient, bo: TestClient, cy: TestClient }

pub fn with_crew(scene: fn(Crew)) { with_crew_and([], scene) }

// Edit 1 makes these changes too.
pub fn with_crew_and(extra: [Change], scene: fn(Crew)) {
  with_server(() => {
    (mia, ann, bo, cy) = (sign_up("mia"), sign_up("ann"), sign_up("bo"), sign_up("cy"))
    project = create_project(mia, "2026-12-07")
    for name in ["ann", "bo", "cy"] { expect add_to_team(mia, project, name).status() == 200 }
    changes = [
      task("design", "ann", 5),
      task("build", "bo", 5, ["design"]),
      task("test", "cy", 3, ["build"]),
      promise("launch", december(31), ["test"]),
    ]

    expect send_edit(mia, project, changes + extra, base: 0).status() == 201
    scene(Crew { project, mia, ann, bo, cy })
  })
}

pub fn Crew.send(self, author: TestClient, changes: [Change]) -> Reply {
  send_edit(author, @project, changes)
}

pub fn Crew.apply(self, author: TestClient, changes: [Change]) {
  expect @send(author, changes).status() == 201
}

// Sends an edit on the latest revision.
pub fn Crew.send_fresh(self, author: TestClient, changes: [Change], status: Int = 201) {
  expect send_edit(author, @project, changes, @revision()).status() == status
}

data Held is Json { breaks: List<Broken> }
data Broken is Json { together_with: List<Named> }
data Named is Json { number: Int, task: Text? }

// Sends an edit on the latest revision, which is held. Returns each edit that it names, as its
// number and its task.
pub fn Crew.named(self, author: TestClient, changes: [Change]) -> List<Text> {
  reply = send_edit(author, @project, changes, @revision())
  expect reply.status() == 202 and @shown(reply.int_at("number")).body == reply.body
  json.decode<Held>(reply.body).breaks[0].together_with.map(it => "{it.number} {it.task else "-"}")
}

pub fn Crew.accept(self, number: Int) -> Reply {
  send_acceptance(@mia, "{@project}/edits/{number}", @revision())
}

pub fn Crew.shown(self, number: Int) -> Reply { @cy.get("{@project}/edits/{number}") }

pub fn Crew.undo(self, caller: TestClient, number: Int) -> Reply {
  caller.post("{@project}/edits/{number}/undo", "")
}

pub fn Crew.schedule(self) -> Reply { @mia.get("{@project}/schedule") }

pub fn Crew.revision(self) -> Int { @schedule().int_at("revision") }

data Shown is Json { tasks: List<ShownTask> }
data ShownTask is Json { start: Date, finish: Date, overdue: Text? }

// Each task's days and what's overdue, as in "14-18 start, 21-25, 28-30".
pub fn Crew.days(self) -> Text {
  json.decode<Shown>(@schedule().body).tasks
    .map(it => Text("{it.start.day}-{it.finish.day} {it.overdue else ""}".trim()))
    .join(", ")
}

// As in `conflict ["design"]`.
pub fn refusal_in(reply: Reply) -> Text {
  expect reply.status() == 409
  "{reply.text_at("error")} {reply.json_at("names")}"
}
