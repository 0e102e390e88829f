// Starts the server for a scene, and calls its routes. team.tests has a whole project.
import json
import server/scenarios { Reply, TestClient, anonymous, as_user }
import ./main
import ./plan { Change }

pub fn with_server(scene: fn()) { scenarios.run(main.main, scene) }

pub fn sign_up(name: Str) -> TestClient {
  as_user(name).with_login(anonymous().post("/join", "name={name}&password={name}+password", :form))
}

// Returns the path of a new project. January 4 is a Monday, and scenes begin on March 1.
pub fn create_project(manager: TestClient, start: Str = "2027-01-04") -> Text {
  body = json.object().put("title", "{manager.name}'s launch").put("start", start).finish()
  "/projects/{manager.post("/projects", body).text_at("id")}"
}

// By default, the client hasn't looked at the plan since it was set up.
pub fn send_edit(client: TestClient, project: Str, changes: [Change], base: Int = 1) -> Reply {
  client.post(
    "{project}/edits",
    json.object().put("base", base).put("changes", copy changes).finish(),
  )
}

pub fn add_to_team(manager: TestClient, project: Str, name: Str) -> Reply {
  manager.post("{project}/team", json.object().put("name", name).finish())
}

pub fn send_acceptance(client: TestClient, edit_path: Str, revision: Int) -> Reply {
  client.post("{edit_path}/accept", json.object().put("revision", revision).finish())
}

// As in `conflict ["design"]`.
pub fn refusal_in(reply: Reply) -> Text {
  expect reply.status() == 409
  "{reply.text_at("error")} {reply.json_at("names")}"
}
