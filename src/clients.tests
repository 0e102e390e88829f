// What the scenes have in common.
import json
import server/scenarios { Reply, TestClient, anonymous, as_user }
import ./main
import ./plan { Change }

pub fn with_server(scene: fn()) { scenarios.run(main.main, scene) }

pub fn sign_up(name: Str) -> TestClient {
  as_user(name).with_login(anonymous().post("/join", "name={name}&password={name}+password", :form))
}

// Returns the path of a new project that starts on Monday, January 4. Scenes begin on March 1.
pub fn create_project(manager: TestClient) -> Text {
  body = json.object().put("title", "{manager.name}'s launch").put("start", "2027-01-04").finish()
  "/projects/{manager.post("/projects", body).text_at("id")}"
}

pub fn send_edit(client: TestClient, project: Str, changes: [Change]) -> Reply {
  client.post("{project}/edits", json.object().put("changes", copy changes).finish())
}
