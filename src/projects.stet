// The routes for projects.
import json { Json }
import time
import server/http { Created, Reply, Request, Response, SignedIn }
import server/private_rows { Private }
import server/verbs { Verbs }
import ./state { database, Project, Title }

pub fn add_routes(edit router: http.Router<Text>) { router.write("POST /projects", create) }

data NewProject is Json { title: Title, start: time.Date }
data Summary is Json { id: Text, title: Text }

// Whoever creates a project is its manager.
fn create(caller: SignedIn<Text>, request: Request, new: NewProject) -> Response {
  database.write(request, caller, (state, tx) => {
    manager = tx.members.get(tx.user_id) else panic("accounts are never deleted")
    team = Map.of_pairs([(manager.id, manager.name)])
    project = Project { title: new.title, start: new.start, manager: manager.id, team }
    id = tx.new_id()
    state.projects.insert(id, Private(id, project))
    Created(Summary { id, title: new.title }).respond()
  })
}
