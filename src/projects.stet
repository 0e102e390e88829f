// The routes for projects.
import json { Json }
import time
import server/http { Created, Reply, Request, Response, SignedIn }
import server/private_rows { Private }
import server/verbs { Verbs }
import ./access
import ./plan { Plan }
import ./schedule
import ./views { ScheduleView }
import ./state { Current, database, Project, Title }

pub fn add_routes(edit router: http.Router<Text>) {
  router.write("POST /projects", create)
  router.read("GET /projects/:id/schedule", show_schedule)
}

data NewProject is Json { title: Title, start: time.Date }
data Summary is Json { id: Text, title: Text }

// Whoever creates a project is its manager.
fn create(caller: SignedIn<Text>, request: Request, new: NewProject) -> Response {
  database.write(request, caller, (state, tx) => {
    manager = tx.members.get(tx.user_id) else panic("accounts are never deleted")
    team = Map.of_pairs([(manager.id, manager.name)])
    project = Project { title: new.title, manager: manager.id, team }
    id = tx.new_id()
    state.projects.insert(id, Private(id, project))
    state.plans.insert(id, Private(id, Current { plan: Plan { start: new.start.day_number() } }))
    Created(Summary { id, title: new.title }).respond()
  })
}

fn show_schedule(caller: SignedIn<Text>, request: Request, id: Str) -> ScheduleView {
  database.read(request, state => {
    current = access.viewer_for(state, caller, id).current(state)
    views.schedule_view(schedule.of_accepted(current.plan), current.revision)
  })
}
