// The routes for projects and their teams.
import error
import json { Json }
import time
import server/http { Created, Reply, Request, Response, SignedIn }
import server/private_rows { Private }
import server/verbs { Verbs }
import ./access
import ./plan { Plan }
import ./schedule
import ./views { ScheduleView }
import ./state { Current, database, Project, Title }

pub fn add_routes(edit router: http.Router<Text>) {
  router.write("POST /projects", create)
  router.read("GET /projects", list)
  router.read("GET /projects/:id/schedule", show_schedule)
  router.write("POST /projects/:id/team", add_member)
  router.write("DELETE /projects/:id/team/:name", remove_member)
}

data NewProject is Json { title: Title, start: time.Date }
data Summary is Json { id: Text, title: Text, manager: Text, team: List<Text> }

fn summary(id: Str, project: Project) -> Summary {
  Summary {
    id,
    title: project.title,
    manager: project.team[project.manager],
    team: project.team.values(),
  }
}

// Whoever creates a project is its manager.
fn create(caller: SignedIn<Text>, request: Request, new: NewProject) -> Response {
  database.write(request, caller, (state, tx) => {
    manager = tx.members.get(tx.user_id) else panic("accounts are never deleted")
    team = Map.of_pairs([(manager.id, manager.name)])
    project = Project { title: new.title, manager: manager.id, team }
    id = tx.new_id()
    state.projects.insert(id, Private(id, project))
    state.plans.insert(id, Private(id, Current { plan: Plan { start: new.start.day_number() } }))
    Created(summary(id, project)).respond()
  })
}

data Wanted is http.Query { from: Text = "" }
data Summaries { projects: List<Summary>, next: Text? }
Summaries is Json { writes_null = true }

fn list(caller: SignedIn<Text>, request: Request, wanted: Wanted) -> Summaries {
  database.read(request, state => {
    page = state.projects
      .all_with_key(it => it.member, caller.id)
      .page(wanted.from, 100, (id, _) => {
        summary(id, access.viewer_for(state, caller, id).project)
      })

    Summaries { projects: page.items, next: page.next }
  })
}

fn show_schedule(caller: SignedIn<Text>, request: Request, id: Str) -> ScheduleView {
  database.read(request, state => {
    current = access.viewer_for(state, caller, id).current(state)
    views.schedule_view(schedule.of_accepted(current.plan), current.revision)
  })
}

data NewMember is Json { name: Text }

fn add_member(caller: SignedIn<Text>, request: Request, id: Str, new: NewMember) -> Response {
  database.write(request, caller, (state, tx) => {
    viewer = access.writer_for(state, tx, id)
    viewer.permit_managing()
    member = tx.members.by_name(new.name)
      else fail error.conflict("nobody has signed up with this name", code: "unknown_user")

    var project = copy viewer.project
    project.team[member.id] = member.name
    state.projects.put(id, Private(id, project))
    http.json_of(200, summary(id, project))
  })
}

fn remove_member(caller: SignedIn<Text>, request: Request, id: Str, name: Str) -> Response {
  database.write(request, caller, (state, tx) => {
    viewer = access.writer_for(state, tx, id)
    viewer.permit_managing()
    member = error.found(tx.members.by_name(name))
    if not viewer.project.team.has(member.id) { fail error.not_found() }
    if member.id == viewer.project.manager {
      fail error.conflict("the manager stays on the team", code: "is_manager")
    }

    if viewer.current(state).plan.tasks.any((_, task) => task.owner == member.name) {
      fail error.conflict("give this member's tasks to others first", code: "owns_tasks")
    }

    var project = copy viewer.project
    project.team.retain((user_id, _) => user_id != member.id)
    state.projects.put(id, Private(id, project))
    tx.withhold_stored_responses(member.id)
    http.json_of(200, summary(id, project))
  })
}
