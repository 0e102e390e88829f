// Who may see a project, and act on it. Handlers look inside rows only through these functions.
// Which changes each person may make to a plan is in plan.stet.
import error
import server/http
import server/private_rows { Private, Reader }
import server/saved_state { Tx }
import ./history { History }
import ./state { Current, Details, Edit, Project, State }

// A member of a project's team.
pub check Viewer { reader: Reader, user_id: Text, pub readonly project: Project }

pub fn viewer_for(state: State, caller: http.SignedIn<Text>, id: Str) -> Viewer {
  claim if succeeds { result.user_id == caller.id and result.reader.owner == id }
  claim if succeeds { result.project.team.has(caller.id) }

  admit(state, caller.id, id)
}

// The same inside a change, for whoever the change is made for.
pub fn writer_for(state: State, tx: Tx, id: Str) -> Viewer {
  claim if succeeds { result.user_id == tx.user_id and result.reader.owner == id }
  claim if succeeds { result.project.team.has(tx.user_id) }

  admit(state, tx.user_id, id)
}

// Someone else's project gets 404, as if it didn't exist.
fn admit(state: State, user_id: Str, id: Str) -> Viewer {
  reader = private_rows.read_as(id)
  stored = error.found(state.projects.get(id))
  project = copy error.found(stored.read(reader))
  if not project.team.has(user_id) { fail error.not_found() }
  Viewer { reader, user_id, project }
}

pub fn Viewer.project_id(self) -> Str { @reader.owner }

// An edit's authority comes from its author's name, so only the manager may have the manager's.
pub fn Viewer.name(self) -> Str {
  claim result == @project.team[@user_id]
  claim (result == @project.team[@project.manager]) == (@user_id == @project.manager)

  name = @project.team[@user_id]
  if @user_id != @project.manager and name == @project.team[@project.manager] {
    panic("no two users have the same name")
  }

  name
}

pub fn Viewer.permit_managing(self) {
  claim succeeds == (@user_id == @project.manager)

  if @user_id != @project.manager {
    fail error.forbidden("only the manager may do this", code: "not_allowed")
  }
}

pub fn Viewer.permit_withdrawing(self, row: Edit) {
  if row.author != @name() {
    fail error.forbidden("only its author may do this", code: "not_allowed")
  }
}

pub fn Viewer.permit_undoing(self, row: Edit) {
  claim succeeds == (row.author == @project.team[@user_id] or @user_id == @project.manager)

  if row.author != @name() and @user_id != @project.manager {
    fail error.forbidden("only its author or the manager may do this", code: "not_allowed")
  }
}

pub fn Viewer.open<T: Copy>(self, stored: Private<T>) -> T {
  copy stored.read(@reader) else panic("a row under a project's id belongs to that project")
}

pub fn Viewer.current(self, state: State) -> Current {
  @open(state.plans.get(@project_id()) else panic("every project has a plan"))
}

pub fn Viewer.history(self, state: State) -> History {
  History { project: @project_id(), archive: state.archive }
}

pub fn Viewer.find_edit(self, state: State, number: Int) -> Edit {
  @open(error.found(state.edits.get((@project_id(), number))))
}

pub fn Viewer.details(self, state: State, number: Int) -> Details {
  @open(state.details.get((@project_id(), number)) else panic("every edit has its details"))
}
