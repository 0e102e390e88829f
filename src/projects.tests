import server/scenarios { anonymous }
import ./clients { add_to_team, create_project, send_edit, sign_up, with_server }
import ./sample { give, lasts }
import ./team { Team, set_up_launch }

with scenarios

test "a project takes a signed-in manager and a real start date" {
  with_server(() => {
    mia = sign_up("mia")
    expect anonymous().post("/projects", `{"title":"a","start":"2027-01-04"}`).status() == 401
    expect mia.post("/projects", `{"title":"a","start":"2027-02-30"}`).status() == 400
    _ = create_project(mia)
    expect mia.get("/projects").int_at("projects.size") == 1
  })
}

test "the manager chooses the team, and only they see the project" {
  with_server(() => {
    Team { project, mia, ann, .. } = set_up_launch()
    di = sign_up("di")
    expect di.get("{project}/schedule").status() == 404
    expect di.get("/projects").int_at("projects.size") == 0
    expect add_to_team(ann, project, "di").status() == 403
    expect add_to_team(mia, project, "nobody").text_at("error") == "unknown_user"

    expect add_to_team(mia, project, "DI").json_at("team") == `["mia","ann","bo","cy","di"]`
    expect di.get("{project}/schedule").status() == 200
    expect di.get("/projects").text_at("projects.0.manager") == "mia"
  })
}

test "an owner edits only their own tasks" {
  with_server(() => {
    Team { project, ann, bo, .. } = set_up_launch()
    expect send_edit(ann, project, [lasts("build", 4)]).status() == 403
    expect send_edit(bo, project, [lasts("build", 4)]).status() == 201
  })
}

test "a member can be removed once their tasks have other owners" {
  with_server(() => {
    Team { project, mia, ann, bo, .. } = set_up_launch()
    expect mia.delete("{project}/team/mia").text_at("error") == "is_manager"
    expect mia.delete("{project}/team/bo").text_at("error") == "owns_tasks"
    _ = send_edit(mia, project, [give("build", "ann")])
    expect ann.delete("{project}/team/bo").status() == 403
    expect mia.delete("{project}/team/bo").json_at("team") == `["mia","ann","cy"]`
    expect mia.delete("{project}/team/bo").status() == 404
    expect bo.get("{project}/schedule").status() == 404
  })
}
