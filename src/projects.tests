import server/scenarios { anonymous, stored_rows }
import ./clients { create_project, sign_up, with_server }

with scenarios

test "a project takes a signed-in manager and a real start date" {
  with_server(() => {
    mia = sign_up("mia")
    expect anonymous().post("/projects", `{"title":"a","start":"2027-01-04"}`).status() == 401
    expect mia.post("/projects", `{"title":"a","start":"2027-02-30"}`).status() == 400
    _ = create_project(mia)
    expect stored_rows("projects").size == 1
  })
}
