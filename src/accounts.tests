import server/scenarios { Reply, anonymous, as_user }
import ./team { with_team }

fn log_in_as_ann(password: Str) -> Reply {
  anonymous().post("/login", "name=ann&password={password}", :form)
}

test "logging in gives another token, and logging out ends only that one" with scenarios {
  with_team(team => {
    expect log_in_as_ann("wrong+password").status() == 401
    login = log_in_as_ann("ann+password")
    expect login.status() == 200

    second = as_user("ann").with_login(login)
    expect second.post("/logout", "").status() == 204
    expect second.get("{team.project}/schedule").status() == 401
    expect team.ann.get("{team.project}/schedule").status() == 200
  })
}
