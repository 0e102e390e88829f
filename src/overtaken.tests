// A held edit, and what its author has said since.
import server/scenarios { Reply, TestClient, kill, start }
import ./clients { Team, send_acceptance, send_edit, set_up_team, with_server }
import ./plan { Change }
import ./sample { give, holiday, lasts, link, no_holiday, no_promise, promise, task, unlink }

with scenarios

// Ann's `a` takes the whole week that's promised, and Bo's `b` takes three days of it.
fn with_team(scene: fn(Team)) {
  changes = [task("a", "ann", 5), task("b", "bo", 3), promise("m", 15, ["a", "b"])]
  with_server(() => scene(set_up_team("2027-01-11", changes)))
}

fn Team.hold(self, author: TestClient, changes: [Change]) {
  expect send_edit(author, @project, changes).status() == 202
}

fn Team.apply(self, author: TestClient, changes: [Change]) {
  expect send_edit(author, @project, changes).status() == 201
}

fn Team.schedule(self) -> Reply { @mia.get("{@project}/schedule") }

fn Team.accept(self, number: Int) -> Reply {
  send_acceptance(@mia, "{@project}/edits/{number}", @schedule().int_at("revision"))
}

// Edit 2 shows as blocked, and accepting it changes nothing.
fn Team.expect_overtaken(self, names: Str) {
  before = @schedule().body
  refused = @accept(2)
  expect refused.status() == 409
  expect refused.text_at("error") == "conflict" and refused.json_at("names") == names
  expect @schedule().body == before

  shown = @mia.get("{@project}/edits/2")
  expect shown.text_at("status") == "held" and shown.text_at("blocked.error") == "conflict"
  expect shown.json_at("blocked.names") == names
}

test "an estimate that was taken back can't be accepted, but can be rejected or withdrawn" {
  with_team(team => {
    team.hold(team.ann, [lasts("a", 9)])
    team.apply(team.ann, [lasts("a", 5)])
    team.expect_overtaken(`["a"]`)
    expect team.schedule().int_at("tasks.0.duration") == 5
    expect team.schedule().text_at("milestones.0.forecast") == "2027-01-15"

    (client, verb) = if each(true, false) { (team.mia, "reject") } else { (team.ann, "withdraw") }
    expect client.post("{team.project}/edits/2/{verb}", "").status() == 200
  })
}

test "a dependency that was taken back can't be accepted, even after a restart" {
  with_team(team => {
    team.hold(team.bo, [link("b", "a")])
    team.apply(team.bo, [unlink("b", "a")])
    kill()
    start([])
    team.expect_overtaken(`["b","a"]`)
    expect team.schedule().text_at("tasks.1.finish") == "2027-01-13"
  })
}

test "a holiday that was taken back can't be accepted" {
  with_team(team => {
    team.hold(team.mia, [holiday(13)])
    team.apply(team.mia, [no_holiday(13)])
    team.expect_overtaken(`["2027-01-13"]`)
    expect team.schedule().json_at("holidays") == "[]"
  })
}

test "a held promise doesn't overwrite a newer one" {
  with_team(team => {
    team.hold(team.mia, [promise("m", 13, ["a", "b"])])
    team.apply(team.mia, [promise("m", 29, ["a", "b"])])
    team.expect_overtaken(`["m"]`)
    expect team.schedule().text_at("milestones.0.promised") == "2027-01-29"
  })
}

test "a held promise doesn't bring back a removed milestone" {
  with_team(team => {
    team.hold(team.mia, [promise("m", 13, ["a", "b"])])
    team.apply(team.mia, [no_promise("m")])
    team.expect_overtaken(`["m"]`)
    expect team.schedule().json_at("milestones") == "[]"
  })
}

test "a held handover doesn't overwrite a newer one" {
  with_team(team => {
    team.hold(team.mia, [lasts("a", 9), give("b", "ann")])
    team.apply(team.mia, [give("b", "mia")])
    team.expect_overtaken(`["b"]`)
    expect team.schedule().text_at("tasks.1.owner") == "mia"
    expect team.schedule().int_at("tasks.0.duration") == 5
  })
}

test "a later edit about something else blocks nothing" {
  with_team(team => {
    team.hold(team.ann, [lasts("a", 9)])
    team.apply(team.ann, [task("c", "ann", 1)])
    expect team.accept(2).status() == 200
    expect team.schedule().text_at("milestones.0.forecast") == "2027-01-21"
  })
}

test "a later edit that's still held blocks nothing" {
  with_team(team => {
    team.hold(team.ann, [lasts("a", 9)])
    team.hold(team.ann, [lasts("a", 7)])
    expect team.accept(2).status() == 200 and team.schedule().int_at("tasks.0.duration") == 9
    expect team.accept(3).status() == 200
    expect team.schedule().text_at("milestones.0.forecast") == "2027-01-19"
  })
}

test "restating a value causes no conflict for anyone else, and takes no blame" {
  with_team(team => {
    team.apply(team.mia, [lasts("a", 5)])
    expect send_edit(team.ann, team.project, [lasts("a", 9)]).json_at("breaks.0.together_with")
      == "[]"
    team.apply(team.ann, [lasts("a", 4)])
  })
}
