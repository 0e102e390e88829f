import tasks
import server/scenarios { Reply, power_loss, start }
import ./clients { add_to_team, create_project, send_acceptance, send_edit, sign_up, with_server }
import ./plan { WorkingDays }
import ./sample { give, lasts, link, task }
import ./team { Team, set_up_launch, with_team }

with scenarios

test "an edit's dates are worked out, and outlast a power failure" {
  with_server(() => {
    mia = sign_up("mia")
    project = create_project(mia)
    body = `
      {"base":0,"changes":[
        {"type":"add_task","task":"design","duration":3},
        {"type":"add_task","task":"build","duration":5,"after":["design"]},
        {"type":"set_actual_start","task":"design","date":"2027-01-05"},
        {"type":"add_holiday","date":"2027-01-11"},
        {"type":"set_milestone","milestone":"beta","promised":"2027-01-15","after":["build"]}]}
      `
    expect mia.post("{project}/edits", body).status() == 201

    power_loss()
    start([])
    shown = mia.get("{project}/schedule")
    expect shown.int_at("revision") == 1 and shown.text_at("end") == "2027-01-15"
    expect shown.json_at("holidays") == `["2027-01-11"]`
    expect shown.text_at("tasks.0.actual_start") == "2027-01-05"
    expect shown.text_at("tasks.1.owner") == "mia"
      and shown.text_at("tasks.1.start") == "2027-01-08"
    expect shown.int_at("tasks.1.slack") == 0
    expect shown.json_at("milestones.0")
      == `{"milestone":"beta","after":["build"],"promised":"2027-01-15","forecast":"2027-01-15","is_late":false}`
  })
}

test "a refused edit says why, and none of it is saved" {
  with_server(() => {
    mia = sign_up("mia")
    project = create_project(mia)
    _ = send_edit(mia, project, [task("a", "mia", 1)], base: 0)
    before = mia.get("{project}/schedule").body

    reply = send_edit(mia, project, [lasts("a", 2), link("a", "a")])
    expect reply.status() == 409 and reply.text_at("error") == "cycle"
    expect reply.json_at("names") == `["a"]`
    expect send_edit(mia, project, []).status() == 400
    expect send_edit(sign_up("eve"), project, [lasts("a", 2)]).status() == 404
    expect mia.get("{project}/schedule").body == before
  })
}

test "a reply lists the moved dates and the chain that moved them" {
  with_server(() => {
    Team { project, bo, .. } = set_up_launch()
    reply = send_edit(bo, project, [lasts("build", 6)])
    expect reply.int_at("moved.tasks.size") == 2
    expect reply.json_at("moved.tasks.1")
      == `{"task":"ship","from":{"start":"2027-01-14","finish":"2027-01-14"},"to":{"start":"2027-01-15","finish":"2027-01-15"},"via":"build"}`
    expect reply.json_at("moved.milestones")
      == `[{"milestone":"launch","from":"2027-01-14","to":"2027-01-15","chain":["build","ship"]}]`
  })
}

test "edits are numbered, kept and listed in pages" {
  with_server(() => {
    Team { project, ann, bo, .. } = set_up_launch()
    reply = send_edit(bo, project, [lasts("build", 6)])
    expect reply.int_at("number") == 2 and reply.text_at("author") == "bo"
    expect ann.get("{project}/edits/2").body == reply.body
    expect ann.get("{project}/edits/3").status() == 404

    for _ in 0..99 { _ = send_edit(bo, project, [lasts("build", 6)]) }
    first = ann.get("{project}/edits")
    expect first.int_at("edits.size") == 100 and first.text_at("edits.0.author") == "mia"
    expect ann.get("{project}/edits?from={first.text_at("next")}").int_at("edits.0.number") == 101
  })
}

test "an edit says which revision its author saw" {
  with_server(() => {
    Team { project, mia, bo, .. } = set_up_launch()
    for base in [-1, 2] {
      expect send_edit(bo, project, [lasts("build", 6)], base).status() == 400
    }

    expect send_edit(mia, project, [lasts("build", 4)]).int_at("revision") == 2
    expect send_edit(bo, project, [lasts("build", 6)], base: 1).text_at("error") == "conflict"
    expect send_edit(bo, project, [lasts("build", 6)], base: 2).int_at("revision") == 3
  })
}

test "of two edits that are harmless separately, the later one is held" {
  with_server(() => {
    Team { project, mia, ann, bo, .. } = set_up_launch()
    expect send_edit(ann, project, [lasts("design", 5)]).text_at("status") == "applied"
    before = mia.get("{project}/schedule").body

    held = send_edit(bo, project, [lasts("build", 7)])
    expect held.status() == 202 and held.text_at("status") == "held"
    expect held.text_at("breaks.0.promised") == "2027-01-19"
    expect held.text_at("breaks.0.forecast") == "2027-01-20"
    expect held.json_at("breaks.0.chain") == `["design","build","ship"]`
    expect held.json_at("breaks.0.together_with")
      == `[{"number":2,"author":"ann","was_seen":false,"task":"design"}]`
    expect held.json_at("moved.milestones.0.chain") == `["build","ship"]`
    expect mia.get("{project}/schedule").body == before

    waiting = mia.get("{project}/edits?status=held")
    expect waiting.int_at("edits.size") == 1 and waiting.int_at("edits.0.number") == 3
  })
}

test "when two such edits arrive together, exactly one is held" {
  with_server(() => {
    Team { project, mia, ann, bo, .. } = set_up_launch()
    (first, second) = simulate(
      only: [],
      () => tasks.all(
        () => send_edit(ann, project, [lasts("design", 5)]).status(),
        () => send_edit(bo, project, [lasts("build", 7)]).status(),
      ),
    )

    expect (first, second) is (201, 202) | (202, 201)
    expect mia.get("{project}/schedule").text_at("end") == "2027-01-18"
  })
}

// Bo's edit would make the launch late. Returns its path.
fn hold_build(team: Team, days: WorkingDays = 9) -> Text {
  reply = team.send(team.bo, [lasts("build", days)])
  expect reply.status() == 202
  "{team.project}/edits/{reply.int_at("number")}"
}

test "a held edit takes effect when the manager accepts it, and only then" {
  with_server(() => {
    team = set_up_launch()
    held = hold_build(team)
    for client in [team.ann, team.bo] { expect send_acceptance(client, held, 1).status() == 403 }

    accepted = send_acceptance(team.mia, held, 1)
    expect accepted.text_at("status") == "accepted" and accepted.int_at("revision") == 2
    expect accepted.text_at("moved.end.to") == "2027-01-20"
    expect team.bo.get(held).body == accepted.body
    expect send_acceptance(team.mia, held, 2).text_at("error") == "not_held"

    shown = team.bo.get("{team.project}/schedule")
    expect shown.json_at("milestones.0.is_late") == "true"
    expect shown.text_at("milestones.0.promised") == "2027-01-19"
  })
}

test "the manager accepts only what they've been shown" {
  with_server(() => {
    team = set_up_launch()
    held = hold_build(team)
    _ = team.send(team.ann, [lasts("design", 5)])
    expect send_acceptance(team.mia, held, 1).text_at("error") == "plan_changed"

    shown = team.mia.get(held)
    expect shown.text_at("breaks.0.forecast") == "2027-01-22"
    expect send_acceptance(team.mia, held, shown.int_at("revision")).text_at("moved.end.to")
      == "2027-01-22"
  })
}

test "a held edit is rejected by the manager, or withdrawn by its author" {
  with_server(() => {
    team = set_up_launch()
    (first, second) = (hold_build(team), hold_build(team))
    expect team.bo.post("{first}/reject", "").status() == 403
    expect team.mia.post("{first}/reject", "").text_at("status") == "rejected"
    expect team.mia.post("{second}/withdraw", "").status() == 403
    expect team.bo.post("{second}/withdraw", "").text_at("status") == "withdrawn"
    for path in [first, second] { expect send_acceptance(team.mia, path, 1).status() == 409 }
    expect team.mia.get("{team.project}/schedule").int_at("revision") == 1
  })
}

test "a held edit is blocked by a newer estimate, or once its author has lost the task" {
  with_server(() => {
    team = set_up_launch()
    held = hold_build(team)
    expect_blocked_by(team, held, "conflict", team.send(team.bo, [lasts("build", 6)]))
    handover = give("build", "ann")
    expect_blocked_by(team, held, "not_allowed", team.send(team.mia, [handover]))
    expect_blocked_by(team, held, "not_on_team", team.mia.delete("{team.project}/team/bo"))
  })
}

test "accepting an owner's older estimate doesn't block their newer one" {
  with_server(() => {
    team = set_up_launch()
    older = hold_build(team)
    newer = hold_build(team, 10)
    expect send_acceptance(team.mia, older, 1).status() == 200
    expect send_acceptance(team.mia, newer, 2).text_at("moved.end.to") == "2027-01-21"
  })
}

fn expect_blocked_by(team: Team, held: Str, code: Str, cause: Reply) {
  expect cause.status() < 300
  shown = team.mia.get(held)
  expect shown.text_at("blocked.error") == code
  refused = send_acceptance(team.mia, held, shown.int_at("revision"))
  expect refused.status() == 409 and refused.text_at("error") == code
}

test "of an acceptance and a withdrawal at the same time, only one counts" {
  with_server(() => {
    team = set_up_launch()
    held = hold_build(team)
    statuses = simulate(
      only: [],
      () => tasks.all(
        () => send_acceptance(team.mia, held, 1).status(),
        () => team.bo.post("{held}/withdraw", "").status(),
      ),
    )

    revision = team.mia.get("{team.project}/schedule").int_at("revision")
    expect (statuses, revision) is ((200, 409), 2) | ((409, 200), 1)
  })
}

// Ann's and Bo's edits each fit the promise, but not together.
fn send_rival(team: Team, i: Int) -> Reply {
  (client, change) = if i == 0 {
    (team.ann, lasts("design", 5))
  } else {
    (team.bo, lasts("build", 7))
  }

  send_edit(client.with_header("idempotency-key", "key-{i}"), team.project, [change])
}

test "whatever fails, an acknowledged edit is kept, none is made twice, and the promise holds" {
  set_time_limit(5m)
  with_server(() => {
    team = set_up_launch()
    replies = simulate(() => tasks.map_index(2, i => send_rival(team, i)))
    for reply in replies {
      if reply.end is :status(201 | 202) {
        saved = team.mia.get("{team.project}/edits/{reply.int_at("number")}")
        expect saved.json_at("changes") == reply.json_at("changes")
        expect saved.text_at("status") == reply.text_at("status")
      }
    }

    // A client that got no reply can't tell if its edit was saved, so it tries again.
    expect tasks.map_index(2, i => send_rival(team, i).status()).sorted() == [201, 202]
    expect team.mia.get("{team.project}/edits").int_at("edits.size") == 3
    expect team.mia.get("{team.project}/schedule").text_at("end") == "2027-01-18"
    expect team.mia.get("{team.project}/edits/3").int_at("breaks.0.together_with.0.number") == 2
  })
}

test "a held edit can be accepted again once its author is back on the team, with the task" {
  with_team(team => {
    expect team.named(team.cy, [lasts("test", 10)]).is_empty()
    team.send_fresh(team.mia, [give("test", "bo")])
    expect team.shown(2).text_at("blocked.error") == "not_allowed"

    expect team.mia.delete("{team.project}/team/cy").status() == 200
    shown = team.mia.get("{team.project}/edits/2")
    expect shown.text_at("blocked.error") == "not_on_team"
    expect shown.json_at("blocked.names") == `["cy"]`
    expect team.accept(2).status() == 409

    expect add_to_team(team.mia, team.project, "cy").status() == 200
    team.send_fresh(team.mia, [give("test", "cy")])
    expect team.accept(2).status() == 200
  })
}

test "an edit has from 1 to 2,000 changes" {
  with_team(team => {
    for count in [0, 2_001] {
      team.send_fresh(team.ann, List.filled(count, lasts("design", 6)), 400)
    }

    reply = team.send(team.ann, List.filled(2_000, lasts("design", 6)))
    expect reply.status() == 201 and reply.int_at("number") == 2
  })
}
