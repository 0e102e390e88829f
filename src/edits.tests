import tasks
import server/scenarios { power_loss, start }
import ./clients { Team, set_up_launch, create_project, send_edit, sign_up, with_server }
import ./sample { lasts, link, task }

with scenarios

test "an edit's dates are worked out, and outlast a power failure" {
  with_server(() => {
    mia = sign_up("mia")
    project = create_project(mia)
    body = `
      {"base":0,"changes":[
        {"type":"add_task","task":"design","duration":3},
        {"type":"add_task","task":"build","duration":5,"after":["design"]},
        {"type":"set_actual_start","task":"design","date":"2027-01-05"},
        {"type":"add_holiday","date":"2027-01-11"},
        {"type":"set_milestone","milestone":"beta","promised":"2027-01-15","after":["build"]}]}
      `
    expect mia.post("{project}/edits", body).status() == 201

    power_loss()
    start([])
    shown = mia.get("{project}/schedule")
    expect shown.int_at("revision") == 1 and shown.text_at("end") == "2027-01-15"
    expect shown.json_at("holidays") == `["2027-01-11"]`
    expect shown.text_at("tasks.0.actual_start") == "2027-01-05"
    expect shown.text_at("tasks.1.owner") == "mia"
      and shown.text_at("tasks.1.start") == "2027-01-08"
    expect shown.int_at("tasks.1.slack") == 0
    expect shown.json_at("milestones.0")
      == `{"milestone":"beta","after":["build"],"promised":"2027-01-15","forecast":"2027-01-15","is_late":false}`
  })
}

test "a refused edit says why, and none of it is saved" {
  with_server(() => {
    mia = sign_up("mia")
    project = create_project(mia)
    _ = send_edit(mia, project, [task("a", "mia", 1)], base: 0)
    before = mia.get("{project}/schedule").body

    reply = send_edit(mia, project, [lasts("a", 2), link("a", "a")])
    expect reply.status() == 409 and reply.text_at("error") == "cycle"
    expect reply.json_at("names") == `["a"]`
    expect send_edit(mia, project, []).status() == 400
    expect send_edit(sign_up("eve"), project, [lasts("a", 2)]).status() == 404
    expect mia.get("{project}/schedule").body == before
  })
}

test "a reply lists the moved dates and the chain that moved them" {
  with_server(() => {
    Team { project, bo, .. } = set_up_launch()
    reply = send_edit(bo, project, [lasts("build", 6)])
    expect reply.int_at("moved.tasks.size") == 2
    expect reply.json_at("moved.tasks.1")
      == `{"task":"ship","from":{"start":"2027-01-14","finish":"2027-01-14"},"to":{"start":"2027-01-15","finish":"2027-01-15"},"via":"build"}`
    expect reply.json_at("moved.milestones")
      == `[{"milestone":"launch","from":"2027-01-14","to":"2027-01-15","chain":["build","ship"]}]`
  })
}

test "edits are numbered, kept and listed in pages" {
  with_server(() => {
    Team { project, ann, bo, .. } = set_up_launch()
    reply = send_edit(bo, project, [lasts("build", 6)])
    expect reply.int_at("number") == 2 and reply.text_at("author") == "bo"
    expect ann.get("{project}/edits/2").body == reply.body
    expect ann.get("{project}/edits/3").status() == 404

    for _ in 0..99 { _ = send_edit(bo, project, [lasts("build", 6)]) }
    first = ann.get("{project}/edits")
    expect first.int_at("edits.size") == 100 and first.text_at("edits.0.author") == "mia"
    expect ann.get("{project}/edits?from={first.text_at("next")}").int_at("edits.0.number") == 101
  })
}

test "an edit says which revision its author saw" {
  with_server(() => {
    Team { project, mia, bo, .. } = set_up_launch()
    for base in [-1, 2] {
      expect send_edit(bo, project, [lasts("build", 6)], base).status() == 400
    }

    expect send_edit(mia, project, [lasts("build", 4)]).int_at("revision") == 2
    expect send_edit(bo, project, [lasts("build", 6)], base: 1).text_at("error") == "conflict"
    expect send_edit(bo, project, [lasts("build", 6)], base: 2).int_at("revision") == 3
  })
}

test "of two edits that are harmless separately, the later one is held" {
  with_server(() => {
    Team { project, mia, ann, bo } = set_up_launch()
    expect send_edit(ann, project, [lasts("design", 5)]).text_at("status") == "applied"
    before = mia.get("{project}/schedule").body

    held = send_edit(bo, project, [lasts("build", 7)])
    expect held.status() == 202 and held.text_at("status") == "held"
    expect held.text_at("breaks.0.promised") == "2027-01-19"
    expect held.text_at("breaks.0.forecast") == "2027-01-20"
    expect held.json_at("moved.milestones.0.chain") == `["build","ship"]`
    expect mia.get("{project}/schedule").body == before

    waiting = mia.get("{project}/edits?status=held")
    expect waiting.int_at("edits.size") == 1 and waiting.int_at("edits.0.number") == 3
  })
}

test "when two such edits arrive together, exactly one is held" {
  with_server(() => {
    Team { project, mia, ann, bo } = set_up_launch()
    (first, second) = simulate(
      only: [],
      () => tasks.all(
        () => send_edit(ann, project, [lasts("design", 5)]).status(),
        () => send_edit(bo, project, [lasts("build", 7)]).status(),
      ),
    )

    expect (first, second) is (201, 202) | (202, 201)
    expect mia.get("{project}/schedule").text_at("end") == "2027-01-18"
  })
}
