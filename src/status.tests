// The status date: what it moves, what it shows to be missing, and when it's held.
import tasks
import server/scenarios { kill, start }
import ./blame/named { named_in }
import ./clients { refusal_in, send_acceptance }
import ./dates { december }
import ./sample { as_of, finished, started }
import ./team { with_team }

with scenarios

test "the status date moves work that hasn't started, either way" {
  with_team(team => {
    expect team.schedule().json_at("status_date") == "null"
    expect team.schedule().json_at("tasks.0.overdue") == "null"

    reply = team.send(team.mia, [as_of(december(12))])
    expect reply.status() == 201 and reply.json_at("moved.tasks.0.via") == "null"
    expect reply.text_at("moved.tasks.1.via") == "design"
    kill()
    start([])
    expect team.schedule().text_at("status_date") == "2026-12-12"
    expect team.days() == "14-18 start, 21-25, 28-30"

    team.apply(team.mia, [as_of(december(7))])
    expect team.days() == "7-11, 14-18, 21-23"
  })
}

test "only the manager sets it, and not in the future" {
  with_team(team => {
    expect team.send(team.ann, [as_of(december(12))]).status() == 403
    body = `{"base":1,"changes":[{"type":"set_status_date","date":"2099-01-01"}]}`
    expect refusal_in(team.mia.post("{team.project}/edits", body))
      == `in_the_future ["status_date"]`
  })
}

test "one that breaks a promise is held, and blocked once the manager has said otherwise" {
  with_team(team => {
    team.apply(team.mia, [as_of(december(9))])
    held = team.send(team.mia, [as_of(december(16))])
    expect named_in(held).is_empty()
    expect held.text_at("breaks.0.forecast") == "2027-01-01"
    expect held.json_at("breaks.0.chain") == `["design","build","test"]`
    expect team.schedule().text_at("status_date") == "2026-12-09"

    path = "{team.project}/edits/3"
    if each(true, false) {
      expect send_acceptance(team.mia, path, 2).status() == 200
      expect team.schedule().text_at("status_date") == "2026-12-16"
    } else {
      team.apply(team.mia, [as_of(december(9))])
      expect team.mia.get(path).json_at("blocked.names") == `["status_date"]`
      expect refusal_in(send_acceptance(team.mia, path, 3)) == `conflict ["status_date"]`
    }
  })
}

test "a started task runs until the status date, or until its finish is reported" {
  with_team(team => {
    team.apply(team.ann, [started("design", december(7))])
    team.apply(team.mia, [as_of(december(16))])
    expect team.days() == "7-16 finish, 17-23, 24-28"
    shown = team.schedule()
    expect shown.int_at("tasks.0.duration") == 5 and shown.int_at("tasks.0.slack") == 0

    team.apply(team.ann, [finished("design", december(14))])
    expect team.days() == "7-14, 16-22 start, 23-25"
  })
}

test "what a started task waits for is presumed over, though its report is still missing" {
  with_team(team => {
    team.apply(team.mia, [as_of(december(14))])
    expect team.days() == "14-18 start, 21-25, 28-30"
    expect refusal_in(team.send(team.bo, [started("build", december(11))]))
      == `started_too_early ["build","design"]`
    team.apply(team.bo, [started("build", december(14))])
    expect team.days() == "7-11 start, 14-18, 21-23"

    team.apply(team.mia, [as_of(december(22))])
    expect team.days() == "7-11 start, 14-22 finish, 23-25"
  })
}

test "a status date and a report that are sent at once are both kept" {
  with_team(team => {
    _ = simulate(
      only: [],
      () => tasks.all(
        () => team.apply(team.mia, [as_of(december(14))]),
        () => team.apply(team.bo, [started("build", december(14))]),
      ),
    )

    expect team.days() == "7-11 start, 14-18, 21-23"
  })
}
