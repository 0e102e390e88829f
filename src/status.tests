// The status date: what it moves, what it shows to be missing, and when it's held.
import tasks
import server/scenarios { kill, start }
import ./clients { blame_in, send_acceptance }
import ./dates { december }
import ./sample { as_of, finished, started }
import ./team { refusal_in, with_crew }

with scenarios

test "the status date moves work that hasn't started, either way" {
  with_crew(crew => {
    expect crew.schedule().json_at("status_date") == "null"
    expect crew.schedule().json_at("tasks.0.overdue") == "null"

    reply = crew.send(crew.mia, [as_of(december(12))])
    expect reply.status() == 201 and reply.json_at("moved.tasks.0.via") == "null"
    expect reply.text_at("moved.tasks.1.via") == "design"
    kill()
    start([])
    expect crew.schedule().text_at("status_date") == "2026-12-12"
    expect crew.days() == "14-18 start, 21-25, 28-30"

    crew.apply(crew.mia, [as_of(december(7))])
    expect crew.days() == "7-11, 14-18, 21-23"
  })
}

test "only the manager sets it, and not in the future" {
  with_crew(crew => {
    expect crew.send(crew.ann, [as_of(december(12))]).status() == 403
    body = `{"base":1,"changes":[{"type":"set_status_date","date":"2099-01-01"}]}`
    expect refusal_in(crew.mia.post("{crew.project}/edits", body))
      == `in_the_future ["status_date"]`
  })
}

test "one that breaks a promise is held, and blocked once the manager has said otherwise" {
  with_crew(crew => {
    crew.apply(crew.mia, [as_of(december(9))])
    held = crew.send(crew.mia, [as_of(december(16))])
    expect blame_in(held) == ("2027-01-01", [])
    expect held.json_at("breaks.0.chain") == `["design","build","test"]`
    expect crew.schedule().text_at("status_date") == "2026-12-09"

    path = "{crew.project}/edits/3"
    if each(true, false) {
      expect send_acceptance(crew.mia, path, 2).status() == 200
      expect crew.schedule().text_at("status_date") == "2026-12-16"
    } else {
      crew.apply(crew.mia, [as_of(december(9))])
      expect crew.mia.get(path).json_at("blocked.names") == `["status_date"]`
      expect refusal_in(send_acceptance(crew.mia, path, 3)) == `conflict ["status_date"]`
    }
  })
}

test "a started task runs until the status date, or until its finish is reported" {
  with_crew(crew => {
    crew.apply(crew.ann, [started("design", december(7))])
    crew.apply(crew.mia, [as_of(december(16))])
    expect crew.days() == "7-16 finish, 17-23, 24-28"
    shown = crew.schedule()
    expect shown.int_at("tasks.0.duration") == 5 and shown.int_at("tasks.0.slack") == 0

    crew.apply(crew.ann, [finished("design", december(14))])
    expect crew.days() == "7-14, 16-22 start, 23-25"
  })
}

test "what a started task waits for is presumed over, though its report is still missing" {
  with_crew(crew => {
    crew.apply(crew.mia, [as_of(december(14))])
    expect crew.days() == "14-18 start, 21-25, 28-30"
    expect refusal_in(crew.send(crew.bo, [started("build", december(11))]))
      == `started_too_early ["build","design"]`
    crew.apply(crew.bo, [started("build", december(14))])
    expect crew.days() == "7-11 start, 14-18, 21-23"

    crew.apply(crew.mia, [as_of(december(22))])
    expect crew.days() == "7-11 start, 14-22 finish, 23-25"
  })
}

test "a status date and a report that are sent at once are both kept" {
  with_crew(crew => {
    _ = simulate(
      only: [],
      () => tasks.all(
        () => crew.apply(crew.mia, [as_of(december(14))]),
        () => crew.apply(crew.bo, [started("build", december(14))]),
      ),
    )

    expect crew.days() == "7-11 start, 14-18, 21-23"
  })
}
