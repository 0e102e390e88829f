// Reports of the days that a task has left.
import server/scenarios
import ./clients { send_acceptance }
import ./dates { in_2026 }
import ./december { as_of, needs, refusal_in, started, with_crew }
import ./plan { Change, Holiday }
import ./sample { lasts }

with scenarios

fn holiday(day: Int) -> Change { :add_holiday(Holiday { date: in_2026(12, day) }) }

test "days left set the duration of a task in progress, and conflict as an estimate does" {
  with_crew(crew => {
    crew.apply(crew.mia, [holiday(10)])
    crew.apply(crew.ann, [started("design", 7)])
    crew.apply(crew.mia, [as_of(16)])
    changes = `[{"type":"set_remaining","task":"design","remaining":3,"date":"2026-12-15"}]`
    reply = crew.ann.post("{crew.project}/edits", "\{\"base\":1,\"changes\":{changes}}")
    expect reply.status() == 201 and reply.json_at("changes") == changes
    expect crew.schedule().int_at("tasks.0.duration") == 8
    expect crew.days() == "7-17, 18-24, 25-29"

    expect refusal_in(crew.send(crew.ann, [needs("design", 3, from: 4)]))
      == `not_in_progress ["design"]`
    expect refusal_in(crew.send(crew.bo, [needs("build", 3, from: 15)]))
      == `not_in_progress ["build"]`
    expect refusal_in(crew.send(crew.mia, [each(lasts("design", 6), needs("design", 2, from: 15))]))
      == `conflict ["design"]`
    crew.apply(crew.mia, [needs("design", 2, from: 16)])  // They agree.
  })
}

test "a held report is counted afresh, and one that has taken effect isn't" {
  with_crew(crew => {
    crew.apply(crew.ann, [started("design", 7)])
    expect crew.send(crew.ann, [needs("design", 9, from: 14)]).status() == 202
    crew.apply(crew.mia, [holiday(10)])
    expect send_acceptance(crew.mia, "{crew.project}/edits/3", 3).status() == 200
    expect crew.schedule().int_at("tasks.0.duration") == 13

    expect crew.send(crew.mia, [holiday(9)]).status() == 202
    expect send_acceptance(crew.mia, "{crew.project}/edits/5", 4).status() == 200
    expect crew.schedule().int_at("tasks.0.duration") == 13
  })
}
