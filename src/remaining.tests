// Reports of the days that a task has left.
import server/scenarios
import ./clients { blame_in, send_acceptance }
import ./dates { december }
import ./sample { as_of, holiday, lasts, needs, promise, started }
import ./team { refusal_in, with_crew }

with scenarios

test "days left set the duration of a task in progress, and conflict as an estimate does" {
  with_crew(crew => {
    crew.apply(crew.mia, [holiday(december(10))])
    crew.apply(crew.ann, [started("design", december(7))])
    crew.apply(crew.mia, [as_of(december(16))])
    changes = `[{"type":"set_remaining","task":"design","remaining":3,"date":"2026-12-15"}]`
    reply = crew.ann.post("{crew.project}/edits", "\{\"base\":1,\"changes\":{changes}}")
    expect reply.status() == 201 and reply.json_at("changes") == changes
    expect crew.schedule().int_at("tasks.0.duration") == 8
    expect crew.days() == "7-17, 18-24, 25-29"

    expect refusal_in(crew.send(crew.ann, [needs("design", 3, from: december(4))]))
      == `not_in_progress ["design"]`
    expect refusal_in(crew.send(crew.bo, [needs("build", 3, from: december(15))]))
      == `not_in_progress ["build"]`
    expect refusal_in(crew.send(crew.mia, [
      each(lasts("design", 6), needs("design", 2, from: december(15))),
    ])) == `conflict ["design"]`
    crew.apply(crew.mia, [needs("design", 2, from: december(16))])  // They agree.
  })
}

test "a held report is counted afresh, and one that has taken effect isn't" {
  with_crew(crew => {
    crew.apply(crew.ann, [started("design", december(7))])
    expect crew.send(crew.ann, [needs("design", 9, from: december(14))]).status() == 202
    crew.apply(crew.mia, [holiday(december(10))])
    expect send_acceptance(crew.mia, "{crew.project}/edits/3", 3).status() == 200
    expect crew.schedule().int_at("tasks.0.duration") == 13

    expect crew.send(crew.mia, [holiday(december(9))]).status() == 202
    expect send_acceptance(crew.mia, "{crew.project}/edits/5", 4).status() == 200
    expect crew.schedule().int_at("tasks.0.duration") == 13
  })
}

test "a later report blocks a held estimate, unless it came to the same number" {
  with_crew(crew => {
    crew.apply(crew.ann, [started("design", december(7))])
    held = each(lasts("design", 8), needs("design", 3, from: december(14)))
    expect crew.send(crew.mia, [held, lasts("test", 9)]).status() == 202

    // The first only restates the 5 days that the plan has.
    (left, status) = each(
      (needs("design", 1, from: december(11)), 409),
      (needs("design", 4, from: december(11)), 200),
    )
    crew.apply(crew.mia, [left])
    expect send_acceptance(crew.mia, "{crew.project}/edits/3", 3).status() == status
  })
}

test "a report's word stays the number that it came to when it took effect" {
  with_crew(crew => {
    crew.apply(crew.ann, [started("design", december(7))])
    for change in [
      lasts("design", 12),
      lasts("design", 13),
      needs("design", 8, from: december(14)),
    ] {
      expect crew.send(crew.ann, [change]).status() == 202
    }

    expect send_acceptance(crew.mia, "{crew.project}/edits/5", 2).status() == 200
    expect crew.send(crew.mia, [holiday(december(10))]).status() == 202
    expect send_acceptance(crew.mia, "{crew.project}/edits/6", 3).status() == 200

    // Counted again, the report would come to 12.
    expect refusal_in(send_acceptance(crew.mia, "{crew.project}/edits/3", 4))
      == `conflict ["design"]`
    expect send_acceptance(crew.mia, "{crew.project}/edits/4", 4).status() == 200
  })
}

test "a report is named as a rise in the estimate" {
  with_crew(crew => {
    crew.apply(crew.ann, [started("design", december(7))])
    crew.apply(crew.mia, [as_of(december(14))])
    crew.apply(crew.ann, [needs("design", 4, from: december(14))])
    expect crew.schedule().int_at("tasks.0.duration") == 9
    expect crew.days() == "7-17, 18-24, 25-29"
    expect blame_in(crew.send(crew.bo, [lasts("build", 8)])) == ("2027-01-01", [(4, "design")])
  })
}

// Nine days were harmless on the base, though a report couldn't have been made there.
test "a held report has the blame of the estimate that it comes to" {
  with_crew(crew => {
    crew.apply(crew.ann, [started("design", december(7))])
    sooner = promise("launch", december(28), ["test"])
    crew.apply(crew.mia, [sooner])
    held = crew.send(crew.ann, [each(lasts("design", 9), needs("design", 4, from: december(14)))])
    expect held.json_at("breaks.0.together_with")
      == `[{"number":3,"author":"mia","was_seen":false}]`
  })
}
