// Reports of the days that a task has left.
import server/scenarios
import ./blame/named { named_in }
import ./clients { refusal_in, send_acceptance }
import ./dates { december }
import ./sample { as_of, holiday, lasts, needs, promise, started }
import ./team { with_team }

with scenarios

test "days left set the duration of a task in progress, and conflict as an estimate does" {
  with_team(team => {
    team.apply(team.mia, [holiday(december(10))])
    team.apply(team.ann, [started("design", december(7))])
    team.apply(team.mia, [as_of(december(16))])
    changes = `[{"type":"set_remaining","task":"design","remaining":3,"date":"2026-12-15"}]`
    reply = team.ann.post("{team.project}/edits", "\{\"base\":1,\"changes\":{changes}}")
    expect reply.status() == 201 and reply.json_at("changes") == changes
    expect team.schedule().int_at("tasks.0.duration") == 8
    expect team.days() == "7-17, 18-24, 25-29"

    expect refusal_in(team.send(team.ann, [needs("design", 3, from: december(4))]))
      == `not_in_progress ["design"]`
    expect refusal_in(team.send(team.bo, [needs("build", 3, from: december(15))]))
      == `not_in_progress ["build"]`
    expect refusal_in(team.send(team.mia, [
      each(lasts("design", 6), needs("design", 2, from: december(15))),
    ])) == `conflict ["design"]`
    team.apply(team.mia, [needs("design", 2, from: december(16))])  // They agree.
  })
}

test "a held report is counted afresh, and one that has taken effect isn't" {
  with_team(team => {
    team.apply(team.ann, [started("design", december(7))])
    expect team.send(team.ann, [needs("design", 9, from: december(14))]).status() == 202
    team.apply(team.mia, [holiday(december(10))])
    expect send_acceptance(team.mia, "{team.project}/edits/3", 3).status() == 200
    expect team.schedule().int_at("tasks.0.duration") == 13

    expect team.send(team.mia, [holiday(december(9))]).status() == 202
    expect send_acceptance(team.mia, "{team.project}/edits/5", 4).status() == 200
    expect team.schedule().int_at("tasks.0.duration") == 13
  })
}

test "a later report blocks a held estimate, unless it came to the same number" {
  with_team(team => {
    team.apply(team.ann, [started("design", december(7))])
    held = each(lasts("design", 8), needs("design", 3, from: december(14)))
    expect team.send(team.mia, [held, lasts("test", 9)]).status() == 202

    // The first only restates the 5 days that the plan has.
    (left, status) = each(
      (needs("design", 1, from: december(11)), 409),
      (needs("design", 4, from: december(11)), 200),
    )
    team.apply(team.mia, [left])
    expect send_acceptance(team.mia, "{team.project}/edits/3", 3).status() == status
  })
}

test "a report's word stays the number that it came to when it took effect" {
  with_team(team => {
    team.apply(team.ann, [started("design", december(7))])
    for change in [
      lasts("design", 12),
      lasts("design", 13),
      needs("design", 8, from: december(14)),
    ] {
      expect team.send(team.ann, [change]).status() == 202
    }

    expect send_acceptance(team.mia, "{team.project}/edits/5", 2).status() == 200
    expect team.send(team.mia, [holiday(december(10))]).status() == 202
    expect send_acceptance(team.mia, "{team.project}/edits/6", 3).status() == 200

    // Counted again, the report would come to 12.
    expect refusal_in(send_acceptance(team.mia, "{team.project}/edits/3", 4))
      == `conflict ["design"]`
    expect send_acceptance(team.mia, "{team.project}/edits/4", 4).status() == 200
  })
}

test "a report is named as a rise in the estimate" {
  with_team(team => {
    team.apply(team.ann, [started("design", december(7))])
    team.apply(team.mia, [as_of(december(14))])
    team.apply(team.ann, [needs("design", 4, from: december(14))])
    expect team.schedule().int_at("tasks.0.duration") == 9
    expect team.days() == "7-17, 18-24, 25-29"
    held = team.send(team.bo, [lasts("build", 8)])
    expect named_in(held) == ["4 design"]
    expect held.text_at("breaks.0.forecast") == "2027-01-01"
  })
}

// Nine days were harmless on the base, though a report couldn't have been made there.
test "a held report has the blame of the estimate that it comes to" {
  with_team(team => {
    team.apply(team.ann, [started("design", december(7))])
    sooner = promise("launch", december(28), ["test"])
    team.apply(team.mia, [sooner])
    held = team.send(team.ann, [each(lasts("design", 9), needs("design", 4, from: december(14)))])
    expect held.json_at("breaks.0.together_with")
      == `[{"number":3,"author":"mia","was_seen":false}]`
  })
}
