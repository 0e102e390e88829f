import ./dates { january }
import ./desk { Desk, launch_desk }
import ./generated { DatedStep, Step, schedule_after }
import ./sample {
  as_of, cleared, finished, give, holiday, lasts, link, no_holiday, no_promise, promise, removal,
  started, task, unlink,
}
import ./schedule { Schedule }

// Mia makes these edits to the sample plan. Returns the changes that would then undo one of them.
fn undoing(at: Int, edits: List<List<Change>>) -> List<Change> {
  var desk = launch_desk()
  for changes in edits { desk.apply("mia", changes) }
  changes_for(edits[at], at + 2, desk.plan, desk.history())
}

test "each thing goes back once, to what it was before the whole edit" {
  sent: List<Change> = [
    lasts("docs", 3),
    holiday(january(6)),
    link("docs", "build"),
    lasts("docs", 4),
    unlink("ship", "docs"),
  ]
  expect undoing(0, [sent])
    == [lasts("docs", 2), no_holiday(january(6)), unlink("docs", "build"), link("ship", "docs")]
  expect undoing(1, [[holiday(january(6))], [no_holiday(january(6))]]) == [holiday(january(6))]
}

test "what was only restated is left out, and so is what's already back" {
  sent: List<Change> = [lasts("design", 3), lasts("build", 6), lasts("docs", 1)]
  expect undoing(0, [sent, [lasts("design", 4), lasts("build", 5)]]) == [lasts("docs", 2)]
  expect undoing(0, [sent, [lasts("build", 5), lasts("docs", 2)]]) fails Refusal {
    reason: :nothing_to_undo,
    ..,
  }

  expect undoing(0, [[holiday(january(6)), no_holiday(january(6))]]) fails Refusal {
    reason: :nothing_to_undo,
    ..,
  }
}

test "recorded dates are only cleared if one has to go, and the other is kept as it is now" {
  (start, finish) = (started("design", january(4)), finished("design", january(6)))
  expect undoing(0, [[start, finish]]) == [cleared("design")]
  expect undoing(1, [[start, finish], [cleared("design")]]) == [start, finish]
  expect undoing(1, [[start, finish], [started("design", january(5))]]) == [start]
  expect undoing(1, [[start], [finish], [started("design", january(5))]])
    == [cleared("design"), started("design", january(5))]
  expect undoing(0, [[start], [finish]]) == [cleared("design"), finish]
}

test "an edit about tasks, owners, milestones or the status date can't be undone" {
  change = each(
    task("blog", "bo", 1),
    removal("spare"),
    give("build", "bo"),  // This only restates, as the next does.
    promise("launch", january(19), ["ship"]),
    no_promise("launch"),
    as_of(january(4)),
  )

  expect undoing(1, [[task("spare", "bo", 1)], [lasts("docs", each(1, 2)), change]]) fails Refusal {
    reason: :cannot_undo,
    ..,
  }
}

test "an undo straight after an edit brings back every date" (
  earlier: List<DatedStep>,
  steps: List<Step>,
) {
  var desk = Desk { plan: schedule_after([]).plan }
  for step in earlier {
    desk.apply("mia", [step.change()]) catch _ { continue }
  }

  // The edit has each step that can be undone, and that doesn't get it refused.
  var sent = List<Change>()
  for step in steps {
    if step is :add(_, _) | :remove(_) | :promise(_, _) | :drop_promise { continue }
    _ = desk.assess("mia", sent + [step.change()]) catch _ { continue }
    sent.push(step.change())
  }

  before = Schedule(desk.plan)
  desk.apply("mia", sent)
  changes = changes_for(sent, desk.revision, desk.plan, desk.history()) catch refusal {
    expect refusal.reason is :nothing_to_undo and facts(desk.plan) == facts(before.plan)
    return
  }

  desk.apply("mia", changes)
  expect Schedule(desk.plan).dates == before.dates and facts(desk.plan) == facts(before.plan)
}
