import ./dates { date, january }
import ./generated { Step, attempt, schedule_after }
import ./plan { Change }
import ./sample {
  as_of, finished, holiday, lasts, launch, link, no_promise, promise, removal, started, task,
  unlink,
}

fn moves_of(changes: [Change]) -> Moves { between(Schedule(launch()), Schedule(launch(changes))) }

// As in "docs via design".
fn causes(moves: Moves) -> List<Text> {
  moves.tasks.map(it => "{it.task} via {it.via else "-"}").sorted()
}

test "a move that slack absorbs goes no further" {
  moves = moves_of([lasts("docs", 3)])
  from = Span { start: date(1, 7), finish: date(1, 8) }
  to = Span { start: date(1, 7), finish: date(1, 11) }
  expect moves
    == Moves { tasks: [MovedTask { task: "docs", from, to, via: none }], milestones: [], end: none }
}

test "a move in either direction is traced from the edited task" {
  (days, end) = each((4, 15), (2, 13))
  moves = moves_of([lasts("design", days)])
  (from, to) = (date(1, 14), date(1, end))
  chain: List<Name> = ["design", "build", "ship"]
  expect causes(moves) == ["build via design", "design via -", "docs via design", "ship via build"]
  expect moves.milestones == [MovedMilestone { milestone: "launch", from, to, chain }]
  expect moves.end == MovedDate { from, to, chain }
}

test "the chain is the one that moved, even if another is now the longest" {
  expect moves_of([lasts("build", 1)]).milestones[0].chain == ["build", "ship"]
  expect moves_of([lasts("docs", 6)]).milestones[0].chain == ["docs", "ship"]
}

test "a link, a holiday or an actual date moves a task directly" {
  change = each(
    link("build", "docs"),
    holiday(january(12)),
    started("build", january(8)),
    unlink("build", "design"),
  )
  expect causes(moves_of([change])) == ["build via -", "ship via build"]
}

test "what's added or removed has dates on one side only" {
  added = moves_of([task("party", "bo", 1, ["ship"]), promise("beta", january(20), ["docs"])])
  expect added.tasks[0].from is none and added.end?.chain == ["party"]
  expect added.milestones
    == [MovedMilestone { milestone: "beta", from: none, to: date(1, 8), chain: [] }]

  removed = moves_of([no_promise("launch"), removal("ship")])
  expect removed.tasks[0].to is none and removed.milestones[0].to is none
  expect removed.end?.chain == ["ship"]
}

test "reversing a dependency makes no circular chain" {
  moves = moves_of([unlink("build", "design"), link("design", "build")])
  expect moves.end?.chain == ["design", "docs", "ship"]
}

test "a task that the status date moves has no `via`, even if its dependency moved the same way" {
  was = Schedule(launch([started("design", january(4)), finished("design", january(6))]))
  now = Schedule(launch([
    started("design", january(4)),
    finished("design", january(7)),
    as_of(january(11)),
  ]))
  expected: List<Text> = ["build via -", "design via -", "docs via -", "ship via build"]
  expect causes(between(was, now)) == expected and causes(between(now, was)) == expected
  expect between(was, now).end?.chain == ["build", "ship"]
}

test "a finish that's reported lets the next task go, as far as the status date" {
  open = [started("design", january(4)), as_of(january(12))]
  moves = between(Schedule(launch(open)), Schedule(launch(open + [finished("design", january(6))])))
  expect moves.end?.chain == ["design", "build", "ship"]
}

test "every moved task is listed, and leads back to one that was edited" (
  steps: List<Step>,
  last: Step,
) {
  before = schedule_after(steps)
  after = attempt(before, [last.change()]) else return
  moves = between(before, after)
  for name in before.dates.keys() + after.dates.keys() {
    listed = moves.tasks.count(it => it.task == name)
    expect listed == if before.dates.get(name) == after.dates.get(name) { 0 } else { 1 }
  }

  for moved in moves.tasks {
    if moved.via is some(earlier) {
      expect after.plan.tasks[moved.task].after.has(earlier)
        and moves.tasks.any(it => it.task == earlier)
    } else if before.plan.holidays == after.plan.holidays {
      expect before.plan.tasks.get(moved.task) != after.plan.tasks.get(moved.task)
    }
  }

  if moves.end is some(end) { expect not end.chain.is_empty() }
}
