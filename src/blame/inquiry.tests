import time { Date }
import ../dates { january }
import ../desk { Desk, launch_desk }
import ../generated { Slot, Step, attempt, is_on_late_chain, name_of, schedule_after }
import ../plan { Change }
import ../sample {
  cleared, finished, holiday, lasts, link, no_holiday, no_promise, promise, started, task,
}
import ../views { date_of }
import ./named { breach_after, named, named_for }

test "an edit that's too much by itself has no company" {
  expect named([]).is_empty() and breach_after([]).chain == ["design", "build", "ship"]
}

test "each edit that lengthened the chain is named, and one off the chain isn't" {
  expect named([
    [lasts("design", 4)],
    [lasts("docs", 3)],
    [lasts("build", 6)],
    [lasts("design", 5)],
  ]) == ["2 design", "4 build", "5 design"]
}

test "an edit that moved no milestone is named once its task is on the chain" {
  found = breach_after([[lasts("docs", 4)], [lasts("build", 6)]], [lasts("docs", 9)])
  expect found.chain == ["design", "docs", "ship"] and named_for(found) == ["2 docs"]
}

test "an edit that only used up its own slack isn't named" {
  expect named([[lasts("docs", 5)]]).is_empty()
  expect named([[task("x", "bo", 5, ["design"]), link("ship", "x")]]).is_empty()
}

// Building ends on Friday the 15th, so shipping starts on the Monday either way. The docs are only
// named because they'd still be late if building weren't.
test "finishing on a Saturday holds up no more than finishing on the Friday" {
  docs = [started("docs", january(7)), finished("docs", january(each(15, 16)))]
  expect breach_after([[lasts("build", 7)], docs]).chain == ["design", "build", "ship"]
  expect named([[lasts("build", 7)], docs]) == ["2 build", "3 docs"]
  expect named([[lasts("build", 7), promise("launch", january(20), ["ship"])], docs]).is_empty()
}

test "correcting a start from a Saturday to the Monday isn't named" {
  expect named([
    [started("build", january(9))],
    [started("build", january(11))],
    [started("build", january(12))],
  ]) == ["4 build"]
}

test "a rise that was taken back isn't named, but one that partly stands is" {
  expect named([[lasts("build", 7)], [lasts("build", 5)]]).is_empty()
  expect named([[lasts("build", 7)], [lasts("build", 6)]]) == ["2 build"]
  expect named([[lasts("build", 3)], [lasts("build", 5)]]) == ["3 build"]
}

test "new tasks and links are named" {
  found = breach_after([[task("test", "bo", 1, ["build"])], [link("ship", "test")]])
  expect found.chain == ["design", "build", "test", "ship"]
  expect named_for(found) == ["2 test", "3 ship"]
}

test "a holiday is named only if it takes a working day from the chain" {
  found = breach_after([
    [holiday(january(1)), holiday(january(9)), holiday(january(29))],
    [holiday(january(5))],
    [holiday(january(12))],
    [no_holiday(january(5))],
  ])
  expect named_for(found) == ["4 -"]
}

test "whoever started as soon as they could isn't blamed for the wait" {
  expect named([[lasts("design", 5)], [started("build", january(11))]]) == ["2 design"]
  expect named([[lasts("design", 4)], [started("build", january(12))]]) == ["2 design", "3 build"]
}

test "nothing before a date that was met is named" {
  found = breach_after([
    [holiday(january(5))],
    [started("design", january(4)), finished("design", january(6))],
  ])
  expect found.together_with.is_empty()
  expect breach_after([[started("build", january(7))]]).chain == ["build", "ship"]
}

test "clearing an early finish that the promise relied on is named" {
  early = [started("design", january(4)), finished("design", january(4))]
  clear = [cleared("design")]
  expect named([early + [promise("launch", january(18), ["ship"])], clear]) == ["3 design"]
  expect named([early, clear]).is_empty()
}

test "edits from before the latest promise aren't named" {
  expect named([
    [lasts("design", 4)],
    [promise("launch", january(20), ["ship"])],
    [lasts("build", 6)],
  ]) == ["4 build"]
  expect named([[lasts("design", 4)]], [promise("launch", january(14), ["ship"])]).is_empty()
}

// Eight days of building were harmless at revision 1, which is the last edit's base.
test "a promise that was made harder since the base is named, if it still is" {
  (build, dropped) = (lasts("build", 8), no_promise("launch"))
  due = [15, 18, 22].map(day => promise("launch", january(day), ["ship"]))
  expect named([[due[1]], [due[0]]], [build]) == ["2 -", "3 -"]
  expect named([[due[1]], [due[0]], [due[1]]], [build]) == ["2 -"]
  expect named([[due[0]], [due[2]], [due[1]]], [build]) == ["4 -"]
  expect named([[due[0]], [dropped], [due[1]]], [build]) == ["4 -"]
  expect named([[promise("beta", january(15), ["build"])]], [build]) == ["2 -"]
}

test "giving a milestone the task that makes it late is named" {
  var desk = launch_desk()
  desk.apply("bo", [task("blog", "bo", 1)])
  desk.apply("mia", [promise("launch", january(19), ["ship", "blog"])])
  desk.apply("mia", [promise("launch", january(19), ["ship", "blog", "docs"])])
  found = desk.assess("bo", [lasts("blog", 20)], base: 2).breaks[0]
  expect named_for(found) == ["3 -"]

  // His edit can't be made on revision 1, which lacks the task, so it wasn't harmless there.
  expect desk.assess("bo", [lasts("blog", 20)], base: 1).breaks[0].together_with.is_empty()
}

test "a promise that would have been kept on its base names what others have done since" {
  var desk = launch_desk()
  desk.apply("ann", [lasts("design", 4)])
  base = each(1, 2)
  found = desk.assess("mia", [promise("launch", january(14), ["ship"])], base).breaks[0]
  expect named_for(found) == if base == 1 { ["2 design"] } else { [] }
}

test "taking back time that the base had gained is named" {
  (gain, loss, delayed): (List<Change>, Change, Name) = each(
    ([started("design", january(4)), finished("design", january(5))], cleared("design"), "design"),
    ([lasts("design", 2)], started("build", january(7)), "build"),
  )

  var desk = launch_desk()
  desk.apply("mia", gain)
  desk.apply("mia", [loss])
  found = desk.assess("bo", [lasts("build", 9)], base: 2).breaks[0]
  expect named_for(found) == ["3 {delayed}"]
}

test "each named edit says whether the author had seen it" {
  var desk = launch_desk()
  desk.apply("ann", [lasts("design", 4)])
  desk.apply("mia", [lasts("ship", 2)])
  desk.apply("bo", [lasts("build", 6)])
  found = desk.assess("bo", [lasts("build", 7)], base: 2).breaks[0].together_with
  expect found.map(it => (it.author, it.was_seen)) == [("ann", true), ("mia", false), ("bo", true)]
}

test "once a reply is full, it leaves out other chains and the rises in finished tasks" {
  var desk = launch_desk()
  for change in [lasts("design", 4), lasts("build", 7), lasts("docs", 6), lasts("docs", 7)] {
    desk.apply("mia", [change])
  }

  desk.apply("mia", [started("design", january(4)), finished("design", january(7))])
  held = [lasts("ship", 9)]
  after = desk.assess("mia", held).after
  evidence = Evidence(after, desk.history(), held)
  var inquiry = Inquiry(evidence)
  inquiry.room = 7

  // Each trace stands for one of several late milestones.
  expected: List<List<Int>> = [[2, 3, 4, 5], [2, 3, 5], [3]]
  for numbers in expected {
    found = inquiry.trace("launch", desk.history().baseline("launch"), none)
    expect found.causes.map(it => it.stamp.number) == numbers
  }
}

// A diamond whose last task is promised for the 15th, after each of the steps that isn't refused
// or held. Returns those steps' changes too, whose edits are numbered from 2.
fn play(steps: [Step]) -> (Desk, List<Change>) {
  var desk = Desk { plan: schedule_after([]).plan }, applied = List<Change>()
  desk.apply("mia", [promise("end", january(15), ["d"])], base: 0)
  for step in steps {
    assessment = desk.assess("mia", [step.change()]) catch _ { continue }
    if not assessment.breaks.is_empty() { continue }
    desk.apply("mia", [step.change()])
    applied.push(step.change())
  }

  (desk, applied)
}

// When the diamond would end if only these edits had been made, and then `last`.
fn end_with(applied: [Change], is_kept: fn(Int) -> Bool, last: Change) -> Date? {
  var changes = List<Change>()
  for at, change in applied {
    if is_kept(at + 2) { changes.push(change) }
  }

  replayed = try attempt(schedule_after([]), changes + [last])
  date_of(replayed.dates["d"].finish)
}

// Actual dates and promises are left to blame_model.tests, since replaying them without the delays
// that led to them describes something that never happened.
test "the named edits are enough to cause the delay, and include each that matters" (
  steps: List<Step>,
  slot: Slot,
) {
  (desk, applied) = play(
    steps.filter(step => step is not :start(_, _) | :finish(_, _) | :promise(_, _) | :drop_promise)
  )
  last = lasts(name_of(slot), 9)
  assessment = desk.assess("mia", [last]) catch _ { return }
  found = assessment.breaks.first() else return
  numbers = found.together_with.map(it => it.number)

  if end_with(applied, number => numbers.has(number), last) is some(end) {
    expect end >= found.forecast
  }

  for left_out in 2..applied.size + 2 {
    end = end_with(applied, number => number != left_out, last) else continue
    if end < found.forecast { expect numbers.has(left_out) }
  }
}

test "a chain is unbroken, and each named edit touched it or another late one" (
  steps: List<Step>,
  slot: Slot,
) {
  (desk, applied) = play(steps)
  assessment = desk.assess("mia", [lasts(name_of(slot), 9)]) catch _ { return }
  found = assessment.breaks.first() else return
  chain = found.chain
  expect assessment.after.plan.milestones["end"].after.has(chain[chain.size - 1])
  for i in 1..chain.size {
    expect assessment.after.plan.tasks[chain[i]].after.has(chain[i - 1])
  }

  for cause in found.together_with {
    expect if cause.task is some(name) {
      chain.has(name) or is_on_late_chain(assessment.after, name)
    } else {
      applied[cause.number - 2] is :add_holiday(_)
    }
  }
}
