import ./dates { january }
import ./desk { Desk, launch_desk }
import ./generated { DatedStep, schedule_after }
import ./sample { lasts, promise, task }

test "a milestone's baseline is the schedule when it was last promised" {
  var desk = launch_desk()
  desk.apply("bo", [lasts("build", 6)])
  desk.apply("mia", [promise("launch", january(19), ["ship"])])  // This changes nothing.
  first = desk.history().baseline("launch")
  expect first.revision == 1
  expect first.tasks["build"]
    == Expected { start: january(7), finish: january(13), working_days: 5 }

  desk.apply("mia", [promise("launch", january(20), ["ship"])])
  second = desk.history().baseline("launch")
  expect second.revision == 4 and second.tasks["build"].working_days == 6
}

// History keeps neither owners nor the order of lists.
fn tidied(take plan: Plan) -> Plan {
  plan.holidays.sort()
  for name in plan.tasks.keys() {
    plan.tasks[name].owner = ""
    plan.tasks[name].after.sort()
  }

  plan
}

test "history gives back the plan at every revision" (steps: List<DatedStep>) {
  var desk = Desk { plan: schedule_after([]).plan }
  var plans: List<Plan> = [desk.plan]
  for step in steps {
    desk.apply("mia", [step.change()]) catch _ { continue }
    plans.push(desk.plan)
  }

  for revision, plan in plans {
    expect tidied(desk.history().plan_at(revision, desk.plan) else desk.plan) == tidied(plan)
  }
}

test "a fact's value at a revision is that of the last write until then" {
  var desk = launch_desk()
  for change in [lasts("build", 6), lasts("docs", 1), lasts("build", 4)] {
    desk.apply("mia", [change])
  }

  expect List.filled_by(5, revision => desk.history().value_at(:duration("build"), revision))
    == [none, some(5), some(6), some(6), some(4)]
}

test "a milestone that was saved with no history keeps just the tasks that there were" {
  var desk = launch_desk()
  desk.apply("mia", [task("blog", "bo", 1)])
  desk.plan.milestones["old"] = Milestone { promised: january(20), after: ["blog", "ship"] }
  expect desk.history().plan_at(1, desk.plan) is some(plan)
    and plan.milestones["old"].after == ["ship"]
  expect desk.history().plan_at(0, desk.plan) == Plan { start: january(4) }
}
