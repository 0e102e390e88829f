import ../dates { january }
import ../desk { Desk, launch_desk }
import ../generated { DatedStep, schedule_after }
import ../sample { task }

test "it answers as the stored history does" (steps: List<DatedStep>) {
  var desk = Desk { plan: schedule_after([]).plan }
  for step in steps {
    desk.apply("mia", [step.change()]) catch _ { continue }
  }

  stored = desk.history()
  past = Past(stored)
  for fact in facts(desk.plan).keys() + past.writes.keys() {
    expect past.writes_to(fact) == stored.writes_to(fact)
    for revision in 0..=desk.revision {
      expect past.writes_since(fact, revision) == stored.writes_since(fact, revision)
      expect past.value_at(fact, revision) == stored.value_at(fact, revision)
    }

    for write in past.writes_to(fact) { expect past.stamp(write.stamp.revision) == write.stamp }
  }
}

// History keeps neither owners nor the order of lists.
fn tidied(take plan: Plan) -> Plan {
  plan.holidays.sort()
  for name in plan.tasks.keys() {
    plan.tasks[name].owner = ""
    plan.tasks[name].after.sort()
  }

  plan
}

test "history gives back the plan at every revision" (steps: List<DatedStep>) {
  var desk = Desk { plan: schedule_after([]).plan }
  var plans: List<Plan> = [desk.plan]
  for step in steps {
    desk.apply("mia", [step.change()]) catch _ { continue }
    plans.push(desk.plan)
  }

  past = Past(desk.history())
  for revision, plan in plans {
    expect tidied(past.plan_at(revision, desk.plan) else desk.plan) == tidied(plan)
  }
}

test "a milestone that was saved with no history keeps just the tasks that there were" {
  var desk = launch_desk()
  desk.apply("mia", [task("blog", "bo", 1)])
  desk.plan.milestones["old"] = Milestone { promised: january(20), after: ["blog", "ship"] }
  expect Past(desk.history()).plan_at(1, desk.plan) is some(plan)
    and plan.milestones["old"].after == ["ship"]
  expect Past(desk.history()).plan_at(0, desk.plan) == Plan { start: january(4) }
}
