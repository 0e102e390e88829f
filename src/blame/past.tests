import ../desk { Desk }
import ../generated { DatedStep, schedule_after }

test "it answers as the stored history does" (steps: List<DatedStep>) {
  var desk = Desk { plan: schedule_after([]).plan }
  for step in steps {
    desk.apply("mia", [step.change()]) catch _ { continue }
  }

  stored = desk.history()
  past = Past(stored)
  for fact in history.facts(desk.plan).keys() + past.writes.keys() {
    expect past.writes_to(fact) == stored.writes_to(fact)
    for revision in 0..=desk.revision {
      expect past.writes_since(fact, revision) == stored.writes_since(fact, revision)
      expect past.value_at(fact, revision) == stored.value_at(fact, revision)
    }

    for write in past.writes_to(fact) { expect past.stamp(write.stamp.revision) == write.stamp }
  }
}
