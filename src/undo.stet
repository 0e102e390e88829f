// Works out the changes that take an edit back.
import ./history { Fact, History, facts }
import ./plan { Actual, Change, Holiday, Link, Name, NewDuration, OfTask, Plan }
import ./refusal { Refusal }
import ./said { topics_of }
import ./views { date_of }

// `sent` has the old edit's changes, and `revision` is the one that it made.
pub fn changes_for(sent: [Change], revision: Int, plan: Plan, history: History) -> List<Change> {
  now = facts(plan)
  var former = Map<Fact, Int?>()
  for topic in sent.flat_map(topics_of) {
    :fact(fact) = topic else fail Refusal { reason: :cannot_undo }
    if fact is :status_date { fail Refusal { reason: :cannot_undo } }
    if history.find_write(fact, revision) is some(write) and write.from != now.get(fact) {
      former[fact] = write.from
    }
  }

  if former.is_empty() { fail Refusal { reason: :nothing_to_undo } }
  restoring(former, now)
}

// The changes that give some facts their former values, and leave the rest as they are now.
fn restoring(former: Map<Fact, Int?>, now: Map<Fact, Int>) -> List<Change> {
  var changes = List<Change>(), dated = Set<Name>()
  for fact, value in former {
    if fact is :actual_start(task) | :actual_finish(task) {
      if dated.add(task) { changes += restoring_actuals(task, former, now) }
    } else {
      changes.push(giving(fact, value))
    }
  }

  changes
}

// No change clears just one recorded date, so one that should stay is given again.
fn restoring_actuals(task: Name, former: Map<Fact, Int?>, now: Map<Fact, Int>) -> List<Change> {
  both: List<Fact> = [:actual_start(task), :actual_finish(task)]
  clears = both.any(fact => former.get(fact) is some(none))
  var changes: List<Change> = if clears { [:clear_actuals(OfTask { task })] } else { [] }
  for fact in both {
    kept = if clears { now.get(fact) } else { none }
    if (former.get(fact) else kept) is some(day) { changes.push(giving(fact, day)) }
  }

  changes
}

// The change that gives one fact this value.
fn giving(fact: Fact, value: Int?) -> Change {
  match (fact, value) {
    (:duration(task), some(duration)) => :set_duration(NewDuration { task, duration })
    (:link(task, after), some(_)) => :add_dependency(Link { task, after })
    (:link(task, after), none) => :remove_dependency(Link { task, after })
    (:actual_start(task), some(day)) => :set_actual_start(Actual { task, date: date_of(day) })
    (:actual_finish(task), some(day)) => :set_actual_finish(Actual { task, date: date_of(day) })
    (:holiday(day), some(_)) => :add_holiday(Holiday { date: date_of(day) })
    (:holiday(day), none) => :remove_holiday(Holiday { date: date_of(day) })
    else => panic("an edit that can be undone changes nothing else")
  }
}
