// Works out the changes that take an edit back.
import ./history { Fact, History, facts, value_of }
import ./plan { Actual, Change, Holiday, Link, Name, NewDuration, OfTask, Plan, value_after }
import ./refusal { Refusal }
import ./said { topics_of }
import ./views { date_of }

spec fn is_about(changes: [Change], fact: Fact) -> Bool {
  any change in changes {
    change.word_on(fact) is not none
      or (change is :set_remaining(it) and fact == :duration(it.task))
  }
}

// `sent` has the old edit's changes, and `revision` is the one that it made.
pub fn changes_for(sent: [Change], revision: Int, plan: Plan, history: History) -> List<Change> {
  // They put back what the old edit changed, and leave everything else as it is.
  claim if succeeds {
    every fact: Fact {
      value_after(plan, result, fact)
        == if is_about(sent, fact) and history.write_at(fact, revision) is some(write) {
          write.from
        } else {
          value_of(plan, fact)
        }
    }
  }

  now = facts(plan)
  var former = Former()
  topics = sent.flat_map(topics_of)
  for at, topic in topics {
    invariant every i in 0..at { topics[i] is :fact(it) and it is not :status_date }
    invariant every it: Fact {
      former.get(it)
        == if topics[..at].has(:fact(it))
            and history.write_at(it, revision) is some(write)
            and write.from != value_of(plan, it) {
              some(write.from)
            } else {
              none
            }
    }

    :fact(fact) = topic else fail Refusal { reason: :cannot_undo }
    if fact is :status_date { fail Refusal { reason: :cannot_undo } }
    if history.find_write(fact, revision) is some(write) and write.from != now.get(fact) {
      former[fact] = write.from
    }
  }

  if former.is_empty() { fail Refusal { reason: :nothing_to_undo } }
  restoring(former, plan)
}

// Some facts, and the values to give them.
type Former = Map<Fact, Int?>

// The changes that give some facts their former values, and leave the rest as they are.
fn restoring(former: Former, plan: Plan) -> List<Change> {
  claim every fact: Fact {
    value_after(plan, result, fact) == (former.get(fact) else value_of(plan, fact))
  }

  var changes = List<Change>(), dated = Set<Name>()
  for fact, value in former {
    invariant every it: Fact {
      is_done = if it is :actual_start(task) | :actual_finish(task) {
        dated.has(task)
      } else {
        not _rest.has(it)
      }

      (is_done or _rest.has(it) or not former.has(it))
        and value_after(plan, changes, it)
          == if is_done and former.get(it) is some(was) { was } else { value_of(plan, it) }
    }

    if fact is :actual_start(task) | :actual_finish(task) {
      if dated.add(task) { restore_actuals(edit changes, task, former, plan) }
    } else {
      changes.push(giving(fact, value))
    }
  }

  changes
}

// No change clears just one recorded date, so one that should stay is given again.
fn restore_actuals(edit changes: List<Change>, task: Name, former: Former, plan: Plan) {
  proved require value_after(plan, changes, :actual_start(task))
    == value_of(plan, :actual_start(task))
  proved require value_after(plan, changes, :actual_finish(task))
    == value_of(plan, :actual_finish(task))
  claim every fact: Fact {
    value_after(plan, changes, fact)
      == if fact == :actual_start(task) or fact == :actual_finish(task) {
        former.get(fact) else value_of(plan, fact)
      } else {
        value_after(plan, old changes, fact)
      }
  }

  var start = former.get(:actual_start(task)), finish = former.get(:actual_finish(task))
  if start is some(none) or finish is some(none) {
    changes.push(:clear_actuals(OfTask { task }))
    if start is none { start = some(plan.tasks.get(task)?.actual_start) }
    if finish is none { finish = some(plan.tasks.get(task)?.actual_finish) }
  }

  if start is some(some(day)) { changes.push(giving(:actual_start(task), day)) }
  if finish is some(some(day)) { changes.push(giving(:actual_finish(task), day)) }
}

// The change that gives one fact this value.
fn giving(fact: Fact, value: Int?) -> Change {
  claim result is not :set_remaining(_)
  claim every it: Fact {
    result.word_on(it) == if it == fact { some(value) } else { none }
  }

  match (fact, value) {
    (:duration(task), some(duration)) => :set_duration(NewDuration { task, duration })
    (:link(task, after), some(1)) => :add_dependency(Link { task, after })
    (:link(task, after), none) => :remove_dependency(Link { task, after })
    (:actual_start(task), some(day)) => :set_actual_start(Actual { task, date: date_of(day) })
    (:actual_finish(task), some(day)) => :set_actual_finish(Actual { task, date: date_of(day) })
    (:holiday(day), some(1)) => :add_holiday(Holiday { date: date_of(day) })
    (:holiday(day), none) => :remove_holiday(Holiday { date: date_of(day) })
    else => panic("an edit that can be undone changes nothing else")
  }
}
