// A project's history, read from the store once. Milestones often share most of their chains, so
// blame asks about the same facts again and again. A method that History has too means the same
// here.
import ../calendar { Day }
import ../history { Fact, History, Stamp, Write, facts }
import ../plan { Milestone, Name, Plan, Task }

pub type Past {
  pub readonly writes: Map<Fact, List<Write>> = Map(),  // oldest first
  stamps: Map<Int, Stamp> = Map(),                      // by revision
}

pub fn Past.new(history: History) -> Past {
  var past = Past {}
  history.for_each_write((fact, write) => {
    past.writes.get_or_insert(fact, []).push(write)
    _ = past.stamps.get_or_insert_by(write.stamp.revision, () => write.stamp)
  })

  for _, edit writes in past.writes { writes.reverse() }
  past
}

pub fn Past.stamp(self, revision: Int) -> Stamp { @stamps[revision] }

pub fn Past.writes_to(self, fact: Fact) -> [Write] { @writes.get(fact) else return [] }

pub fn Past.writes_since(self, fact: Fact, revision: Int) -> [Write] {
  writes = @writes_to(fact)
  writes[count_until(writes, revision)..]
}

// The writes after one revision, up to and including another.
pub fn Past.writes_between(self, fact: Fact, since: Int, until: Int) -> [Write] {
  writes = @writes_since(fact, since)
  writes[..count_until(writes, until)]
}

pub fn Past.last_write(self, fact: Fact) -> read Write? { @writes_to(fact).last() }

pub fn Past.value_at(self, fact: Fact, revision: Int) -> Int? {
  try @writes_between(fact, 0, revision).last()?.to
}

fn count_until(writes: [Write], revision: Int) -> Int {
  writes.partition_point(write => write.stamp.revision <= revision)
}

// The plan as it was at a revision, or none if nothing has been written since. Its tasks have no
// owners, which history doesn't keep. Nor did it always keep milestones, so one is only taken back
// as far as its writes go.
pub fn Past.plan_at(self, revision: Int, latest: Plan) -> Plan? {
  if not @stamps.any((made, _) => made > revision) { return none }
  var values = facts(latest)
  for fact, writes in @writes {
    next = writes.get(count_until(writes, revision)) else continue
    if next.from is some(value) { values[fact] = value } else { _ = values.swap_remove(fact) }
  }

  plan_of(latest.start, values)
}

fn plan_of(start: Day, values: Map<Fact, Int>) -> Plan {
  var plan = Plan { start }, tasks_of = Map<Name, List<Name>>()
  for fact, value in values {
    if fact is :duration(name) { plan.tasks[name] = Task { owner: "", duration: value } }
  }

  for fact, value in values {
    match fact {
      :duration(_) | :promised(_) => {}
      :link(name, after) => plan.tasks[name].after.push(after)
      :actual_start(name) => plan.tasks[name].actual_start = value
      :actual_finish(name) => plan.tasks[name].actual_finish = value
      :holiday(day) => plan.holidays.push(day)
      :status_date => plan.status_date = value
      :milestone_link(name, task) => if plan.tasks.has(task) {
        tasks_of.get_or_insert(name, []).push(task)
      }
    }
  }

  for name, tasks in tasks_of {
    plan.milestones[name] = Milestone { promised: values[:promised(name)], after: tasks.sorted() }
  }

  plan
}
