// The dates that follow from a plan. Each task starts as early as its dependencies allow.
import graph
import ./calendar { Boundary, Calendar, Day }
import ./plan { Milestone, Name, Plan, Task, unknown_task }
import ./refusal { Refusal }

// The first and the last day of work.
pub data Dates { start: Day, finish: Day }

pub type Schedule {
  pub readonly plan: Plan,
  pub readonly calendar: Calendar,
  pub readonly dates: Map<Name, Dates>,  // Each task comes after those that it depends on.
}

// Fails if there are no dates that fit the plan.
pub fn Schedule.new(take plan: Plan) -> Schedule {
  calendar = Calendar(plan.holidays)
  var dates = Map<Name, Dates>()
  for name in dependency_order(plan) {
    dates[name] = place(name, plan.tasks[name], plan.start, calendar, dates)
  }

  Schedule { plan, calendar, dates }
}

fn dependency_order(plan: Plan) -> List<Name> {
  for _, milestone in plan.milestones { check_known(milestone.after, plan) }

  var links = List<(Name, Name)>()
  for name, task in plan.tasks {
    check_known(task.after, plan)
    for earlier in task.after { links.push((name, earlier)) }
  }

  match graph.dependency_order(plan.tasks.keys(), links) {
    :sorted(order) => order
    :cycle(cycle) => fail Refusal { reason: :cycle, names: cycle.map(name => Text(name)) }
  }
}

fn check_known(names: [Name], plan: Plan) {
  if names.first_where(name => not plan.tasks.has(name)) is some(name) { fail unknown_task(name) }
}

// Works out a task's dates, given those of its dependencies.
fn place(name: Name, task: Task, opens: Day, calendar: Calendar, dates: Map<Name, Dates>) -> Dates {
  var ready: Boundary = opens
  for earlier in task.after {
    finish = dates[earlier].finish
    if task.actual_start is some(start) and start <= finish {
      fail Refusal { reason: :started_too_early, names: [name, earlier] }
    }

    ready = max(ready, finish + 1)
  }

  if task.actual_finish is some(finish) {
    if task.actual_start is some(start) and start <= finish { return Dates { start, finish } }
    fail Refusal { reason: :finish_before_start, names: [name] }
  }

  start = task.actual_start else calendar.nth_working_day(ready, 1) else fail too_far(name)
  finish = calendar.nth_working_day(start, task.duration) else fail too_far(name)
  Dates { start, finish }
}

fn too_far(name: Name) -> Refusal { Refusal { reason: :too_far, names: [name] } }

// Of these tasks, the one that finishes last. A tie goes to the first that's listed.
pub fn Schedule.last_of(self, names: [Name]) -> Name? {
  try names.min_by(name => -@dates[name].finish)
}

// The day on which the milestone is reached.
pub fn Schedule.forecast(self, milestone: Milestone) -> Day {
  @dates[@last_of(milestone.after) else panic("a milestone has a task")].finish
}

// The day on which the last task finishes, if there are any tasks.
pub fn Schedule.end(self) -> Day? { @dates[try @last_of(@dates.keys())].finish }
