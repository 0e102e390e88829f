// The dates that follow from a plan. Each task starts as early as its dependencies allow, and
// work that hasn't been reported is still to do on the status date.
import graph
import ./calendar { Boundary, Calendar, Day, is_weekday }
import ./plan { Milestone, Name, Plan, Task, unknown_task }
import ./refusal { Refusal }

// The first and the last day of work.
pub data Dates { start: Day, finish: Day }

// The report that should have come before the status date.
pub type Overdue = start | finish

pub type Schedule {
  pub readonly plan: Plan,
  pub readonly calendar: Calendar,
  pub readonly dates: Map<Name, Dates>,  // Each task comes after those that it depends on.
  presumed_over: Set<Name>,
}
  claim every day: Day {
    @calendar.is_working(day) == (is_weekday(day) and not @plan.holidays.has(day))
  }
  claim are_presumed_over(@presumed_over, @plan)
  claim every name, _ in @plan.tasks { @dates.has(name) }
  claim every name, own in @dates {
    status = if @presumed_over.has(name) { none } else { @plan.status_date }
    @plan.tasks.get(name) is some(task)
      and waits_for_dependencies(task, own, @dates)
      and keeps_actuals(task, own)
      and forecasts_nothing_before(task, own, status)
      and takes_working_days(task, own, status, @calendar)
      and starts_promptly(task, own, @plan.start, status, @calendar, @dates)
  }

// They're just the tasks that a started task waits for, directly or through others.
spec fn are_presumed_over(names: Set<Name>, plan: Plan) -> Bool {
  every name, task in plan.tasks {
    if task.actual_start is not none or names.has(name) { task.after.all(it => names.has(it)) }
  } and every earlier in names { is_waited_for(earlier, names, plan) }
}

// Whether a task that has started, or one of these, waits for it.
spec fn is_waited_for(earlier: Name, names: Set<Name>, plan: Plan) -> Bool {
  any name, task in plan.tasks {
    task.after.has(earlier) and (task.actual_start is not none or names.has(name))
  }
}

spec fn waits_for_dependencies(task: Task, own: Dates, dates: Map<Name, Dates>) -> Bool {
  every earlier in task.after {
    dates.get(earlier) is some(other) and other.finish < own.start
  }
}

spec fn keeps_actuals(task: Task, own: Dates) -> Bool {
  (task.actual_start is none or task.actual_start == own.start)
    and (task.actual_finish is none or task.actual_finish == own.finish)
}

spec fn forecasts_nothing_before(task: Task, own: Dates, status: Day?) -> Bool {
  if status is some(day) {
    (task.actual_start is not none or day <= own.start)
      and (task.actual_finish is not none or day <= own.finish)
  }
}

// A calculated date is a working day, and an unfinished task has as many as its duration. If it has
// started, and those ran out before the status date, it finishes on the first working day from
// then.
spec fn takes_working_days(task: Task, own: Dates, status: Day?, calendar: Calendar) -> Bool {
  own.start <= own.finish
    and (task.actual_start is not none or calendar.is_working(own.start))
    and if task.actual_finish is none {
      calendar.is_working(own.finish)
        and (calendar.working_days(own.start, own.finish + 1) == task.duration
          or (task.actual_start is not none
            and status is some(day)
            and calendar.working_days(own.start, day) >= task.duration
            and calendar.working_days(day, own.finish + 1) == 1))
    }
}

// A calculated start isn't before the project's, and on each working day in between, the task was
// still waiting for a dependency or for the status date.
spec fn starts_promptly(
  task: Task,
  own: Dates,
  opens: Day,
  status: Day?,
  calendar: Calendar,
  dates: Map<Name, Dates>,
) -> Bool {
  if task.actual_start is none {
    opens <= own.start and every day in opens..own.start {
      if calendar.is_working(day) and day >= (status else opens) {
        any earlier in task.after { dates.get(earlier) is some(other) and day <= other.finish }
      }
    }
  }
}

// Fails if there are no dates that fit the plan.
pub fn Schedule.new(take plan: Plan) -> Schedule {
  claim if succeeds { identical(result.plan, old plan) }

  calendar = Calendar(plan.holidays)
  presumed_over = behind_started_tasks(plan)
  var dates = Map<Name, Dates>()
  for name in dependency_order(plan) {
    invariant every placed, own in dates {
      status = if presumed_over.has(placed) { none } else { plan.status_date }
      plan.tasks.get(placed) is some(task)
        and waits_for_dependencies(task, own, dates)
        and keeps_actuals(task, own)
        and forecasts_nothing_before(task, own, status)
        and takes_working_days(task, own, status, calendar)
        and starts_promptly(task, own, plan.start, status, calendar, dates)
    }

    if dates.has(name) { panic("the order has each task once") }
    status = if presumed_over.has(name) { none } else { plan.status_date }
    dates[name] = place(name, plan.tasks[name], plan.start, status, calendar, dates)
  }

  if not plan.tasks.all((name, _) => dates.has(name)) { panic("the order has every task") }

  Schedule { plan, calendar, dates, presumed_over }
}

// The schedule of a plan that has already been found to have one.
pub fn of_accepted(take plan: Plan) -> Schedule {
  claim identical(result.plan, old plan)

  Schedule(plan) catch _ { panic("only a plan that has a schedule is saved") }
}

fn dependency_order(plan: Plan) -> List<Name> {
  for _, milestone in plan.milestones { check_known(milestone.after, plan) }

  var links = List<(Name, Name)>()
  for name, task in plan.tasks {
    check_known(task.after, plan)
    for earlier in task.after { links.push((name, earlier)) }
  }

  match graph.dependency_order(plan.tasks.keys(), links) {
    :sorted(order) => order
    :cycle(cycle) => fail Refusal { reason: :cycle, names: cycle.map(name => Text(name)) }
  }
}

fn check_known(names: [Name], plan: Plan) {
  if names.first_where(name => not plan.tasks.has(name)) is some(name) { fail unknown_task(name) }
}

// The tasks that a started task waits for, directly or through others.
fn behind_started_tasks(plan: Plan) -> Set<Name> {
  claim are_presumed_over(result, plan)

  var found = Set<Name>()
  var pending = plan.tasks.keys().filter(name => plan.tasks[name].actual_start is not none)
  while pending.pop() is some(name) {
    invariant every it in found { is_waited_for(it, found, plan) }
    invariant every it in pending {
      found.has(it) or plan.tasks.get(it)?.actual_start is not none
    }

    invariant every own, task in plan.tasks {
      if task.actual_start is not none or found.has(own) {
        pending.has(own) or task.after.all(it => found.has(it))
      }
    }

    task = plan.tasks.get(name) else continue  // The plan is about to be refused for that.
    for at, earlier in task.after {
      invariant task.actual_start is not none or found.has(name)
      invariant every i in 0..at { found.has(task.after[i]) }
      invariant every it in found { is_waited_for(it, found, plan) }
      invariant every it in pending {
        found.has(it) or plan.tasks.get(it)?.actual_start is not none
      }

      invariant every own, other in plan.tasks {
        if own != name and (other.actual_start is not none or found.has(own)) {
          pending.has(own) or other.after.all(it => found.has(it))
        }
      }

      if found.add(earlier) { pending.push(earlier) }
    }
  }

  found
}

// Works out a task's dates, given those of its dependencies, and the status date if that applies.
fn place(
  name: Name,
  task: Task,
  opens: Day,
  status: Day?,
  calendar: Calendar,
  dates: Map<Name, Dates>,
) -> Dates {
  claim if succeeds { waits_for_dependencies(task, result, dates) }
  claim if succeeds { keeps_actuals(task, result) }
  claim if succeeds { forecasts_nothing_before(task, result, status) }
  claim if succeeds { takes_working_days(task, result, status, calendar) }
  claim if succeeds {
    starts_promptly(task, result, opens, status, calendar, dates)
  }

  var ready: Boundary = opens
  for at, earlier in task.after {
    invariant every i in 0..at {
      dates.get(task.after[i]) is some(other)
        and other.finish < ready
        and if task.actual_start is some(recorded) { other.finish < recorded }
    }

    invariant ready >= opens
    invariant ready == opens or any i in 0..at {
      dates.get(task.after[i]) is some(other) and other.finish + 1 == ready
    }

    finish = dates[earlier].finish
    if task.actual_start is some(start) and start <= finish {
      fail Refusal { reason: :started_too_early, names: [name, earlier] }
    }

    ready = max(ready, finish + 1)
  }

  if task.actual_finish is some(finish) {
    if task.actual_start is some(start) and start <= finish { return Dates { start, finish } }
    fail Refusal { reason: :finish_before_start, names: [name] }
  }

  if status is some(day) { ready = max(ready, day) }
  start = task.actual_start else calendar.nth_working_day(ready, 1) else fail too_far(name)
  finish = calendar.nth_working_day(start, task.duration) else fail too_far(name)
  if status is some(day) and finish < day {
    return Dates { start, finish: calendar.nth_working_day(day, 1) else fail too_far(name) }
  }

  Dates { start, finish }
}

fn too_far(name: Name) -> Refusal { Refusal { reason: :too_far, names: [name] } }

pub fn Schedule.overdue(self, name: Name) -> Overdue? {
  status = try @plan.status_date
  task = @plan.tasks[name]
  if task.actual_finish is not none { return none }
  if task.actual_start is some(start) {
    return if @calendar.days_between(start, status) >= task.duration { :finish } else { none }
  }

  if @calendar.days_between(@ready(name), status) > 0 { :start } else { none }
}

// The first day on which the project's start and a task's dependencies would let it begin.
pub fn Schedule.ready(self, name: Name) -> Boundary {
  var ready: Boundary = @plan.start
  for earlier in @plan.tasks[name].after { ready = max(ready, @dates[earlier].finish + 1) }
  ready
}

// The status date, unless the task has finished or is presumed over.
pub fn Schedule.status_date_for(self, name: Name) -> Day? {
  is_over = @plan.tasks[name].actual_finish is not none or @presumed_over.has(name)
  if is_over { none } else { @plan.status_date }
}

// Whether the status date is what gives a task its start, or its finish once it has started.
pub fn Schedule.is_set_by_status_date(self, name: Name) -> Bool {
  @status_date_for(name) is not none and @overdue(name) is not none
}

// Of these tasks, the one that finishes last. A tie goes to the first that's listed.
pub fn Schedule.last_of(self, names: [Name]) -> Name? {
  claim (result is none) == names.is_empty()
  claim if result is some(last) {
    names.has(last) and every name in names { @dates[name].finish <= @dates[last].finish }
  }

  try names.min_by(name => -@dates[name].finish)
}

// The day on which the milestone is reached.
pub fn Schedule.forecast(self, milestone: Milestone) -> Day {
  claim every name in milestone.after { @dates[name].finish <= result }
  claim any name in milestone.after { @dates[name].finish == result }

  @dates[@last_of(milestone.after) else panic("a milestone has a task")].finish
}

// The day on which the last task finishes, if there are any tasks.
pub fn Schedule.end(self) -> Day? { @dates[try @last_of(@dates.keys())].finish }

// The working days that a task took, or its duration until it's finished, even if that has run out.
pub fn Schedule.working_days(self, name: Name) -> Int {
  task = @plan.tasks[name]
  if task.actual_finish is none { return task.duration }
  @calendar.position(@dates[name].finish + 1) - @calendar.position(@dates[name].start)
}
