// The dates that differ between two schedules, and the chains of tasks that carried each move.
import json { Json }
import time { Date }
import ./calendar { Day }
import ./plan { Name }
import ./schedule { Schedule }
import ./views { date_of }

pub data Moves {
  tasks: List<MovedTask> = [],
  milestones: List<MovedMilestone> = [],
  end: MovedDate? = none,
}

pub Moves is Json { writes_null = true }

// `via` is the dependency that passed the move on, or none if the edit or the status date moved
// this task directly.
pub data MovedTask { task: Name, from: Span?, to: Span?, via: Name? }
pub MovedTask is Json { writes_null = true }

pub data Span { start: Date, finish: Date }

// `chain` leads from the task that the edit moved directly to the one that moved this date.
pub data MovedMilestone { milestone: Name, from: Date?, to: Date?, chain: List<Name> }
pub MovedMilestone is Json { writes_null = true }

pub data MovedDate { from: Date?, to: Date?, chain: List<Name> }
pub MovedDate is Json { writes_null = true }

type Direction = earlier | later

// What's added counts as moving later, and what's removed as moving earlier.
fn direction(from: Day?, to: Day?) -> Direction? {
  if from == to { return none }
  was = from else return :later
  now = to else return :earlier
  if now > was { :later } else { :earlier }
}

type Comparison { before: read Schedule, after: read Schedule }

pub fn between(before: Schedule, after: Schedule) -> Moves {
  both = Comparison { before, after }
  var tasks = List<MovedTask>(), vias = Map<Name, Name>()
  for name in union(after.dates.keys(), before.dates.keys()) {
    if before.dates.get(name) == after.dates.get(name) { continue }
    via = both.via(name)
    if via is some(earlier) { vias[name] = earlier }
    tasks.push(MovedTask { task: name, from: span(before, name), to: span(after, name), via })
  }

  milestones = union(after.plan.milestones.keys(), before.plan.milestones.keys())
    .filter_map(name => {
      MovedDate { from, to, chain } =
        try both.moved_date(tasks_of(before, name), tasks_of(after, name), vias)
      MovedMilestone { milestone: name, from, to, chain }
    })

  Moves { tasks, milestones, end: both.moved_date(before.dates.keys(), after.dates.keys(), vias) }
}

fn union(first: [Name], second: [Name]) -> List<Name> {
  var names = Set.of(first)
  names.extend(second)
  names.keys()
}

fn span(schedule: Schedule, name: Name) -> Span? {
  dates = try schedule.dates.get(name)
  Span { start: date_of(dates.start), finish: date_of(dates.finish) }
}

fn tasks_of(schedule: Schedule, milestone: Name) -> List<Name> {
  found = schedule.plan.milestones.get(milestone) else return []
  found.after
}

fn Comparison.start_move(self, name: Name) -> Direction? {
  direction(@before.dates.get(name)?.start, @after.dates.get(name)?.start)
}

fn Comparison.finish_move(self, name: Name) -> Direction? {
  direction(@before.dates.get(name)?.finish, @after.dates.get(name)?.finish)
}

// A date is pushed later by what it waits for now, and let go by what it waited for before. Every
// step of a chain moves the same way, so it stays in one schedule and can't go round in a circle.
fn Comparison.via(self, name: Name) -> Name? {
  way = try @start_move(name)
  if @finish_move(name) is some(other) and other != way { return none }
  if (try @after.plan.tasks.get(name)).actual_start is not none { return none }

  schedule = if way is :later { @after } else { @before }
  own = schedule.plan.tasks[name]
  if own.actual_start is not none or schedule.is_set_by_status_date(name) { return none }
  last = try schedule.last_of(own.after)
  if @finish_move(last) == way { last } else { none }
}

// How the date on which some tasks have all finished has moved, if it has.
fn Comparison.moved_date(
  self,
  old_tasks: [Name],
  new_tasks: [Name],
  vias: Map<Name, Name>,
) -> MovedDate? {
  (old_last, new_last) = (@before.last_of(old_tasks), @after.last_of(new_tasks))
  from = old_last.map(name => @before.dates[name].finish)
  to = new_last.map(name => @after.dates[name].finish)
  way = try direction(from, to)

  var chain = List<Name>(), next = if way is :later { new_last } else { old_last }
  while next is some(name) and @finish_move(name) == way {
    chain.push(name)
    next = vias.get(name)
  }

  MovedDate { from: from.map(date_of), to: to.map(date_of), chain: chain.reversed() }
}
