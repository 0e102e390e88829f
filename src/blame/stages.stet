// What undoing each task's delays would give, in the form that search.stet takes. A task's delays
// are the days that it has gained, its new dependencies, and a late start.
import ../calendar { Calendar }
import ../history { Baseline }
import ../plan { Name }
import ./chain { anchor, has_late_start }
import ./evidence { Addition, Evidence, held_revision }
import ./finished { absorbed_holidays, last_unfinished }
import ./search { Link, Stage, Timing }

// What every milestone's search needs to know of the plan. A task's place is in the schedule's
// order, and is the same in a list of stages.
pub type Outline {
  evidence: read Evidence,
  tasks: List<Outlined>,
  pub readonly places: Map<Name, Int>,
}

// The held edit may give a task's recorded dates or its estimate, which then can't be undone.
data Outlined { name: Name, links: List<Dependency>, holds_dates: Bool, holds_estimate: Bool }

// `after` is the place of the task that's waited for.
data Dependency { after: Int, added: Addition }

pub fn Outline.new(evidence: Evidence) -> Outline {
  var tasks = List<Outlined>(), places = Map<Name, Int>()
  for name, _ in evidence.schedule.dates {
    task = evidence.schedule.plan.tasks[name]
    links = task.after.map(earlier => {
      Dependency { after: places[earlier], added: evidence.addition(:link(name, earlier)) }
    })

    holds_dates = evidence.is_said(:actual_start(name)) or evidence.is_said(:actual_finish(name))
    holds_estimate = task.actual_finish is none and evidence.is_said(:duration(name))
    places[name] = tasks.size
    tasks.push(Outlined { name, links, holds_dates, holds_estimate })
  }

  Outline { evidence, tasks, places }
}

pub fn Outline.name_at(self, place: Int) -> read Name { @tasks[place].name }

// A milestone comes after every task.
pub fn Outline.milestone_place(self) -> Int { @tasks.size }

// New holidays delay every chain alike, so they're undone from the outset.
pub fn calendar_without_new_holidays(evidence: Evidence, since: Baseline) -> Calendar {
  Calendar(evidence.holidays.filter(it => not it.added.can_be_undone(since)).map(it => it.day))
}

// Every task's stage, and then the milestone's. If the held edit was harmless on its base, it's
// taken to delay nothing by itself.
pub fn Outline.stages(
  self,
  milestone: Name,
  since: Baseline,
  calendar: Calendar,
  was_harmless: Bool,
) -> List<Stage> {
  var stages = @tasks.map(task => {
    stage = @with_status_date(task.name, @stage_of(task, since, calendar), calendar)
    if was_harmless { Stage { ..stage, alone: stage.undone } } else { stage }
  })

  promise = @evidence.schedule.plan.milestones[milestone]
  due = Timing { opens: calendar.position(promise.promised + 1), days: 0 }
  links = promise.after.map(name => Link { after: @places[name], is_new: false })
  stages.push(Stage { now: due, undone: due, alone: due, links })
  stages
}

// A new dependency on the chain that sets the date isn't undone if its edit was let off.
pub fn Outline.keep_unnamed_links(
  self,
  edit stages: List<Stage>,
  chain: [Name],
  is_named: fn(Int) -> Bool,
) {
  for at in 1..chain.size {
    (place, earlier) = (@places[chain[at - 1]], @places[chain[at]])
    for index, edit link in stages[place].links {
      added = @tasks[place].links[index].added
      if link.after == earlier and not is_named(added.revision) { link.is_new = false }
    }
  }
}

fn Outline.stage_of(self, task: Outlined, since: Baseline, calendar: Calendar) -> Stage {
  schedule = @evidence.schedule
  name = task.name
  start = schedule.dates[name].start
  is_fixed = if task.holds_dates {
    schedule.plan.tasks[name].actual_start is not none
  } else {
    anchor(@evidence, name, since) is not none
  }

  // With a late start undone, it waits for its dependencies again.
  waits = not is_fixed or (not task.holds_dates and has_late_start(@evidence, name, since))
  links: List<Link> = if waits {
    task.links.map(it => Link { after: it.after, is_new: it.added.can_be_undone(since) })
  } else {
    []
  }

  opens = calendar.position(if is_fixed { start } else { min(start, schedule.plan.start) })

  // Dropping a holiday that cost it no day doesn't bring its finish forward.
  regained = absorbed_holidays(@evidence, name, since).count(day => not calendar.is_day_off(day))
  now = Timing { opens, days: schedule.working_days(name) + regained }
  if task.holds_dates { return Stage { now, undone: now, alone: now, links } }

  expected = since.tasks.get(name)
  planned_start = calendar.position(expected?.start else schedule.plan.start)
  var undone = Timing { opens: min(opens, planned_start), days: now.days }
  var alone = Timing { opens: if is_fixed { planned_start } else { undone.opens }, days: now.days }
  if not task.holds_estimate {
    alone.days = expected?.working_days else 0
    undone.days = min(min(now.days, alone.days), lowest_estimate(@evidence, name, since))
  }

  Stage { now, undone, alone, links }
}

// The status date stays where it is, whatever is undone.
fn Outline.with_status_date(self, name: Name, take stage: Stage, calendar: Calendar) -> Stage {
  first = calendar.position(@evidence.schedule.status_date_for(name) else return stage)
  has_started = @evidence.schedule.plan.tasks[name].actual_start is not none
  Stage {
    ..stage,
    now: stage.now.held_back(first, has_started),
    undone: stage.undone.held_back(first, has_started),
    alone: stage.alone.held_back(first, has_started),
  }
}

// The lowest that a task's estimate has been since a baseline, while it was unfinished.
fn lowest_estimate(evidence: Evidence, name: Name, since: Baseline) -> Int {
  task = evidence.schedule.plan.tasks[name]
  until = if task.actual_finish is none { held_revision } else { last_unfinished(evidence, name) }
  var lowest = if task.actual_finish is none {
    task.duration
  } else {
    evidence.estimate_at(name, until)
  }

  for write in evidence.past.writes_between(:duration(name), since.revision, until) {
    lowest = min(lowest, write.from else 0)
  }

  lowest
}
