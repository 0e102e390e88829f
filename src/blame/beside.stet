// Blames the delays on other chains than the one that sets a milestone's date. This says what
// undoing each task's delays would give, and search.stet finds the chains that would still be late.
part of inquiry

// What every milestone's search needs to know of the plan. Tasks are in the schedule's order.
type Outline {
  tasks: List<Outlined>,
  places: Map<Name, Int>,
  by_start: List<Name>,   // with ties going by name
  ranks: Map<Name, Int>,  // in that list
}

// The held edit may give a task's recorded dates or its estimate, which then can't be undone.
type Outlined { name: Name, links: List<Dependency>, holds_dates: Bool, holds_estimate: Bool }

// `after` is the place of the task that's waited for.
type Dependency { after: Int, added: Addition }

fn Outline.new(evidence: Evidence) -> Outline {
  schedule = evidence.schedule
  var tasks = List<Outlined>(), places = Map<Name, Int>()
  for name, _ in schedule.dates {
    task = schedule.plan.tasks[name]
    links = task.after.map(earlier => {
      Dependency { after: places[earlier], added: evidence.addition(:link(name, earlier)) }
    })

    holds_dates = evidence.is_said(:actual_start(name)) or evidence.is_said(:actual_finish(name))
    holds_estimate = task.actual_finish is none and evidence.is_said(:duration(name))
    places[name] = tasks.size
    tasks.push(Outlined { name, links, holds_dates, holds_estimate })
  }

  by_start = schedule.dates.keys().sorted_by(name => (schedule.dates[name].start, name[..]))
  var ranks = Map<Name, Int>()
  for rank, name in by_start { ranks[name] = rank }
  Outline { tasks, places, by_start, ranks }
}

// Blames the edits since a baseline that delayed the other late chains. `chain` sets the date, and
// runs from the milestone backward. `main` has what was found on it.
fn Inquiry.look_beside(
  edit self,
  milestone: Name,
  chain: [Name],
  since: Baseline,
  edit main: Trail,
) -> Trail {
  outline = copy @outline
  was_harmless = main.harmless_at is not none

  // New holidays delay every chain alike, so they're undone from the outset.
  calendar =
    Calendar(@evidence.holidays.filter(it => not it.added.can_be_undone(since)).map(it => it.day))
  var stages = List<Stage>()
  for task in outline.tasks {
    stage = @with_status_date(task.name, @stage_of(task, since, calendar), calendar)
    stages.push(if was_harmless { Stage { ..stage, alone: stage.undone } } else { stage })
  }

  // A new dependency on the chain isn't undone if its edit was let off.
  for at in 1..chain.size {
    (place, earlier) = (outline.places[chain[at - 1]], outline.places[chain[at]])
    for index, edit link in stages[place].links {
      added = outline.tasks[place].links[index].added.revision
      if link.after == earlier and not main.causes.has(added) { link.is_new = false }
    }
  }

  Milestone { promised, after } = @evidence.schedule.plan.milestones[milestone]
  instant = Timing { opens: calendar.position(promised + 1), days: 0 }
  links = after.map(name => Link { after: outline.places[name], is_new: false })
  stages.push(Stage { now: instant, undone: instant, alone: instant, links })

  limit = search.limit_for(stages, instant.opens)
  regained = @evidence.holidays.count(it => {
    calendar.position(it.day) < limit and not calendar.is_day_off(it.day)
  })

  var trail = Trail { harmless_at: main.harmless_at, elsewhere: Set.of(main.causes.keys()) }
  excused = main.take_excused(outline)
  whole = @look_behind(chain, excused, limit - regained, since, edit trail)
  @weigh(() => whole, since, edit trail)

  first = [outline.tasks.size] + whole.map(name => outline.places[name])
  kept = outline.places_of(excused.union(trail.take_excused(outline)))
  search.for_late_chains(stages, first, kept, limit, late => {
    @blame_late(milestone, late, since, edit trail)
    outline.places_of(trail.take_excused(outline))
  })

  trail
}

fn Outline.places_of(self, names: Set<Name>) -> Set<Int> { Set.of(names.map(it => @places[it])) }

// Follows a chain back past each late start, if it would still end after `limit` had the task
// started as soon as it could. Every other delay counts toward that, so `limit` is a position in
// the schedule's own calendar. A start that's excused has been made up for, and so counts as
// prompt.
fn Inquiry.look_behind(
  self,
  take chain: List<Name>,
  excused: Set<Name>,
  limit: Int,
  since: Baseline,
  edit trail: Trail,
) -> List<Name> {
  var end = @evidence.position_after(chain[0])
  loop {
    name = chain[chain.size - 1]
    if not has_late_start(@evidence, name, since) { return chain }
    if not excused.has(name) {
      end -= days_idle(@evidence, name)
      if end <= limit { return chain }
    }

    (ready, start) = (@evidence.schedule.ready(name), @evidence.schedule.dates[name].start)
    trail.add(delays.of_holidays(@evidence, ready, start, since), @outline, @room)
    earlier = waited_for(@evidence, name, since) else return chain
    trail.add(delays.of_link(@evidence, name, earlier, since), @outline, @room)
    before = chain_behind(@evidence, earlier, since, since)
    trail.add(delays.on_chain(@evidence, before, is_whole: false, since), @outline, @room)
    chain += before
  }
}

// A task's delays are the days that it has gained, its new dependencies, and a late start.
fn Inquiry.stage_of(self, task: Outlined, since: Baseline, calendar: Calendar) -> Stage {
  schedule = @evidence.schedule
  name = task.name
  start = schedule.dates[name].start
  is_fixed = if task.holds_dates {
    schedule.plan.tasks[name].actual_start is not none
  } else {
    anchor(@evidence, name, since) is not none
  }

  // With a late start undone, it waits for its dependencies again.
  links: List<Link> = if is_fixed
      and (task.holds_dates or not has_late_start(@evidence, name, since)) {
    []
  } else {
    task.links.map(it => Link { after: it.after, is_new: it.added.can_be_undone(since) })
  }

  opens = calendar.position(if is_fixed { start } else { min(start, schedule.plan.start) })

  // Dropping a holiday that cost it no day doesn't bring its finish forward.
  regained = absorbed_holidays(@evidence, name, since).count(day => not calendar.is_day_off(day))
  now = Timing { opens, days: schedule.working_days(name) + regained }
  if task.holds_dates { return Stage { now, undone: now, alone: now, links } }

  expected = since.tasks.get(name)
  planned_start = calendar.position(expected?.start else schedule.plan.start)
  var alone = Timing {
    opens: if is_fixed { planned_start } else { min(opens, planned_start) },
    days: now.days,
  }

  var undone = Timing { opens: min(opens, planned_start), days: now.days }
  if not task.holds_estimate {
    alone.days = expected?.working_days else 0
    undone.days = min(min(now.days, alone.days), @lowest_estimate(name, since))
  }

  Stage { now, undone, alone, links }
}

// Whatever is undone, a task doesn't begin before the status date, or if it has begun, end before
// it.
fn Inquiry.with_status_date(self, name: Name, take stage: Stage, calendar: Calendar) -> Stage {
  first = calendar.position(@evidence.schedule.status_date_for(name) else return stage)
  has_started = @evidence.schedule.plan.tasks[name].actual_start is not none
  Stage {
    ..stage,
    now: stage.now.held_back(first, has_started),
    undone: stage.undone.held_back(first, has_started),
    alone: stage.alone.held_back(first, has_started),
  }
}

// The lowest that a task's estimate has been since a baseline, while it was unfinished.
fn Inquiry.lowest_estimate(self, name: Name, since: Baseline) -> Int {
  task = @evidence.schedule.plan.tasks[name]
  until = if task.actual_finish is none { held_revision } else { last_unfinished(@evidence, name) }
  var lowest = if task.actual_finish is none {
    task.duration
  } else {
    @evidence.estimate_at(name, until)
  }

  for write in @evidence.past.writes_between(:duration(name), since.revision, until) {
    lowest = min(lowest, write.from else 0)
  }

  lowest
}

// Blames the delays on a chain, apart from those that it shares with an earlier one.
fn Inquiry.blame_late(edit self, milestone: Name, late: Late, since: Baseline, edit trail: Trail) {
  outline = copy @outline
  var found = List<Delay>()
  for (stage, after) in late.links {
    task = outline.tasks.get(stage) else continue
    found += delays.of_link(@evidence, task.name, outline.tasks[after].name, since)
  }

  for place in late.stages {
    name = outline.tasks[place].name
    found += delays.of_task(@evidence, name, is_last: place == late.chain[1], since)
    if place == late.chain.last() { found += delays.before_chain(@evidence, name, since) }
  }

  trail.add(found, outline, @room)
  @weigh(() => late.chain[1..].map(place => outline.tasks[place].name), since, edit trail)

  link = Fact.milestone_link(milestone, outline.tasks[late.chain[1]].name)
  trail.add_unweighed(culprits.adding_link(@evidence, link, since))
}
