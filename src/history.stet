// Who changed each fact that a schedule and its promises rest on, and when.
import time
import server/store
import ./calendar { Day }
import ./plan { Name, Plan }
import ./schedule { Schedule }

pub type Fact =
  | duration(Name)
  | link(task: Name, after: Name)
  | actual_start(Name)
  | actual_finish(Name)
  | holiday(Day)
  | promised(milestone: Name)
  | milestone_link(milestone: Name, after: Name)
  | status_date

pub spec fn Fact.task(self) -> Name? {
  match self {
    :duration(name) | :link(name, _) | :actual_start(name) | :actual_finish(name) => name
    else => none
  }
}

// Whether it's a part of this task, or a dependency on it.
pub spec fn Fact.involves(self, name: Name) -> Bool {
  @task() == name or (self is :link(_, after) | :milestone_link(_, after) and after == name)
}

pub fn Fact.tasks(self) -> List<Name> {
  claim every name: Name { result.has(name) == @involves(name) }

  match self {
    :duration(task) | :actual_start(task) | :actual_finish(task) | :milestone_link(_, task) => [
      task,
    ]
    :link(task, after) => [task, after]
    :holiday(_) | :promised(_) | :status_date => []
  }
}

pub spec fn Fact.milestone(self) -> Name? {
  match self {
    :promised(name) | :milestone_link(name, _) => name
    else => none
  }
}

// A fact's value is none if the plan doesn't have it. A link or a holiday that's there is 1.
pub spec fn value_of(plan: Plan, fact: Fact) -> Int? {
  match fact {
    :duration(name) => (try plan.tasks.get(name)).duration
    :link(name, after) => if (try plan.tasks.get(name)).after.has(after) { 1 } else { none }
    :actual_start(name) => try (try plan.tasks.get(name)).actual_start
    :actual_finish(name) => try (try plan.tasks.get(name)).actual_finish
    :holiday(day) => if plan.holidays.has(day) { 1 } else { none }
    :promised(name) => (try plan.milestones.get(name)).promised
    :milestone_link(name, after) => if (try plan.milestones.get(name)).after.has(after) {
      1
    } else {
      none
    }
    :status_date => try plan.status_date
  }
}

pub data Shift { fact: Fact, from: Int?, to: Int? }

// An edit that took effect, and the revision that it made.
pub data Stamp { number: Int, author: Text, revision: Int }

// A shift that took effect.
pub data Write { stamp: Stamp, from: Int?, to: Int? }

// How the tasks stood at the revision that last promised a milestone.
pub data Baseline { revision: Int, tasks: Map<Name, Expected> }
pub data Expected { start: Day, finish: Day, working_days: Int }

pub data Archive {
  // By a project's id, a fact in three parts, and a revision.
  writes: store.Table<(Text, Text, Text, Text, Int), Write> = store.Table(),
  // By a project's id, and a milestone.
  baselines: store.Table<(Text, Text), Baseline> = store.Table(),
}

pub Archive is store.Tables

// One project's part of the archive.
pub data History { project: Str, archive: read Archive }

pub fn Fact.key(self) -> (Text, Text, Text) {
  match self {
    :duration(task) => ("duration", task, "")
    :link(task, after) => ("link", task, after)
    :actual_start(task) => ("start", task, "")
    :actual_finish(task) => ("finish", task, "")
    :holiday(day) => ("holiday", "{day}", "")
    :promised(milestone) => ("promised", milestone, "")
    :milestone_link(milestone, after) => ("milestone link", milestone, after)
    :status_date => ("status date", "", "")
  }
}

fn Fact.of_key(kind: Str, first: Str, second: Str) -> Fact {
  match kind {
    "duration" => :duration(first)
    "link" => :link(first, second)
    "start" => :actual_start(first)
    "finish" => :actual_finish(first)
    "holiday" => :holiday(first.to_int() else panic("a holiday's key has its day"))
    "promised" => :promised(first)
    "milestone link" => :milestone_link(first, second)
    "status date" => :status_date
    else => panic("only a fact has writes")
  }
}

// The tasks, the milestone or the date that it's about.
pub fn Fact.names(self) -> List<Text> {
  match self {
    :duration(task) | :actual_start(task) | :actual_finish(task) => [task]
    :link(task, after) => [task, after]
    :holiday(day) => [time.Date.from_day_number(day).text()]
    :promised(milestone) | :milestone_link(milestone, _) => [milestone]
    :status_date => ["status_date"]
  }
}

// Oldest first.
pub fn History.writes_to(self, fact: Fact) -> List<Write> {
  (kind, first, second) = fact.key()
  @archive.writes.all().under((@project, kind, first, second)).values()
}

pub fn History.writes_since(self, fact: Fact, revision: Int) -> List<Write> {
  (kind, first, second) = fact.key()
  writes = @archive.writes.all().under((@project, kind, first, second))
  writes.after((@project, kind, first, second, revision)).values()
}

pub spec fn History.write_at(self, fact: Fact, revision: Int) -> Write? {
  (kind, first, second) = fact.key()
  @archive.writes.row((@project, kind, first, second, revision))
}

// What the edit that made a revision did to a fact, or none if it left it as it was.
pub fn History.find_write(self, fact: Fact, revision: Int) -> Write? {
  claim result == @write_at(fact, revision)

  (kind, first, second) = fact.key()
  @archive.writes.get((@project, kind, first, second, revision))
}

spec fn History.was_last_written_at(self, fact: Fact, revision: Int) -> Bool {
  @write_at(fact, revision) is not none
    and every later: Int { later <= revision or @write_at(fact, later) is none }
}

pub fn History.last_write(self, fact: Fact) -> Write? {
  claim if result is none {
    every revision: Int { @write_at(fact, revision) is none }
  }

  claim if result is not none {
    any revision: Int {
      @write_at(fact, revision) == result and @was_last_written_at(fact, revision)
    }
  }

  (kind, first, second) = fact.key()
  latest =
    @archive.writes.all().under((@project, kind, first, second)).reversed().limit(1).to_list()
  prove every revision: Int {
    if @write_at(fact, revision) is not none { latest.size > 0 and latest[0].0.4 >= revision }
  }

  prove if latest.size > 0 { @write_at(fact, latest[0].0.4) == latest[0].1 }
  (try latest.first()).1
}

pub fn History.value_at(self, fact: Fact, revision: Int) -> Int? {
  (kind, first, second) = fact.key()
  writes = @archive.writes.all().under((@project, kind, first, second))
  until = writes.before((@project, kind, first, second, revision + 1))
  try (try until.reversed().limit(1).values().first()).to
}

// The write that gave a task its first duration, when it was last added.
pub fn History.last_addition(self, task: Name) -> Write? {
  try @writes_to(:duration(task)).last_where(write => write.from is none)
}

// The write that added the plan's task of this name, if it's only a namesake of one that a revision
// had.
pub fn History.namesake_addition(self, task: Name, revision: Int) -> Write? {
  writes = @writes_since(:duration(task), revision)
  if writes.first()?.from is none or writes.last()?.to is none { return none }
  try writes.last_where(write => write.from is none)
}

pub fn History.baseline(self, milestone: Name) -> Baseline {
  @archive.baselines.get((@project, milestone)) else panic("every milestone has a baseline")
}

// Visits a fact at a time, with each fact's newest write first.
pub fn History.for_each_write(self, visit: fn(Fact, Write)) {
  @archive.writes.scan_reverse(@project, none, (key, write) => {
    visit(Fact.of_key(key.1, key.2, key.3), write)
    true
  })
}

// Whether each fact that differs between two plans has a write with this stamp.
pub spec fn Archive.has_recorded(
  self,
  project: Str,
  stamp: Stamp,
  before: Plan,
  after: Plan,
) -> Bool {
  every fact: Fact {
    (kind, first, second) = fact.key()
    value_of(before, fact) == value_of(after, fact)
      or @writes.row((project, kind, first, second, stamp.revision))?.stamp == stamp
  }
}

// Records that an edit has taken effect.
pub fn Archive.record(edit self, project: Str, stamp: Stamp, before: Plan, after: Schedule) {
  claim @has_recorded(project, stamp, before, after.plan)

  for shift in shifts_between(before, after.plan) {
    (kind, first, second) = shift.fact.key()
    write = Write { stamp, from: shift.from, to: shift.to }
    @writes.insert((project, kind, first, second, stamp.revision), write)
  }

  for name, _ in before.milestones {
    if not after.plan.milestones.has(name) { @baselines.remove((project, name)) }
  }

  for name, milestone in after.plan.milestones {
    if before.milestones.get(name) != milestone {
      @baselines.put((project, name), baseline_of(after, stamp.revision))
    }
  }
}

pub fn baseline_of(schedule: Schedule, revision: Int) -> Baseline {
  tasks = schedule.dates.map((name, dates) => {
    (
      name,
      Expected {
        start: dates.start,
        finish: dates.finish,
        working_days: schedule.working_days(name),
      },
    )
  })

  Baseline { revision, tasks: Map.of_pairs(tasks) }
}

// Whether these are all of the facts that differ between two plans, and no others.
pub spec fn are_shifts(shifts: [Shift], before: Plan, after: Plan) -> Bool {
  every shift in shifts {
    shift.from == value_of(before, shift.fact)
      and shift.to == value_of(after, shift.fact)
      and shift.from != shift.to
  }
    and every fact: Fact {
      value_of(before, fact) == value_of(after, fact) or shifts.any(shift => shift.fact == fact)
    }
}

pub fn shifts_between(before: Plan, after: Plan) -> List<Shift> {
  claim are_shifts(result, before, after)

  (was, now) = (facts(before), facts(after))
  changed = now.filter_map((fact, to) => {
    from = was.get(fact)
    if from == to { none } else { Shift { fact, from, to } }
  })

  changed + was.filter_map((fact, from) => if now.has(fact) {
    none
  } else {
    Shift { fact, from, to: none }
  })
}

pub fn facts(plan: Plan) -> Map<Fact, Int> {
  claim every fact: Fact { result.get(fact) == value_of(plan, fact) }

  var values = Map<Fact, Int>()
  for at, day in plan.holidays {
    invariant every fact: Fact {
      values.get(fact)
        == if fact is :holiday(it) and plan.holidays[..at].has(it) { some(1) } else { none }
    }

    values[:holiday(day)] = 1
  }

  for name, task in plan.tasks {
    invariant every fact: Fact {
      is_to_come = fact is :status_date
        or fact.milestone() is not none
        or (fact.task() is some(it) and _rest.has(it))
      values.get(fact) == if is_to_come { none } else { value_of(plan, fact) }
    }

    spec former = values
    for at, earlier in task.after {
      invariant every fact: Fact {
        is_added = fact is :link(own, it) and own == name and task.after[..at].has(it)
        values.get(fact) == if is_added { some(1) } else { former.get(fact) }
      }

      values[:link(name, earlier)] = 1
    }

    values[:duration(name)] = task.duration
    if task.actual_start is some(day) { values[:actual_start(name)] = day }
    if task.actual_finish is some(day) { values[:actual_finish(name)] = day }
  }

  for name, milestone in plan.milestones {
    invariant every fact: Fact {
      is_to_come = fact is :status_date or (fact.milestone() is some(it) and _rest.has(it))
      values.get(fact) == if is_to_come { none } else { value_of(plan, fact) }
    }

    spec former = values
    for at, task in milestone.after {
      invariant every fact: Fact {
        is_added =
          fact is :milestone_link(own, it) and own == name and milestone.after[..at].has(it)
        values.get(fact) == if is_added { some(1) } else { former.get(fact) }
      }

      values[:milestone_link(name, task)] = 1
    }

    values[:promised(name)] = milestone.promised
  }

  if plan.status_date is some(day) { values[:status_date] = day }
  values
}
