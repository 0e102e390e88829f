// Who changed each fact that a schedule and its promises rest on, and when.
import time
import server/store
import ./calendar { Day }
import ./plan { Milestone, Name, Plan, Task, WorkingDays }
import ./schedule { Schedule }

pub type Fact =
  | duration(Name)
  | link(task: Name, after: Name)
  | actual_start(Name)
  | actual_finish(Name)
  | holiday(Day)
  | promised(milestone: Name)
  | milestone_link(milestone: Name, after: Name)

// A fact's value is none if the plan doesn't have it. A link or a holiday that's there is 1.
pub data Shift { fact: Fact, from: Int?, to: Int? }

// An edit that took effect, and the revision that it made.
pub data Stamp { number: Int, author: Text, revision: Int }

// A shift that took effect.
pub data Write { stamp: Stamp, from: Int?, to: Int? }

// How the tasks stood at the revision that last promised a milestone.
pub data Baseline { revision: Int, tasks: Map<Name, Expected> }
pub data Expected { start: Day, finish: Day, working_days: Int }

pub data Archive {
  // By a project's id, a fact in three parts, and a revision.
  writes: store.Table<(Text, Text, Text, Text, Int), Write> = store.Table(),
  // By a project's id, and a milestone.
  baselines: store.Table<(Text, Text), Baseline> = store.Table(),
}

pub Archive is store.Tables

// One project's part of the archive.
pub data History { project: Str, archive: read Archive }

pub fn Fact.key(self) -> (Text, Text, Text) {
  match self {
    :duration(task) => ("duration", task, "")
    :link(task, after) => ("link", task, after)
    :actual_start(task) => ("start", task, "")
    :actual_finish(task) => ("finish", task, "")
    :holiday(day) => ("holiday", "{day}", "")
    :promised(milestone) => ("promised", milestone, "")
    :milestone_link(milestone, after) => ("milestone link", milestone, after)
  }
}

fn Fact.of_key(kind: Str, first: Str, second: Str) -> Fact {
  match kind {
    "duration" => :duration(first)
    "link" => :link(first, second)
    "start" => :actual_start(first)
    "finish" => :actual_finish(first)
    "holiday" => :holiday(first.to_int() else panic("a holiday's key has its day"))
    "promised" => :promised(first)
    "milestone link" => :milestone_link(first, second)
    else => panic("only a fact has writes")
  }
}

// The tasks, the milestone or the date that it's about.
pub fn Fact.names(self) -> List<Text> {
  match self {
    :duration(task) | :actual_start(task) | :actual_finish(task) => [task]
    :link(task, after) => [task, after]
    :holiday(day) => [time.Date.from_day_number(day).text()]
    :promised(milestone) | :milestone_link(milestone, _) => [milestone]
  }
}

// Oldest first.
pub fn History.writes_to(self, fact: Fact) -> List<Write> {
  (kind, first, second) = fact.key()
  @archive.writes.all().under((@project, kind, first, second)).values()
}

pub fn History.last_write(self, fact: Fact) -> Write? {
  (kind, first, second) = fact.key()
  latest = @archive.writes.all().under((@project, kind, first, second)).reversed().limit(1).values()
  try latest.first()
}

pub fn History.baseline(self, milestone: Name) -> Baseline {
  @archive.baselines.get((@project, milestone)) else panic("every milestone has a baseline")
}

// The plan as it was at a revision, or none if nothing has been written since. Its tasks have no
// owners, which history doesn't keep. Nor did it always keep milestones, so one is only taken back
// as far as its writes go.
pub fn History.plan_at(self, revision: Int, latest: Plan) -> Plan? {
  var former = Map<Fact, Int?>()
  @archive.writes.scan_reverse(@project, none, (key, write) => {
    if write.stamp.revision > revision { former[Fact.of_key(key.1, key.2, key.3)] = write.from }
    true
  })

  if former.is_empty() { return none }
  var values = facts(latest)
  for fact, from in former {
    if from is some(value) { values[fact] = value } else { _ = values.swap_remove(fact) }
  }

  plan_of(latest.start, values)
}

// Records that an edit has taken effect.
pub fn Archive.record(edit self, project: Str, stamp: Stamp, before: Plan, after: Schedule) {
  for shift in shifts_between(before, after.plan) {
    (kind, first, second) = shift.fact.key()
    write = Write { stamp, from: shift.from, to: shift.to }
    @writes.insert((project, kind, first, second, stamp.revision), write)
  }

  for name, _ in before.milestones {
    if not after.plan.milestones.has(name) { @baselines.remove((project, name)) }
  }

  for name, milestone in after.plan.milestones {
    if before.milestones.get(name) != milestone {
      @baselines.put((project, name), baseline_of(after, stamp.revision))
    }
  }
}

pub fn baseline_of(schedule: Schedule, revision: Int) -> Baseline {
  tasks = schedule.dates.map((name, dates) => {
    (
      name,
      Expected {
        start: dates.start,
        finish: dates.finish,
        working_days: schedule.working_days(name),
      },
    )
  })

  Baseline { revision, tasks: Map.of_pairs(tasks) }
}

// Every fact that differs between two plans.
pub fn shifts_between(before: Plan, after: Plan) -> List<Shift> {
  (was, now) = (facts(before), facts(after))
  changed = now.filter_map((fact, to) => {
    from = was.get(fact)
    if from == to { none } else { Shift { fact, from, to } }
  })

  changed + was.filter_map((fact, from) => if now.has(fact) {
    none
  } else {
    Shift { fact, from, to: none }
  })
}

fn facts(plan: Plan) -> Map<Fact, Int> {
  var values = Map<Fact, Int>()
  for day in plan.holidays { values[:holiday(day)] = 1 }
  for name, task in plan.tasks {
    values[:duration(name)] = task.duration
    for earlier in task.after { values[:link(name, earlier)] = 1 }
    if task.actual_start is some(day) { values[:actual_start(name)] = day }
    if task.actual_finish is some(day) { values[:actual_finish(name)] = day }
  }

  for name, milestone in plan.milestones {
    values[:promised(name)] = milestone.promised
    for task in milestone.after { values[:milestone_link(name, task)] = 1 }
  }

  values
}

fn plan_of(start: Day, values: Map<Fact, Int>) -> Plan {
  var plan = Plan { start }, tasks_of = Map<Name, List<Name>>()
  for fact, value in values {
    if fact is :duration(name) { plan.tasks[name] = Task { owner: "", duration: value } }
  }

  for fact, value in values {
    match fact {
      :duration(_) | :promised(_) => {}
      :link(name, after) => plan.tasks[name].after.push(after)
      :actual_start(name) => plan.tasks[name].actual_start = value
      :actual_finish(name) => plan.tasks[name].actual_finish = value
      :holiday(day) => plan.holidays.push(day)
      :milestone_link(name, task) => if plan.tasks.has(task) {
        tasks_of.get_or_insert(name, []).push(task)
      }
    }
  }

  for name, tasks in tasks_of {
    plan.milestones[name] = Milestone { promised: values[:promised(name)], after: tasks.sorted() }
  }

  plan
}
