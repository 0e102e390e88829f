// Who changed each fact that a schedule rests on, and when.
import time
import server/store
import ./calendar { Day }
import ./plan { Name, Plan }

pub type Fact =
  | duration(Name)
  | link(task: Name, after: Name)
  | actual_start(Name)
  | actual_finish(Name)
  | holiday(Day)

// A fact's value is none if the plan doesn't have it. A link or a holiday that's there is 1.
pub data Shift { fact: Fact, from: Int?, to: Int? }

// A shift that took effect, and the edit that made it.
pub data Write { edit_number: Int, author: Text, revision: Int, from: Int?, to: Int? }

// A project's id, a fact in three parts, and a revision.
pub type Writes = store.Table<(Text, Text, Text, Text, Int), Write>

// One project's writes.
pub data History { project: Str, writes: read Writes }

fn Fact.key(self) -> (Text, Text, Text) {
  match self {
    :duration(task) => ("duration", task, "")
    :link(task, after) => ("link", task, after)
    :actual_start(task) => ("start", task, "")
    :actual_finish(task) => ("finish", task, "")
    :holiday(day) => ("holiday", "{day}", "")
  }
}

// The tasks or the date that it's about.
pub fn Fact.names(self) -> List<Text> {
  match self {
    :duration(task) | :actual_start(task) | :actual_finish(task) => [task]
    :link(task, after) => [task, after]
    :holiday(day) => [time.Date.from_day_number(day).text()]
  }
}

// The writes to a fact that came after `revision`, oldest first.
pub fn History.since(self, revision: Int, fact: Fact) -> List<Write> {
  (kind, first, second) = fact.key()
  @writes.all()
    .under((@project, kind, first, second))
    .after((@project, kind, first, second, revision))
    .values()
}

pub fn record(
  edit writes: Writes,
  project: Str,
  shifts: [Shift],
  edit_number: Int,
  author: Str,
  revision: Int,
) {
  for shift in shifts {
    (kind, first, second) = shift.fact.key()
    write = Write { edit_number, author, revision, from: shift.from, to: shift.to }
    writes.insert((project, kind, first, second, revision), write)
  }
}

// Every fact that differs between two plans.
pub fn shifts_between(before: Plan, after: Plan) -> List<Shift> {
  (was, now) = (facts(before), facts(after))
  changed = now.filter_map((fact, to) => {
    from = was.get(fact)
    if from == to { none } else { Shift { fact, from, to } }
  })

  changed + was.filter_map((fact, from) => if now.has(fact) {
    none
  } else {
    Shift { fact, from, to: none }
  })
}

fn facts(plan: Plan) -> Map<Fact, Int> {
  var values = Map<Fact, Int>()
  for day in plan.holidays { values[:holiday(day)] = 1 }
  for name, task in plan.tasks {
    values[:duration(name)] = task.duration
    for earlier in task.after { values[:link(name, earlier)] = 1 }
    if task.actual_start is some(day) { values[:actual_start(name)] = day }
    if task.actual_finish is some(day) { values[:actual_finish(name)] = day }
  }

  values
}
