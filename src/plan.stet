// What people have said about a project, and the changes that they can make to it. No calculated
// date is kept here, so a recalculation has nothing to overwrite.
import json { Json }
import time
import ./calendar { Calendar, Day, is_weekday }
import ./history { Fact, value_of }
import ./refusal { Refusal }

pub const max_tasks = 1_000
pub const max_milestones = 50
pub const max_holidays = 1_000
pub const max_links = 10_000  // from tasks and milestones together

pub type Name = Text where 1 <= it.size <= 64
pub type Names = List<Name> where it.size <= max_tasks
pub type WorkingDays = Int where 1 <= it <= 10_000

pub data Task {
  owner: Text,
  duration: WorkingDays,
  after: List<Name> = [],
  actual_start: Day? = none,
  actual_finish: Day? = none,
}

// A milestone is reached on the day that the last of its tasks finishes.
pub data Milestone { promised: Day, after: List<Name> } where not after.is_empty()

pub data Plan {
  start: Day,
  holidays: List<Day> = [],
  tasks: Map<Name, Task> = Map(),
  milestones: Map<Name, Milestone> = Map(),
  status_date: Day? = none,  // the first day that's still available for work
}

pub type Change =
  | add_task(NewTask)
  | remove_task(OfTask)
  | set_owner(NewOwner)
  | set_duration(NewDuration)
  | add_dependency(Link)
  | remove_dependency(Link)
  | set_actual_start(Actual)
  | set_actual_finish(Actual)
  | clear_actuals(OfTask)
  | add_holiday(Holiday)
  | remove_holiday(Holiday)
  | set_milestone(Promise)
  | remove_milestone(OfMilestone)
  | set_status_date(StatusDate)
  | set_remaining(Remaining)

pub Change is Json { tag = :member("type") }

pub data NewTask { task: Name, duration: WorkingDays, owner: Text? = none, after: Names = [] }
pub data OfTask { task: Name }
pub data NewOwner { task: Name, owner: Text }
pub data NewDuration { task: Name, duration: WorkingDays }
pub data Link { task: Name, after: Name }
pub data Actual { task: Name, date: time.Date }
pub data Holiday { date: time.Date }
pub data Promise { milestone: Name, promised: time.Date, after: Names } where not after.is_empty()
pub data OfMilestone { milestone: Name }
pub data StatusDate { date: time.Date }

// The task needs this many working days from the morning of that date.
pub data Remaining { task: Name, remaining: WorkingDays, date: time.Date }

// Who is making an edit, and what it's checked against besides the plan.
pub data Editor {
  name: Text,
  is_manager: Bool,
  team: List<Text>,
  today: Day,
  was_held: Bool = false,  // If so, some of the edit's changes may have been made while it waited.
}

pub spec fn leaves_others_alone(author: Str, before: Plan, after: Plan) -> Bool {
  before.start == after.start
    and before.holidays == after.holidays
    and before.status_date == after.status_date
    and identical(before.milestones, after.milestones)
    and every name: Name {
      before.tasks.get(name) == after.tasks.get(name)
        or (is_free_or_owned(before, name, author) and is_free_or_owned(after, name, author))
    }
}

spec fn is_free_or_owned(plan: Plan, name: Name, owner: Str) -> Bool {
  if plan.tasks.get(name) is some(task) { task.owner == owner }
}

spec fn Change.is_about_actuals_of(self, name: Name) -> Bool {
  match self {
    :set_actual_start(it) | :set_actual_finish(it) => it.task == name
    :clear_actuals(it) | :remove_task(it) => it.task == name
    else => false
  }
}

spec fn same_actuals(before: Plan, after: Plan, name: Name) -> Bool {
  before.tasks.get(name)?.actual_start == after.tasks.get(name)?.actual_start
    and before.tasks.get(name)?.actual_finish == after.tasks.get(name)?.actual_finish
}

// The value that a change gives a fact, or none if it says nothing about that fact. What days left
// come to depends on the plan, so that's in `value_after`.
pub spec fn Change.word_on(self, fact: Fact) -> Int?? {
  match (self, fact) {
    (:add_task(it), :duration(name)) if name == it.task => some(some(it.duration))
    (:add_task(it), :link(name, after)) if name == it.task and it.after.has(after) => some(some(1))
    (:add_task(it), _) if fact.task() == it.task => some(none)
    (:remove_task(it), _) if fact.task() == it.task => some(none)
    (:set_duration(it), :duration(name)) if name == it.task => some(some(it.duration))
    (:add_dependency(it), _) if fact == :link(it.task, it.after) => some(some(1))
    (:remove_dependency(it), _) if fact == :link(it.task, it.after) => some(none)
    (:set_actual_start(it), :actual_start(name)) | (:set_actual_finish(it), :actual_finish(name))
      if name == it.task => some(some(it.date.day_number()))
    (:clear_actuals(it), :actual_start(name) | :actual_finish(name)) if name == it.task =>
      some(none)
    (:add_holiday(it), :holiday(day)) if day == it.date.day_number() => some(some(1))
    (:remove_holiday(it), :holiday(day)) if day == it.date.day_number() => some(none)
    (:set_milestone(it), :promised(name)) if name == it.milestone =>
      some(some(it.promised.day_number()))
    (:set_milestone(it), :milestone_link(name, after)) if name == it.milestone => if it.after.has(
      after
    ) {
      some(some(1))
    } else {
      some(none)
    }
    (:remove_milestone(it), _) if fact.milestone() == it.milestone => some(none)
    (:set_status_date(it), :status_date) => some(some(it.date.day_number()))
    else => none
  }
}

// The same for a task's owner.
pub spec fn Change.word_on_owner(self, name: Name, author: Text) -> Text?? {
  match self {
    :add_task(it) if it.task == name => some(some(it.owner else author))
    :set_owner(it) if it.task == name => some(some(it.owner))
    :remove_task(it) if it.task == name => some(none)
    else => none
  }
}

pub spec fn value_after(plan: Plan, changes: [Change], fact: Fact) -> Int? {
  claim if fact is not :duration(_) { result == stated_after(plan, changes, fact) }

  last = changes.last() else return value_of(plan, fact)
  earlier = changes[..changes.size - 1]
  if last is :set_remaining(it) and fact == :duration(it.task) {
    start = try stated_after(plan, earlier, :actual_start(it.task))
    return working_days_after(plan, earlier, start, it.date.day_number()) + it.remaining
  }

  if last.word_on(fact) is some(value) { return value }
  value_after(plan, earlier, fact)
}

// The same for any fact but a duration.
spec fn stated_after(plan: Plan, changes: [Change], fact: Fact) -> Int? {
  last = changes.last() else return value_of(plan, fact)
  if last.word_on(fact) is some(value) { return value }
  stated_after(plan, changes[..changes.size - 1], fact)
}

// The working days in `from..to`, with the holidays that these changes leave.
spec fn working_days_after(plan: Plan, changes: [Change], from: Int, to: Int) -> Int {
  decreases max(to - from, 0)

  if to <= from { return 0 }
  is_off = Day.of(to - 1) is some(day) and stated_after(plan, changes, :holiday(day)) is not none
  working_days_after(plan, changes, from, to - 1)
    + if is_weekday(to - 1) and not is_off { 1 } else { 0 }
}

// The working days in `from..to`, with a plan's own holidays.
spec fn Plan.working_days(self, from: Int, to: Int) -> Int {
  decreases max(to - from, 0)

  if to <= from { return 0 }
  is_off = Day.of(to - 1) is some(day) and @holidays.has(day)
  @working_days(from, to - 1) + if is_weekday(to - 1) and not is_off { 1 } else { 0 }
}

proof fn changes_count_alike(before: Plan, changes: [Change], after: Plan, from: Day, to: Day) {
  require every fact: Fact { value_of(after, fact) == value_after(before, changes, fact) }
  claim after.working_days(from, to) == working_days_after(before, changes, from, to)
  decreases max(to - from, 0)

  if from < to { changes_count_alike(before, changes, after, from, to - 1) }
}

spec fn owner_after(plan: Plan, changes: [Change], name: Name, author: Text) -> Text? {
  last = changes.last() else return plan.tasks.get(name)?.owner
  if last.word_on_owner(name, author) is some(owner) { return owner }
  owner_after(plan, changes[..changes.size - 1], name, author)
}

// Returns the plan with all of the changes made, in order.
pub fn Plan.edited(self, editor: Editor, changes: [Change]) -> Plan {
  // Everything is as the last change about it says, or else as it was.
  claim if succeeds {
    result.start == @start
      and every fact: Fact { value_of(result, fact) == value_after(self, changes, fact) }
      and every name: Name {
        result.tasks.get(name)?.owner == owner_after(self, changes, name, editor.name)
      }
  }

  // Someone who isn't the manager leaves everything alone but their own tasks.
  claim if succeeds and not editor.is_manager { leaves_others_alone(editor.name, self, result) }

  // A recorded date stays as it is, unless one of the changes is to that task's actual dates,
  // or removes the task.
  claim if succeeds {
    every name: Name {
      changes.any(change => change.is_about_actuals_of(name)) or same_actuals(self, result, name)
    }
  }

  _ = editor.teammate(editor.name)
  var plan = copy self, added_again = List<Name>()
  for at, change in changes {
    invariant every fact: Fact {
      value_of(plan, fact) == value_after(self, changes[..at], fact)
    }

    invariant every name: Name {
      changes.any(it => it.is_about_actuals_of(name))
        or added_again.has(name)
        or same_actuals(self, plan, name)
    }

    if not editor.may_make(change, plan) { fail Refusal { reason: :not_allowed } }
    if change is :add_task(new) and plan.tasks.has(new.task) { added_again.push(new.task) }
    if change is :set_remaining(it) and plan.tasks.get(it.task)?.actual_start is some(start) {
      proof changes_count_alike(self, changes[..at], plan, start, it.date.day_number())
      prove value_after(self, changes[..at], :actual_start(it.task)) == start
    }

    plan.apply(editor, change)
  }

  // A held edit may only add a task that's already there if it ends up with the very same task.
  if added_again.first_where(name => not @has_same_task(plan, name)) is some(name) {
    fail task_exists(name)
  }

  if plan.is_too_large() { fail Refusal { reason: :too_large } }
  plan
}

// Whether these changes can be made to an earlier plan, and leave this one.
pub fn Plan.results_from(self, before: Plan, editor: Editor, changes: [Change]) -> Bool {
  wanted = before.edited(editor, changes) catch _ { return false }
  self == wanted
}

fn Editor.may_make(self, change: Change, plan: Plan) -> Bool {
  if @is_manager { return true }
  match change {
    :add_task(new) => new.owner is none or new.owner == @name
    :remove_task(it) | :clear_actuals(it) => @may_edit(it.task, plan)
    :set_duration(it) => @may_edit(it.task, plan)
    :set_remaining(it) => @may_edit(it.task, plan)
    :add_dependency(it) | :remove_dependency(it) => @may_edit(it.task, plan)
    :set_actual_start(it) | :set_actual_finish(it) => @may_edit(it.task, plan)
    :set_owner(_) | :add_holiday(_) | :remove_holiday(_) => false
    :set_milestone(_) | :remove_milestone(_) | :set_status_date(_) => false
  }
}

// A task that isn't there is let through, to be refused as unknown.
fn Editor.may_edit(self, name: Name, plan: Plan) -> Bool {
  task = plan.tasks.get(name) else return true
  task.owner == @name
}

fn Plan.apply(edit self, editor: Editor, change: Change) {
  claim @start == old @start
  claim if succeeds {
    every fact: Fact {
      if change is :set_remaining(it) and fact == :duration(it.task) {
        value_of(old self, :actual_start(it.task)) is some(start)
          and value_of(self, fact)
            == (old self).working_days(start, it.date.day_number()) + it.remaining
      } else {
        value_of(self, fact)
          == if change.word_on(fact) is some(value) { value } else { value_of(old self, fact) }
      }
    }
  }

  claim if succeeds {
    every name: Name {
      @tasks.get(name)?.owner
        == if change.word_on_owner(name, editor.name) is some(owner) {
          owner
        } else {
          (old @tasks).get(name)?.owner
        }
    }
  }

  claim if succeeds and not editor.is_manager and editor.may_make(change, old self) {
    leaves_others_alone(editor.name, old self, self)
  }

  claim if succeeds {
    every name: Name {
      change.is_about_actuals_of(name)
        or same_actuals(old self, self, name)
        or (change is :add_task(new) and new.task == name and (old @tasks).has(name))
    }
  }

  if editor.was_held and @is_already_gone(change) { return }
  match change {
    :add_task(new) => {
      may_repeat = editor.was_held and (editor.is_manager or editor.may_edit(new.task, self))
      if @tasks.has(new.task) and not may_repeat { fail task_exists(new.task) }
      owner = if new.owner is some(name) { editor.teammate(name) } else { editor.name }
      @tasks[new.task] = Task { owner, duration: new.duration, after: distinct(new.after) }
    }
    :remove_task(it) => {
      if not @tasks.has(it.task) { fail unknown_task(it.task) }
      @tasks.retain((name, _) => name != it.task)
    }
    :set_owner(it) => @update(it.task, task => task.owner = editor.teammate(it.owner))
    :set_duration(it) => @update(it.task, task => task.duration = it.duration)
    :add_dependency(it) => @update(it.task, task => { _ = task.after.push_unique(it.after) })
    :remove_dependency(it) => @update(it.task, task => task.after.retain(name => name != it.after))
    :set_actual_start(it) =>
      @update(it.task, task => task.actual_start = editor.past_day(it.date, it.task))
    :set_actual_finish(it) =>
      @update(it.task, task => task.actual_finish = editor.past_day(it.date, it.task))
    :clear_actuals(it) => @update(it.task, task => {
      task.actual_start = none
      task.actual_finish = none
    })
    :add_holiday(it) => _ = @holidays.push_unique(it.date.day_number())
    :remove_holiday(it) => {
      removed = it.date.day_number()
      @holidays.retain(day => day != removed)
    }
    :set_milestone(it) => @milestones[it.milestone] = milestone_of(it)
    :remove_milestone(it) => {
      if not @milestones.has(it.milestone) {
        fail Refusal { reason: :unknown_milestone, names: [it.milestone] }
      }

      @milestones.retain((name, _) => name != it.milestone)
    }
    :set_status_date(it) => @status_date = editor.past_day(it.date, "status_date")
    :set_remaining(it) => {
      duration = @duration_with(it, editor)
      @update(it.task, task => task.duration = duration)
    }
  }
}

// The working days that a task has had, and those that it has left.
fn Plan.duration_with(self, left: Remaining, editor: Editor) -> WorkingDays {
  claim if succeeds {
    value_of(self, :actual_start(left.task)) is some(start)
      and result == @working_days(start, left.date.day_number()) + left.remaining
  }

  task = @tasks.get(left.task) else fail unknown_task(left.task)
  day = editor.past_day(left.date, left.task)
  if task.actual_start is some(start) and start <= day and task.actual_finish is none {
    calendar = Calendar(@holidays)
    return WorkingDays.of(calendar.days_between(start, day) + left.remaining)
      else fail Refusal { reason: :too_large, names: [left.task] }
  }

  fail Refusal { reason: :not_in_progress, names: [left.task] }
}

// Whether the change only takes something away from a task or a milestone that isn't there.
fn Plan.is_already_gone(self, change: Change) -> Bool {
  match change {
    :remove_task(it) | :clear_actuals(it) => not @tasks.has(it.task)
    :remove_dependency(it) => not @tasks.has(it.task)
    :remove_milestone(it) => not @milestones.has(it.milestone)
    else => false
  }
}

// The order of a task's dependencies doesn't count.
fn Plan.has_same_task(self, other: Plan, name: Name) -> Bool {
  claim if result { same_actuals(self, other, name) }

  (ours, theirs) = (@tasks.get(name) else return false, other.tasks.get(name) else return false)
  Task { ..ours, after: ours.after.sorted() } == Task { ..theirs, after: theirs.after.sorted() }
}

inline fn Plan.update(edit self, name: Name, change: fn(edit Task) fails Refusal) {
  edit task = @tasks.get(name) else fail unknown_task(name)
  change(edit task)
}

pub fn unknown_task(name: Name) -> Refusal { Refusal { reason: :unknown_task, names: [name] } }

fn task_exists(name: Name) -> Refusal { Refusal { reason: :task_exists, names: [name] } }

pub fn milestone_of(promise: Promise) -> Milestone {
  Milestone { promised: promise.promised.day_number(), after: distinct(promise.after) }
}

fn distinct(names: [Name]) -> List<Name> {
  var sorted = names.sorted()
  sorted.dedup()
  sorted
}

fn Editor.teammate(self, name: Str) -> Text {
  if not @team.has(name) { fail Refusal { reason: :not_on_team, names: [name] } }
  name
}

// `today` is in UTC, and it's already tomorrow in some places.
fn Editor.past_day(self, date: time.Date, subject: Str) -> Day {
  day = date.day_number()
  if day > @today + 1 { fail Refusal { reason: :in_the_future, names: [subject] } }

  day
}

fn Plan.is_too_large(self) -> Bool {
  var links = 0
  for _, task in @tasks { links += task.after.size }
  for _, milestone in @milestones { links += milestone.after.size }
  @tasks.size > max_tasks
    or @milestones.size > max_milestones
    or @holidays.size > max_holidays
    or links > max_links
}
