// What an edit says, whether or not that changes the plan. A held edit mustn't undo what its author
// has said since.
import ./history { Fact, Shift }
import ./plan { Change, Milestone, Name, Plan, milestone_of }

// Adding or removing a task says everything about it, including what it doesn't have.
pub type Topic = fact(Fact) | owner(Name) | milestone(Name) | whole_task(Name)

pub fn topics_of(change: Change) -> List<Topic> {
  match change {
    :add_task(it) => [:whole_task(it.task)]
    :remove_task(it) => [:whole_task(it.task)]
    :set_owner(it) => [:owner(it.task)]
    :set_duration(it) => [:fact(:duration(it.task))]
    :add_dependency(it) | :remove_dependency(it) => [:fact(:link(it.task, it.after))]
    :set_actual_start(it) => [:fact(:actual_start(it.task))]
    :set_actual_finish(it) => [:fact(:actual_finish(it.task))]
    :clear_actuals(it) => [:fact(:actual_start(it.task)), :fact(:actual_finish(it.task))]
    :add_holiday(it) | :remove_holiday(it) => [:fact(:holiday(it.date.day_number()))]
    :set_milestone(it) => [:milestone(it.milestone)]
    :remove_milestone(it) => [:milestone(it.milestone)]
  }
}

pub fn Topic.key(self) -> (Text, Text, Text) {
  match self {
    :fact(fact) => fact.key()
    :owner(task) => ("owner", task, "")
    :milestone(name) => ("milestone", name, "")
    :whole_task(task) => ("task", task, "")
  }
}

// The names of the first thing that a held edit would change against its author's later word.
// `last_word` finds the last change that they've made since about any of some topics.
pub fn undone(
  before: Plan,
  after: Plan,
  shifts: [Shift],
  author: Str,
  last_word: fn([Topic]) -> Change?,
) -> List<Text>? {
  for shift in shifts {
    change = last_word(topics_covering(shift.fact)) else continue
    if value_said(change, shift.fact) != shift.to { return shift.fact.names() }
  }

  for name in Set.of(before.tasks.keys() + after.tasks.keys()) {
    owner = after.tasks.get(name)?.owner
    if before.tasks.get(name)?.owner == owner { continue }
    change = last_word([:owner(name), :whole_task(name)]) else continue
    if owner_said(change, author) != owner { return [name] }
  }

  for name in Set.of(before.milestones.keys() + after.milestones.keys()) {
    milestone = after.milestones.get(name)
    if before.milestones.get(name) == milestone { continue }
    change = last_word([:milestone(name)]) else continue
    if milestone_said(change) != milestone { return [name] }
  }

  none
}

fn topics_covering(fact: Fact) -> List<Topic> {
  match fact {
    :duration(task) | :link(task, _) | :actual_start(task) | :actual_finish(task) => [
      :fact(fact),
      :whole_task(task),
    ]
    :holiday(_) => [:fact(fact)]
    :promised(_) | :milestone_link(_, _) => []  // A milestone is compared as a whole.
  }
}

// The value that a change about this fact gives it, as in a Shift.
fn value_said(change: Change, fact: Fact) -> Int? {
  match change {
    :add_task(it) => match fact {
      :duration(_) => it.duration
      :link(_, earlier) if it.after.has(earlier) => 1
      else => none
    }
    :set_duration(it) => it.duration
    :add_dependency(_) | :add_holiday(_) => 1
    :set_actual_start(it) | :set_actual_finish(it) => it.date.day_number()
    else => none
  }
}

fn owner_said(change: Change, author: Str) -> Text? {
  match change {
    :add_task(it) => it.owner else author
    :set_owner(it) => it.owner
    else => none
  }
}

fn milestone_said(change: Change) -> Milestone? {
  if change is :set_milestone(promise) { milestone_of(promise) } else { none }
}
