// What an edit says, whether or not that changes the plan. A held edit mustn't undo what its author
// has said since.
import ./history { Fact, Shift, are_shifts, value_of }
import ./plan { Change, Milestone, Name, Plan, milestone_of }

// Adding or removing a task says everything about it, including what it doesn't have.
pub type Topic = fact(Fact) | owner(Name) | milestone(Name) | whole_task(Name)

pub fn topics_of(change: Change) -> List<Topic> {
  match change {
    :add_task(it) => [:whole_task(it.task)]
    :remove_task(it) => [:whole_task(it.task)]
    :set_owner(it) => [:owner(it.task)]
    :set_duration(it) => [:fact(:duration(it.task))]
    :set_remaining(it) => [:fact(:duration(it.task))]
    :add_dependency(it) | :remove_dependency(it) => [:fact(:link(it.task, it.after))]
    :set_actual_start(it) => [:fact(:actual_start(it.task))]
    :set_actual_finish(it) => [:fact(:actual_finish(it.task))]
    :clear_actuals(it) => [:fact(:actual_start(it.task)), :fact(:actual_finish(it.task))]
    :add_holiday(it) | :remove_holiday(it) => [:fact(:holiday(it.date.day_number()))]
    :set_milestone(it) => [:milestone(it.milestone)]
    :remove_milestone(it) => [:milestone(it.milestone)]
    :set_status_date(_) => [:fact(:status_date)]
  }
}

pub fn Topic.key(self) -> (Text, Text, Text) {
  match self {
    :fact(fact) => fact.key()
    :owner(task) => ("owner", task, "")
    :milestone(name) => ("milestone", name, "")
    :whole_task(task) => ("task", task, "")
  }
}

// The last change that a held edit's author has made since, about each thing that it would change.
pub type Words = Map<Topic, Change>

// Whether a plan has what a change says about a topic. It's none if the change says nothing of it.
spec fn agrees(plan: Plan, change: Change, topic: Topic, author: Text) -> Bool? {
  match topic {
    :fact(:promised(_) | :milestone_link(_, _)) => none
    :fact(fact) => (try change.word_on(fact)) == value_of(plan, fact)
    :owner(name) => (try change.word_on_owner(name, author)) == plan.tasks.get(name)?.owner
    :milestone(name) => match change {
      :set_milestone(it) if it.milestone == name => plan.milestones.get(name) == milestone_of(it)
      :remove_milestone(it) if it.milestone == name => not plan.milestones.has(name)
      else => none
    }
    :whole_task(_) => none
  }
}

spec fn differs(before: Plan, after: Plan, topic: Topic) -> Bool {
  match topic {
    :fact(fact) => fact.milestone() is none and value_of(before, fact) != value_of(after, fact)
    :owner(name) => before.tasks.get(name)?.owner != after.tasks.get(name)?.owner
    :milestone(name) => before.milestones.get(name) != after.milestones.get(name)
    :whole_task(_) => false
  }
}

pub spec fn undoes_any(before: Plan, after: Plan, words: Words, author: Text) -> Bool {
  any topic, change in words {
    differs(before, after, topic) and agrees(after, change, topic, author) == false
  }
}

pub spec fn agrees_with_all(plan: Plan, words: Words, author: Text) -> Bool {
  every topic, change in words { agrees(plan, change, topic, author) == true }
}

// `last_word` finds the last change that they've made since about any of some topics.
pub fn last_words(
  before: Plan,
  after: Plan,
  shifts: [Shift],
  last_word: fn([Topic]) -> Change?,
) -> Words {
  var words = Words()
  for shift in shifts {
    if last_word(topics_covering(shift.fact)) is some(change) { words[:fact(shift.fact)] = change }
  }

  for name in Set.of(before.tasks.keys() + after.tasks.keys()) {
    if before.tasks.get(name)?.owner == after.tasks.get(name)?.owner { continue }
    if last_word([:owner(name), :whole_task(name)]) is some(change) { words[:owner(name)] = change }
  }

  for name in Set.of(before.milestones.keys() + after.milestones.keys()) {
    if before.milestones.get(name) == after.milestones.get(name) { continue }
    if last_word([:milestone(name)]) is some(change) { words[:milestone(name)] = change }
  }

  words
}

// Each change is filed under a topic that's asked for, exactly when it says something about a
// thing.
pub proof fn topics_find_every_word(change: Change, fact: Fact, name: Name, author: Text) {
  claim if fact.milestone() is none {
    (change.word_on(fact) is not none
        or (change is :set_remaining(it) and fact == :duration(it.task)))
      == topics_of(change).any(topic => topics_covering(fact).has(topic))
  }

  claim (change.word_on_owner(name, author) is not none)
    == (topics_of(change).has(:owner(name)) or topics_of(change).has(:whole_task(name)))
  claim (change.word_on(:promised(name)) is not none) == topics_of(change).has(:milestone(name))
}

// The names of the first thing that a held edit would change against its author's later word.
pub fn undone(
  before: Plan,
  after: Plan,
  shifts: [Shift],
  author: Text,
  words: Words,
) -> List<Text>? {
  proved require are_shifts(shifts, before, after)
  claim if undoes_any(before, after, words, author) { result is not none }
  claim if agrees_with_all(after, words, author) { result is none }

  if words.is_empty() { return none }
  for shift in shifts {
    change = words.get(:fact(shift.fact)) else continue
    if value_said(change, shift.fact) != shift.to { return shift.fact.names() }
  }

  for topic, change in words {
    match topic {
      :owner(name) if owner_said(change, author) != after.tasks.get(name)?.owner => return [name]
      :milestone(name) if milestone_said(change) != after.milestones.get(name) => return [name]
      else => {}
    }
  }

  none
}

pub fn topics_covering(fact: Fact) -> List<Topic> {
  match fact {
    :duration(task) | :link(task, _) | :actual_start(task) | :actual_finish(task) => [
      :fact(fact),
      :whole_task(task),
    ]
    :holiday(_) | :status_date => [:fact(fact)]
    :promised(_) | :milestone_link(_, _) => []  // A milestone is compared as a whole.
  }
}

// The value that a change about this fact gives it, as in a Shift.
fn value_said(change: Change, fact: Fact) -> Int? {
  claim if fact.milestone() is none and change.word_on(fact) is some(value) { result == value }

  match change {
    :add_task(it) => match fact {
      :duration(_) => it.duration
      :link(_, earlier) if it.after.has(earlier) => 1
      else => none
    }
    :set_duration(it) => it.duration
    :add_dependency(_) | :add_holiday(_) => 1
    :set_actual_start(it) | :set_actual_finish(it) => it.date.day_number()
    :set_status_date(it) => it.date.day_number()
    else => none
  }
}

fn owner_said(change: Change, author: Str) -> Text? {
  match change {
    :add_task(it) => it.owner else author
    :set_owner(it) => it.owner
    else => none
  }
}

fn milestone_said(change: Change) -> Milestone? {
  if change is :set_milestone(promise) { milestone_of(promise) } else { none }
}
