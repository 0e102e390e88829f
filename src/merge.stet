// Merges an edit into the latest plan, which its author may not have seen.
import ./blame/breaches { Breach }
import ./history { Fact, History, Shift, Write, are_shifts, shifts_between, value_of }
import ./moves { Moves }
import ./plan { Change, Editor, Name, Plan }
import ./promises
import ./refusal { Refusal }
import ./said { Topic }
import ./schedule { Schedule }

// `base` is the last revision that the editor saw. An undo's is the one that the old edit made.
pub data Draft {
  editor: Editor,
  base: Int,
  changes: List<Change>,
  is_undo: Bool = false,
  held_at: Int? = none,  // the revision that it was held at
}

// What an edit would do.
pub type Assessment {
  pub readonly after: Schedule,
  pub readonly before: Schedule,
  pub readonly moved: Moves,
  pub readonly breaks: List<Breach>,
}
  claim @breaks.is_empty() == promises.are_kept(@before, @after)

// Each fact that someone else was the last to change, after the author's base, is as they left it.
// Nor is a task handed over if someone else has added it since then.
pub spec fn spares_unseen(
  before: Plan,
  after: Plan,
  history: History,
  author: Text,
  base: Int,
) -> Bool {
  every fact: Fact {
    if history.last_write(fact) is some(write)
        and write.stamp.author != author
        and write.stamp.revision > base {
      value_of(after, fact) == value_of(before, fact)
    }
  }
    and every name, task in after.tasks {
      if before.tasks.get(name) is some(former)
          and history.last_addition(name) is some(write)
          and write.stamp.author != author
          and write.stamp.revision > base {
        task.owner == former.owner
      }
    }
}

// Nothing differs in a task that was added in place of one that a revision had, or in a dependency
// on it, unless `adder` added it.
pub spec fn spares_namesakes(
  before: Plan,
  after: Plan,
  history: History,
  revision: Int,
  adder: Text?,
) -> Bool {
  every fact: Fact, task: Name {
    if fact.involves(task)
        and value_of(after, fact) != value_of(before, fact)
        and history.replacement(task, revision) is some(write) {
      adder is some(name) and write.stamp.author == name
    }
  }
}

spec fn Draft.spares_namesakes(self, before: Plan, after: Plan, history: History) -> Bool {
  adder = if @is_undo { none } else { some(@editor.name) }
  spares_namesakes(before, after, history, @base, adder)
    and spares_namesakes(before, after, history, @held_at else @base, adder)
}

spec fn Draft.reaches_namesake(self, before: Plan, after: Plan, history: History) -> Bool {
  any fact: Fact, task: Name {
    fact.involves(task)
      and @mistakes(task, history)
      and value_of(after, fact) != value_of(before, fact)
  }
}

// Whatever differs between two plans was changed by the edit that made this revision.
pub spec fn stays_within(before: Plan, after: Plan, history: History, revision: Int) -> Bool {
  every fact: Fact {
    value_of(after, fact) == value_of(before, fact) or history.write_at(fact, revision) is not none
  }
}

// `last_word` finds the last change about any of some topics, among the editor's later edits that
// have taken effect. Only a held edit has later ones.
pub fn assess(
  plan: Plan,
  history: History,
  draft: Draft,
  last_word: fn([Topic]) -> Change?,
) -> Assessment {
  claim if succeeds { identical(result.before.plan, plan) }
  claim if succeeds {
    identical(result.after.plan, plan.edited(draft.editor, draft.changes))
  }

  claim if succeeds {
    spares_unseen(plan, result.after.plan, history, draft.editor.name, draft.base)
  }

  claim if succeeds { draft.spares_namesakes(plan, result.after.plan, history) }

  claim if succeeds and draft.is_undo { stays_within(plan, result.after.plan, history, draft.base) }

  claim if succeeds {
    last said.last_words returned found
      and not said.undoes_any(plan, result.after.plan, found, draft.editor.name)
  }

  // An edit that can be made is refused for nothing else.
  claim if fails
      and plan.edited(draft.editor, draft.changes) returns wanted
      and Schedule(wanted) returns _ {
    not spares_unseen(plan, wanted, history, draft.editor.name, draft.base)
      or draft.reaches_namesake(plan, wanted, history)
      or (draft.is_undo and not stays_within(plan, wanted, history, draft.base))
      or (last said.last_words returned found
        and not said.agrees_with_all(wanted, found, draft.editor.name))
  }

  edited = plan.edited(draft.editor, draft.changes)
  shifts = shifts_between(plan, edited)
  if shifts.first_where(it => draft.has_missed(history.last_write(it.fact))) is some(shift) {
    fail Refusal { reason: :conflict, names: shift.fact.names() }
  }

  // An undo may give a recorded date again, which can have changed while it was held.
  if draft.is_undo
      and shifts.first_where(it => history.find_write(it.fact, draft.base) is none) is some(stray) {
    fail Refusal { reason: :conflict, names: stray.fact.names() }
  }

  handovers = edited.tasks.keys().filter(name => {
    plan.tasks.get(name) is some(task) and task.owner != edited.tasks[name].owner
  })

  if handovers.first_where(name => draft.has_missed(history.last_addition(name))) is some(name) {
    fail Refusal { reason: :conflict, names: [name] }
  }

  words = said.last_words(plan, edited, shifts, last_word)
  if said.undone(plan, edited, shifts, draft.editor.name, words) is some(names) {
    fail Refusal { reason: :conflict, names }
  }

  before = schedule.of_accepted(plan)
  after = Schedule(edited)

  // This comes last, so that an edit that's refused for something else gets that error.
  if draft.misdirected(plan, edited, shifts, history) is some(fact) {
    fail Refusal { reason: :conflict, names: fact.names() }
  }

  breaks = breaches.explain(promises.broken(before, after), plan, after, history, draft)
  Assessment { moved: moves.between(before, after), before, after, breaks }
}

// People know of their own earlier edits, even if they haven't read the plan since.
fn Draft.has_missed(self, write: Write?) -> Bool {
  write is some(it) and it.stamp.revision > @base and it.stamp.author != @editor.name
}

// The first thing that the edit would change in a task that it mistakes, or in a dependency on one.
fn Draft.misdirected(self, before: Plan, after: Plan, shifts: [Shift], history: History) -> Fact? {
  proved require are_shifts(shifts, before, after)
  claim if result is none { @spares_namesakes(before, after, history) }
  claim if result is not none { @reaches_namesake(before, after, history) }

  var checked = Set<Name>()
  for at, shift in shifts {
    invariant every it in checked { not @mistakes(it, history) }
    invariant every i in 0..at {
      every it in shifts[i].fact.tasks() { checked.has(it) }
    }

    tasks = shift.fact.tasks()
    if tasks.any(it => not checked.has(it) and @mistakes(it, history)) { return shift.fact }
    checked.extend(tasks)
  }

  prove every fact: Fact, task: Name {
    if fact.involves(task) and value_of(after, fact) != value_of(before, fact) { checked.has(task) }
  }

  prove every task in checked {
    if history.replacement(task, @held_at else @base) is some(write) {
      not @is_undo and write.stamp.author == @editor.name
    }
  }

  prove every task in checked {
    if history.replacement(task, @base) is some(write) {
      not @is_undo and write.stamp.author == @editor.name
    }
  }

  none
}

// Whether the edit is about an earlier task of this name, and not the one that the plan has. Its
// author knew of the task on its base, and of one that they've added since.
fn Draft.mistakes(self, task: Name, history: History) -> Bool {
  claim if @was_replaced(task, @base, history)
      or @was_replaced(task, @held_at else @base, history) {
    result
  }

  own = history.writes_since(:duration(task), @base)
    .first_where(write => write.from is none and write.stamp.author == @editor.name)
  @was_replaced(task, @base, history)
    or (@held_at is some(revision) and @was_replaced(task, revision, history))
    or (own is some(addition) and @was_replaced(task, addition.stamp.revision, history))
}

// People know of a task that they added, but an undo is only ever about the old edit's.
fn Draft.was_replaced(self, task: Name, revision: Int, history: History) -> Bool {
  history.replacement(task, revision) is some(write)
    and (@is_undo or write.stamp.author != @editor.name)
}
