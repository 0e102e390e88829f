// Merges an edit into the latest plan, which its author may not have seen.
import ./blame/breaches { Breach }
import ./history { Fact, History, Shift, Write, are_shifts, shifts_between, value_of }
import ./moves { Moves }
import ./plan { Change, Editor, Name, Plan }
import ./promises
import ./refusal { Refusal }
import ./said { Topic }
import ./schedule { Schedule }

// `base` is the last revision that the editor saw. An undo's is the one that the old edit made.
pub data Draft {
  editor: Editor,
  base: Int,
  changes: List<Change>,
  is_undo: Bool = false,
  held_at: Int? = none,  // the revision that it was held at
}

// What an edit would do.
pub type Assessment {
  pub readonly after: Schedule,
  pub readonly before: Schedule,
  pub readonly moved: Moves,
  pub readonly breaks: List<Breach>,
}
  claim @breaks.is_empty() == promises.are_kept(@before, @after)

pub spec fn spares_unseen(
  before: Plan,
  after: Plan,
  history: History,
  author: Text,
  base: Int,
) -> Bool {
  spares_unseen_facts(before, after, history, author, base)
    and spares_unseen_tasks(before, after, history, author, base)
}

// Each fact that someone else was the last to change, after the author's base, is as they left it.
spec fn spares_unseen_facts(
  before: Plan,
  after: Plan,
  history: History,
  author: Text,
  base: Int,
) -> Bool {
  every fact: Fact {
    if history.last_write(fact) is some(write)
        and write.stamp.author != author
        and write.stamp.revision > base {
      value_of(after, fact) == value_of(before, fact)
    }
  }
}

// No task is handed over if someone else has added it since the author's base.
spec fn spares_unseen_tasks(
  before: Plan,
  after: Plan,
  history: History,
  author: Text,
  base: Int,
) -> Bool {
  every name, task in after.tasks {
    if before.tasks.get(name) is some(former)
        and history.last_addition(name) is some(write)
        and write.stamp.author != author
        and write.stamp.revision > base {
      task.owner == former.owner
    }
  }
}

// A namesake is a new task that has the name of an older one. Nothing differs in a namesake of a
// task that this revision had, or in a dependency on it, unless `adder` added it.
pub spec fn spares_namesakes_since(
  before: Plan,
  after: Plan,
  history: History,
  revision: Int,
  adder: Text?,
) -> Bool {
  every fact: Fact, task: Name {
    if fact.involves(task)
        and value_of(after, fact) != value_of(before, fact)
        and history.namesake_addition(task, revision) is some(write) {
      adder is some(name) and write.stamp.author == name
    }
  }
}

spec fn Draft.spares_namesakes(self, before: Plan, after: Plan, history: History) -> Bool {
  adder = if @is_undo { none } else { some(@editor.name) }
  spares_namesakes_since(before, after, history, @base, adder)
    and spares_namesakes_since(before, after, history, @held_at else @base, adder)
}

spec fn Draft.reaches_namesake(self, before: Plan, after: Plan, history: History) -> Bool {
  any fact: Fact, task: Name {
    fact.involves(task)
      and @is_namesake(task, history)
      and value_of(after, fact) != value_of(before, fact)
  }
}

// Whatever differs between two plans was changed by the edit that made this revision.
pub spec fn stays_within(before: Plan, after: Plan, history: History, revision: Int) -> Bool {
  every fact: Fact {
    value_of(after, fact) == value_of(before, fact) or history.write_at(fact, revision) is not none
  }
}

// `last_word` finds the last change about any of some topics, among the editor's later edits that
// have taken effect. Only a held edit has later ones.
pub fn assess(
  plan: Plan,
  history: History,
  draft: Draft,
  last_word: fn([Topic]) -> Change?,
) -> Assessment {
  claim if succeeds { identical(result.before.plan, plan) }
  claim if succeeds {
    identical(result.after.plan, plan.edited(draft.editor, draft.changes))
  }

  // This is the same again, in the words of the store's rule, whose proof can then just match it.
  claim if succeeds {
    result.after.plan.results_from(plan, draft.editor, draft.changes)
  }

  claim if succeeds {
    spares_unseen(plan, result.after.plan, history, draft.editor.name, draft.base)
  }

  claim if succeeds { draft.spares_namesakes(plan, result.after.plan, history) }

  claim if succeeds and draft.is_undo { stays_within(plan, result.after.plan, history, draft.base) }

  claim if succeeds {
    last said.last_words returned found
      and not said.undoes_any(plan, result.after.plan, found, draft.editor.name)
  }

  // An edit that can be made is refused for nothing else.
  claim if fails
      and plan.edited(draft.editor, draft.changes) returns wanted
      and Schedule(wanted) returns _ {
    not spares_unseen(plan, wanted, history, draft.editor.name, draft.base)
      or draft.reaches_namesake(plan, wanted, history)
      or (draft.is_undo and not stays_within(plan, wanted, history, draft.base))
      or (last said.last_words returned found
        and not said.agrees_with_all(wanted, found, draft.editor.name))
  }

  edited = plan.edited(draft.editor, draft.changes)
  shifts = shifts_between(plan, edited)
  draft.check_unseen_facts(plan, edited, shifts, history)
  draft.check_undo(plan, edited, shifts, history)
  draft.check_handovers(plan, edited, history)
  draft.check_last_words(plan, edited, shifts, last_word)

  before = schedule.of_accepted(plan)
  after = Schedule(edited)

  // This comes last, so that an edit that's refused for something else gets that error.
  draft.check_namesakes(plan, edited, shifts, history)

  breaks = breaches.explain(promises.broken(before, after), plan, after, history, draft)
  Assessment { moved: moves.between(before, after), before, after, breaks }
}

fn conflict(take names: List<Text>) -> Refusal { Refusal { reason: :conflict, names } }

// Refuses to overwrite a change that the author hadn't seen.
fn Draft.check_unseen_facts(self, before: Plan, after: Plan, shifts: [Shift], history: History) {
  proved require are_shifts(shifts, before, after)
  claim succeeds == spares_unseen_facts(before, after, history, @editor.name, @base)

  if shifts.first_where(it => @has_missed(history.last_write(it.fact))) is some(shift) {
    fail conflict(shift.fact.names())
  }
}

// Refuses an undo that would alter something that the old edit didn't. It may give a recorded date
// again, which can have changed while it was held.
fn Draft.check_undo(self, before: Plan, after: Plan, shifts: [Shift], history: History) {
  proved require are_shifts(shifts, before, after)
  claim succeeds == (not @is_undo or stays_within(before, after, history, @base))

  if not @is_undo { return }
  if shifts.first_where(it => history.find_write(it.fact, @base) is none) is some(shift) {
    fail conflict(shift.fact.names())
  }
}

// Refuses to hand over a task that the author hadn't seen.
fn Draft.check_handovers(self, before: Plan, after: Plan, history: History) {
  claim succeeds == spares_unseen_tasks(before, after, history, @editor.name, @base)

  handovers = after.tasks.keys().filter(name => {
    before.tasks.get(name) is some(task) and task.owner != after.tasks[name].owner
  })

  if handovers.first_where(name => @has_missed(history.last_addition(name))) is some(name) {
    fail conflict([name])
  }
}

// People know of their own earlier edits, even if they haven't read the plan since.
fn Draft.has_missed(self, write: Write?) -> Bool {
  write is some(it) and it.stamp.revision > @base and it.stamp.author != @editor.name
}

// Refuses a held edit that goes against what its author has said since. It's inline because the
// claims of `assess` are about the words that it finds.
inline fn Draft.check_last_words(
  self,
  before: Plan,
  after: Plan,
  shifts: [Shift],
  last_word: fn([Topic]) -> Change?,
) {
  proved require are_shifts(shifts, before, after)

  words = said.last_words(before, after, shifts, last_word)
  if said.undone(before, after, shifts, @editor.name, words) is some(names) { fail conflict(names) }
}

// Refuses to change a namesake of a task that the edit is about, or a dependency on one.
fn Draft.check_namesakes(self, before: Plan, after: Plan, shifts: [Shift], history: History) {
  proved require are_shifts(shifts, before, after)
  claim if succeeds { @spares_namesakes(before, after, history) }
  claim if fails { @reaches_namesake(before, after, history) }

  var checked = Set<Name>()
  for at, shift in shifts {
    invariant every it in checked { not @is_namesake(it, history) }
    invariant every i in 0..at {
      every it in shifts[i].fact.tasks() { checked.has(it) }
    }

    tasks = shift.fact.tasks()
    if tasks.any(it => not checked.has(it) and @is_namesake(it, history)) {
      fail conflict(shift.fact.names())
    }

    checked.extend(tasks)
  }

  prove every fact: Fact, task: Name {
    if fact.involves(task) and value_of(after, fact) != value_of(before, fact) { checked.has(task) }
  }

  prove every task in checked {
    if history.namesake_addition(task, @held_at else @base) is some(write) {
      not @is_undo and write.stamp.author == @editor.name
    }
  }

  prove every task in checked {
    if history.namesake_addition(task, @base) is some(write) {
      not @is_undo and write.stamp.author == @editor.name
    }
  }
}

// Whether the plan's task of this name is only a namesake of one that the edit is about. That's the
// task on its base, the one that it was held for, or one that its author has added since.
fn Draft.is_namesake(self, task: Name, history: History) -> Bool {
  claim if @is_namesake_since(task, @base, history)
      or @is_namesake_since(task, @held_at else @base, history) {
    result
  }

  own = history.writes_since(:duration(task), @base)
    .first_where(write => write.from is none and write.stamp.author == @editor.name)
  @is_namesake_since(task, @base, history)
    or (@held_at is some(revision) and @is_namesake_since(task, revision, history))
    or (own is some(addition) and @is_namesake_since(task, addition.stamp.revision, history))
}

// People know of a task that they added, but an undo is only ever about the old edit's.
fn Draft.is_namesake_since(self, task: Name, revision: Int, history: History) -> Bool {
  history.namesake_addition(task, revision) is some(write)
    and (@is_undo or write.stamp.author != @editor.name)
}
