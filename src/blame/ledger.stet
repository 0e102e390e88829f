// What each edit added to a chain and took off it, and which of them came out even.
import ../calendar { Day }

// A task is given by its place in the chain, counting from the first.
pub type Part = start(Int) | work(Int) | holiday(Day) | links

// The working days that an edit added to one part of a chain, or took off it if they're negative.
// `is_recorded` says that it did so by changing a recorded date.
pub data Effect { part: Part, days: Int, is_recorded: Bool = false }

pub type Ledger { effects: Map<Int, List<Effect>> = Map() }  // by revision

pub fn Ledger.new() -> Ledger { Ledger {} }

pub fn Ledger.note(edit self, revision: Int, effect: Effect) {
  @effects.get_or_insert(revision, []).push(effect)
}

// The place of the first task that an edit has an effect on.
pub fn Ledger.first_task(self, revision: Int) -> Int? {
  effects = try @effects.get(revision)
  try effects.filter_map(it => if it.part is :start(at) | :work(at) { at } else { none }).min()
}

// The named edits that took as much off as they added, oldest first. The days that an unnamed edit
// added pass to the one that cuts them or changes their recorded date, or else moving them would
// clear both edits.
pub fn Ledger.balanced(self, is_named: fn(Int) -> Bool) -> List<Int> {
  var found = List<Int>(), unnamed = UnnamedDays()
  for revision in @effects.keys().sorted() {
    effects = take_over(edit unnamed, @effects[revision])
    if not is_named(revision) {
      leave_unnamed(edit unnamed, effects)
    } else if effects.sum(it => it.days) <= 0 and effects.any(it => it.days > 0) {
      found.push(revision)
    }
  }

  // Days that are left over may have reversed a cut, so nothing that shares their part is let off.
  found.filter(revision => @effects[revision].all(it => (unnamed.get(it.part) else 0) == 0))
}

// The days in each part of the chain that nobody has been named for.
type UnnamedDays = Map<Part, Int>

// An edit's effects, with the unnamed days that pass to it.
fn take_over(edit unnamed: UnnamedDays, take effects: List<Effect>) -> List<Effect> {
  for edit effect in effects {
    edit days = unnamed.get(effect.part) else continue
    passed = if effect.is_recorded { days } else { min(days, max(-effect.days, 0)) }
    days -= passed
    effect.days += passed
  }

  effects
}

// Shares out what an unnamed edit added on balance, among the parts that it added to.
fn leave_unnamed(edit unnamed: UnnamedDays, effects: [Effect]) {
  var total = effects.sum(it => it.days)
  for effect in effects {
    days = min(effect.days, total)
    if days <= 0 { continue }
    unnamed.get_or_insert(effect.part, 0) += days
    total -= days
  }
}
