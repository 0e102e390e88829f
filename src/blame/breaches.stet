// Says what a held edit does to each promise that it breaks. This decides how far back blame goes,
// and inquiry.stet finds the edits that share it.
import time { Date }
import ../history { Baseline, History, baseline_of }
import ../merge { Draft }
import ../plan { Change, Editor, Name, NewDuration, Plan }
import ../promises
import ../schedule { Schedule }
import ../views { date_of }
import ./evidence { Evidence, held_revision }
import ./findings { Cause }
import ./inquiry { Blame, Inquiry }
import ./past { Past }

// `chain` has the tasks that set the forecast, and `together_with` the earlier edits that made
// that chain or another late one longer, or the promise harder to keep.
pub data Breach {
  milestone: Name,
  promised: Date,
  forecast: Date,
  chain: List<Name>,
  together_with: List<Contribution>,
}

// `was_seen` says whether the author of the edit that's being weighed knew of this one. `task` is
// the first one on the chain that it delayed, or else the first on another chain. It's none if it
// only changed holidays or the promise.
pub data Contribution { number: Int, author: Text, was_seen: Bool, task: Name? }

// Finds who shares the blame for each of the broken promises.
pub fn explain(
  broken: [Name],
  plan: Plan,
  after: Schedule,
  history: History,
  draft: Draft,
) -> List<Breach> {
  claim result.size == broken.size

  if broken.is_empty() { return [] }
  evidence = Evidence(after, history, draft.changes)
  foresight = foresee(plan, evidence.past, draft, as_estimates(draft.changes, after.plan))
  var inquiry = Inquiry(evidence)
  broken.map(name => {
    // A promise that this very edit makes comes after every revision. So only what its author
    // couldn't have foreseen is to blame, which leaves out their own edits.
    is_new = plan.milestones.get(name) != after.plan.milestones[name]
    promised = if is_new { baseline_of(after, held_revision) } else { history.baseline(name) }
    foreseen = if foresight is some(it) and not it.broken.has(name) {
      some(it.baseline)
    } else {
      none
    }

    var found = inquiry.trace(name, promised, foreseen)
    if is_new {
      found.causes.retain(cause => cause.stamp.author != draft.editor.name)
    }

    breach(name, after, found, draft)
  })
}

// For blame, a report of days left is the duration that it comes to now, which the base might not
// give. `edited` has these changes made, so where one is overridden, its number doesn't matter.
fn as_estimates(changes: [Change], edited: Plan) -> List<Change> {
  changes.filter_map(change => {
    :set_remaining(it) = change else return change
    :set_duration(NewDuration { task: it.task, duration: (try edited.tasks.get(it.task)).duration })
  })
}

// What an edit would have made of its base, and the promises that it would have broken there.
data Foresight { baseline: Baseline, broken: List<Name> }

// It's none if the plan is still as it was at the base, or if the edit can't be made there.
fn foresee(plan: Plan, past: Past, draft: Draft, changes: [Change]) -> Foresight? {
  base = schedule.of_accepted(try past.plan_at(draft.base, plan))

  // The edit has been allowed already, and the base has no owners to judge it by.
  editor = Editor { ..draft.editor, is_manager: true, was_held: false }
  after = Schedule(base.plan.edited(editor, changes)) catch _ { return none }
  Foresight { baseline: baseline_of(after, draft.base), broken: promises.broken(base, after) }
}

fn breach(name: Name, after: Schedule, found: Blame, draft: Draft) -> Breach {
  milestone = after.plan.milestones[name]
  Breach {
    milestone: name,
    promised: date_of(milestone.promised),
    forecast: date_of(after.forecast(milestone)),
    chain: found.chain,
    together_with: found.causes.map(cause => contribution(cause, draft)),
  }
}

fn contribution(cause: Cause, draft: Draft) -> Contribution {
  Cause { stamp, task } = cause
  was_seen = stamp.revision <= draft.base or stamp.author == draft.editor.name
  Contribution { number: stamp.number, author: stamp.author, was_seen, task }
}
