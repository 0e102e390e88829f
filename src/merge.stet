// Merges an edit into the latest plan, which its author may not have seen.
import time { Date }
import ./history { History, Shift, shifts_between }
import ./moves { Moves }
import ./plan { Change, Editor, Name, Plan }
import ./promises
import ./refusal { Refusal }
import ./schedule { Schedule }
import ./views { date_of }

// `base` is the last revision that the editor saw, and `held_at` the one at which it was held.
pub data Draft { editor: Editor, base: Int, held_at: Int? = none, changes: List<Change> }

pub data Breach { milestone: Name, promised: Date, forecast: Date }

// What an edit would do.
pub type Assessment {
  pub readonly after: Schedule,
  pub readonly before: Schedule,
  pub readonly moved: Moves,
  pub readonly breaks: List<Breach>,
}

pub fn assess(plan: Plan, history: History, draft: Draft) -> Assessment {
  edited = plan.edited(draft.editor, draft.changes)
  shifts = shifts_between(plan, edited)
  if shifts.first_where(shift => overwrites_unseen(shift, history, draft)) is some(shift) {
    fail Refusal { reason: :conflict, names: shift.fact.names() }
  }

  before = schedule.of_accepted(plan)
  after = Schedule(edited)
  breaks = promises.broken(before, after).map(name => {
    milestone = after.plan.milestones[name]
    Breach {
      milestone: name,
      promised: date_of(milestone.promised),
      forecast: date_of(after.forecast(milestone)),
    }
  })

  Assessment { moved: moves.between(before, after), before, after, breaks }
}

// People know of their own earlier edits, even if they haven't read the plan since. But a held edit
// mustn't undo what even its own author has said later.
fn overwrites_unseen(shift: Shift, history: History, draft: Draft) -> Bool {
  write = history.since(draft.base, shift.fact).last() else return false
  write.stamp.author != draft.editor.name
    or (draft.held_at is some(held_at) and write.stamp.revision > held_at)
}
