// Merges an edit into the latest plan, which its author may not have seen.
import ./history { History, Shift, shifts_between }
import ./moves { Moves }
import ./plan { Change, Editor, Plan }
import ./refusal { Refusal }
import ./schedule { Schedule }

// `base` is the last revision that the editor saw.
pub data Draft { editor: Editor, base: Int, changes: List<Change> }

// What an edit would do.
pub type Assessment {
  pub readonly after: Schedule,
  pub readonly shifts: List<Shift>,
  pub readonly moved: Moves,
}

pub fn assess(plan: Plan, history: History, draft: Draft) -> Assessment {
  edited = plan.edited(draft.editor, draft.changes)
  shifts = shifts_between(plan, edited)
  if shifts.first_where(shift => overwrites_unseen(shift, history, draft)) is some(shift) {
    fail Refusal { reason: :conflict, names: shift.fact.names() }
  }

  before = schedule.of_accepted(plan)
  after = Schedule(edited)
  Assessment { moved: moves.between(before, after), after, shifts }
}

// People know of their own edits, even if they haven't read the plan since.
fn overwrites_unseen(shift: Shift, history: History, draft: Draft) -> Bool {
  history.since(draft.base, shift.fact).last() is some(write) and write.author != draft.editor.name
}
