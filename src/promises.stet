// Which promised milestones an edit would break.
import ./plan { Name }
import ./schedule { Schedule }

// The milestones that would miss their dates, or miss them by more than they already do. Once the
// manager has accepted a delay, it doesn't hold up edits that add nothing to it.
pub fn broken(before: Schedule, after: Schedule) -> List<Name> {
  after.plan.milestones.keys().filter(name => days_late(after, name) > days_late(before, name))
}

// In calendar days. It's 0 for a milestone that's on time, or isn't in the plan.
fn days_late(schedule: Schedule, name: Name) -> Int {
  milestone = schedule.plan.milestones.get(name) else return 0
  max(schedule.forecast(milestone) - milestone.promised, 0)
}
