// Which promised milestones an edit would break.
import ./plan { Milestone, Name }
import ./schedule { Schedule }

pub spec fn are_kept(before: Schedule, after: Schedule) -> Bool {
  every name, milestone in after.plan.milestones { is_kept(name, milestone, before, after) }
}

// Each of the milestone's tasks finishes by the promised day, unless one of them was already late
// by at least as much.
spec fn is_kept(name: Name, milestone: Milestone, before: Schedule, after: Schedule) -> Bool {
  every task in milestone.after {
    after.dates.get(task) is some(dates)
      and (dates.finish <= milestone.promised
        or was_late_by(dates.finish - milestone.promised, name, before))
  }
}

spec fn was_late_by(days: Int, name: Name, schedule: Schedule) -> Bool {
  schedule.plan.milestones.get(name) is some(milestone) and any task in milestone.after {
    schedule.dates.get(task) is some(dates) and dates.finish - milestone.promised >= days
  }
}

// The milestones that would miss their dates, or miss them by more than they already do. Once the
// manager has accepted a delay, it doesn't hold up edits that add nothing to it.
pub fn broken(before: Schedule, after: Schedule) -> List<Name> {
  claim every name, milestone in after.plan.milestones {
    result.has(name) != is_kept(name, milestone, before, after)
  }

  claim result.is_empty() == are_kept(before, after)

  after.plan.milestones.keys().filter(name => days_late(after, name) > days_late(before, name))
}

// In calendar days. It's 0 for a milestone that's on time, or isn't in the plan.
fn days_late(schedule: Schedule, name: Name) -> Int {
  milestone = schedule.plan.milestones.get(name) else return 0
  max(schedule.forecast(milestone) - milestone.promised, 0)
}
