// Which promised milestones an edit would break.
import ./plan { Milestone, Name }
import ./schedule { Schedule }

pub spec fn are_kept(before: Schedule, after: Schedule) -> Bool {
  every name, milestone in after.plan.milestones { is_kept(name, milestone, before, after) }
}

// Each of the milestone's tasks finishes by the promised day, or within its existing delay.
spec fn is_kept(name: Name, milestone: Milestone, before: Schedule, after: Schedule) -> Bool {
  every task in milestone.after {
    after.dates.get(task) is some(dates)
      and (dates.finish <= milestone.promised
        or was_overdue(name, milestone.promised, dates.finish, before))
  }
}

// Whether the milestone was already due by one day, and not reached before another.
spec fn was_overdue(name: Name, from: Int, until: Int, schedule: Schedule) -> Bool {
  schedule.plan.milestones.get(name) is some(milestone)
    and milestone.promised <= from
    and any task in milestone.after {
      schedule.dates.get(task) is some(dates) and dates.finish >= until
    }
}

// The milestones that would miss their dates. Once the manager has accepted a delay, it doesn't
// hold up edits that add nothing to it.
pub fn broken(before: Schedule, after: Schedule) -> List<Name> {
  claim every name, milestone in after.plan.milestones {
    result.has(name) != is_kept(name, milestone, before, after)
  }

  claim result.is_empty() == are_kept(before, after)

  after.plan.milestones.keys().filter(name => is_broken(name, before, after))
}

fn is_broken(name: Name, before: Schedule, after: Schedule) -> Bool {
  milestone = after.plan.milestones[name]
  forecast = after.forecast(milestone)
  if forecast <= milestone.promised { return false }
  former = before.plan.milestones.get(name) else return true
  forecast > before.forecast(former) or milestone.promised < former.promised
}
