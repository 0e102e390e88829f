// Slack is how many working days a task can slip without delaying the end of the project.
import ./plan { Name }
import ./schedule { Schedule }

// A finished task can't slip, so it's left out. Nor can a task slip into the recorded start of one
// that depends on it, since that date never moves.
pub fn of_tasks(schedule: Schedule) -> Map<Name, Int> {
  var slack = Map<Name, Int>()
  end = schedule.end() else return slack
  calendar = schedule.calendar
  order = schedule.dates.keys()

  // The position in the calendar of the first working day that each task may not use.
  var limits = Map.of(order, name => (name, calendar.position(end + 1)))
  for name in reverse order {
    task = schedule.plan.tasks[name]
    limit = limits[name]
    if task.actual_finish is none {
      slack[name] = limit - calendar.position(schedule.dates[name].finish + 1)
    }

    latest_start = if task.actual_start is some(start) {
      calendar.position(start)
    } else {
      limit - task.duration
    }

    for earlier in task.after { limits[earlier] = min(limits[earlier], latest_start) }
  }

  slack
}
