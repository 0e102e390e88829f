// A schedule as clients see it.
import json { Json }
import time { Date }
import ./calendar { Day }
import ./schedule { Overdue, Schedule }
import ./slack

pub data ScheduleView {
  revision: Int,
  start: Date,
  status_date: Date?,
  end: Date?,
  holidays: List<Date>,
  tasks: List<TaskView>,
  milestones: List<MilestoneView>,
}

pub ScheduleView is Json { writes_null = true }

pub data TaskView {
  task: Text,
  owner: Text,
  duration: Int,
  after: List<Text>,
  actual_start: Date?,
  actual_finish: Date?,
  start: Date,
  finish: Date,
  slack: Int?,
  overdue: Overdue?,
}

pub TaskView is Json { writes_null = true }

pub data MilestoneView {
  milestone: Text,
  after: List<Text>,
  promised: Date,
  forecast: Date,
  is_late: Bool,
}

pub fn date_of(day: Day) -> Date { Date.from_day_number(day) }

pub fn schedule_view(schedule: Schedule, revision: Int) -> ScheduleView {
  plan = schedule.plan
  slacks = slack.of_tasks(schedule)
  tasks = plan.tasks.map((name, task) => TaskView {
    task: name,
    owner: task.owner,
    duration: task.duration,
    after: task.after.map(earlier => Text(earlier)),
    actual_start: task.actual_start.map(date_of),
    actual_finish: task.actual_finish.map(date_of),
    start: date_of(schedule.dates[name].start),
    finish: date_of(schedule.dates[name].finish),
    slack: slacks.get(name),
    overdue: schedule.overdue(name),
  })

  milestones = plan.milestones.map((name, milestone) => {
    forecast = schedule.forecast(milestone)
    MilestoneView {
      milestone: name,
      after: milestone.after.map(task => Text(task)),
      promised: date_of(milestone.promised),
      forecast: date_of(forecast),
      is_late: forecast > milestone.promised,
    }
  })

  ScheduleView {
    revision,
    start: date_of(plan.start),
    status_date: plan.status_date.map(date_of),
    end: schedule.end().map(date_of),
    holidays: plan.holidays.sorted().map(date_of),
    tasks,
    milestones,
  }
}
