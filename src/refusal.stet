// Why an edit can't be made at all. An edit that only breaks a promise is held instead.

pub table Reason      | status: u16 | message: Str {
  not_allowed         | 403         | "Only the manager, or a task's owner, may make this change."
  unknown_task        | 409         | "The plan would refer to a task that it doesn't have."
  unknown_milestone   | 409         | "There is no such milestone."
  task_exists         | 409         | "There is already a task with this name."
  not_on_team         | 409         | "This person isn't on the team."
  in_the_future       | 409         | "An actual date can't be in the future."
  not_in_progress     | 409         | "The task hadn't started by that date, or has finished."
  too_large           | 409         | "The plan would be over its size limits."
  cycle               | 409         | "These tasks would each wait for the next, and the last for the first."
  started_too_early   | 409         | "The first task would have started before the second had finished."
  finish_before_start | 409         | "An actual finish needs an actual start on or before it."
  too_far             | 409         | "The task would finish after the year 9999."
  conflict            | 409         | "Someone has changed the same thing since. Read the plan, and send a new edit."
  not_in_effect       | 409         | "The edit hasn't taken effect, so it can't be undone."
  cannot_undo         | 409         | "Only changes to durations, dependencies, actual dates and holidays can be undone."
  nothing_to_undo     | 409         | "Nothing that the edit changed is left to put back."
}

// `names` has the tasks, the milestone or the person that the refusal is about, or "status_date".
pub data Refusal { reason: Reason, names: List<Text> = [] }
