// Runs the largest plans through the built server, with a status date and reports of days left.
import exec
import json { Json }
import settings
import ./driver {
  Blocked, Edit, add, apply_all, as_of, holidays, lasts, milestones, name, needs, one_chain, post,
  sign_up, start, started, submit, task_count,
}

data Schedule is Json { tasks: List<Task> }
data Task is Json { duration: Int, overdue: Text? }

// An edit's 2,000 changes, which report twice on each task.
fn all_need(days: Int) -> List<Text> {
  List.filled_by(2 * task_count, i => needs(i % task_count, days, from: "2026-01-12"))
}

fn check_chain(url: Url) {
  (api, id) = sign_up(url, "mia")
  promises = milestones("2040-01-01", i => task_count - 1 - i)
  apply_all(api, id, [one_chain() + holidays(), promises, [as_of("2026-02-02")]])

  held = submit(api, id, [lasts(1, 10_000)], base: 2)
  if held.breaks.map(it => (it.chain.size, it.together_with.map(earlier => earlier.number)))
      != List.filled_by(50, i => (task_count - i, List.filled(1, 3))) {
    panic("the status date isn't named")
  }

  // This has the hundred tasks before it presumed over, and each of them is overdue.
  _ = submit(api, id, [started(100, "2026-11-02"), as_of("2026-12-01")])
  overdue = api.get_json<Schedule>("/projects/{id}/schedule").tasks.filter_map(it => it.overdue)
  if overdue != List.filled(100, Text("start")) + ["finish"] {
    panic("the wrong tasks are overdue")
  }
}

fn check_reports(url: Url) {
  (api, id) = sign_up(url, "ann")
  tasks = List.filled_by(task_count, i => add(i, 1, []))
  starts = List.filled_by(task_count, i => started(i, "2026-01-05"))
  promises = milestones("2026-02-06", i => i) + [as_of("2026-01-12")]
  for changes in [tasks + holidays(), starts + promises] { _ = submit(api, id, changes) }
  if api.get_json<Schedule>("/projects/{id}/schedule").tasks
      != List.filled(task_count, Task { duration: 1, overdue: "finish" }) {
    panic("a missing report isn't shown")
  }

  // The first of these is overtaken by the second, and the third comes after it.
  statuses = [100, 2, 100].map(days => submit(api, id, all_need(days)).status)
  if statuses != ["held", "applied", "held"] { panic("a report got the wrong answer") }
  overtaken = Blocked { error: "conflict", names: [name(0)] }
  if api.get_json<Edit>("/projects/{id}/edits/3").blocked != overtaken { panic("it isn't blocked") }

  _ = post(api, "/projects/{id}/edits/5/accept", `{"revision":3}`)
  if api.get_json<Schedule>("/projects/{id}/schedule").tasks
      != List.filled(task_count, Task { duration: 105, overdue: none }) {
    panic("the accepted reports didn't take effect")
  }
}

fn main() {
  url = settings.url("URL") else panic("URL isn't set")
  server = start()
  check_chain(url)
  check_reports(url)
  if exec.stop(server, :term, 10s) is not :exited(0) { panic("the server didn't stop cleanly") }
}
