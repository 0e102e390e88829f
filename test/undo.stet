// Undoes the largest edits through the built server.
import exec
import json { Json }
import settings
import web
import ./driver {
  Edit, add, all_last, finished, holidays, milestones, one_chain, post, sign_up, start, started,
  submit, task_count,
}

data Schedule is Json { tasks: List<Task> }

data Task is Json {
  duration: Int,
  actual_start: Text?,
  actual_finish: Text?,
  start: Text,
  finish: Text,
}

fn undo(api: web.Client, id: Str, number: Int) -> Edit {
  request = web.Request { method: "POST", max_body: 40_000_000 }
  api.request("/projects/{id}/edits/{number}/undo", request).parse_json<Edit>()
}

fn tasks_in(api: web.Client, id: Str) -> List<Task> {
  api.get_json<Schedule>("/projects/{id}/schedule").tasks
}

fn check_chain(url: Url) {
  (api, id) = sign_up(url, "mia")
  for changes in [one_chain(), milestones("2050-01-01", i => task_count - 1 - i)] {
    _ = submit(api, id, changes)
  }

  before = tasks_in(api, id)
  _ = submit(api, id, holidays() + all_last(2))
  after = tasks_in(api, id)
  _ = undo(api, id, 3)
  if before == after or tasks_in(api, id) != before { panic("the edit wasn't undone") }
  _ = undo(api, id, 4)
  if tasks_in(api, id) != after { panic("the undo wasn't undone") }
}

// Each finish takes two changes to undo, so this undo has 3,000. It's held for a newer promise.
fn check_finishes(url: Url) {
  (api, id) = sign_up(url, "ann")
  _ = submit(api, id, List.filled_by(task_count, i => add(i, 100, [])) + holidays())
  _ = submit(api, id, List.filled_by(task_count, i => started(i, "2026-01-05")))
  before = tasks_in(api, id)
  _ = submit(api, id, List.filled_by(task_count, i => finished(i, "2026-01-06")) + all_last(2))
  _ = submit(api, id, milestones("2026-02-06", i => i))

  held = undo(api, id, 3)
  if held.status != "held" or held.breaks.size != 50 { panic("a late undo wasn't held") }
  _ = post(api, "/projects/{id}/edits/5/accept", `{"revision":4}`)
  if tasks_in(api, id) != before { panic("the accepted undo didn't take effect") }
}

fn main() {
  url = settings.url("URL") else panic("URL isn't set")
  server = start()
  check_chain(url)
  check_finishes(url)
  if exec.stop(server, :term, 10s) is not :exited(0) { panic("the server didn't stop cleanly") }
}
