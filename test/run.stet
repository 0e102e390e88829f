// Runs the largest plan that the limits allow through the built server, on real sockets and files.
import exec
import json { Json }
import settings
import web
import ./driver {
  Blocked, Edit, add, all_last, apply_all, edit_body, holidays, milestones, name, one_chain,
  removal, sign_up, start, submit, task_count,
}

data Schedule is Json { revision: Int, tasks: List<Task>, milestones: List<Milestone> }
data Task is Json { duration: Int, slack: Int }
data Milestone is Json { is_late: Bool }

// One chain of tasks, each of which waits for the ten before it, with 1,000 holidays in its way and
// 50 milestones at its end.
fn tasks_and_holidays() -> List<Text> { one_chain() + holidays() }

fn last_milestones() -> List<Text> { milestones("2050-01-01", i => task_count - 1 - i) }

// Removes every task, and adds it again to wait for ten others than before. No edit changes more.
fn all_remade(days: Int) -> List<Text> {
  List.filled_by(task_count, removal) + List.filled_by(task_count, i => {
    add(i, days, List.filled_by((i - 10).clamp(0, 10), back => i - 11 - back))
  })
}

// Has a new user set up the largest plan, and then send these edits in turn. Returns how many were
// taken before their allowance ran out.
fn flood(url: Url, user: Str, edits: [List<Text>]) -> Int {
  (api, id) = sign_up(url, user)
  for changes in [tasks_and_holidays(), last_milestones()] { _ = submit(api, id, changes) }
  for count in 0..50 {
    body = edit_body(edits[count % edits.size])
    request = web.Request { method: "POST", body: :json(body) }
    :response(reply) = api.send("/projects/{id}/edits", request) else panic("an edit got no reply")
    if reply.status is 201 | 202 { continue }
    if reply.status != 429 { panic("an edit was refused for something else") }
    return count
  }

  panic("nothing limits what one user stores")
}

fn main() {
  url = settings.url("URL") else panic("URL isn't set")
  var server = start()
  (api, id) = sign_up(url, "mia")
  apply_all(api, id, [tasks_and_holidays(), last_milestones(), all_last(2), all_last(3)])

  held = submit(api, id, all_last(20))
  if held.status != "held" or held.breaks.size != 50 { panic("a late edit wasn't held") }
  if held.breaks[0].chain.size != task_count { panic("the chain isn't whole") }
  if held.breaks[0].together_with.map(it => it.number) != [3, 4] { panic("the blame is wrong") }

  // The held edit is really on the disk.
  _ = exec.stop(server, :kill, 0s)
  server = start()
  if api.get_json<Edit>("/projects/{id}/edits/5") != held { panic("the held edit is lost") }

  _ = api.post_json<Edit>("/projects/{id}/edits/5/accept", `{"revision":4}`)
  schedule = api.get_json<Schedule>("/projects/{id}/schedule")
  if schedule.tasks != List.filled(task_count, Task { duration: 20, slack: 0 })
      or schedule.milestones != List.filled(50, Milestone { is_late: true }) {
    panic("the accepted edit didn't take effect")
  }

  // Of two held edits, restating one duration overtakes only the one that came before it.
  if submit(api, id, all_remade(400)).status != "held" { panic("a late edit wasn't held") }
  _ = submit(api, id, all_last(20)[task_count - 1..])
  if submit(api, id, all_remade(400)).status != "held" { panic("a late edit wasn't held") }
  overtaken = Blocked { error: "conflict", names: [name(task_count - 1)] }
  if api.get_json<Edit>("/projects/{id}/edits/6").blocked != overtaken { panic("it isn't blocked") }
  _ = api.post_json<Edit>("/projects/{id}/edits/8/accept", `{"revision":6}`)

  // This was harmless on its base, so its blame takes the plan back there, and walks each chain
  // twice.
  surprised = submit(api, id, all_last(1_000)[..1], base: 2)
  if surprised.breaks.size != 50
      or surprised.breaks[0].together_with.map(it => it.number) != [3, 4, 5, 8] {
    panic("the blame since the base is wrong")
  }

  // A tiny edit can leave a record of 7 MB, and one that remakes every task adds 20,000 facts to
  // the history. Each user is stopped in time, and that leaves the next one's allowance whole.
  if not 20 <= flood(url, "eve", [all_last(10_000)[..1]]) <= 40 { panic("records aren't limited") }
  restored = all_remade(1)[..task_count] + tasks_and_holidays()[..task_count]
  if flood(url, "mal", [all_remade(1), restored]) != 5 { panic("history isn't limited") }

  if exec.stop(server, :term, 10s) is not :exited(0) { panic("the server didn't stop cleanly") }
}
