// Runs the largest plan that the limits allow through the built server, on real sockets and files.
// It starts in an empty folder, with the program's path in PROGRAM and its address in URL.
import exec
import json { Json }
import settings
import time
import web

data Joined is Json { token: Text }
data Project is Json { id: Text }

data Edit is Json {
  number: Int,
  status: Text,
  revision: Int,
  breaks: List<Breach>,
  blocked: Blocked?,
}

data Blocked is Json { error: Text, names: List<Text> }
data Breach is Json { chain: List<Text>, together_with: List<Earlier> }
data Earlier is Json { number: Int }
data Schedule is Json { revision: Int, tasks: List<Task>, milestones: List<Milestone> }
data Task is Json { duration: Int, slack: Int }
data Milestone is Json { is_late: Bool }

const task_count = 1_000

// Starts the server, and waits until it says that it's ready.
fn start() -> exec.Child {
  program = settings.program("PROGRAM") else panic("PROGRAM isn't set")
  options = exec.Start { output: :pipe, error: :inherit, overrides: exec.any_environment() }
  :started(server) = exec.start(program, options) else panic("the server didn't start")
  if Exec.stream(server, :output)?.next() is none { panic("the server didn't start") }
  server
}

fn name(i: Int) -> Text { "{i}".pad_start(64, 't') }

// One chain of tasks, each of which waits for the ten before it, with 1,000 holidays in its way and
// 50 milestones at its end.
fn tasks_and_holidays() -> List<Text> {
  tasks = List.filled_by(task_count, i => {
    after = List.filled_by(min(i, 10), back => name(i - 1 - back))
    json.object()
      .put("type", "add_task")
      .put("task", name(i))
      .put("duration", 1)
      .put("after", after)
      .finish()
  })

  holidays = List.filled_by(1_000, i => {
    date = time.Date.from_day_number(20_500 + 3 * i)
    json.object().put("type", "add_holiday").put("date", date.text()).finish()
  })

  tasks + holidays
}

fn milestones() -> List<Text> {
  List.filled_by(50, i => {
    after: List<Text> = [name(task_count - 1 - i)]
    json.object()
      .put("type", "set_milestone")
      .put("milestone", name(i))
      .put("promised", "2050-01-01")
      .put("after", after)
      .finish()
  })
}

fn all_last(days: Int) -> List<Text> {
  List.filled_by(task_count, i => {
    json.object().put("type", "set_duration").put("task", name(i)).put("duration", days).finish()
  })
}

// Removes every task, and adds it again to wait for ten others than before. No edit changes more.
fn all_remade(days: Int) -> List<Text> {
  removals = List.filled_by(task_count, i => {
    json.object().put("type", "remove_task").put("task", name(i)).finish()
  })

  removals + List.filled_by(task_count, i => {
    after = List.filled_by((i - 10).clamp(0, 10), back => name(i - 11 - back))
    json.object()
      .put("type", "add_task")
      .put("task", name(i))
      .put("duration", days)
      .put("after", after)
      .finish()
  })
}

fn edit_body(changes: [Text], base: Int = 0) -> Text {
  "\{\"base\":{base},\"changes\":[{changes.join(",")}]}"
}

fn submit(api: web.Client, id: Str, changes: [Text], base: Int = 0) -> Edit {
  api.post_json<Edit>("/projects/{id}/edits", edit_body(changes, base))
}

// Returns a new user's client, and the id of their first project.
fn sign_up(url: Url, user: Str) -> (web.Client, Text) {
  var api = web.Client { site: web.site(url) }
  body = json.object().put("name", user).put("password", "a long password").finish()
  api.auth = web.bearer_from_secret(api.post_json<Joined>("/join", body).token, url)
  id = api.post_json<Project>("/projects", `{"title":"Launch","start":"2026-01-05"}`).id
  (api, id)
}

// Has a new user set up the largest plan, and then send these edits in turn. Returns how many were
// taken before their allowance ran out.
fn flood(url: Url, user: Str, edits: [List<Text>]) -> Int {
  (api, id) = sign_up(url, user)
  for changes in [tasks_and_holidays(), milestones()] { _ = submit(api, id, changes) }
  for count in 0..50 {
    body = edit_body(edits[count % edits.size])
    request = web.Request { method: "POST", body: :json(body) }
    :response(reply) = api.send("/projects/{id}/edits", request) else panic("an edit got no reply")
    if reply.status is 201 | 202 { continue }
    if reply.status != 429 { panic("an edit was refused for something else") }
    return count
  }

  panic("nothing limits what one user stores")
}

fn main() {
  url = settings.url("URL") else panic("URL isn't set")
  var server = start()
  (api, id) = sign_up(url, "mia")
  for changes in [tasks_and_holidays(), milestones(), all_last(2), all_last(3)] {
    if submit(api, id, changes).status != "applied" { panic("a harmless edit wasn't applied") }
  }

  held = submit(api, id, all_last(20))
  if held.status != "held" or held.breaks.size != 50 { panic("a late edit wasn't held") }
  if held.breaks[0].chain.size != task_count { panic("the chain isn't whole") }
  if held.breaks[0].together_with.map(it => it.number) != [3, 4] { panic("the blame is wrong") }

  // The held edit is really on the disk.
  _ = exec.stop(server, :kill, 0s)
  server = start()
  if api.get_json<Edit>("/projects/{id}/edits/5") != held { panic("the held edit is lost") }

  _ = api.post_json<Edit>("/projects/{id}/edits/5/accept", `{"revision":4}`)
  schedule = api.get_json<Schedule>("/projects/{id}/schedule")
  if schedule.tasks != List.filled(task_count, Task { duration: 20, slack: 0 })
      or schedule.milestones != List.filled(50, Milestone { is_late: true }) {
    panic("the accepted edit didn't take effect")
  }

  // Of two held edits, restating one duration overtakes only the one that came before it.
  if submit(api, id, all_remade(400)).status != "held" { panic("a late edit wasn't held") }
  _ = submit(api, id, all_last(20)[task_count - 1..])
  if submit(api, id, all_remade(400)).status != "held" { panic("a late edit wasn't held") }
  overtaken = Blocked { error: "conflict", names: [name(task_count - 1)] }
  if api.get_json<Edit>("/projects/{id}/edits/6").blocked != overtaken { panic("it isn't blocked") }
  _ = api.post_json<Edit>("/projects/{id}/edits/8/accept", `{"revision":6}`)

  // This was harmless on its base, so its blame takes the plan back there, and walks each chain
  // twice.
  surprised = submit(api, id, all_last(1_000)[..1], base: 2)
  if surprised.breaks.size != 50
      or surprised.breaks[0].together_with.map(it => it.number) != [3, 4, 5, 8] {
    panic("the blame since the base is wrong")
  }

  // A tiny edit can leave a record of 7 MB, and one that remakes every task adds 20,000 facts to
  // the history. Each user is stopped in time, and that leaves the next one's allowance whole.
  if not 20 <= flood(url, "eve", [all_last(10_000)[..1]]) <= 40 { panic("records aren't limited") }
  restored = all_remade(1)[..task_count] + tasks_and_holidays()[..task_count]
  if flood(url, "mal", [all_remade(1), restored]) != 5 { panic("history isn't limited") }

  if exec.stop(server, :term, 10s) is not :exited(0) { panic("the server didn't stop cleanly") }
}
