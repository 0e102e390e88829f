// Starts the built server for a script, and sends it edits. A script starts in an empty folder,
// with the program's path in PROGRAM and its address in URL.
import exec
import json { Json }
import settings
import time
import web

data Joined is Json { token: Text }
data Project is Json { id: Text }

pub data Edit is Json {
  number: Int,
  status: Text,
  revision: Int,
  breaks: List<Breach>,
  blocked: Blocked?,
}

pub data Blocked is Json { error: Text, names: List<Text> }
pub data Breach is Json { chain: List<Text>, together_with: List<Earlier> }
pub data Earlier is Json { number: Int }

pub const task_count = 1_000

// Starts the server, and waits until it says that it's ready.
pub fn start() -> exec.Child {
  program = settings.program("PROGRAM") else panic("PROGRAM isn't set")
  options = exec.Start { output: :pipe, error: :inherit, overrides: exec.any_environment() }
  :started(server) = exec.start(program, options) else panic("the server didn't start")
  if Exec.stream(server, :output)?.next() is none { panic("the server didn't start") }
  server
}

pub fn name(i: Int) -> Text { "{i}".pad_start(64, 't') }

// Begins a change to a task.
fn about(kind: Str, task: Int) -> json.Writer {
  json.object().put("type", kind).put("task", name(task))
}

pub fn add(task: Int, days: Int, after: [Int]) -> Text {
  about("add_task", task).put("duration", days).put("after", after.map(name)).finish()
}

pub fn lasts(task: Int, days: Int) -> Text {
  about("set_duration", task).put("duration", days).finish()
}

pub fn removal(task: Int) -> Text { about("remove_task", task).finish() }

pub fn link(task: Int, after: Int) -> Text {
  about("add_dependency", task).put("after", name(after)).finish()
}

pub fn unlink(task: Int, after: Int) -> Text {
  about("remove_dependency", task).put("after", name(after)).finish()
}

pub fn started(task: Int, date: Str) -> Text {
  about("set_actual_start", task).put("date", date).finish()
}

pub fn finished(task: Int, date: Str) -> Text {
  about("set_actual_finish", task).put("date", date).finish()
}

pub fn needs(task: Int, remaining: Int, from: Str) -> Text {
  about("set_remaining", task).put("remaining", remaining).put("date", from).finish()
}

pub fn as_of(date: Str) -> Text {
  json.object().put("type", "set_status_date").put("date", date).finish()
}

pub fn all_last(days: Int) -> List<Text> { List.filled_by(task_count, i => lasts(i, days)) }

// Each task waits for the ten before it.
pub fn one_chain() -> List<Text> {
  List.filled_by(task_count, i => add(i, 1, List.filled_by(min(i, 10), back => i - 1 - back)))
}

// Every third day from February 16, 2026.
pub fn holidays() -> List<Text> {
  List.filled_by(1_000, i => {
    date = time.Date.from_day_number(20_500 + 3 * i)
    json.object().put("type", "add_holiday").put("date", date.text()).finish()
  })
}

pub fn milestones(promised: Str, task_of: fn(Int) -> Int) -> List<Text> {
  List.filled_by(50, i => {
    after: List<Text> = [name(task_of(i))]
    json.object()
      .put("type", "set_milestone")
      .put("milestone", name(i))
      .put("promised", promised)
      .put("after", after)
      .finish()
  })
}

pub fn edit_body(changes: [Text], base: Int = 0) -> Text {
  "\{\"base\":{base},\"changes\":[{changes.join(",")}]}"
}

pub fn submit(api: web.Client, id: Str, changes: [Text], base: Int = 0) -> Edit {
  post(api, "/projects/{id}/edits", edit_body(changes, base))
}

pub fn apply_all(api: web.Client, id: Str, edits: [List<Text>]) {
  for changes in edits {
    if submit(api, id, changes).status != "applied" { panic("a harmless edit wasn't applied") }
  }
}

// A reply that's full of names has 30 MB, which is more than a client takes by default.
pub fn post(api: web.Client, path: Url, body: Text) -> Edit {
  request = web.Request { method: "POST", body: :json(body), max_body: 40_000_000 }
  api.request(path, request).parse_json<Edit>()
}

// Returns a new user's client, and the id of their first project.
pub fn sign_up(url: Url, user: Str) -> (web.Client, Text) {
  var api = web.Client { site: web.site(url) }
  body = json.object().put("name", user).put("password", "a long password").finish()
  api.auth = web.bearer_from_secret(api.post_json<Joined>("/join", body).token, url)
  id = api.post_json<Project>("/projects", `{"title":"Launch","start":"2026-01-05"}`).id
  (api, id)
}

// Has a new user send the edits that set up a plan, and then some that follow. `late` is sent from
// the plan as it was set up, and is held and accepted. Returns the edits that are named for each
// milestone.
pub fn named_after(
  url: Url,
  user: Str,
  set_up: [List<Text>],
  edits: [List<Text>],
  late: Text,
) -> List<List<Int>> {
  (api, id) = sign_up(url, user)
  apply_all(api, id, set_up + edits)
  held = submit(api, id, [late], base: set_up.size)
  path: Url = "/projects/{id}/edits/{held.number}/accept"
  accepted = post(api, path, json.object().put("revision", held.revision).finish())
  if accepted.breaks != held.breaks { panic("the accepted edit's blame is different") }
  held.breaks.map(breach => breach.together_with.map(it => it.number))
}
