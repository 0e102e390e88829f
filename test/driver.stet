// Starts the built server for a script, and sends it edits. A script starts in an empty folder,
// with the program's path in PROGRAM and its address in URL.
import exec
import json { Json }
import settings
import time
import web

data Joined is Json { token: Text }
data Project is Json { id: Text }

pub data Edit is Json {
  number: Int,
  status: Text,
  revision: Int,
  breaks: List<Breach>,
  blocked: Blocked?,
}

pub data Blocked is Json { error: Text, names: List<Text> }
pub data Breach is Json { chain: List<Text>, together_with: List<Earlier> }
pub data Earlier is Json { number: Int }

pub const task_count = 1_000

// Starts the server, and waits until it says that it's ready.
pub fn start() -> exec.Child {
  program = settings.program("PROGRAM") else panic("PROGRAM isn't set")
  options = exec.Start { output: :pipe, error: :inherit, overrides: exec.any_environment() }
  :started(server) = exec.start(program, options) else panic("the server didn't start")
  if Exec.stream(server, :output)?.next() is none { panic("the server didn't start") }
  server
}

pub fn name(i: Int) -> Text { "{i}".pad_start(64, 't') }

pub fn add(task: Int, days: Int, after: [Int]) -> Text {
  json.object()
    .put("type", "add_task")
    .put("task", name(task))
    .put("duration", days)
    .put("after", after.map(name))
    .finish()
}

pub fn lasts(task: Int, days: Int) -> Text {
  json.object().put("type", "set_duration").put("task", name(task)).put("duration", days).finish()
}

// Each task waits for the ten before it.
pub fn one_chain() -> List<Text> {
  List.filled_by(task_count, i => add(i, 1, List.filled_by(min(i, 10), back => i - 1 - back)))
}

// Every third day from February 16, 2026.
pub fn holidays() -> List<Text> {
  List.filled_by(1_000, i => {
    date = time.Date.from_day_number(20_500 + 3 * i)
    json.object().put("type", "add_holiday").put("date", date.text()).finish()
  })
}

pub fn milestones(promised: Str, task_of: fn(Int) -> Int) -> List<Text> {
  List.filled_by(50, i => {
    after: List<Text> = [name(task_of(i))]
    json.object()
      .put("type", "set_milestone")
      .put("milestone", name(i))
      .put("promised", promised)
      .put("after", after)
      .finish()
  })
}

pub fn edit_body(changes: [Text], base: Int = 0) -> Text {
  "\{\"base\":{base},\"changes\":[{changes.join(",")}]}"
}

pub fn submit(api: web.Client, id: Str, changes: [Text], base: Int = 0) -> Edit {
  post(api, "/projects/{id}/edits", edit_body(changes, base))
}

// A reply that's full of names has 30 MB, which is more than a client takes by default.
pub fn post(api: web.Client, path: Url, body: Text) -> Edit {
  request = web.Request { method: "POST", body: :json(body), max_body: 40_000_000 }
  api.request(path, request).parse_json<Edit>()
}

// Returns a new user's client, and the id of their first project.
pub fn sign_up(url: Url, user: Str) -> (web.Client, Text) {
  var api = web.Client { site: web.site(url) }
  body = json.object().put("name", user).put("password", "a long password").finish()
  api.auth = web.bearer_from_secret(api.post_json<Joined>("/join", body).token, url)
  id = api.post_json<Project>("/projects", `{"title":"Launch","start":"2026-01-05"}`).id
  (api, id)
}
