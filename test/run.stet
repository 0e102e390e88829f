// Runs the largest plan that the limits allow through the built server, on real sockets and files.
// It starts in an empty folder, with the program's path in PROGRAM and its address in URL.
import exec
import json { Json }
import settings
import time
import web

data Joined is Json { token: Text }
data Project is Json { id: Text }

data Edit is Json {
  number: Int,
  status: Text,
  revision: Int,
  breaks: List<Breach>,
  blocked: Blocked?,
}

data Blocked is Json { error: Text, names: List<Text> }
data Breach is Json { chain: List<Text>, together_with: List<Earlier> }
data Earlier is Json { number: Int }
data Schedule is Json { revision: Int, tasks: List<Task>, milestones: List<Milestone> }
data Task is Json { duration: Int, slack: Int }
data Milestone is Json { is_late: Bool }

const task_count = 1_000

// Starts the server, and waits until it says that it's ready.
fn start() -> exec.Child {
  program = settings.program("PROGRAM") else panic("PROGRAM isn't set")
  options = exec.Start { output: :pipe, error: :inherit, overrides: exec.any_environment() }
  :started(server) = exec.start(program, options) else panic("the server didn't start")
  if Exec.stream(server, :output)?.next() is none { panic("the server didn't start") }
  server
}

fn name(i: Int) -> Text { "{i}".pad_start(64, 't') }

fn add(task: Int, days: Int, after: [Int]) -> Text {
  json.object()
    .put("type", "add_task")
    .put("task", name(task))
    .put("duration", days)
    .put("after", after.map(name))
    .finish()
}

fn lasts(task: Int, days: Int) -> Text {
  json.object().put("type", "set_duration").put("task", name(task)).put("duration", days).finish()
}

fn link(task: Int, after: Int) -> Text {
  json.object()
    .put("type", "add_dependency")
    .put("task", name(task))
    .put("after", name(after))
    .finish()
}

// One chain of tasks, each of which waits for the ten before it, with 1,000 holidays in its way and
// 50 milestones at its end.
fn tasks_and_holidays() -> List<Text> {
  tasks =
    List.filled_by(task_count, i => add(i, 1, List.filled_by(min(i, 10), back => i - 1 - back)))

  holidays = List.filled_by(1_000, i => {
    date = time.Date.from_day_number(20_500 + 3 * i)
    json.object().put("type", "add_holiday").put("date", date.text()).finish()
  })

  tasks + holidays
}

fn milestones(promised: Str, task_of: fn(Int) -> Int) -> List<Text> {
  List.filled_by(50, i => {
    after: List<Text> = [name(task_of(i))]
    json.object()
      .put("type", "set_milestone")
      .put("milestone", name(i))
      .put("promised", promised)
      .put("after", after)
      .finish()
  })
}

fn last_milestones() -> List<Text> { milestones("2050-01-01", i => task_count - 1 - i) }

fn all_last(days: Int) -> List<Text> { List.filled_by(task_count, i => lasts(i, days)) }

// Removes every task, and adds it again to wait for ten others than before. No edit changes more.
fn all_remade(days: Int) -> List<Text> {
  removals = List.filled_by(task_count, i => {
    json.object().put("type", "remove_task").put("task", name(i)).finish()
  })

  removals + List.filled_by(task_count, i => {
    add(i, days, List.filled_by((i - 10).clamp(0, 10), back => i - 11 - back))
  })
}

fn edit_body(changes: [Text], base: Int = 0) -> Text {
  "\{\"base\":{base},\"changes\":[{changes.join(",")}]}"
}

fn submit(api: web.Client, id: Str, changes: [Text], base: Int = 0) -> Edit {
  post(api, "/projects/{id}/edits", edit_body(changes, base))
}

// A reply that's full of names has 30 MB, which is more than a client takes by default.
fn post(api: web.Client, path: Url, body: Text) -> Edit {
  request = web.Request { method: "POST", body: :json(body), max_body: 40_000_000 }
  api.request(path, request).parse_json<Edit>()
}

// Returns a new user's client, and the id of their first project.
fn sign_up(url: Url, user: Str) -> (web.Client, Text) {
  var api = web.Client { site: web.site(url) }
  body = json.object().put("name", user).put("password", "a long password").finish()
  api.auth = web.bearer_from_secret(api.post_json<Joined>("/join", body).token, url)
  id = api.post_json<Project>("/projects", `{"title":"Launch","start":"2026-01-05"}`).id
  (api, id)
}

// Has a new user set up the largest plan, and then send these edits in turn. Returns how many were
// taken before their allowance ran out.
fn flood(url: Url, user: Str, edits: [List<Text>]) -> Int {
  (api, id) = sign_up(url, user)
  for changes in [tasks_and_holidays(), last_milestones()] { _ = submit(api, id, changes) }
  for count in 0..50 {
    body = edit_body(edits[count % edits.size])
    request = web.Request { method: "POST", body: :json(body) }
    :response(reply) = api.send("/projects/{id}/edits", request) else panic("an edit got no reply")
    if reply.status is 201 | 202 { continue }
    if reply.status != 429 { panic("an edit was refused for something else") }
    return count
  }

  panic("nothing limits what one user stores")
}

// Has a new user make these tasks, whose last is promised 50 times, and then send the delays. The
// last task's own rise is held and accepted. Returns the edits that are named for each milestone.
fn named_after(
  url: Url,
  user: Str,
  tasks: [Text],
  promised: Str,
  delays: [List<Text>],
  days: Int,
) -> List<List<Int>> {
  (api, id) = sign_up(url, user)
  last = tasks.size - 1
  _ = submit(api, id, tasks + milestones(promised, _ => last))
  for changes in delays {
    if submit(api, id, changes).status != "applied" { panic("a harmless edit wasn't applied") }
  }

  held = submit(api, id, [lasts(last, days)], base: 1)
  path: Url = "/projects/{id}/edits/{held.number}/accept"
  accepted = post(api, path, json.object().put("revision", held.revision).finish())
  if accepted.breaks != held.breaks { panic("the accepted edit's blame is different") }
  held.breaks.map(breach => breach.together_with.map(it => it.number))
}

fn name_parallel_delays(url: Url) {
  // Each of 900 tasks side by side is raised in an edit of its own.
  side_by_side =
    List.filled_by(900, i => add(i, 3, [])) + [add(900, 3, List.filled_by(900, i => i))]
  rises = List.filled_by(900, i => List.filled(1, lasts(i, 5)))
  if named_after(url, "ann", side_by_side, "2026-01-15", rises, 5)
      != List.filled(50, List.filled_by(900, i => i + 2)) {
    panic("a parallel delay isn't named")
  }

  // Each of 4,900 new dependencies makes a late chain, and all go through one thicket of 860 tasks.
  thicket = List.filled_by(task_count, i => add(i, 1, match i {
    0..=139 => []
    140 => List.filled_by(70, second => 70 + second)
    else => List.filled_by(min(i - 140, 5), back => i - 1 - back)
  }))

  links = List.filled_by(70, second => List.filled_by(70, first => link(70 + second, first)))
  if named_after(url, "bo", thicket, "2029-04-24", links, 2)
      != List.filled(50, List.filled_by(70, i => i + 2)) {
    panic("a late chain is left out")
  }

  // 4,100 rises delay each milestone. The reply fills up, and the last has only its own chain's.
  hundred = side_by_side[..100] + [add(100, 3, List.filled_by(100, i => i))]
  creep = List.filled_by(4_100, i => List.filled(1, lasts(i % 100, 4 + i / 100)))
  if named_after(url, "cy", hundred, "2026-03-10", creep, 4).map(it => it.size)
      != List.filled(48, 4_100) + [3_200, 41] {
    panic("a full reply doesn't name 200,000 edits")
  }
}

fn main() {
  url = settings.url("URL") else panic("URL isn't set")
  var server = start()
  (api, id) = sign_up(url, "mia")
  for changes in [tasks_and_holidays(), last_milestones(), all_last(2), all_last(3)] {
    if submit(api, id, changes).status != "applied" { panic("a harmless edit wasn't applied") }
  }

  held = submit(api, id, all_last(20))
  if held.status != "held" or held.breaks.size != 50 { panic("a late edit wasn't held") }
  if held.breaks[0].chain.size != task_count { panic("the chain isn't whole") }
  if held.breaks[0].together_with.map(it => it.number) != [3, 4] { panic("the blame is wrong") }

  // The held edit is really on the disk.
  _ = exec.stop(server, :kill, 0s)
  server = start()
  if api.get_json<Edit>("/projects/{id}/edits/5") != held { panic("the held edit is lost") }

  _ = api.post_json<Edit>("/projects/{id}/edits/5/accept", `{"revision":4}`)
  schedule = api.get_json<Schedule>("/projects/{id}/schedule")
  if schedule.tasks != List.filled(task_count, Task { duration: 20, slack: 0 })
      or schedule.milestones != List.filled(50, Milestone { is_late: true }) {
    panic("the accepted edit didn't take effect")
  }

  // Of two held edits, restating one duration overtakes only the one that came before it.
  if submit(api, id, all_remade(400)).status != "held" { panic("a late edit wasn't held") }
  _ = submit(api, id, all_last(20)[task_count - 1..])
  if submit(api, id, all_remade(400)).status != "held" { panic("a late edit wasn't held") }
  overtaken = Blocked { error: "conflict", names: [name(task_count - 1)] }
  if api.get_json<Edit>("/projects/{id}/edits/6").blocked != overtaken { panic("it isn't blocked") }
  _ = api.post_json<Edit>("/projects/{id}/edits/8/accept", `{"revision":6}`)

  // This was harmless on its base, so its blame takes the plan back there, and walks each chain
  // twice.
  surprised = submit(api, id, all_last(1_000)[..1], base: 2)
  if surprised.breaks.size != 50
      or surprised.breaks[0].together_with.map(it => it.number) != [3, 4, 5, 8] {
    panic("the blame since the base is wrong")
  }

  // A tiny edit can leave a record of 7 MB, and one that remakes every task adds 20,000 facts to
  // the history. Each user is stopped in time, and that leaves the next one's allowance whole.
  if not 20 <= flood(url, "eve", [all_last(10_000)[..1]]) <= 40 { panic("records aren't limited") }
  restored = all_remade(1)[..task_count] + tasks_and_holidays()[..task_count]
  if flood(url, "mal", [all_remade(1), restored]) != 5 { panic("history isn't limited") }

  name_parallel_delays(url)

  if exec.stop(server, :term, 10s) is not :exited(0) { panic("the server didn't stop cleanly") }
}
