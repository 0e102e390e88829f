// Runs plans with a great many late chains through the built server.
import exec
import json
import settings
import ./driver { add, lasts, milestones, name, post, sign_up, start, submit, task_count }

fn link(task: Int, after: Int) -> Text {
  json.object()
    .put("type", "add_dependency")
    .put("task", name(task))
    .put("after", name(after))
    .finish()
}

// Has a new user make these tasks, whose last is promised 50 times, and then send the delays. The
// last task's own rise is held and accepted. Returns the edits that are named for each milestone.
fn named_after(
  url: Url,
  user: Str,
  tasks: [Text],
  promised: Str,
  delays: [List<Text>],
  days: Int,
) -> List<List<Int>> {
  (api, id) = sign_up(url, user)
  last = tasks.size - 1
  _ = submit(api, id, tasks + milestones(promised, _ => last))
  for changes in delays {
    if submit(api, id, changes).status != "applied" { panic("a harmless edit wasn't applied") }
  }

  held = submit(api, id, [lasts(last, days)], base: 1)
  path: Url = "/projects/{id}/edits/{held.number}/accept"
  accepted = post(api, path, json.object().put("revision", held.revision).finish())
  if accepted.breaks != held.breaks { panic("the accepted edit's blame is different") }
  held.breaks.map(breach => breach.together_with.map(it => it.number))
}

fn main() {
  url = settings.url("URL") else panic("URL isn't set")
  server = start()

  // Each of 900 tasks side by side is raised in an edit of its own.
  side_by_side =
    List.filled_by(900, i => add(i, 3, [])) + [add(900, 3, List.filled_by(900, i => i))]
  rises = List.filled_by(900, i => List.filled(1, lasts(i, 5)))
  if named_after(url, "ann", side_by_side, "2026-01-15", rises, 5)
      != List.filled(50, List.filled_by(900, i => i + 2)) {
    panic("a parallel delay isn't named")
  }

  // Each of 4,900 new dependencies makes a late chain, and all go through one thicket of 860 tasks.
  thicket = List.filled_by(task_count, i => add(i, 1, match i {
    0..=139 => []
    140 => List.filled_by(70, second => 70 + second)
    else => List.filled_by(min(i - 140, 5), back => i - 1 - back)
  }))

  links = List.filled_by(70, second => List.filled_by(70, first => link(70 + second, first)))
  if named_after(url, "bo", thicket, "2029-04-24", links, 2)
      != List.filled(50, List.filled_by(70, i => i + 2)) {
    panic("a late chain is left out")
  }

  // 4,100 rises delay each milestone. The reply fills up, and the last has only its own chain's.
  hundred = side_by_side[..100] + [add(100, 3, List.filled_by(100, i => i))]
  creep = List.filled_by(4_100, i => List.filled(1, lasts(i % 100, 4 + i / 100)))
  if named_after(url, "cy", hundred, "2026-03-10", creep, 4).map(it => it.size)
      != List.filled(48, 4_100) + [3_200, 41] {
    panic("a full reply doesn't name 200,000 edits")
  }

  if exec.stop(server, :term, 10s) is not :exited(0) { panic("the server didn't stop cleanly") }
}
