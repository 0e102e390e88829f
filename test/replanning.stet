// Runs the largest plans through the built server, with many edits that have to be weighed whole.
import exec
import json
import settings
import time
import ./driver { add, holidays, lasts, milestones, name, sign_up, start, submit, task_count }

fn dependency(kind: Str, task: Int, after: Int) -> Text {
  json.object().put("type", kind).put("task", name(task)).put("after", name(after)).finish()
}

fn in_line(count: Int, days: Int) -> List<Text> {
  List.filled_by(count, i => add(i, days, List.filled(min(i, 1), i - 1)))
}

// Has a new user make these tasks, promise one of them 50 times, and then send the edits. Returns
// the edits that are named for each milestone when that task is made far too long.
fn named_after(
  url: Url,
  user: Str,
  tasks: [Text],
  last: Int,
  edits: [List<Text>],
) -> List<List<Int>> {
  (api, id) = sign_up(url, user)
  for changes in [copy tasks, milestones("2050-01-01", _ => last)] + edits {
    if submit(api, id, changes).status != "applied" { panic("a harmless edit wasn't applied") }
  }

  held = submit(api, id, [lasts(last, 10_000)], base: 2)
  held.breaks.map(breach => breach.together_with.map(it => it.number))
}

// Every task but the last is split in two, and then one is given another day.
fn check_splits(url: Url) {
  half = task_count / 2
  splits = List.filled_by(half - 1, i => {
    rewiring: List<Text> = [
      dependency("add_dependency", i + 1, half + i),
      dependency("remove_dependency", i + 1, i),
    ]
    [lasts(i, 2), add(half + i, 1, [i])] + rewiring
  })

  edits = splits + [List.filled(1, lasts(half - 2, 3))]
  if named_after(url, "mia", in_line(half, 3) + holidays(), half - 1, edits)
      != List.filled(50, List.filled(1, half + 2)) {
    panic("a split is named, or the rise after it isn't")
  }
}

// The first task is given ten days. Then each of the next forty starts on a Tuesday, a day late.
fn check_late_starts(url: Url) {
  first_tuesday = 20_466  // January 13, 2026
  starts = List.filled_by(40, i => {
    date = time.Date.from_day_number(first_tuesday + 7 * (i + 1))
    json.object()
      .put("type", "set_actual_start")
      .put("task", name(i + 1))
      .put("date", date.text())
      .finish()
  })

  edits: List<List<Text>> = [[lasts(0, 10)], starts]
  if named_after(url, "ann", in_line(task_count, 4), task_count - 1, edits)
      != List.filled(50, [3, 4]) {
    panic("the late starts hide the rise before them")
  }
}

fn main() {
  url = settings.url("URL") else panic("URL isn't set")
  server = start()
  check_splits(url)
  check_late_starts(url)
  if exec.stop(server, :term, 10s) is not :exited(0) { panic("the server didn't stop cleanly") }
}
