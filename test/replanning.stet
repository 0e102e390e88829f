// Runs the largest plans through the built server, with many edits that have to be weighed whole.
import exec
import settings
import time
import ./driver {
  add, holidays, lasts, link, milestones, named_after, start, started, task_count, unlink,
}

fn in_line(count: Int, days: Int) -> List<Text> {
  List.filled_by(count, i => add(i, days, List.filled(min(i, 1), i - 1)))
}

// Two edits, which make these tasks and then promise one of them 50 times.
fn promising(tasks: List<Text>, last: Int) -> List<List<Text>> {
  [tasks, milestones("2050-01-01", _ => last)]
}

// Every task but the last is split in two, and then one is given another day.
fn check_splits(url: Url) {
  half = task_count / 2
  splits: List<List<Text>> = List.filled_by(half - 1, i => {
    [lasts(i, 2), add(half + i, 1, [i]), link(i + 1, half + i), unlink(i + 1, i)]
  })

  edits = splits + [List.filled(1, lasts(half - 2, 3))]
  set_up = promising(in_line(half, 3) + holidays(), half - 1)
  if named_after(url, "mia", set_up, edits, lasts(half - 1, 10_000))
      != List.filled(50, List.filled(1, half + 2)) {
    panic("a split is named, or the rise after it isn't")
  }
}

// The first task is given ten days. Then each of the next forty starts on a Tuesday, a day late.
fn check_late_starts(url: Url) {
  first_tuesday = 20_466  // January 13, 2026
  starts = List.filled_by(40, i => {
    started(i + 1, time.Date.from_day_number(first_tuesday + 7 * (i + 1)).text())
  })

  edits: List<List<Text>> = [[lasts(0, 10)], starts]
  set_up = promising(in_line(task_count, 4), task_count - 1)
  if named_after(url, "ann", set_up, edits, lasts(task_count - 1, 10_000))
      != List.filled(50, [3, 4]) {
    panic("the late starts hide the rise before them")
  }
}

fn main() {
  url = settings.url("URL") else panic("URL isn't set")
  server = start()
  check_splits(url)
  check_late_starts(url)
  if exec.stop(server, :term, 10s) is not :exited(0) { panic("the server didn't stop cleanly") }
}
