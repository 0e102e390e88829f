// Runs plans with a great many late chains through the built server.
import exec
import settings
import ./driver { add, lasts, link, milestones, named_after, start, task_count }

// One edit that makes these tasks, and promises the last of them 50 times.
fn promising(tasks: [Text], promised: Str) -> List<List<Text>> {
  [tasks + milestones(promised, _ => tasks.size - 1)]
}

fn main() {
  url = settings.url("URL") else panic("URL isn't set")
  server = start()

  // Each of 900 tasks side by side is raised in an edit of its own.
  side_by_side =
    List.filled_by(900, i => add(i, 3, [])) + [add(900, 3, List.filled_by(900, i => i))]
  rises = List.filled_by(900, i => List.filled(1, lasts(i, 5)))
  if named_after(url, "ann", promising(side_by_side, "2026-01-15"), rises, lasts(900, 5))
      != List.filled(50, List.filled_by(900, i => i + 2)) {
    panic("a parallel delay isn't named")
  }

  // Each of 4,900 new dependencies makes a late chain, and all go through one thicket of 860 tasks.
  thicket = List.filled_by(task_count, i => add(i, 1, match i {
    0..=139 => []
    140 => List.filled_by(70, second => 70 + second)
    else => List.filled_by(min(i - 140, 5), back => i - 1 - back)
  }))

  links = List.filled_by(70, second => List.filled_by(70, first => link(70 + second, first)))
  if named_after(url, "bo", promising(thicket, "2029-04-24"), links, lasts(task_count - 1, 2))
      != List.filled(50, List.filled_by(70, i => i + 2)) {
    panic("a late chain is left out")
  }

  // 4,100 rises delay each milestone. The reply fills up, and the last has only its own chain's.
  hundred = side_by_side[..100] + [add(100, 3, List.filled_by(100, i => i))]
  creep = List.filled_by(4_100, i => List.filled(1, lasts(i % 100, 4 + i / 100)))
  if named_after(url, "cy", promising(hundred, "2026-03-10"), creep, lasts(100, 4))
        .map(it => it.size)
      != List.filled(48, 4_100) + [3_200, 41] {
    panic("a full reply doesn't name 200,000 edits")
  }

  if exec.stop(server, :term, 10s) is not :exited(0) { panic("the server didn't stop cleanly") }
}
