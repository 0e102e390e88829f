import ./dates { january }
import ./plan { Change }
import ./sample { finished, holiday, lasts, launch, no_promise, promise, started }

fn broken_by(earlier: [Change], changes: [Change]) -> List<Name> {
  broken(Schedule(launch(earlier)), Schedule(launch(earlier + changes)))
}

test "a milestone may be reached on its promised day, but no later" {
  expect broken_by([], [lasts("build", 8)]).is_empty()
  expect broken_by([], [lasts("build", 9)]) == ["launch"]
}

test "a holiday, an actual date or a new promise can break one too" {
  full = [lasts("build", 8)]
  expect broken_by(full, [holiday(january(5))]) == ["launch"]
  expect broken_by(full, [started("design", january(4)), finished("design", january(7))])
    == ["launch"]
  expect broken_by(full, [promise("launch", january(18), ["ship"])]) == ["launch"]
  expect broken_by(full, [promise("beta", january(7), ["docs"])]) == ["beta"]
}

test "a milestone that's already late is only broken by making it later" {
  late = [lasts("build", 10)]
  expect broken_by(late, [each(lasts("docs", 3), lasts("build", 9))]).is_empty()
  expect broken_by(late, [lasts("build", 11)]) == ["launch"]
}

test "a promise can be moved or withdrawn along with the delay" {
  release = each(promise("launch", january(20), ["ship"]), no_promise("launch"))
  expect broken_by([], [lasts("build", 9), release]).is_empty()
}

// The launch is promised for the 19th, and has been let slip to the 28th.
test "an accepted delay is no excuse for breaking a new promise" {
  late = [lasts("build", 15)]
  expect broken_by(late, [promise("launch", january(29), ["ship"]), lasts("build", 20)])
    == ["launch"]
  expect broken_by(late, [promise("launch", january(12), ["ship"]), lasts("build", 5)])
    == ["launch"]
  expect broken_by(late, [promise("launch", january(25), ["ship"])]).is_empty()
}
