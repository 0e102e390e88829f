import ./plan { Change, OfMilestone }
import ./sample { finished, holiday, lasts, launch, promise, started }

fn broken_by(earlier: [Change], changes: [Change]) -> List<Name> {
  broken(Schedule(launch(earlier)), Schedule(launch(earlier + changes)))
}

test "a milestone may be reached on its promised day, but no later" {
  expect broken_by([], [lasts("build", 8)]).is_empty()
  expect broken_by([], [lasts("build", 9)]) == ["launch"]
}

test "a holiday, an actual date or a new promise can break one too" {
  full = [lasts("build", 8)]
  expect broken_by(full, [holiday(5)]) == ["launch"]
  expect broken_by(full, [started("design", 4), finished("design", 7)]) == ["launch"]
  expect broken_by(full, [promise("launch", 18, ["ship"])]) == ["launch"]
  expect broken_by(full, [promise("beta", 7, ["docs"])]) == ["beta"]
}

test "a milestone that's already late is only broken by making it later" {
  late = [lasts("build", 10)]
  expect broken_by(late, [each(lasts("docs", 3), lasts("build", 9))]).is_empty()
  expect broken_by(late, [lasts("build", 11)]) == ["launch"]
}

test "a promise can be moved or withdrawn along with the delay" {
  release = each(
    promise("launch", 20, ["ship"]),
    Change.remove_milestone(OfMilestone { milestone: "launch" }),
  )
  expect broken_by([], [lasts("build", 9), release]).is_empty()
}

// The launch is promised for the 19th, and has been let slip to the 28th.
test "an accepted delay is no excuse for breaking a new promise" {
  late = [lasts("build", 15)]
  expect broken_by(late, [promise("launch", 29, ["ship"]), lasts("build", 20)]) == ["launch"]
  expect broken_by(late, [promise("launch", 12, ["ship"]), lasts("build", 5)]) == ["launch"]
  expect broken_by(late, [promise("launch", 25, ["ship"])]).is_empty()
}
