import ./dates { january }
import ./desk { launch_desk }
import ./sample { lasts, promise }

test "a milestone's baseline is the schedule when it was last promised" {
  var desk = launch_desk()
  desk.apply("bo", [lasts("build", 6)])
  desk.apply("mia", [promise("launch", january(19), ["ship"])])  // This changes nothing.
  first = desk.history().baseline("launch")
  expect first.revision == 1
  expect first.tasks["build"]
    == Expected { start: january(7), finish: january(13), working_days: 5 }

  desk.apply("mia", [promise("launch", january(20), ["ship"])])
  second = desk.history().baseline("launch")
  expect second.revision == 4 and second.tasks["build"].working_days == 6
}

test "a fact's value at a revision is that of the last write until then" {
  var desk = launch_desk()
  for change in [lasts("build", 6), lasts("docs", 1), lasts("build", 4)] {
    desk.apply("mia", [change])
  }

  expect List.filled_by(5, revision => desk.history().value_at(:duration("build"), revision))
    == [none, some(5), some(6), some(6), some(4)]
}
