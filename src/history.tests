import ./dates { january }
import ./desk { launch_desk }
import ./sample { lasts, promise }

test "a milestone's baseline is the schedule when it was last promised" {
  var desk = launch_desk()
  desk.apply("bo", [lasts("build", 6)])
  desk.apply("mia", [promise("launch", 19, ["ship"])])  // This changes nothing.
  first = desk.history().baseline("launch")
  expect first.revision == 1
  expect first.tasks["build"]
    == Expected { start: january(7), finish: january(13), working_days: 5 }

  desk.apply("mia", [promise("launch", 20, ["ship"])])
  second = desk.history().baseline("launch")
  expect second.revision == 4 and second.tasks["build"].working_days == 6
}
