// These save rows by hand, since the routes no longer save any whose speaker is unrecorded.
import server/private_rows { Private }
import server/saved_state
import ./access
import ./moves { Moves }
import ./sample { lasts }
import ./state { Details, Edit, Project, Status }

fn add_edit(edit state: State, author: Str, status: Status, speaker: Speaker, change: Change) {
  key = ("p", state.edits.size() + 1)
  row = Edit { author, status, submitted: Moment.epoch(), base: 0, revision: 1 }
  details = Details { changes: [change], moved: Moves {}, breaks: [], speaker }
  state.edits.put(key, Private("p", row))
  state.details.put(key, Private("p", details))
}

// What Bo has said about the duration of `build` since his edit 2.
fn last_estimate(state: State) -> Change? {
  viewer = access.writer_for(state, saved_state.fake_tx("mia", Moment.epoch()), "p")
  var later = Later(state, viewer, "bo", 2, :unrecorded)
  later.last_word([:fact(:duration("build"))])
}

fn new_state() -> State {
  var state = State {}
  team = Map<Text, Text>.of_pairs([("mia", "mia"), ("bo", "bo")])
  state.projects.put("p", Private("p", Project { title: "launch", manager: "mia", team }))
  state
}

test "an author's last word is found among edits that were saved without their speaker" {
  var state = new_state()
  add_edit(edit state, "bo", :applied, :unrecorded, lasts("build", 5))
  add_edit(edit state, "bo", :held, :unrecorded, lasts("build", 9))
  add_edit(edit state, "mia", :applied, :unrecorded, lasts("build", 5))
  add_edit(edit state, "bo", :applied, :unrecorded, lasts("docs", 2))
  for status in [Status.held, :rejected, :withdrawn] {
    add_edit(edit state, "bo", status, :unrecorded, lasts("build", 10))
  }

  expect last_estimate(state) is none

  add_edit(edit state, "bo", each(Status.applied, :accepted), :unrecorded, lasts("build", 6))
  expect last_estimate(state) == lasts("build", 6)

  add_edit(edit state, "bo", :applied, :author("bo"), lasts("build", 7))
  expect last_estimate(state) == lasts("build", 7)
}

// The edits in between have lost their rows, so reading one would panic.
test "finding the last word reads none of the edits before it" {
  var state = new_state()
  for days in 1..=20 {
    add_edit(edit state, "bo", :applied, :author("bo"), lasts("build", days))
  }

  for number in 3..20 { state.edits.remove(("p", number)) }
  expect last_estimate(state) == lasts("build", 20)
}
