// How the tests read blame. Each named edit is its number and its task, as in "2 design", or "3 -"
// if it has no task.
import json { Json }
import server/scenarios { Reply }
import ../desk { Desk, launch_desk }
import ../plan { Change }
import ../sample { lasts }
import ./breaches { Breach }

pub fn named_for(breach: Breach) -> List<Text> {
  breach.together_with.map(it => "{it.number} {it.task else "-"}")
}

data Held is Json { breaks: List<Breach> }

// For the first promise that a held edit breaks.
pub fn named_in(reply: Reply) -> List<Text> {
  expect reply.status() == 202
  named_for(json.decode<Held>(reply.body).breaks[0])
}

// Mia makes these edits, which are numbered from 2, and then sends one from revision 1 that breaks
// a promise. By default, it's the launch in sample.tests.
pub fn breach_after(
  edits: [List<Change>],
  held: [Change] = [lasts("ship", 9)],
  on: Desk = launch_desk(),
) -> Breach {
  var desk = copy on
  for changes in edits { desk.apply("mia", changes) }
  desk.assess("mia", held).breaks[0]
}

pub fn named(
  edits: [List<Change>],
  held: [Change] = [lasts("ship", 9)],
  on: Desk = launch_desk(),
) -> List<Text> {
  named_for(breach_after(edits, held, on))
}
