// Generated histories for the models of blame. Each begins with the diamond in generated.tests,
// whose last task is promised for January 15.
import ../dates { january }
import ../desk { Desk }
import ../generated { Slot, Step, diamond, name_of }
import ../plan { Change, Plan }
import ../sample { as_of, promise, ran, started }
import ../schedule { Schedule }
import ../undo

// Dates are drawn near the forecast, since any others are nearly always refused or held.
pub type Offset = Int where -3 <= it <= 3
pub type Spare = Int where 0 <= it <= 5
pub type Age = Int where 0 <= it <= 2  // how many edits have followed it

pub type Move =
  | step(Step)  // Its dates can be anywhere in the month.
  | start(Slot, Offset)
  | finish(Slot, Offset)
  | pledge(Slot, Spare)
  | take_stock(Slot, Offset)  // sets the status date near a task's start
  | take_back(Age)

// All that's drawn for one move. A test makes it `undated`, `dated` or `regretful`. Drawing a Move
// itself would give every test every kind, and too few status dates and undos.
pub data Draw {
  kind: Kind,
  subject: Subject,
  regret: Regret,
  step: Step,
  slot: Slot,
  offset: Offset,
  spare: Spare,
  age: Age,
}

pub type Kind = step | start | finish | pledge
pub type Subject = plan | status_date
pub type Regret = not_at_all | at_once | of_earlier

pub fn undated(draw: Draw) -> Move {
  match draw.kind {
    :step => :step(draw.step)
    :start => :start(draw.slot, draw.offset)
    :finish => :finish(draw.slot, draw.offset)
    :pledge => :pledge(draw.slot, draw.spare)
  }
}

pub fn dated(draw: Draw) -> Move {
  if draw.subject is :status_date { :take_stock(draw.slot, draw.offset) } else { undated(draw) }
}

pub fn regretful(draw: Draw) -> List<Move> {
  match draw.regret {
    :not_at_all => [undated(draw)]
    :at_once => [undated(draw), :take_back(0)]
    :of_earlier => [:take_back(draw.age)]
  }
}

// An edit for each move.
pub fn one_by_one(moves: [Move]) -> List<List<Move>> { moves.map(move => List.filled(1, move)) }

// Edit n is `edits[n]`, and it led to `schedules[n]`.
pub data Story { desk: Desk, edits: List<List<Change>>, schedules: List<Schedule> }

// Each edit makes all of its moves at once.
pub fn story_of(edits: [List<Move>]) -> Story {
  empty = Plan { start: january(4) }
  var story = Story {
    desk: Desk { plan: empty },
    edits: [[]],
    schedules: [schedule.of_accepted(empty)],
  }

  story.send(diamond() + [promise("end", january(15), ["d"])])
  for moves in edits {
    story.send(moves.flat_map(move => story.changes_for(move) else []))
  }

  story
}

pub fn Story.latest(self) -> Schedule { @schedules[@desk.revision] }

// An edit that's empty, refused or held is dropped.
pub fn Story.send(edit self, changes: List<Change>) {
  if changes.is_empty() { return }
  assessment = @desk.assess("mia", changes) catch _ { return }
  if not assessment.breaks.is_empty() { return }
  @desk.apply("mia", changes)
  @edits.push(changes)
  @schedules.push(assessment.after)
}

// It's none if the move's task isn't there, or there's nothing to undo.
pub fn Story.changes_for(self, move: Move) -> List<Change>? {
  now = @latest()
  match move {
    :step(step) => [step.change()]
    :start(slot, days) => [started(name_of(slot), (try now.dates.get(name_of(slot))).start + days)]
    :finish(slot, days) => {
      dates = try now.dates.get(name_of(slot))
      ran(name_of(slot), dates.start, dates.finish + days)
    }
    :pledge(slot, days) => [promise("end", (try now.end()) + days, ["d", name_of(slot)])]
    :take_stock(slot, days) => [as_of((try now.dates.get(name_of(slot))).start + days)]
    :take_back(age) => {
      number = max(@desk.revision - age, 1)
      undo.changes_for(@edits[number], number, @desk.plan, @desk.history()) catch _ { return none }
    }
  }
}
