// Judges blame on generated histories that have actual dates and changing promises, by replaying
// them. The last edit is sent from each revision in turn, and takes all the time there was to
// spare.
import ../calendar { Day }
import ../dates { january }
import ../desk { Desk }
import ../generated { Slot, Step, attempt, diamond, is_on_late_chain, name_of }
import ../history { facts, shifts_between }
import ../merge { Draft }
import ../plan { Change, Editor, Name, Plan }
import ../sample { as_of, editor, finished, lasts, no_promise, promise, started }
import ../schedule { Schedule }
import ../undo
import ../views { date_of }
import ./breaches { Breach }

// Dates are drawn near the forecast, since any others are nearly always refused or held.
type Offset = Int where -3 <= it <= 3
type Spare = Int where 0 <= it <= 5
type Move = plain(Step) | start(Slot, Offset) | finish(Slot, Offset) | pledge(Slot, Spare)

fn Move.changes(self, now: Schedule) -> List<Change>? {
  match self {
    :plain(step) => [step.change()]
    :start(slot, days) => [started(name_of(slot), (try now.dates.get(name_of(slot))).start + days)]
    :finish(slot, days) => {
      dates = try now.dates.get(name_of(slot))
      [started(name_of(slot), dates.start), finished(name_of(slot), dates.finish + days)]
    }
    :pledge(slot, days) => [promise("end", (try now.end()) + days, ["d", name_of(slot)])]
  }
}

// Edit n is `edits[n]`, and it led to `schedules[n]`. Edit 1 makes the diamond, and promises it.
data Story { desk: Desk, edits: List<List<Change>>, schedules: List<Schedule> }

fn story_of(moves: [Move]) -> Story {
  empty = Plan { start: january(4) }
  var story = Story {
    desk: Desk { plan: empty },
    edits: [[]],
    schedules: [schedule.of_accepted(empty)],
  }

  story.send(diamond() + [promise("end", january(15), ["d"])])
  for move in moves { story.send(move.changes(story.latest()) else continue) }
  story
}

fn Story.latest(self) -> Schedule { @schedules[@desk.revision] }

// An edit that's refused or held is dropped.
fn Story.send(edit self, changes: List<Change>) {
  assessment = @desk.assess("mia", changes) catch _ { return }
  if not assessment.breaks.is_empty() { return }
  @desk.apply("mia", changes)
  @edits.push(changes)
  @schedules.push(assessment.after)
}

fn is_late(schedule: Schedule) -> Bool {
  schedule.plan.milestones.any(
    (_, it) => it.after.any(name => schedule.dates[name].finish > it.promised)
  )
}

// Edits that only just keep the promise, with their senders. The manager's own edits aren't blamed
// for her promise, so Bo stands in for her there.
fn near_misses(base: Schedule) -> List<(Text, Change)> {
  var found = List<(Text, Change)>()
  for name, _ in base.plan.tasks {
    found.push(("bo", promise("end", base.dates[name].finish, [name])))
    for days in reverse 1..=12 {
      if attempt(base, [lasts(name, days)]) is some(longer) and not is_late(longer) {
        found.push(("mia", lasts(name, days)))
        break
      }
    }
  }

  found
}

fn actuals(plan: Plan, name: Name) -> (Day?, Day?) {
  (plan.tasks.get(name)?.actual_start, plan.tasks.get(name)?.actual_finish)
}

fn has_started(plan: Plan, name: Name) -> Bool { actuals(plan, name).0 is not none }

// Whether an edit changed a late chain or the promise in a way that can only hurt, or else changed
// one of such a chain's actual dates.
fn Story.bears_on(self, number: Int, breach: Breach, after: Schedule) -> Bool {
  (was, now) = (@schedules[number - 1].plan, @schedules[number].plan)
  late = after.plan.tasks.keys().filter(it => breach.chain.has(it) or is_on_late_chain(after, it))
  for name in late {
    if actuals(was, name) != actuals(now, name) { return true }
    task = now.tasks.get(name) else continue
    former = was.tasks.get(name) else return true
    if task.duration > former.duration
        or task.after.any(it => late.has(it) and not former.after.has(it)) {
      return true
    }
  }

  if now.holidays.any(day => not was.holidays.has(day) and date_of(day) <= breach.forecast) {
    return true
  }

  milestone = now.milestones.get("end") else return false
  earlier = was.milestones.get("end") else return true
  milestone.promised < earlier.promised
    or milestone.after.any(it => late.has(it) and not earlier.after.has(it))
}

// The schedule if only these edits had followed the base, and then `last`. There's none if dates
// that the base had were cleared and recorded again, since a part of that describes nothing.
fn Story.replay(self, base: Int, numbers: [Int], last: Change) -> Schedule? {
  was = @schedules[base]
  started =
    was.plan.tasks.keys().filter(it => has_started(was.plan, it) and has_started(@desk.plan, it))
  var kept = List<Change>()
  for number in base + 1..@edits.size {
    if started.any(name => not has_started(@schedules[number].plan, name)) { return none }
    if numbers.has(number) { kept += @edits[number] }
  }

  attempt(was, kept + [last])
}

// Judges each edit that was harmless on its base and is now held, given that base and the edit.
fn Story.for_surprises(self, judge: fn(Int, Change, Breach, Schedule)) {
  for base in 1..=@desk.revision {
    for (sender, last) in near_misses(@schedules[base]) {
      draft = Draft { editor: Editor { ..editor(sender), is_manager: true }, base, changes: [last] }
      assessment = merge.assess(@desk.plan, @desk.history(), draft, _ => none) catch _ { continue }
      if assessment.breaks.first() is some(breach) { judge(base, last, breach, assessment.after) }
    }
  }
}

fn expect_fair_blame(moves: [Move]) {
  story = story_of(moves)
  story.for_surprises((base, last, breach, after) => {
    named = breach.together_with.map(it => it.number)
    expect named.any(number => number > base)
    expect named.all(number => story.bears_on(number, breach, after))

    if story.replay(base, named, last) is some(replayed) { expect is_late(replayed) }
  })
}

test "an edit that was harmless on its base names edits that are enough to make it late" (
  moves: List<Move>,
) {
  set_time_limit(5m)
  expect_fair_blame(moves)
}

test "a finish on a Saturday is named, and so is a date that's corrected to a later one" {
  expect_fair_blame([:finish(1, 1)])
  expect_fair_blame([:finish(1, 0), :finish(1, 1), :start(1, 1)])
  expect_fair_blame([:finish(0, 2), :finish(1, -2), :finish(1, 1), :finish(0, -1)])
  expect_fair_blame([:start(0, -3), :start(0, 3)])
  expect_fair_blame([:start(0, 1), :start(0, 1), :plain(:add_holiday(5))])
}

test "dates that were cleared and recorded again are judged against the base" {
  clear = Move.plain(:clear(1))
  expect_fair_blame([
    :finish(1, 3),
    :plain(:set_duration(1, 5)),
    clear,
    :start(0, 1),
    :finish(1, -1),
  ])
  expect_fair_blame([:finish(1, 0), :start(1, 1), clear, :start(1, 1)])
  expect_fair_blame([:finish(1, 0), clear, :start(1, 1), :finish(1, 0)])
  expect_fair_blame([:start(0, -3), :plain(:clear(0)), :start(0, 0)])
}

fn expect_forecast_start_unnamed(moves: [Move], slot: Slot, late: Slot) {
  var story = story_of(moves)
  base = story.desk.revision
  story.send(Move.start(slot, 0).changes(story.latest()) else return)
  assessment = story.desk.assess("mia", [lasts(name_of(late), 20)], base) catch _ { return }
  for breach in assessment.breaks { expect breach.together_with.all(it => it.number <= base) }
}

test "recording the start that was forecast is never named" (
  moves: List<Move>,
  slot: Slot,
  late: Slot,
) {
  expect_forecast_start_unnamed(moves, slot, late)
}

test "a start that's recorded again, after it was cleared, isn't a correction" {
  expect_forecast_start_unnamed([:start(1, 0), :plain(:clear(1)), :start(0, 1)], 1, 1)
}

// The named edits that raised this task's estimate, when another task is made far too long.
fn Story.named_rises(self, name: Name, late: Name, base: Int) -> List<Int> {
  held = @desk.assess("mia", [lasts(late, 20)], base) catch _ { return [] }
  breach = held.breaks.first() else return []
  breach.together_with.map(it => it.number).filter(number => {
    @edits[number].any(change => change is :set_duration(it) and it.task == name)
  })
}

test "recording the finish that was forecast leaves a task's rises named" (moves: List<Move>) {
  set_time_limit(5m)
  story = story_of(moves)
  for name, _ in story.desk.plan.tasks {
    var reported = copy story
    reported.send([started(name, story.latest().dates[name].start)])
    reported.send([finished(name, story.latest().dates[name].finish)])
    for late in story.desk.plan.tasks.keys() {
      // With the start on record, an edit may be refused that would have been held.
      if attempt(reported.latest(), [lasts(late, 20)]) is none or late == name { continue }
      for base in [1, story.desk.revision] {
        expect reported.named_rises(name, late, base) == story.named_rises(name, late, base)
      }
    }
  }
}

// `d` is promised afresh, and then a task is given each finish that makes `d` no later.
fn expect_slack_unnamed(moves: [Move]) {
  var story = story_of(moves)
  story.send([no_promise("end")])
  story.send([promise("end", story.latest().dates.get("d")?.finish else return, ["d"])])
  promised = story.latest()
  for name, dates in promised.dates {
    for days in -3..=7 {
      var desk = copy story.desk
      overrun = [started(name, dates.start), finished(name, dates.finish + days)]
      slipped = attempt(promised, overrun) else continue
      if slipped.dates["d"].finish > promised.dates["d"].finish { break }
      desk.apply("mia", overrun)
      held = desk.assess("mia", [lasts("d", 20)], desk.revision) catch _ { break }
      expect held.breaks.all(it => it.together_with.is_empty())
    }
  }
}

test "an overrun that only used up slack is never named" (moves: List<Move>) {
  set_time_limit(5m)
  expect_slack_unnamed(moves)
}

test "nor is a finish that only runs into days off" {
  expect_slack_unnamed([:finish(1, 0)])
  expect_slack_unnamed([:start(0, 0), :plain(:drop_promise), :plain(:finish(0, 22))])
  expect_slack_unnamed([:start(0, -2), :start(0, -3), :plain(:add_holiday(4))])
}

// A status date is drawn near a task's start.
type DatedMove = plain(Move) | take_stock(Slot, Offset)

fn DatedMove.changes(self, now: Schedule) -> List<Change>? {
  match self {
    :plain(move) => move.changes(now)
    :take_stock(slot, days) => {
      near = (try now.dates.get(name_of(slot))).start
      [as_of(near + days)]
    }
  }
}

fn dated_story_of(moves: [DatedMove]) -> Story {
  var story = story_of([])
  for move in moves { story.send(move.changes(story.latest()) else continue) }
  story
}

fn is_presumed_over(schedule: Schedule, name: Name) -> Bool {
  schedule.plan.tasks.any((later, it) => {
    it.after.has(name) and (it.actual_start is not none or is_presumed_over(schedule, later))
  })
}

test "with status dates, an edit that was harmless on its base names a later one, and no bystander" (
  moves: List<DatedMove>,
) {
  set_time_limit(5m)
  story = dated_story_of(moves)
  story.for_surprises((base, _, breach, after) => {
    first = breach.chain[0]
    is_held_back = after.is_set_by_status_date(first)
    expect not breach.chain[1..].any(name => after.is_set_by_status_date(name))

    // Nobody is named for ending a presumption, as README.md says.
    expect breach.together_with.any(it => it.number > base)
      or (is_held_back and story.schedules[base..].any(was => is_presumed_over(was, first)))

    others = breach.together_with.filter(it => not story.bears_on(it.number, breach, after))
    expect others.size <= if is_held_back { 1 } else { 0 }
    for other in others {
      expect story.edits[other.number] is [:set_status_date(_)] and other.task == first
    }
  })
}

// The changes that would undo an edit now, if any would.
fn Story.undoing(self, number: Int) -> List<Change>? {
  undo.changes_for(@edits[number], number, @desk.plan, @desk.history()) catch _ { return none }
}

// Whether all that an edit changed has at some time been as it was before, with no task finishing
// in the meantime on the days that it added.
fn Story.was_taken_back(self, number: Int) -> Bool {
  shifts = shifts_between(@schedules[number - 1].plan, @schedules[number].plan)
  for later in @schedules[number + 1..] {
    is_used =
      shifts.any(it => it.fact is :duration(name) and actuals(later.plan, name).1 is not none)
    if is_used { return false }
    values = facts(later.plan)
    if shifts.all(it => values.get(it.fact) == it.from) { return true }
  }

  false
}

type Age = Int where 0 <= it <= 2  // how many edits have followed it
type Regret = plain(Move) | at_once(Move) | take_back(Age)

fn expect_none_taken_back(regrets: [Regret]) {
  var story = story_of([])
  for regret in regrets {
    if regret is :plain(move) | :at_once(move) {
      story.send(move.changes(story.latest()) else continue)
    }

    if regret is :plain(_) { continue }
    age = if regret is :take_back(it) { it } else { 0 }
    story.send(story.undoing(max(story.desk.revision - age, 1)) else continue)
  }

  // The held edit says what an earlier one did, and makes a task far too long.
  for again in story.edits[2..] {
    for late, _ in story.desk.plan.tasks {
      for base in [1, story.desk.revision] {
        held = story.desk.assess("mia", again + [lasts(late, 20)], base) catch _ { continue }
        for breach in held.breaks {
          expect not breach.together_with.any(it => story.was_taken_back(it.number))
        }
      }
    }
  }
}

test "nobody is named for an edit that was wholly taken back" (regrets: List<Regret>) {
  set_time_limit(5m)
  expect_none_taken_back(regrets)
}

fn tasks_before(plan: Plan, name: Name) -> List<Name> {
  plan.tasks[name].after.flat_map(earlier => tasks_before(plan, earlier) + [earlier])
}

// Each edit makes several of the moves at once, so it may be let off for making up its own delay.
fn expect_someone_named(edits: [List<Move>]) {
  var story = story_of([])
  for moves in edits {
    story.send(moves.first_items(3).flat_map(move => move.changes(story.latest()) else []))
  }

  story.for_surprises((base, _, breach, after) => {
    expect breach.together_with.any(it => it.number > base)

    // If a late start was made up for, the chain is as late as the tasks before it made it.
    first = breach.chain[0]
    is_made_up = has_started(after.plan, first) and breach.together_with.all(it => it.task != first)
    chain = breach.chain + if is_made_up { tasks_before(after.plan, first) } else { [] }
    for cause in breach.together_with {
      expect story.bears_on(cause.number, Breach { ..breach, chain }, after)
    }
  })
}

test "an edit that was harmless on its base names a later one, even if they each made several changes" (
  edits: List<List<Move>>,
) {
  set_time_limit(5m)
  expect_someone_named(edits)
}

test "clearing a task's dates isn't excused by an estimate that the held edit replaces" {
  expect_someone_named([
    [:finish(2, 0)],
    [:start(0, -2)],
    [:plain(:set_duration(2, 3))],
    [:plain(:finish(0, 2))],
    [:plain(:clear(2))],
  ])
}

test "nor by a finish that was on a day off" {
  expect_someone_named([
    [:plain(:add_holiday(5))],
    [:finish(2, 1)],
    [:start(0, -2)],
    [:plain(:set_duration(2, 5))],
    [:plain(:finish(0, 2))],
    [:plain(:clear(2))],
  ])
}

test "a later start isn't excused by leaving fewer days until a recorded finish" {
  expect_someone_named([[:finish(1, 1)], [:finish(0, 1), :start(1, 2)]])
}

test "an edit that replaces a late date answers for all of its lateness" {
  expect_someone_named([[:start(0, 1)], [:finish(0, 0), :start(0, 1)]])
  expect_someone_named([[:finish(0, 3)], [:plain(:remove_link(3, 1)), :finish(0, 1)]])
  expect_someone_named([
    [:finish(0, 0)],
    [:plain(:set_duration(0, 4))],
    [:start(0, 1)],
    [:finish(0, 1)],
    [:finish(0, 1)],
    [:plain(:clear(0))],
  ])
}

test "dropping a dependency beside the chain takes nothing off it" {
  expect_someone_named([[:start(0, 1), :plain(:remove_link(3, 1))]])
}

test "a late start that a short run made up for leaves the blame with what came before it" {
  expect_someone_named([[:start(0, 2)], [:finish(2, -1), :start(2, 1)]])
  expect_someone_named([[:finish(1, 1), :start(1, 2), :plain(:add_holiday(4))]])
}

test "swapping two tasks lengthens a chain that had only one of them" {
  expect_someone_named([[:plain(:remove_link(1, 0)), :plain(:add_link(0, 1))]])
}

test "a new dependency that makes a late start prompt is named in its place" {
  expect_someone_named([[:start(2, 3)], [:finish(0, 0), :plain(:add_link(2, 1))]])
}

test "an early finish makes up for nothing once it has been cleared or corrected" {
  expect_someone_named([[:finish(1, -1), :plain(:add_holiday(11))], [:finish(1, 1)]])
  expect_someone_named([[:finish(1, 0), :plain(:add_holiday(6))], [:plain(:clear(1))]])
}

test "a rise after a finish isn't let off once that finish has been cleared" {
  expect_someone_named([
    [:plain(:start(0, 1))],
    [:finish(3, 0)],
    [:plain(:remove_link(1, 0)), :plain(:set_duration(3, 3))],
    [:plain(:clear(3))],
  ])
}

fn expect_someone_named_with_status_dates(edits: [List<DatedMove>]) {
  var story = story_of([])
  for moves in edits {
    story.send(moves.first_items(3).flat_map(move => move.changes(story.latest()) else []))
  }

  // As README.md says, a status date isn't named for a new task, or once a presumption has ended.
  story.for_surprises((base, _, breach, after) => {
    first = breach.chain[0]
    is_unclear = not story.schedules[base].dates.has(first)
      or story.schedules[base..].any(was => is_presumed_over(was, first))
    expect breach.together_with.any(it => it.number > base)
      or (after.is_set_by_status_date(first) and is_unclear)
  })
}

test "edits that also set a status date aren't all let off either" (edits: List<List<DatedMove>>) {
  set_time_limit(5m)
  expect_someone_named_with_status_dates(edits)
}

test "a status date isn't made up for by what it overrides or hides" {
  expect_someone_named_with_status_dates([[:take_stock(3, -3), :plain(:plain(:remove_link(1, 0)))]])
  expect_someone_named_with_status_dates([
    [:plain(:finish(0, 1))],
    [:plain(:plain(:set_duration(1, 2))), :take_stock(1, 1)],
  ])
  expect_someone_named_with_status_dates([
    [:plain(:finish(1, 0))],
    [:plain(:plain(:remove_link(3, 2))), :take_stock(3, 1)],
  ])
}
