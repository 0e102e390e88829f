// Judges blame on the generated histories of story.tests, by replaying them. The last edit is
// usually sent from each revision in turn, and takes all the time there was to spare.
import ../calendar { Day }
import ../generated { Slot, Step, attempt, is_on_late_chain, name_of }
import ../history { facts, shifts_between }
import ../merge { Draft }
import ../plan { Change, Editor, Name, Plan }
import ../sample { editor, finished, lasts, no_promise, promise, started }
import ../schedule { Schedule }
import ../views { date_of }
import ./breaches { Breach }
import ./story { Draw, Move, Story, dated, one_by_one, regretful, story_of, undated }

fn is_late(schedule: Schedule) -> Bool {
  schedule.plan.milestones.any(
    (_, it) => it.after.any(name => schedule.dates[name].finish > it.promised)
  )
}

// Edits that only just keep the promise, with their senders. The manager's own edits aren't blamed
// for her promise, so Bo stands in for her there.
fn near_misses(base: Schedule) -> List<(Text, Change)> {
  var found = List<(Text, Change)>()
  for name, _ in base.plan.tasks {
    found.push(("bo", promise("end", base.dates[name].finish, [name])))
    for days in reverse 1..=12 {
      if attempt(base, [lasts(name, days)]) is some(longer) and not is_late(longer) {
        found.push(("mia", lasts(name, days)))
        break
      }
    }
  }

  found
}

fn actuals(plan: Plan, name: Name) -> (Day?, Day?) {
  (plan.tasks.get(name)?.actual_start, plan.tasks.get(name)?.actual_finish)
}

fn has_started(plan: Plan, name: Name) -> Bool { actuals(plan, name).0 is not none }

// Whether an edit changed a late chain or the promise in a way that can only hurt, or else changed
// one of such a chain's actual dates.
fn Story.bears_on(self, number: Int, breach: Breach, after: Schedule) -> Bool {
  (was, now) = (@schedules[number - 1].plan, @schedules[number].plan)
  late = after.plan.tasks.keys().filter(it => breach.chain.has(it) or is_on_late_chain(after, it))
  for name in late {
    if actuals(was, name) != actuals(now, name) { return true }
    task = now.tasks.get(name) else continue
    former = was.tasks.get(name) else return true
    if task.duration > former.duration
        or task.after.any(it => late.has(it) and not former.after.has(it)) {
      return true
    }
  }

  if now.holidays.any(day => not was.holidays.has(day) and date_of(day) <= breach.forecast) {
    return true
  }

  milestone = now.milestones.get("end") else return false
  earlier = was.milestones.get("end") else return true
  milestone.promised < earlier.promised
    or milestone.after.any(it => late.has(it) and not earlier.after.has(it))
}

// The schedule if only these edits had followed the base, and then `last`. There's none if dates
// that the base had were cleared and recorded again, since a part of that describes nothing.
fn Story.replay(self, base: Int, numbers: [Int], last: Change) -> Schedule? {
  was = @schedules[base]
  started =
    was.plan.tasks.keys().filter(it => has_started(was.plan, it) and has_started(@desk.plan, it))
  var kept = List<Change>()
  for number in base + 1..@edits.size {
    if started.any(name => not has_started(@schedules[number].plan, name)) { return none }
    if numbers.has(number) { kept += @edits[number] }
  }

  attempt(was, kept + [last])
}

fn story_of_steps(steps: [Step]) -> Story { story_of(one_by_one(steps.map(it => Move.step(it)))) }

// Actual dates and promises are left to the tests below, since replaying them without the delays
// that led to them describes something that never happened.
test "the named edits are enough to cause the delay, and include each that matters" (
  steps: List<Step>,
  slot: Slot,
) {
  story = story_of_steps(
    steps.filter(step => step is not :start(_, _) | :finish(_, _) | :promise(_, _) | :drop_promise)
  )
  last = lasts(name_of(slot), 9)
  assessment = story.desk.assess("mia", [last]) catch _ { return }
  found = assessment.breaks.first() else return
  numbers = found.together_with.map(it => it.number)
  if story.replay(1, numbers, last) is some(replayed) {
    expect date_of(replayed.dates["d"].finish) >= found.forecast
  }

  every_edit = List.filled_by(story.edits.size - 2, at => at + 2)
  for left_out in every_edit {
    replayed = story.replay(1, every_edit.filter(it => it != left_out), last) else continue
    if date_of(replayed.dates["d"].finish) < found.forecast { expect numbers.has(left_out) }
  }
}

test "a chain is unbroken, and each named edit touched it or another late one" (
  steps: List<Step>,
  slot: Slot,
) {
  story = story_of_steps(steps)
  assessment = story.desk.assess("mia", [lasts(name_of(slot), 9)]) catch _ { return }
  found = assessment.breaks.first() else return
  chain = found.chain
  expect assessment.after.plan.milestones["end"].after.has(chain[chain.size - 1])
  for i in 1..chain.size {
    expect assessment.after.plan.tasks[chain[i]].after.has(chain[i - 1])
  }

  for cause in found.together_with {
    expect if cause.task is some(name) {
      chain.has(name) or is_on_late_chain(assessment.after, name)
    } else {
      story.edits[cause.number] is [:add_holiday(_)]
    }
  }
}

// Judges each edit that was harmless on its base and is now held, given that base and the edit.
fn Story.for_surprises(self, judge: fn(Int, Change, Breach, Schedule)) {
  for base in 1..=@desk.revision {
    for (sender, last) in near_misses(@schedules[base]) {
      draft = Draft { editor: Editor { ..editor(sender), is_manager: true }, base, changes: [last] }
      assessment = merge.assess(@desk.plan, @desk.history(), draft, _ => none) catch _ { continue }
      if assessment.breaks.first() is some(breach) { judge(base, last, breach, assessment.after) }
    }
  }
}

fn expect_fair_blame(moves: [Move]) {
  story = story_of(one_by_one(moves))
  story.for_surprises((base, last, breach, after) => {
    named = breach.together_with.map(it => it.number)
    expect named.any(number => number > base)
    expect named.all(number => story.bears_on(number, breach, after))

    if story.replay(base, named, last) is some(replayed) { expect is_late(replayed) }
  })
}

test "an edit that was harmless on its base names edits that are enough to make it late" (
  draws: List<Draw>,
) {
  set_time_limit(5m)
  expect_fair_blame(draws.map(undated))
}

test "a finish on a Saturday is named, and so is a date that's corrected to a later one" {
  expect_fair_blame([:finish(1, 1)])
  expect_fair_blame([:finish(1, 0), :finish(1, 1), :start(1, 1)])
  expect_fair_blame([:finish(0, 2), :finish(1, -2), :finish(1, 1), :finish(0, -1)])
  expect_fair_blame([:start(0, -3), :start(0, 3)])
  expect_fair_blame([:start(0, 1), :start(0, 1), :step(:add_holiday(5))])
}

test "dates that were cleared and recorded again are judged against the base" {
  clear = Move.step(:clear(1))
  expect_fair_blame([
    :finish(1, 3),
    :step(:set_duration(1, 5)),
    clear,
    :start(0, 1),
    :finish(1, -1),
  ])
  expect_fair_blame([:finish(1, 0), :start(1, 1), clear, :start(1, 1)])
  expect_fair_blame([:finish(1, 0), clear, :start(1, 1), :finish(1, 0)])
  expect_fair_blame([:start(0, -3), :step(:clear(0)), :start(0, 0)])
}

fn expect_forecast_start_unnamed(moves: [Move], slot: Slot, late: Slot) {
  var story = story_of(one_by_one(moves))
  base = story.desk.revision
  story.send(story.changes_for(:start(slot, 0)) else return)
  assessment = story.desk.assess("mia", [lasts(name_of(late), 20)], base) catch _ { return }
  for breach in assessment.breaks { expect breach.together_with.all(it => it.number <= base) }
}

test "recording the start that was forecast is never named" (
  draws: List<Draw>,
  slot: Slot,
  late: Slot,
) {
  expect_forecast_start_unnamed(draws.map(undated), slot, late)
}

test "a start that's recorded again, after it was cleared, isn't a correction" {
  expect_forecast_start_unnamed([:start(1, 0), :step(:clear(1)), :start(0, 1)], 1, 1)
}

// The named edits that raised this task's estimate, when another task is made far too long.
fn Story.named_rises(self, name: Name, late: Name, base: Int) -> List<Int> {
  held = @desk.assess("mia", [lasts(late, 20)], base) catch _ { return [] }
  breach = held.breaks.first() else return []
  breach.together_with.map(it => it.number).filter(number => {
    @edits[number].any(change => change is :set_duration(it) and it.task == name)
  })
}

test "recording the finish that was forecast leaves a task's rises named" (draws: List<Draw>) {
  set_time_limit(5m)
  story = story_of(one_by_one(draws.map(undated)))
  for name, _ in story.desk.plan.tasks {
    var reported = copy story
    reported.send([started(name, story.latest().dates[name].start)])
    reported.send([finished(name, story.latest().dates[name].finish)])
    for late in story.desk.plan.tasks.keys() {
      // With the start on record, an edit may be refused that would have been held.
      if attempt(reported.latest(), [lasts(late, 20)]) is none or late == name { continue }
      for base in [1, story.desk.revision] {
        expect reported.named_rises(name, late, base) == story.named_rises(name, late, base)
      }
    }
  }
}

// `d` is promised afresh, and then a task is given each finish that makes `d` no later.
fn expect_slack_unnamed(moves: [Move]) {
  var story = story_of(one_by_one(moves))
  story.send([no_promise("end")])
  story.send([promise("end", story.latest().dates.get("d")?.finish else return, ["d"])])
  promised = story.latest()
  for name, dates in promised.dates {
    for days in -3..=7 {
      var desk = copy story.desk
      overrun = [started(name, dates.start), finished(name, dates.finish + days)]
      slipped = attempt(promised, overrun) else continue
      if slipped.dates["d"].finish > promised.dates["d"].finish { break }
      desk.apply("mia", overrun)
      held = desk.assess("mia", [lasts("d", 20)], desk.revision) catch _ { break }
      expect held.breaks.all(it => it.together_with.is_empty())
    }
  }
}

test "an overrun that only used up slack is never named" (draws: List<Draw>) {
  set_time_limit(5m)
  expect_slack_unnamed(draws.map(undated))
}

test "nor is a finish that only runs into days off" {
  expect_slack_unnamed([:finish(1, 0)])
  expect_slack_unnamed([:start(0, 0), :step(:drop_promise), :step(:finish(0, 22))])
  expect_slack_unnamed([:start(0, -2), :start(0, -3), :step(:add_holiday(4))])
}

fn is_presumed_over(schedule: Schedule, name: Name) -> Bool {
  schedule.plan.tasks.any((later, it) => {
    it.after.has(name) and (it.actual_start is not none or is_presumed_over(schedule, later))
  })
}

test "with status dates, an edit that was harmless on its base names a later one, and no bystander" (
  draws: List<Draw>,
) {
  set_time_limit(5m)
  story = story_of(one_by_one(draws.map(dated)))
  story.for_surprises((base, _, breach, after) => {
    first = breach.chain[0]
    is_held_back = after.is_set_by_status_date(first)
    expect not breach.chain[1..].any(name => after.is_set_by_status_date(name))

    // Nobody is named for ending a presumption, as README.md says.
    expect breach.together_with.any(it => it.number > base)
      or (is_held_back and story.schedules[base..].any(was => is_presumed_over(was, first)))

    others = breach.together_with.filter(it => not story.bears_on(it.number, breach, after))
    expect others.size <= if is_held_back { 1 } else { 0 }
    for other in others {
      expect story.edits[other.number] is [:set_status_date(_)] and other.task == first
    }
  })
}

// Whether all that an edit changed has at some time been as it was before, with no task finishing
// in the meantime on the days that it added.
fn Story.was_taken_back(self, number: Int) -> Bool {
  shifts = shifts_between(@schedules[number - 1].plan, @schedules[number].plan)
  for later in @schedules[number + 1..] {
    is_used =
      shifts.any(it => it.fact is :duration(name) and actuals(later.plan, name).1 is not none)
    if is_used { return false }
    values = facts(later.plan)
    if shifts.all(it => values.get(it.fact) == it.from) { return true }
  }

  false
}

test "nobody is named for an edit that was wholly taken back" (draws: List<Draw>) {
  set_time_limit(5m)
  story = story_of(one_by_one(draws.flat_map(regretful)))

  // The held edit says what an earlier one did, and makes a task far too long.
  for again in story.edits[2..] {
    for late, _ in story.desk.plan.tasks {
      for base in [1, story.desk.revision] {
        held = story.desk.assess("mia", again + [lasts(late, 20)], base) catch _ { continue }
        for breach in held.breaks {
          expect not breach.together_with.any(it => story.was_taken_back(it.number))
        }
      }
    }
  }
}

fn tasks_before(plan: Plan, name: Name) -> List<Name> {
  plan.tasks[name].after.flat_map(earlier => tasks_before(plan, earlier) + [earlier])
}

// Each edit makes several of the moves at once, so it may be let off for making up its own delay.
fn expect_someone_named(edits: [List<Move>]) {
  story = story_of(edits)
  story.for_surprises((base, _, breach, after) => {
    // As README.md says, a status date isn't named for a new task, or once a presumption has ended.
    first = breach.chain[0]
    is_unclear = not story.schedules[base].dates.has(first)
      or story.schedules[base..].any(was => is_presumed_over(was, first))
    expect breach.together_with.any(it => it.number > base)
      or (after.is_set_by_status_date(first) and is_unclear)

    // `bears_on` knows nothing of status dates.
    if after.plan.status_date is not none { return }

    // If a late start was made up for, the chain is as late as the tasks before it made it.
    is_made_up = has_started(after.plan, first) and breach.together_with.all(it => it.task != first)
    chain = breach.chain + if is_made_up { tasks_before(after.plan, first) } else { [] }
    for cause in breach.together_with {
      expect story.bears_on(cause.number, Breach { ..breach, chain }, after)
    }
  })
}

test "an edit that was harmless on its base names a later one, even if they each made several changes" (
  edits: List<List<Draw>>,
) {
  set_time_limit(5m)
  expect_someone_named(edits.map(draws => draws.first_items(3).map(undated)))
}

test "clearing a task's dates isn't excused by an estimate that the held edit replaces" {
  expect_someone_named([
    [:finish(2, 0)],
    [:start(0, -2)],
    [:step(:set_duration(2, 3))],
    [:step(:finish(0, 2))],
    [:step(:clear(2))],
  ])
}

test "nor by a finish that was on a day off" {
  expect_someone_named([
    [:step(:add_holiday(5))],
    [:finish(2, 1)],
    [:start(0, -2)],
    [:step(:set_duration(2, 5))],
    [:step(:finish(0, 2))],
    [:step(:clear(2))],
  ])
}

test "a later start isn't excused by leaving fewer days until a recorded finish" {
  expect_someone_named([[:finish(1, 1)], [:finish(0, 1), :start(1, 2)]])
}

test "an edit that replaces a late date answers for all of its lateness" {
  expect_someone_named([[:start(0, 1)], [:finish(0, 0), :start(0, 1)]])
  expect_someone_named([[:finish(0, 3)], [:step(:remove_link(3, 1)), :finish(0, 1)]])
  expect_someone_named([
    [:finish(0, 0)],
    [:step(:set_duration(0, 4))],
    [:start(0, 1)],
    [:finish(0, 1)],
    [:finish(0, 1)],
    [:step(:clear(0))],
  ])
}

test "dropping a dependency beside the chain takes nothing off it" {
  expect_someone_named([[:start(0, 1), :step(:remove_link(3, 1))]])
}

test "a late start that a short run made up for leaves the blame with what came before it" {
  expect_someone_named([[:start(0, 2)], [:finish(2, -1), :start(2, 1)]])
  expect_someone_named([[:finish(1, 1), :start(1, 2), :step(:add_holiday(4))]])
}

test "swapping two tasks lengthens a chain that had only one of them" {
  expect_someone_named([[:step(:remove_link(1, 0)), :step(:add_link(0, 1))]])
}

test "a new dependency that makes a late start prompt is named in its place" {
  expect_someone_named([[:start(2, 3)], [:finish(0, 0), :step(:add_link(2, 1))]])
}

test "an early finish makes up for nothing once it has been cleared or corrected" {
  expect_someone_named([[:finish(1, -1), :step(:add_holiday(11))], [:finish(1, 1)]])
  expect_someone_named([[:finish(1, 0), :step(:add_holiday(6))], [:step(:clear(1))]])
}

test "a rise after a finish isn't let off once that finish has been cleared" {
  expect_someone_named([
    [:step(:start(0, 1))],
    [:finish(3, 0)],
    [:step(:remove_link(1, 0)), :step(:set_duration(3, 3))],
    [:step(:clear(3))],
  ])
}

test "edits that also set a status date aren't all let off either" (edits: List<List<Draw>>) {
  set_time_limit(5m)
  expect_someone_named(edits.map(draws => draws.first_items(3).map(dated)))
}

test "a status date isn't made up for by what it overrides or hides" {
  expect_someone_named([[:take_stock(3, -3), :step(:remove_link(1, 0))]])
  expect_someone_named([[:finish(0, 1)], [:step(:set_duration(1, 2)), :take_stock(1, 1)]])
  expect_someone_named([[:finish(1, 0)], [:step(:remove_link(3, 2)), :take_stock(3, 1)]])
}
