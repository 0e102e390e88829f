// Judges blame on generated plans whose edits only raise estimates. The model lists every chain,
// and adds up its days.
import random { Rng }
import ./calendar { Calendar }
import ./dates { january }
import ./desk { Desk }
import ./merge { Breach }
import ./plan { Change, Name, Plan, Promise }
import ./sample { editor, lasts, task }
import ./schedule { Schedule }
import ./views { date_of }

// A task only waits for those before it here, which isn't the order of their names.
const names: List<Name> = ["e", "b", "g", "a", "f", "d", "c"]

type Estimates = Map<Name, Int>

data Case {
  planned: Estimates = Map(),
  after: Map<Name, List<Name>> = Map(),
  ends: List<Name> = [],        // the milestone's tasks
  due: Int = 0,                 // the working days until the promised day
  edits: List<Estimates> = [],  // These are numbered from 2.
  held: Estimates = Map(),
}

// Estimates are short, so that chains often tie. The last edit may also restate or cut one.
fn draw(edit rng: Rng) -> Case {
  var case = Case {}
  for at, name in names {
    case.planned[name] = 1 + rng.below(3)
    case.after[name] = names[..at].filter(_ => rng.below(3) == 0)
  }

  case.ends = names.filter(name => rng.below(6) == 0 or not case.after.any((_, it) => it.has(name)))
  case.due = case.latest(case.planned) + rng.below(4)
  for _ in 0..rng.below(8) {
    now = case.estimates(_ => true)
    case.edits.push(Map.of(some_tasks(edit rng), name => (name, now[name] + 1 + rng.below(2))))
  }

  case.held = Map.of(some_tasks(edit rng), name => (name, 1 + rng.below(7)))
  case
}

fn some_tasks(edit rng: Rng) -> List<Name> {
  List.filled_by(1 + rng.below(2), _ => names[rng.below(names.size)])
}

// The estimates if only some of the edits had been made, and then the held one.
fn Case.estimates(self, is_kept: fn(Int) -> Bool) -> Estimates {
  var estimates = copy @planned
  for at, changed in @edits + [@held] {
    if at < @edits.size and not is_kept(at + 2) { continue }
    for name, days in changed { estimates[name] = days }
  }

  estimates
}

fn Case.chains_to(self, ends: [Name]) -> List<List<Name>> {
  if ends.is_empty() { return [[]] }
  ends.flat_map(last => @chains_to(@after[last]).map(chain => chain + [last]))
}

fn length(chain: [Name], estimates: Estimates) -> Int { chain.sum(name => estimates[name]) }

fn Case.latest(self, estimates: Estimates) -> Int {
  @chains_to(@ends).map(chain => length(chain, estimates)).max() else panic("there's a chain")
}

// The promised day, or the one that the held edit would lead to by itself.
fn Case.limit(self) -> Int { max(@due, @latest(@estimates(_ => false))) }

fn changes_of(estimates: Estimates) -> List<Change> {
  estimates.map((name, days) => lasts(name, days))
}

// What the service says of the last edit, and when each task would then start.
fn Case.breach(self) -> (Breach, Schedule)? {
  due = try Calendar([]).nth_working_day(january(4), @due)
  pledge = Change.set_milestone(Promise { milestone: "end", promised: date_of(due), after: @ends })
  var desk = Desk { plan: Plan { start: january(4) } }
  desk.apply("mia", names.map(it => task(it, "mia", @planned[it], @after[it])) + [pledge], base: 0)
  for changed in @edits { desk.apply("mia", changes_of(changed)) }
  assessment = desk.assess("mia", changes_of(@held))
  (try assessment.breaks.first(), assessment.after)
}

fn for_held_cases(seed: Int, judge: fn(Case, Breach, Schedule)) {
  var rng = random.new(seed)
  for _ in 0..10 {
    case = draw(edit rng)
    if case.breach() is some((breach, schedule)) { judge(case, breach, schedule) }
  }
}

test "undoing the named edits saves the promise, or leaves only the held edit's delay" (seed: Int) {
  for_held_cases(seed, (case, breach, _) => {
    named = breach.together_with.map(it => it.number)
    expect case.latest(case.estimates(number => not named.has(number))) <= case.limit()
  })
}

// The estimates with the rises in these tasks undone.
fn Case.without(self, undone: [Name]) -> Estimates {
  (now, alone) = (@estimates(_ => true), @estimates(_ => false))
  Map.of(names, name => (name, if undone.has(name) { alone[name] } else { now[name] }))
}

test "nobody beside the chain is named for a task that had the slack for it" (seed: Int) {
  for_held_cases(seed, (case, breach, _) => {
    rest = case.without(breach.chain)
    late = case.chains_to(case.ends).filter(chain => length(chain, rest) > case.limit())
    for cause in breach.together_with {
      name = cause.task else panic("a rise has a task")
      expect case.edits[cause.number - 2].has(name)
      expect breach.chain.has(name) or late.any(chain => chain.has(name))
    }
  })
}

// Each list of tasks that undoing the latest chain, again and again, could end with. A tie goes to
// the chain that has slipped least, and any that's left may go either way.
fn Case.outcomes(self, undone: List<Name>) -> List<List<Name>> {
  (rest, alone) = (@without(undone), @without(names))
  if @latest(rest) <= @limit() { return [undone] }
  ranked = @chains_to(@ends).map(chain => ((length(chain, rest), length(chain, alone)), chain))
  first = ranked.map(it => it.0).max()
  ranked.filter(it => it.0 == first).flat_map(it => @outcomes(undone + it.1))
}

// The edits whose rise in one of these tasks still stands, each with the task that's shown for it.
fn Case.blame(self, blamed: [Name], chain: [Name], schedule: Schedule) -> List<(Int, Name?)> {
  var found = List<(Int, Name?)>()
  for at, changed in @edits {
    before = Case { ..self, held: Map() }.estimates(number => number < at + 2)
    raised = changed.keys().filter(it => blamed.has(it) and before[it] < @estimates(_ => true)[it])
    if raised.is_empty() { continue }
    shown = raised.min_by(name => (not chain.has(name), schedule.dates[name].start, name[..]))
    found.push((at + 2, shown))
  }

  found
}

test "the named edits are those on each chain that would still be late" (seed: Int) {
  for_held_cases(seed, (case, breach, schedule) => {
    allowed = case.outcomes(breach.chain).map(it => case.blame(it, breach.chain, schedule))
    expect allowed.has(breach.together_with.map(it => (it.number, it.task)))
  })
}
