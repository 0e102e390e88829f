// Judges blame on generated plans whose edits only raise estimates, and may then set a status date
// or record late starts.
// The model lists every chain, and adds up its days.
import random { Rng }
import ../calendar { Calendar }
import ../dates { january }
import ../desk { Desk }
import ../plan { Change, Name, Plan }
import ../sample { as_of, lasts, promise, started, task }
import ../schedule { Schedule }
import ./breaches { Breach }

// A task only waits for those before it here, which isn't the order of their names.
const names: List<Name> = ["e", "b", "g", "a", "f", "d", "c"]

type Estimates = Map<Name, Int>

data Case {
  planned: Estimates = Map(),
  after: Map<Name, List<Name>> = Map(),
  ends: List<Name> = [],        // the milestone's tasks
  due: Int = 0,                 // the working days until the promised day
  edits: List<Estimates> = [],  // These are numbered from 2.
  held: Estimates = Map(),
  begun: List<Name> = [],  // These wait for nothing, and started on the first day.
  gone: Int = 0,           // the working days before the status date, if one last edit sets that
}

// Estimates are short, so that chains often tie. The last edit may also restate or cut one.
fn draw(edit rng: Rng) -> Case {
  var case = Case {}
  for at, name in names {
    case.planned[name] = 1 + rng.below(3)
    case.after[name] = names[..at].filter(_ => rng.below(3) == 0)
  }

  case.ends = names.filter(name => rng.below(6) == 0 or not case.after.any((_, it) => it.has(name)))
  case.due = case.latest(case.planned) + rng.below(4)
  for _ in 0..rng.below(8) {
    now = case.estimates(_ => true)
    case.edits.push(Map.of(some_tasks(edit rng), name => (name, now[name] + 1 + rng.below(2))))
  }

  case.held = Map.of(some_tasks(edit rng), name => (name, 1 + rng.below(7)))
  case
}

fn Case.with_status_date(self, edit rng: Rng) -> Case {
  begun = names.filter(name => @after[name].is_empty() and rng.below(2) == 0)
  Case { ..self, begun, gone: 1 + rng.below(4), due: @due + rng.below(3) }
}

fn Case.status_edit(self) -> Int { @edits.size + 2 }

fn some_tasks(edit rng: Rng) -> List<Name> {
  List.filled_by(1 + rng.below(2), _ => names[rng.below(names.size)])
}

// The estimates if only some of the edits had been made, and then the held one.
fn Case.estimates(self, is_kept: fn(Int) -> Bool) -> Estimates {
  var estimates = copy @planned
  for at, changed in @edits + [@held] {
    if at < @edits.size and not is_kept(at + 2) { continue }
    for name, days in changed { estimates[name] = days }
  }

  estimates
}

fn Case.chains_to(self, ends: [Name]) -> List<List<Name>> {
  if ends.is_empty() { return [[]] }
  ends.flat_map(last => @chains_to(@after[last]).map(chain => chain + [last]))
}

fn Case.length(self, chain: [Name], estimates: Estimates) -> Int {
  first = estimates[chain[0]]
  until = if @begun.has(chain[0]) { max(first, @gone + 1) } else { @gone + first }
  until + chain[1..].sum(name => estimates[name])
}

fn Case.latest(self, estimates: Estimates) -> Int {
  @chains_to(@ends).map(chain => @length(chain, estimates)).max() else panic("there's a chain")
}

// The promised day, or the one that the held edit would lead to by itself.
fn Case.limit(self) -> Int { max(@due, @latest(@estimates(_ => false))) }

fn changes_of(estimates: Estimates) -> List<Change> {
  estimates.map((name, days) => lasts(name, days))
}

// The project after all but the held edit.
fn Case.desk(self) -> Desk? {
  due = try Calendar([]).nth_working_day(january(4), @due)
  pledge = promise("end", due, @ends)
  var desk = Desk { plan: Plan { start: january(4) } }
  tasks = names.map(it => task(it, "mia", @planned[it], @after[it]))
  desk.apply("mia", tasks + @begun.map(it => started(it, january(4))) + [pledge], base: 0)
  for changed in @edits { desk.apply("mia", changes_of(changed)) }
  if @gone > 0 { desk.apply("mia", [as_of(january(4 + @gone))]) }
  desk
}

// What the service says of the last edit, and when each task would then start.
fn Case.breach(self) -> (Breach, Schedule)? {
  assessment = (try @desk()).assess("mia", changes_of(@held))
  (try assessment.breaks.first(), assessment.after)
}

fn for_held_cases(seed: Int, judge: fn(Case, Breach, Schedule)) {
  var rng = random.new(seed)
  for _ in 0..10 {
    plain = draw(edit rng)
    for case in [plain, plain.with_status_date(edit rng)] {
      if case.breach() is some((breach, schedule)) { judge(case, breach, schedule) }
    }
  }
}

test "undoing the named edits saves the promise, or leaves only the held edit's delay" (seed: Int) {
  for_held_cases(seed, (case, breach, _) => {
    named = breach.together_with.map(it => it.number)
    expect case.latest(case.estimates(number => not named.has(number))) <= case.limit()
  })
}

// The estimates with the rises in these tasks undone.
fn Case.without(self, undone: [Name]) -> Estimates {
  (now, alone) = (@estimates(_ => true), @estimates(_ => false))
  Map.of(names, name => (name, if undone.has(name) { alone[name] } else { now[name] }))
}

test "nobody beside the chain is named for a task that had the slack for it" (seed: Int) {
  for_held_cases(seed, (case, breach, _) => {
    rest = case.without(breach.chain)
    late = case.chains_to(case.ends).filter(chain => case.length(chain, rest) > case.limit())
    for cause in breach.together_with {
      if case.gone > 0 and cause.number == case.status_edit() { continue }
      name = cause.task else panic("a rise has a task")
      expect case.edits[cause.number - 2].has(name)
      expect breach.chain.has(name) or late.any(chain => chain.has(name))
    }
  })
}

// Each list of tasks that undoing the latest chain, again and again, could end with. A tie goes to
// the chain that has slipped least, and any that's left may go either way.
fn Case.outcomes(self, undone: List<Name>) -> List<List<Name>> {
  (rest, alone) = (@without(undone), @without(names))
  if @latest(rest) <= @limit() { return [undone] }
  ranked = @chains_to(@ends).map(chain => ((@length(chain, rest), @length(chain, alone)), chain))
  first = ranked.map(it => it.0).max()
  ranked.filter(it => it.0 == first).flat_map(it => @outcomes(undone + it.1))
}

// Whether a task has started, and its duration has run out before the status date.
fn Case.has_run_out(self, name: Name) -> Bool {
  @begun.has(name) and @estimates(_ => true)[name] <= @gone
}

// Whether the status date sets this first task of a chain, and has it later than it was at the
// promise, or than the held edit would have had it on a base where that was harmless.
fn Case.is_held_back(self, name: Name) -> Bool {
  if not @begun.has(name) { return @gone > 0 }
  was_harmless = Case { ..self, gone: 0 }.limit() == @due
  @has_run_out(name)
    and (@planned[name] <= @gone or was_harmless and @estimates(_ => false)[name] <= @gone)
}

// The edits whose rise in one of these tasks still stands, each with the task that's shown for it.
fn Case.blame(self, blamed: [Name], chain: [Name], schedule: Schedule) -> List<(Int, Name?)> {
  var found = List<(Int, Name?)>()
  for at, changed in @edits {
    before = Case { ..self, held: Map() }.estimates(number => number < at + 2)
    raised = changed.keys()
      .filter(it => blamed.has(it) and before[it] < @estimates(_ => true)[it])
      .filter(it => not @has_run_out(it))
    if raised.is_empty() { continue }
    shown = raised.min_by(name => (not chain.has(name), schedule.dates[name].start, name[..]))
    found.push((at + 2, shown))
  }

  if @is_held_back(chain[0]) { found.push((@status_edit(), chain[0])) }
  found
}

test "the named edits are those on each chain that would still be late" (seed: Int) {
  for_held_cases(seed, (case, breach, schedule) => {
    allowed = case.outcomes(breach.chain).map(it => case.blame(it, breach.chain, schedule))
    expect allowed.has(breach.together_with.map(it => (it.number, it.task)))
  })
}

// Some tasks start a day or two late, after the rises. The model's chains know nothing of that, and
// so are as long as they'd be if each had started as soon as it could.
test "the rises before a late start are named just if a prompt start wouldn't have been enough" (
  seed: Int,
) {
  var rng = random.new(seed)
  for _ in 0..10 {
    var case = draw(edit rng)
    for name in case.held.keys() { case.held[name] = max(case.held[name], case.planned[name]) }
    var desk = case.desk() else continue
    tardy = names.filter(_ => rng.below(3) == 0)
    for name in tardy {
      could = Schedule(desk.plan).dates[name].start
      day = Calendar([]).nth_working_day(could, 2 + rng.below(2)) else continue
      desk.apply("mia", [started(name, min(day, january(31)))]) catch _ { continue }
    }

    assessment = desk.assess("mia", changes_of(case.held)) catch _ { continue }
    breach = assessment.breaks.first() else continue
    named = breach.together_with.map(it => it.number)
    expect case.latest(case.estimates(number => not named.has(number))) <= case.limit()

    // Any other is on a chain that's late anyway, or comes after a late start.
    now = case.estimates(_ => true)
    fair = case.chains_to(case.ends).flat_map(chain => {
      if case.length(chain, now) > case.limit() { return chain }
      copy chain[(chain.find_where(it => tardy.has(it)) else chain.size)..]
    })

    for cause in breach.together_with {
      expect cause.task is some(name) and (breach.chain.has(name) or fair.has(name))
    }
  }
}
