// What an edit did to a chain by changing its dependencies. The chain is measured just before the
// edit and just after, over its own tasks and those that the edit dropped from it. Here a chain is
// listed from its first task, and a task's place counts from there.
import ../history { Baseline, Fact }
import ../plan { Name }
import ./cuts { Cuts }
import ./effects { Setting, timing_at }
import ./evidence { Evidence }
import ./ledger { Effect, Ledger }
import ./search { Timing }

// A measurement can take as long as a whole schedule, and milestones often share the stretch of a
// chain that it's about. So each stretch has a number, under which its measurements are kept.
pub type Measurements {
  stretches: Map<Stretch, Int> = Map(),
  lengths: Map<Question, Lengths> = Map(),
}

pub fn Measurements.new() -> Measurements { Measurements {} }

// A chain up to this task. `before` is the number of the stretch without it, or 0.
data Stretch { before: Int, last: Name }

// The baseline's revision only matters if the edit may have dropped a task.
data Question { stretch: Int, revision: Int, baseline: Int? }

// The working days from the project's start to a task's end, just before an edit and just after.
data Lengths { before: Int, after: Int }

// Notes how far the chain ran before each of these edits changed its dependencies, and after.
pub fn Measurements.note_links(
  edit self,
  evidence: Evidence,
  cuts: Cuts,
  chain: [Name],
  edits: Set<Int>,
  since: Baseline,
  edit ledger: Ledger,
) {
  places = Map.of_pairs(List.filled_by(chain.size, at => (chain[at], at)))
  Wiring { changed, backward } = wiring_of(evidence, cuts, chain, places, edits, since)
  if changed.is_empty() { return }

  stretches = @number_stretches(chain)
  for revision, links in changed {
    last = links.map(it => max(it.task, it.after else 0)).max() else panic("it changed a link")
    baseline = if links.any(it => it.after is none) { some(since.revision) } else { none }
    question = Question { stretch: stretches[last], revision, baseline }
    lengths = @lengths.get_or_insert_by(question, () => {
      first = first_affected(links, backward, ledger.first_task(revision) else chain.size)
      var rewiring = Rewiring { evidence, cuts, since, places, revision, first }
      rewiring.measure(links.map(it => chain[it.task]))
    })

    ledger.note(revision, Effect { part: :links, days: lengths.after })
    ledger.note(revision, Effect { part: :links, days: -lengths.before })
  }
}

// The number of the stretch that ends at each place.
fn Measurements.number_stretches(edit self, chain: [Name]) -> List<Int> {
  var numbers = List<Int>()
  for name in chain {
    next = @stretches.size + 1
    stretch = Stretch { before: numbers.last() else 0, last: name }
    numbers.push(@stretches.get_or_insert(stretch, next))
  }

  numbers
}

// A dependency of one of the chain's tasks, by their places. `after` is none if it's off the chain.
data Link { task: Int, after: Int? }

data Wiring {
  changed: Map<Int, List<Link>> = Map(),  // by the revision that added or removed them
  backward: List<Link> = [],              // those that once ran against the chain's order
}

fn wiring_of(
  evidence: Evidence,
  cuts: Cuts,
  chain: [Name],
  places: Map<Name, Int>,
  edits: Set<Int>,
  since: Baseline,
) -> Wiring {
  var wiring = Wiring {}
  for at, name in chain {
    for earlier in ever_waited_for(evidence, cuts, name) {
      link = Link { task: at, after: places.get(earlier) }
      if link.after is some(after) and after > at { wiring.backward.push(link) }
      for write in evidence.past.writes_since(:link(name, earlier), since.revision) {
        revision = write.stamp.revision
        if edits.has(revision) { wiring.changed.get_or_insert(revision, []).push(link) }
      }
    }
  }

  wiring
}

// Every task that this one waits for, or once did.
fn ever_waited_for(evidence: Evidence, cuts: Cuts, name: Name) -> Set<Name> {
  now = evidence.schedule.plan.tasks.get(name)?.after else []
  (cuts.links.get(name) else Set()).union(Set.of(now))
}

// The first place that an edit could have moved. It changed these links, and the task at `retimed`.
fn first_affected(changed: [Link], backward: [Link], retimed: Int) -> Int {
  var first = retimed
  for link in changed {
    first = min(first, min(link.task, link.after else link.task))
  }

  for link in reverse backward {
    if link.after is some(after) and link.task < first <= after { first = link.task }
  }

  first
}

// One edit that's being measured on one chain.
type Rewiring {
  evidence: read Evidence,
  cuts: read Cuts,
  since: read Baseline,
  places: read Map<Name, Int>,
  revision: Int,
  first: Int,                           // The tasks before this place are the same either way.
  ends: Map<(Name, Int), Int> = Map(),  // what `end_at` has returned, by its arguments
}

// Of the tasks whose dependencies the edit changed, measures the one that it left last.
fn Rewiring.measure(edit self, tasks: [Name]) -> Lengths {
  opens = @opens()
  lengths = tasks.map(name => Lengths {
    before: @end_at(name, @revision - 1) - opens,
    after: @end_at(name, @revision) - opens,
  })

  lengths.max_by(it => (it.after, -it.before)) else panic("a rewiring has a task")
}

fn Rewiring.opens(self) -> Int {
  @evidence.schedule.calendar.position(@evidence.schedule.plan.start)
}

// Where a task ended with a revision's dependencies.
fn Rewiring.end_at(edit self, name: Name, revision: Int) -> Int {
  if @places.get(name) is some(at) and at < @first { return @evidence.position_after(name) }
  if @ends.get((name, revision)) is some(end) { return end }

  Timing { opens, days } = @timing_of(name)
  var start = opens
  for earlier in @counted_before(name, revision) {
    // allow(may-not-terminate): No revision had a cycle, and a plan has 1,000 tasks at most.
    start = max(start, @end_at(earlier, revision))
  }

  @ends[(name, revision)] = start + days
  start + days
}

// What a task waited for at a revision, among the chain's own tasks and those that the edit
// dropped.
fn Rewiring.counted_before(self, name: Name, revision: Int) -> List<Name> {
  past = @evidence.past
  is_first = @places.get(name) == 0
  var on_chain = List<Name>(), dropped = List<Name>()

  // What's dropped was never on this chain if the task still starts as it did.
  var starts_alike = is_first and @evidence.schedule.plan.tasks[name].actual_start is not none
  for earlier in ever_waited_for(@evidence, @cuts, name) {
    link = Fact.link(name, earlier)
    if past.value_at(link, revision) is none { continue }
    is_left = revision == @revision or past.value_at(link, @revision) is not none
    is_on_chain = @places.has(earlier)
    if is_left and (is_on_chain or is_first) { starts_alike = true }
    if is_on_chain {
      on_chain.push(earlier)
    } else if not is_left and past.value_at(link, @since.revision) is not none {
      dropped.push(earlier)
    }
  }

  if starts_alike { on_chain } else { on_chain + dropped }
}

// A task's timing before the edit, since what that did to it has been noted. One on the chain also
// has any days that it has gained since, and one that was dropped has no more than at the baseline.
fn Rewiring.timing_of(self, name: Name) -> Timing {
  setting = Setting { opens: @opens(), is_held_back: true }
  var timing = timing_at(@evidence, name, @revision - 1, setting)
  at = @places.get(name) else return Timing {
    ..timing,
    days: min(timing.days, @since.tasks.get(name)?.working_days else 0),
  }

  // A new dependency can take the blame off a late start, so it isn't let off by that start.
  if at > 0 and @evidence.past.value_at(:actual_start(name), @revision - 1) is not none {
    timing.opens = setting.opens
  }

  if timing.days == 0 { return timing }
  days_then = timing_at(@evidence, name, @revision, setting).days
  Timing { ..timing, days: timing.days + max(@evidence.schedule.working_days(name) - days_then, 0) }
}
