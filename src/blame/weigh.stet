// Weighs each edit whole, and lets off one that took as much off a chain as it added.
part of inquiry

// Decides on the edits that have just been blamed for a chain, which runs from the milestone
// backward. It's only listed if that's needed, since a plan can have thousands of long chains.
fn Inquiry.weigh(edit self, backward: fn() -> List<Name>, since: Baseline, edit trail: Trail) {
  doubts = Set.of(
    replace(edit trail.doubts, []).filter(revision => @cuts.may_excuse(revision, trail.harmless_at))
  )
  if doubts.is_empty() { return }

  chain = backward().reversed()
  var ledger = Ledger()
  for at in 0..chain.size { effects.note_task(@evidence, chain, at, since, edit ledger) }
  @note_links(chain, doubts, since, edit ledger)
  effects.note_holidays(@evidence, @cuts, chain, since, edit ledger)
  for revision in ledger.balanced(it => trail.causes.has(it) or trail.elsewhere.has(it)) {
    if doubts.has(revision) { _ = trail.causes.swap_remove(revision) }
  }
}

// An edit that changed a chain's dependencies.
type Rewiring {
  revision: Int,
  places: Frozen<Map<Name, Int>>,  // of the chain's tasks
  first: Int,                      // The tasks before this place are the same with it or without.
  ends: Map<(Name, Int), Int> = Map(),
}

// Judging a rewiring can take as long as a whole schedule, and milestones often share the part of a
// chain that has it. So each such part has a number, under which the answer is kept.
type Judged {
  parts: Map<(Int, Name), Int> = Map(),  // by the part before its last task, and that task
  ends: Map<(Int, Int, Int?), (Int, Int)> = Map(),  // by part, edit, and baseline if that counts
}

// Notes how far the chain ran before each of these edits changed its dependencies, and after.
fn Inquiry.note_links(
  edit self,
  chain: [Name],
  doubts: Set<Int>,
  since: Baseline,
  edit ledger: Ledger,
) {
  places = Frozen.of(Map.of_pairs(List.filled_by(chain.size, at => (chain[at], at))))

  // Each link has the places of its two tasks, or the first twice if the second is off the chain.
  var rewired = Map<Int, List<(Int, Int)>>(), backward = List<(Int, Int)>()
  for at, name in chain {
    for earlier in @ever_after(name) {
      other = places.get(earlier) else at
      if other > at { backward.push((at, other)) }
      for write in @evidence.past.writes_since(:link(name, earlier), since.revision) {
        revision = write.stamp.revision
        if doubts.has(revision) { rewired.get_or_insert(revision, []).push((at, other)) }
      }
    }
  }

  if rewired.is_empty() { return }
  var parts = List<Int>()
  for name in chain {
    next = @judged.parts.size + 1
    parts.push(@judged.parts.get_or_insert((parts.last() else 0, name), next))
  }

  for revision, links in rewired {
    var first = chain.size, last = 0
    for (at, other) in links {
      first = min(first, min(at, other))
      last = max(last, max(at, other))
    }

    first = min(first, ledger.first_task(revision) else first)
    for (at, other) in reverse backward {
      if at < first <= other { first = at }
    }

    may_drop = links.any(it => it.0 == it.1)
    key = (parts[last], revision, if may_drop { some(since.revision) } else { none })
    if not @judged.ends.has(key) {
      tasks = links.map(it => chain[it.0])
      @judged.ends[key] = @ends_of(tasks, since, Rewiring { revision, places, first })
    }

    (before, after) = @judged.ends[key]
    ledger.note(revision, Effect { part: :links, days: after })
    ledger.note(revision, Effect { part: :links, days: -before })
  }
}

// Of the tasks that an edit rewired, takes the one that it left last. Returns the working days from
// the project's start to its end, before the edit and after.
fn Inquiry.ends_of(self, tasks: [Name], since: Baseline, take rewiring: Rewiring) -> (Int, Int) {
  opens = @evidence.schedule.calendar.position(@evidence.schedule.plan.start)
  revision = rewiring.revision
  ends = tasks.map(name => {
    before = @end_at(name, revision - 1, since, edit rewiring)
    (before - opens, @end_at(name, revision, since, edit rewiring) - opens)
  })

  ends.max_by(((before, after)) => (after, -before)) else panic("a rewiring has a task")
}

// Every task that this one waits for, or once did.
fn Inquiry.ever_after(self, name: Name) -> Set<Name> {
  (@cuts.links.get(name) else Set()).union(
    Set.of(@evidence.schedule.plan.tasks.get(name)?.after else [])
  )
}

// Where a task ended with a revision's dependencies. Only the chain's own tasks count, and those
// that the edit dropped from it.
fn Inquiry.end_at(
  self,
  name: Name,
  revision: Int,
  since: Baseline,
  edit rewiring: Rewiring,
) -> Int {
  place = rewiring.places.get(name)
  if place is some(at) and at < rewiring.first { return @evidence.position_after(name) }
  if rewiring.ends.get((name, revision)) is some(end) { return end }

  var on_chain = List<Name>(), dropped = List<Name>()

  // What's dropped was never on this chain if the task still starts as it did.
  var starts_alike = place == 0 and @evidence.schedule.plan.tasks[name].actual_start is not none
  for earlier in @ever_after(name) {
    link = Fact.link(name, earlier)
    if @evidence.past.value_at(link, revision) is none { continue }
    is_left =
      revision == rewiring.revision or @evidence.past.value_at(link, rewiring.revision) is not none
    is_on_chain = rewiring.places.has(earlier)
    if is_left and (is_on_chain or place == 0) { starts_alike = true }
    if is_on_chain {
      on_chain.push(earlier)
    } else if not is_left and @evidence.past.value_at(link, since.revision) is not none {
      dropped.push(earlier)
    }
  }

  Timing { opens, days } = @rewired_timing(name, rewiring, since)
  var start = opens
  for earlier in if starts_alike { on_chain } else { on_chain + dropped } {
    // allow(may-not-terminate): No revision had a cycle, and a plan has 1,000 tasks at most.
    start = max(start, @end_at(earlier, revision, since, edit rewiring))
  }

  rewiring.ends[(name, revision)] = start + days
  start + days
}

// A task's timing before the edit, since what that did to it has been noted. One on the chain also
// has any days that it has gained since, and one that was dropped has no more than at the baseline.
fn Inquiry.rewired_timing(self, name: Name, rewiring: Rewiring, since: Baseline) -> Timing {
  setting = Setting {
    opens: @evidence.schedule.calendar.position(@evidence.schedule.plan.start),
    is_held_back: true,
  }

  var timing = timing_at(@evidence, name, rewiring.revision - 1, setting)
  at = rewiring.places.get(name) else return Timing {
    ..timing,
    days: min(timing.days, since.tasks.get(name)?.working_days else 0),
  }

  // A new dependency can take the blame off a late start, so it isn't let off by that start.
  if at > 0 and @evidence.past.value_at(:actual_start(name), rewiring.revision - 1) is not none {
    timing.opens = setting.opens
  }

  if timing.days == 0 { return timing }
  gained = @evidence.schedule.working_days(name)
    - timing_at(@evidence, name, rewiring.revision, setting).days
  Timing { ..timing, days: timing.days + max(gained, 0) }
}
