// Weighs each edit whole, and lets off one that took as much off a chain as it added.
part of inquiry

// What the edits have ever taken away, which the plan no longer shows.
type Cuts {
  edits: Map<Int, Bool> = Map(),  // by revision, with whether the held edit overrides such a cut
  holidays: Set<Day> = Set(),
  links: Map<Name, Set<Name>> = Map(),
}

fn Cuts.new(evidence: Evidence) -> Cuts {
  var cuts = Cuts {}
  for fact, writes in evidence.past.writes {
    revisions = writes.filter_map(it => if is_cut(fact, it) { it.stamp.revision } else { none })
    if revisions.is_empty() { continue }
    is_overridden = is_overridden_by(evidence, fact)
    for revision in revisions {
      edit was_overridden = cuts.edits.get_or_insert(revision, false)
      if is_overridden { was_overridden = true }
    }

    if fact is :holiday(day) { cuts.holidays.add(day) }
    if fact is :link(name, after) { cuts.links.get_or_insert(name, Set()).add(after) }
  }

  cuts
}

fn is_cut(fact: Fact, write: Write) -> Bool {
  match fact {
    :actual_start(_) | :actual_finish(_) => true  // Either may be early.
    :promised(_) | :milestone_link(_, _) => false
    else => write.to is not some(to) or (write.from is some(from) and to < from)
  }
}

// A task's estimate and its recorded dates each decide what the others gain.
fn is_overridden_by(evidence: Evidence, fact: Fact) -> Bool {
  facts: List<Fact> = if fact is :duration(name) | :actual_start(name) | :actual_finish(name) {
    timing_facts(name)
  } else {
    [fact]
  }

  facts.any(it => evidence.is_said(it))
}

fn timing_facts(name: Name) -> List<Fact> {
  [:duration(name), :actual_start(name), :actual_finish(name)]
}

// The working days that an edit added to one part of a chain, or took off it if they're negative.
// `is_recorded` says that it did so by changing a recorded date.
type Effect { part: Part, days: Int, is_recorded: Bool }

// A task is given by its place in the chain.
type Part = start(Int) | work(Int) | holiday(Day) | links

// Each edit's effects, by its revision.
type Ledger = Map<Int, List<Effect>>

fn note(edit ledger: Ledger, revision: Int, part: Part, days: Int, is_recorded: Bool = false) {
  ledger.get_or_insert(revision, []).push(Effect { part, days, is_recorded })
}

// Decides on the edits that have just been blamed for a chain, which runs from the milestone
// backward. It's only listed if that's needed, since a plan can have thousands of long chains.
fn Inquiry.weigh(edit self, backward: fn() -> List<Name>, since: Baseline, edit trail: Trail) {
  doubts = Set.of(replace(edit trail.doubts, []).filter(revision => @may_excuse(revision, trail)))
  if doubts.is_empty() { return }

  chain = backward().reversed()
  var ledger = Ledger()
  for at in 0..chain.size { @note_task(chain, at, since, edit ledger) }
  @note_links(chain, doubts, since, edit ledger)
  @note_holidays(chain, since, edit ledger)
  for revision in balanced(ledger, it => trail.causes.has(it) or trail.elsewhere.has(it)) {
    if doubts.has(revision) { _ = trail.causes.swap_remove(revision) }
  }
}

// If the held edit was harmless on a base from before a cut, and overrides it, the cut gains
// nothing.
fn Inquiry.may_excuse(self, revision: Int, trail: Trail) -> Bool {
  is_overridden = @cuts.edits.get(revision) else return false
  not (is_overridden and trail.harmless_at is some(base) and base < revision)
}

// The blamed edits that took as much off as they added. The days that an unnamed edit added pass to
// the one that cuts them or changes their recorded date, or else moving them would clear both
// edits.
fn balanced(ledger: Ledger, is_blamed: fn(Int) -> Bool) -> List<Int> {
  var found = List<Int>(), unnamed = Map<Part, Int>()
  for revision in ledger.keys().sorted() {
    var effects = copy ledger[revision]
    for edit effect in effects {
      edit days = unnamed.get(effect.part) else continue
      passed = if effect.is_recorded { days } else { min(days, max(-effect.days, 0)) }
      days -= passed
      effect.days += passed
    }

    var total = effects.sum(it => it.days)
    if is_blamed(revision) {
      if total <= 0 and effects.any(it => it.days > 0) { found.push(revision) }
      continue
    }

    for effect in effects {
      left = min(effect.days, total)
      if left <= 0 { continue }
      unnamed.get_or_insert(effect.part, 0) += left
      total -= left
    }
  }

  // Days that are left over may have reversed a cut, so nothing that shares their part is let off.
  found.filter(revision => ledger[revision].all(it => (unnamed.get(it.part) else 0) == 0))
}

// Notes what each edit did to a task's length, and to its start unless that follows from the chain.
fn Inquiry.note_task(self, chain: [Name], at: Int, since: Baseline, edit ledger: Ledger) {
  schedule = @evidence.schedule
  name = chain[at]
  is_held_back = schedule.is_set_by_status_date(name)
  var facts = timing_facts(name)
  if is_held_back { facts.push(:status_date) }

  var revisions = Set<Int>()
  for fact in facts {
    for write in @evidence.past.writes_since(fact, since.revision) {
      revisions.add(write.stamp.revision)
    }
  }

  if revisions.is_empty() { return }

  due = @due_to_start(name, since)
  has_own_start = at == 0 or days_idle(@evidence, name) > 0
  var setting = Setting {
    opens: 0,
    is_held_back,
    absorbed: absorbed_holidays(@evidence, name, since),
  }

  for revision in revisions {
    (old_start, start) = @values_around(:actual_start(name), revision)
    (old_finish, finish) = @values_around(:actual_finish(name), revision)

    // Recording a start gains no time unless it's before the project's.
    setting.opens = match start else old_start {
      some(day) => min(due, schedule.calendar.position(max(day, schedule.plan.start)))
      none => due
    }

    (was, now) = (@timing_at(name, revision - 1, setting), @timing_at(name, revision, setting))

    if has_own_start and (now.opens != was.opens or start != old_start) {
      note(
        edit ledger,
        revision,
        :start(at),
        now.opens - was.opens,
        is_recorded: start != old_start,
      )
    }

    var days = now.days - was.days
    if finish is some(day) {
      if finish == old_finish {
        days = max(days, 0)  // A later start doesn't bring a recorded finish forward.
      } else if at == chain.size - 1 and schedule.calendar.is_day_off(day) {
        days += 1  // A finish on a day off does move the milestone.
      }
    }

    note(edit ledger, revision, :work(at), days, is_recorded: finish != old_finish)
  }
}

// The position from which a task's start counts as lost time.
fn Inquiry.due_to_start(self, name: Name, since: Baseline) -> Int {
  schedule = @evidence.schedule
  (ready, start) = (schedule.ready(name), schedule.dates[name].start)
  planned = since.tasks.get(name)?.start else schedule.plan.start

  // A status date hides the delays before it, and so answers for them.
  if schedule.is_set_by_status_date(name) {
    first = min(ready, planned)
    return schedule.calendar.position(first) - @evidence.new_holidays(first, start, since).size
  }

  schedule.calendar.position(max(ready, min(start, planned)))
}

// A fact's values just before the edit that made a revision, and just after.
fn Inquiry.values_around(self, fact: Fact, revision: Int) -> (Int?, Int?) {
  (@evidence.past.value_at(fact, revision - 1), @evidence.past.value_at(fact, revision))
}

// What a task's timing depends on, besides its own estimate and recorded dates.
type Setting {
  opens: Int,                  // where it begins if it has no start on record
  is_held_back: Bool,          // whether the status date counts
  absorbed: Set<Day> = Set(),  // holidays that count as days that it used
}

// A task's timing at a revision, in the schedule's own calendar.
fn Inquiry.timing_at(self, name: Name, revision: Int, setting: Setting) -> Timing {
  calendar = @evidence.schedule.calendar
  start = @evidence.past.value_at(:actual_start(name), revision)
  opens = if start is some(day) { calendar.position(day) } else { setting.opens }
  if start is some(first)
      and @evidence.past.value_at(:actual_finish(name), revision) is some(last) {
    absorbed = setting.absorbed.count(day => first <= day <= last)
    return Timing { opens, days: calendar.days_between(first, last + 1) + absorbed }
  }

  timing = Timing { opens, days: @evidence.estimate_at(name, revision) }
  if setting.is_held_back and @evidence.past.value_at(:status_date, revision) is some(status) {
    return held_back(timing, calendar.position(status), has_started: start is not none)
  }

  timing
}

// Notes each holiday that was added or removed while the chain runs. Removing one gains nothing
// once its task has finished, unless it's only being moved within that task.
fn Inquiry.note_holidays(self, chain: [Name], since: Baseline, edit ledger: Ledger) {
  schedule = @evidence.schedule
  first = if schedule.is_set_by_status_date(chain[0]) {
    first_day(@evidence, chain[0], since)
  } else {
    schedule.plan.tasks[chain[0]].actual_start else schedule.plan.start
  }

  var absorbed = Set<Day>()
  for name in chain { absorbed.add_all(absorbed_holidays(@evidence, name, since)) }
  for day in @cuts.holidays.union(Set.of(schedule.plan.holidays)) {
    if day < first or is_weekend(day) or absorbed.has(day) { continue }
    name = chain.get(chain.partition_point(it => schedule.dates[it].finish < day)) else continue
    for write in @evidence.past.writes_since(:holiday(day), since.revision) {
      revision = write.stamp.revision
      if write.to is not none {
        note(edit ledger, revision, :holiday(day), 1)
      } else if @evidence.past.value_at(:actual_finish(name), revision - 1) is none
          or @evidence.new_holidays(
            schedule.dates[name].start,
            schedule.dates[name].finish + 1,
            since,
          ).any(it => it.added.revision == revision) {
        note(edit ledger, revision, :holiday(day), -1)
      }
    }
  }
}

// An edit that changed a chain's dependencies.
type Rewiring {
  revision: Int,
  places: Frozen<Map<Name, Int>>,  // of the chain's tasks
  first: Int,                      // The tasks before this place are the same with it or without.
  ends: Map<(Name, Int), Int> = Map(),
}

// Judging a rewiring can take as long as a whole schedule, and milestones often share the part of a
// chain that has it. So each such part has a number, under which the answer is kept.
type Judged {
  parts: Map<(Int, Name), Int> = Map(),  // by the part before its last task, and that task
  ends: Map<(Int, Int, Int?), (Int, Int)> = Map(),  // by part, edit, and baseline if that counts
}

// Notes how far the chain ran before each of these edits changed its dependencies, and after.
fn Inquiry.note_links(
  edit self,
  chain: [Name],
  doubts: Set<Int>,
  since: Baseline,
  edit ledger: Ledger,
) {
  places = Frozen.of(Map.of_pairs(List.filled_by(chain.size, at => (chain[at], at))))

  // Each link has the places of its two tasks, or the first twice if the second is off the chain.
  var rewired = Map<Int, List<(Int, Int)>>(), backward = List<(Int, Int)>()
  for at, name in chain {
    for earlier in @ever_after(name) {
      other = places.get(earlier) else at
      if other > at { backward.push((at, other)) }
      for write in @evidence.past.writes_since(:link(name, earlier), since.revision) {
        revision = write.stamp.revision
        if doubts.has(revision) { rewired.get_or_insert(revision, []).push((at, other)) }
      }
    }
  }

  if rewired.is_empty() { return }
  var parts = List<Int>()
  for name in chain {
    next = @judged.parts.size + 1
    parts.push(@judged.parts.get_or_insert((parts.last() else 0, name), next))
  }

  for revision, links in rewired {
    var first = chain.size, last = 0
    for (at, other) in links {
      first = min(first, min(at, other))
      last = max(last, max(at, other))
    }

    for effect in ledger.get(revision) else [] {
      if effect.part is :start(at) | :work(at) { first = min(first, at) }
    }

    for (at, other) in reverse backward {
      if at < first <= other { first = at }
    }

    may_drop = links.any(it => it.0 == it.1)
    key = (parts[last], revision, if may_drop { some(since.revision) } else { none })
    if not @judged.ends.has(key) {
      tasks = links.map(it => chain[it.0])
      @judged.ends[key] = @ends_of(tasks, since, Rewiring { revision, places, first })
    }

    (before, after) = @judged.ends[key]
    note(edit ledger, revision, :links, after)
    note(edit ledger, revision, :links, -before)
  }
}

// Of the tasks that an edit rewired, takes the one that it left last. Returns the working days from
// the project's start to its end, before the edit and after.
fn Inquiry.ends_of(self, tasks: [Name], since: Baseline, take rewiring: Rewiring) -> (Int, Int) {
  opens = @evidence.schedule.calendar.position(@evidence.schedule.plan.start)
  revision = rewiring.revision
  ends = tasks.map(name => {
    before = @end_at(name, revision - 1, since, edit rewiring)
    (before - opens, @end_at(name, revision, since, edit rewiring) - opens)
  })

  ends.max_by(((before, after)) => (after, -before)) else panic("a rewiring has a task")
}

// Every task that this one waits for, or once did.
fn Inquiry.ever_after(self, name: Name) -> Set<Name> {
  (@cuts.links.get(name) else Set()).union(
    Set.of(@evidence.schedule.plan.tasks.get(name)?.after else [])
  )
}

// Where a task ended with a revision's dependencies. Only the chain's own tasks count, and those
// that the edit dropped from it.
fn Inquiry.end_at(
  self,
  name: Name,
  revision: Int,
  since: Baseline,
  edit rewiring: Rewiring,
) -> Int {
  place = rewiring.places.get(name)
  if place is some(at) and at < rewiring.first { return @evidence.position_after(name) }
  if rewiring.ends.get((name, revision)) is some(end) { return end }

  var on_chain = List<Name>(), dropped = List<Name>()

  // What's dropped was never on this chain if the task still starts as it did.
  var starts_alike = place == 0 and @evidence.schedule.plan.tasks[name].actual_start is not none
  for earlier in @ever_after(name) {
    link = Fact.link(name, earlier)
    if @evidence.past.value_at(link, revision) is none { continue }
    is_left =
      revision == rewiring.revision or @evidence.past.value_at(link, rewiring.revision) is not none
    is_on_chain = rewiring.places.has(earlier)
    if is_left and (is_on_chain or place == 0) { starts_alike = true }
    if is_on_chain {
      on_chain.push(earlier)
    } else if not is_left and @evidence.past.value_at(link, since.revision) is not none {
      dropped.push(earlier)
    }
  }

  Timing { opens, days } = @rewired_timing(name, rewiring, since)
  var start = opens
  for earlier in if starts_alike { on_chain } else { on_chain + dropped } {
    // allow(may-not-terminate): No revision had a cycle, and a plan has 1,000 tasks at most.
    start = max(start, @end_at(earlier, revision, since, edit rewiring))
  }

  rewiring.ends[(name, revision)] = start + days
  start + days
}

// A task's timing before the edit, since what that did to it has been noted. One on the chain also
// has any days that it has gained since, and one that was dropped has no more than at the baseline.
fn Inquiry.rewired_timing(self, name: Name, rewiring: Rewiring, since: Baseline) -> Timing {
  setting = Setting {
    opens: @evidence.schedule.calendar.position(@evidence.schedule.plan.start),
    is_held_back: true,
  }

  var timing = @timing_at(name, rewiring.revision - 1, setting)
  at = rewiring.places.get(name) else return Timing {
    ..timing,
    days: min(timing.days, since.tasks.get(name)?.working_days else 0),
  }

  // A new dependency can take the blame off a late start, so it isn't let off by that start.
  if at > 0 and @evidence.past.value_at(:actual_start(name), rewiring.revision - 1) is not none {
    timing.opens = setting.opens
  }

  if timing.days == 0 { return timing }
  gained = @evidence.schedule.working_days(name) - @timing_at(name, rewiring.revision, setting).days
  Timing { ..timing, days: timing.days + max(gained, 0) }
}
