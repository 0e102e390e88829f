// Blames the delays on other chains than the one that sets a milestone's date. This says what
// undoing each task's delays would give, and search.stet finds the chains that would still be late.
part of inquiry

// Blames the edits since a baseline that delayed the other late chains. `chain` sets the date, and
// runs from the milestone backward. `main` has what was found on it.
fn Inquiry.look_beside(
  edit self,
  milestone: Name,
  chain: [Name],
  since: Baseline,
  edit main: Trail,
) -> Trail {
  calendar = calendar_without_new_holidays(@evidence, since)
  var stages = @outline.stages(milestone, since, calendar, main.harmless_at is not none)
  @outline.keep_unnamed_links(edit stages, chain, it => main.causes.has(it))
  limit = search.limit_for(stages)
  regained = @evidence.holidays.count(it => {
    calendar.position(it.day) < limit and not calendar.is_day_off(it.day)
  })

  var trail = Trail { harmless_at: main.harmless_at, elsewhere: Set.of(main.causes.keys()) }
  excused = main.take_excused(@evidence)
  whole = @look_behind(chain, excused, limit - regained, since, edit trail)
  @weigh(() => whole, since, edit trail)

  first = [@outline.milestone_place()] + whole.map(name => @outline.places[name])
  kept = @places_of(excused.union(trail.take_excused(@evidence)))
  search.for_late_chains(stages, first, kept, limit, late => {
    @blame_late(milestone, late, since, edit trail)
    @places_of(trail.take_excused(@evidence))
  })

  trail
}

fn Inquiry.places_of(self, names: Set<Name>) -> Set<Int> {
  Set.of(names.map(it => @outline.places[it]))
}

// Follows a chain back past each late start, if it would still end after `limit` had the task
// started as soon as it could. Every other delay counts toward that, so `limit` is a position in
// the schedule's own calendar. A start that's excused has been made up for, and so counts as
// prompt.
fn Inquiry.look_behind(
  self,
  take chain: List<Name>,
  excused: Set<Name>,
  limit: Int,
  since: Baseline,
  edit trail: Trail,
) -> List<Name> {
  var end = @evidence.position_after(chain[0])
  loop {
    name = chain[chain.size - 1]
    if not has_late_start(@evidence, name, since) { return chain }
    if not excused.has(name) {
      end -= days_idle(@evidence, name)
      if end <= limit { return chain }
    }

    (ready, start) = (@evidence.schedule.ready(name), @evidence.schedule.dates[name].start)
    trail.add(delays.of_holidays(@evidence, ready, start, since), @evidence, @room)
    earlier = waited_for(@evidence, name, since) else return chain
    trail.add(delays.of_link(@evidence, name, earlier, since), @evidence, @room)
    before = chain_behind(@evidence, earlier, since, since)
    trail.add(delays.on_chain(@evidence, before, is_whole: false, since), @evidence, @room)
    chain += before
  }
}

// Blames the delays on a chain, apart from those that it shares with an earlier one.
fn Inquiry.blame_late(edit self, milestone: Name, late: Late, since: Baseline, edit trail: Trail) {
  var found = List<Delay>()
  for (stage, after) in late.links {
    if stage == @outline.milestone_place() { continue }
    found += delays.of_link(@evidence, @outline.name_at(stage), @outline.name_at(after), since)
  }

  for place in late.stages {
    name = @outline.name_at(place)
    found += delays.of_task(@evidence, name, is_last: place == late.chain[1], since)
    if place == late.chain.last() { found += delays.before_chain(@evidence, name, since) }
  }

  trail.add(found, @evidence, @room)
  schedule = @evidence.schedule
  @weigh(() => {
    names = schedule.dates.keys()
    late.chain[1..].map(place => names[place])
  }, since, edit trail)

  link = Fact.milestone_link(milestone, @outline.name_at(late.chain[1]))
  trail.add_unweighed(culprits.adding_link(@evidence, link, since))
}
