// Blames the delays on other chains than the one that sets a milestone's date: the tasks before a
// late start, and each chain that would still be late with the named delays undone.
import ../calendar { Calendar }
import ../history { Baseline, Fact }
import ../plan { Name }
import ./chain { chain_behind, days_idle, has_late_start, waited_for }
import ./culprits
import ./delays { Delay, Trail }
import ./evidence { Evidence }
import ./findings { Findings }
import ./search { Late }
import ./stages { Outline, calendar_without_new_holidays }
import ./weigh { Scales }

// One milestone's other chains, and the baseline that they're judged against.
pub data OtherChains {
  evidence: read Evidence,
  outline: read Outline,
  milestone: Str,
  since: read Baseline,
}

// `main` is the chain that sets the date, and `named` has what was found on it.
pub fn OtherChains.judge(self, main: Trail, named: Findings, edit scales: Scales) -> Findings {
  calendar = calendar_without_new_holidays(@evidence, @since)
  var stages = @outline.stages(@milestone, @since, calendar, named.harmless_at is not none)
  @outline.keep_unnamed_links(edit stages, main.chain, it => named.has(it))
  limit = search.limit_for(stages)
  var findings = named.for_other_chains()

  excused = named.excused_tasks(main.delays)
  Trail { chain, delays } =
    @behind_late_starts(main.chain, excused, @in_own_calendar(limit, calendar))
  heard = findings.judge(delays, () => chain, @since, edit scales)

  first = [@outline.milestone_place()] + chain.map(name => @outline.places[name])
  kept = @places_of(excused.union(findings.excused_tasks(heard)))
  search.for_late_chains(stages, first, kept, limit, late => {
    @places_of(@judge_late(late, edit findings, edit scales))
  })

  findings
}

fn OtherChains.places_of(self, names: Set<Name>) -> Set<Int> {
  Set.of(names.map(it => @outline.places[it]))
}

// Takes a position from a calendar that lacks the new holidays to the schedule's own.
fn OtherChains.in_own_calendar(self, position: Int, calendar: Calendar) -> Int {
  position - @evidence.holidays.count(it => {
    calendar.position(it.day) < position and not calendar.is_day_off(it.day)
  })
}

// Follows a chain back past each late start, if it would still end after `limit` had the task
// started as soon as it could. Every other delay counts toward that. A start that's excused has
// been made up for, and so counts as prompt. Returns the whole chain, with just the further delays.
fn OtherChains.behind_late_starts(
  self,
  take chain: List<Name>,
  excused: Set<Name>,
  limit: Int,
) -> Trail {
  schedule = @evidence.schedule
  var found = List<Delay>(), end = @evidence.position_after(chain[0])
  loop {
    name = chain[chain.size - 1]
    if not has_late_start(@evidence, name, @since) { break }
    if not excused.has(name) {
      end -= days_idle(@evidence, name)
      if end <= limit { break }
    }

    found += delays.of_holidays(@evidence, schedule.ready(name), schedule.dates[name].start, @since)
    earlier = waited_for(@evidence, name, ties: @since) else break
    before = chain_behind(@evidence, earlier, @since, ties: @since)
    found += delays.of_link(@evidence, name, earlier, @since)
    found += delays.on_chain(@evidence, before, is_whole: false, @since)
    chain += before
  }

  Trail { chain, delays: found }
}

// Judges one late chain, and returns the tasks whose delays nobody was named for.
fn OtherChains.judge_late(
  self,
  late: Late,
  edit findings: Findings,
  edit scales: Scales,
) -> Set<Name> {
  places = late.chain[1..]  // The first is the milestone's.
  heard = findings.judge(
    @delays_on(late),
    () => places.map(place => @outline.name_at(place)),
    @since,
    edit scales,
  )

  link = Fact.milestone_link(@milestone, @outline.name_at(places[0]))
  findings.add_unweighed(culprits.adding_link(@evidence, link, @since))
  findings.excused_tasks(heard)
}

// The delays on a late chain, apart from those that it shares with an earlier one.
fn OtherChains.delays_on(self, late: Late) -> List<Delay> {
  var found = List<Delay>()
  for (place, after) in late.links {
    if place == @outline.milestone_place() { continue }
    found += delays.of_link(@evidence, @outline.name_at(place), @outline.name_at(after), @since)
  }

  for place in late.stages {
    name = @outline.name_at(place)
    found += delays.of_task(@evidence, name, is_last: place == late.chain[1], @since)
    if place == late.chain.last() { found += delays.before_chain(@evidence, name, @since) }
  }

  found
}
