// What the rules of blame go by: the schedule that the held edit would give, and how the plan came
// to be as it is. The held edit isn't in the history, so no rule names it.
import ../calendar { Boundary, Day, is_weekend }
import ../history { Baseline, Fact, History }
import ../plan { Change, Name }
import ../said { Topic, topics_covering, topics_of }
import ../schedule { Schedule }
import ./past { Past }

// What the held edit does comes after every revision.
pub const held_revision = Int.max_value()

pub type Evidence {
  pub readonly schedule: read Schedule,
  pub readonly past: Past,
  pub readonly holidays: List<DayOff> = [],  // in order
  pub readonly by_start: List<Name>,         // the tasks, with ties going by name
  pub readonly ranks: Map<Name, Int>,        // in that list
  ends: Map<Name, Int>,                      // for `position_after`, which every chain asks
  said: Set<Topic>,                          // by the held edit
}

// A holiday on a weekday.
pub data DayOff { day: Day, added: Addition }

// When a holiday or a dependency was added. `is_said` is whether the held edit gives it, even if
// that only restates what the plan had.
pub data Addition { revision: Int, is_said: Bool }

pub fn Addition.is_new(self, since: Baseline) -> Bool { @revision > since.revision }

// Nothing that the held edit says can be undone.
pub fn Addition.can_be_undone(self, since: Baseline) -> Bool { @is_new(since) and not @is_said }

// `schedule` has the held edit's changes.
pub fn Evidence.new(schedule: Schedule, history: History, changes: [Change]) -> Evidence {
  by_start = schedule.dates.keys().sorted_by(name => (schedule.dates[name].start, name[..]))
  ranks = Map.of_pairs(List.filled_by(by_start.size, rank => (by_start[rank], rank)))
  ends = Map.of(by_start, name => {
    (name, schedule.calendar.position(schedule.dates[name].finish + 1))
  })

  said = Set.of(changes.flat_map(topics_of))
  var evidence = Evidence { schedule, past: Past(history), by_start, ranks, ends, said }
  days = schedule.plan.holidays.filter(day => not is_weekend(day)).sorted()
  evidence.holidays = days.map(day => DayOff { day, added: evidence.addition(:holiday(day)) })
  evidence
}

// Whether the held edit gives this fact a value, even the one that it had.
pub fn Evidence.is_said(self, fact: Fact) -> Bool {
  topics_covering(fact).any(topic => @said.has(topic))
}

// `fact` is one of the schedule's holidays or dependencies.
pub fn Evidence.addition(self, fact: Fact) -> Addition {
  revision = match @past.last_write(fact) {
    some(write) if write.to is not none => write.stamp.revision
    else => held_revision
  }

  Addition { revision, is_said: @is_said(fact) }
}

// The holidays in `first..end` that have been added since a baseline.
pub fn Evidence.new_holidays(
  self,
  first: Boundary,
  end: Boundary,
  since: Baseline,
) -> List<DayOff> {
  until_end = @holidays[..@holidays.partition_point(it => it.day < end)]
  until_end[until_end.partition_point(it => it.day < first)..].filter(it => it.added.is_new(since))
}

// A task's estimate at a revision, or 0 if there was no such task.
pub fn Evidence.estimate_at(self, name: Name, revision: Int) -> Int {
  if @past.writes_since(:duration(name), revision).first() is some(next) { return next.from else 0 }
  @past.last_write(:duration(name))?.to else @schedule.plan.tasks[name].duration
}

// Where a task ends, as a position in the schedule's calendar.
pub fn Evidence.position_after(self, name: Name) -> Int { @ends[name] }
