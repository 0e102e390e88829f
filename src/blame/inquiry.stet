// Which earlier edits share the blame for a late milestone.
//
// This walks back along the chain of tasks that sets the milestone's date, and looks for what has
// made that chain longer since the milestone was promised. An edit that has been undone isn't
// named. Nor is one that's off the chain, unless beside.stet finds that its own would be late too.
// The tasks before a late start count as such a chain. On each, weigh.stet then lets off an edit
// that took as much off it as it added.
//
// If the held edit was harmless on its base, a second walk looks for what has gone wrong since
// then.
part beside

import ../history { Baseline, Fact, Stamp }
import ../plan { Name }
import ./chain { chain_behind, days_idle, has_late_start, last_task, waited_for }
import ./culprits
import ./delays { Delay }
import ./evidence { Evidence }
import ./search { Late }
import ./stages { Outline, calendar_without_new_holidays }
import ./weigh { Scales }

pub data Blame { chain: List<Name>, causes: List<Cause> }

// An edit, and the first task on the chain that it delayed, or else the first on another chain. It
// has none if it only changed holidays or the promise.
pub data Cause { stamp: Stamp, task: Name? }

// Fifty milestones could each name 100,000 edits, which is too much to store or send. So once an
// inquiry has named this many, it leaves out other chains, and the rises in finished tasks.
const max_causes = 200_000

// Milestones often share most of their chains, so one inquiry serves them all.
pub type Inquiry {
  evidence: read Evidence,
  scales: Scales,
  outline: Outline,
  room: Int = max_causes,  // less those that have been named
}

pub fn Inquiry.new(evidence: Evidence) -> Inquiry {
  Inquiry { evidence, scales: Scales(evidence), outline: Outline(evidence) }
}

// What has been found for one milestone. Each cause is kept under its revision, with the rank of
// the earliest-starting task that it's blamed for.
type Trail {
  harmless_at: Int?,            // the held edit's base, if it was harmless there
  elsewhere: Set<Int> = Set(),  // the edits that another trail has named
  causes: Map<Int, Int?> = Map(),
  doubts: List<Int> = [],         // the causes that are still to be weighed
  delays: List<(Int, Int)> = [],  // each task's rank, with an edit that was blamed for it
}

// `foreseen` is what the edit would have made of its base, if that would have kept this promise.
pub fn Inquiry.trace(edit self, milestone: Name, promised: Baseline, foreseen: Baseline?) -> Blame {
  var trail = Trail { harmless_at: foreseen?.revision }
  var chain = @walk(milestone, promised, promised, edit trail)
  if foreseen is some(baseline) {
    from_base = @walk(milestone, baseline, promised, edit trail)
    if from_base.size > chain.size { chain = from_base }
  }

  // Other chains are judged against whichever baseline goes back further.
  since = if foreseen is some(base) and base.revision < promised.revision { base } else { promised }
  others = @look_beside(milestone, chain, since, edit trail)

  var causes = trail.found(@evidence)
  for revision, cause in take others.found(@evidence) {
    if causes.size >= @room { break }
    if causes.get(revision)?.task is none { causes[revision] = cause }
  }

  @room -= causes.size
  Blame { chain: chain.reversed(), causes: causes.values().sorted_by(it => it.stamp.revision) }
}

// Blames the edits since a baseline that have made the chain longer, or the promise harder to keep.
// `promised` settles ties, so that every walk follows the same chain. Returns as much of that as it
// went through, from the milestone backward.
fn Inquiry.walk(
  edit self,
  milestone: Name,
  since: Baseline,
  promised: Baseline,
  edit trail: Trail,
) -> List<Name> {
  last = last_task(@evidence, milestone, promised)
  chain = chain_behind(@evidence, last, since, promised)
  trail.add(delays.on_chain(@evidence, chain, is_whole: true, since), @evidence, @room)
  @weigh(() => chain, since, edit trail)
  trail.add_unweighed(culprits.tightening_promise(@evidence, milestone, since))
  trail.add_unweighed(culprits.adding_link(@evidence, :milestone_link(milestone, last), since))
  chain
}

// Of the tasks that have been blamed since the last call, those whose edits were all let off.
fn Trail.take_excused(edit self, evidence: Evidence) -> Set<Name> {
  delays = replace(edit @delays, [])
  named = Set.of(delays.filter(it => @causes.has(it.1)).map(it => it.0))
  Set.of(delays.filter(it => not named.has(it.0)).map(it => evidence.by_start[it.0]))
}

fn Trail.add(edit self, found: [Delay], evidence: Evidence, room: Int) {
  for delay in found {
    rank = delay.task.map(name => evidence.ranks[name])
    for revision in delay.edits {
      if delay.is_optional and @causes.size >= room { break }
      if not @causes.has(revision) { @doubts.push(revision) }
      edit first = @causes.get_or_insert(revision, none)
      at = rank else continue
      first = min(first else at, at)
      @delays.push((at, revision))
    }
  }
}

fn Trail.add_unweighed(edit self, edits: [Int]) {
  for revision in edits { _ = @causes.get_or_insert(revision, none) }
}

fn Trail.found(self, evidence: Evidence) -> Map<Int, Cause> {
  Map.of_pairs(@causes.map((revision, at) => {
    (
      revision,
      Cause { stamp: evidence.past.stamp(revision), task: at.map(i => evidence.by_start[i]) },
    )
  }))
}

// Decides on the edits that have just been blamed for a chain, which runs from the milestone
// backward. It's only listed if that's needed, since a plan can have thousands of long chains.
fn Inquiry.weigh(edit self, backward: fn() -> List<Name>, since: Baseline, edit trail: Trail) {
  doubts =
    replace(edit trail.doubts, []).filter(it => @scales.cuts.may_excuse(it, trail.harmless_at))
  if doubts.is_empty() { return }
  excused = @scales.let_off(Set.of(doubts), backward(), since, it => {
    trail.causes.has(it) or trail.elsewhere.has(it)
  })

  for revision in excused { _ = trail.causes.swap_remove(revision) }
}
