// The edits that have been named for one milestone, as each of its chains is judged.
import ../history { Baseline, Stamp }
import ../plan { Name }
import ./delays { Delay }
import ./evidence { Evidence }
import ./weigh { Scales }

// An edit, and the first task on the chain that it delayed, or else the first on another chain. It
// has none if it only changed holidays or the promise.
pub data Cause { stamp: Stamp, task: Name? }

pub type Findings {
  room: Int,                       // how many more edits the reply may name
  pub readonly harmless_at: Int?,  // the held edit's base, if it was harmless there
  elsewhere: Set<Int> = Set(),     // those that were named for the chain that sets the date
  named: Map<Int, Int?> = Map(),   // by revision, with the rank of its earliest-starting task
}

pub fn Findings.new(room: Int, harmless_at: Int?) -> Findings { Findings { room, harmless_at } }

pub fn Findings.has(self, revision: Int) -> Bool { @named.has(revision) }

// Names the edits behind a chain's delays, apart from those that weighing lets off. One that an
// earlier chain has named stays named. Returns the delays that the reply had room for.
//
// `backward` lists the chain. It's only called if that's needed, since a plan can have thousands of
// long chains.
pub fn Findings.judge(
  edit self,
  take delays: List<Delay>,
  backward: fn() -> List<Name>,
  since: Baseline,
  edit scales: Scales,
) -> List<Delay> {
  var newcomers = List<Int>()
  for edit delay in delays {
    rank = delay.task.map(name => scales.evidence.ranks[name])
    @add(edit delay, rank, edit newcomers)
  }

  doubts = Set.of(newcomers.filter(it => scales.cuts.may_excuse(it, @harmless_at)))
  if doubts.is_empty() { return delays }
  excused = scales.let_off(doubts, backward(), since, it => @named.has(it) or @elsewhere.has(it))
  for revision in excused { _ = @named.swap_remove(revision) }
  delays
}

// Names a delay's edits, and lists those that are new. An optional delay is cut short once there's
// no room.
fn Findings.add(edit self, edit delay: Delay, rank: Int?, edit newcomers: List<Int>) {
  for at in 0..delay.edits.size {
    if delay.is_optional and @named.size >= @room { return delay.edits.truncate(at) }
    revision = delay.edits[at]
    if edit @named.get(revision) is some(first) {
      if rank is some(own) { first = min(first else own, own) }
    } else {
      @named[revision] = rank
      newcomers.push(revision)
    }
  }
}

// Names edits that changed the promise or the milestone's tasks, which weighing doesn't excuse.
pub fn Findings.add_unweighed(edit self, edits: [Int]) {
  for revision in edits { _ = @named.get_or_insert(revision, none) }
}

// The tasks that have some of these delays, but that nobody is named for.
pub fn Findings.excused_tasks(self, delays: [Delay]) -> Set<Name> {
  var delayed = Set<Name>(), answered = Set<Name>()
  for delay in delays {
    name = delay.task else continue
    if delay.edits.any(it => @named.has(it)) {
      answered.add(name)
    } else if not delay.edits.is_empty() {
      delayed.add(name)
    }
  }

  delayed.difference(answered)
}

// The other chains' findings are kept apart, so that an edit shows its task on this chain if it has
// one, and so that they're the ones that a full reply leaves out.
pub fn Findings.for_other_chains(self) -> Findings {
  Findings { room: @room, harmless_at: @harmless_at, elsewhere: Set.of(@named.keys()) }
}

pub fn Findings.add_other_chains(edit self, others: Findings) {
  for revision, rank in others.named {
    if @named.size >= @room { break }
    edit own = @named.get_or_insert(revision, none)
    if own is none { own = rank }
  }
}

// Oldest first.
pub fn Findings.causes(self, evidence: Evidence) -> List<Cause> {
  @named.keys().sorted().map(revision => Cause {
    stamp: evidence.past.stamp(revision),
    task: @named[revision].map(rank => evidence.by_start[rank]),
  })
}
