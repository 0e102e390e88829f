// Finds the other chains that would keep a milestone late, once the delays on one are undone.
//
// It takes the latest chain and undoes its delays, again and again. Starting with the latest is
// what spares a task that's only late by a delay that it shares with a longer chain.
//
// Times are positions in a calendar.

// The first day that a task may use, and how many it takes.
pub data Timing { opens: Int, days: Int }

// With a status date at `first`, a task doesn't begin before it, or if it has begun, end before it.
pub fn Timing.held_back(self, first: Int, has_started: Bool) -> Timing {
  days_done = if has_started { @days - 1 } else { 0 }
  Timing { opens: max(@opens, first - days_done), days: @days }
}

// A task as it is, with its delays undone, and as the held edit alone would have it. In a list of
// stages, each comes after those that it waits for, and the milestone is the last.
pub data Stage {
  now: Timing,
  undone: Timing,
  alone: Timing,
  links: List<Link>,
  is_undone: Bool = false,
  was_kept: Bool = false,
}

// Undoing a new link removes it.
pub data Link { after: Int, is_new: Bool, is_undone: Bool = false }

// A late chain, from the milestone backward, and those of its stages and links that are still to
// be blamed. Each link is a stage and one that it waits for.
pub data Late { chain: List<Int>, stages: List<Int> = [], links: List<(Int, Int)> = [] }

// A stage, and the place of one of its links.
data Hop { stage: Int, link: Int }

// When a chain ends, and when it would with its delays undone. So of two that end together, the
// greater has slipped less.
type Length = (Int, Int)

// The longest chain up to the end of a stage, and the link that it comes by.
data Head { length: Length, link: Int? }

// The longest chain from the end of a stage to the milestone, with all delays undone.
data Tail { days: Int, next: Hop? }

type Search {
  stages: List<Stage>,
  dependents: List<List<Int>>,
  heads: List<Head?>,  // Each is worked out when it's needed, and forgotten when it may change.
  tails: List<Tail?>,
}

// A chain is late if it ends after this: when the milestone is due, or when the held edit has it by
// itself. The milestone's own stage opens when it's due.
pub fn limit_for(stages: [Stage]) -> Int {
  max(end_of(stages, it => it.alone), end_of(stages, it => it.undone))
}

// Passes each chain that would end after `limit` to `blame`. `first` is the chain that sets the
// date, from the milestone backward, which has been blamed already.
//
// `kept`, and what `blame` returns, are the stages whose delays nobody was named for. Those may
// still make another chain late, so they're only undone along with the next that has them.
pub fn for_late_chains(
  take stages: List<Stage>,
  first: [Int],
  kept: Set<Int>,
  limit: Int,
  blame: fn(Late) -> Set<Int>,
) {
  var search = Search(stages)
  search.undo_stages(first, kept)
  for at, stage in first {
    after = first.get(at + 1) else break
    link = search.stages[stage].links.find_where(it => it.after == after) else continue
    search.stages[stage].links[link].is_undone = true
  }

  // After a chain's last delay it's the same as a tail, so only delayed stages need to be tried.
  var suspects = List<(Length, Int)>()
  for stage in reverse 0..search.stages.size {
    if search.late_length(stage, limit) is some(length) { suspects.push((length, stage)) }
  }

  suspects.sort_by(it => it.0)
  while search.latest(edit suspects, limit) is some(stage) {
    late = search.undo_links(stage)

    // With no new link, it's only a part of what has been judged.
    search.undo_stages(late.stages, if late.links.is_empty() { Set() } else { blame(late) })
  }
}

// When the milestone is reached with these timings, and without the new links.
fn end_of(stages: [Stage], timing_of: fn(Stage) -> Timing) -> Int {
  var ends = List<Int>()
  for stage in stages {
    timing = timing_of(stage)
    var start = timing.opens
    for link in stage.links {
      if not link.is_new { start = max(start, ends[link.after]) }
    }

    ends.push(start + timing.days)
  }

  ends[stages.size - 1]
}

fn Search.new(take stages: List<Stage>) -> Search {
  var dependents = List.filled(stages.size, List<Int>())
  var tails: List<Tail?> = List.filled(stages.size, none)
  tails[stages.size - 1] = Tail { days: 0, next: none }
  for at, stage in reverse stages {
    for place, link in stage.links {
      dependents[link.after].push(at)
      days = (tails[at] else continue).days + stage.undone.days
      if link.is_new or (tails[link.after] is some(other) and other.days >= days) { continue }
      tails[link.after] = Tail { days, next: Hop { stage: at, link: place } }
    }
  }

  Search { heads: List.filled(stages.size, none), stages, dependents, tails }
}

// The suspect on the latest chain, if that's late. They're in order of the length that each had at
// first. No chain grows, so this stops at one that was never longer than the best so far.
fn Search.latest(edit self, edit suspects: List<(Length, Int)>, limit: Int) -> Int? {
  var best: (Length, Int)? = none
  for at in reverse 0..suspects.size {
    (at_first, stage) = suspects[at]
    if best is some((most, _)) and most >= at_first { break }
    length = @late_length(stage, limit) else {
      _ = suspects.remove(at)
      continue
    }

    if best is not some((longest, _)) or length > longest { best = (length, stage) }
  }

  best?.1
}

// The length of a stage's head and tail together, if it may have a delay and that's over the limit.
fn Search.late_length(edit self, stage: Int, limit: Int) -> Length? {
  rest = (try @tails[stage]).days
  own = @stages[stage]
  if own.now == own.undone and not own.links.any(it => it.is_new and not it.is_undone) {
    return none
  }

  (end, undone_end) = @head(stage).length
  if end + rest > limit { (end + rest, undone_end + rest) } else { none }
}

fn Search.head(edit self, stage: Int) -> Head {
  if @heads[stage] is some(known) { return known }
  (now, undone) = (@stages[stage].now, @stages[stage].undone)
  var start: Length = (now.opens, undone.opens), by: Int? = none
  for place in 0..@stages[stage].links.size {
    link = @stages[stage].links[place]
    if link.is_new and link.is_undone { continue }

    // allow(may-not-terminate): A link leads to an earlier stage, and a plan has 1,000 at most.
    (end, undone_end) = (@heads[link.after] else @head(link.after)).length
    length = (end, if link.is_new { undone.opens } else { undone_end })
    if length > start {
      start = length
      by = place
    }
  }

  head = Head { length: (start.0 + now.days, start.1 + undone.days), link: by }
  @heads[stage] = head
  head
}

// Undoes the links on a stage's head and tail, and returns that chain.
fn Search.undo_links(edit self, suspect: Int) -> Late {
  var hops = List<Hop>(), stage = suspect
  while @tails[stage]?.next is some(hop) {
    hops.push(hop)
    stage = hop.stage
  }

  hops.reverse()
  stage = suspect
  while @head(stage).link is some(link) {
    hops.push(Hop { stage, link })
    stage = @stages[stage].links[link].after
  }

  var late = Late { chain: [@stages.size - 1] }
  for hop in hops {
    link = @stages[hop.stage].links[hop.link]
    late.chain.push(link.after)
    if not @stages[link.after].is_undone { late.stages.push(link.after) }
    if link.is_undone { continue }
    @stages[hop.stage].links[hop.link].is_undone = true
    late.links.push((hop.stage, link.after))
    if link.is_new { @forget(hop.stage) }
  }

  late
}

fn Search.undo_stages(edit self, stages: [Int], kept: Set<Int>) {
  for at in stages {
    edit stage = @stages[at]
    if kept.has(at) and not stage.was_kept {
      stage.was_kept = true
      continue
    }

    stage.is_undone = true
    if stage.now == stage.undone { continue }
    stage.now = stage.undone
    @forget(at)
  }
}

// Forgets a stage's head, and those that were worked out from it.
fn Search.forget(edit self, stage: Int) {
  @heads[stage] = none
  for at in 0..@dependents[stage].size {
    dependent = @dependents[stage][at]

    // allow(may-not-terminate): A dependent is a later stage.
    if @heads[dependent] is not none { @forget(dependent) }
  }
}
