// Weighs each edit whole, and lets off one that took as much off a chain as it added. effects.stet
// and rewiring.stet work out what each edit did, and ledger.stet adds that up.
import ../history { Baseline }
import ../plan { Name }
import ./cuts { Cuts }
import ./effects
import ./evidence { Evidence }
import ./ledger { Ledger }
import ./rewiring { Measurements }

// One pair serves all of the milestones that an edit breaks.
pub type Scales {
  pub readonly evidence: read Evidence,
  pub readonly cuts: Cuts,
  measurements: Measurements,
}

pub fn Scales.new(evidence: Evidence) -> Scales {
  Scales { evidence, cuts: Cuts(evidence), measurements: Measurements() }
}

// Which of these edits to let off, oldest first. `backward` is the chain that they're blamed for,
// from the milestone backward.
pub fn Scales.let_off(
  edit self,
  edits: Set<Int>,
  backward: [Name],
  since: Baseline,
  is_named: fn(Int) -> Bool,
) -> List<Int> {
  chain = backward.reversed()
  var ledger = Ledger()
  for at in 0..chain.size { effects.note_task(@evidence, chain, at, since, edit ledger) }
  @measurements.note_links(@evidence, @cuts, chain, edits, since, edit ledger)
  effects.note_holidays(@evidence, @cuts, chain, since, edit ledger)
  ledger.balanced(is_named).filter(revision => edits.has(revision))
}
