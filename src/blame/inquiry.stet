// Which earlier edits share the blame for a late milestone. "Who is named" in README.md has the
// rules, and these modules apply them in turn:
//
// 1. chain.stet follows the tasks that set the milestone's date.
// 2. delays.stet and finished.stet say what has made that chain later since a baseline, and
//    culprits.stet finds the edits that did each of those things.
// 3. findings.stet names those edits, unless weigh.stet lets them off.
// 4. beside.stet does the same for the other chains that would still be late.
//
// The baseline is the schedule when the milestone was promised. If the held edit was harmless on
// its base, the first three steps are taken again from there.
import ../history { Baseline }
import ../plan { Name }
import ./beside { OtherChains }
import ./chain { chain_behind, last_task }
import ./culprits
import ./delays { Trail }
import ./evidence { Evidence }
import ./findings { Cause, Findings }
import ./stages { Outline }
import ./weigh { Scales }

pub data Blame { chain: List<Name>, causes: List<Cause> }

// Fifty milestones could each name 100,000 edits, which is too much to store or send. So once an
// inquiry has named this many, it leaves out other chains, and the rises in finished tasks.
const max_causes = 200_000

// One inquiry serves all of the milestones that an edit breaks.
pub type Inquiry {
  evidence: read Evidence,
  outline: Outline,
  scales: Scales,
  room: Int = max_causes,  // less those that have been named
}

pub fn Inquiry.new(evidence: Evidence) -> Inquiry {
  Inquiry { evidence, outline: Outline(evidence), scales: Scales(evidence) }
}

// `foreseen` is what the edit would have made of its base, if that would have kept this promise.
pub fn Inquiry.trace(edit self, milestone: Name, promised: Baseline, foreseen: Baseline?) -> Blame {
  var findings = Findings(@room, harmless_at: foreseen?.revision)
  var main = @walk(milestone, promised, ties: promised, edit findings)
  if foreseen is some(baseline) {
    Trail { chain, delays } = @walk(milestone, baseline, ties: promised, edit findings)
    if chain.size > main.chain.size { main.chain = chain }
    main.delays += delays
  }

  // Other chains are judged against whichever baseline goes back further.
  since = if foreseen is some(base) and base.revision < promised.revision { base } else { promised }
  others = OtherChains { evidence: @evidence, outline: @outline, milestone, since }
  findings.add_other_chains(others.judge(main, findings, edit @scales))

  causes = findings.causes(@evidence)
  @room -= causes.size
  Blame { chain: main.chain.reversed(), causes }
}

// Names the edits since a baseline that have made the chain longer, or the promise harder to keep.
// Every walk settles ties by the same baseline, so they follow one chain, though not equally far.
fn Inquiry.walk(
  edit self,
  milestone: Name,
  since: Baseline,
  ties: Baseline,
  edit findings: Findings,
) -> Trail {
  last = last_task(@evidence, milestone, ties)
  chain = chain_behind(@evidence, last, since, ties)
  found = delays.on_chain(@evidence, chain, is_whole: true, since)
  heard = findings.judge(found, () => chain, since, edit @scales)
  findings.add_unweighed(culprits.tightening_promise(@evidence, milestone, since))
  findings.add_unweighed(culprits.adding_link(@evidence, :milestone_link(milestone, last), since))
  Trail { chain, delays: heard }
}
