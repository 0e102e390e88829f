// What the edits have ever taken away, which the plan no longer shows.
import ../calendar { Day }
import ../history { Fact, Write }
import ../plan { Name }
import ./evidence { Evidence }

pub type Cuts {
  edits: Set<Int> = Set(),       // those that cut anything, by revision
  overridden: Set<Int> = Set(),  // those with a cut that the held edit overrides
  pub readonly holidays: Set<Day> = Set(),
  pub readonly links: Map<Name, Set<Name>> = Map(),
}

pub fn Cuts.new(evidence: Evidence) -> Cuts {
  var cuts = Cuts {}
  for fact, writes in evidence.past.writes {
    edits = writes.filter_map(it => if is_cut(fact, it) { it.stamp.revision } else { none })
    if edits.is_empty() { continue }
    cuts.edits.extend(edits)
    if is_overridden(evidence, fact) { cuts.overridden.extend(edits) }
    if fact is :holiday(day) { cuts.holidays.add(day) }
    if fact is :link(name, after) { cuts.links.get_or_insert(name, Set()).add(after) }
  }

  cuts
}

// Whether an edit has a cut that could make up for its delays. If the held edit was harmless on a
// base from before that cut, and overrides it, the cut gains nothing.
pub fn Cuts.may_excuse(self, revision: Int, harmless_at: Int?) -> Bool {
  @edits.has(revision)
    and not (@overridden.has(revision) and harmless_at is some(base) and base < revision)
}

fn is_cut(fact: Fact, write: Write) -> Bool {
  match fact {
    :actual_start(_) | :actual_finish(_) => true  // Either may be early.
    :promised(_) | :milestone_link(_, _) => false
    else => write.to is not some(to) or (write.from is some(from) and to < from)
  }
}

// A task's estimate and its recorded dates each decide what the others gain.
fn is_overridden(evidence: Evidence, fact: Fact) -> Bool {
  if fact is :duration(name) | :actual_start(name) | :actual_finish(name) {
    timing_facts(name).any(it => evidence.is_said(it))
  } else {
    evidence.is_said(fact)
  }
}

pub fn timing_facts(name: Name) -> List<Fact> {
  [:duration(name), :actual_start(name), :actual_finish(name)]
}
