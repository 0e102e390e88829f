// A project's history, read from the store once. Milestones often share most of their chains, so
// blame asks about the same facts again and again. The methods mean what History's do.
import ../history { Fact, History, Stamp, Write }

pub type Past {
  pub readonly writes: Map<Fact, List<Write>> = Map(),  // oldest first
  stamps: Map<Int, Stamp> = Map(),                      // by revision
}

pub fn Past.new(history: History) -> Past {
  var past = Past {}
  history.for_each_write_since(0, (fact, write) => {
    past.writes.get_or_insert(fact, []).push(write)
    _ = past.stamps.get_or_insert_by(write.stamp.revision, () => write.stamp)
  })

  for _, edit writes in past.writes { writes.reverse() }
  past
}

pub fn Past.stamp(self, revision: Int) -> Stamp { @stamps[revision] }

pub fn Past.writes_to(self, fact: Fact) -> [Write] { @writes.get(fact) else return [] }

pub fn Past.writes_since(self, fact: Fact, revision: Int) -> [Write] {
  writes = @writes_to(fact)
  writes[count_until(writes, revision)..]
}

// The writes after one revision, up to and including another.
pub fn Past.writes_between(self, fact: Fact, since: Int, until: Int) -> [Write] {
  writes = @writes_since(fact, since)
  writes[..count_until(writes, until)]
}

pub fn Past.last_write(self, fact: Fact) -> read Write? { @writes_to(fact).last() }

pub fn Past.value_at(self, fact: Fact, revision: Int) -> Int? {
  try @writes_between(fact, 0, revision).last()?.to
}

fn count_until(writes: [Write], revision: Int) -> Int {
  writes.partition_point(write => write.stamp.revision <= revision)
}
