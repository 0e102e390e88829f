// Limits how fast one user can store data. All teams share the server's disk and memory, and a
// small edit can leave a large record.
import error
import server/http { Response }
import server/rate
import server/slots
import ./state { database }

// These are in KB. An edit's cost is only known once it's saved, so it needs a `reserve` to begin.
const reserve = 64_000
const storing = rate.Rate { name: "storing", n: 256_000, per: 24h, burst: 256_000 + reserve }

// Edits and facts count for more than their size, since each project has room for only so many.
fn cost(record_bytes: Int, facts: Int) -> Int { 25 + record_bytes / 1_000 + facts * 5 / 2 }

// Runs a write that sends or accepts an edit, and charges the user for what it stored.
pub fn spend_on(
  user_id: Str,
  project_id: Str,
  write: fn() -> Response fails error.Error,
) -> Response {
  metered(user_id, () => database.state().archive.writes.count_under(project_id), write)
}

fn metered(
  user_id: Str,
  facts: fn() -> Int,
  write: fn() -> Response fails error.Error,
) -> Response {
  // A user's edits take turns, so that several can't rely on the same reserve.
  slots.run_when_free("edits of {user_id}", () => 1, 30s, () => {
    left = rate.remaining(storing, user_id).n
    if left < reserve { fail rate.over_limit_error(storing, user_id, reserve) }

    facts_before = facts()
    response = write()
    if response.status < 300 and not response.is_repeat {
      record = response.bytes() else panic("an edit's reply isn't streamed")
      spent = cost(record.size, facts() - facts_before)
      _ = rate.spend(storing, user_id, min(spent, left))
    }

    response
  }) else fail error.new(503, code: "busy")
}
