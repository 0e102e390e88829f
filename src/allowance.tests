import tasks

// Whether an edit whose record has this many MB is let through.
fn stores(user_id: Str, megabytes: Int, status: u16 = 202) -> Bool {
  _ = metered(
    user_id,
    () => 0,
    () => {
      _ = tasks.sleep(10ms)
      http.text(status, "x".repeat(megabytes * 1_000_000))
    },
  ) catch error.Error { status: 429, .. } {
    return false
  }

  true
}

test "edits that are sent together share one allowance, which refills in a day" {
  expect tasks.map_index(20, _ => stores("eve", 30)).count(it => it) == 9
  expect stores("ann", 30) and not stores("eve", 0)

  _ = tasks.sleep(24h)
  expect tasks.map_index(20, _ => stores("eve", 30)).count(it => it) == 9
}

test "10,000 small edits fit in a day, and a refused one costs nothing" {
  for _ in 0..10 { expect stores("ann", 30, status: 409) }
  for _ in 0..10_000 { expect stores("ann", 0) }
}
