// A held edit, and what its author has said since.
import tasks
import server/scenarios { kill, start }
import ./dates { january }
import ./plan { Change }
import ./sample {
  as_of, cleared, finished, give, holiday, lasts, link, no_holiday, no_promise, promise, removal,
  started, task, unlink,
}
import ./team { Team, with_plan }

with scenarios

// Ann's `a` takes the whole week that's promised, and Bo's `b` takes three days of it.
fn with_full_week(scene: fn(Team)) {
  changes = [task("a", "ann", 5), task("b", "bo", 3), promise("m", january(15), ["a", "b"])]
  with_plan("2027-01-11", changes, scene)
}

// Edit 2 shows as blocked, and accepting it changes nothing.
fn Team.expect_overtaken(self, names: Str) {
  before = @schedule().body
  refused = @accept(2)
  expect refused.status() == 409
  expect refused.text_at("error") == "conflict" and refused.json_at("names") == names
  expect @schedule().body == before

  shown = @mia.get("{@project}/edits/2")
  expect shown.text_at("status") == "held" and shown.text_at("blocked.error") == "conflict"
  expect shown.json_at("blocked.names") == names
}

test "an estimate that was taken back can't be accepted, but can be rejected or withdrawn" {
  with_full_week(team => {
    team.hold(team.ann, [lasts("a", 9)])
    team.apply(team.ann, [lasts("a", 5)])
    team.expect_overtaken(`["a"]`)
    expect team.schedule().int_at("tasks.0.duration") == 5
    expect team.schedule().text_at("milestones.0.forecast") == "2027-01-15"

    (client, verb) = if each(true, false) { (team.mia, "reject") } else { (team.ann, "withdraw") }
    expect client.post("{team.project}/edits/2/{verb}", "").status() == 200
  })
}

test "a dependency that was taken back can't be accepted, even after a restart" {
  with_full_week(team => {
    team.hold(team.bo, [link("b", "a")])
    team.apply(team.bo, [unlink("b", "a")])
    kill()
    start([])
    team.expect_overtaken(`["b","a"]`)
    expect team.schedule().text_at("tasks.1.finish") == "2027-01-13"
  })
}

test "a holiday that was taken back can't be accepted" {
  with_full_week(team => {
    team.hold(team.mia, [holiday(january(13))])
    team.apply(team.mia, [no_holiday(january(13))])
    team.expect_overtaken(`["2027-01-13"]`)
    expect team.schedule().json_at("holidays") == "[]"
  })
}

test "a held status date doesn't overwrite a newer one" {
  with_full_week(team => {
    team.hold(team.mia, [as_of(january(13)), lasts("a", 9)])
    team.apply(team.mia, [as_of(january(11))])
    team.expect_overtaken(`["status_date"]`)
    expect team.schedule().text_at("status_date") == "2027-01-11"
  })
}

test "a held promise doesn't overwrite a newer one" {
  with_full_week(team => {
    team.hold(team.mia, [promise("m", january(13), ["a", "b"])])
    team.apply(team.mia, [promise("m", january(29), ["a", "b"])])
    team.expect_overtaken(`["m"]`)
    expect team.schedule().text_at("milestones.0.promised") == "2027-01-29"
  })
}

test "a held promise doesn't bring back a removed milestone" {
  with_full_week(team => {
    team.hold(team.mia, [promise("m", january(13), ["a", "b"])])
    team.apply(team.mia, [no_promise("m")])
    team.expect_overtaken(`["m"]`)
    expect team.schedule().json_at("milestones") == "[]"
  })
}

test "a held handover doesn't overwrite a newer one" {
  with_full_week(team => {
    team.hold(team.mia, [lasts("a", 9), give("b", "ann")])
    team.apply(team.mia, [give("b", "mia")])
    team.expect_overtaken(`["b"]`)
    expect team.schedule().text_at("tasks.1.owner") == "mia"
    expect team.schedule().int_at("tasks.0.duration") == 5
  })
}

test "a late actual date that was taken back can't be accepted" {
  with_full_week(team => {
    team.hold(team.ann, [started("a", january(11)), finished("a", january(18))])
    team.apply(team.ann, [cleared("a"), started("a", january(each(11, 8)))])
    team.expect_overtaken(`["a"]`)
  })
}

test "adding a task again without a dependency takes that back" {
  with_full_week(team => {
    team.hold(team.bo, [link("b", "a")])
    team.apply(team.bo, [removal("b"), task("b", "bo", 3)])
    team.expect_overtaken(`["b","a"]`)
  })
}

test "a held edit doesn't remove a task that its author has spoken of since" {
  with_full_week(team => {
    team.hold(team.mia, [lasts("a", 9), promise("m", january(15), ["a"]), removal("b")])
    team.apply(team.mia, [each(lasts("b", 3), give("b", "bo"))])
    team.expect_overtaken(`["b"]`)
  })
}

test "a later edit that agrees blocks nothing, and nor does what it has replaced" {
  with_full_week(team => {
    team.hold(team.mia, [lasts("a", 9), give("b", "ann"), promise("n", january(29), ["a", "b"])])
    team.apply(team.mia, [give("b", "mia"), promise("n", january(28), ["a"])])
    team.apply(team.mia, [give("b", "ann"), promise("n", january(29), ["b", "a"])])
    expect team.accept(2).status() == 200
  })
}

test "sending the harmless part of a held edit by itself doesn't block the rest" {
  part: List<Change> = each(
    [task("d", "ann", 1, ["c"]), link("d", "b")],
    [task("d", "ann", 1), started("d", january(11))],
    [unlink("c", "b"), removal("c")],
    [no_promise("n")],
  )

  with_full_week(team => {
    team.apply(team.mia, [task("c", "ann", 1, ["b"]), promise("n", january(29), ["b"])])
    team.hold(team.mia, part + [lasts("a", 9)])
    team.apply(team.mia, part)
    expect team.send(team.mia, part).status() == 409  // A new edit is still refused.
    expect team.accept(3).status() == 200 and team.schedule().int_at("tasks.0.duration") == 9
  })
}

test "a held edit doesn't replace a different task of the same name" {
  with_full_week(team => {
    team.hold(team.ann, [task("c", "ann", 1), lasts("a", 9)])
    team.apply(
      team.mia,
      each(
        [task("c", "bo", 1)],
        [task("c", "ann", 2)],
        [task("c", "ann", 1, ["b"])],
        [task("c", "ann", 1), started("c", january(11))],
      ),
    )

    expect team.accept(2).text_at("error") == "task_exists"
  })
}

test "a held handover that stood is blocked once the task has been made again" {
  with_full_week(team => {
    team.apply(team.mia, [task("c", "mia", 1)])
    team.hold(team.mia, [lasts("a", 9), give("c", "ann")])
    team.apply(team.mia, [give("c", "bo"), give("c", "ann")])
    expect not team.mia.get("{team.project}/edits/3").contains("blocked")

    expect team.send(team.ann, [removal("c")], base: 3).status() == 201
    expect team.send(team.bo, [task("c", "bo", 1)], base: 4).status() == 201
    expect team.accept(3).text_at("error") == "conflict"
    expect team.schedule().text_at("tasks.2.owner") == "bo"
  })
}

test "when an acceptance races with its author's newer word, the newer word stands" {
  with_full_week(team => {
    team.hold(team.ann, [lasts("a", 9)])
    statuses = simulate(
      only: [],
      () => tasks.all(
        () => team.accept(2).status(),
        () => team.send(team.ann, [lasts("a", 5)]).status(),
      ),
    )

    expect statuses is (200 | 409, 201) and team.schedule().int_at("tasks.0.duration") == 5
  })
}

test "a later edit about something else blocks nothing" {
  with_full_week(team => {
    team.hold(team.ann, [lasts("a", 9)])
    team.apply(team.ann, [task("c", "ann", 1)])
    expect team.accept(2).status() == 200
    expect team.schedule().text_at("milestones.0.forecast") == "2027-01-21"
  })
}

test "a later edit that's still held blocks nothing" {
  with_full_week(team => {
    team.hold(team.ann, [lasts("a", 9)])
    team.hold(team.ann, [lasts("a", 7)])
    expect team.accept(2).status() == 200 and team.schedule().int_at("tasks.0.duration") == 9
    expect team.accept(3).status() == 200
    expect team.schedule().text_at("milestones.0.forecast") == "2027-01-19"
  })
}

test "restating a value causes no conflict for anyone else, and takes no blame" {
  with_full_week(team => {
    team.apply(team.mia, [lasts("a", 5)])
    expect team.send(team.ann, [lasts("a", 9)]).json_at("breaks.0.together_with") == "[]"
    team.apply(team.ann, [lasts("a", 4)])
  })
}
