import ./dates { january }
import ./sample {
  as_of, cleared, editor, finished, give, holiday, lasts, launch, link, needs, no_holiday,
  no_promise, promise, removal, started, task, unlink,
}

test "an owner edits their own task, and nobody else's" {
  change = each(
    lasts("build", 6),
    link("build", "docs"),
    unlink("build", "design"),
    started("build", january(7)),
    finished("build", january(8)),
    cleared("build"),
    removal("build"),
    task("test", "bo", 1),
  )

  expect launch().edited(editor("bo"), [change]) == launch([change])
  expect launch().edited(editor("ann"), [change]) fails Refusal { reason: :not_allowed, .. }
}

test "owners, holidays, milestones and the status date are for the manager" {
  change = each(
    give("build", "ann"),
    holiday(january(5)),
    no_holiday(january(6)),
    promise("launch", january(29), ["ship"]),
    no_promise("launch"),
    as_of(january(5)),
  )

  plan = launch([holiday(january(6))])
  expect plan.edited(editor("mia"), [change]) != plan
  expect plan.edited(editor("bo"), [change]) fails Refusal { reason: :not_allowed, .. }
}

test "a new task is its author's, unless they name a teammate" {
  new = Change.add_task(NewTask { task: "test", duration: 1 })
  expect launch().edited(editor("bo"), [new]).tasks["test"].owner == "bo"
  expect launch([task("test", "cy", 1)]) fails Refusal { reason: :not_on_team, names: ["cy"] }
  expect launch([task("docs", "bo", 1)]) fails Refusal { reason: :task_exists, names: ["docs"] }
}

test "what a change names has to exist" {
  expect launch([lasts("x", 1)]) fails Refusal { reason: :unknown_task, names: ["x"] }
  expect launch([removal("x")]) fails Refusal { reason: :unknown_task, .. }
  expect launch([no_promise("x")]) fails Refusal { reason: :unknown_milestone, .. }
}

test "a dependency or a holiday is only listed once" {
  expect launch([link("build", "design"), unlink("build", "docs")]) == launch()
  expect launch([task("x", "bo", 1, ["docs", "build", "docs"])]).tasks["x"].after.size == 2
  expect launch([holiday(january(5)), holiday(january(5))]).holidays == [january(5)]
}

test "an actual date is no later than tomorrow in UTC" {
  ann = Editor { ..editor("ann"), today: january(4) }
  expect launch().edited(ann, [started("design", january(5))]).tasks["design"].actual_start
    == january(5)
  expect launch().edited(ann, [
    each(started("design", january(6)), finished("design", january(6))),
  ]) fails Refusal { reason: :in_the_future, .. }
}

test "the status date may move either way, up to tomorrow in UTC" {
  mia = Editor { ..editor("mia"), today: january(11) }
  expect launch().status_date is none
  expect launch().edited(mia, [as_of(january(12))]).status_date == january(12)
  expect launch([as_of(january(12))]).edited(mia, [as_of(january(1))]).status_date == january(1)
  expect launch().edited(mia, [as_of(january(13))]) fails Refusal {
    reason: :in_the_future,
    names: ["status_date"],
  }
}

fn building(changes: [Change]) -> Int { launch(changes).tasks["build"].duration }

test "days left are added to the working days since the recorded start" {
  expect building([started("build", january(7)), needs("build", 2, from: january(7))]) == 2
  expect building([started("build", january(7)), needs("build", 2, from: january(each(9, 10, 11)))])
    == 4

  // from a Saturday
  expect building([started("build", january(9)), needs("build", 2, from: january(12))]) == 3

  // before the project
  expect building([started("build", january(1)), needs("build", 2, from: january(5))]) == 4
}

test "days left are counted on the plan as the edit's earlier changes leave it" {
  (start, left) = (started("build", january(7)), needs("build", 2, from: january(12)))
  expect building([start, holiday(january(8)), left]) == 4
  expect building([start, left, holiday(january(8)), started("build", january(8))]) == 5
  expect building([start, left, lasts("build", 9)]) == 9
}

test "days left are for a task's owner or the manager" {
  (plan, left) = (launch([started("build", january(7))]), needs("build", 1, from: january(8)))
  expect plan.edited(editor(each("bo", "mia")), [left]).tasks["build"].duration == 2
  expect plan.edited(editor("ann"), [left]) fails Refusal { reason: :not_allowed, .. }
}

fn refusal_of(before: [Change], left: Change) -> Text {
  _ = launch(before).edited(Editor { ..editor("bo"), today: january(11) }, [left]) catch refusal {
    return "{refusal.reason.name} {refusal.names.join(" ")}"
  }

  "none"
}

test "days left are refused in the future, then out of progress, then past 10,000 days" {
  start = started("build", january(7))
  expect refusal_of([], needs("x", 1, from: january(13))) == "unknown_task x"
  expect refusal_of([], needs("build", 10_000, from: january(13))) == "in_the_future build"
  idle: List<Change> =
    each([], [started("build", january(13))], [start, finished("build", january(13))])
  expect refusal_of(idle, needs("build", 10_000, from: january(12))) == "not_in_progress build"
  expect refusal_of([start], needs("build", 9_998, from: january(12))) == "too_large build"
  expect refusal_of([start], needs("build", 9_997, from: january(12))) == "none"
}

// Adds `count` more of something to the sample plan.
fn with_more(count: Size, make: fn(Int) -> Change) -> Plan { launch(List.filled_by(count, make)) }

fn fill_to(room: Size, make: fn(Int) -> Change) {
  _ = with_more(room, make)
  expect with_more(room + 1, make) fails Refusal { reason: :too_large, .. }
}

test "a plan can reach each of its limits, but not pass it" {
  fill_to(996, i => task("t{i}", "bo", 1))
  fill_to(49, i => promise("m{i}", january(19), ["ship"]))
  fill_to(1_000, i => :add_holiday(Holiday { date: time.Date.from_day_number(i) }))
  fill_to(9_995, i => link(["design", "build", "docs", "ship"][i % 4], "t{i}"))
}
