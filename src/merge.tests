import ./dates { january }
import ./desk { launch_desk }
import ./sample { cleared, finished, give, lasts, launch, link, removal, started, task, unlink }

test "edits from the same revision are all kept, if they change different things" {
  var desk = launch_desk()
  desk.apply("bo", [lasts("build", 4)])
  desk.apply("mia", [link("build", "docs")])
  desk.apply("bo", [unlink("build", "design")])
  desk.apply("ann", [lasts("docs", 1)])
  expect desk.plan == launch([
    lasts("build", 4),
    link("build", "docs"),
    unlink("build", "design"),
    lasts("docs", 1),
  ])
}

test "nobody overwrites a change that they haven't seen" {
  (first, second) = each(
    (lasts("build", 4), lasts("build", 6)),
    (lasts("build", 4), lasts("build", 5)),
    (unlink("build", "design"), link("build", "design")),
    (link("build", "docs"), unlink("build", "docs")),
    (started("build", january(11)), started("build", january(12))),
    (started("build", january(11)), cleared("build")),
  )

  var desk = launch_desk()
  desk.apply("mia", [first])
  expect desk.assess("bo", [second], base: 1) fails e
    and e.reason is :conflict
    and e.names[0] == "build"
  _ = desk.assess("bo", [second], base: 2)
  _ = desk.assess("mia", [second], base: 1)  // She knows of her own edit.
  _ = desk.assess("bo", [first], base: 1)    // They agree.
}

test "a task isn't removed by someone who hasn't seen that it's finished" {
  var desk = launch_desk()
  desk.apply("mia", [task("blog", "bo", 1), started("blog", january(4))])
  desk.apply("bo", [finished("blog", january(5))], base: 2)
  expect desk.assess("mia", [removal("blog")], base: 2) fails Refusal {
    reason: :conflict,
    names: ["blog"],
  }
}

test "a task isn't handed over by someone who hasn't seen that it's a new one" {
  var desk = launch_desk()
  desk.apply("ann", [task("blog", "ann", 1)])
  desk.apply("ann", [removal("blog")], base: 2)
  desk.apply("bo", [task("blog", "bo", 2)], base: 3)
  desk.apply("bo", [lasts("blog", 3)], base: 4)
  expect desk.assess("mia", [give("blog", "mia")], base: 2) fails Refusal {
    reason: :conflict,
    names: ["blog"],
  }

  _ = desk.assess("mia", [give("blog", "mia")], base: 4)  // A new estimate is no obstacle.
  _ = desk.assess("mia", [give("blog", "bo")], base: 2)   // They agree.
}

test "two links that only make a cycle together are caught" {
  var desk = launch_desk()
  desk.apply("bo", [link("build", "docs")])
  expect desk.assess("ann", [link("docs", "build")]) fails Refusal { reason: :cycle, .. }
}
