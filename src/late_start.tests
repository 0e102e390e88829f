// The delays before a task that started later than it could have.
import server/scenarios
import ./blame/named { named_in }
import ./dates { december }
import ./sample { as_of, holiday, lasts, link, needs, ran, started, task }
import ./team { with_team, with_team_and }

with scenarios

test "a start that's a day late doesn't hide the rise or the overrun before it" {
  with_team(team => {
    team.send_fresh(
      team.ann,
      if each(true, false) {
        [lasts("design", 9)]
      } else {
        ran("design", december(7), december(17))
      },
    )
    team.send_fresh(team.bo, [started("build", december(21))])
    held = team.send(team.cy, [lasts("test", 6)], base: each(1, 3))
    expect named_in(held) == ["2 design", "3 build"]
    expect held.text_at("breaks.0.forecast") == "2027-01-04"
    expect held.json_at("breaks.0.chain") == `["build","test"]`
  })
}

test "they aren't named if a prompt start would have kept the promise" {
  with_team(team => {
    team.send_fresh(team.ann, [lasts("design", 6)])
    team.send_fresh(team.bo, [started("build", december(21))])
    held = team.send(team.cy, [lasts("test", 5)], team.revision())
    expect named_in(held) == ["3 build"]
    expect held.text_at("breaks.0.forecast") == "2027-01-01"
  })
}

test "the delays after the start count toward missing it" {
  with_team(team => {
    team.send_fresh(team.ann, [lasts("design", 7)])
    team.send_fresh(team.bo, [started("build", december(17))])
    team.send_fresh(team.bo, [lasts("build", 7)])
    expect team.named(team.cy, [lasts("test", 6)]) == ["2 design", "3 build", "4 build"]
    expect team.named(team.cy, [lasts("test", 5)]) == ["3 build", "4 build"]
  })
}

test "two late starts hide nothing either" {
  with_team(team => {
    team.send_fresh(team.ann, [lasts("design", 7)])
    team.send_fresh(team.bo, [started("build", december(17))])
    team.send_fresh(team.cy, [started("test", december(25))])
    expect team.named(team.cy, [lasts("test", 8)]) == ["2 design", "3 build", "4 test"]
  })
}

test "nor does one that's itself held" {
  with_team(team => {
    team.send_fresh(team.ann, [lasts("design", 9)])
    team.send_fresh(team.cy, [lasts("test", 6)], 202)
    expect team.accept(3).status() == 200
    expect team.named(team.bo, [started("build", december(21))]) == ["2 design", "3 test"]
  })
}

test "a holiday before the start is such a delay, even if the task waits for nothing" {
  with_team(team => {
    team.send_fresh(team.mia, [holiday(december(7))])
    (name, day) = each(("design", 9), ("build", 16))
    team.send_fresh(team.mia, [started(name, december(day))])
    expect team.named(team.cy, [lasts("test", 9)]) == ["2 -", "3 {name}"]
    expect team.named(team.cy, [lasts("test", 8)]) == ["3 {name}"]
  })
}

test "each late chain before the start is named, and so is one before a late start beside it" {
  others = [task("study", "cy", 5), task("docs", "cy", 5, ["study"]), link("test", "docs")]
  with_team_and(others + [task("art", "bo", 5), link("build", "art")], team => {
    for name in ["design", "art", "study"] { team.send_fresh(team.mia, [lasts(name, 9)]) }
    for name in ["build", "docs"] { team.send_fresh(team.mia, [started(name, december(21))]) }
    expect team.named(team.cy, [lasts("test", 6)])
      == ["2 design", "3 art", "4 study", "5 build", "6 docs"]
  })
}

test "a task that the status date sets still hides what came before it" {
  with_team(team => {
    team.send_fresh(team.ann, [lasts("design", 9)])
    team.send_fresh(team.bo, [started("build", december(21))])
    team.send_fresh(team.mia, [as_of(december(28))])
    expect team.named(team.cy, [lasts("test", 6)]) == ["4 build"]
  })
}

test "a report of days left is named behind a late start, and a status date that sets nothing isn't" {
  with_team(team => {
    team.send_fresh(team.ann, [
      started("design", december(7)),
      needs("design", 4, from: december(14)),
    ])
    team.send_fresh(team.bo, [started("build", december(21))])
    team.send_fresh(team.mia, [as_of(december(22))])
    held = team.send(team.cy, [lasts("test", 6)], team.revision())
    expect named_in(held) == ["2 design", "3 build"]
    expect held.text_at("breaks.0.forecast") == "2027-01-04"
    expect held.json_at("breaks.0.chain") == `["build","test"]`
  })
}
