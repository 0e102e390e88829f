// Holidays between a finished task's recorded dates.
import server/scenarios
import ./dates { december }
import ./sample { holiday, lasts, link, ran, task }
import ./team { with_team, with_team_and }

with scenarios

test "a holiday that a finished task had room for isn't named, whichever came first" {
  with_team(team => {
    is_added_first = each(false, true)
    if is_added_first { team.send_fresh(team.mia, [holiday(december(10))]) }
    team.send_fresh(team.ann, ran("design", december(9), december(15)))
    if not is_added_first { team.send_fresh(team.mia, [holiday(december(10))]) }
    expect team.named(team.bo, [lasts("build", 10)])
      == [if is_added_first { "3 design" } else { "2 design" }]
  })
}

test "one after that task is named" {
  with_team(team => {
    team.send_fresh(team.ann, ran("design", december(9), december(15)))
    team.send_fresh(team.mia, [holiday(december(17))])
    expect team.named(team.bo, [lasts("build", 9)]) == ["2 design", "3 -"]
  })
}

test "and so is one that the task would have overrun without, whichever came first" {
  with_team(team => {
    is_added_first = each(false, true)
    if is_added_first { team.send_fresh(team.mia, [holiday(december(10))]) }
    team.send_fresh(team.ann, ran("design", december(7), december(14)))
    if not is_added_first { team.send_fresh(team.mia, [holiday(december(10))]) }
    expect team.named(team.bo, [lasts("build", 11)]) == [if is_added_first { "2 -" } else { "3 -" }]
  })
}

test "if it had room for one of two, the one that was added first is named" {
  with_team(team => {
    for day in [11, 10] { team.send_fresh(team.mia, [holiday(december(day))]) }
    team.send_fresh(team.ann, ran("design", december(7), december(14)))
    expect team.named(team.bo, [lasts("build", 11)]) == ["2 -"]
  })
}

test "if a rise made the room, that's named in the holiday's place" {
  with_team(team => {
    team.send_fresh(team.ann, [lasts("design", 6)])
    team.send_fresh(team.mia, [holiday(december(10))])
    team.send_fresh(team.ann, ran("design", december(7), december(14)))
    expect team.named(team.bo, [lasts("build", 11)]) == ["2 design"]
  })
}

test "it's still named for another late chain, unless that had room too" {
  with_team_and([task("docs", "cy", 10), link("test", "docs")], team => {
    team.send_fresh(team.ann, ran("design", december(9), december(15)))
    team.send_fresh(team.mia, [holiday(december(10))])
    has_finished = each(false, true)
    team.send_fresh(
      team.cy,
      if has_finished { ran("docs", december(8), december(21)) } else { [lasts("docs", 11)] },
    )
    expect team.named(team.cy, [lasts("test", 9)])
      == if has_finished { ["2 design", "4 docs"] } else { ["2 design", "3 -", "4 docs"] }
  })
}
