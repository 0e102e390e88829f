// The route that undoes an edit.
import tasks
import server/scenarios { kill, start }
import ./blame/named { named_in }
import ./clients { refusal_in, sign_up }
import ./dates { december }
import ./plan { Change }
import ./sample { finished, give, holiday, lasts, link, needs, removal, started, task, unlink }
import ./team { with_team }

with scenarios

test "an undo is a new edit that says what it undoes, and leaves later edits alone" {
  with_team(team => {
    team.send_fresh(team.ann, [lasts("design", 8)])
    team.send_fresh(team.bo, [lasts("build", 6)])
    record = team.shown(2).body
    reply = team.undo(team.ann, 2)
    expect reply.status() == 201 and reply.int_at("number") == 4 and reply.int_at("undoes") == 2
    expect reply.json_at("changes") == `[{"type":"set_duration","task":"design","duration":5}]`
    expect team.days() == "7-11, 14-21, 22-24"

    kill()
    start([])
    listed = team.cy.get("{team.project}/edits")
    expect listed.text_at("edits.1.status") == "applied" and listed.int_at("edits.3.undoes") == 2
    expect listed.body.count("undoes") == 1 and not record.contains("undoes")
    expect team.shown(2).body == record and team.shown(4).body == reply.body
  })
}

test "an edit isn't undone twice, but its undo can be undone" {
  with_team(team => {
    team.send_fresh(team.ann, [lasts("design", 8)])
    expect team.undo(team.ann, 2).status() == 201
    expect refusal_in(team.undo(team.ann, 2)) == "nothing_to_undo []"
    reply = team.undo(team.ann, 3)
    expect reply.status() == 201 and reply.int_at("number") == 4 and reply.int_at("undoes") == 3
    expect team.days() == "7-16, 17-23, 24-28"
  })
}

test "undoing a finish keeps the start, and undoing days left brings back the duration" {
  with_team(team => {
    team.send_fresh(team.ann, [started("design", december(7))])
    team.send_fresh(team.ann, [finished("design", december(14))])
    expect team.undo(team.ann, 3).status() == 201
    expect team.schedule().text_at("tasks.0.actual_start") == "2026-12-07"
    expect team.schedule().json_at("tasks.0.actual_finish") == "null"
    expect team.days() == "7-11, 14-18, 21-23"

    team.send_fresh(team.ann, [needs("design", 3, from: december(14))])
    expect team.schedule().int_at("tasks.0.duration") == 8
    expect team.undo(team.ann, 5).status() == 201
    expect team.schedule().int_at("tasks.0.duration") == 5
  })
}

test "an undo has a change for each thing that was changed, and none for what was restated" {
  with_team(team => {
    team.send_fresh(team.mia, [holiday(december(10)), unlink("test", "build"), lasts("design", 5)])
    reply = team.undo(team.mia, 2)
    expect reply.status() == 201
    expect reply.json_at("changes")
      == `[{"type":"remove_holiday","date":"2026-12-10"},{"type":"add_dependency","task":"test","after":"build"}]`
    expect team.days() == "7-11, 14-18, 21-23"
  })
}

test "a held edit can only be undone once it's accepted, and stays accepted" {
  with_team(team => {
    team.send_fresh(team.ann, [lasts("design", 12)], 202)
    expect refusal_in(team.undo(team.ann, 2)) == "not_in_effect []"
    expect team.accept(2).status() == 200
    expect team.schedule().text_at("milestones.0.forecast") == "2027-01-01"

    reply = team.undo(team.mia, 2)
    expect reply.status() == 201 and reply.int_at("number") == 3
    expect reply.text_at("author") == "mia" and team.shown(2).text_at("status") == "accepted"
    expect team.schedule().text_at("milestones.0.forecast") == "2026-12-23"
  })
}

test "an undo that breaks a promise is held, and names the edit that used the time" {
  with_team(team => {
    team.send_fresh(team.ann, [lasts("design", 2)])
    team.send_fresh(team.bo, [lasts("build", 12)])
    held = team.undo(team.ann, 2)
    expect named_in(held) == ["3 build"]
    expect held.text_at("breaks.0.forecast") == "2027-01-01"
    expect held.int_at("undoes") == 2 and team.shown(4).body == held.body
    expect team.schedule().int_at("tasks.0.duration") == 2
    expect team.accept(4).int_at("undoes") == 2
    expect team.schedule().int_at("tasks.0.duration") == 5
  })
}

test "only its author or the manager undoes an edit, and a refusal uses up no number" {
  with_team(team => {
    team.send_fresh(team.ann, [lasts("design", 6)])
    expect team.undo(team.bo, 2).status() == 403
    expect team.undo(sign_up("eve"), 2).status() == 404
    expect refusal_in(team.undo(team.mia, 1)) == "cannot_undo []"
    expect team.undo(team.mia, 99).status() == 404
    team.send_fresh(team.cy, [lasts("test", 3)])
    expect refusal_in(team.undo(team.cy, 3)) == "nothing_to_undo []"
    expect team.undo(team.ann, 2).int_at("number") == 4
  })
}

test "the 403 comes first, and then whether the edit is in effect" {
  with_team(team => {
    team.send_fresh(team.ann, [lasts("design", 12), task("blog", "ann", 1)], 202)
    match each("held", "rejected", "withdrawn") {
      "rejected" => expect team.mia.post("{team.project}/edits/2/reject", "").status() == 200
      "withdrawn" => expect team.ann.post("{team.project}/edits/2/withdraw", "").status() == 200
      else => {}
    }

    expect team.undo(team.bo, 2).status() == 403
    expect refusal_in(team.undo(team.ann, 2)) == "not_in_effect []"
  })
}

test "an accepted edit goes back to what it replaced, and not to what was there when it was sent" {
  with_team(team => {
    for days in [12, 13] { team.send_fresh(team.ann, [lasts("design", days)], 202) }
    for number in [2, 3] { expect team.accept(number).status() == 200 }
    expect team.undo(team.ann, 3).status() == 201
    expect team.schedule().int_at("tasks.0.duration") == 12
  })
}

test "an undo overwrites its caller's later change, but nobody else's" {
  with_team(team => {
    team.send_fresh(team.ann, [lasts("design", 8)])
    (author, caller) = (each(team.ann, team.mia), each(team.ann, team.mia))
    team.send_fresh(author, [lasts("design", 6)])
    reply = team.undo(caller, 2)
    if author.name == caller.name {
      expect reply.status() == 201 and team.schedule().int_at("tasks.0.duration") == 5
    } else {
      expect refusal_in(reply) == `conflict ["design"]`
      expect team.schedule().int_at("tasks.0.duration") == 6
    }
  })
}

test "an undo is refused for whatever another edit would be" {
  with_team(team => {
    team.send_fresh(team.ann, [started("design", december(7))])
    team.send_fresh(team.ann, [finished("design", december(11))])
    expect refusal_in(team.undo(team.ann, 2)) == `finish_before_start ["design"]`

    team.send_fresh(team.cy, [unlink("test", "build")])
    team.send_fresh(team.bo, [link("build", "test"), lasts("build", 4)])
    expect team.undo(team.cy, 4).text_at("error") == "cycle"

    team.send_fresh(team.mia, [give("build", "cy")])
    expect team.undo(team.bo, 5).status() == 403
    team.send_fresh(team.cy, [removal("build")])
    expect refusal_in(team.undo(team.mia, 5)) == `unknown_task ["build"]`
  })
}

test "of two undos at the same time, only one is sent" {
  with_team(team => {
    team.send_fresh(team.ann, [lasts("design", 8)])
    statuses = simulate(
      only: [],
      () => tasks.all(() => team.undo(team.ann, 2).status(), () => team.undo(team.mia, 2).status()),
    )

    expect statuses is (201, 409) | (409, 201)
    expect team.schedule().int_at("revision") == 3 and team.days() == "7-11, 14-18, 21-23"
  })
}

test "an undo that's repeated with its key gets the first reply, and undoes nothing more" {
  with_team(team => {
    ann = team.ann.with_header("idempotency-key", "once")
    team.send_fresh(team.ann, [lasts("design", 8)])
    first = team.undo(ann, 2)
    team.send_fresh(team.ann, [lasts("design", 6)])
    expect team.undo(ann, 2).body == first.body
    expect team.schedule().int_at("tasks.0.duration") == 6
  })
}

// Mia's edit 5 was sent before her undo, so it's neither a later word nor someone else's change.
test "a held undo is blocked once it would alter a date that the old edit left alone" {
  with_team(team => {
    team.send_fresh(team.ann, [started("design", december(7))])
    team.send_fresh(team.ann, [finished("design", december(8))])
    team.send_fresh(team.bo, [lasts("build", 12)])
    day = each(7, 8)
    team.send_fresh(team.mia, [started("design", december(day)), lasts("test", 9)], 202)
    expect team.undo(team.mia, 3).status() == 202
    expect team.accept(5).status() == 200

    if day == 7 {
      expect team.accept(6).status() == 200
    } else {
      expect team.shown(6).text_at("blocked.error") == "conflict"
      expect refusal_in(team.accept(6)) == `conflict ["design"]`
    }

    expect team.schedule().text_at("tasks.0.actual_start") == "2026-12-0{day}"
  })
}

test "an undo is its author's last word on what it puts back" {
  with_team(team => {
    team.send_fresh(team.ann, [lasts("design", 8)])
    team.send_fresh(team.ann, [lasts("design", 12)], 202)
    expect team.undo(team.ann, 2).status() == 201
    expect refusal_in(team.accept(3)) == `conflict ["design"]`
  })
}

test "undoing a finish doesn't overtake a held correction of the start" {
  with_team(team => {
    team.send_fresh(team.ann, [started("design", december(7))])
    team.send_fresh(team.ann, [started("design", december(16))], 202)

    // If she gave the start again herself, that's still her last word.
    restates = each(false, true)
    again: List<Change> = if restates { [started("design", december(7))] } else { [] }
    team.send_fresh(team.ann, again + [finished("design", december(17))])
    expect team.undo(team.ann, 4).status() == 201
    expect team.accept(3).status() == if restates { 409 } else { 200 }
  })
}
