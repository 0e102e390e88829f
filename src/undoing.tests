// The route that undoes an edit.
import tasks
import server/scenarios { kill, start }
import ./clients { blame_in, sign_up }
import ./dates { december }
import ./plan { Change }
import ./sample { finished, give, holiday, lasts, link, needs, removal, started, task, unlink }
import ./team { refusal_in, with_crew }

with scenarios

test "an undo is a new edit that says what it undoes, and leaves later edits alone" {
  with_crew(crew => {
    crew.send_fresh(crew.ann, [lasts("design", 8)])
    crew.send_fresh(crew.bo, [lasts("build", 6)])
    record = crew.shown(2).body
    reply = crew.undo(crew.ann, 2)
    expect reply.status() == 201 and reply.int_at("number") == 4 and reply.int_at("undoes") == 2
    expect reply.json_at("changes") == `[{"type":"set_duration","task":"design","duration":5}]`
    expect crew.days() == "7-11, 14-21, 22-24"

    kill()
    start([])
    listed = crew.cy.get("{crew.project}/edits")
    expect listed.text_at("edits.1.status") == "applied" and listed.int_at("edits.3.undoes") == 2
    expect listed.body.count("undoes") == 1 and not record.contains("undoes")
    expect crew.shown(2).body == record and crew.shown(4).body == reply.body
  })
}

test "an edit isn't undone twice, but its undo can be undone" {
  with_crew(crew => {
    crew.send_fresh(crew.ann, [lasts("design", 8)])
    expect crew.undo(crew.ann, 2).status() == 201
    expect refusal_in(crew.undo(crew.ann, 2)) == "nothing_to_undo []"
    reply = crew.undo(crew.ann, 3)
    expect reply.status() == 201 and reply.int_at("number") == 4 and reply.int_at("undoes") == 3
    expect crew.days() == "7-16, 17-23, 24-28"
  })
}

test "undoing a finish keeps the start, and undoing days left brings back the duration" {
  with_crew(crew => {
    crew.send_fresh(crew.ann, [started("design", december(7))])
    crew.send_fresh(crew.ann, [finished("design", december(14))])
    expect crew.undo(crew.ann, 3).status() == 201
    expect crew.schedule().text_at("tasks.0.actual_start") == "2026-12-07"
    expect crew.schedule().json_at("tasks.0.actual_finish") == "null"
    expect crew.days() == "7-11, 14-18, 21-23"

    crew.send_fresh(crew.ann, [needs("design", 3, from: december(14))])
    expect crew.schedule().int_at("tasks.0.duration") == 8
    expect crew.undo(crew.ann, 5).status() == 201
    expect crew.schedule().int_at("tasks.0.duration") == 5
  })
}

test "an undo has a change for each thing that was changed, and none for what was restated" {
  with_crew(crew => {
    crew.send_fresh(crew.mia, [holiday(december(10)), unlink("test", "build"), lasts("design", 5)])
    reply = crew.undo(crew.mia, 2)
    expect reply.status() == 201
    expect reply.json_at("changes")
      == `[{"type":"remove_holiday","date":"2026-12-10"},{"type":"add_dependency","task":"test","after":"build"}]`
    expect crew.days() == "7-11, 14-18, 21-23"
  })
}

test "a held edit can only be undone once it's accepted, and stays accepted" {
  with_crew(crew => {
    crew.send_fresh(crew.ann, [lasts("design", 12)], 202)
    expect refusal_in(crew.undo(crew.ann, 2)) == "not_in_effect []"
    expect crew.accept(2).status() == 200
    expect crew.schedule().text_at("milestones.0.forecast") == "2027-01-01"

    reply = crew.undo(crew.mia, 2)
    expect reply.status() == 201 and reply.int_at("number") == 3
    expect reply.text_at("author") == "mia" and crew.shown(2).text_at("status") == "accepted"
    expect crew.schedule().text_at("milestones.0.forecast") == "2026-12-23"
  })
}

test "an undo that breaks a promise is held, and names the edit that used the time" {
  with_crew(crew => {
    crew.send_fresh(crew.ann, [lasts("design", 2)])
    crew.send_fresh(crew.bo, [lasts("build", 12)])
    held = crew.undo(crew.ann, 2)
    expect blame_in(held) == ("2027-01-01", [(3, "build")])
    expect held.int_at("undoes") == 2 and crew.shown(4).body == held.body
    expect crew.schedule().int_at("tasks.0.duration") == 2
    expect crew.accept(4).int_at("undoes") == 2
    expect crew.schedule().int_at("tasks.0.duration") == 5
  })
}

test "only its author or the manager undoes an edit, and a refusal uses up no number" {
  with_crew(crew => {
    crew.send_fresh(crew.ann, [lasts("design", 6)])
    expect crew.undo(crew.bo, 2).status() == 403
    expect crew.undo(sign_up("eve"), 2).status() == 404
    expect refusal_in(crew.undo(crew.mia, 1)) == "cannot_undo []"
    expect crew.undo(crew.mia, 99).status() == 404
    crew.send_fresh(crew.cy, [lasts("test", 3)])
    expect refusal_in(crew.undo(crew.cy, 3)) == "nothing_to_undo []"
    expect crew.undo(crew.ann, 2).int_at("number") == 4
  })
}

test "the 403 comes first, and then whether the edit is in effect" {
  with_crew(crew => {
    crew.send_fresh(crew.ann, [lasts("design", 12), task("blog", "ann", 1)], 202)
    match each("held", "rejected", "withdrawn") {
      "rejected" => expect crew.mia.post("{crew.project}/edits/2/reject", "").status() == 200
      "withdrawn" => expect crew.ann.post("{crew.project}/edits/2/withdraw", "").status() == 200
      else => {}
    }

    expect crew.undo(crew.bo, 2).status() == 403
    expect refusal_in(crew.undo(crew.ann, 2)) == "not_in_effect []"
  })
}

test "an accepted edit goes back to what it replaced, and not to what was there when it was sent" {
  with_crew(crew => {
    for days in [12, 13] { crew.send_fresh(crew.ann, [lasts("design", days)], 202) }
    for number in [2, 3] { expect crew.accept(number).status() == 200 }
    expect crew.undo(crew.ann, 3).status() == 201
    expect crew.schedule().int_at("tasks.0.duration") == 12
  })
}

test "an undo overwrites its caller's later change, but nobody else's" {
  with_crew(crew => {
    crew.send_fresh(crew.ann, [lasts("design", 8)])
    (author, caller) = (each(crew.ann, crew.mia), each(crew.ann, crew.mia))
    crew.send_fresh(author, [lasts("design", 6)])
    reply = crew.undo(caller, 2)
    if author.name == caller.name {
      expect reply.status() == 201 and crew.schedule().int_at("tasks.0.duration") == 5
    } else {
      expect refusal_in(reply) == `conflict ["design"]`
      expect crew.schedule().int_at("tasks.0.duration") == 6
    }
  })
}

test "an undo is refused for whatever another edit would be" {
  with_crew(crew => {
    crew.send_fresh(crew.ann, [started("design", december(7))])
    crew.send_fresh(crew.ann, [finished("design", december(11))])
    expect refusal_in(crew.undo(crew.ann, 2)) == `finish_before_start ["design"]`

    crew.send_fresh(crew.cy, [unlink("test", "build")])
    crew.send_fresh(crew.bo, [link("build", "test"), lasts("build", 4)])
    expect crew.undo(crew.cy, 4).text_at("error") == "cycle"

    crew.send_fresh(crew.mia, [give("build", "cy")])
    expect crew.undo(crew.bo, 5).status() == 403
    crew.send_fresh(crew.cy, [removal("build")])
    expect refusal_in(crew.undo(crew.mia, 5)) == `unknown_task ["build"]`
  })
}

test "of two undos at the same time, only one is sent" {
  with_crew(crew => {
    crew.send_fresh(crew.ann, [lasts("design", 8)])
    statuses = simulate(
      only: [],
      () => tasks.all(() => crew.undo(crew.ann, 2).status(), () => crew.undo(crew.mia, 2).status()),
    )

    expect statuses is (201, 409) | (409, 201)
    expect crew.schedule().int_at("revision") == 3 and crew.days() == "7-11, 14-18, 21-23"
  })
}

test "an undo that's repeated with its key gets the first reply, and undoes nothing more" {
  with_crew(crew => {
    ann = crew.ann.with_header("idempotency-key", "once")
    crew.send_fresh(crew.ann, [lasts("design", 8)])
    first = crew.undo(ann, 2)
    crew.send_fresh(crew.ann, [lasts("design", 6)])
    expect crew.undo(ann, 2).body == first.body
    expect crew.schedule().int_at("tasks.0.duration") == 6
  })
}

// Mia's edit 5 was sent before her undo, so it's neither a later word nor someone else's change.
test "a held undo is blocked once it would alter a date that the old edit left alone" {
  with_crew(crew => {
    crew.send_fresh(crew.ann, [started("design", december(7))])
    crew.send_fresh(crew.ann, [finished("design", december(8))])
    crew.send_fresh(crew.bo, [lasts("build", 12)])
    day = each(7, 8)
    crew.send_fresh(crew.mia, [started("design", december(day)), lasts("test", 9)], 202)
    expect crew.undo(crew.mia, 3).status() == 202
    expect crew.accept(5).status() == 200

    if day == 7 {
      expect crew.accept(6).status() == 200
    } else {
      expect crew.shown(6).text_at("blocked.error") == "conflict"
      expect refusal_in(crew.accept(6)) == `conflict ["design"]`
    }

    expect crew.schedule().text_at("tasks.0.actual_start") == "2026-12-0{day}"
  })
}

test "an undo is its author's last word on what it puts back" {
  with_crew(crew => {
    crew.send_fresh(crew.ann, [lasts("design", 8)])
    crew.send_fresh(crew.ann, [lasts("design", 12)], 202)
    expect crew.undo(crew.ann, 2).status() == 201
    expect refusal_in(crew.accept(3)) == `conflict ["design"]`
  })
}

test "undoing a finish doesn't overtake a held correction of the start" {
  with_crew(crew => {
    crew.send_fresh(crew.ann, [started("design", december(7))])
    crew.send_fresh(crew.ann, [started("design", december(16))], 202)

    // If she gave the start again herself, that's still her last word.
    restates = each(false, true)
    again: List<Change> = if restates { [started("design", december(7))] } else { [] }
    crew.send_fresh(crew.ann, again + [finished("design", december(17))])
    expect crew.undo(crew.ann, 4).status() == 201
    expect crew.accept(3).status() == if restates { 409 } else { 200 }
  })
}
