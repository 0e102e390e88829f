// A sample plan, and short ways to write changes to it.
import ./dates { date, january }
import ./plan {
  Actual, Change, Editor, Holiday, Link, Name, NewDuration, NewOwner, NewTask, OfMilestone, Plan,
  Promise, Remaining, StatusDate, WorkingDays,
}

// Mia is the manager. Today is January 31.
pub fn editor(name: Str) -> Editor {
  Editor { name, is_manager: name == "mia", team: ["mia", "ann", "bo"], today: january(31) }
}

pub fn task(name: Name, owner: Name, duration: WorkingDays, after: List<Name> = []) -> Change {
  :add_task(NewTask { task: name, owner, duration, after })
}

pub fn lasts(task: Name, duration: WorkingDays) -> Change {
  :set_duration(NewDuration { task, duration })
}

pub fn link(task: Name, after: Name) -> Change { :add_dependency(Link { task, after }) }
pub fn unlink(task: Name, after: Name) -> Change { :remove_dependency(Link { task, after }) }
pub fn holiday(day: Int) -> Change { :add_holiday(Holiday { date: date(1, day) }) }
pub fn no_holiday(day: Int) -> Change { :remove_holiday(Holiday { date: date(1, day) }) }
pub fn as_of(day: Int) -> Change { :set_status_date(StatusDate { date: date(1, day) }) }
pub fn give(task: Name, owner: Str) -> Change { :set_owner(NewOwner { task, owner }) }
pub fn no_promise(milestone: Name) -> Change { :remove_milestone(OfMilestone { milestone }) }

pub fn started(task: Name, day: Int) -> Change {
  :set_actual_start(Actual { task, date: date(1, day) })
}

pub fn finished(task: Name, day: Int) -> Change {
  :set_actual_finish(Actual { task, date: date(1, day) })
}

pub fn needs(task: Name, remaining: WorkingDays, from: Int) -> Change {
  :set_remaining(Remaining { task, remaining, date: date(1, from) })
}

pub fn promise(milestone: Name, day: Int, after: List<Name>) -> Change {
  :set_milestone(Promise { milestone, promised: date(1, day), after })
}

//   design (Ann, Jan 4-6) --> build (Bo, Jan 7-13) --> ship (Mia, Jan 14)
//                         \-> docs (Ann, Jan 7-8) ---/
// The launch is promised for January 19, which leaves three working days to spare.
pub fn launch_changes() -> List<Change> {
  [
    task("design", "ann", 3),
    task("build", "bo", 5, ["design"]),
    task("docs", "ann", 2, ["design"]),
    task("ship", "mia", 1, ["build", "docs"]),
    promise("launch", 19, ["ship"]),
  ]
}

// The sample plan, after the manager has made these changes too.
pub fn launch(changes: [Change] = []) -> Plan {
  Plan { start: january(4) }.edited(editor("mia"), launch_changes()).edited(editor("mia"), changes)
}
