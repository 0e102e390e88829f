// A sample plan, and short ways to write changes to it.
import ./calendar { Day }
import ./dates { january }
import ./plan {
  Actual, Change, Editor, Holiday, Link, Name, NewDuration, NewOwner, NewTask, OfMilestone, OfTask,
  Plan, Promise, Remaining, StatusDate, WorkingDays,
}
import ./views { date_of }

// Mia is the manager. Today is January 31.
pub fn editor(name: Str) -> Editor {
  Editor { name, is_manager: name == "mia", team: ["mia", "ann", "bo"], today: january(31) }
}

pub fn task(name: Name, owner: Name, duration: WorkingDays, after: List<Name> = []) -> Change {
  :add_task(NewTask { task: name, owner, duration, after })
}

pub fn lasts(task: Name, duration: WorkingDays) -> Change {
  :set_duration(NewDuration { task, duration })
}

pub fn link(task: Name, after: Name) -> Change { :add_dependency(Link { task, after }) }
pub fn unlink(task: Name, after: Name) -> Change { :remove_dependency(Link { task, after }) }
pub fn holiday(day: Day) -> Change { :add_holiday(Holiday { date: date_of(day) }) }
pub fn no_holiday(day: Day) -> Change { :remove_holiday(Holiday { date: date_of(day) }) }
pub fn as_of(day: Day) -> Change { :set_status_date(StatusDate { date: date_of(day) }) }
pub fn give(task: Name, owner: Str) -> Change { :set_owner(NewOwner { task, owner }) }
pub fn removal(task: Name) -> Change { :remove_task(OfTask { task }) }
pub fn cleared(task: Name) -> Change { :clear_actuals(OfTask { task }) }
pub fn no_promise(milestone: Name) -> Change { :remove_milestone(OfMilestone { milestone }) }

pub fn started(task: Name, day: Day) -> Change {
  :set_actual_start(Actual { task, date: date_of(day) })
}

pub fn finished(task: Name, day: Day) -> Change {
  :set_actual_finish(Actual { task, date: date_of(day) })
}

pub fn ran(task: Name, first: Day, last: Day) -> List<Change> {
  [started(task, first), finished(task, last)]
}

pub fn needs(task: Name, remaining: WorkingDays, from: Day) -> Change {
  :set_remaining(Remaining { task, remaining, date: date_of(from) })
}

pub fn promise(milestone: Name, day: Day, after: List<Name>) -> Change {
  :set_milestone(Promise { milestone, promised: date_of(day), after })
}

//   design (Ann, Jan 4-6) --> build (Bo, Jan 7-13) --> ship (Mia, Jan 14)
//                         \-> docs (Ann, Jan 7-8) ---/
// The launch is promised for January 19, which leaves three working days to spare.
pub fn launch_changes() -> List<Change> {
  [
    task("design", "ann", 3),
    task("build", "bo", 5, ["design"]),
    task("docs", "ann", 2, ["design"]),
    task("ship", "mia", 1, ["build", "docs"]),
    promise("launch", january(19), ["ship"]),
  ]
}

// The sample plan, after the manager has made these changes too.
pub fn launch(changes: [Change] = []) -> Plan {
  Plan { start: january(4) }.edited(editor("mia"), launch_changes()).edited(editor("mia"), changes)
}
