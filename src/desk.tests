// A project without a server, for tests of what depends on its history.
import server/store
import ./dates { january }
import ./history { History, Writes }
import ./merge { Assessment, Draft }
import ./plan { Change, Plan }
import ./sample { editor, launch_changes }

pub data Desk { plan: Plan, revision: Int = 0, writes: Writes = store.Table() }

// The sample plan, at revision 1.
pub fn launch_desk() -> Desk {
  var desk = Desk { plan: Plan { start: january(4) } }
  desk.apply("mia", launch_changes(), base: 0)
  desk
}

pub fn Desk.assess(self, author: Str, changes: [Change], base: Int = 1) -> Assessment {
  draft = Draft { editor: editor(author), base, changes: copy changes }
  merge.assess(@plan, History { project: "p", writes: @writes }, draft)
}

// Each edit's number is the revision that it makes.
pub fn Desk.apply(edit self, author: Str, changes: [Change], base: Int = 1) {
  assessment = @assess(author, changes, base)
  @revision += 1
  @plan = assessment.after.plan
  history.record(edit @writes, "p", assessment.shifts, @revision, author, @revision)
}
