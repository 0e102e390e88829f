// A project without a server, for tests of what depends on its history.
import ./dates { january }
import ./history { Archive, History, Stamp }
import ./merge { Assessment, Draft }
import ./plan { Change, Plan }
import ./sample { editor, launch_changes }

pub data Desk { plan: Plan, revision: Int = 0, archive: Archive = Archive {} }

// The sample plan, at revision 1.
pub fn launch_desk() -> Desk {
  var desk = Desk { plan: Plan { start: january(4) } }
  desk.apply("mia", launch_changes(), base: 0)
  desk
}

pub fn Desk.history(self) -> History { History { project: "p", archive: @archive } }

pub fn Desk.assess(self, author: Str, changes: [Change], base: Int = 1) -> Assessment {
  draft = Draft { editor: editor(author), base, changes: copy changes }
  merge.assess(@plan, @history(), draft, _ => none)
}

// Each edit's number is the revision that it makes.
pub fn Desk.apply(edit self, author: Str, changes: [Change], base: Int = 1) {
  assessment = @assess(author, changes, base)
  @revision += 1
  @plan = assessment.after.plan
  stamp = Stamp { number: @revision, author, revision: @revision }
  @archive.record("p", stamp, assessment.before.plan, assessment.after)
}
