// The stored data, and the rules that every change to it has to pass.
import time
import server/private_rows { Private }
import server/saved_state { Tx }
import server/store
import ./blame/breaches { Breach }
import ./history { Archive }
import ./moves { Moves }
import ./plan { Change, Editor, Plan, leaves_others_alone }
import ./promises
import ./said
import ./schedule

pub type Title = Text where 1 <= it.size <= 200

pub data Project {
  title: Title,
  manager: Text,          // a user id
  team: Map<Text, Text>,  // the name of each member, including the manager, by user id
}

// A member, or a former one, as the author of an edit.
pub fn Project.editor(self, name: Str, now: Moment, was_held: Bool = false) -> Editor {
  Editor {
    name,
    is_manager: name == @team[@manager],
    team: @team.values(),
    today: time.date(now).day_number(),
    was_held,
  }
}

pub data ProjectIndexes { member: store.Index<Text>, manager: store.Index<Text> }

pub ProjectIndexes is store.Indexes<Text, Private<Project>> {
  fn add_keys(edit self, _id: Text, stored: Private<Project>) {
    for user_id, _ in stored.read_for_index(@member).team { @member.add(user_id) }
    @manager.add(stored.read_for_index(@manager).manager)
  }
}

// `revision` counts the edits that have taken effect, and `last_edit` is the latest one's number.
pub data Current { plan: Plan, revision: Int = 0, last_edit: Int = 0 }

pub type Status = applied | held | accepted | rejected | withdrawn

pub data Edit {
  author: Text,
  status: Status,
  submitted: Moment,
  base: Int,            // the last revision that its author had seen
  revision: Int,        // the one that it made, or else the one that it was held at
  undoes: Int? = none,  // the number of the edit that it takes back
}

pub fn Edit.has_taken_effect(self) -> Bool { @status is :applied | :accepted }

// Whose word an edit's changes are, which is nobody's until it takes effect. It's `unrecorded` in a
// row that was saved before this was kept, where only the Edit can tell.
pub type Speaker = author(Text) | nobody | unrecorded

// These can be large, so they're kept apart from the Edit, and on disk.
pub data Details {
  changes: List<Change>,
  moved: Moves,
  breaks: List<Breach>,
  speaker: Speaker = :unrecorded,
}

// Edits by a project's id, a speaker's name or else `unrecorded_speaker`, and a topic in three
// parts.
pub data DetailsIndexes { topic: store.Index<(Text, Text, Text, Text, Text)> }

pub const unrecorded_speaker = ""

pub DetailsIndexes is store.Indexes<EditKey, Private<Details>> {
  fn add_keys(edit self, key: EditKey, stored: Private<Details>) {
    details = stored.read_for_index(@topic)
    speaker = match details.speaker {
      :author(name) => name
      :nobody => return
      :unrecorded => unrecorded_speaker
    }

    for topic in details.changes.flat_map(said.topics_of) {
      (kind, first, second) = topic.key()
      @topic.add((key.0, speaker, kind, first, second))
    }
  }
}

// A project's id, and the edit's number. Numbers count from 1 in each project.
pub type EditKey = (Text, Int)

// Each key begins with a project's id, which is also the owner of each `Private` row.
pub type State {
  pub projects: store.Table<Text, Private<Project>, store.InMemory, ProjectIndexes> = store.Table(),
  pub plans: store.Table<Text, Private<Current>> = store.Table(),
  pub edits: store.Table<EditKey, Private<Edit>> = store.Table(),
  pub details: store.Table<EditKey, Private<Details>, store.OnDisk, DetailsIndexes> = store.Table(),
  pub archive: Archive = Archive {},
}

pub State is store.Tables

pub const database = saved_state.Database<State>.new()

pub State is saved_state.Stored {
  keeps_members = true

  fn rules(before: State, after: State, edit tx: Tx) {
    // A new table won't compile until it's listed here.
    State { projects, plans, edits, details, archive } = after

    is_own_row = projects.all_changes(before.projects, (id, _, row) => row?.owner == id)
      and plans.all_changes(before.plans, (id, _, row) => row?.owner == id)
      and edits.all_changes(before.edits, ((id, _), _, row) => row?.owner == id)
      and details.all_changes(before.details, ((id, _), _, row) => row?.owner == id)
    kept_is_own_row = tx.keeps_rule("a project's rows are kept under its own id", is_own_row)
    proved require kept_is_own_row

    only_manager = projects.all_old_rows(before.projects, row => open(row).manager == tx.user_id)
    kept_only_manager = tx.keeps_rule("only the manager changes the team", only_manager)
    proved require kept_only_manager

    same_manager = projects.all_changes(before.projects, (_, old_row, new_row) => {
      manager = if old_row is some(row) { open(row).manager } else { tx.user_id }
      open(new_row else return false).manager == manager
    })

    kept_same_manager = tx.keeps_rule("a project's manager is whoever created it", same_manager)
    proved require kept_same_manager

    only_team = plans.all_changes(before.plans, (id, _, _) => {
      projects.get(id) is some(row) and open(row).team.has(tx.user_id)
    })

    kept_only_team = tx.keeps_rule("only the team changes the plan", only_team)
    proved require kept_only_team

    only_owner = plans.all_changes(before.plans, (id, old_row, new_row) => {
      project = open(projects.get(id) else return false)
      if tx.user_id == project.manager { return true }
      (was, now) = (old_row else return false, new_row else return false)
      name = project.team.get(tx.user_id) else return false
      differ_only_in_tasks_of(name, open(was).plan, open(now).plan)
    })

    kept_only_owner = tx.keeps_rule("a member changes only their own tasks", only_owner)
    proved require kept_only_owner

    promises_kept = plans.all_changes(before.plans, (id, old_row, new_row) => {
      was = old_row else return true
      now = new_row else return false
      key = (id, open(now).last_edit)
      is_accepted =
        status_of(before.edits.get(key)) == :held and status_of(edits.get(key)) == :accepted
      is_accepted or not breaks_promise(open(was).plan, open(now).plan)
    })

    kept_promises_kept = tx.keeps_rule("only accepting a held edit breaks a promise", promises_kept)
    proved require kept_promises_kept

    follows_edit = plans.all_changes(before.plans, (id, old_row, new_row) => {
      now = open(new_row else return false)
      was = open(old_row else return now == Current { plan: Plan { start: now.plan.start } })
      key = (id, now.last_edit)
      row = open(edits.get(key) else return false)
      project = open(projects.get(id) else return false)
      editor = project.editor(row.author, tx.now, was_held: row.status is :accepted)
      sent = details.get(key) else return false
      status_of(before.edits.get(key)) is none | some(:held)
        and row.has_taken_effect()
        and row.revision == now.revision
        and now.revision == was.revision + 1
        and now.plan.results_from(was.plan, editor, open(sent).changes)
    })

    kept_follows_edit =
      tx.keeps_rule("a plan changes only as the edit that takes effect says", follows_edit)
    proved require kept_follows_edit

    none_lost = edits.all_changes(before.edits, ((id, number), _, new_row) => {
      row = open(new_row else return false)
      if not row.has_taken_effect() { return true }
      (was, now) = (before.plans.get(id) else return false, plans.get(id) else return false)
      open(now).last_edit == number and open(now).revision != open(was).revision
    })

    kept_none_lost = tx.keeps_rule("an edit that takes effect reaches the plan", none_lost)
    proved require kept_none_lost

    sent_is_fixed = edits.all_changes(before.edits, (_, old_row, new_row) => {
      was = open(old_row else return true)
      now = open(new_row else return false)
      now.author == was.author and now.base == was.base
    })
      and details.all_changes(before.details, (_, old_row, new_row) => {
        was = open(old_row else return true)
        new_row is some(row) and open(row).changes == was.changes
      })

    kept_sent_is_fixed = tx.keeps_rule("an edit keeps its author, base and changes", sent_is_fixed)
    proved require kept_sent_is_fixed

    decided_rightly = edits.all_changes(before.edits, ((id, _), old_row, new_row) => {
      project = open(projects.get(id) else return false)
      match (status_of(old_row), status_of(new_row)) {
        (none, some(:applied | :held)) =>
          new_row is some(row) and project.team.get(tx.user_id) == open(row).author
        (some(:held), some(:accepted | :rejected)) => tx.user_id == project.manager
        (some(:held), some(:withdrawn)) =>
          old_row is some(row) and project.team.get(tx.user_id) == open(row).author
        else => false
      }
    })

    kept_decided_rightly = tx.keeps_rule(
      "an edit is sent by its author, and decided once by them or the manager",
      decided_rightly,
    )
    proved require kept_decided_rightly

    edits_fit = edits.all_changes(before.edits, ((_, number), _, _) => number <= 100_000)
    tx.guard_rule(
      "a project has at most 100,000 edits",
      edits_fit,
      message: "The project has too many edits.",
    )

    history_is_fixed = archive.writes.all_old_rows(before.archive.writes, _ => false)
    tx.guard_rule("history is only added to", history_is_fixed)

    history_fits =
      plans.all_changes(before.plans, (id, _, _) => archive.writes.count_under(id) <= 250_000)
    tx.guard_rule(
      "a project's history has at most 250,000 writes",
      history_fits,
      message: "The project has too many edits.",
    )

    team_fits = projects.all_new_values(before.projects, row => open(row).team.size, n => n <= 200)
    tx.guard_rule("a team has at most 200 members", team_fits, message: "The team is full.")

    projects_fit = projects.count_by(it => it.manager, tx.user_id) <= 1_000
    tx.guard_rule(
      "a manager has at most 1,000 projects",
      projects_fit,
      message: "You have too many projects.",
    )
  }
}

fn status_of(stored: Private<Edit>?) -> Status? { open(try stored).status }

fn differ_only_in_tasks_of(owner: Str, before: Plan, after: Plan) -> Bool {
  claim if leaves_others_alone(owner, before, after) { result }

  before.start == after.start
    and before.holidays == after.holidays
    and before.status_date == after.status_date
    and before.milestones == after.milestones
    and before.tasks.all((name, task) => task.owner == owner or after.tasks.get(name) == task)
    and after.tasks.all((name, task) => task.owner == owner or before.tasks.get(name) == task)
}

fn breaks_promise(before: Plan, after: Plan) -> Bool {
  not promises.broken(schedule.of_accepted(before), schedule.of_accepted(after)).is_empty()
}

// The rules may look inside any project's rows.
fn open<T>(stored: Private<T>) -> read T {
  stored.read(private_rows.read_as(stored.owner)) else panic("a row can be read as its owner")
}
