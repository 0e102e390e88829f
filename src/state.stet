// The stored data, and the rules that every change to it has to pass.
import server/private_rows { Private }
import server/saved_state { Tx }
import server/store
import ./plan { Plan }

pub type Title = Text where 1 <= it.size <= 200

pub data Project {
  title: Title,
  manager: Text,          // a user id
  team: Map<Text, Text>,  // the name of each member, including the manager, by user id
}

// `revision` counts the edits that have taken effect.
pub data Current { plan: Plan, revision: Int = 0 }

// Each key begins with a project's id, which is also the owner of each `Private` row.
pub type State {
  pub projects: store.Table<Text, Private<Project>> = store.Table(),
  pub plans: store.Table<Text, Private<Current>> = store.Table(),
}

pub State is store.Tables

pub const database = saved_state.Database<State>.new()

pub State is saved_state.Stored {
  keeps_members = true

  fn rules(before: State, after: State, edit tx: Tx) {
    State { projects, plans } = after  // A new table won't compile until it's listed here.

    is_own_row = projects.all_changes(before.projects, (id, _, row) => row?.owner == id)
      and plans.all_changes(before.plans, (id, _, row) => row?.owner == id)
    tx.guard_rule("a project's rows are kept under its own id", is_own_row)
  }
}
