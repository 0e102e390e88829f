// Proves that an outsider can't tell a project from one that doesn't exist. Nothing calls this
// code.
import error
import server/http { SignedIn }
import server/private_rows { Private }
import server/saved_state { Tx }
import ./access
import ./state { Project, State }

// Both ways into a project refuse someone who isn't on its team, just as if it weren't there.
pub fn outsider_is_told_nothing(
  edit state: State,
  caller: SignedIn<Text>,
  tx: Tx,
  id: Str,
  project: Project,
) -> ProofOnly<Bool> fails nothing {
  claim result

  if project.team.has(caller.id) or project.team.has(tx.user_id) { return proof_only(true) }
  state.projects.remove(id)
  absent = refusals(state, caller, tx, id)
  state.projects.put(id, Private(id, project))
  present = refusals(state, caller, tx, id)
  proof_only(present is (some(_), some(_)) and identical(absent, present))
}

fn refusals(state: State, caller: SignedIn<Text>, tx: Tx, id: Str) -> (error.Error?, error.Error?) {
  (
    refusal(() => access.viewer_for(state, caller, id)),
    refusal(() => access.writer_for(state, tx, id)),
  )
}

fn refusal(enter: fn() -> access.Viewer fails error.Error) -> error.Error? {
  _ = enter() catch failure { return failure }
  none
}
