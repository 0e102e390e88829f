// The routes that edit a plan.
import json { Json }
import server/http { Request, Response, SignedIn }
import server/private_rows { Private }
import server/verbs { Verbs }
import ./access
import ./moves { Moves }
import ./plan { Change }
import ./refusal { Refusal }
import ./schedule { Schedule }
import ./state { Current, database }

pub fn add_routes(edit router: http.Router<Text>) {
  router.with(http.Options { max_body: 2_000_000, cpu: 1s }, group => {
    group.write("POST /projects/:id/edits", submit)
  })
}

type Changes = List<Change> where 1 <= it.size <= 2_000
data NewEdit is Json { changes: Changes }
data Outcome is Json { revision: Int, moved: Moves }

fn submit(caller: SignedIn<Text>, request: Request, id: Str, new: NewEdit) -> Response {
  database.write(request, caller, (state, tx) => {
    viewer = access.writer_for(state, tx, id)
    current = viewer.current(state)
    proposed = Schedule(current.plan.edited(viewer.editor(tx.now), new.changes)) catch refusal {
      return refused(refusal)
    }

    revision = current.revision + 1
    state.plans.put(id, Private(id, Current { plan: proposed.plan, revision }))
    moved = moves.between(schedule.of_accepted(current.plan), proposed)
    http.json_of(201, Outcome { revision, moved })
  })
}

// This has the fields of the library's errors, and the names that the refusal is about.
data RefusalView is Json { error: Text, message: Text, names: List<Text> }

fn refused(refusal: Refusal) -> Response {
  Refusal { reason, names } = refusal
  view = RefusalView { error: reason.name, message: reason.message, names }
  http.json(reason.status, json.encode(view))
}
