// The routes that edit a plan, and show its edits.
import error
import format
import json { Json }
import server/http { Request, Response, SignedIn }
import server/private_rows { Private }
import server/verbs { Verbs }
import ./access
import ./history
import ./merge { Breach, Draft }
import ./moves { Moves }
import ./plan { Change }
import ./refusal { Refusal }
import ./state { Current, Details, Edit, Status, database }

pub fn add_routes(edit router: http.Router<Text>) {
  router.with(http.Options { max_body: 2_000_000, cpu: 1s }, group => {
    group.write("POST /projects/:id/edits", submit)
    group.read("GET /projects/:id/edits", list)
    group.read("GET /projects/:id/edits/:number", show)
  })
}

type Changes = List<Change> where 1 <= it.size <= 2_000
data NewEdit is Json { base: Int, changes: Changes }

data Summary is Json {
  number: Int,
  author: Text,
  status: Status,
  submitted: Moment,
  base: Int,
  revision: Int,
}

data EditView is Json {
  summary: format.Flat<Summary>,
  changes: List<Change>,
  moved: Moves,
  breaks: List<Breach>,
}

fn summary(number: Int, row: Edit) -> Summary {
  Summary {
    number,
    author: row.author,
    status: row.status,
    submitted: row.submitted,
    base: row.base,
    revision: row.revision,
  }
}

fn view(number: Int, row: Edit, details: Details) -> EditView {
  EditView {
    summary: format.Flat(summary(number, row)),
    changes: details.changes,
    moved: details.moved,
    breaks: details.breaks,
  }
}

fn submit(caller: SignedIn<Text>, request: Request, id: Str, new: NewEdit) -> Response {
  database.write(request, caller, (state, tx) => {
    viewer = access.writer_for(state, tx, id)
    current = viewer.current(state)
    editor = viewer.editor(tx.now)
    if not 0 <= new.base <= current.revision {
      fail error.bad_request("`base` isn't a revision of this plan", code: "unknown_base")
    }

    draft = Draft { editor, base: new.base, changes: new.changes }
    assessment = merge.assess(current.plan, viewer.history(state), draft) catch refusal {
      return refused(refusal)
    }

    number = state.edits.count_under(id) + 1
    var row = Edit {
      author: editor.name,
      status: :held,
      submitted: tx.now,
      base: new.base,
      revision: current.revision,
    }

    if assessment.breaks.is_empty() {
      row.status = :applied
      row.revision += 1
      state.plans.put(id, Private(id, Current {
        plan: assessment.after.plan,
        revision: row.revision,
      }))

      history.record(edit state.writes, id, assessment.shifts, number, row.author, row.revision)
    }

    details = Details { changes: new.changes, moved: assessment.moved, breaks: assessment.breaks }
    state.edits.insert((id, number), Private(id, row))
    state.details.insert((id, number), Private(id, details))
    http.json_of(if row.status is :held { 202 } else { 201 }, view(number, row, details))
  })
}

data Wanted is http.Query { from: Text = "", status: Status? = none }
data Summaries { edits: List<Summary>, next: Text? }
Summaries is Json { writes_null = true }

fn list(caller: SignedIn<Text>, request: Request, id: Str, wanted: Wanted) -> Summaries {
  database.read(request, state => {
    viewer = access.viewer_for(state, caller, id)
    page = state.edits.all().under(id).page(wanted.from, 100, ((_, number), stored) => {
      row = viewer.open(stored)
      if wanted.status is none or wanted.status == row.status { summary(number, row) } else { none }
    })

    Summaries { edits: page.items, next: page.next }
  })
}

fn show(caller: SignedIn<Text>, request: Request, id: Str, number: Int) -> EditView {
  database.read(request, state => {
    viewer = access.viewer_for(state, caller, id)
    view(number, viewer.find_edit(state, number), viewer.details(state, number))
  })
}

// This has the fields of the library's errors, and the names that the refusal is about.
data RefusalView is Json { error: Text, message: Text, names: List<Text> }

fn refused(refusal: Refusal) -> Response {
  Refusal { reason, names } = refusal
  body = RefusalView { error: reason.name, message: reason.message, names }
  http.json(reason.status, json.encode(body))
}
