// The routes that edit a plan, show its edits, and decide on those that are held.
import error
import format
import json { Json }
import server/http { Request, Response, SignedIn }
import server/private_rows { Private }
import server/saved_state { Tx }
import server/verbs { Verbs }
import ./access { Viewer }
import ./allowance
import ./blame/breaches { Breach }
import ./history { History, Stamp }
import ./later { Later }
import ./merge { Assessment, Draft }
import ./moves { Moves }
import ./plan { Change }
import ./refusal { Refusal }
import ./state { Current, Details, Edit, Speaker, State, Status, database }
import ./undo

pub fn add_routes(edit router: http.Router<Text>) {
  // The largest edits take up to a second and 256 MB. The rest is for blaming other chains.
  router.with(http.Options { max_body: 2_000_000, cpu: 30s, memory: 512 << 20 }, group => {
    group.write("POST /projects/:id/edits", submit)
    group.read("GET /projects/:id/edits", list)
    group.read("GET /projects/:id/edits/:number", show)
    group.write("POST /projects/:id/edits/:number/accept", accept)
    group.write("POST /projects/:id/edits/:number/reject", reject)
    group.write("POST /projects/:id/edits/:number/withdraw", withdraw)
    group.write("POST /projects/:id/edits/:number/undo", submit_undo)
  })
}

data Summary is Json {
  number: Int,
  author: Text,
  status: Status,
  submitted: Moment,
  base: Int,
  revision: Int,
  undoes: Int?,
}

data EditView is Json {
  summary: format.Flat<Summary>,
  changes: List<Change>,
  moved: Moves,
  breaks: List<Breach>,
  blocked: RefusalView? = none,  // why a held edit can no longer be accepted
}

// This has the fields of the library's errors, and the names that the refusal is about.
data RefusalView is Json { error: Text, message: Text, names: List<Text> }

fn summary(number: Int, row: Edit) -> Summary {
  Summary {
    number,
    author: row.author,
    status: row.status,
    submitted: row.submitted,
    base: row.base,
    revision: row.revision,
    undoes: row.undoes,
  }
}

fn view(number: Int, row: Edit, details: Details) -> EditView {
  EditView {
    summary: format.Flat(summary(number, row)),
    changes: details.changes,
    moved: details.moved,
    breaks: details.breaks,
  }
}

fn refusal_view(refusal: Refusal) -> RefusalView {
  RefusalView { error: refusal.reason.name, message: refusal.reason.message, names: refusal.names }
}

fn refuse(refusal: Refusal) -> Response {
  http.json(refusal.reason.status, json.encode(refusal_view(refusal)))
}

type Changes = List<Change> where 1 <= it.size <= 2_000
data NewEdit is Json { base: Int, changes: Changes }

// Runs a write that may store an edit or add to a project's history, and charges the caller for it.
fn write_within_allowance(
  caller: SignedIn<Text>,
  request: Request,
  id: Str,
  change: fn(edit State, Tx) -> Response fails error.Error,
) -> Response {
  allowance.spend_on(caller.id, id, () => database.write(request, caller, (state, tx) => {
    change(edit state, tx)
  }))
}

fn submit(caller: SignedIn<Text>, request: Request, id: Str, new: NewEdit) -> Response {
  write_within_allowance(caller, request, id, (state, tx) => {
    viewer = access.writer_for(state, tx, id)
    current = viewer.current(state)
    if not 0 <= new.base <= current.revision {
      fail error.bad_request("`base` isn't a revision of this plan", code: "unknown_base")
    }

    send(edit state, viewer, current, tx.now, new.base, new.changes, undoes: none)
  })
}

fn submit_undo(caller: SignedIn<Text>, request: Request, id: Str, number: Int) -> Response {
  write_within_allowance(caller, request, id, (state, tx) => {
    viewer = access.writer_for(state, tx, id)
    row = viewer.find_edit(state, number)
    viewer.permit_undoing(row)
    if not row.has_taken_effect() { return refuse(Refusal { reason: :not_in_effect }) }

    current = viewer.current(state)
    sent = viewer.details(state, number).changes
    changes = undo.changes_for(
      sent,
      row.revision,
      current.plan,
      viewer.history(state),
    ) catch refusal {
      return refuse(refusal)
    }

    // The caller knows of the old edit, but may have seen nothing since.
    send(edit state, viewer, current, tx.now, base: row.revision, changes, undoes: number)
  })
}

// Refuses a new edit, or else gives it the next number, and applies or holds it.
fn send(
  edit state: State,
  viewer: Viewer,
  current: Current,
  now: Moment,
  base: Int,
  changes: [Change],
  undoes: Int?,
) -> Response {
  id = viewer.project_id()
  number = state.edits.count_under(id) + 1
  if state.edits.has((id, number)) or state.details.has((id, number)) {
    panic("a project's edits are numbered without gaps")
  }

  editor = viewer.project.editor(viewer.name(), now)
  draft = Draft { editor, base, changes: copy changes, is_undo: undoes is not none }
  assessment = merge.assess(current.plan, viewer.history(state), draft, _ => none) catch refusal {
    return refuse(refusal)
  }

  var row = Edit {
    author: viewer.name(),
    status: :held,
    submitted: now,
    base,
    revision: current.revision,
    undoes,
  }

  if assessment.breaks.is_empty() {
    row.status = :applied
    row.revision = current.revision + 1
    take_effect(edit state, id, number, row, assessment)
  }

  details = details_of(changes, assessment)

  // The store's rule that "a plan changes only as the edit that takes effect says" makes the saved
  // changes again, and compares the plans. These two steps say that it gets the assessed plan. That
  // rule's proof is near the prover's limit, so keep them, and commit what's saved in proofs/found.
  prove identical(details.changes, draft.changes)
  prove assessment.after.plan.results_from(
    current.plan,
    viewer.project.editor(row.author, now),
    details.changes,
  )
  saved = save(edit state, id, number, row, details)
  http.json_of(if row.status is :held { 202 } else { 201 }, saved)
}

// The only place where a plan changes.
fn take_effect(edit state: State, id: Str, number: Int, row: Edit, assessment: Assessment) {
  // No edit takes effect over a change that its author hadn't seen.
  proved require merge.spares_unseen(
    assessment.before.plan,
    assessment.after.plan,
    History { project: id, archive: state.archive },
    row.author,
    row.base,
  )

  // Nor does it reach a namesake of a task on its base, unless its author added that and it isn't
  // an undo.
  proved require merge.spares_namesakes_since(
    assessment.before.plan,
    assessment.after.plan,
    History { project: id, archive: state.archive },
    row.base,
    adder: if row.undoes is none { some(row.author) } else { none },
  )

  // An undo's base is the revision that the old edit made, and it changes nothing that that didn't.
  proved require row.undoes is none
    or merge.stays_within(
      assessment.before.plan,
      assessment.after.plan,
      History { project: id, archive: state.archive },
      row.base,
    )

  // What it changes goes into the history under its author's name, so that later edits spare it.
  claim state.archive.has_recorded(
    id,
    Stamp { number, author: row.author, revision: row.revision },
    assessment.before.plan,
    assessment.after.plan,
  )

  current = Current { plan: assessment.after.plan, revision: row.revision, last_edit: number }
  state.plans.put(id, Private(id, current))
  stamp = Stamp { number, author: row.author, revision: row.revision }
  state.archive.record(id, stamp, assessment.before.plan, assessment.after)
}

fn save(edit state: State, id: Str, number: Int, row: Edit, details: Details) -> EditView {
  state.edits.put((id, number), Private(id, row))
  speaker: Speaker = if row.has_taken_effect() { :author(row.author) } else { :nobody }
  state.details.put((id, number), Private(id, Details { ..details, speaker }))
  view(number, row, details)
}

fn details_of(changes: [Change], assessment: Assessment) -> Details {
  Details { changes: copy changes, moved: assessment.moved, breaks: assessment.breaks }
}

// What a held edit would do to the plan as it is now, on its author's authority.
fn reassess(
  state: State,
  viewer: Viewer,
  number: Int,
  row: Edit,
  details: Details,
  now: Moment,
) -> Assessment {
  editor = viewer.project.editor(row.author, now, was_held: true)
  draft = Draft {
    editor,
    base: row.base,
    changes: details.changes,
    is_undo: row.undoes is not none,
    held_at: row.revision,
  }

  var later = Later(state, viewer, row.author, number, details.speaker)
  merge.assess(viewer.current(state).plan, viewer.history(state), draft, topics => {
    later.last_word(topics)
  })
}

data Wanted is http.Query { from: Text = "", status: Status? = none }
data Summaries { edits: List<Summary>, next: Text? }
Summaries is Json { writes_null = true }

fn list(caller: SignedIn<Text>, request: Request, id: Str, wanted: Wanted) -> Summaries {
  database.read(request, state => {
    viewer = access.viewer_for(state, caller, id)
    page = state.edits.all().under(id).page(wanted.from, 100, ((_, number), stored) => {
      row = viewer.open(stored)
      if wanted.status is none or wanted.status == row.status { summary(number, row) } else { none }
    })

    Summaries { edits: page.items, next: page.next }
  })
}

// A held edit is shown against the latest plan, since that's what accepting it would change.
fn show(caller: SignedIn<Text>, request: Request, id: Str, number: Int) -> EditView {
  now = Clock.now()
  database.read(request, state => {
    viewer = access.viewer_for(state, caller, id)
    row = viewer.find_edit(state, number)
    details = viewer.details(state, number)
    if row.status is not :held { return view(number, row, details) }

    latest = Edit { ..row, revision: viewer.current(state).revision }
    assessment = reassess(state, viewer, number, row, details, now) catch refusal {
      nothing = Details { ..details, moved: Moves {}, breaks: [] }
      return EditView { ..view(number, latest, nothing), blocked: refusal_view(refusal) }
    }

    view(number, latest, details_of(details.changes, assessment))
  })
}

// The revision that the manager looked at, so that they never accept more than they were shown.
data Acceptance is Json { revision: Int }

fn accept(
  caller: SignedIn<Text>,
  request: Request,
  id: Str,
  number: Int,
  seen: Acceptance,
) -> Response {
  write_within_allowance(caller, request, id, (state, tx) => {
    viewer = access.writer_for(state, tx, id)
    viewer.permit_managing()
    held = held_edit(state, viewer, number)
    if seen.revision != viewer.current(state).revision {
      fail error.conflict("the plan has changed, so look at the edit again", code: "plan_changed")
    }

    details = viewer.details(state, number)
    assessment = reassess(state, viewer, number, held, details, tx.now) catch refusal {
      // It's the edit that's blocked, and not the manager. `refuse` would give them a 403 if its
      // author has lost the task.
      return http.json(409, json.encode(refusal_view(refusal)))
    }

    row = Edit { ..held, status: :accepted, revision: seen.revision + 1 }
    take_effect(edit state, id, number, row, assessment)
    http.json_of(200, save(edit state, id, number, row, details_of(details.changes, assessment)))
  })
}

fn reject(caller: SignedIn<Text>, request: Request, id: Str, number: Int) -> Response {
  database.write(request, caller, (state, tx) => {
    viewer = access.writer_for(state, tx, id)
    viewer.permit_managing()
    discard(edit state, viewer, number, :rejected)
  })
}

fn withdraw(caller: SignedIn<Text>, request: Request, id: Str, number: Int) -> Response {
  database.write(request, caller, (state, tx) => {
    viewer = access.writer_for(state, tx, id)
    viewer.permit_withdrawing(viewer.find_edit(state, number))
    discard(edit state, viewer, number, :withdrawn)
  })
}

// The edit keeps its record of what it would have done when it was held.
fn discard(edit state: State, viewer: Viewer, number: Int, status: Status) -> Response {
  id = viewer.project_id()
  row = Edit { ..held_edit(state, viewer, number), status }
  state.edits.put((id, number), Private(id, row))
  http.json_of(200, view(number, row, viewer.details(state, number)))
}

fn held_edit(state: State, viewer: Viewer, number: Int) -> Edit {
  row = viewer.find_edit(state, number)
  if row.status is not :held {
    fail error.conflict("this edit isn't held", code: "not_held")
  }

  row
}
