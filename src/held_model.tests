// Compares which edits are merged, held, refused or blocked with a slow model, which keeps all that
// anyone has said.
import json { Json }
import sim
import server/scenarios { Reply, TestClient }
import ./clients {
  add_to_team, create_project, refusal_in, send_acceptance, send_edit, sign_up, with_server,
}
import ./dates { date, january }
import ./desk { Desk }
import ./plan { Change, Editor, Name, Plan }
import ./sample {
  as_of, cleared, editor, finished, give, holiday, lasts, link, needs, no_holiday, no_promise,
  promise, removal, started, task, unlink,
}
import ./schedule { Schedule }
import ./team { Team, set_up_team }
import ./views

// A kind of thing, and the names that a conflict over it has.
type Entry = (Text, List<Text>)

// What a plan has, or what a change says that it has. An empty text says that there's no such
// thing.
type Sheet = Map<Entry, Text>

fn sheet_of(plan: Plan) -> Sheet {
  var sheet = Sheet()
  for day in plan.holidays {
    sheet[("holiday", [date(1, day - january(1) + 1).text()])] = "yes"
  }

  if plan.status_date is some(day) { sheet[("status", ["status_date"])] = "{day}" }
  for name, it in plan.milestones {
    sheet[("milestone", [name])] = "{it.promised} {it.after.sorted()}"
  }

  for name, it in plan.tasks {
    sheet[("duration", [name])] = "{it.duration}"
    sheet[("owner", [name])] = it.owner
    for earlier in it.after { sheet[("link", [name, earlier])] = "yes" }
    if it.actual_start is some(day) { sheet[("start", [name])] = "{day}" }
    if it.actual_finish is some(day) { sheet[("finish", [name])] = "{day}" }
  }

  sheet
}

fn say(edit sheet: Sheet, author: Str, change: Change) {
  match change {
    :add_task(it) => {
      say_no_task(edit sheet, it.task)
      sheet[("duration", [it.task])] = "{it.duration}"
      sheet[("owner", [it.task])] = it.owner else author
      for earlier in it.after { sheet[("link", [it.task, earlier])] = "yes" }
    }
    :remove_task(it) => say_no_task(edit sheet, it.task)
    :set_owner(it) => sheet[("owner", [it.task])] = it.owner
    :set_duration(it) => sheet[("duration", [it.task])] = "{it.duration}"
    :add_dependency(it) => sheet[("link", [it.task, it.after])] = "yes"
    :remove_dependency(it) => sheet[("link", [it.task, it.after])] = ""
    :set_actual_start(it) => sheet[("start", [it.task])] = "{it.date.day_number()}"
    :set_actual_finish(it) => sheet[("finish", [it.task])] = "{it.date.day_number()}"
    :clear_actuals(it) => for kind in ["start", "finish"] { sheet[(kind, [it.task])] = "" }
    :add_holiday(it) => sheet[("holiday", [it.date.text()])] = "yes"
    :remove_holiday(it) => sheet[("holiday", [it.date.text()])] = ""
    :set_milestone(it) =>
      sheet[("milestone", [it.milestone])] = "{it.promised.day_number()} {it.after.sorted()}"
    :remove_milestone(it) => sheet[("milestone", [it.milestone])] = ""
    :set_remaining(_) => panic("days left are said as an estimate")
    :set_status_date(it) => sheet[("status", ["status_date"])] = "{it.date.day_number()}"
  }
}

// A report of days left says the duration that it comes to, on what has been said before it.
fn as_said(change: Change, sheet: Sheet) -> Change {
  :set_remaining(it) = change else return change
  start = sheet[("start", [it.task])].to_int() else panic("it has started")
  var duration: Int = it.remaining
  for day in start..it.date.day_number() {
    on = views.date_of(day)
    if on.weekday() <= 5 and sheet.get(("holiday", [on.text()])) != "yes" { duration += 1 }
  }

  lasts(it.task, duration)
}

fn say_no_task(edit sheet: Sheet, name: Name) {
  for kind in ["duration", "owner", "start", "finish"] { sheet[(kind, [name])] = "" }
  for earlier in ["a", "b", "c"] { sheet[("link", [name, earlier])] = "" }
}

fn differences(before: Plan, after: Plan) -> Sheet {
  (was, now) = (sheet_of(before), sheet_of(after))
  var changed = Sheet()
  for entry in was.keys() + now.keys() {
    if was.get(entry) != now.get(entry) { changed[entry] = now.get(entry) else "" }
  }

  changed
}

fn is_handover(entry: Entry, before: Plan, after: Plan) -> Bool {
  entry.0 == "owner" and before.tasks.has(entry.1[0]) and after.tasks.has(entry.1[0])
}

type Fate = new | held | in_effect | rejected

data Sent {
  author: Text,
  base: Int,
  changes: List<Change>,
  fate: Fate = :new,
  undoes: Int? = none,
  revision: Int = 0,          // the one that it made
  replaced: Sheet = Sheet(),  // what it changed, as that was just before
  held_at: Int? = none,
}

fn Sent.editor(self) -> Editor { Editor { ..editor(@author), was_held: @fate is :held } }

// This tells apart two tasks of the same name.
data Origin { author: Text, revision: Int }

// Edit n is `edits[n - 1]`. `changed_by` has who last changed each entry, and at which revision.
// For an owner, that's whoever added the task, since only the manager hands one over.
data Model {
  plan: Plan,
  revision: Int = 0,
  edits: List<Sent> = [],
  changed_by: Map<Entry, (Text, Int)> = Map(),
  origins: List<Map<Name, Origin>> = [Map()],  // of the tasks at each revision
}

fn Model.take_effect(edit self, number: Int) {
  sent = @edits[number - 1]
  after = @plan.edited(sent.editor(), sent.changes)
  @edits[number - 1].fate = :in_effect

  // The plan has all that the edit said, and all else that it had before.
  var expected = sheet_of(@plan)
  for at, change in sent.changes {
    meant = as_said(change, expected)
    say(edit expected, sent.author, meant)
    @edits[number - 1].changes[at] = meant
  }

  expected.retain((_, value) => not value.is_empty())
  expect sheet_of(after) == expected

  @revision += 1
  @edits[number - 1].revision = @revision
  @edits[number - 1].replaced = differences(after, @plan)
  for entry, _ in differences(@plan, after) {
    if not is_handover(entry, @plan, after) { @changed_by[entry] = (sent.author, @revision) }
  }

  @origins.push(Map.of(after.tasks.keys(), name => {
    (
      name,
      @origins[@revision - 1].get(name) else Origin { author: sent.author, revision: @revision },
    )
  }))

  @plan = after
}

// The tasks that only share their name with one that an edit was about. It's about those that its
// base had, those that its author added since, and those that it was held for.
fn Model.namesakes(self, sent: Sent) -> List<Name> {
  @origins[@revision].filter_map((name, origin) => {
    if origin.author == sent.author and sent.undoes is none { return none }
    for revision in sent.base..=@revision {
      other = @origins[revision].get(name) else continue
      is_known = revision == sent.base or revision == sent.held_at or other.author == sent.author
      if is_known and other != origin { return name }
    }

    none
  })
}

// The names of each thing that differs in these tasks, or in what waits for them.
fn changes_to(tasks: [Name], before: Plan, after: Plan) -> List<List<Text>> {
  var found = differences(before, after).filter_map(((kind, names), _) => {
    if kind != "milestone" and tasks.any(it => names.has(it)) { copy names } else { none }
  })

  for name in before.milestones.keys() + after.milestones.keys() {
    (was, now) =
      (before.milestones.get(name)?.after else [], after.milestones.get(name)?.after else [])
    if tasks.any(it => was.has(it) != now.has(it)) { found.push([name]) }
  }

  found
}

// An undo is only about what the old edit changed.
fn Model.may_change(self, sent: Sent, entry: Entry) -> Bool {
  sent.undoes is not some(number) or @edits[number - 1].replaced.has(entry)
}

// The error that refuses or blocks an edit, if any does, and each list of names that it may come
// with.
fn Model.block(self, number: Int) -> (Text, List<List<Text>>)? {
  held = @edits[number - 1]
  after = @plan.edited(held.editor(), held.changes) catch refusal {
    return (refusal.reason.name, [refusal.names])
  }

  var said = Sheet()
  for later in @edits[number..] {
    if later.author != held.author or later.fate is not :in_effect { continue }
    if later.undoes is none {
      for change in later.changes { say(edit said, later.author, change) }
    } else {
      var given = Sheet()
      for change in later.changes { say(edit given, later.author, change) }
      for entry, value in given {
        if @may_change(later, entry) { said[entry] = value }
      }
    }
  }

  conflicts = differences(@plan, after).filter_map((entry, value) => {
    undoes_own = said.get(entry) is some(word) and word != value
    undoes_unseen = (entry.0 != "owner" or is_handover(entry, @plan, after))
      and @changed_by.get(entry) is some((author, revision))
      and author != held.author
      and revision > held.base
    if undoes_own or undoes_unseen or not @may_change(held, entry) { copy entry.1 } else { none }
  })

  if not conflicts.is_empty() { return ("conflict", conflicts) }
  _ = Schedule(after) catch refusal { return (refusal.reason.name, [refusal.names]) }
  reached = changes_to(@namesakes(held), @plan, after)
  if reached.is_empty() { none } else { ("conflict", reached) }
}

fn overdue_days(plan: Plan, name: Name) -> List<Int> {
  milestone = plan.milestones.get(name) else return []
  schedule = Schedule(plan)
  days_late = milestone.after.map(it => schedule.dates[it].finish - milestone.promised).max() else 0
  List.filled_by(max(days_late, 0), i => milestone.promised + 1 + i)
}

fn Model.breaks_promise(self, sent: Sent) -> Bool {
  after = @plan.edited(editor(sent.author), sent.changes)
  after.milestones.keys().any(name => {
    accepted = overdue_days(@plan, name)
    overdue_days(after, name).any(day => not accepted.has(day))
  })
}

// Each change is about `a`, `b`, one holiday, one milestone or the status date, so that edits often
// meet.
type Move =
  | estimate(is_long: Bool)
  | wait(waits: Bool)
  | start(is_late: Bool)
  | finish(is_late: Bool)
  | clear
  | rest(rests: Bool)
  | hand_over(to_ann: Bool)
  | pledge(is_late: Bool, has_both: Bool)
  | unpledge
  | remove
  | add(waits: Bool)
  | renew(waits: Bool)
  | take_stock(is_late: Bool)
  | report(is_late: Bool)

fn Move.changes(self, name: Name) -> List<Change> {
  other: Name = if name == "a" { "b" } else { "a" }
  match self {
    :estimate(is_long) => [lasts(name, if is_long { 2 } else { 1 })]
    :wait(waits) => [if waits { link(name, other) } else { unlink(name, other) }]
    :start(is_late) => [started(name, january(if is_late { 5 } else { 4 }))]
    :finish(is_late) => [
      started(name, january(4)),
      finished(name, january(if is_late { 6 } else { 5 })),
    ]
    :clear => [cleared(name)]
    :rest(rests) => [if rests { holiday(january(6)) } else { no_holiday(january(6)) }]
    :hand_over(to_ann) => [give(name, if to_ann { "ann" } else { "mia" })]
    :pledge(is_late, has_both) => [
      promise(
        "m",
        january(if is_late { 29 } else { 28 }),
        if has_both { [name, other] } else { ["c"] },
      ),
    ]
    :unpledge => [no_promise("m")]
    :remove => [removal(name)]
    :add(waits) => [task(name, "ann", 1, if waits { [other] } else { [] })]
    :renew(waits) => Move.remove.changes(name) + Move.add(waits).changes(name)
    :take_stock(is_late) => [as_of(january(if is_late { 7 } else { 5 }))]
    :report(is_late) => [needs(name, 1, from: january(if is_late { 7 } else { 5 }))]
  }
}

// Few moves make an edit that can be undone, so the tests that need those draw from here too.
// Clearing is listed twice, to be as common as each other kind.
const undoable: List<Change> = [
  lasts("a", 1),
  lasts("a", 2),
  link("b", "a"),
  unlink("b", "a"),
  started("a", january(4)),
  started("a", january(5)),
  finished("a", january(5)),
  finished("a", january(8)),
  cleared("a"),
  cleared("a"),
  holiday(january(6)),
  no_holiday(january(6)),
]

type Lag = Int where 0 <= it <= 5  // how many revisions an author hasn't seen, or edits to go back
type Place = Int where 0 <= it <= 3  // in the queue of held edits

// The values for one step. Each test chooses which steps to take with them, and how often.
data Draw {
  by_ann: Bool,
  is_about_a: Bool,
  first: Move,
  second: Move?,
  lag: Lag,
  is_late: Bool,
  place: Place,
}

type Step = send | send_undoable | undo | accept | reject

fn Draw.changes(self) -> List<Change> {
  name: Name = if @is_about_a { "a" } else { "b" }
  @first.changes(name) + if @second is some(second) { second.changes(name) } else { [] }
}

fn Model.draft(self, draw: Draw, take changes: List<Change>) -> Sent {
  // A new task, longer than any before it, gets the edit held and is in no other edit's way.
  if draw.is_late {
    delay: Name = "delay {@edits.size}"
    changes += [task(delay, "ann", 30 + 5 * @edits.size), link("end", delay)]
  }

  author = if draw.by_ann { "ann" } else { "mia" }
  Sent { author, base: max(@revision - draw.lag, 0), changes }
}

fn member(team: Team, is_ann: Bool) -> TestClient {
  if is_ann { team.ann } else { team.mia }
}

type Answer = applied | held | refused(Blocked)

// Takes an edit, and expects that it got the model's answer.
fn Model.receive(edit self, sent: Sent, answer: Answer) {
  @edits.push(sent)
  if @block(@edits.size) is some((error, names)) {
    expect answer is :refused(refusal) and refusal.error == error and names.has(refusal.names)
    _ = @edits.pop()
  } else if @breaks_promise(sent) {
    expect answer is :held
    @edits[@edits.size - 1].fate = :held
    @edits[@edits.size - 1].held_at = @revision
  } else {
    expect answer is :applied
    @take_effect(@edits.size)
  }
}

fn Model.send(edit self, team: Team, sent: Sent) {
  @receive_reply(sent, team.send(member(team, sent.author == "ann"), sent.changes, sent.base))
}

fn Model.send_fresh(edit self, team: Team, client: TestClient, changes: List<Change>) {
  @send(team, Sent { author: client.name, base: @revision, changes })
}

fn Model.receive_reply(edit self, sent: Sent, reply: Reply) {
  if reply.status() is 201 | 202 {
    @receive(sent, if reply.status() == 201 { :applied } else { :held })
    expect reply.int_at("number") == @edits.size
  } else {
    refusal = json.decode<Blocked>(reply.body)
    expect reply.status() == if refusal.error == "not_allowed" { 403 } else { 409 }
    @receive(sent, :refused(refusal))
  }
}

fn Model.queue(self) -> List<Int> {
  var numbers = List<Int>()
  for at, sent in @edits {
    if sent.fate is :held { numbers.push(at + 1) }
  }

  numbers
}

data Shown is Json { blocked: Blocked? }
data Blocked is Json { error: Text, names: List<Text> }

fn Model.play(edit self, team: Team, step: Step, draw: Draw) {
  match step {
    :send => @send(team, @draft(draw, draw.changes()))
    :send_undoable => @send_fresh(team, member(team, draw.by_ann), [sim.one_of(undoable)])
    :undo => @undo(team, max(@edits.size - draw.lag, 1), draw.by_ann)
    :accept => @accept(team, draw.place)
    :reject => @reject(team, draw.place)
  }

  @compare(team)
}

fn Model.accept(edit self, team: Team, place: Place) {
  number = @queue().get(place) else return
  status = send_acceptance(team.mia, "{team.project}/edits/{number}", @revision).status()
  expect status == if @block(number) is none { 200 } else { 409 }
  if status == 200 { @take_effect(number) }
}

fn Model.reject(edit self, team: Team, place: Place) {
  number = @queue().get(place) else return
  expect team.mia.post("{team.project}/edits/{number}/reject", "").status() == 200
  @edits[number - 1].fate = :rejected
}

fn Model.compare(self, team: Team) {
  expect team.bo.get("{team.project}/schedule").body
    == json.encode(views.schedule_view(Schedule(@plan), @revision))
  for number in @queue() {
    shown = json.decode<Shown>(team.mia.get("{team.project}/edits/{number}").body).blocked
    expected = @block(number)
    expect shown?.error == expected?.0
    if shown is some(blocked) and expected is some((_, names)) { expect names.has(blocked.names) }
  }
}

fn first_model() -> Model {
  changes = ["a", "b", "c", "end"].map(name => task(name, "ann", 1))
    + [promise("m", january(28), ["c"]), promise("done", january(29), ["end"])]
  var model = Model { plan: Plan { start: january(4) } }
  model.receive(Sent { author: "mia", base: 0, changes }, :applied)
  model
}

const merging: List<Step> = [:send, :send, :send, :accept, :reject]

test "an edit is merged, held, refused or blocked exactly when the model says so" (
  draws: List<Draw>,
) with scenarios {
  set_time_limit(5m)
  with_server(() => {
    var model = first_model()
    team = set_up_team("2027-01-04", model.edits[0].changes)
    for draw in draws { model.play(team, sim.one_of(merging), draw) }
  })
}

fn expect_acceptance_after_resending(mia: TestClient, first: Move, second: Move, name: Name) {
  (model, project) = (first_model(), create_project(mia))
  expect add_to_team(mia, project, "ann").status() == 200
  expect send_edit(mia, project, model.edits[0].changes, base: 0).status() == 201

  part = first.changes(name) + second.changes(name)
  whole = part + [lasts("end", 30)]
  wanted = Schedule(model.plan.edited(editor("mia"), whole)) catch _ { return }
  expect send_edit(mia, project, whole).status() == 202
  expect send_edit(mia, project, part).status() == 201

  // A task that has gone can't be given a value, even by an edit that would go on to remove it.
  reply = send_acceptance(mia, "{project}/edits/2", 2)
  if second is :remove
      and first is :estimate(_) | :wait(true) | :start(_) | :finish(_) | :hand_over(_) {
    expect reply.text_at("error") == "unknown_task"
  } else {
    expect reply.status() == 200
    expect mia.get("{project}/schedule").body == json.encode(views.schedule_view(wanted, 3))
  }
}

test "a held edit can still be accepted once its harmless part has been resent" with scenarios {
  set_time_limit(5m)
  moves: List<Move> = [
    :estimate(true),
    :wait(true),
    :wait(false),
    :start(true),
    :finish(true),
    :clear,
    :rest(true),
    :hand_over(false),
    :pledge(true, true),
    :unpledge,
    :remove,
    :add(true),
    :renew(true),
    :take_stock(true),
  ]

  with_server(() => {
    (mia, _) = (sign_up("mia"), sign_up("ann"))
    for first in moves {
      for second in moves {
        for name in ["a", "new"] { expect_acceptance_after_resending(mia, first, second, name) }
      }
    }
  })
}

// With no server, this gets many more runs.
test "edits from old bases are merged or refused as the model says" (draws: List<Draw>) {
  var model = first_model(), desk = Desk { plan: Plan { start: january(4) } }
  desk.apply("mia", model.edits[0].changes, base: 0)
  for draw in draws {
    sent = model.draft(Draw { ..draw, is_late: false }, draw.changes())
    desk.apply(sent.author, sent.changes, sent.base) catch refusal {
      model.receive(sent, :refused(Blocked { error: refusal.reason.name, names: refusal.names }))
      continue
    }

    model.receive(sent, :applied)
    expect desk.plan == model.plan
  }
}

// The changes that put back what an edit changed, unless it's back already.
fn Model.putting_back(self, sent: Sent) -> List<Change> {
  var sheet = sheet_of(@plan), wanted = copy sent.replaced, changes = List<Change>()
  wanted.retain((entry, value) => value != (sheet.get(entry) else ""))
  for entry, value in wanted { sheet[entry] = value }
  for (kind, names), value in wanted {
    name: Name = names[0]
    is_there = not value.is_empty()
    changes += match kind {
      "duration" => [lasts(name, value.to_int() else panic("it had a duration"))]
      "link" => Move.wait(is_there).changes(name)
      "holiday" => Move.rest(is_there).changes(name)
      _ if is_there => recording(sheet, kind, name)
      else => Move.clear.changes(name)
        + recording(sheet, "start", name)
        + recording(sheet, "finish", name)
    }
  }

  changes
}

fn recording(sheet: Sheet, kind: Str, name: Name) -> List<Change> {
  day = sheet.get((kind, [name]))?.to_int() else return []
  [if kind == "start" { started(name, day) } else { finished(name, day) }]
}

fn bars_undoing(change: Change) -> Bool {
  change is :add_task(_) | :remove_task(_) | :set_owner(_)
    or change is :set_milestone(_) | :remove_milestone(_) | :set_status_date(_)
}

fn Model.undo(edit self, team: Team, number: Int, by_ann: Bool) {
  (target, client) = (@edits[number - 1], member(team, by_ann))
  reply = client.post("{team.project}/edits/{number}/undo", "")
  if by_ann and target.author != "ann" {
    expect reply.status() == 403
  } else if target.fate is not :in_effect {
    expect refusal_in(reply) == "not_in_effect []"
  } else if target.changes.any(bars_undoing) {
    expect refusal_in(reply) == "cannot_undo []"
  } else if @putting_back(target).is_empty() {
    expect refusal_in(reply) == "nothing_to_undo []"
  } else {
    changes = @putting_back(target)
    @receive_reply(
      Sent { author: client.name, base: target.revision, changes, undoes: number },
      reply,
    )
  }
}

test "an undo is applied, held, refused or blocked exactly when the model says so" (
  draws: List<Draw>,
) with scenarios {
  set_time_limit(5m)
  with_server(() => {
    var model = first_model()
    team = set_up_team("2027-01-04", model.edits[0].changes)

    // This leaves a promise with little to spare, so that undos are often held.
    for change in [
      link("b", "a"),
      lasts("a", 4),
      started("a", january(4)),
      finished("a", january(5)),
      unlink("b", "a"),
    ] {
      model.send_fresh(team, team.ann, [change])
    }

    model.send_fresh(team, team.mia, [promise("tight", january(6), ["a", "b"])])
    for draw in draws {
      model.play(team, sim.one_of([sim.one_of(merging), :send_undoable, :undo, :accept]), draw)
    }
  })
}

// In the other histories, a task is seldom removed and then added by a later edit. Here it always
// is, and then someone tries to undo or accept each edit.
test "an edit about a removed task never changes a new one of the same name" (
  earlier: List<Draw>,
  later: List<Draw>,
  is_added_by_ann: Bool,
  is_undone_by_ann: Bool,
) with scenarios {
  set_time_limit(5m)
  with_server(() => {
    var model = first_model()
    team = set_up_team("2027-01-04", model.edits[0].changes)
    for draw in earlier { model.send(team, model.draft(draw, [sim.one_of(undoable)])) }
    model.send_fresh(team, team.ann, [unlink("b", "a")])
    model.send_fresh(team, team.ann, Move.remove.changes("a"))
    model.send_fresh(team, member(team, is_added_by_ann), Move.add(false).changes("a"))
    for draw in later { model.send(team, model.draft(draw, [sim.one_of(undoable)])) }

    model.compare(team)
    for number in reverse 1..=model.edits.size { model.undo(team, number, is_undone_by_ann) }
    for place in reverse 0..4 {
      model.accept(team, place)
      model.compare(team)
    }
  })
}
