// Finds what the author of a held edit has said since, in later edits that have taken effect.
import ./access { Viewer }
import ./plan { Change, Name, NewDuration }
import ./said { Topic, topics_of }
import ./state { Edit, EditKey, Speaker, State, unrecorded_speaker }

pub type Later {
  state: read State,
  viewer: read Viewer,
  author: Str,
  held: Int,             // the held edit's number
  speakers: List<Text>,  // the names that the later edits may be indexed under
  // One edit can ask about thousands of topics, so each answer from the disk is kept.
  latest: Map<Topic, Int?> = Map(),
  changes: Map<Int, List<Change>> = Map(),
}

// Only an edit whose own speaker is unrecorded is old enough to have such edits after it.
pub fn Later.new(state: State, viewer: Viewer, author: Str, held: Int, speaker: Speaker) -> Later {
  speakers: List<Text> = if speaker is :unrecorded {
    [author, unrecorded_speaker]
  } else {
    [author]
  }

  Later { state, viewer, author, held, speakers }
}

// Their last change about any of these topics. A report of days left is the estimate that it came
// to.
pub fn Later.last_word(edit self, topics: [Topic]) -> Change? {
  for topic in topics {
    if not @latest.has(topic) { @latest[topic] = @last_edit_about(topic) }
  }

  number = try topics.filter_map(topic => @latest[topic]).max()
  if not @changes.has(number) { @changes[number] = @viewer.details(@state, number).changes }
  word =
    try @changes[number].last_where(change => topics_of(change).any(topic => topics.has(topic)))
  if word is :set_remaining(it) { @estimate_left_by(number, it.task) } else { word }
}

// History has the duration even if the edit only restated it.
fn Later.estimate_left_by(self, number: Int, task: Name) -> Change {
  revision = @row((@viewer.project_id(), number)).revision
  duration = @viewer.history(@state).value_at(:duration(task), revision)
    else panic("a task's duration is in the history")
  :set_duration(NewDuration { task, duration })
}

fn Later.last_edit_about(self, topic: Topic) -> Int? {
  try @speakers.filter_map(speaker => @last_edit_under(speaker, topic)).max()
}

// Goes back from the latest, a key at a time, since the rows can be large.
fn Later.last_edit_under(self, speaker: Str, topic: Topic) -> Int? {
  id = @viewer.project_id()
  (kind, first, second) = topic.key()
  var number = Int.max_value()
  loop {
    edits = @state.details.all_with_key(it => it.topic, (id, speaker, kind, first, second))
    keys = edits.after((id, @held)).before((id, number)).reversed().limit(1).keys()
    number = (try keys.first()).1
    if @counts((id, number), topic) { return number }
  }
}

fn Later.counts(self, key: EditKey, topic: Topic) -> Bool {
  row = @row(key)
  row.author == @author and row.has_taken_effect() and not @only_keeps(row, topic)
}

// An undo that takes away one recorded date gives the other again, though its author never said it.
fn Later.only_keeps(self, row: Edit, topic: Topic) -> Bool {
  row.undoes is not none
    and topic is :fact(fact)
    and @viewer.history(@state).find_write(fact, row.base) is none
}

fn Later.row(self, key: EditKey) -> Edit {
  @viewer.open(@state.edits.get(key) else panic("only an edit has details"))
}
