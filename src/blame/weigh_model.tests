// Judges blame for edits that make several changes to a plan that's one line of tasks. What an edit
// did to that chain is just what it did to the forecast.
import random { Rng }
import ../dates { date, january }
import ../desk { Desk }
import ../plan { Change, Name, Plan }
import ../sample { holiday, lasts, link, no_holiday, promise, removal, task, unlink }

data Job { name: Name, days: Int }
data Line { jobs: List<Job>, holidays: List<Int> = [], made: Int = 0 }

type Tweak = resize | rest | split | swap | drop

fn Line.tweak(edit self, tweak: Tweak, edit rng: Rng) {
  at = rng.below(@jobs.size)
  match tweak {
    :resize => @jobs[at].days = 1 + rng.below(5)
    :rest => {
      day = 4 + rng.below(4)
      if @holidays.has(day) { @holidays.retain(it => it != day) } else { @holidays.push(day) }
    }
    :split => {
      days = 1 + rng.below(2)
      @made += 1
      @jobs[at].days = max(@jobs[at].days - days, 1)
      @jobs.insert(at + rng.below(2), Job { name: "new {@made}", days })
    }
    :swap => @jobs.swap(at, rng.below(@jobs.size))
    :drop => if @jobs.size > 1 { _ = @jobs.remove(at) }
  }
}

fn Line.names(self) -> List<Name> { @jobs.map(it => it.name) }

// The line leads to a task called `end`.
fn Line.links(self) -> List<(Name, Name)> {
  names = @names() + ["end"]
  List.filled_by(@jobs.size, at => (names[at + 1], names[at]))
}

fn Line.changes_from(self, was: Line) -> List<Change> {
  gone = was.names().filter(it => not @names().has(it))
  @jobs.map(it => if was.names().has(it.name) {
    lasts(it.name, it.days)
  } else {
    task(it.name, "mia", it.days)
  })
    + was.links().map(it => unlink(it.0, it.1))
    + @links().map(it => link(it.0, it.1))
    + gone.map(it => removal(it))
    + was.holidays.map(day => no_holiday(january(day)))
    + @holidays.map(day => holiday(january(day)))
}

// Edit n moved the forecast by `delays[n - 2]` days. The edit that's held is far too long.
data Outcome { delays: List<Int>, named: List<Int> }

fn outcome_of(edit_count: Int, tweaks: [Tweak], edit rng: Rng) -> Outcome {
  var line = Line { jobs: ["a", "b", "c", "d"].map(name => Job { name, days: 3 }), holidays: [5] }
  launch = promise("launch", date(2, 26).day_number(), ["end"])
  var desk = Desk { plan: Plan { start: january(4) } }, delays = List<Int>()
  first = [task("end", "mia", 1)] + line.changes_from(Line { jobs: [] }) + [launch]
  desk.apply("mia", first, base: 0)

  held = [lasts("end", 60)]
  for _ in 0..edit_count {
    (was, before) = (copy line, desk.assess("mia", held).after.dates["end"].finish)
    for _ in 0..=rng.below(3) { line.tweak(tweaks[rng.below(tweaks.size)], edit rng) }
    desk.apply("mia", line.changes_from(was))
    delays.push(desk.assess("mia", held).after.dates["end"].finish - before)
  }

  Outcome { delays, named: desk.assess("mia", held).breaks[0].together_with.map(it => it.number) }
}

test "an edit is named exactly when it made the forecast later" (seed: Int) {
  var rng = random.new(seed)
  Outcome { delays, named } = outcome_of(1, Tweak.all, edit rng)
  expect named.has(2) == (delays[0] > 0)
}

fn expect_no_bystander(seed: Int) {
  var rng = random.new(seed)
  Outcome { delays, named } = outcome_of(4, [:resize, :rest, :split, :swap], edit rng)
  for number in named {
    expect delays[number - 2] > 0
      or any it in 2..number { delays[it - 2] > 0 and not named.has(it) }
  }
}

test "of several, one that didn't is only named in place of an earlier one that did" (seed: Int) {
  expect_no_bystander(seed)
}

test "that holds if the tasks are reordered again and again, or days are moved across a split" {
  expect_no_bystander(each(13567484514726816, -30))
}

test "however the days were moved about, a later forecast names someone" (seed: Int) {
  var rng = random.new(seed)
  Outcome { delays, named } = outcome_of(3, Tweak.all, edit rng)
  expect delays.sum() <= 0 or not named.is_empty()
  expect delays[2] <= 0 or named.has(4)
}
