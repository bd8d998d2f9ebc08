// Plays generated stories against the real server, and compares it after each move with a model
// that's written straight from the brief.
import calls { Seen }
import test_tabs { wait }
import server/scenarios { TestClient, kill, start }
import ./account { signed_in }
import ./board
import ./helpers {
  close_problem, decide, engineer, open_problem, record_measure, reopen_problem, summary,
}
import ./links { Choice }
import ./main { play }
import ./rows { Status, Step }

type Index = Int where 0 <= it <= 2
type Hours = Int where 1 <= it <= 20

// `flip` closes a problem that's open, and reopens one that's closed.
type Move =
  | flip(problem: Index)
  | link(measure: Index, problem: Index)
  | step(measure: Index, step: Step, by_lead: Bool)
  | pass(Hours)

// Any longer, and the sessions could expire.
type Story = List<Move> where it.size <= 30

data ModelMeasure { problems: List<Int>, status: Status }

// Time is in hours. The measures were all recorded by the engineer who takes the steps.
data Model { hour: Int = 0, closed_at: List<Int?>, measures: List<ModelMeasure> }

fn Model.is_needed(self, measure: ModelMeasure) -> Bool {
  measure.problems.any(problem => @closed_at[problem] is none)
}

// Returns the status that the step leads to, or none if it should be refused.
fn Model.after_step(self, measure: ModelMeasure, step: Step, by_lead: Bool) -> Status? {
  is_in_place = measure.status is :in_place | :ready
  is_left_over = is_in_place and not @is_needed(measure)
  match step {
    :mark_ready if is_left_over and measure.status is :in_place => :ready
    :unmark if measure.status is :ready => :in_place
    :put_back if is_left_over and measure.status is :ready => :put_back
    :make_permanent if is_left_over and by_lead => :permanent
    :withdraw if is_in_place => :withdrawn
    :reinstate if not is_in_place and (by_lead or measure.status is not :permanent) => :in_place
    else => none
  }
}

fn Model.drop_unsafe_marks(edit self) {
  for i in 0..@measures.size {
    if @measures[i].status is :ready and @is_needed(@measures[i]) {
      @measures[i].status = :in_place
    }
  }
}

// Returns the measure's days if it's left over.
fn Model.days(self, measure: ModelMeasure) -> Int? {
  if measure.status is not :in_place | :ready or @is_needed(measure) { return none }
  last = try measure.problems.filter_map(problem => @closed_at[problem]).max()
  (@hour - last) / 24
}

data Cast { ann: TestClient, lead: TestClient, problems: List<Text>, measures: List<Text> }

// The story opens with a measure that's ready, one that's left over, and one that's needed.
fn set_scene() -> (Cast, Model) {
  ann = engineer("ann")
  problems = ["0", "1", "2"].map(title => open_problem(ann, title))
  measures = [
    record_measure(ann, "0", [problems[0]]),
    record_measure(ann, "1", [problems[0], problems[1]]),
    record_measure(ann, "2", [problems[1], problems[2]]),
  ]

  close_problem(ann, problems[0], ago: 70h)
  close_problem(ann, problems[1], ago: 40h)
  decide(ann, measures[0], :mark_ready)
  model = Model {
    closed_at: [-70, -40, none],
    measures: [
      ModelMeasure { problems: [0], status: :ready },
      ModelMeasure { problems: [0, 1], status: :in_place },
      ModelMeasure { problems: [1, 2], status: :in_place },
    ],
  }

  (Cast { ann, lead: signed_in("lead"), problems, measures }, model)
}

fn make_move(cast: Cast, edit model: Model, move: Move) {
  match move {
    :flip(problem) if model.closed_at[problem] is none => {
      close_problem(cast.ann, cast.problems[problem])
      model.closed_at[problem] = model.hour
    }
    :flip(problem) => {
      reopen_problem(cast.ann, cast.problems[problem])
      model.closed_at[problem] = none
    }
    :link(measure, problem) => {
      linking =
        Server.links.add(cast.measures[measure], Choice { problem_ids: [cast.problems[problem]] })
      is_allowed = model.measures[measure].status is :in_place | :ready
      expect is_allowed != (cast.ann.send(linking) fails _)
      if is_allowed { model.measures[measure].problems.push(problem) }
    }
    :step(measure, step, by_lead) => {
      who = if by_lead { cast.lead } else { cast.ann }
      status = model.after_step(model.measures[measure], step, by_lead)
      expect summary(who, cast.measures[measure]).steps.has(step) == (status is not none)
      expect (decide(who, cast.measures[measure], step) fails _) == (status is none)
      if status is some(next) { model.measures[measure].status = next }
    }
    :pass(hours) => {
      wait(1h * hours)
      model.hour += hours
    }
  }

  model.drop_unsafe_marks()
}

fn expect_same(cast: Cast, model: Model) {
  current = cast.ann.send(Server.board.current())
  for i, measure in model.measures {
    listed = current.left_over.first_where(it => it.id == cast.measures[i])
    expect listed?.lingering?.days == model.days(measure)
    expect (listed?.standing == :ready) == (measure.status is :ready)
    expect current.needed.any(it => it.id == cast.measures[i])
      == (measure.status is :in_place and model.is_needed(measure))
  }

  ranking = current.left_over.filter_map(it => it.lingering?.days)
  expect ranking == ranking.sorted().reversed()
}

test "the board agrees with the model through any story, and after a restart" (story: Story)
    with scenarios, test_tabs {
  set_time_limit(5m)
  play(() => {
    var (cast, model) = set_scene()
    for move in story {
      make_move(cast, edit model, move)
      expect_same(cast, model)
    }

    kill()
    start([])
    expect_same(cast, model)
  })
}
