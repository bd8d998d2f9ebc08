// Plays generated stories against the real server, and compares it after each move with the models
// in model.tests and mail_model.tests.
import calls { Edit, ExportCall, Seen }
import test_tabs { wait }
import server/scenarios { TestClient, kill, start }
import ../share/standing { Standing }
import ./board
import ./decisions
import ./edits
import ./folds
import ./helpers {
  days, engineer, id_of, invited, open_problem, record_measure, signed_in, summary,
}
import ./history
import ./inboxes { Inboxes, watch_mail }
import ./links { Choice, ShownLink }
import ./mail_model { Waiting }
import ./main { play }
import ./measures { MeasureDetails, MeasurePage }
import ./model { Model, ModelMeasure, ModelProblem, Who, Wording, problem_ages }
import ./owners { ShownOwner }
import ./people
import ./problems { ProblemPage }
import ./roles { Role }
import ./rows { Notice, Step }
import ./shoppers { ShownNotice }

type ProblemIndex = Int where 0 <= it <= 2
type MeasureIndex = Int where 0 <= it <= 4
type Hours = Int where 0 <= it <= 200

type Change =
  | flip(problem: ProblemIndex, hours_ago: Hours)
  | link(measure: MeasureIndex, problem: ProblemIndex)
  | unlink(measure: MeasureIndex, problem: ProblemIndex)
  | step(measure: MeasureIndex, step: Step)
  | reword(measure: MeasureIndex, wording: Wording?)
  | note(measure: MeasureIndex)
  | hand_over(measure: MeasureIndex, to: Who)
  | fold(extra: MeasureIndex, kept: MeasureIndex)

// A `late` change is made from the screens as they were at the last `look`. `transfer` moves Ann
// or Bo to support or back, and `switch_mail` stops mail from being sent, or lets it go.
type Move =
  | fresh(Who, Change)
  | late(Who, Change)
  | look
  | pass(Hours)
  | transfer(is_ann: Bool)
  | switch_mail

type Story = List<Move> where it.size <= 30

// What someone who opened every page at one time has in front of them.
data Screens { model: Model, problems: List<ProblemPage>, measures: List<MeasurePage> }

// The server's side of the story. `clients` has one for each Who.
data Stage { clients: List<TestClient>, problems: List<Text> = [], measures: List<Text> = [] }

fn Stage.client(self, who: Who) -> read TestClient { @clients[Int(who)] }

fn Stage.look(self, model: Model) -> Screens {
  Screens {
    model,
    problems: @problems.map(id => @client(:lead).send(Server.problems.one(id))),
    measures: @measures.map(id => @client(:lead).send(Server.measures.one(id))),
  }
}

// A refusal by State.rules is a 500, and means that a mutation is missing one of its own.
fn Stage.accepts<T: Owned>(self, who: Who, call: ExportCall<T>) -> Bool {
  status = @client(who).post_call(call).status()
  expect status is 200 | 400 | 403 | 409
  status == 200
}

// The story opens with measures that are ready, left over, needed, put back and permanent.
fn set_scene() -> (Stage, Model) {
  clients: List<TestClient> = [engineer("ann"), engineer("bo"), signed_in("lead"), invited("sam").0]
  var stage = Stage { clients }, model = Model {}
  wait(30m)  // So each Monday's mail goes in the middle of one of the model's hours.
  for i, age in problem_ages {
    stage.problems.push(open_problem(stage.client(:ann), "{i}", ago: days(age)))
    model.problems.push(ModelProblem { closed_at: none })
  }

  record(edit stage, edit model, :ann, [0], Wording.pay)
  record(edit stage, edit model, :bo, [0, 1], none)
  record(edit stage, edit model, :ann, [1, 2], Wording.pay)
  record(edit stage, edit model, :bo, [0, 1], Wording.sign_in)
  record(edit stage, edit model, :ann, [1, 0], Wording.pay)
  opening: List<Change> = [
    :flip(0, 70), :flip(1, 40), :step(0, :mark_ready), :step(3, :mark_ready), :step(3, :put_back),
    :step(4, :make_permanent),
  ]
  for change in opening {
    make_change(stage, edit model, stage.look(model), :lead, change)
  }

  (stage, model)
}

fn record(edit stage: Stage, edit model: Model, who: Who, problems: List<Int>, wording: Wording?) {
  ids = problems.map(problem => stage.problems[problem])
  cannot = wording?.name else ""
  title: Text = "M{stage.measures.size}"
  stage.measures.push(record_measure(stage.client(who), title, ids, shoppers_cannot: cannot))
  linked_by = Map.of(problems, problem => (problem, who))
  model.measures.push(ModelMeasure {
    recorder: who,
    owner: who,
    problems,
    linked_by,
    wording,
    history: [who],
  })
}

fn make_change(stage: Stage, edit model: Model, screens: Screens, who: Who, change: Change) {
  match change {
    :flip(problem, hours_ago) => {
      seen = Seen.of(screens.problems[problem].version)
      call = if screens.model.is_open(problem) {
        Server.problems.close(
          seen,
          if hours_ago > 0 { Clock.now() - 1h * hours_ago } else { none },
          "",
        )
      } else {
        Server.problems.reopen(seen, "")
      }

      expect stage.accepts(who, call) == model.flip(screens.model, who, problem, hours_ago)
    }
    :link(measure, problem) => {
      call =
        Server.links.add(stage.measures[measure], Choice { problem_ids: [stage.problems[problem]] })
      expect stage.accepts(who, call) == model.link(who, measure, problem)
    }
    :unlink(measure, problem) => {
      call = Server.links.remove(Seen.of(ShownLink {
        measure: screens.measures[measure].summary.version,
        problem_id: stage.problems[problem],
        is_open: screens.model.is_open(problem),
      }))

      expect stage.accepts(who, call) == model.unlink(screens.model, who, measure, problem)
    }
    :step(measure, step) => {
      seen = Seen.of(screens.measures[measure].summary.version)
      call = Server.decisions.take_step(seen, step, "Because.")
      expect stage.accepts(who, call) == model.take_step(screens.model, who, measure, step)
    }
    :reword(measure, wording) => {
      details = screens.measures[measure].details
      notice = wording.map(it => Notice { shoppers_cannot: it.name })
      call = Server.measures.update(stage.measures[measure], Edit.of(details, MeasureDetails {
        ..details,
        notice,
      }))

      expect stage.accepts(who, call) == model.reword(screens.model, who, measure, wording)
    }
    :note(measure) => {
      call = Server.history.add_note(stage.measures[measure], "Hmm.")
      expect stage.accepts(who, call) == model.add_note(who, measure)
    }
    :hand_over(measure, to) => {
      shown = ShownOwner {
        measure: screens.measures[measure].summary.version,
        is_active: screens.model.is_active(screens.model.measures[measure].owner),
      }

      call = Server.owners.hand_over(Seen.of(shown), id_of(stage.client(:lead), to.name))
      expect stage.accepts(who, call) == model.hand_over(screens.model, who, measure, to)
    }
    :fold(extra, kept) => {
      call = Server.folds.fold(
        Seen.of(screens.measures[extra].summary.version),
        Seen.of(screens.measures[kept].summary.version),
      )

      expect stage.accepts(who, call) == model.fold(screens.model, who, extra, kept)
    }
  }
}

fn transfer(stage: Stage, edit model: Model, who: Who) {
  (lead, was_active) = (copy stage.client(:lead), model.is_active(who))
  role: Role = if was_active { :support } else { :engineer }
  lead.send(Server.people.set_role(id_of(lead, who.name), role))
  if was_active { model.in_support.push(who) } else { model.in_support.retain(it => it != who) }
}

fn expect_same_board(stage: Stage, model: Model, who: Who) {
  current = stage.client(who).send(Server.board.current())
  for i, measure in model.measures {
    shown = (current.left_over + current.needed).filter(it => it.id == stage.measures[i])
    expect shown.size == if measure.is_in_place() { 1 } else { 0 }
    listed = current.left_over.first_where(it => it.id == stage.measures[i])
    expect listed?.lingering?.days == model.days(measure)
    row = shown.first() else continue
    expect row.owner.name.lower_ascii() == measure.owner.name
    expect row.owner.is_me == (measure.owner == who)
    expect row.standing == standing_of(model, measure)
    expect row.reasons.map(it => it.id) == measure.problems.map(problem => stage.problems[problem])
    expect row.reasons.map(it => it.may_unlink)
      == measure.problems.map(problem => model.may_unlink(who, measure, problem))
    expect row.steps == Step.all.filter(step => model.after_step(who, measure, step) is not none)
  }

  ranking = current.left_over.filter_map(it => it.lingering?.days)
  expect ranking == ranking.sorted().reversed()
  expect stage.client(who).send(Server.measures.list()).map(it => (it.standing, it.days))
    == model.measures.map(measure => (standing_of(model, measure), model.days(measure)))
}

fn standing_of(model: Model, measure: ModelMeasure) -> Standing {
  match measure.status {
    :in_place => if model.is_needed(measure) { :needed } else { :left_over }
    :ready => :ready
    :put_back => :put_back
    :permanent => :permanent
    :withdrawn => :withdrawn
  }
}

fn expect_same_for_support(stage: Stage, model: Model) {
  limits = stage.client(:sam).send(Server.shoppers.limits())
  noticed = model.measures.filter(it => it.wording is not none).reversed()
  off_now = noticed.filter(it => it.is_in_place())
  expect wordings(limits.off_now) == off_now.map(it => it.wording)
  expect limits.off_now.map(it => it.outlook is :problem_open)
    == off_now.map(it => model.is_needed(it))
  expect wordings(limits.permanent)
    == noticed.filter(it => it.status is :permanent).map(it => it.wording)
  decided = model.last_decided_first.map(i => model.measures[i])
  expect wordings(limits.back_on)
    == decided
      .filter(it => it.wording is not none and model.is_newly_back(it))
      .map(it => it.wording)
}

fn wordings(notices: [ShownNotice]) -> List<Wording?> {
  notices.map(notice => Wording.from_name(notice.shoppers_cannot))
}

fn expect_same_pages(stage: Stage, model: Model) {
  screens = stage.look(model)
  for i, measure in model.measures {
    page = screens.measures[i]
    expect page.history.map(line => line.who.lower_ascii()).reversed()
      == measure.history.map(who => Text(who.name))
    expect page.history.reversed().flat_map(line => line.changes)
      == measure.rewordings.map(((before, after)) => edits.Change {
        field: "Shoppers can't…",
        before: :text(before?.name else ""),
        after: :text(after?.name else ""),
      })

    expect page.folded_into?.id == measure.folded_into.map(kept => stage.measures[kept])
    expect page.summary.reasons.map(it => it.id)
      == measure.problems.map(problem => stage.problems[problem])
  }

  for i, page in screens.problems {
    expect page.measures.map(it => it.lingering?.days)
      == model.measures.filter(it => it.problems.has(i)).map(it => model.days(it))
  }
}

// `waiting` is the mail that the model says hasn't been sent yet.
data Post { inboxes: Inboxes, waiting: List<Waiting> = [], is_down: Bool = false }

fn Post.expect_same_mail(edit self, model: Model) {
  due: List<Waiting> = if @is_down { [] } else { replace(edit @waiting, []) }
  expect @inboxes.read().sorted() == due.filter_map(mail => mail.sent(model)).sorted()
}

fn pass_time(edit model: Model, edit post: Post, hours: Int) {
  end = model.hour + hours
  while model.hour < end {
    until_monday = 167 - model.hour % 168
    length = until_monday.clamp(1, end - model.hour)
    wait(1h * length)
    if until_monday == 0 {
      post.waiting = mail_model.after_monday(model, post.waiting)
      post.expect_same_mail(model)
    }

    model.hour += length
  }
}

fn tell(story: [Move]) {
  var (stage, model) = set_scene()
  var screens = stage.look(model), post = Post { inboxes: watch_mail() }
  for move in story {
    before = copy model
    match move {
      :fresh(who, change) => make_change(stage, edit model, stage.look(model), who, change)
      :late(who, change) => make_change(stage, edit model, screens, who, change)
      :look => screens = stage.look(model)
      :pass(hours) => {
        pass_time(edit model, edit post, hours)
        stage.clients = Who.all.map(who => signed_in(who.name))  // Sessions expire.
      }
      :transfer(is_ann) => transfer(stage, edit model, if is_ann { :ann } else { :bo })
      :switch_mail => {
        // With no sender, nothing is even tried, so it doesn't matter when the tries would fall.
        post.is_down = not post.is_down
        start([if post.is_down { "MAIL_FROM=" } else { "MAIL_FROM=app@example.com" }])
      }
    }

    if move is :fresh(actor, _) | :late(actor, _) {
      post.waiting.append(mail_model.caused(before, model, actor))
    }

    post.expect_same_mail(model)
    for who in Who.all.filter(it => model.is_active(it)) { expect_same_board(stage, model, who) }
    expect_same_for_support(stage, model)
  }

  kill()
  start(["MAIL_FROM=app@example.com"])
  post.is_down = false
  post.expect_same_mail(model)
  expect_same_board(stage, model, if model.is_active(:ann) { :ann } else { :lead })
  expect_same_for_support(stage, model)
  expect_same_pages(stage, model)
}

test "the server agrees with the model through any story, and after a restart" (story: Story)
    with scenarios, test_tabs {
  set_time_limit(5m)
  play(() => tell(story))
}

// Generated stories seldom line these up, and a quick run has only a few of them.
test "the server agrees with the model through a fortnight of crossed wires"
    with scenarios, test_tabs {
  play(() => tell([
    // Bo edits Ann's measure, and still can't withdraw it. A note doesn't put her screen out of
    // date.
    :fresh(:bo, :reword(2, Wording.sign_in)),
    :fresh(:bo, :step(2, :withdraw)),
    :look,
    :fresh(:bo, :note(2)),
    :late(:ann, :step(2, :withdraw)),
    :late(:ann, :step(2, :reinstate)),

    // A link that comes and goes still puts a screen out of date.
    :look,
    :fresh(:ann, :link(1, 2)),
    :late(:bo, :step(1, :mark_ready)),
    :late(:bo, :unlink(1, 0)),
    :fresh(:ann, :unlink(1, 2)),
    :late(:bo, :step(1, :mark_ready)),
    :fresh(:bo, :step(1, :mark_ready)),

    // A reopening takes off two ready marks, and brings back nothing that has left the board.
    :look,
    :fresh(:bo, :flip(0, 0)),
    :late(:ann, :step(0, :put_back)),
    :late(:ann, :flip(0, 0)),
    :fresh(:lead, :unlink(3, 0)),
    :fresh(:lead, :unlink(4, 0)),
    :fresh(:ann, :flip(0, 23)),

    // What's put back is news for a week, unless a permanent measure has the same wording.
    :pass(1),
    :fresh(:ann, :step(0, :mark_ready)),
    :fresh(:bo, :step(0, :put_back)),
    :pass(166),
    :fresh(:ann, :reword(4, none)),
    :fresh(:lead, :reword(4, none)),
    :pass(1),
    :pass(1),
    :pass(167),
  ]))
}

test "the server agrees with the model while owners come and go, and mail waits"
    with scenarios, test_tabs {
  play(() => tell([
    :fresh(:ann, :step(1, :mark_ready)),
    :fresh(:ann, :hand_over(0, :bo)),
    :pass(168),

    // Ann's mail waits, and goes if she's active again by then. Bo's loses what he hands on.
    :switch_mail,
    :fresh(:lead, :flip(0, 0)),
    :fresh(:bo, :flip(2, 30)),
    :transfer(true),
    :fresh(:bo, :hand_over(0, :lead)),
    :transfer(true),
    :switch_mail,

    // The lead stands in for Bo, and two Mondays with no mail make one.
    :transfer(false),
    :fresh(:ann, :flip(0, 200)),
    :switch_mail,
    :pass(200),
    :pass(200),
    :switch_mail,
    :fresh(:ann, :link(1, 2)),
    :fresh(:ann, :flip(1, 0)),
    :transfer(false),
    :pass(168),
  ]))
}

test "the server agrees with the model while measures are folded and returned"
    with scenarios, test_tabs {
  play(() => tell([
    // Only the lead folds what's left over, and nobody folds a ready measure or the only notice.
    :fresh(:bo, :fold(1, 2)),
    :fresh(:lead, :fold(0, 2)),
    :fresh(:ann, :fold(2, 1)),
    :fresh(:bo, :fold(2, 0)),
    :fresh(:ann, :fold(2, 4)),

    // A fold that brings only closed problems leaves a ready mark on, and puts screens out of date.
    :look,
    :fresh(:lead, :fold(1, 0)),
    :late(:ann, :fold(2, 0)),
    :late(:ann, :step(0, :put_back)),

    // With Ann away, Stop goes to the lead. What was gained is Bo's to unlink, and not Ann's.
    :fresh(:ann, :step(1, :reinstate)),
    :fresh(:ann, :link(1, 2)),
    :transfer(true),
    :fresh(:bo, :fold(1, 0)),
    :transfer(true),
    :fresh(:ann, :unlink(0, 2)),

    // The kept measure is folded in its turn, and waiting mail leaves it out.
    :switch_mail,
    :fresh(:bo, :flip(2, 0)),
    :fresh(:lead, :fold(0, 2)),
    :switch_mail,
    :fresh(:bo, :step(1, :reinstate)),
    :pass(168),
  ]))
}

test "the server agrees with the model while a wording is folded from one measure to the next"
    with scenarios, test_tabs {
  play(() => tell([
    // The measure that's been put back has this wording too.
    :fresh(:ann, :reword(2, Wording.sign_in)),
    :fresh(:bo, :reword(1, Wording.pay)),
    :fresh(:ann, :fold(2, 1)),
    :fresh(:lead, :fold(1, 0)),
    :fresh(:lead, :step(0, :withdraw)),

    // Undoing the second fold leaves the first.
    :fresh(:bo, :step(1, :reinstate)),
    :fresh(:lead, :step(0, :reinstate)),
    :fresh(:bo, :flip(2, 0)),
    :fresh(:lead, :step(1, :make_permanent)),
    :fresh(:lead, :step(2, :reinstate)),
    :fresh(:lead, :step(2, :withdraw)),
  ]))
}
