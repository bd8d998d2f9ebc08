// These tests break each rule on purpose. The mutations never do, so nothing else would notice if
// one were weakened or removed.
import ./disguises { Disguises, disguised }
import ./history
import ./rows { MeasureDetails, Notice, ProblemDetails }

const now = Moment.from_seconds(1_800_000_000)

fn problem(closed_at: Moment? = none) -> Problem {
  Problem {
    details: ProblemDetails { title: "PayPal is down", began: now - 48h },
    recorded: Stamp { user_id: "ann", at: now },
    closed_at,
  }
}

fn measure(problem_ids: List<Text>, status: Status = :in_place, by: Str = "ann") -> Measure {
  recorded = Stamp { user_id: by, at: now }
  Measure {
    details: MeasureDetails { title: "Hid PayPal", area: :payments },
    recorded,
    links: problem_ids.map(problem_id => Link { problem_id, made: recorded }),
    status,
    decision: if status is :in_place { none } else { some(decision_by("ann")) },
  }
}

fn decision_by(user_id: Str, note: Str = "Because.") -> Decision {
  Decision { stamp: Stamp { user_id, at: now }, note }
}

fn entry_by(user_id: Str) -> Entry { Entry { stamp: Stamp { user_id, at: now }, event: :edited } }

fn sample() -> State {
  var db = State {}
  db.names.put("cy", "Cy Lee")
  db.problems.put("open", problem())
  db.problems.put("closed", problem(closed_at: now - 24h))
  db.measures.put("needed", measure(["closed", "open"]))
  db.measures.put("left over", measure(["closed"]))
  db.measures.put("bo's", measure(["closed"], by: "bo"))
  db.measures.put("bo linked", Measure {
    ..measure(["closed"]),
    links: measure(["closed", "open"], by: "bo").links,
  })

  db.measures.put("ann linked", Measure {
    ..measure(["closed"], by: "bo"),
    links: measure(["closed", "open"]).links,
  })

  var noticed = measure(["open"])
  noticed.details.notice = Notice { shoppers_cannot: "pay with PayPal" }
  db.measures.put("noticed", noticed)
  db.measures.put("ready", measure(["closed"], :ready))
  db.measures.put("permanent", measure(["closed"], :permanent))
  db.measures.put("put back", measure(["closed"], :put_back))
  db.measures.put("withdrawn", measure(["closed"], :withdrawn))
  db.measures.put("dangling", measure(["lost"]))
  db.history.put(("open", "1"), entry_by("ann"))
  db.mondays.put("next", now + 1h)
  db
}

// Saves a problem with an entry in its history, but with none of the mutations' checks.
fn force_problem(edit db: State, id: Str, forced: Problem, event: Event? = none) {
  fitting: Event = if forced.closed_at is some(ended) { :closed(ended) } else { :reopened }
  db.problems.put(id, Problem { ..forced, revision: "2" })
  db.history.put((id, "2"), Entry { ..entry_by("ann"), event: event else fitting })
}

fn force_measure(edit db: State, id: Str, forced: Measure, event: Event? = none) {
  step = Step.all.first_where(it => steps.status_after(it) == forced.status) else panic("none does")
  note = forced.decision?.note else ""
  db.measures.put(id, Measure { ..forced, revision: "2" })
  db.history.put((id, "2"), Entry { ..entry_by("ann"), event: event else :step(step), note })
}

// Returns the rule that Ann would break by making this edit in that role, or "" if there's none.
fn broken_rule(role: Role, make_edit: fn(edit State)) -> Text {
  before = sample()
  var after = copy before, tx = saved_state.fake_tx("ann", now, role.rank())
  make_edit(edit after)
  saved_state.run_rules(before, after, edit tx)
  if tx.broken_rule is some(rule) { "{rule.text()}" } else { "" }
}

test "only the lead sets someone else's name" {
  expect broken_rule(:support, db => db.names.put("ann", "Ann")) == ""
  expect broken_rule(:lead, db => db.names.put("bo", "Bo")) == ""
  expect broken_rule(:engineer, db => db.names.put("bo", "Bo"))
    == "only the lead sets someone else's name"
}

test "nobody is given a name that reads like someone else's" (disguises: Disguises) {
  expect broken_rule(:lead, db => db.names.put("ann", disguised("Cy Lee", disguises)))
    == "nobody is given a name that reads like someone else's"
  for (id, original) in [("ann", "Cy Leeds"), ("cy", "Cy Lee")] {
    name = disguised(original, disguises)
    is_plain = not ["\t", "\n", "\u{200e}"].any(it => name.contains(it))
    expect broken_rule(:lead, db => db.names.put(id, name))
      == if is_plain { "" } else { plain_rule }
  }
}

const plain_rule =
  "nobody is given a name that shows nothing, or has a control or direction character"

test "nobody is given a name that could show as other than its letters" {
  name = each("\u{202e}eeL yC", "B\no", "\u{2800}", "\u{ad}")
  expect broken_rule(:lead, db => db.names.put("ann", name)) == plain_rule
}

test "an invitation is sent in one's own name" {
  expect broken_rule(:lead, db => db.invited_by.put("lee", "ann")) == ""
  expect broken_rule(:lead, db => db.invited_by.put("lee", "bo"))
    == "an invitation is sent in one's own name"
}

test "an unused invitation's sender is still a lead" {
  var db = State {}, tx = saved_state.fake_tx("ann", now, Role.lead.rank())
  kim = members.add_account(edit tx, "kim@example.com", members.no_password(), database).id
  lee = members.add_account(edit tx, "lee@example.com", members.no_password(), database).id
  db.invited_by.put(lee, kim)

  (role, is_disabled) = (each(Role.all), each(false, true))
  members.set_role(edit tx, kim, role.rank(), members.allowed_by_app(), database)
  if is_disabled {
    members.disable(edit tx, kim, members.allowed_by_app(), database)
  }

  saved_state.run_rules(db, db, edit tx)
  expect tx.broken_rule.map(rule => "{rule.text()}")
    == if role is :lead and not is_disabled {
      none
    } else {
      some(Text("an unused invitation's sender is still a lead"))
    }
}

test "support changes nothing on the board" {
  expect broken_rule(:engineer, db => force_problem(edit db, "new", problem())) == ""
  expect broken_rule(:support, db => force_problem(edit db, "new", problem()))
    == "support changes nothing on the board"
}

test "no problem is closed at a time that hasn't come" {
  expect broken_rule(:lead, db => force_problem(edit db, "open", problem(closed_at: now))) == ""
  expect broken_rule(:lead, db => force_problem(edit db, "open", problem(closed_at: now + 1s)))
    == "no problem is closed at a time that hasn't come"
}

test "no problem ends before it began" {
  expect broken_rule(:lead, db => force_problem(edit db, "open", problem(closed_at: now - 48h)))
    == ""
  expect broken_rule(:lead, db => force_problem(edit db, "open", problem(closed_at: now - 49h)))
    == "no problem ends before it began"

  details = ProblemDetails { title: "PayPal is down", began: each(some(now - 1h), none) }
  begun_later = Problem { ..problem(closed_at: now - 24h), details }
  expect broken_rule(:lead, db => force_problem(edit db, "closed", begun_later))
    == "no problem ends before it began"
}

test "a measure's start isn't moved to after it left the board" {
  rule = "a measure's start isn't moved to after it left the board"
  (id, status, broken) = each(
    ("put back", Status.put_back, rule),
    ("permanent", Status.permanent, rule),
    ("withdrawn", Status.withdrawn, rule),
    ("ready", Status.ready, ""),
  )
  var moved = measure(["closed"], status)
  moved.details.since = now - 1s
  expect broken_by_editing(id, moved) == ""
  moved.details.since = now + 1s
  expect broken_by_editing(id, moved) == broken
}

test "a closing only changes by closing or reopening, as the problem's history says" {
  rule = "a closing only changes by closing or reopening, as the problem's history says"
  closed_now = problem(closed_at: now)
  expect broken_rule(:lead, db => force_problem(edit db, "closed", closed_now)) == rule
  event = each(Event.edited, Event.closed(now - 1h))
  expect broken_rule(:lead, db => force_problem(edit db, "open", closed_now, event: event)) == rule
  expect broken_rule(:lead, db => force_problem(edit db, "closed", problem(), event: event)) == rule
}

test "nothing is deleted" {
  expect broken_rule(:lead, db => db.problems.remove("open")) == "nothing is deleted"
  expect broken_rule(:lead, db => db.measures.remove("needed")) == "nothing is deleted"
}

test "every change goes in the history" {
  expect broken_rule(:lead, db => db.problems.put(each("closed", "new"), problem()))
    == "every change goes in the history"
  expect broken_rule(:lead, db => db.measures.put(each("needed", "new"), measure(["open"])))
    == "every change goes in the history"
}

test "history is only added to, in one's own name" {
  rule = "history is only added to, in one's own name"
  expect broken_rule(:lead, db => db.history.put(("open", "2"), entry_by("ann"))) == ""
  expect broken_rule(:lead, db => db.history.put(("open", "2"), entry_by("bo"))) == rule
  backdated = Entry { ..entry_by("ann"), stamp: Stamp { user_id: "ann", at: now - 1s } }
  expect broken_rule(:lead, db => db.history.put(("open", "2"), backdated)) == rule
  expect broken_rule(:lead, db => db.history.remove(("open", "1"))) == rule
  rewritten = Entry { ..entry_by("ann"), note: "It wasn't me." }
  expect broken_rule(:lead, db => db.history.put(("open", "1"), rewritten)) == rule
}

const edit_rule = "an edit's entry in the history has all that was written, before and after"

test "an edit of a measure keeps both versions" {
  was = measure(["closed"]).details
  notice = Notice { shoppers_cannot: "use gift cards", advice: "Offer a refund" }
  edited = Measure { ..measure(["closed"]), details: MeasureDetails { ..was, notice } }
  expect broken_by_editing("left over", edited) == ""

  no_advice = MeasureDetails { ..was, notice: Notice { ..notice, advice: "" } }
  event = each(
    Event.edited,
    Event.edited_measure(was, no_advice),
    Event.edited_measure(edited.details, edited.details),
  )
  expect broken_by_editing("left over", edited, event: event) == edit_rule
}

test "an edit of a problem keeps both versions" {
  was = problem().details
  edited = Problem { ..problem(), details: ProblemDetails { ..was, ticket: "PAY-12" } }
  (event, broken) = each(
    (Event.edited_problem(was, edited.details), ""),
    (Event.edited_problem(edited.details, was), edit_rule),
    (Event.edited, edit_rule),
  )
  expect broken_rule(:lead, db => force_problem(edit db, "open", edited, event: event)) == broken
}

test "an edit that an earlier release saved still reads as it did" {
  engineer = Engineer.changing(saved_state.fake_tx("ann", now, Role.engineer.rank()))
  expect history.lines(sample(), engineer, "open").map(line => (line.what, line.changes.size))
    == [("edited it", 0)]
}

test "a new link is to a problem that exists, and in one's own name" {
  rule = "a new link is to a problem that exists, and in one's own name"
  id = each("new", "left over")
  expect broken_by_saving(:engineer, id, measure(["closed", "open"])) == ""
  expect broken_by_saving(:lead, id, measure(["closed", "unknown"])) == rule
  linked_by_bo = Measure { ..measure(["closed"]), links: measure(["open"], by: "bo").links }
  expect broken_by_saving(:lead, id, linked_by_bo) == rule
}

// This one is for a link that another release saved.
test "a measure's problems exist" {
  expect broken_by_dropping("dangling", ["open"], :unlinked("lost")) == ""
  expect broken_by_saving(:engineer, "dangling", measure(["open", "lost"]))
    == "a measure's problems exist"
}

fn broken_by_saving(role: Role, id: Str, forced: Measure) -> Text {
  broken_rule(role, db => force_measure(edit db, id, forced))
}

fn broken_by_editing(id: Str, edited: Measure, event: Event? = none) -> Text {
  fitting = Event.edited_measure(measure(["closed"]).details, edited.details)
  broken_rule(:lead, db => force_measure(edit db, id, edited, event: event else fitting))
}

fn broken_by_dropping(id: Str, problems_left: List<Text>, event: Event) -> Text {
  broken_rule(:engineer, db => force_measure(edit db, id, measure(problems_left), event: event))
}

test "a measure only loses a problem by an unlinking in its history" {
  event = each(Event.edited, Event.linked(["closed"]), Event.unlinked("closed"))
  expect broken_by_dropping("needed", ["closed"], event)
    == "a measure only loses a problem by an unlinking in its history"
}

fn force_unlinking(edit db: State, id: Str, problem_id: Str) {
  var unlinked = db.measures.get(id) else panic("it's in the sample")
  unlinked.links = unlinked.links.filter(link => link.problem_id != problem_id)
  force_measure(edit db, id, unlinked, event: Event.unlinked(problem_id))
}

// Each of these measures was recorded by one of Ann and Bo, and linked by the other.
test "only the lead, or whoever linked it, takes an open problem off a measure" {
  rule = "only the lead, or whoever linked it, takes an open problem off a measure"
  expect broken_rule(:engineer, db => force_unlinking(edit db, "bo linked", "open")) == rule
  expect broken_rule(:engineer, db => force_unlinking(edit db, "bo linked", "closed")) == ""
  expect broken_rule(:engineer, db => force_unlinking(edit db, "ann linked", "open")) == ""
  expect broken_rule(:lead, db => force_unlinking(edit db, "bo linked", "open")) == ""

  (id, closed_at) = each(("open", some(now)), ("closed", none))
  expect broken_rule(:engineer, db => {
    force_problem(edit db, id, problem(closed_at: closed_at))
    force_unlinking(edit db, "bo linked", id)
  }) == rule
}

test "only the lead makes a measure permanent, or changes one that is" {
  rule = "only the lead makes a measure permanent, or changes one that is"
  kept = measure(["closed"], :permanent)
  returned = Measure { ..kept, status: :in_place }
  expect broken_by_saving(:lead, "left over", kept) == ""
  expect broken_by_saving(:lead, "permanent", returned) == ""
  expect broken_by_saving(:engineer, each("left over", "new"), kept) == rule
  expect broken_by_saving(:engineer, "permanent", returned) == rule
}

test "only the lead withdraws someone else's measure" {
  expect broken_by_saving(:engineer, "needed", measure(["closed", "open"], :withdrawn)) == ""
  expect broken_by_saving(:lead, "bo's", measure(["closed"], :withdrawn, by: "bo")) == ""
  expect broken_by_saving(:engineer, "bo's", measure(["closed"], :withdrawn, by: each("ann", "bo")))
    == "only the lead withdraws someone else's measure"
}

test "a left-over measure leaves the board only by being put back, or by the lead's decision" {
  (id, withdrawn) = (each("left over", "ready"), measure(["closed"], :withdrawn))
  expect broken_by_saving(:lead, id, withdrawn) == ""
  expect broken_by_saving(:engineer, "ready", measure(["closed"], :put_back)) == ""
  expect broken_by_saving(:engineer, id, withdrawn)
    == "a left-over measure leaves the board only by being put back, or by the lead's decision"
}

test "a problem or a measure is recorded in one's own name, which never changes" {
  rule = "a problem or a measure is recorded in one's own name, which never changes"
  expect broken_by_saving(:lead, "bo's", measure(["closed"], by: "ann")) == rule

  recorded = each(Stamp { user_id: "bo", at: now }, Stamp { user_id: "ann", at: now - 1h })
  forged_measure = Measure { ..measure(["closed"]), recorded }
  expect broken_by_saving(:lead, each("new", "left over"), forged_measure) == rule
  forged_problem = Problem { ..problem(), recorded }
  expect broken_rule(:lead, db => force_problem(edit db, each("new", "open"), forged_problem))
    == rule
}

test "a measure's links only change while it's on the board" {
  rule = "a measure's links only change while it's on the board"
  expect broken_by_dropping("needed", ["closed"], :unlinked("open")) == ""
  expect broken_by_saving(:lead, "needed", measure(["closed"], :permanent)) == rule

  (id, status) = each(
    ("put back", Status.put_back),
    ("permanent", Status.permanent),
    ("withdrawn", Status.withdrawn),
  )
  expect broken_by_saving(:lead, id, measure(["closed"], status)) == ""
  expect broken_by_saving(:lead, id, measure(["closed", "open"], each(status, Status.in_place)))
    == rule
}

test "nothing is decided while a problem is open" {
  status = each(Status.ready, Status.put_back, Status.permanent)
  expect broken_by_saving(:lead, "needed", measure(["closed", "open"], status))
    == "a measure isn't marked ready, put back or made permanent while a problem is open"
}

test "a measure is marked ready before it's put back" {
  expect broken_by_saving(:lead, "ready", measure(["closed"], :put_back)) == ""
  expect broken_by_saving(:lead, "left over", measure(["closed"], :put_back))
    == "a measure is marked ready before it's put back"
}

test "a measure that's marked ready has no open problem" {
  rule = "a measure that's marked ready has no open problem"
  expect broken_by_saving(:lead, "ready", measure(["closed", "open"], :ready)) == rule
  expect broken_rule(:lead, db => force_problem(edit db, "closed", problem())) == rule
}

const step_rule = "a measure's status changes by a step or a fold in its history, in one's own name"

test "a status doesn't change unless the history has the step that leads to it" {
  event = each(Event.edited, Event.needed_again("open"), Event.step(:withdraw))
  returned = Measure { ..measure(["closed"], :put_back), status: :in_place }
  expect broken_by_saving(:engineer, "put back", returned) == ""
  expect broken_rule(:lead, db => force_measure(edit db, "put back", returned, event: event))
    == step_rule
  expect broken_by_saving(:lead, "new", measure(["closed"], each(Status.ready, Status.permanent)))
    == step_rule
}

test "an open problem takes off a ready mark, and does nothing else to a status" {
  (unmarked, event) = (measure(["closed", "open"]), Event.needed_again("open"))
  expect broken_rule(:engineer, db => force_measure(edit db, "ready", unmarked, event: event)) == ""
  expect broken_rule(
    :lead,
    db => force_measure(edit db, "put back", measure(["closed"]), event: event),
  ) == step_rule
}

test "a decision isn't made in someone else's name, or reworded later" {
  by_bo = Measure { ..measure(["closed"], :ready), decision: decision_by("bo") }
  expect broken_by_saving(:lead, each("left over", "ready"), by_bo) == step_rule
  reworded = Measure { ..measure(["closed"], :ready), decision: decision_by("ann", note: "No.") }
  expect broken_by_saving(:lead, "ready", reworded) == step_rule
}

test "making a measure permanent or withdrawing it takes a reason" {
  status = each(Status.permanent, Status.withdrawn)
  unexplained = Measure { ..measure(["closed"], status), decision: decision_by("ann", note: " ") }
  expect broken_by_saving(:lead, "left over", unexplained)
    == "making a measure permanent or withdrawing it takes a reason"
}

// Hands a measure to Kim, lets `forge` change it further, and returns the rule that's broken.
fn broken_by_handing(id: Str, from_id: Str, forge: fn(edit Measure)) -> Text {
  var handed = sample().measures.get(id) else measure(["closed"])
  handed.handed_to = "kim"
  forge(edit handed)
  event = Event.handed_over(from_id, "kim")
  broken_rule(:lead, db => force_measure(edit db, id, handed, event: event))
}

// Kim has no account, so a handover that keeps this rule breaks the next.
test "a measure's owner only changes on the board, by a handover that changes nothing else" {
  rule = "a measure's owner only changes on the board, by a handover that changes nothing else"
  expect broken_by_handing(each("left over", "ready", "needed"), "ann", _ => {}) == active_rule
  expect broken_by_handing("bo's", "bo", _ => {}) == active_rule
  expect broken_by_handing("bo's", "ann", _ => {}) == rule
  expect broken_by_handing("left over", "ann", it => it.handed_to = "bo") == rule
  expect broken_by_handing("left over", "ann", it => it.links = measure(["closed", "open"]).links)
    == rule
  for id in ["new", "put back", "permanent", "withdrawn"] {
    expect broken_by_handing(id, "ann", _ => {}) == rule
  }
}

const active_rule = "a measure is only handed to someone who is active"

test "a measure is only handed to someone who is active" {
  var tx = saved_state.fake_tx("ann", now, Role.lead.rank()), after = sample()
  kim = members.add_account(edit tx, "kim@example.com", members.no_password(), database).id
  members.set_role(edit tx, kim, Role.engineer.rank(), members.allowed_by_app(), database)
  handed = Measure { ..measure(["closed"]), handed_to: kim }
  force_measure(edit after, "left over", handed, event: Event.handed_over("ann", kim))
  saved_state.run_rules(sample(), after, edit tx)
  expect tx.broken_rule.map(rule => "{rule.text()}") == some(Text(active_rule))
}

fn saved_in(db: State, id: Str) -> Measure { db.measures.get(id) else panic("it's in the sample") }

fn force_folding_away(edit db: State, extra_id: Str, kept_id: Str) {
  decision = Decision { ..decision_by("ann", note: ""), folded_into: kept_id }
  folded = Measure { ..saved_in(db, extra_id), status: :withdrawn, decision }
  force_measure(edit db, extra_id, folded, event: Event.folded_into(kept_id))
}

fn force_taking_in(edit db: State, extra_id: Str, kept_id: Str, gained: List<Text>) {
  var kept = saved_in(db, kept_id)
  made = Stamp { user_id: "ann", at: now }
  kept.links.extend(gained.map(problem_id => Link { problem_id, made }))
  force_measure(edit db, kept_id, kept, event: Event.took_in(extra_id, gained))
}

fn force_fold(edit db: State, extra_id: Str, kept_id: Str, gained: List<Text>) {
  force_taking_in(edit db, extra_id, kept_id, gained)
  force_folding_away(edit db, extra_id, kept_id)
}

const fold_rule = "a fold happens whole, and the kept measure has every problem that either had"

test "a fold happens whole, and the kept measure has every problem that either had" {
  expect broken_rule(:engineer, db => force_fold(edit db, "needed", "left over", ["open"])) == ""
  expect broken_rule(:lead, db => force_fold(edit db, "needed", "left over", [])) == fold_rule
  expect broken_rule(:lead, db => force_folding_away(edit db, "left over", "needed")) == fold_rule
  expect broken_rule(:lead, db => force_taking_in(edit db, "left over", "needed", [])) == fold_rule
  expect broken_rule(:lead, db => {
    force_folding_away(edit db, "left over", "needed")
    force_measure(edit db, "needed", saved_in(db, "needed"), event: Event.took_in("bo's", []))
  }) == fold_rule
}

test "a fold takes two different measures that are both on the board" {
  expect broken_rule(:lead, db => force_fold(edit db, "needed", "needed", [])) == fold_rule
  gone = each("put back", "permanent", "withdrawn")
  expect broken_rule(:lead, db => force_fold(edit db, "left over", gone, [])) == fold_rule
  expect broken_rule(:lead, db => force_fold(edit db, gone, "left over", []))
    == if gone == "withdrawn" { step_rule } else { fold_rule }
}

test "a fold doesn't come with an unlinking or an edit of the kept measure" {
  was = saved_in(sample(), "needed")
  details = MeasureDetails { ..was.details, title: "Hid wallets" }
  (changed, event) = each(
    (measure(["closed"]), Event.unlinked("open")),
    (Measure { ..was, details }, Event.edited_measure(was.details, details)),
  )
  expect broken_rule(:lead, db => {
    force_folding_away(edit db, "left over", "needed")
    db.history.put(("needed", "1"), Entry { ..entry_by("ann"), event: :took_in("left over", []) })
    force_measure(edit db, "needed", changed, event: event)
  }) == fold_rule
}

test "a fold doesn't withdraw a measure that's marked ready, or support's only notice" {
  rule = "a fold doesn't withdraw a measure that's marked ready, or support's only notice"
  expect broken_rule(:lead, db => force_fold(edit db, "needed", "noticed", ["closed"])) == ""
  expect broken_rule(:lead, db => force_fold(edit db, each("ready", "noticed"), "needed", []))
    == rule
}

test "a fold is no way round the rules for withdrawing" {
  expect broken_rule(:engineer, db => force_fold(edit db, "ann linked", "needed", []))
    == "only the lead withdraws someone else's measure"
  expect broken_rule(:engineer, db => force_fold(edit db, "left over", "needed", []))
    == "a left-over measure leaves the board only by being put back, or by the lead's decision"

  decision = Decision { ..decision_by("ann", note: ""), folded_into: "needed" }
  passed_off = Measure { ..measure(["closed"], :withdrawn), decision }
  expect broken_by_saving(:lead, "left over", passed_off) == step_rule
}

test "the next Monday mail is never over a week away" {
  expect broken_rule(:lead, db => db.mondays.put("next", now + 168h)) == ""
  expect broken_rule(:lead, db => db.mondays.put("next", each(now, now + 168h + 1ms)))
    == "the next Monday mail is never over a week away"
  expect broken_rule(:lead, db => db.mondays.remove("next"))
    == "the next Monday mail is never over a week away"
}

test "something is back unless a wording that reads the same is still off" (
  first: Disguises,
  second: Disguises,
) {
  back = ShownNotice {
    area: :payments,
    shoppers_cannot: disguised("pay with PayPal", first),
    advice: "",
    since: now,
    outlook: :back_on(now),
  }

  for other in ["pay with PayPal", "pay with PayPal Credit", "pay with Pay Pal"] {
    var db = sample(), off = measure(["closed"])
    off.details.notice = Notice { shoppers_cannot: disguised(other, second) }
    db.measures.put("noticed", off)
    expect db.without_false_news([back]).is_empty() == (other == "pay with PayPal")
  }
}
