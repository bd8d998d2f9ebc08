// What the tests in rules/ share. Those break each rule on purpose. The mutations never do, so
// nothing else would notice if one were weakened or removed.
import ./rows { MeasureDetails, Notice, ProblemDetails }

const now = Moment.from_seconds(1_800_000_000)

fn problem(closed_at: Moment? = none) -> Problem {
  Problem {
    details: ProblemDetails { title: "PayPal is down", began: now - 48h },
    recorded: Stamp { user_id: "ann", at: now },
    closed_at,
  }
}

fn measure(problem_ids: List<Text>, status: Status = :in_place, by: Str = "ann") -> Measure {
  recorded = Stamp { user_id: by, at: now }
  Measure {
    details: MeasureDetails { title: "Hid PayPal", area: :payments },
    recorded,
    links: problem_ids.map(problem_id => Link { problem_id, made: recorded }),
    status,
    decision: if status is :in_place { none } else { some(decision_by("ann")) },
  }
}

fn decision_by(user_id: Str, note: Str = "Because.") -> Decision {
  Decision { stamp: Stamp { user_id, at: now }, note }
}

fn entry_by(user_id: Str) -> Entry { Entry { stamp: Stamp { user_id, at: now }, event: :edited } }

fn sample() -> State {
  var db = State {}
  db.names.put("cy", "Cy Lee")
  db.problems.put("open", problem())
  db.problems.put("closed", problem(closed_at: now - 24h))
  db.measures.put("needed", measure(["closed", "open"]))
  db.measures.put("left over", measure(["closed"]))
  db.measures.put("bo's", measure(["closed"], by: "bo"))
  db.measures.put("bo linked", Measure {
    ..measure(["closed"]),
    links: measure(["closed", "open"], by: "bo").links,
  })

  db.measures.put("ann linked", Measure {
    ..measure(["closed"], by: "bo"),
    links: measure(["closed", "open"]).links,
  })

  var noticed = measure(["open"])
  noticed.details.notice = Notice { shoppers_cannot: "pay with PayPal" }
  db.measures.put("noticed", noticed)
  db.measures.put("ready", measure(["closed"], :ready))
  db.measures.put("permanent", measure(["closed"], :permanent))
  db.measures.put("put back", measure(["closed"], :put_back))
  db.measures.put("withdrawn", measure(["closed"], :withdrawn))
  db.measures.put("dangling", measure(["lost"]))
  db.history.put(("open", "1"), entry_by("ann"))
  db.mondays.put("next", now + 1h)
  db
}

// Saves a problem with an entry in its history, but with none of the mutations' checks.
fn force_problem(edit db: State, id: Str, forced: Problem, event: Event? = none) {
  fitting: Event = if forced.closed_at is some(ended) { :closed(ended) } else { :reopened }
  db.problems.put(id, Problem { ..forced, revision: "2" })
  db.history.put((id, "2"), Entry { ..entry_by("ann"), event: event else fitting })
}

fn force_measure(edit db: State, id: Str, forced: Measure, event: Event? = none) {
  step = Step.all.first_where(it => steps.status_after(it) == forced.status) else panic("none does")
  note = forced.decision?.note else ""
  db.measures.put(id, Measure { ..forced, revision: "2" })
  db.history.put((id, "2"), Entry { ..entry_by("ann"), event: event else :step(step), note })
}

// Returns the rule that Ann would break by making this edit in that role, or "" if there's none.
fn broken_rule(role: Role, make_edit: fn(edit State)) -> Text {
  before = sample()
  var after = copy before, tx = saved_state.fake_tx("ann", now, role.rank())
  make_edit(edit after)
  saved_state.run_rules(before, after, edit tx)
  if tx.broken_rule is some(rule) { "{rule.text()}" } else { "" }
}

fn broken_by_saving(role: Role, id: Str, forced: Measure) -> Text {
  broken_rule(role, db => force_measure(edit db, id, forced))
}

const step_rule = "a measure's status changes by a step or a fold in its history, in one's own name"

test "support changes nothing on the board" {
  expect broken_rule(:engineer, db => force_problem(edit db, "new", problem())) == ""
  expect broken_rule(:support, db => force_problem(edit db, "new", problem()))
    == "support changes nothing on the board"
}
