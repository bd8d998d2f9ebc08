// These tests break each rule on purpose. The mutations never do, so nothing else would notice if
// one were weakened or removed.
import ./rows { Link, MeasureDetails, ProblemDetails, Stamp }

const now = Moment.from_seconds(1_800_000_000)

fn problem(closed_at: Moment? = none) -> Problem {
  Problem {
    details: ProblemDetails { title: "PayPal is down" },
    recorded: Stamp { user_id: "ann", at: now - 48h },
    closed_at,
  }
}

fn measure(problem_ids: List<Text>) -> Measure {
  recorded = Stamp { user_id: "ann", at: now - 48h }
  Measure {
    details: MeasureDetails { title: "Hid PayPal", area: :payments },
    recorded,
    links: problem_ids.map(problem_id => Link { problem_id, made: recorded }),
  }
}

fn entry_by(user_id: Str) -> Entry { Entry { stamp: Stamp { user_id, at: now }, event: :edited } }

fn sample() -> State {
  var db = State {}
  db.problems.put("open", problem())
  db.problems.put("closed", problem(closed_at: now - 24h))
  db.measures.put("needed", measure(["closed", "open"]))
  db.history.put(("open", "1"), entry_by("ann"))
  db
}

// Saves a problem with an entry in its history, but with none of the mutations' checks.
fn force_problem(edit db: State, id: Str, forced: Problem) {
  db.problems.put(id, forced)
  db.history.put((id, "2"), entry_by("ann"))
}

fn force_measure(edit db: State, id: Str, forced: Measure) {
  db.measures.put(id, forced)
  db.history.put((id, "2"), entry_by("ann"))
}

// Returns the rule that Ann would break by making this edit in that role, or "" if there's none.
fn broken_rule(role: Role, make_edit: fn(edit State)) -> Text {
  before = sample()
  var after = copy before, tx = saved_state.fake_tx("ann", now, role.rank())
  make_edit(edit after)
  saved_state.run_rules(before, after, edit tx)
  if tx.broken_rule is some(rule) { "{rule.text()}" } else { "" }
}

test "only the lead sets someone else's name" {
  expect broken_rule(:support, db => db.names.put("ann", "Ann")) == ""
  expect broken_rule(:lead, db => db.names.put("bo", "Bo")) == ""
  expect broken_rule(:engineer, db => db.names.put("bo", "Bo"))
    == "only the lead sets someone else's name"
}

test "support changes nothing on the board" {
  expect broken_rule(:engineer, db => force_problem(edit db, "new", problem())) == ""
  expect broken_rule(:support, db => force_problem(edit db, "new", problem()))
    == "support changes nothing on the board"
}

test "no problem is closed at a time that hasn't come" {
  expect broken_rule(:lead, db => force_problem(edit db, "open", problem(closed_at: now))) == ""
  expect broken_rule(:lead, db => force_problem(edit db, "open", problem(closed_at: now + 1s)))
    == "no problem is closed at a time that hasn't come"
}

test "nothing is deleted" {
  expect broken_rule(:lead, db => db.problems.remove("open")) == "nothing is deleted"
  expect broken_rule(:lead, db => db.measures.remove("needed")) == "nothing is deleted"
}

test "every change goes in the history" {
  expect broken_rule(:lead, db => db.problems.put(each("closed", "new"), problem()))
    == "every change goes in the history"
  expect broken_rule(:lead, db => db.measures.put(each("needed", "new"), measure(["open"])))
    == "every change goes in the history"
}

test "history is only added to, in one's own name" {
  rule = "history is only added to, in one's own name"
  expect broken_rule(:lead, db => db.history.put(("open", "2"), entry_by("ann"))) == ""
  expect broken_rule(:lead, db => db.history.put(("open", "2"), entry_by("bo"))) == rule
  expect broken_rule(:lead, db => db.history.remove(("open", "1"))) == rule
  rewritten = Entry { ..entry_by("ann"), note: "It wasn't me." }
  expect broken_rule(:lead, db => db.history.put(("open", "1"), rewritten)) == rule
}

test "a measure's problems exist" {
  expect broken_rule(:engineer, db => force_measure(edit db, "new", measure(["open"]))) == ""
  expect broken_rule(:engineer, db => force_measure(edit db, "new", measure(["open", "unknown"])))
    == "a measure's problems exist"
}
