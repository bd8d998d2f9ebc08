// These tests break each rule on purpose. The mutations never do, so nothing else would notice if
// one were weakened or removed.
import ./rows { ProblemDetails, Stamp }

const now = Moment.from_seconds(1_800_000_000)

fn problem(closed_at: Moment? = none) -> Problem {
  Problem {
    details: ProblemDetails { title: "PayPal is down" },
    recorded: Stamp { user_id: "ann", at: now - 48h },
    closed_at,
  }
}

// Returns the rule that Ann would break by making this edit in that role, or "" if there's none.
fn broken_rule(role: Role, make_edit: fn(edit State)) -> Text {
  before = State {}
  var after = copy before, tx = saved_state.fake_tx("ann", now, role.rank())
  make_edit(edit after)
  saved_state.run_rules(before, after, edit tx)
  if tx.broken_rule is some(rule) { "{rule.text()}" } else { "" }
}

test "only the lead sets someone else's name" {
  expect broken_rule(:support, db => db.names.put("ann", "Ann")) == ""
  expect broken_rule(:lead, db => db.names.put("bo", "Bo")) == ""
  expect broken_rule(:engineer, db => db.names.put("bo", "Bo"))
    == "only the lead sets someone else's name"
}

test "support changes nothing on the board" {
  expect broken_rule(:engineer, db => db.problems.put("new", problem())) == ""
  expect broken_rule(:support, db => db.problems.put("new", problem()))
    == "support changes nothing on the board"
}
