test "only the lead makes a measure permanent, or changes one that is" {
  rule = "only the lead makes a measure permanent, or changes one that is"
  kept = measure(["closed"], :permanent)
  returned = Measure { ..kept, status: :in_place }
  expect broken_by_saving(:lead, "left over", kept) == ""
  expect broken_by_saving(:lead, "permanent", returned) == ""
  expect broken_by_saving(:engineer, each("left over", "new"), kept) == rule
  expect broken_by_saving(:engineer, "permanent", returned) == rule
}

test "only the lead withdraws someone else's measure" {
  expect broken_by_saving(:engineer, "needed", measure(["closed", "open"], :withdrawn)) == ""
  expect broken_by_saving(:lead, "bo's", measure(["closed"], :withdrawn, by: "bo")) == ""
  expect broken_by_saving(:engineer, "bo's", measure(["closed"], :withdrawn, by: each("ann", "bo")))
    == "only the lead withdraws someone else's measure"
}

test "a left-over measure leaves the board only by being put back, or by the lead's decision" {
  (id, withdrawn) = (each("left over", "ready"), measure(["closed"], :withdrawn))
  expect broken_by_saving(:lead, id, withdrawn) == ""
  expect broken_by_saving(:engineer, "ready", measure(["closed"], :put_back)) == ""
  expect broken_by_saving(:engineer, id, withdrawn)
    == "a left-over measure leaves the board only by being put back, or by the lead's decision"
}

test "nothing is decided while a problem is open" {
  status = each(Status.ready, Status.put_back, Status.permanent)
  expect broken_by_saving(:lead, "needed", measure(["closed", "open"], status))
    == "a measure isn't marked ready, put back or made permanent while a problem is open"
}

test "a measure is marked ready before it's put back" {
  expect broken_by_saving(:lead, "ready", measure(["closed"], :put_back)) == ""
  expect broken_by_saving(:lead, "left over", measure(["closed"], :put_back))
    == "a measure is marked ready before it's put back"
}

test "a status doesn't change unless the history has the step that leads to it" {
  event = each(Event.edited, Event.needed_again("open"), Event.step(:withdraw))
  returned = Measure { ..measure(["closed"], :put_back), status: :in_place }
  expect broken_by_saving(:engineer, "put back", returned) == ""
  expect broken_rule(:lead, db => force_measure(edit db, "put back", returned, event: event))
    == step_rule
  expect broken_by_saving(:lead, "new", measure(["closed"], each(Status.ready, Status.permanent)))
    == step_rule
}

test "an open problem takes off a ready mark, and does nothing else to a status" {
  (unmarked, event) = (measure(["closed", "open"]), Event.needed_again("open"))
  expect broken_rule(:engineer, db => force_measure(edit db, "ready", unmarked, event: event)) == ""
  expect broken_rule(
    :lead,
    db => force_measure(edit db, "put back", measure(["closed"]), event: event),
  ) == step_rule
}

test "a decision isn't made in someone else's name, or reworded later" {
  by_bo = Measure { ..measure(["closed"], :ready), decision: decision_by("bo") }
  expect broken_by_saving(:lead, each("left over", "ready"), by_bo) == step_rule
  reworded = Measure { ..measure(["closed"], :ready), decision: decision_by("ann", note: "No.") }
  expect broken_by_saving(:lead, "ready", reworded) == step_rule
}

test "making a measure permanent or withdrawing it takes a reason" {
  status = each(Status.permanent, Status.withdrawn)
  unexplained = Measure { ..measure(["closed"], status), decision: decision_by("ann", note: " ") }
  expect broken_by_saving(:lead, "left over", unexplained)
    == "making a measure permanent or withdrawing it takes a reason"
}

test "a measure that's marked ready has no open problem" {
  rule = "a measure that's marked ready has no open problem"
  expect broken_by_saving(:lead, "ready", measure(["closed", "open"], :ready)) == rule
  expect broken_rule(:lead, db => force_problem(edit db, "closed", problem())) == rule
}
