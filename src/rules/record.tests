import ../history
import ../rows { MeasureDetails, Notice, ProblemDetails }

test "a problem or a measure is recorded in one's own name, which never changes" {
  rule = "a problem or a measure is recorded in one's own name, which never changes"
  expect broken_by_saving(:lead, "bo's", measure(["closed"], by: "ann")) == rule

  recorded = each(Stamp { user_id: "bo", at: now }, Stamp { user_id: "ann", at: now - 1h })
  forged_measure = Measure { ..measure(["closed"]), recorded }
  expect broken_by_saving(:lead, each("new", "left over"), forged_measure) == rule
  forged_problem = Problem { ..problem(), recorded }
  expect broken_rule(:lead, db => force_problem(edit db, each("new", "open"), forged_problem))
    == rule
}

fn broken_by_editing(id: Str, edited: Measure, event: Event? = none) -> Text {
  fitting = Event.edited_measure(measure(["closed"]).details, edited.details)
  broken_rule(:lead, db => force_measure(edit db, id, edited, event: event else fitting))
}

test "a measure's start isn't moved to after it left the board" {
  rule = "a measure's start isn't moved to after it left the board"
  (id, status, broken) = each(
    ("put back", Status.put_back, rule),
    ("permanent", Status.permanent, rule),
    ("withdrawn", Status.withdrawn, rule),
    ("ready", Status.ready, ""),
  )
  var moved = measure(["closed"], status)
  moved.details.since = now - 1s
  expect broken_by_editing(id, moved) == ""
  moved.details.since = now + 1s
  expect broken_by_editing(id, moved) == broken
}

test "nothing is deleted" {
  expect broken_rule(:lead, db => db.problems.remove("open")) == "nothing is deleted"
  expect broken_rule(:lead, db => db.measures.remove("needed")) == "nothing is deleted"
}

test "every change goes in the history" {
  expect broken_rule(:lead, db => db.problems.put(each("closed", "new"), problem()))
    == "every change goes in the history"
  expect broken_rule(:lead, db => db.measures.put(each("needed", "new"), measure(["open"])))
    == "every change goes in the history"
}

test "history is only added to, in one's own name" {
  rule = "history is only added to, in one's own name"
  expect broken_rule(:lead, db => db.history.put(("open", "2"), entry_by("ann"))) == ""
  expect broken_rule(:lead, db => db.history.put(("open", "2"), entry_by("bo"))) == rule
  backdated = Entry { ..entry_by("ann"), stamp: Stamp { user_id: "ann", at: now - 1s } }
  expect broken_rule(:lead, db => db.history.put(("open", "2"), backdated)) == rule
  expect broken_rule(:lead, db => db.history.remove(("open", "1"))) == rule
  rewritten = Entry { ..entry_by("ann"), note: "It wasn't me." }
  expect broken_rule(:lead, db => db.history.put(("open", "1"), rewritten)) == rule
}

const edit_rule = "an edit's entry in the history has all that was written, before and after"

test "an edit of a measure keeps both versions" {
  was = measure(["closed"]).details
  notice = Notice { shoppers_cannot: "use gift cards", advice: "Offer a refund" }
  edited = Measure { ..measure(["closed"]), details: MeasureDetails { ..was, notice } }
  expect broken_by_editing("left over", edited) == ""

  no_advice = MeasureDetails { ..was, notice: Notice { ..notice, advice: "" } }
  event = each(
    Event.edited,
    Event.edited_measure(was, no_advice),
    Event.edited_measure(edited.details, edited.details),
  )
  expect broken_by_editing("left over", edited, event: event) == edit_rule
}

test "an edit of a problem keeps both versions" {
  was = problem().details
  edited = Problem { ..problem(), details: ProblemDetails { ..was, ticket: "PAY-12" } }
  (event, broken) = each(
    (Event.edited_problem(was, edited.details), ""),
    (Event.edited_problem(edited.details, was), edit_rule),
    (Event.edited, edit_rule),
  )
  expect broken_rule(:lead, db => force_problem(edit db, "open", edited, event: event)) == broken
}

test "an edit that an earlier release saved still reads as it did" {
  engineer = Engineer.changing(saved_state.fake_tx("ann", now, Role.engineer.rank()))
  expect history.lines(sample(), engineer, "open").map(line => (line.what, line.changes.size))
    == [("edited it", 0)]
}
