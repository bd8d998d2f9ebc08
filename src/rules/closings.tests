import ../rows { ProblemDetails }

test "no problem is closed at a time that hasn't come" {
  expect broken_rule(:lead, db => force_problem(edit db, "open", problem(closed_at: now))) == ""
  expect broken_rule(:lead, db => force_problem(edit db, "open", problem(closed_at: now + 1s)))
    == "no problem is closed at a time that hasn't come"
}

test "no problem ends before it began" {
  expect broken_rule(:lead, db => force_problem(edit db, "open", problem(closed_at: now - 48h)))
    == ""
  expect broken_rule(:lead, db => force_problem(edit db, "open", problem(closed_at: now - 49h)))
    == "no problem ends before it began"

  details = ProblemDetails { title: "PayPal is down", began: each(some(now - 1h), none) }
  begun_later = Problem { ..problem(closed_at: now - 24h), details }
  event = Event.edited_problem(problem().details, details)
  expect broken_rule(:lead, db => force_problem(edit db, "closed", begun_later, event: event))
    == "no problem ends before it began"
}

test "a closing only changes by closing or reopening, as the problem's history says" {
  rule = "a closing only changes by closing or reopening, as the problem's history says"
  closed_now = problem(closed_at: now)
  expect broken_rule(:lead, db => force_problem(edit db, "closed", closed_now)) == rule
  event = each(Event.edited, Event.closed(now - 1h))
  expect broken_rule(:lead, db => force_problem(edit db, "open", closed_now, event: event)) == rule
  expect broken_rule(:lead, db => force_problem(edit db, "closed", problem(), event: event)) == rule
}
