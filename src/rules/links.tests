fn broken_by_dropping(id: Str, problems_left: List<Text>, event: Event) -> Text {
  broken_rule(:engineer, db => force_measure(edit db, id, measure(problems_left), event: event))
}

test "a measure's links only change while it's on the board" {
  rule = "a measure's links only change while it's on the board"
  expect broken_by_dropping("needed", ["closed"], :unlinked("open")) == ""
  expect broken_by_saving(:lead, "needed", measure(["closed"], :permanent)) == rule

  (id, status) = each(
    ("put back", Status.put_back),
    ("permanent", Status.permanent),
    ("withdrawn", Status.withdrawn),
  )
  expect broken_by_saving(:lead, id, measure(["closed"], status)) == ""
  relinked = Measure {
    ..measure(["closed", "open"], status),
    status: each(status, Status.in_place),
  }

  expect broken_by_saving(:lead, id, relinked) == rule
}

fn force_unlinking(edit db: State, id: Str, problem_id: Str) {
  var unlinked = db.measures.get(id) else panic("it's in the sample")
  unlinked.links = unlinked.links.filter(link => link.problem_id != problem_id)
  force_measure(edit db, id, unlinked, event: Event.unlinked(problem_id))
}

// Each of these measures was recorded by one of Ann and Bo, and linked by the other.
test "only the lead, or whoever linked it, takes an open problem off a measure" {
  rule = "only the lead, or whoever linked it, takes an open problem off a measure"
  expect broken_rule(:engineer, db => force_unlinking(edit db, "bo linked", "open")) == rule
  expect broken_rule(:engineer, db => force_unlinking(edit db, "bo linked", "closed")) == ""
  expect broken_rule(:engineer, db => force_unlinking(edit db, "ann linked", "open")) == ""
  expect broken_rule(:lead, db => force_unlinking(edit db, "bo linked", "open")) == ""

  (id, closed_at) = each(("open", some(now)), ("closed", none))
  expect broken_rule(:engineer, db => {
    force_problem(edit db, id, problem(closed_at: closed_at))
    force_unlinking(edit db, "bo linked", id)
  }) == rule
}

test "a new link is to a problem that exists, and in one's own name" {
  rule = "a new link is to a problem that exists, and in one's own name"
  id = each("new", "left over")
  expect broken_by_saving(:engineer, id, measure(["closed", "open"])) == ""
  expect broken_by_saving(:lead, id, measure(["closed", "unknown"])) == rule
  linked_by_bo = Measure { ..measure(["closed"]), links: measure(["open"], by: "bo").links }
  expect broken_by_saving(:lead, id, linked_by_bo) == rule
}

test "a measure only loses a problem by an unlinking in its history" {
  event = each(Event.edited, Event.linked(["closed"]), Event.unlinked("closed"))
  expect broken_by_dropping("needed", ["closed"], event)
    == "a measure only loses a problem by an unlinking in its history"
}

// This one is for a link that another release saved.
test "a measure's problems exist" {
  expect broken_by_dropping("dangling", ["open"], :unlinked("lost")) == ""
  expect broken_by_saving(:engineer, "dangling", measure(["open", "lost"]))
    == "a measure's problems exist"
}
