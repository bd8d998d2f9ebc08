import test_tabs { css, role }
import server/scenarios { anonymous, kill, move_clock, start }
import ./helpers { close_problem, days, engineer, open_problem, reopen_problem }
import ./main { play }
import ./sample { busy_team }

test "a problem is recorded once, even if it's sent again after a crash" with scenarios {
  play(() => {
    ann = engineer("ann")
    same_call = ann.with_header("idempotency-key", "k1")
    recording = Server.problems.record(ProblemDetails { title: "PayPal is down" })
    id = same_call.send(recording)
    kill()
    start([])
    expect same_call.send(recording) == id
    expect ann.send(Server.problems.list()).size == 1
    expect anonymous().send(Server.problems.list()) fails e and e.kind is :signed_out
  })
}

test "a problem is recorded from the page, but not with an impossible date"
    with scenarios, test_tabs {
  play(() => {
    tab = engineer("ann").open_tab("/problems")
    expect tab.is_visible("No problems have been recorded.")
    tab.click("Record a problem")
    tab.type("What's wrong?", "PayPal is down")
    tab.type("Began, if not just now", "2027-03-02T08:00")
    tab.click("Record it")
    expect tab.is_visible("That time hasn't come yet.")
    tab.type("Began, if not just now", "1027-02-27T08:00")
    tab.click("Record it")
    expect tab.is_visible("That's too long ago. Check the year.")
    tab.type("Began, if not just now", "2027-02-27T08:00")
    tab.click("Record it")
    tab.visit("/problems")
    expect tab.has_text(css("tbody tr", showing: "PayPal is down"), "Feb 27, 2027")
  })
}

test "a problem is edited, closed and reopened, and its history says who did what"
    with scenarios, test_tabs {
  play(() => {
    tab = engineer("bo").open_tab("/problems/{open_problem(engineer("ann"), "PayPal is slow")}")
    tab.click("Edit")
    tab.type("What's wrong?", "PayPal is down")
    tab.click("Save")
    expect tab.texts(css("h1")) == ["PayPal is down"]

    tab.click("Close problem")
    tab.type("Ended, if not just now", "2027-02-27T08:00")
    tab.type("Note", "They fixed it.")
    tab.click("Close it")
    tab.click("Reopen")
    tab.click("Reopen it")
    tab.type("Add a note", "Waiting for their support.")
    tab.click("Add note")

    expect tab.texts(css(".history .what")) == [
      "bo added a note",
      "bo reopened it",
      "bo closed it, as of Feb 27, 2027, 8:00 AM",
      "bo edited it",
      "ann recorded it",
    ]
    expect tab.texts(css(".history .note")) == ["Waiting for their support.", "They fixed it."]
  })
}

test "a problem can't end in the future, or before it began" with scenarios {
  play(() => {
    ann = engineer("ann")
    id = open_problem(ann, "PayPal is down")
    saved = ann.send(Server.problems.one(id))
    expect ann.send(Server.problems.close(Seen.of(saved.version), Clock.now() + 1h, "")) fails e
      and e.message == "That time hasn't come yet."
    expect ann.send(Server.problems.close(Seen.of(saved.version), saved.began - 1m, "")) fails f
      and f.message.starts_with("That's before it began.")

    close_problem(ann, id, ago: 48h)
    later = ProblemDetails { ..saved.details, began: each(some(Clock.now() - 1h), none) }
    expect ann.send(Server.problems.update(id, Edit.of(saved.details, later))) fails g
      and g.message == "It can't have begun after it was closed."
  })
}

test "a problem doesn't end before it began when the server's clock is set back" with scenarios {
  play(() => {
    ann = engineer("ann")
    id = ann.send(Server.problems.record(ProblemDetails { title: "PayPal is down" }))
    move_clock(-1h)
    expect close_problem(ann, id) fails e and e.message.starts_with("That's before it began.")
    move_clock(2h)
    close_problem(ann, id)
  })
}

test "a note needs words and a record, and doesn't put a screen out of date" with scenarios {
  play(() => {
    (ann, bo) = (engineer("ann"), engineer("bo"))
    id = open_problem(ann, "PayPal is down")
    closing = Server.problems.close(Seen.of(ann.send(Server.problems.one(id)).version), none, "")
    expect bo.send(Server.history.add_note(id, " ")) fails e and e.message == "Write a note first."
    expect bo.send(Server.history.add_note("nothing", "Hmm.")) fails f and f.kind is :not_found
    bo.send(Server.history.add_note(id, "It looks better."))
    ann.send(closing)
    expect ann.send(Server.problems.one(id)).history.map(line => line.what)
      == ["closed it", "added a note", "recorded it"]
  })
}

test "a late Close doesn't move a closing, or undo a newer Reopen" with scenarios {
  play(() => {
    (ann, bo) = (engineer("ann"), engineer("bo"))
    id = open_problem(ann, "PayPal is down")
    late_close = Server.problems.close(Seen.of(bo.send(Server.problems.one(id)).version), none, "")
    close_problem(ann, id)
    expect bo.send(late_close) fails e and e.message == "Someone has already closed this problem."
    reopen_problem(ann, id)
    expect bo.send(late_close) fails f and f.code == "changed_elsewhere"
  })
}

test "the table has open problems first, and counts the measures that each has in place"
    with scenarios, test_tabs {
  play(() => {
    tab = busy_team().engineer.open_tab("/problems")
    expect tab.texts(css("tbody a")) == [
      "Card testing from a botnet",
      "The Leeds depot is flooded",
      "The orders database is overloaded",
      "A leaked staff coupon is being resold",
      "PayPal is timing out at capture",
    ]
    expect tab.texts(css("tbody .badge")) == ["Open", "Closed", "Closed", "Closed", "Closed"]
    expect tab.texts(css("tbody td:last-child")) == ["1", "1", "3", "1", "1"]
  })
}

// Each search is compared with every problem, and holds up other callers meanwhile.
test "a search that's far longer than any title is refused" with scenarios {
  play(() => {
    ann = engineer("ann")
    (title, ticket) = ("É".repeat(120), "É".repeat(40))
    id = ann.send(Server.problems.record(ProblemDetails { title, ticket }))
    expect ann.send(Server.problems.search("{title} {ticket}", [])).map(it => it.id) == [id]

    body: Text = "\{\"typed\": \"{"É".repeat(10_000)}\", \"linked\": []}"
    expect ann.post("/_calls/problems/search", body).status() == 400
  })
}

test "the picker is offered only the first 20 matches" with scenarios {
  play(() => {
    ann = engineer("ann")
    ids = List.filled_by(21, age => open_problem(ann, "Timeouts", ago: days(age + 1)))
    expect ann.send(Server.problems.search("timeouts", [])).map(it => it.id) == ids[..20]
  })
}

test "the table is sorted and narrowed by the status that it shows" with scenarios, test_tabs {
  play(() => {
    ann = engineer("ann")
    close_problem(ann, open_problem(ann, "Leaked code"))
    _ = open_problem(ann, "Card testing")
    tab = ann.open_tab("/problems")
    tab.click("Status")
    expect tab.texts(css("tbody .badge")) == ["Closed", "Open"]

    (status, title) = each(("Open", "Card testing"), ("Closed", "Leaked code"))
    tab.click("Filter by Status")
    tab.click(role(:checkbox, status))
    expect tab.texts(css("tbody a")) == [title]
  })
}
