import test_tabs { css, role, wait }
import server/scenarios { move_clock }
import ./helpers {
  close_problem, days, decide, edit_measure, engineer, left_over_measure, open_problem, put_back,
  record_measure, signed_in, summary,
}
import ./links { Choice }
import ./main { play }
import ./rows { Step }
import ./sample { busy_team }
import ./problems
import ./board

test "a measure is recorded with a known problem and a new one" with scenarios, test_tabs {
  play(() => {
    ann = engineer("ann")
    _ = (open_problem(ann, "PayPal is down"), open_problem(ann, "Coupons are abused"))
    tab = ann.open_tab("/measures/new")
    tab.type("What did you change?", "Hid PayPal")
    tab.type("Part of checkout", "Payments")
    tab.type("How to put it back", "Turn on checkout.paypal.")
    tab.type("Shoppers can't…", "pay with PayPal")
    tab.click("Record it")
    expect tab.is_visible("Pick the problem that needs this, or name a new one.")

    tab.type("Problems that need it", "paypal")
    expect tab.texts(role(:option)).filter(text => text.contains("Coupons")).is_empty()
    tab.click(role(:option, "PayPal is down"))
    tab.type("Or a problem that isn't recorded yet", "Refunds are stuck")
    tab.click("Record it")
    expect tab.texts(css("h1")) == ["Hid PayPal"]
    expect tab.texts(css(".reasons a")) == ["PayPal is down", "Refunds are stuck"]
    expect tab.is_visible("Turn on checkout.paypal.")
    expect tab.is_visible("Shoppers can't pay with PayPal")
  })
}

test "a measure that's recorded from a problem's page is linked to it" with scenarios, test_tabs {
  play(() => {
    ann = engineer("ann")
    problem = open_problem(ann, "The database is slow")
    _ = record_measure(ann, "Hid PayPal", [open_problem(ann, "PayPal is down")])
    tab = ann.open_tab("/problems/{problem}")
    expect tab.is_visible("Nothing has been switched off for this problem.")
    tab.click("Record a measure for it")
    tab.type("What did you change?", "Doubled the timeout")
    tab.type("Part of checkout", "Other")
    tab.click("Shoppers will notice, so tell support")
    tab.click("Record it")
    expect tab.is_visible("Shoppers don't notice it, so support isn't told.")
    tab.click("The database is slow")
    expect tab.texts(css(".measures a")) == ["Doubled the timeout"]
  })
}

test "a problem that's typed but not picked isn't left off a new measure"
    with scenarios, test_tabs {
  play(() => {
    ann = engineer("ann")
    (past, _) = (open_problem(ann, "PayPal is down"), open_problem(ann, "Refunds are stuck"))
    close_problem(ann, past)
    tab = ann.open_tab("/problems/{past}/new-measure")
    tab.type("What did you change?", "Hid PayPal")
    tab.type("Part of checkout", "Payments")
    tab.type("Problems that need it", "Refunds are stuck")
    tab.type("Shoppers can't…", "pay with PayPal")
    tab.click("Record it")
    expect ann.send(Server.board.current()).left_over.map(it => it.title) == []

    tab.type("Problems that need it", "Refunds")
    tab.click(role(:option, "Refunds are stuck"))
    tab.click("Record it")
    expect tab.texts(css(".reasons a")) == ["PayPal is down", "Refunds are stuck"]
  })
}

test "an edit doesn't overwrite a colleague's" with scenarios, test_tabs {
  play(() => {
    (ann, bo) = (engineer("ann"), engineer("bo"))
    id = record_measure(ann, "Hid PayPal", [open_problem(ann, "PayPal is down")])
    before = bo.send(Server.measures.one(id)).details
    tab = ann.open_tab("/measures/{id}")
    tab.click("Edit")
    tab.type("How to put it back", "Flip the flag.")
    tab.click("Save")
    expect tab.texts(css(".undo-steps")) == ["Flip the flag."]

    late = Edit.of(before, MeasureDetails { ..before, undo_steps: "Ask Bo." })
    expect bo.send(Server.measures.update(id, late)) fails e and e.code == "changed_elsewhere"
  })
}

test "a measure's problems have to exist, and each is linked once" with scenarios {
  play(() => {
    ann = engineer("ann")
    problem = open_problem(ann, "PayPal is down")
    details = MeasureDetails { title: "Hid PayPal", area: :payments }
    unknown = Choice { problem_ids: [problem, "nothing"], new_problem: "Never saved" }
    expect ann.send(Server.measures.record(details, unknown)) fails e and e.kind is :not_found
    expect ann.send(Server.problems.list()).size == 1

    id = record_measure(ann, "Hid PayPal", [problem, problem])
    expect ann.send(Server.measures.one(id)).summary.reasons.size == 1
  })
}

test "the table has every measure, with its status and days, and can be narrowed"
    with scenarios, test_tabs {
  play(() => {
    tab = busy_team().engineer.open_tab("/measures?sort=title")
    expect tab.texts(css("tbody a")) == [
      "Cut stock checks to one retry",
      "Disabled guest checkout",
      "Dropped PayPal Credit",
      "Hid Save for later",
      "Hid the PayPal button",
      "Removed next-day delivery",
      "Turned off coupon codes",
    ]
    expect tab.texts(css("tbody .badge")) == [
      "Ready to undo", "Still needed", "Permanent", "Put back", "Left over", "Left over",
      "Left over",
    ]
    expect tab.texts(css("tbody td:last-child")) == ["18", "", "", "", "47", "4", "18"]

    tab.type(css("input[type=search]"), "guest")
    wait(1s)
    expect tab.texts(css("tbody td")).map(cell => Text(cell.trim()))[1..]
      == ["Still needed", "Ana", "Accounts", "Feb 3, 2027", ""]
    expect tab.texts(css("tbody a")) == ["Disabled guest checkout"]
  })
}

// The address names the row's fields, so renaming one would break people's bookmarks.
test "a link to the table keeps its order and its filters" with scenarios, test_tabs {
  play(() => {
    tab = busy_team().engineer.open_tab("/measures")
    (paypal, coupons, delivery) =
      ("Hid the PayPal button", "Turned off coupon codes", "Removed next-day delivery")
    links: List<(Text, List<Text>)> = [
      ("filter=standing:left_over", [delivery, coupons, paypal]),
      ("filter=standing:left_over&sort=taken", [paypal, coupons, delivery]),
      ("filter=standing:left_over&sort=-owner.name,-days", [coupons, delivery, paypal]),
      ("filter=area:payments&sort=standing", [paypal, "Dropped PayPal Credit"]),
    ]
    for (query, titles) in links {
      tab.visit("/measures?{query}")
      expect tab.texts(css("tbody a")) == titles
    }
  })
}

// The drawing starts 100 days ago, so a day is one percent of it.
test "the timeline shows each problem, and the measure lingering from the last closing"
    with scenarios, test_tabs {
  play(() => {
    ann = engineer("ann")
    (paypal, bank) =
      (open_problem(ann, "PayPal", ago: days(100)), open_problem(ann, "Bank", ago: days(70) - 1h))
    details = MeasureDetails {
      title: "Hid PayPal",
      area: :payments,
      since: Clock.now() - days(90) + 1h,
    }

    id = ann.send(Server.measures.record(details, Choice { problem_ids: [paypal, bank] }))
    close_problem(ann, paypal, ago: days(25) - 1h)
    close_problem(ann, bank, ago: days(60) - 1h)

    tab = ann.open_tab("/measures/{id}")
    bars = [
      ".track:nth-of-type(1) .closed",
      ".track:nth-of-type(2) .closed",
      ".in-place",
      ".bar.lingering",
    ]
    expect bars.map(bar => tab.attribute(css(bar), "style") else "") == [
      "left: 0%; right: 25%;",
      "left: 30%; right: 60%;",
      "left: 10%; right: 0%;",
      "left: 75%; right: 0%;",
    ]
  })
}

test "on the timeline, a measure ends when it's put back" with scenarios, test_tabs {
  play(() => {
    ann = engineer("ann")
    problem = open_problem(ann, "PayPal", ago: days(3))
    id = record_measure(ann, "Hid PayPal", [problem])
    close_problem(ann, problem)
    wait(days(2) + 30m)
    put_back(ann, id)
    wait(days(5) - 1h)
    tab = ann.open_tab("/measures/{id}")
    expect tab.attribute(css(".in-place"), "style") == "left: 30%; right: 50%;"
    expect tab.count(css(".bar.lingering")) == 0
  })
}

test "a measure can't have been taken at a time that hasn't come" with scenarios {
  play(() => {
    ann = engineer("ann")
    choice = Choice { problem_ids: [open_problem(ann, "PayPal is down")] }
    sound = MeasureDetails { title: "Hid PayPal", area: :payments }
    early = MeasureDetails { ..sound, since: Clock.now() + days(each(1, 400_000)) }
    expect ann.send(Server.measures.record(early, choice)) fails e
      and e.message == "That time hasn't come yet."
    id = ann.send(Server.measures.record(sound, choice))
    expect ann.send(Server.measures.update(id, Edit.of(sound, early))) fails f
      and f.message == "That time hasn't come yet."
  })
}

// A scene starts just after 09:00.
test "a measure's start isn't edited to after it was put back" with scenarios, test_tabs {
  play(() => {
    ann = engineer("ann")
    id = left_over_measure(ann, "Hid PayPal")
    wait(1h)
    put_back(ann, id)
    wait(1h)

    (tab, start) = (ann.open_tab("/measures/{id}/edit"), "In place since, if not just now")
    before = ann.send(Server.measures.one(id))
    tab.type(start, "2027-03-01T10:30")
    tab.click("Save")
    expect ann.send(Server.measures.one(id)).history == before.history
    expect tab.attribute(start, "aria-invalid") == "true"
    expect tab.is_visible("It can't have started after it was put back.")

    tab.type(start, "2027-03-01T10:00")
    tab.click("Save")
    expect tab.is_visible("Payments · Taken Mar 1, 2027, 10:00 AM")

    decide(ann, id, :reinstate)
    tab.click("Edit")
    tab.type(start, "2027-03-01T10:30")
    tab.click("Save")
    expect tab.is_visible("Payments · Taken Mar 1, 2027, 10:30 AM")
  })
}

test "a measure may start at the very moment that it left the board, and no later"
    with test_tabs, scenarios {
  play(() => {
    lead = signed_in("lead")
    id = left_over_measure(lead, "Hid PayPal")
    decide(lead, id, :mark_ready)
    wait(1h)
    edit_measure(lead, id, it => it.since = Clock.now() - 1m)

    (step, ending) = each(
      (Step.put_back, "put back"),
      (Step.withdraw, "withdrawn"),
      (Step.make_permanent, "made permanent"),
    )
    decide(lead, id, step)
    ended = summary(lead, id).decided?.at else panic("it was decided")
    wait(1h)
    expect edit_measure(lead, id, it => it.since = ended + 1ms) fails e
      and e.message == "It can't have started after it was {ending}."
    edit_measure(lead, id, it => it.since = ended)
    expect summary(lead, id).in_place_since == ended
  })
}

// Setting the clock back makes a row like those that an earlier release let people save.
test "a measure that already starts after it ended can be edited, if its start is left alone"
    with scenarios, test_tabs {
  play(() => {
    ann = engineer("ann")
    id = left_over_measure(ann, "Hid PayPal")
    recorded = summary(ann, id).in_place_since
    move_clock(-1h)
    put_back(ann, id)
    move_clock(2h)
    edit_measure(ann, id, it => it.title = "Hid the PayPal button")
    edit_measure(ann, id, it => it.since = recorded)

    // The form's field only shows whole minutes.
    tab = ann.open_tab("/measures/{id}/edit")
    tab.type("How to put it back", "Flip the flag.")
    tab.click("Save")
    expect tab.texts(css(".undo-steps")) == ["Flip the flag."]
    expect summary(ann, id).in_place_since == recorded

    expect edit_measure(ann, id, it => it.since = recorded - 1m) fails e
      and e.message == "It can't have started after it was put back."

    // A blank start means the time that it was recorded.
    edit_measure(ann, id, it => it.since = recorded - 2h)
    expect edit_measure(ann, id, it => it.since = none) fails f
      and f.message == "It can't have started after it was put back."
  })
}
