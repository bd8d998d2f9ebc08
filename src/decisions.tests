// These call the server directly, as a screen that's out of date would, or someone with no page.
import calls { Edit }
import tasks
import test_tabs { css, role, wait }
import server/scenarios { TestClient }
import ./helpers {
  close_problem, days, decide, deciding, edit_measure, engineer, invited, left_over_measure,
  open_problem, record_measure, reopen_problem, signed_in, summary,
}
import ./main { play }
import ./measures { MeasureDetails }
import ./people
import ./board
import ./problems
import ./rows { Notice }
import ../share/standing { Standing }
import ./shoppers

test "a measure is put back in two steps, and then leaves the board" with scenarios {
  play(() => {
    (ann, bo) = (engineer("ann"), engineer("bo"))
    id = left_over_measure(ann, "Hid PayPal")
    expect decide(bo, id, :put_back) fails e
      and e.message == "“Hid PayPal” is in place, and isn't marked ready to undo."
    decide(bo, id, :mark_ready)
    expect ann.send(Server.board.current()).left_over.map(it => it.standing) == [:ready]
    decide(ann, id, :put_back)
    expect summary(ann, id).standing == :put_back and summary(ann, id).lingering is none
    current = ann.send(Server.board.current())
    expect current.left_over.is_empty() and current.needed.is_empty()
  })
}

test "nothing is decided while one of a measure's problems is open" with scenarios {
  play(() => {
    (ann, lead) = (engineer("ann"), signed_in("lead"))
    (paypal, bank) = (open_problem(ann, "PayPal is down"), open_problem(ann, "The bank is down"))
    id = record_measure(ann, "Hid PayPal", [bank, paypal])
    close_problem(ann, paypal)
    expect decide(lead, id, each(Step.mark_ready, Step.put_back, Step.make_permanent)) fails e
      and e.message
        == "“Hid PayPal” is still needed. ann linked it to “The bank is down”, which is open."
  })
}

test "reopening a problem takes the ready mark off its measures, and changes no others"
    with scenarios {
  play(() => {
    ann = engineer("ann")
    problem = open_problem(ann, "PayPal is down")
    ids = ["first", "second", "undone"].map(title => record_measure(ann, title, [problem]))
      + [left_over_measure(ann, "unrelated")]
    close_problem(ann, problem)
    for id in ids { decide(ann, id, :mark_ready) }
    decide(ann, ids[2], :put_back)
    late_confirmation = deciding(ann, ids[0], :put_back)

    reopen_problem(engineer("bo"), problem)
    expect ids.map(id => summary(ann, id).standing) == [:needed, :needed, :put_back, :ready]
    expect ann.send(late_confirmation) fails e and e.message.contains("is still needed")
    close_problem(ann, problem)
    expect summary(ann, ids[0]).standing == :left_over
  })
}

test "only the lead makes a measure permanent, or changes one that is" with scenarios {
  play(() => {
    (ann, lead) = (engineer("ann"), signed_in("lead"))
    id = left_over_measure(ann, "Hid PayPal")
    expect decide(ann, id, :make_permanent) fails e and e.kind is :forbidden
    expect decide(lead, id, :make_permanent, note: " ") fails f and f.message.starts_with("Say why")
    decide(lead, id, :make_permanent)

    details = ann.send(Server.measures.one(id)).details
    renaming =
      Server.measures.update(id, Edit.of(details, MeasureDetails { ..details, title: "Hid cards" }))
    expect ann.send(renaming) fails g and g.kind is :forbidden
    expect decide(ann, id, :reinstate) fails h and h.kind is :forbidden
    ann.send(Server.history.add_note(id, "Nobody has asked for it."))
    _ = lead.send(renaming)
    decide(lead, id, :reinstate)
    expect summary(ann, id).standing == :left_over
  })
}

test "a lead who has been demoted can't decide from the screen that they had open" with scenarios {
  play(() => {
    (ann, ann_id) = invited("ann", :lead)
    keeping = deciding(ann, left_over_measure(ann, "Hid PayPal"), :make_permanent)
    signed_in("lead").send(Server.people.set_role(ann_id, each(:engineer, :support)))
    expect ann.send(keeping) fails e and e.kind is :forbidden
  })
}

test "a needed measure is withdrawn only by whoever recorded it or the lead" with scenarios {
  play(() => {
    (ann, bo) = (engineer("ann"), engineer("bo"))
    id = record_measure(ann, "Hid PayPal", [open_problem(ann, "PayPal is down")])
    expect decide(bo, id, :withdraw) fails e and e.kind is :forbidden
    expect decide(ann, id, :withdraw, note: " ") fails f and f.message.starts_with("Say why")
    decide(if each(true, false) { copy ann } else { signed_in("lead") }, id, :withdraw)
    expect summary(ann, id).standing == :withdrawn
  })
}

const ask_the_lead = "“Turned off coupons” is left over, so only the lead can withdraw it. Put it back, or ask the lead."

test "only the lead withdraws a left-over measure, whether or not it's marked ready"
    with scenarios, test_tabs {
  play(() => {
    (ann, bo, (sam, _)) = (engineer("ann"), engineer("bo"), invited("sam"))
    problem = open_problem(ann, "Gateway timeouts")
    close_problem(ann, problem, ago: days(10))
    id = record_measure(ann, "Turned off coupons", [problem], shoppers_cannot: "use coupons")
    tab = ann.open_tab("/board")
    expect tab.is_visible("Mark ready to undo: Turned off coupons")
    expect not tab.is_visible("More for Turned off coupons")

    if each(false, true) {
      tab.click("Mark ready to undo: Turned off coupons")
      tab.click("More for Turned off coupons")
      expect tab.texts(role(:menuitem)) == ["Not ready after all"]
    }

    for who in [ann, bo] {
      expect decide(who, id, :withdraw) fails e
        and e.kind is :forbidden
        and e.message == ask_the_lead
    }

    expect sam.send(Server.shoppers.limits()).off_now.map(it => it.shoppers_cannot)
      == ["use coupons"]
    decide(signed_in("lead"), id, :withdraw)
    expect sam.send(Server.shoppers.limits()).off_now.is_empty()
  })
}

test "a recorder's withdrawal goes by whether the measure is left over when they send it"
    with scenarios, test_tabs {
  play(() => {
    (ann, bo) = (engineer("ann"), engineer("bo"))
    problem = open_problem(ann, "Card testing")
    id = record_measure(ann, "Turned off coupons", [problem])
    tab = ann.open_tab("/measures/{id}")
    tab.click("More for Turned off coupons")
    tab.click("Withdraw")
    tab.type("Why?", "It was never off.")

    close_problem(bo, problem)
    wait(2s)
    tab.click("Withdraw it")
    expect tab.has_text(css("dialog"), ask_the_lead)
    expect bo.send(Server.board.current()).left_over.map(it => it.id) == [id]

    reopen_problem(bo, problem)
    wait(2s)
    tab.click("Withdraw it")
    expect summary(ann, id).standing == :withdrawn
  })
}

test "editing a colleague's measure doesn't make it one's own to withdraw" with scenarios {
  play(() => {
    (ann, bo) = (engineer("ann"), engineer("bo"))
    id = record_measure(ann, "Hid PayPal", [open_problem(ann, "PayPal is down")])
    details = bo.send(Server.measures.one(id)).details
    renamed = MeasureDetails { ..details, title: "Hid cards" }
    expect bo.send(Server.measures.update(id, Edit.of(details, renamed))) == renamed
    expect decide(bo, id, :withdraw) fails e and e.kind is :forbidden
    decide(ann, id, :withdraw)
  })
}

test "a late step doesn't undo a colleague's newer one" with scenarios {
  play(() => {
    (ann, bo) = (engineer("ann"), engineer("bo"))
    id = left_over_measure(ann, "Hid PayPal")
    late = deciding(ann, id, :mark_ready)
    decide(bo, id, :mark_ready)
    expect ann.send(late) fails e
      and e.message == "bo has already marked “Hid PayPal” ready to undo."
    decide(bo, id, :unmark)
    expect ann.send(late) fails f and f.code == "changed_elsewhere"
  })
}

// ## Through the page

test "an engineer marks a measure ready on the board, and confirms it put back"
    with scenarios, test_tabs {
  play(() => {
    ann = engineer("ann")
    id = left_over_measure(ann, "Hid PayPal")
    tab = engineer("bo").open_tab("/board")
    expect not tab.is_visible("More for Hid PayPal")
    tab.click("Mark ready to undo: Hid PayPal")
    expect tab.is_visible("Marked by bo")
    tab.click("More for Hid PayPal")
    expect tab.texts(role(:menuitem)) == ["Not ready after all"]
    tab.click("Not ready after all")
    tab.click("Mark ready to undo: Hid PayPal")
    tab.click("Confirm put back: Hid PayPal")
    tab.click("Yes, it's back")
    expect tab.is_visible("Nothing has outlived its reasons.")
    expect tab.is_visible("Put back: Hid PayPal")

    tab.visit("/measures/{id}")
    expect tab.texts(css(".verdict p")) == ["Put back. bo said so on Mar 1, 2027."]
    tab.click("Return to the board: Hid PayPal")
    tab.click("Return it")
    expect tab.texts(css(".verdict p"))
      == ["Left over for 3 days. The last of its problems was closed on Feb 26, 2027."]
  })
}

test "the lead makes a measure permanent, and an engineer then has no buttons for it"
    with scenarios, test_tabs {
  play(() => {
    ann = engineer("ann")
    id = left_over_measure(ann, "Hid PayPal")
    tab = signed_in("lead").open_tab("/board")
    tab.click("More for Hid PayPal")
    tab.click("Make permanent")
    tab.click("Make it permanent")
    expect tab.is_visible("Say why, for whoever wonders later.")
    tab.type("Why is it staying?", "Nobody missed it.")
    tab.click("Make it permanent")
    expect tab.is_visible("Nothing has outlived its reasons.")

    anns = ann.open_tab("/measures/{id}")
    expect anns.texts(css(".verdict p"))
      == ["Permanent. Lead said so on Mar 1, 2027.", "“Nobody missed it.”"]
    expect anns.count(css(".verdict button")) == 0 and not anns.is_visible("Edit")
  })
}

test "a measure is withdrawn from the board, and support stops seeing it"
    with scenarios, test_tabs {
  play(() => {
    ann = engineer("ann")
    _ = left_over_measure(ann, "Hid PayPal", shoppers_cannot: "pay with PayPal")
    (tab, supports) = (signed_in("lead").open_tab("/board"), invited("sam").0.open_tab("/shoppers"))
    expect supports.texts(css("h3")) == ["Can't pay with PayPal"]
    tab.click("More for Hid PayPal")
    tab.click("Withdraw")
    expect tab.has_text(css("dialog"), "Support will stop seeing it.")
    tab.type("Why?", "It was never hidden.")
    tab.click("Withdraw it")
    wait(2s)
    expect tab.is_visible("Nothing has outlived its reasons.")
    expect not supports.screen().contains("PayPal")
  })
}

test "someone who is about to confirm is stopped when a problem is reopened"
    with scenarios, test_tabs {
  play(() => {
    (ann, bo) = (engineer("ann"), engineer("bo"))
    id = left_over_measure(ann, "Hid PayPal")
    decide(ann, id, :mark_ready)
    tab = ann.open_tab("/board")
    tab.click("Confirm put back: Hid PayPal")
    reopen_problem(bo, summary(bo, id).reasons[0].id)
    wait(2s)
    expect tab.is_visible("Stop. One of its problems is now open, so it's needed again.")
    for _ in 0..2 { tab.click("Yes, it's back") }
    expect tab.has_text(css("dialog"), "“Hid PayPal” is still needed.")
    expect summary(ann, id).standing == :needed
  })
}

test "the lead doesn't make permanent a change that came in just before they chose to"
    with scenarios, test_tabs {
  play(() => {
    ann = engineer("ann")
    id = left_over_measure(ann, "Hid PayPal", shoppers_cannot: "use PayPal Credit")
    tab = signed_in("lead").open_tab("/board")
    tab.click("More for Hid PayPal")
    edit_measure(ann, id, it => it.notice = Notice { shoppers_cannot: "pay with PayPal at all" })
    wait(2s)
    tab.click("Make permanent")
    tab.type("Why is it staying?", "Nobody used Credit.")
    tab.click("Make it permanent")
    expect summary(ann, id).standing == :left_over
  })
}

test "each step's dialog stops once for a colleague's change, from before it opened or after"
    with scenarios, test_tabs {
  play(() => {
    (ann, lead) = (engineer("ann"), signed_in("lead"))
    id = left_over_measure(ann, "It", shoppers_cannot: "use PayPal Credit")
    (first_step, button, accept, outcome) = each(
      (Step.mark_ready, "Confirm put back: It", "Yes, it's back", Standing.put_back),
      (Step.mark_ready, "Make permanent", "Make it permanent", Standing.permanent),
      (Step.mark_ready, "Withdraw", "Withdraw it", Standing.withdrawn),
      (Step.withdraw, "Return to the board: It", "Return it", Standing.left_over),
    )
    (changes_before, changes_after) = each((true, false), (false, true), (true, true))
    decide(lead, id, first_step)
    tab = lead.open_tab("/measures/{id}")

    if changes_before {
      edit_measure(ann, id, it => it.notice = Notice { shoppers_cannot: "pay with PayPal" })
    }

    wait(2s)
    if not tab.is_visible(button) { tab.click("More for It") }
    tab.click(button)
    tab.type(css("dialog textarea"), "Because.")
    if changes_after {
      edit_measure(ann, id, it => it.notice = Notice { shoppers_cannot: "pay at all" })
    }

    wait(2s)

    tab.click(accept)
    expect summary(ann, id).standing != outcome and tab.has_text(css("dialog"), "changed")
    wait(2s)
    tab.click(accept)
    expect summary(ann, id).standing == outcome
  })
}

test "a step whose reply is lost is taken once" with scenarios, test_tabs {
  play(() => {
    ann = engineer("ann")
    id = left_over_measure(ann, "Hid PayPal")
    tab = ann.open_tab("/measures/{id}")
    tab.set_network(:lost_reply(1))
    tab.click("Mark ready to undo: Hid PayPal")
    wait(1m)
    expect tab.texts(css(".history .what")) == ["ann marked it ready to undo", "ann recorded it"]
    expect not tab.has_text(css("body"), "already")
  })
}

test "closing a problem first lists the measures that it will leave over"
    with scenarios, test_tabs {
  play(() => {
    ann = engineer("ann")
    (paypal, bank, past) =
      (open_problem(ann, "PayPal"), open_problem(ann, "Bank"), open_problem(ann, "Past"))
    close_problem(ann, past)
    _ = record_measure(ann, "Hid PayPal", [paypal, past])
    _ = record_measure(ann, "Hid wallets", [paypal, bank])
    decide(ann, record_measure(ann, "A duplicate", [paypal]), :withdraw)
    tab = ann.open_tab("/problems/{paypal}")
    tab.click("Close problem")
    expect tab.texts(css(".freed li")) == ["Hid PayPal"]
    tab.click("Close it")
    expect tab.texts(css(".measures .badge")) == ["Left over", "Still needed", "Withdrawn"]
  })
}

test "a reopening and the ready marks that it takes off are saved together, even in a crash"
    with scenarios {
  set_time_limit(5m)
  play(() => {
    ann = engineer("ann")
    id = left_over_measure(ann, "Hid PayPal")
    decide(ann, id, :mark_ready)
    problem = ann.send(Server.problems.one(summary(ann, id).reasons[0].id))
    reopening = Server.problems.reopen(Seen.of(problem.version), "")
    same_call = ann.with_header("idempotency-key", "reopening")
    _ = simulate(() => same_call.post_call(reopening))

    after = summary(ann, id)
    expect after.standing
      == if after.reasons[0].closed_at is none { Standing.needed } else { :ready }
    same_call.send(reopening)
    expect summary(ann, id).standing == :needed
  })
}

test "of two people who decide at once, only one does" with scenarios {
  play(() => {
    (ann, lead) = (engineer("ann"), signed_in("lead"))
    id = left_over_measure(ann, "Hid PayPal")
    decide(ann, id, :mark_ready)
    racers = [
      (copy ann, deciding(ann, id, :put_back)),
      (copy lead, deciding(lead, id, :make_permanent)),
    ]
    replies = tasks.map_index(2, i => racers[i].0.post_call(racers[i].1))
    expect replies.count(reply => reply.status() == 200) == 1
    expect summary(ann, id).standing
      == if replies[0].status() == 200 { Standing.put_back } else { :permanent }
  })
}

test "whoever wins a race to confirm and to reopen, support is told what's true" with scenarios {
  play(() => {
    (ann, bo) = (engineer("ann"), engineer("bo"))
    id = left_over_measure(ann, "Hid PayPal", shoppers_cannot: "pay with PayPal")
    decide(ann, id, :mark_ready)
    problem = bo.send(Server.problems.one(summary(bo, id).reasons[0].id))
    racers = [
      (copy ann, deciding(ann, id, :put_back)),
      (copy bo, Server.problems.reopen(Seen.of(problem.version), "")),
    ]
    first = each(0..2)
    replies =
      tasks.map_index(2, i => racers[(first + i) % 2].0.post_call(racers[(first + i) % 2].1))
    expect replies[1 - first].status() == 200

    limits = ann.send(Server.shoppers.limits())
    expect (
      replies[first].status(),
      summary(ann, id).standing,
      limits.off_now.size,
      limits.back_on.size,
    ) is (200, :put_back, 0, 1) | (400, :needed, 1, 0)
  })
}
