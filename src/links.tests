import tasks
import test_tabs { css, role, wait }
import server/scenarios { TestClient }
import ./helpers {
  close_problem, days, decide, deciding, engineer, left_over_measure, link, linking, open_problem,
  put_back, record_measure, reopen_problem, signed_in, summary, unlink, unlinking,
}
import ./main { play }
import ./measures
import ./rows { Step }
import ./board

test "marking it ready is refused if a colleague has since linked an open problem"
    with scenarios, test_tabs {
  play(() => {
    (ann, bo) = (engineer("ann"), engineer("bo"))
    id = left_over_measure(ann, "Hid PayPal")
    tab = ann.open_tab("/board")
    tab.set_network(:late_request(5s), only: "/_calls/decisions/take_step")
    tab.click("Mark ready to undo: Hid PayPal")
    link(bo, id, open_problem(bo, "Refunds are stuck"))
    wait(10s)
    refusal = "“Hid PayPal” is still needed. bo linked it to “Refunds are stuck”, which is open."
    expect tab.has_text(css("body"), refusal)
    expect tab.texts(css(".needed .title")) == ["Hid PayPal"]
  })
}

test "linking an open problem takes off the ready mark, and a closed one doesn't"
    with scenarios, test_tabs {
  play(() => {
    ann = engineer("ann")
    id = left_over_measure(ann, "Hid PayPal")
    close_problem(ann, open_problem(ann, "Refunds were stuck"), ago: days(1))
    decide(ann, id, :mark_ready)
    tab = engineer("bo").open_tab("/measures/{id}")
    tab.click("Link a problem")
    tab.type("Problems that need it", "e")
    expect tab.texts(role(:option)) == ["Refunds were stuck (closed)"]
    tab.click(role(:option, "Refunds were stuck (closed)"))
    tab.click("Link it")
    expect summary(ann, id).standing == :ready and summary(ann, id).lingering?.days == 1
    expect summary(ann, id).reasons.map(reason => reason.linked_by) == ["ann", "bo"]

    tab.click("Link a problem")
    tab.type("Or a problem that isn't recorded yet", "It's down again")
    tab.click("Link it")
    expect tab.texts(css(".verdict p")) == ["Still needed. It has 1 open problem."]
    expect tab.texts(css(".history .what"))[..2] == [
      "bo took off its ready mark, since “It's down again” is open",
      "bo linked it to “It's down again”",
    ]
  })
}

test "no form is saved while its picker has words that haven't become a choice"
    with scenarios, test_tabs {
  set_time_limit(5m)
  play(() => {
    ann = engineer("ann")
    id = left_over_measure(ann, "Hid PayPal")
    (bank, _) = (open_problem(ann, "The bank is down"), open_problem(ann, "Refunds are stuck"))
    tab = ann.open_tab(
      each(Text("/measures/new"), "/problems/{bank}/new-measure", "/measures/{id}")
    )
    is_linking = tab.is_visible("Link a problem")
    if is_linking {
      tab.click("Link a problem")
    } else {
      tab.type("What did you change?", "Hid wallets")
      tab.type("Part of checkout", "Payments")
      tab.type("Shoppers can't…", "pay by wallet")
    }

    if each(true, false) {
      tab.type("Or a problem that isn't recorded yet", "Cards are slow")
    } else {
      tab.type("Problems that need it", "Refunds")
      tab.click(role(:option, "Refunds are stuck"))
    }

    (save, before) =
      (if is_linking { "Link it" } else { "Record it" }, ann.send(Server.board.current()))
    tab.type("Problems that need it", each("The bank is down", "Nothing like it"))
    tab.press("tab")
    tab.click(save)
    expect ann.send(Server.board.current()) == before
    expect tab.is_visible("Pick one from the list, or clear what you've typed.")

    tab.type("Problems that need it", "")
    tab.press("tab")
    tab.click(save)
    expect ann.send(Server.board.current()).needed.size == 1
  })
}

test "whoever wins a race to mark and to link, the measure ends up needed" with scenarios {
  play(() => {
    (ann, bo, cy) = (engineer("ann"), engineer("bo"), engineer("cy"))
    (id, problem) = (left_over_measure(ann, "Hid PayPal"), open_problem(bo, "Refunds are stuck"))
    racers = [
      (copy ann, deciding(ann, id, :mark_ready)),
      (bo, linking(id, problem)),
      (cy, linking(id, problem)),
    ]
    first = each(0..3)
    _ = tasks.map_index(3, i => racers[(first + i) % 3].0.post_call(racers[(first + i) % 3].1))
    expect summary(ann, id).standing == :needed and summary(ann, id).reasons.size == 2
    expect ann.send(Server.measures.one(id)).history.count(line => line.what.starts_with("linked"))
      == 1
  })
}

test "a wrong link is removed, but never the last one" with scenarios, test_tabs {
  play(() => {
    ann = engineer("ann")
    (paypal, depot) = (open_problem(ann, "PayPal is down"), open_problem(ann, "The depot is shut"))
    id = record_measure(ann, "Hid PayPal", [paypal, depot])
    close_problem(ann, paypal, ago: days(5))
    tab = ann.open_tab("/measures/{id}")
    tab.click("Unlink The depot is shut")
    tab.click("Unlink it")
    expect tab.has_text(css(".verdict"), "Left over for 5 days.")
    expect not tab.is_visible("Unlink PayPal is down")
    expect unlink(ann, id, paypal) fails e and e.message.contains("only problem")
  })
}

// Ann records a measure for a closed problem, and Bo links an open one. Returns the measure's id
// and the open problem's.
fn needed_because_of_bo(ann: TestClient, bo: TestClient) -> (Text, Text) {
  (timeouts, testing) = (open_problem(ann, "Gateway timeouts"), open_problem(ann, "Card testing"))
  close_problem(ann, timeouts, ago: days(10))
  id = record_measure(ann, "Hid PayPal", [timeouts])
  link(bo, id, testing)
  (id, testing)
}

const bos_link = "bo linked “Card testing”, which is open, so only they or the lead can unlink it."

test "a measure's recorder can't unlink a colleague's open problem, even after linking it too"
    with scenarios, test_tabs {
  play(() => {
    ann = engineer("ann")
    (id, testing) = needed_because_of_bo(ann, engineer("bo"))
    before = ann.send(Server.measures.one(id))
    link(ann, id, testing)

    tab = ann.open_tab("/measures/{id}")
    expect tab.is_visible("Unlink Gateway timeouts") and not tab.is_visible("Unlink Card testing")
    expect unlink(ann, id, testing) fails e and e.kind is :forbidden and e.message == bos_link
    expect decide(ann, id, :mark_ready) fails f and f.message.contains("is still needed")
    after = ann.send(Server.measures.one(id))
    expect after.summary == before.summary and after.history == before.history
  })
}

test "whoever linked an open problem can unlink it, as can the lead, and anyone once it's closed"
    with scenarios, test_tabs {
  play(() => {
    (ann, bo) = (engineer("ann"), engineer("bo"))
    (id, testing) = needed_because_of_bo(ann, bo)
    name = each("bo", "lead", "ann")
    if name == "ann" { close_problem(bo, testing) }

    tab = signed_in(name).open_tab("/measures/{id}")
    tab.click("Unlink Card testing")
    tab.click("Unlink it")
    expect tab.texts(css(".reasons a")) == ["Gateway timeouts"]
  })
}

test "someone who is about to unlink a colleague's problem is stopped when it's reopened"
    with scenarios, test_tabs {
  play(() => {
    (ann, bo) = (engineer("ann"), engineer("bo"))
    (id, testing) = needed_because_of_bo(ann, bo)
    close_problem(bo, testing)
    tab = ann.open_tab("/measures/{id}")
    tab.click("Unlink Card testing")
    late = unlinking(ann, id, testing)
    reopen_problem(bo, testing)
    wait(2s)
    expect tab.has_text(css("body"), "This page changed before you could answer")
    expect not tab.is_visible("Unlink it") and not tab.is_visible("Unlink Card testing")
    expect ann.send(late) fails e and e.message == bos_link
    expect summary(ann, id).standing == :needed
  })
}

test "a problem that has been reopened isn't unlinked unseen" with scenarios {
  play(() => {
    ann = engineer("ann")
    (id, problem) = (left_over_measure(ann, "Hid PayPal"), open_problem(ann, "Refunds are stuck"))
    link(ann, id, problem)
    close_problem(ann, problem)
    late = unlinking(ann, id, problem)
    reopen_problem(engineer("bo"), problem)
    expect ann.send(late) fails e and e.code == "changed_elsewhere"
  })
}

test "once a measure has left the board, even the lead can't link or unlink a problem"
    with scenarios {
  play(() => {
    (ann, lead) = (engineer("ann"), signed_in("lead"))
    (id, problem) = (left_over_measure(ann, "Hid PayPal"), open_problem(ann, "Refunds are stuck"))
    close_problem(ann, problem)
    link(ann, id, problem)
    decide(ann, id, :mark_ready)
    decide(lead, id, each(Step.put_back, Step.make_permanent, Step.withdraw))

    for who in [ann, lead] {
      expect link(who, id, open_problem(who, "It's down again")) fails e
        and e.message.contains("has left the board")
      expect unlink(who, id, problem) fails f and f.message.contains("has left the board")
    }
  })
}
