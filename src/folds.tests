import tasks
import test_tabs { BrowserTab, css, role, wait }
import server/scenarios { TestClient }
import ./board
import ./cast { Cast, cast }
import ./decisions { Step }
import ./helpers {
  close_problem, days, decide, deciding, edit_measure, fold, folding, hand_over, history_of,
  left_over_measure, link, open_problem, put_back, record_measure, summary, unlink,
}
import ./inboxes { watch_mail }
import ./main { play }
import ./measures
import ./rows { Notice }
import ./shoppers

// Ann's A has been left over for 18 days, and Bo's B is needed for card testing.
data Coupons { a: Text, b: Text, card_testing: Text }

fn record_twice(team: Cast) -> Coupons {
  leak = open_problem(team.ann, "Leaked code")
  a = record_measure(team.ann, "A", [leak], shoppers_cannot: "enter a coupon code")
  close_problem(team.ann, leak, ago: days(18))
  card_testing = open_problem(team.bo, "Card testing")
  b = record_measure(team.bo, "B", [card_testing], shoppers_cannot: "use coupons")
  Coupons { a, b, card_testing }
}

fn links_of(team: Cast, id: Str) -> List<Text> {
  summary(team.marta, id).reasons.map(it => Text("{it.title}, by {it.linked_by}"))
}

// Expects the call to be refused, and to change nothing and mail nobody. Returns the message.
fn refusal_of(team: Cast, who: TestClient, call: calls.ExportCall<()>) -> Text {
  var mail = watch_mail(), message = ""
  before = all_records(team)
  who.send(call) catch e { message = copy e.message }
  expect not message.is_empty() and all_records(team) == before and mail.read() == []
  message
}

fn all_records(team: Cast) -> List<measures.MeasurePage> {
  team.marta.send(Server.measures.list()).map(listed => measures.MeasurePage {
    ..team.marta.send(Server.measures.one(listed.id)),
    now: Moment.from_seconds(0),
  })
}

test "the kept measure gains the extra's problem, and the extra is withdrawn" with scenarios {
  play(() => {
    team = cast()
    Coupons { a, b, card_testing } = record_twice(team)
    written = team.ann.send(Server.measures.one(a)).details
    var mail = watch_mail()
    fold(team.bo, b, a)

    kept = team.ann.send(Server.measures.one(a))
    expect (kept.summary.standing, kept.summary.owner.name) == (:needed, "Ann")
    expect kept.details == written
    expect links_of(team, a) == ["Leaked code, by Ann", "Card testing, by Bo"]
    expect summary(team.ann, b).standing is :withdrawn
    expect history_of(team.ann, a)
      == ["Bo folded “B” into it, which linked it to “Card testing”", "Ann recorded it"]
    expect history_of(team.ann, b) == ["Bo folded it into “A”", "Bo recorded it"]

    limits = team.sam.send(Server.shoppers.limits())
    expect limits.off_now.map(it => (it.shoppers_cannot, it.outlook))
      == [("enter a coupon code", :problem_open)]
    expect limits.back_on == [] and mail.read() == []

    close_problem(team.bo, card_testing)
    expect mail.read() == ["ann, Left over: A (0 days)"]
  })
}

test "a fold that brings an open problem takes off the ready mark, and says to stop"
    with scenarios {
  play(() => {
    team = cast()
    Coupons { a, b, .. } = record_twice(team)
    decide(team.ann, a, :mark_ready)
    confirming = deciding(team.ann, a, :put_back)
    var mail = watch_mail()
    fold(team.bo, b, a)
    expect summary(team.ann, a).standing is :needed
    expect mail.read() == ["ann, Stop: A (Needed for “Card testing”, which Bo linked)"]
    expect refusal_of(team, team.ann, confirming)
      == "“A” is still needed. Bo linked it to “Card testing”, which is open."
  })
}

test "a problem that both have stays as it was linked, and the rest are the folder's"
    with scenarios {
  play(() => {
    team = cast()
    (timeouts, fraud) = (open_problem(team.ann, "Timeouts"), open_problem(team.ann, "Fraud"))
    a = record_measure(team.ann, "A", [timeouts])
    b = record_measure(team.bo, "B", [timeouts, fraud])
    (folder, name) = each((copy team.bo, "Bo"), (copy team.marta, "Marta"))
    fold(folder, b, a)
    expect links_of(team, a) == ["Timeouts, by Ann", "Fraud, by {name}"]
    expect links_of(team, b) == ["Timeouts, by Bo", "Fraud, by Bo"]
  })
}

test "a fold that brings no problem is still in both histories, and is a change" with scenarios {
  play(() => {
    team = cast()
    timeouts = open_problem(team.ann, "Timeouts")
    (a, b) = (record_measure(team.ann, "A", [timeouts]), record_measure(team.bo, "B", [timeouts]))
    withdrawing = deciding(team.ann, a, :withdraw, note: "Bo has recorded this too.")
    fold(team.bo, b, a)
    expect links_of(team, a) == ["Timeouts, by Ann"]
    expect history_of(team.ann, a) == ["Bo folded “B” into it", "Ann recorded it"]
    expect history_of(team.ann, b) == ["Bo folded it into “A”", "Bo recorded it"]
    expect team.ann.send(withdrawing) fails e and e.code == "changed_elsewhere"
  })
}

test "a lead folds a left-over measure, and the days count from the later closing" with scenarios {
  play(() => {
    (team, is_ready) = (cast(), each(false, true))
    a = left_over_measure(team.ann, "A", since: Clock.now() - days(20))
    b = left_over_measure(team.bo, "B", since: Clock.now() - days(5))
    if is_ready { decide(team.ann, a, :mark_ready) }
    var mail = watch_mail()
    fold(team.marta, b, a)
    current = team.marta.send(Server.board.current())
    expect current.left_over.map(it => (it.title, it.lingering?.days)) == [("A", some(5))]
    expect (current.left_over[0].standing is :ready) == is_ready
    expect current.needed == [] and mail.read() == []
  })
}

test "a measure that's marked ready isn't folded" with scenarios {
  play(() => {
    team = cast()
    a = left_over_measure(team.ann, "A", since: Clock.now() - days(20))
    b = left_over_measure(team.bo, "B", since: Clock.now() - days(5))
    decide(team.bo, b, :mark_ready)
    expect refusal_of(team, team.marta, folding(team.marta, b, a))
      == "“B” is marked ready to undo, so someone may be putting it back."
  })
}

test "only a lead folds a left-over measure, even one that was needed when it was shown"
    with scenarios {
  play(() => {
    team = cast()
    Coupons { a, b, card_testing } = record_twice(team)
    call = folding(team.bo, b, a)
    close_problem(team.ann, card_testing)
    if each(false, true) { link(team.ann, a, open_problem(team.ann, "Fraud")) }
    expect refusal_of(team, team.bo, call)
      == "“B” is left over, so only the lead can fold it into another."
  })
}

test "a colleague can't fold a measure, even as its owner, and nor can support" with scenarios {
  play(() => {
    team = cast()
    Coupons { a, b, .. } = record_twice(team)
    if each(false, true) { hand_over(team.ann, b, team.id("Ann")) }
    call = folding(team.ann, b, a)
    expect refusal_of(team, team.ann, call)
      == "Only the lead, or whoever recorded it, can fold a measure."
    expect refusal_of(team, team.sam, call) == "Only engineers and the lead can use the board."
  })
}

test "a fold takes two different measures that are both on the board" with scenarios {
  play(() => {
    team = cast()
    Coupons { a, b, .. } = record_twice(team)
    expect refusal_of(team, team.bo, folding(team.bo, b, b))
      == "A measure can't be folded into itself."

    late = folding(team.bo, b, a)
    decide(team.ann, a, :mark_ready)
    decide(team.marta, a, each(Step.put_back, Step.make_permanent, Step.withdraw))
    for call in [late, folding(team.bo, b, a)] {
      expect refusal_of(team, team.bo, call)
        == "“A” has left the board, so nothing can be folded into it."
    }

    expect refusal_of(team, team.marta, folding(team.marta, a, b))
      == "“A” has left the board, so it can't be folded."
  })
}

test "support's only notice isn't folded away" with scenarios {
  play(() => {
    team = cast()
    Coupons { a, b, .. } = record_twice(team)
    edit_measure(team.ann, a, it => it.notice = none)
    expect refusal_of(team, team.bo, folding(team.bo, b, a))
      == "Support is told about this measure, but not about the one to keep. Give “A” a notice first."

    fold(team.marta, a, b)
    expect team.sam.send(Server.shoppers.limits()).off_now.map(it => it.shoppers_cannot)
      == ["use coupons"]
  })
}

// Returns the headings of all that support's page lists, once it has caught up.
fn told(tab: BrowserTab) -> List<Text> {
  wait(2s)
  tab.texts(css("h3, .back-on li div"))
}

test "a folded measure's wording isn't back until the kept measure is" with scenarios, test_tabs {
  set_time_limit(2m)
  play(() => {
    team = cast()
    put_back(team.ann, left_over_measure(team.ann, "Older", shoppers_cannot: "use coupons"))
    wait(days(1))
    Coupons { a, b, card_testing } = record_twice(team)
    fold(team.bo, b, a)
    tab = team.sam.open_tab("/shoppers")
    expect told(tab) == ["Can't enter a coupon code"]

    close_problem(team.bo, card_testing)
    decide(team.ann, a, :mark_ready)
    expect told(tab) == ["Can't enter a coupon code"]
    if each(false, true) {
      decide(team.marta, a, :make_permanent)
      expect told(tab) == ["Can't enter a coupon code"]
    } else {
      decide(team.ann, a, :put_back)
      expect told(tab)
        == ["Shoppers can enter a coupon code again", "Shoppers can use coupons again"]
    }
  })
}

test "a folded measure's wording follows the kept measure into another" with scenarios, test_tabs {
  set_time_limit(2m)
  play(() => {
    team = cast()
    put_back(team.ann, left_over_measure(team.ann, "Older", shoppers_cannot: "use coupons"))
    wait(days(1))
    Coupons { a, b, .. } = record_twice(team)
    c = left_over_measure(team.marta, "C", shoppers_cannot: "redeem a voucher")
    fold(team.bo, b, a)
    fold(team.marta, a, c)
    tab = team.sam.open_tab("/shoppers")
    expect told(tab) == ["Can't redeem a voucher"]
    decide(team.marta, c, :withdraw)
    expect told(tab) == ["Shoppers can use coupons again"]
    decide(team.marta, c, :reinstate)
    expect told(tab) == ["Can't redeem a voucher"]

    // The switch is still off, whether or not the kept measure tells support so.
    edit_measure(team.marta, c, it => it.notice = none)
    expect told(tab) == []
  })
}

// Folds B into A, an hour after an older measure with B's wording was put back. Returns B's id.
fn fold_after_coupons_are_back(team: Cast) -> Text {
  put_back(team.ann, left_over_measure(team.ann, "Older", shoppers_cannot: "use coupons"))
  wait(1h)
  Coupons { a, b, .. } = record_twice(team)
  fold(team.bo, b, a)
  b
}

test "a measure that's returned and then withdrawn no longer follows its old fold"
    with scenarios, test_tabs {
  play(() => {
    team = cast()
    b = fold_after_coupons_are_back(team)
    tab = team.sam.open_tab("/shoppers")
    decide(team.ann, b, :reinstate)
    expect told(tab) == ["Can't use coupons", "Can't enter a coupon code"]
    decide(team.bo, b, :withdraw)
    expect told(tab) == ["Can't enter a coupon code", "Shoppers can use coupons again"]
  })
}

test "a folded measure holds back only the wording that it has now" with scenarios, test_tabs {
  play(() => {
    team = cast()
    b = fold_after_coupons_are_back(team)
    edit_measure(team.bo, b, it => it.notice = Notice { shoppers_cannot: "use vouchers" })
    tab = team.sam.open_tab("/shoppers")
    expect told(tab) == ["Can't enter a coupon code", "Shoppers can use coupons again"]
    expect not tab.screen().contains("vouchers")
  })
}

test "a fold is refused if either measure was handed over since it was shown" with scenarios {
  play(() => {
    team = cast()
    Coupons { a, b, .. } = record_twice(team)
    late = folding(team.bo, b, a)
    hand_over(team.marta, each(a, b), team.id("Kim"))
    expect refusal_of(team, team.bo, late).contains("has changed since you")
  })
}

test "returning the extra to the board undoes a fold, and the kept one's problems stay"
    with scenarios {
  play(() => {
    team = cast()
    Coupons { a, b, card_testing } = record_twice(team)
    fold(team.bo, b, a)
    var mail = watch_mail()
    decide(team.ann, b, :reinstate)

    returned = summary(team.ann, b)
    expect (returned.standing, returned.owner.name) == (:needed, "Bo")
    expect links_of(team, b) == ["Card testing, by Bo"]
    expect history_of(team.ann, b)
      == ["Ann returned it to the board", "Bo folded it into “A”", "Bo recorded it"]
    expect links_of(team, a) == ["Leaked code, by Ann", "Card testing, by Bo"]
    expect team.sam.send(Server.shoppers.limits()).off_now.map(it => it.shoppers_cannot)
      == ["use coupons", "enter a coupon code"]

    unlink(team.bo, a, card_testing)
    expect mail.read() == ["ann, Left over: A (18 days)"]
  })
}

test "of two measures that are folded into each other at once, one stays on the board"
    with scenarios {
  play(() => {
    team = cast()
    Coupons { a, b, .. } = record_twice(team)
    racers = [(copy team.bo, folding(team.bo, b, a)), (copy team.kim, folding(team.kim, a, b))]
    statuses = tasks.map_index(2, i => racers[i].0.post_call(racers[i].1).status())
    expect statuses.sorted() == [200, 400]
    expect team.ann.send(Server.board.current()).needed.map(it => (it.id, it.reasons.size))
      == [(if statuses[0] == 200 { a } else { b }, 2)]
  })
}

test "a measure isn't both put back and given an open problem by a fold" with scenarios {
  play(() => {
    team = cast()
    Coupons { a, b, .. } = record_twice(team)
    decide(team.ann, a, :mark_ready)
    racers = [
      (copy team.bo, folding(team.bo, b, a)),
      (copy team.ann, deciding(team.ann, a, :put_back)),
    ]
    statuses = tasks.map_index(2, i => racers[i].0.post_call(racers[i].1).status())
    expect statuses.sorted() == [200, 400]
    expect (summary(team.ann, a).standing, summary(team.ann, b).standing)
      == if statuses[0] == 200 { (:needed, :withdrawn) } else { (:put_back, :needed) }
  })
}

test "whatever fails, a fold and its mail happen whole or not at all" with scenarios, test_tabs {
  set_time_limit(5m)
  play(() => {
    team = cast()
    Coupons { a, b, .. } = record_twice(team)
    decide(team.ann, a, :mark_ready)
    (call, before) = (folding(team.bo, b, a), all_records(team))
    var mail = watch_mail()
    simulate(() => {
      _ = team.bo.post_call(call)
      wait(1s)
    })

    wait(30m)
    mails = mail.read()
    if summary(team.ann, b).standing is :withdrawn {
      expect links_of(team, a) == ["Leaked code, by Ann", "Card testing, by Bo"]
      expect (history_of(team.ann, a).size, history_of(team.ann, b).size) == (4, 2)
      expect not mails.is_empty()
      expect mails.all(it => it == "ann, Stop: A (Needed for “Card testing”, which Bo linked)")
    } else {
      expect all_records(team) == before and mails == []
    }
  })
}

test "a measure is folded from its page, which then links to the one that was kept"
    with scenarios, test_tabs {
  set_time_limit(2m)
  play(() => {
    team = cast()
    Coupons { a, b, .. } = record_twice(team)
    decide(team.ann, a, :mark_ready)
    tab = team.bo.open_tab("/measures/{b}")
    tab.click("Fold into another")
    tab.click(role(:option))
    expect tab.is_focused(
      css("dialog p", text: "“B” will be withdrawn. This is the measure to keep:")
    )
    expect tab.texts(css("dialog .candidate strong")) == ["A"]
    expect tab.texts(css("dialog .outcome, dialog .alert")) == [
      "It will be linked to “Card testing”. Support will see only its notice: “Shoppers can't enter a coupon code”.",
      "It's marked ready to undo, and this will take that mark off.",
    ]
    tab.click("Fold it in")
    expect tab.count(css("dialog")) == 0 and not tab.is_visible("Fold into another")
    expect tab.texts(css(".verdict p")) == ["Withdrawn. Bo folded it into A on Mar 1, 2027."]
    expect tab.texts(css(".history .what")) == ["Bo folded it into “A”", "Bo recorded it"]

    tab.click(css(".verdict a"))
    expect tab.address() == "/measures/{a}"
    expect tab.texts(css(".verdict p")) == ["Still needed. It has 1 open problem."]
    expect tab.texts(css(".history .what"))[..2] == [
      "Bo took off its ready mark, since “Card testing” is open",
      "Bo folded “B” into it, which linked it to “Card testing”",
    ]
  })
}

test "a page tells of a fold through edits, and not once the measure has been returned"
    with scenarios, test_tabs {
  play(() => {
    team = cast()
    Coupons { a, b, .. } = record_twice(team)
    fold(team.bo, b, a)
    edit_measure(team.ann, a, it => it.title = "Coupons off")
    edit_measure(team.ann, b, it => it.undo_steps = "See the other one.")
    tab = team.ann.open_tab("/measures/{b}")
    expect tab.texts(css(".verdict a")) == ["Coupons off"]

    tab.click("Return to the board: B")
    tab.click("Return it")
    expect tab.texts(css(".verdict p")) == ["Still needed. It has 1 open problem."]
    decide(team.bo, b, :withdraw)
    wait(2s)
    expect tab.texts(css(".verdict p")) == ["Withdrawn. Bo said so on Mar 1, 2027.", "“Because.”"]
    expect tab.texts(css(".history .what")).has("Bo folded it into “Coupons off”")
  })
}

test "a fold is offered only to a lead, and to the recorder while the measure is needed"
    with scenarios, test_tabs {
  play(() => {
    team = cast()
    Coupons { a, b, .. } = record_twice(team)
    people = [copy team.ann, copy team.bo, copy team.marta, copy team.sam]
    expect people.map(who => who.open_tab("/measures/{b}").is_visible("Fold into another"))
      == [false, true, true, false]
    expect people.map(who => who.open_tab("/measures/{a}").is_visible("Fold into another"))
      == [false, false, true, false]
  })
}

test "the picker has the others on the board by title, and tells namesakes apart"
    with scenarios, test_tabs {
  set_time_limit(2m)
  play(() => {
    team = cast()
    problem = open_problem(team.ann, "Timeouts")
    extra = record_measure(team.bo, "Coupons off", [problem])
    decide(team.marta, left_over_measure(team.ann, "Coupons hidden"), :make_permanent)
    tab = team.bo.open_tab("/measures/{extra}")
    tab.click("Fold into another")
    expect tab.is_visible("There's no other measure on the board.")

    _ = left_over_measure(team.ann, "PayPal off")
    _ = left_over_measure(team.ann, "Coupons off")
    kims = record_measure(team.kim, "Coupons off", [problem])
    _ = record_measure(team.ann, "a slower search", [problem])
    wait(2s)
    expect tab.texts(css(".candidate strong"))
      == ["a slower search", "Coupons off", "Coupons off", "PayPal off"]
    tab.type("The measure to keep", "off coup")
    expect tab.texts(css(".candidate .owner")) == ["Owner: Ann", "Owner: Kim"]
    tab.click(css(".candidate .owner", text: "Owner: Kim"))
    expect tab.texts(css(".outcome")) == ["It already has all of the other's problems."]
    tab.click("Fold it in")
    expect tab.attribute(css(".verdict a"), "href") == "/measures/{kims}"
  })
}

test "a fold is stopped if either measure changes while its dialog is open"
    with scenarios, test_tabs {
  set_time_limit(2m)
  play(() => {
    team = cast()
    Coupons { a, b, .. } = record_twice(team)
    tab = team.bo.open_tab("/measures/{b}")
    tab.click("Fold into another")
    tab.click(role(:option))
    hand_over(team.marta, each(a, b), team.id("Kim"))
    wait(each(0s, 1m, 2h))
    tab.click("Fold it in")
    expect tab.screen().contains("has changed since you")
    expect summary(team.bo, b).standing is :needed

    wait(2s)
    tab.click("Fold it in")
    expect summary(team.bo, b).standing is :withdrawn
  })
}

test "a fold is stopped if the kept measure was edited eleven minutes ago"
    with scenarios, test_tabs {
  set_time_limit(2m)
  play(() => {
    team = cast()
    Coupons { a, b, .. } = record_twice(team)
    tab = team.bo.open_tab("/measures/{b}")
    tab.click("Fold into another")
    tab.click(role(:option))
    edit_measure(team.ann, a, it => it.undo_steps = "Ask finance first.")
    wait(11m)
    tab.click("Fold it in")
    expect summary(team.bo, b).standing is :needed
  })
}

type Meanwhile = edited | handed_over | marked_ready | noted

test "the first press folds only if the kept measure is as it was picked, however long ago"
    with scenarios, test_tabs {
  set_time_limit(2m)
  play(() => {
    team = cast()
    Coupons { a, b, .. } = record_twice(team)
    tab = team.bo.open_tab("/measures/{b}")
    tab.click("Fold into another")
    tab.click(role(:option))
    change = each(Meanwhile.all)
    match change {
      :edited => edit_measure(team.ann, a, it => it.undo_steps = "Ask finance first.")
      :handed_over => hand_over(team.ann, a, team.id("Kim"))
      :marked_ready => decide(team.ann, a, :mark_ready)
      :noted => team.ann.send(Server.history.add_note(a, "Still off."))
    }

    wait(each(1m, 11m, 2h))
    if change is not :noted {
      before = all_records(team)
      tab.click("Fold it in")
      expect all_records(team) == before
      expect tab.has_text(css("dialog"), "“A” has changed since you picked it.")
    }

    tab.click("Fold it in")
    expect summary(team.bo, b).standing is :withdrawn
  })
}

test "a refusal doesn't cover a later change to the kept measure" with scenarios, test_tabs {
  set_time_limit(2m)
  play(() => {
    team = cast()
    Coupons { a, b, .. } = record_twice(team)
    tab = team.bo.open_tab("/measures/{b}")
    tab.click("Fold into another")
    tab.click(role(:option))
    if each(false, true) { hand_over(team.ann, b, team.id("Kim")) }
    for steps in ["Ask finance first.", "Ask legal too."] {
      edit_measure(team.ann, a, it => it.undo_steps = steps)
      wait(11m)
      tab.click("Fold it in")
      expect summary(team.bo, b).standing is :needed
    }

    tab.click("Fold it in")
    expect summary(team.bo, b).standing is :withdrawn
  })
}

test "searching for the measure to keep brings no warning of unsaved text"
    with scenarios, test_tabs {
  set_time_limit(2m)
  play(() => {
    team = cast()
    Coupons { a, b, .. } = record_twice(team)
    edit_measure(team.ann, a, it => it.title = "Hid the coupon box")
    tab = team.bo.open_tab("/measures/{b}")
    tab.click("Fold into another")
    tab.type("The measure to keep", "coupon")
    if each(true, false) { tab.click(role(:option)) } else { tab.press("enter") }
    expect not tab.screen().contains("saved")
    if each(none, some("Fold it in"), some("Cancel")) is some(button) {
      tab.click(button)
    } else {
      tab.press("escape")
    }

    for pause in [0s, 1m] {
      wait(pause)
      expect not tab.screen().contains("saved")
    }

    tab.visit("/measures/{a}")
    expect not tab.screen().contains("saved")
  })
}

test "the dialog says so if the measure that was picked leaves the board"
    with scenarios, test_tabs {
  set_time_limit(2m)
  play(() => {
    team = cast()
    Coupons { a, b, .. } = record_twice(team)
    tab = team.bo.open_tab("/measures/{b}")
    tab.click("Fold into another")
    tab.click(role(:option))
    decide(team.marta, a, :make_permanent)
    wait(1m)
    tab.click("Fold it in")
    expect tab.has_text(css("dialog"), "“A” has left the board, so nothing can be folded into it.")
  })
}
