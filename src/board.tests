import test_tabs { css, open_tab, wait }
import server/scenarios
import ./helpers {
  close_problem, days, engineer, open_problem, record_measure, reopen_problem, sign_in_by_form,
}
import ./main { play }
import ./sample { busy_team }

test "an empty board says so" with scenarios, test_tabs {
  play(() => {
    tab = engineer("ann").open_tab("/")
    expect tab.texts(css(".stats dd")) == ["0", "0", "–", "0"]
    expect tab.is_visible("Nothing has outlived its reasons.")
    expect tab.is_visible("No open problem needs a measure.")
  })
}

// The ranking differs from the order of recording, of first closings and of closing by hand.
test "measures are ranked by the days since their last closing" with scenarios, test_tabs {
  play(() => {
    ann = engineer("ann")
    [paypal, fraud, depot, bank] = ["PayPal", "Fraud", "Depot", "Bank"].map(
      it => open_problem(ann, it)
    ) else panic("there are four")
    _ = record_measure(ann, "No coupons", [paypal, fraud], shoppers_cannot: "use coupons")
    _ = record_measure(ann, "No cards", [fraud, bank], shoppers_cannot: "pay by card")
    _ = record_measure(ann, "Long timeout", [fraud])
    _ = record_measure(ann, "No pickup", [depot], shoppers_cannot: "pick up")
    close_problem(ann, paypal, ago: days(2) - 1h)
    close_problem(ann, fraud, ago: days(40))
    close_problem(ann, depot, ago: days(10) + 1h)

    tab = ann.open_tab("/board")
    expect tab.texts(css(".left-over .title")) == ["Long timeout", "No pickup", "No coupons"]
    expect tab.texts(css(".days strong")) == ["40", "10", "1"]
    expect tab.texts(css(".last-reason")) == [
      "Last closed: Fraud, on Jan 20, 2027",
      "Last closed: Depot, on Feb 19, 2027",
      "Last closed: PayPal, on Feb 27, 2027",
    ]
    expect (tab.attribute(css("li:nth-child(2) .bar"), "style") else "").contains("25%")
    expect tab.texts(css(".needed .title")) == ["No cards"]
    expect tab.texts(css(".open-problems a")) == ["Bank"]
    expect tab.texts(css(".stats dd")) == ["3", "2", "40 days", "1"]
  })
}

test "a measure that has lingered for years is listed first, and a tie goes to the one recorded first"
    with scenarios, test_tabs {
  play(() => {
    ann = engineer("ann")
    (recent, ancient) = (open_problem(ann, "Recent"), open_problem(ann, "Old", ago: days(9_900)))
    _ = record_measure(ann, "New", [recent])
    _ = record_measure(ann, "Old too", [ancient])
    _ = record_measure(ann, "Also old", [ancient])
    close_problem(ann, recent)
    close_problem(ann, ancient, ago: days(9_000))

    tab = ann.open_tab("/board")
    expect tab.texts(css(".left-over .title")) == ["Old too", "Also old", "New"]
    expect tab.texts(css(".days strong")) == ["9000", "9000", "0"]
  })
}

test "a board that's left open follows colleagues and the clock" with scenarios, test_tabs {
  play(() => {
    (ann, tab) = (engineer("ann"), engineer("bo").open_tab("/board"))
    problem = open_problem(ann, "PayPal is down")
    _ = record_measure(ann, "Hid PayPal", [problem])
    close_problem(ann, problem, ago: days(3) - 10m)
    wait(2s)
    expect tab.texts(css(".days strong")) == ["2"]
    wait(15m)
    expect tab.texts(css(".days strong")) == ["3"]

    reopen_problem(ann, problem)
    wait(2s)
    expect tab.texts(css(".needed .title")) == ["Hid PayPal"] and tab.count(css(".days")) == 0
    close_problem(ann, problem)
    wait(2s)
    expect tab.texts(css(".days strong")) == ["0"]
  })
}

test "a measure that's permanent or put back isn't on the board" with scenarios, test_tabs {
  play(() => {
    tab = busy_team().engineer.open_tab("/board")
    expect tab.texts(css(".days strong")) == ["47", "18", "18", "4"]
    expect tab.texts(css(".needed .title")) == ["Disabled guest checkout"]
    expect tab.texts(css(".stats dd")) == ["4", "3", "47 days", "1"]
    tab.click("Confirm put back: Cut stock checks to one retry")
    expect tab.has_text(css("dialog"), "Turn the flag back on")
    expect not tab.has_text(css("dialog"), "Support will be told")
  })
}

test "README.md's example goes as it says" with scenarios, test_tabs {
  play(() => {
    tab = open_tab("/")
    sign_in_by_form(tab, "lead", "a-password")
    tab.click("Record a measure")
    tab.type("What did you change?", "Hid the PayPal button")
    tab.type("Part of checkout", "Payments")
    tab.type("Or a problem that isn't recorded yet", "PayPal is down")
    tab.type("Shoppers can't…", "pay with PayPal")
    tab.click("Record it")
    expect tab.is_visible("Still needed.")
    tab.click("Shoppers")
    expect tab.texts(css("h3")) == ["Can't pay with PayPal"]

    for target in ["Problems", "PayPal is down", "Close problem", "Close it", "Board"] {
      tab.click(target)
    }

    expect tab.texts(css(".left-over .days, .left-over .title"))
      == ["0 days", "Hid the PayPal button"]
    tab.click("Mark ready to undo: Hid the PayPal button")
    tab.click("Confirm put back: Hid the PayPal button")
    tab.click("Yes, it's back")
    expect tab.is_visible("Nothing has outlived its reasons.")
    tab.click("Shoppers")
    expect tab.texts(css("h3, .back-on li div")) == ["Shoppers can pay with PayPal again"]
  })
}
