import test_tabs { css, wait }
import server/scenarios
import ./helpers {
  close_problem, days, decide, engineer, invited, left_over_measure, open_problem, put_back,
  record_measure, signed_in,
}
import ./links { Choice }
import ./main { play }
import ./measures { MeasureDetails }
import ./rows { Notice }

test "support sees what's off now, what's back and what's gone for good" with scenarios, test_tabs {
  play(() => {
    (ann, tab) = (engineer("ann"), invited("sam", :support).0.open_tab("/"))
    expect tab.is_visible("Nothing that shoppers notice is switched off for now.")
    expect tab.texts(css("nav a")) == ["Shoppers"]

    problem = open_problem(ann, "A secret")
    _ = record_measure(ann, "needed", [problem], shoppers_cannot: "use coupons")
    _ = record_measure(ann, "unnoticed", [problem])
    _ = left_over_measure(ann, "left over", shoppers_cannot: "pay with PayPal")
    decide(ann, left_over_measure(ann, "ready", shoppers_cannot: "pick up"), :mark_ready)
    decide(
      signed_in("lead"),
      left_over_measure(ann, "mistaken", shoppers_cannot: "sign in"),
      :withdraw,
    )
    decide(
      signed_in("lead"),
      left_over_measure(ann, "kept", shoppers_cannot: "pay by check"),
      :make_permanent,
    )
    put_back(ann, left_over_measure(ann, "undone", shoppers_cannot: "save a card"))
    wait(2s)

    expect tab.texts(css(".off-now h3"))
      == ["Can't pick up", "Can't pay with PayPal", "Can't use coupons"]
    expect tab.texts(css(".off-now .status"))
      == ["Cause is over, not yet back", "Cause is over, not yet back", "Problem is ongoing"]
    expect tab.texts(css(".back-on li div")) == ["Shoppers can save a card again"]
    expect tab.texts(css(".permanent h3")) == ["Can't pay by check"]

    tab.type("Search", "PAYPAL pay")
    expect tab.texts(css("h3")) == ["Can't pay with PayPal"] and tab.count(css(".back-on li")) == 0
    for address in ["/board", "/problems", "/problems/{problem}", "/measures/new"] {
      tab.visit(address)
      expect tab.is_visible("Only engineers and the lead can use the board.")
    }
  })
}

test "support finds a notice by its heading" with scenarios, test_tabs {
  play(() => {
    _ = left_over_measure(engineer("ann"), "Hid PayPal", shoppers_cannot: "pay with PayPal")
    tab = invited("sam", :support).0.open_tab("/shoppers")
    tab.type("Search", "can't pay with PayPal")
    expect tab.texts(css("h3")) == ["Can't pay with PayPal"]
  })
}

test "support copies what to tell a shopper" with scenarios, test_tabs {
  play(() => {
    notice = Notice { shoppers_cannot: "pay with PayPal", advice: "Please pay by card." }
    details = MeasureDetails {
      title: "Hid PayPal",
      area: :payments,
      notice,
      since: Clock.now() - days(9),
    }

    _ = engineer("ann")
      .send(Server.measures.record(details, Choice { problem_ids: [], new_problem: "Timeouts" }))
    tab = invited("sam", :support).0.open_tab("/shoppers")
    expect tab.is_visible("Since Feb 20, 2027")
    tab.click("Copy the reply for “pay with PayPal”")
    expect tab.copied() == "Please pay by card."
  })
}

test "support is told of measures however old they are, with the last one taken first"
    with scenarios, test_tabs {
  play(() => {
    ann = engineer("ann")
    choice = Choice { problem_ids: [open_problem(ann, "Timeouts", ago: days(9_000))] }
    for age in [31, 9_000, 1, 400] {
      notice = Notice { shoppers_cannot: "do it for {age} days", advice: "Wait {age} more." }
      since = Clock.now() - days(age)
      details = MeasureDetails { title: "Hid it", area: :cart, notice, since }
      _ = ann.send(Server.measures.record(details, choice))
    }

    tab = invited("sam", :support).0.open_tab("/shoppers")
    ages = [1, 31, 400, 9_000]
    expect tab.texts(css(".off-now h3")) == ages.map(age => "Can't do it for {age} days")
    expect tab.texts(css(".off-now .advice p")) == ages.map(age => "Wait {age} more.")
  })
}

test "what was put back most recently comes first, whenever it was taken"
    with scenarios, test_tabs {
  play(() => {
    ann = engineer("ann")
    problem = open_problem(ann, "Gateway timeouts")
    close_problem(ann, problem, ago: days(10))
    ids = [("A", 40), ("B", 20), ("C", 30)].map(((title, age)) => {
      notice = Notice { shoppers_cannot: "do {title}" }
      details = MeasureDetails { title, area: :cart, notice, since: Clock.now() - days(age) }
      ann.send(Server.measures.record(details, Choice { problem_ids: [problem] }))
    })

    for i in [1, 2, 0] {
      put_back(ann, ids[i])
      wait(1m)
    }

    tab = invited("sam", :support).0.open_tab("/shoppers")
    expect tab.texts(css(".back-on li div"))
      == ["Shoppers can do A again", "Shoppers can do C again", "Shoppers can do B again"]
  })
}

test "something is only back once all its measures are, and is then listed for a week"
    with test_tabs, scenarios {
  play(() => {
    ann = engineer("ann")
    put_back(ann, left_over_measure(ann, "Hid the button", shoppers_cannot: "pay with PayPal"))

    // Text that's pasted may end in a no-break space.
    wording = each("pay with PayPal", "Pay with Paypal ", "pay with PayPal\u{a0}")
    other = left_over_measure(ann, "Blocked the API", shoppers_cannot: wording)
    expect ann.send(Server.shoppers.limits()).back_on.is_empty()
    put_back(ann, other)
    wait(days(7) - 1h)
    expect not ann.send(Server.shoppers.limits()).back_on.is_empty()
    wait(2h)
    expect ann.send(Server.shoppers.limits()).back_on.is_empty()
  })
}

test "a doubled space doesn't have support told that something is both off and back"
    with scenarios, test_tabs {
  play(() => {
    ann = engineer("ann")
    put_back(ann, left_over_measure(ann, "Hid the button", shoppers_cannot: "pay with PayPal"))
    _ = left_over_measure(ann, "Blocked the API", shoppers_cannot: "pay with  PayPal")
    tab = invited("sam", :support).0.open_tab("/shoppers")
    expect tab.texts(css(".off-now h3")) == ["Can't pay with PayPal"]
    expect tab.texts(css(".back-on li div")) == []
  })
}
