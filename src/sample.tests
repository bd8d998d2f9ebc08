// A lifelike board, for scenes and for screenshots. Try `busy_team().lead.open_tab("/")` in
// `stet eval src/main.stet`.
import server/scenarios { TestClient }
import ../share/areas { Area }
import ./helpers { close_problem, days, decide, engineer, invited, put_back }
import ./links { Choice }
import ./measures { MeasureDetails }
import ./problems { ProblemDetails }
import ./rows { Notice }

pub data Team { lead: TestClient, engineer: TestClient, support: TestClient }

pub fn busy_team() -> Team {
  (lead, ana, ravi) = (invited("Marta", :lead).0, engineer("Ana"), engineer("Ravi"))
  paypal = problem(ana, "PayPal is timing out at capture", "INC-2041", days_ago: 52)
  abuse = problem(ravi, "A leaked staff coupon is being resold", "INC-2066", days_ago: 34)
  load = problem(ana, "The orders database is overloaded", "INC-2073", days_ago: 27)
  depot = problem(ravi, "The Leeds depot is flooded", "INC-2090", days_ago: 9)
  testing = problem(ana, "Card testing from a botnet", "INC-2102", days_ago: 3)

  _ = measure(
    ana,
    "Hid the PayPal button",
    :payments,
    [paypal],
    52,
    cannot: "pay with PayPal",
    advice: "PayPal is unavailable for now. You can pay by card or Apple Pay, and your cart is saved.",
  )
  _ = measure(
    ravi,
    "Turned off coupon codes",
    :discounts,
    [abuse, load],
    33,
    cannot: "enter a coupon code",
    advice: "Place your order as usual and send us the code. We'll refund the difference.",
  )
  retries = measure(ana, "Cut stock checks to one retry", :other, [load], 27)
  _ = measure(
    ravi,
    "Removed next-day delivery",
    :delivery,
    [depot],
    9,
    cannot: "choose next-day delivery",
    advice: "Standard delivery is free until this is back, and takes two to four days.",
  )
  _ = measure(
    ana,
    "Disabled guest checkout",
    :accounts,
    [load, testing],
    26,
    cannot: "check out as a guest",
    advice: "You'll need an account for now. It only takes an email address.",
  )
  saved = measure(ana, "Hid Save for later", :cart, [load], 27, cannot: "save items for later")
  credit =
    measure(ravi, "Dropped PayPal Credit", :payments, [paypal], 51, cannot: "use PayPal Credit")

  close_problem(ana, paypal, ago: days(47))
  close_problem(ravi, abuse, ago: days(29))
  close_problem(ana, load, ago: days(18))
  close_problem(ravi, depot, ago: days(4))
  decide(ravi, retries, :mark_ready, note: "")
  put_back(ana, saved)
  decide(lead, credit, :make_permanent, note: "Fewer than one order in a thousand used it.")
  Team { lead, engineer: ana, support: invited("Sam", :support).0 }
}

fn problem(who: TestClient, title: Str, ticket: Str, days_ago: Int) -> Text {
  who.send(Server.problems.record(ProblemDetails {
    title,
    ticket,
    began: Clock.now() - days(days_ago),
  }))
}

fn measure(
  who: TestClient,
  title: Str,
  area: Area,
  problem_ids: List<Text>,
  days_ago: Int,
  cannot: Str = "",
  advice: Str = "",
) -> Text {
  details = MeasureDetails {
    title,
    area,
    undo_steps: "1. Turn the flag back on for 5% of traffic.\n2. Watch errors for an hour, then go to 100%.",
    notice: if cannot.is_empty() { none } else { some(Notice { shoppers_cannot: cannot, advice }) },
    since: Clock.now() - days(days_ago),
  }

  who.send(Server.measures.record(details, Choice { problem_ids }))
}
