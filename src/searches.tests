// Each search box has to find a row by the words that it shows, however those are typed.
import calls { Edit }
import test_tabs { BrowserTab, css, wait }
import server/scenarios
import ./account
import ./cast { cast }
import ./helpers {
  close_problem, decide, engineer, invited, left_over_measure, open_problem, record_measure,
}
import ./measures
import ./main { play }
import ./people
import ./problems { ProblemDetails }
import ./sample { busy_team }

fn ways_to_type(shown: Str) -> List<Text> {
  [
    Text(shown),
    shown.upper_ascii(),
    shown.words().list().reversed().join("  "),
    "{shown.replace(" ", "\u{a0}")}\u{a0}",  // pasted from a chat
    shown.replace("'", "’"),                 // typed on a phone
    shown.replace("’", "'"),
  ]
}

test "support finds each notice, and no other, by its heading or its advice"
    with scenarios, test_tabs {
  set_time_limit(2m)
  play(() => {
    tab = busy_team().support.open_tab("/shoppers")
    (headings, parts) = (css("h3, .back-on li div"), css("h3, .back-on li div, .advice p"))
    all_shown = tab.texts(parts)
    expect all_shown.size == 10
    for shown in all_shown {
      for typed in ways_to_type(shown) {
        tab.type("Search", typed)
        expect tab.texts(parts).has(shown) and tab.count(headings) == 1
      }
    }
  })
}

test "an engineer finds each problem, and no other, by its title and its ticket" with scenarios {
  play(() => {
    ana = busy_team().engineer
    for problem in ana.send(Server.problems.list()) {
      for typed in ways_to_type(problem.title) + ways_to_type(problem.ticket) {
        expect ana.send(Server.problems.search(typed, [])).map(it => it.title) == [problem.title]
      }
    }
  })
}

// `opener` is any button that shows the field, and `clicks` are made after typing in it.
data Errand { address: Text, opener: Text? = none, field: Text = "Search", clicks: List<Text> }

test "no search is taken for unsaved text, wherever it's typed" with scenarios, test_tabs {
  set_time_limit(2m)
  play(() => {
    lead = busy_team().lead
    page: Text = "/measures/{lead.send(Server.measures.list())[0].id}"
    (to_keep, to_link, pick) =
      ("The measure to keep", "Problems that need it", css("[role=option]"))
    errand = each(
      Errand {
        address: page,
        opener: "Fold into another",
        field: to_keep,
        clicks: [pick, "Fold it in"],
      },
      Errand { address: page, opener: "Fold into another", field: to_keep, clicks: ["Cancel"] },
      Errand { address: page, opener: "Link a problem", field: to_link, clicks: [pick, "Link it"] },
      Errand { address: page, opener: "Link a problem", field: to_link, clicks: [pick, "Cancel"] },
      Errand { address: "/measures/new", field: to_link, clicks: [pick, "Cancel"] },
      Errand { address: "/measures", clicks: [css(".row-link")] },
      Errand { address: "/problems", clicks: [css(".row-link")] },
      Errand { address: "/shoppers", clicks: ["Board"] },
    )
    tab = lead.open_tab(errand.address)
    if errand.opener is some(button) { tab.click(button) }
    tab.type(errand.field, "coupon")
    wait(1s)
    for target in errand.clicks {
      tab.click(target)
      wait(2s)
      expect not tab.screen().contains("been saved")
    }

    tab.visit(errand.address)
    expect not tab.screen().contains("been saved")
  })
}

fn rows_found(tab: BrowserTab, typed: Str) -> List<Text> {
  tab.type("Search", typed)
  wait(1s)
  tab.texts(css(".row-link"))
}

test "the tables find a measure by what shoppers can't do, and a problem by its status"
    with scenarios, test_tabs {
  set_time_limit(2m)
  play(() => {
    ann = engineer("ann")
    (leak, testing) = (open_problem(ann, "Leaked code"), open_problem(ann, "Card testing"))
    _ = record_measure(ann, "A", [leak], shoppers_cannot: "enter a coupon code")
    _ = record_measure(ann, "B", [testing], shoppers_cannot: "use coupons")
    close_problem(ann, leak)
    tab = ann.open_tab("/measures")
    expect ["Shoppers can't use coupons", "can’t use", "left over"].map(it => rows_found(tab, it))
      == [["B"], ["B"], ["A"]]
    tab.visit("/problems")
    expect ["open", "closed"].map(it => rows_found(tab, it)) == [["Card testing"], ["Leaked code"]]
  })
}

test "the tables find a row by the owner and the status that it shows, and by no other"
    with scenarios, test_tabs {
  set_time_limit(2m)
  play(() => {
    team = cast()
    _ = left_over_measure(team.ann, "A", shoppers_cannot: "enter a coupon code")
    testing = open_problem(team.bo, "Card testing")
    _ = record_measure(team.bo, "B", [testing], shoppers_cannot: "use coupons")
    decide(team.bo, record_measure(team.bo, "C", [testing]), :withdraw)
    team.set_disabled("Bo", true)

    tab = team.marta.open_tab("/measures")
    expect ["no owner", "Bo", "shoppers"].map(it => rows_found(tab, it))
      == [["B"], ["C"], ["B", "A"]]
    tab.visit("/problems")
    expect ["open card", "closed card"].map(it => rows_found(tab, it)) == [["Card testing"], []]
  })
}

const dates_and_counts = ["Taken", "Days left over", "Began", "Closed", "Measures on the board"]

// This reads the cells from the page, so it covers any words that one is given later.
test "each table finds each row by all the words that it shows" with scenarios, test_tabs {
  set_time_limit(5m)
  play(() => {
    lead = busy_team().lead
    ((leaver, leaver_id), (dara, _)) = (invited("Lee", :engineer), invited("Dara", :engineer))
    _ = dara.send(Server.account.rename(Edit.of("Dara", "Dara O’Neill")))
    ticketed = dara.send(Server.problems.record(ProblemDetails {
      title: "Zoë's bank won’t answer",
      ticket: "Q1’s-7",
    }))

    _ = record_measure(leaver, "Hid what’s new", [ticketed], shoppers_cannot: "see today’s deals")
    decide(lead, record_measure(dara, "Hid Mother's Day", [ticketed]), :withdraw)
    lead.send(Server.people.set_disabled(leaver_id, true))

    tab = lead.open_tab(each("/measures", "/problems"))
    (headers, titles) = (tab.texts(css("thead th")), tab.texts(css(".row-link")))
    cells = tab.texts(css("tbody td"))
    expect titles.size >= 6 and cells.size == titles.size * headers.size
    for row, title in titles {
      var shown = ""
      for i, header in headers {
        if not dates_and_counts.has(header) { shown.add("{cells[row * headers.size + i]} ") }
      }

      for typed in ways_to_type(shown) { expect rows_found(tab, typed) == [title] }
    }
  })
}
