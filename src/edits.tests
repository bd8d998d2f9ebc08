import test_tabs { BrowserTab, css }
import server/scenarios { TestClient, kill, start }
import ./helpers { edit_measure, engineer, invited, open_problem }
import ./links { Choice }
import ./main { play }
import ./measures
import ./rows { Notice }
import ./shoppers

// Gives what's under the history's newest entry: the fields, and then each one's two values.
fn newest_changes(tab: BrowserTab) -> (List<Text>, List<Text>) {
  (tab.texts(css(".history li:first-child .field")), tab.texts(css(".history li:first-child dd")))
}

fn gift_card_measure(who: TestClient) -> Text {
  notice = Notice { shoppers_cannot: "use gift cards", advice: "Offer a refund" }
  details = MeasureDetails {
    title: "Hid gift cards",
    area: :payments,
    undo_steps: "Set flag A",
    notice,
  }

  who.send(Server.measures.record(details, Choice { problem_ids: [], new_problem: "Card testing" }))
}

test "a measure's history shows what each edit changed, and support is sent none of it"
    with scenarios, test_tabs {
  play(() => {
    (id, (sam, _)) = (gift_card_measure(engineer("ann")), invited("sam"))
    tab = engineer("bo").open_tab("/measures/{id}")
    tab.click("Edit")
    tab.type("What to tell them", "Offer store credit")
    tab.click("Save")
    expect newest_changes(tab) == (["What to tell them"], ["Offer a refund", "Offer store credit"])
    expect not sam.post_call(Server.shoppers.limits()).contains("refund")

    tab.click("Edit")
    tab.type("How to put it back", "Set flag B")
    tab.click("Shoppers will notice, so tell support")
    tab.click("Save")
    expect newest_changes(tab)
      == (
        ["How to put it back", "Shoppers can't…", "What to tell them"],
        ["Set flag A", "Set flag B", "use gift cards", "Nothing", "Offer store credit", "Nothing"],
      )
    limits = sam.send(Server.shoppers.limits())
    expect limits.off_now.is_empty() and limits.permanent.is_empty() and limits.back_on.is_empty()

    tab.click("Edit")
    tab.click("Shoppers will notice, so tell support")
    tab.type("Shoppers can't…", "buy gift cards")
    tab.click("Save")
    expect newest_changes(tab) == (["Shoppers can't…"], ["Nothing", "buy gift cards"])

    tab.click("Edit")
    tab.click("Save")
    expect tab.texts(css(".history .what")) == [
      "bo edited it, and switched support's notice on",
      "bo edited it, and switched support's notice off, so support is no longer told",
      "bo edited it",
      "ann recorded it",
    ]
  })
}

test "a problem's history shows what each person changed, and nothing for an empty edit"
    with scenarios, test_tabs {
  play(() => {
    ann = engineer("ann")
    id = open_problem(ann, "Card testing")
    anns = ann.open_tab("/problems/{id}")
    anns.click("Edit")
    anns.type("What's wrong?", "Card testing from a botnet")
    anns.click("Save")
    expect newest_changes(anns) == (["Title"], ["Card testing", "Card testing from a botnet"])

    bos = engineer("bo").open_tab("/problems/{id}")
    bos.click("Edit")
    bos.type("Ticket, if any", "PAY-12")
    bos.click("Save")
    expect newest_changes(bos) == (["Ticket"], ["Nothing", "PAY-12"])

    bos.click("Edit")
    bos.click("Save")
    expect bos.texts(css(".history .what")) == ["bo edited it", "ann edited it", "ann recorded it"]
    expect bos.texts(css(".history .field")) == ["Ticket", "Title"]
  })
}

test "each of the other fields is shown under its own name" with scenarios, test_tabs {
  play(() => {
    ann = engineer("ann")
    tab = ann.open_tab("/measures/{gift_card_measure(ann)}")
    tab.click("Edit")
    tab.type("What did you change?", "Hid vouchers")
    tab.type("Part of checkout", "Discounts")
    tab.type("In place since, if not just now", "2027-02-27T08:00")
    tab.click("Save")
    expect newest_changes(tab)
      == (
        ["Title", "Part of checkout", "In place since"],
        [
          "Hid gift cards",
          "Hid vouchers",
          "Payments",
          "Discounts",
          "When it was recorded",
          "Feb 27, 2027, 8:00 AM",
        ],
      )

    tab.visit("/problems/{open_problem(ann, "Timeouts", ago: 24h)}")
    tab.click("Edit")
    tab.type("Began, if not just now", "2027-02-26T07:00")
    tab.type("Details", "Only at capture.")
    tab.click("Save")
    expect newest_changes(tab)
      == (
        ["Began", "Details"],
        ["Feb 28, 2027, 9:00 AM", "Feb 26, 2027, 7:00 AM", "Nothing", "Only at capture."],
      )
  })
}

test "a long text is folded away, and is whole when it's opened, even after a crash"
    with scenarios, test_tabs {
  play(() => {
    ann = engineer("ann")
    id = gift_card_measure(ann)
    long = each("é".repeat(2_000), Text("1\n2\n3\n4"))
    edit_measure(ann, id, it => it.undo_steps = long)
    edit_measure(ann, id, it => it.undo_steps = "Set flag B")
    kill()
    start([])

    (tab, shown) = (ann.open_tab("/measures/{id}"), long.replace("\n", " "))
    expect tab.texts(css(".history dd")) == []
    for nth in [1, 2] { tab.click(css(".history li:nth-child({nth}) summary")) }
    expect tab.texts(css(".history dd")) == [shown, "Set flag B", "Set flag A", shown]
  })
}
