import tasks
import test_tabs { css, wait }
import server/scenarios
import ./cast { Absence, cast }
import ./decisions { Step }
import ./helpers {
  close_problem, days, decide, hand_over, handing, history_of, left_over_measure, open_problem,
  put_back, record_measure, send_invitation, summary, unlink,
}
import ./inboxes { watch_mail }
import ./main { play }
import ./measures
import ./shoppers

test "a handover is in the history, and leaves the days and the ready mark alone" with scenarios {
  play(() => {
    team = cast()
    problem = open_problem(team.ann, "Timeouts")
    a = record_measure(team.ann, "A", [problem])
    close_problem(team.ann, problem, ago: days(10))
    decide(team.ann, a, :mark_ready)
    before = summary(team.kim, a)
    expect before.owner.name == "Ann"

    late = handing(team.kim, a, team.id(each("Kim", "Bo", "Ann")))
    hand_over(team.marta, a, team.id("Bo"))
    expect team.kim.send(late) fails e and e.code == "changed_elsewhere"

    after = summary(team.kim, a)
    expect (after.owner.name, after.standing, after.lingering?.days) == ("Bo", :ready, 10)
    expect after.decided == before.decided
    expect history_of(team.kim, a)
      == ["Marta handed it from Ann to Bo", "Ann marked it ready to undo", "Ann recorded it"]
  })
}

test "handing a measure to its owner does nothing" with scenarios {
  play(() => {
    team = cast()
    a = left_over_measure(team.ann, "A")
    before = team.bo.send(Server.measures.one(a))
    hand_over(team.bo, a, team.id("Ann"))
    after = team.bo.send(Server.measures.one(a))
    expect (after.summary, after.history) == (before.summary, before.history)
  })
}

test "only someone who is active is offered as an owner, or can be made one" with scenarios {
  play(() => {
    team = cast()
    a = left_over_measure(team.ann, "A")
    team.set_disabled("Bo", true)
    _ = send_invitation(team.marta, "cy", :engineer)
    expect team.ann.send(Server.owners.active()).map(it => it.name) == ["Ann", "Kim", "Marta"]

    for to_id in [team.id("Sam"), team.id("Bo"), team.id("cy"), "nobody", ""] {
      expect team.marta.send(handing(team.marta, a, to_id)) fails e
        and e.message == "Only an active engineer or lead can own a measure."
    }

    expect team.sam.send(handing(team.ann, a, team.id("Kim"))) fails e and e.kind is :forbidden
    expect summary(team.ann, a).owner.name == "Ann"
  })
}

test "a measure that has left the board can't be handed to anyone" with scenarios {
  play(() => {
    team = cast()
    a = left_over_measure(team.ann, "A")
    decide(team.ann, a, :mark_ready)
    decide(team.marta, a, each(Step.put_back, Step.make_permanent, Step.withdraw))
    for name in ["Ann", "Bo", "Marta"] {
      expect team.marta.send(handing(team.marta, a, team.id(name))) fails e
        and e.message == "This measure has left the board, so it can't be handed over."
    }
  })
}

test "owning gives no powers, takes none from the recorder, and isn't shown to support"
    with scenarios {
  play(() => {
    team = cast()
    problems = [open_problem(team.ann, "Timeouts"), open_problem(team.ann, "Card testing")]
    b = record_measure(team.ann, "B", problems, shoppers_cannot: "pay by card")
    sent_to_sam = team.sam.post_call(Server.shoppers.limits()).body
    var mail = watch_mail()
    hand_over(team.bo, b, team.id("Bo"))
    expect mail.read() == []
    expect summary(team.bo, b).owner.is_me and not summary(team.ann, b).owner.is_me
    expect team.sam.post_call(Server.shoppers.limits()).body == sent_to_sam

    expect decide(team.bo, b, :withdraw) fails e and e.kind is :forbidden
    for problem in problems {
      expect unlink(team.bo, b, problem) fails f and f.kind is :forbidden
    }

    unlink(team.ann, b, problems[0])
    decide(team.ann, b, :withdraw)
  })
}

test "a screen that showed no owner is out of date once the owner is back" with scenarios {
  play(() => {
    (team, how) = (cast(), each(Absence.all))
    a = left_over_measure(team.ann, "A")
    team.set_absent("Ann", how, true)
    late = handing(team.bo, a, team.id("Bo"))
    team.set_absent("Ann", how, false)
    expect team.bo.send(late) fails e and e.code == "changed_elsewhere"
    expect summary(team.bo, a).owner.name == "Ann"
  })
}

test "of two people who take a measure at once, only one does" with scenarios {
  play(() => {
    team = cast()
    a = left_over_measure(team.ann, "A")
    racers = [
      (copy team.bo, handing(team.bo, a, team.id("Bo"))),
      (copy team.kim, handing(team.kim, a, team.id("Kim"))),
    ]
    statuses = tasks.map_index(2, i => racers[i].0.post_call(racers[i].1).status())
    expect statuses.sorted() == [200, 400]
    expect summary(team.ann, a).owner.name == if statuses[0] == 200 { "Bo" } else { "Kim" }
  })
}

test "a measure is handed over from its page, which offers only active people"
    with scenarios, test_tabs {
  play(() => {
    team = cast()
    a = left_over_measure(team.ann, "A")
    tab = team.marta.open_tab("/measures/{a}")
    expect tab.texts(css(".owner")) == ["Owner: Ann"]
    tab.click("Hand over")
    expect tab.texts(css("dialog option")) == ["Choose someone", "Ann", "Bo", "Kim", "Marta"]
    tab.type(css("dialog select"), "Bo")
    tab.click("Hand it over")
    expect tab.texts(css(".owner")) == ["Owner: Bo"]
    expect tab.screen().contains("handed it from Ann to Bo")

    put_back(team.bo, a)
    wait(2s)
    expect not tab.is_visible("Hand over")
  })
}

test "a handover is refused if a colleague's lands while its dialog is open"
    with scenarios, test_tabs {
  play(() => {
    team = cast()
    a = left_over_measure(team.ann, "A")
    tab = team.kim.open_tab("/measures/{a}")
    tab.click("Hand over")
    tab.type(css("dialog select"), "Kim")
    hand_over(team.marta, a, team.id("Bo"))
    wait(each(0s, 1m, 2h))
    tab.click("Hand it over")
    expect tab.screen().contains("because this has changed since you")
    expect summary(team.kim, a).owner.name == "Bo"
  })
}

test "Mine narrows the board and its figures, and keeps the order" with scenarios, test_tabs {
  play(() => {
    team = cast()
    [newer, older, open] =
      ["Newer", "Older", "Open"].map(it => open_problem(team.ann, it)) else panic("there are three")
    _ = record_measure(team.ann, "A", [newer])
    _ = record_measure(team.bo, "B", [older])
    hand_over(team.bo, record_measure(team.bo, "C", [older]), team.id("Ann"))
    hand_over(team.ann, record_measure(team.ann, "D", [open]), team.id("Bo"))
    _ = record_measure(team.ann, "E", [open])
    close_problem(team.ann, newer, ago: days(1))
    close_problem(team.ann, older, ago: days(5))

    tab = team.ann.open_tab("/board")
    expect tab.texts(css(".title")) == ["B", "C", "A", "E", "D"]
    expect tab.texts(css(".owner"))
      == ["Owner: Bo", "Owner: Ann", "Owner: Ann", "Owner: Ann", "Owner: Bo"]
    tab.click("Mine")
    tab.reload()
    expect tab.texts(css(".title")) == ["C", "A", "E"]
    expect tab.texts(css(".stats dd")) == ["2", "0", "5 days", "1"]
    tab.click("All")
    expect tab.count(css(".title")) == 5

    kims = team.kim.open_tab("/board?mine=true")
    expect kims.texts(css(".empty"))
      == ["Nothing of yours is left over.", "Nothing of yours is still needed."]
  })
}

test "a measure on the board shows no owner for as long as its owner isn't active"
    with scenarios, test_tabs {
  play(() => {
    (team, how) = (cast(), each(Absence.all))
    a = left_over_measure(team.ann, "A")
    _ = record_measure(team.ann, "B", [open_problem(team.ann, "Timeouts")])
    put_back(team.ann, left_over_measure(team.ann, "C"))
    (board, page) = (team.kim.open_tab("/board"), team.bo.open_tab("/measures/{a}"))
    table = team.kim.open_tab("/measures?sort=title")

    team.set_absent("Ann", how, true)
    wait(2s)
    expect board.texts(css(".owner")) == ["No owner", "No owner"]
    expect page.texts(css(".owner")) == ["No owner"]
    expect table.texts(css("tbody td:nth-child(3)")) == ["No owner", "No owner", "Ann"]
    expect team.kim.open_tab("/board?mine=true").count(css(".title")) == 0

    page.click("Hand over")
    page.type(css("dialog select"), "Bo")
    page.click("Hand it over")
    team.set_absent("Ann", how, false)
    wait(2s)
    expect board.texts(css(".owner")) == ["Owner: Bo", "Owner: Ann"]
    expect table.texts(css("tbody td:nth-child(3)")) == ["Bo", "Ann", "Ann"]
  })
}
