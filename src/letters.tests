// Who is mailed about what, while the mail works.
import test_tabs { css }
import server/scenarios { TestClient }
import ./cast { Absence, cast }
import ./decisions { Step }
import ./helpers {
  close_problem, days, decide, hand_over, left_over_measure, link, open_problem, record_measure,
  reopen_problem, signed_in, summary, unlink,
}
import ./inboxes { watch_mail }
import ./links { Choice }
import ./main { play }
import ./rows { Title }

test "an owner gets one mail for all that a closing or an unlinking leaves over"
    with scenarios, test_tabs {
  play(() => {
    team = cast()
    var mail = watch_mail()
    (timeouts, testing) =
      (open_problem(team.ann, "Timeouts"), open_problem(team.ann, "Card testing"))
    [a, b, c] = ["A", "B", "C"].map(title => record_measure(team.ann, title, [timeouts]))
      else panic("there are three")
    _ = record_measure(team.bo, "D", [timeouts])
    link(team.ann, b, testing)
    close_problem(team.bo, timeouts, ago: days(3))

    [letter] = mail.arrived() else panic("there should be one mail")
    expect letter.header("to") == "ann@example.com"
    expect letter.header("subject") == "Left over: 2 measures to put back"
    expect letter.body.lines() == [
      "Left over, with every problem closed. Put each back, or ask a lead to make it permanent:",
      "",
      "A",
      "Left over for 3 days",
      "https://app.example/measures/{a}",
      "",
      "C",
      "Left over for 3 days",
      "https://app.example/measures/{c}",
    ]

    unlink(team.marta, b, testing)
    expect mail.read() == ["ann, Left over: B (3 days)"]
    expect team.ann.open_tab("/board?mine=true").texts(css(".title")) == ["A", "B", "C"]
    expect team.bo.open_tab("/board?mine=true").texts(css(".title")) == ["D"]
  })
}

test "an owner is told when a measure returns to the board, but only if it's left over"
    with scenarios {
  play(() => {
    team = cast()
    a = left_over_measure(team.ann, "A")
    b = record_measure(team.ann, "B", [open_problem(team.ann, "Timeouts")])
    decide(team.ann, a, :mark_ready)
    hand_over(team.marta, a, team.id("Bo"))
    var mail = watch_mail()
    step = each(Step.put_back, Step.make_permanent, Step.withdraw)
    decide(team.marta, a, step)
    decide(team.marta, b, :withdraw)
    decide(team.marta, b, :reinstate)
    expect mail.read() == []
    decide(if step is :make_permanent { team.marta } else { team.ann }, a, :reinstate)
    expect mail.read() == ["bo, Left over: A (3 days)"]
  })
}

test "nobody is told again about a measure that was already left over" with scenarios {
  play(() => {
    team = cast()
    (a, other) = (left_over_measure(team.ann, "A"), open_problem(team.bo, "Other"))
    var mail = watch_mail()
    close_problem(team.bo, other)
    link(team.bo, a, other)
    unlink(team.bo, a, other)
    decide(team.bo, a, :mark_ready)
    decide(team.bo, a, :unmark)
    expect mail.read() == []
  })
}

test "each lead gets one mail for their own measures and those with no owner" with scenarios {
  play(() => {
    team = cast()
    problem = open_problem(team.ann, "Timeouts")
    _ = record_measure(team.ann, "A", [problem])
    _ = record_measure(team.marta, "B", [problem])
    team.set_absent("Ann", each(Absence.all), true)
    var mail = watch_mail()
    close_problem(team.bo, problem, ago: days(1))
    expect mail.read()
      == ["kim, Left over: A (1 day, No owner)", "marta, Left over: A (1 day, No owner); B (1 day)"]
  })
}

type Cause = linked | reopened

// Makes a left-over measure needed again, and returns what a Stop mail should say of that.
fn make_needed(who: TestClient, name: Str, id: Str, cause: Cause) -> Text {
  match cause {
    :linked => {
      link(who, id, open_problem(who, "Card testing"))
      "Needed for “Card testing”, which {name} linked"
    }
    :reopened => {
      reopen_problem(who, summary(who, id).reasons[0].id)
      "Needed for “An old problem”, which {name} reopened"
    }
  }
}

test "whoever marked it and the owner are told to stop, once each, unless they did it"
    with scenarios {
  (marker, actor, readers) = each<(Str, Str, List<Text>)>(
    ("Bo", "Marta", ["ann", "bo"]),
    ("Bo", "Bo", ["ann"]),
    ("Bo", "Ann", ["bo"]),
    ("Ann", "Marta", ["ann"]),
    ("", "Marta", []),
  )
  play(() => {
    a = left_over_measure(cast().ann, "A")
    if not marker.is_empty() { decide(signed_in(marker), a, :mark_ready) }
    var mail = watch_mail()
    why = make_needed(signed_in(actor), actor, a, each(Cause.all))
    expect mail.read() == readers.map(reader => Text("{reader}, Stop: A ({why})"))
  })
}

test "a reopening sends each person one Stop mail, and the leads stand in only for an owner"
    with scenarios {
  play(() => {
    team = cast()
    problem = open_problem(team.ann, "Timeouts")
    [a, b, c] = ["A", "B", "C"].map(title => record_measure(team.bo, title, [problem]))
      else panic("there are three")
    d = record_measure(team.ann, "D", [problem])
    close_problem(team.ann, problem)
    decide(team.ann, a, :mark_ready)
    for id in [c, d] { decide(team.bo, id, :mark_ready) }
    team.set_absent("Ann", each(Absence.all), true)

    var mail = watch_mail()
    reopen_problem(team.kim, problem)
    why = "Needed for “Timeouts”, which Kim reopened"
    expect mail.read()
      == ["bo, Stop: A ({why}); C ({why}); D (No owner, {why})", "marta, Stop: D (No owner, {why})"]
    expect summary(team.bo, b).standing is :needed
  })
}

test "a Stop mail names each open problem, and whoever linked it since it was reopened"
    with scenarios {
  play(() => {
    team = cast()
    a = left_over_measure(team.ann, "A")
    (fraud, closed) = (open_problem(team.bo, "Fraud"), open_problem(team.bo, "Closed"))
    for problem in [fraud, closed] { close_problem(team.bo, problem) }
    reopen_problem(team.bo, fraud)
    decide(team.ann, a, :mark_ready)

    var mail = watch_mail()
    choice = Choice { problem_ids: [fraud, closed], new_problem: "Card testing" }
    team.marta.send(Server.links.add(a, choice))
    [letter] = mail.arrived() else panic("there should be one mail")
    expect letter.header("subject") == "Stop: don't put back 1 measure"
    expect letter.body.lines() == [
      "Don't put back what's listed here. It was marked ready to undo, but is needed again:",
      "",
      "A",
      "Needed for “Fraud”, which Marta linked",
      "Needed for “Card testing”, which Marta linked",
      "https://app.example/measures/{a}",
    ]
  })
}

test "only the new owner is told of a handover, and not if they took it or had it" with scenarios {
  play(() => {
    team = cast()
    a = left_over_measure(team.ann, "A")
    decide(team.ann, a, :mark_ready)
    var mail = watch_mail()
    hand_over(team.marta, a, team.id("Bo"))
    [letter] = mail.arrived() else panic("there should be one mail")
    expect letter.header("to") == "bo@example.com"
    expect letter.header("subject") == "Yours now: a measure was handed to you"
    expect letter.body.lines() == [
      "Marta handed this to you:",
      "",
      "A",
      "Left over for 3 days, and marked ready to undo",
      "https://app.example/measures/{a}",
    ]

    hand_over(team.marta, a, team.id("Bo"))
    hand_over(team.kim, a, team.id("Kim"))
    expect mail.read() == []
  })
}

fn expect_one_plain_mail(title: Title) {
  team = cast()
  problem = open_problem(team.ann, "Timeouts")
  id = record_measure(team.ann, title, [problem])
  var mail = watch_mail()
  close_problem(team.bo, problem)
  [letter] = mail.arrived() else panic("there should be one mail")
  expect letter.body.lines()[3..] == ["Left over for 0 days", "https://app.example/measures/{id}"]
}

test "no title stops a mail, or adds a line to it" (title: Title) with scenarios {
  play(() => expect_one_plain_mail(title))
}

test "nor does one with line breaks, a lone dot or control characters" with scenarios {
  title: Title = each("A\r\n.\r\nBcc: x@example.com", ".", "\u{0}\u{1b}\u{85}\u{2028}é")
  play(() => expect_one_plain_mail(title))
}
