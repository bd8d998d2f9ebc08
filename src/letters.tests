// Who is mailed about what, while the mail works.
import server/scenarios
import ./cast { Absence, cast }
import ./decisions { Step }
import ./helpers {
  close_problem, days, decide, hand_over, left_over_measure, link, open_problem, record_measure,
  unlink,
}
import ./inboxes { watch_mail }
import ./main { play }
import ./rows { Title }

test "an owner gets one mail for all that a closing or an unlinking leaves over" with scenarios {
  play(() => {
    team = cast()
    var mail = watch_mail()
    (timeouts, testing) =
      (open_problem(team.ann, "Timeouts"), open_problem(team.ann, "Card testing"))
    [a, b, c] = ["A", "B", "C"].map(title => record_measure(team.ann, title, [timeouts]))
      else panic("there are three")
    _ = record_measure(team.bo, "D", [timeouts])
    link(team.ann, b, testing)
    close_problem(team.bo, timeouts, ago: days(3))

    [letter] = mail.arrived() else panic("there should be one mail")
    expect letter.header("to") == "ann@example.com"
    expect letter.header("subject") == "Left over: 2 measures to put back"
    expect letter.body.lines() == [
      "Left over, with every problem closed. Put each back, or ask a lead to make it permanent:",
      "",
      "A",
      "Left over for 3 days",
      "https://app.example/measures/{a}",
      "",
      "C",
      "Left over for 3 days",
      "https://app.example/measures/{c}",
    ]

    unlink(team.marta, b, testing)
    expect mail.read() == ["ann, Left over: B (3 days)"]
  })
}

test "an owner is told when a measure returns to the board, but only if it's left over"
    with scenarios {
  play(() => {
    team = cast()
    a = left_over_measure(team.ann, "A")
    b = record_measure(team.ann, "B", [open_problem(team.ann, "Timeouts")])
    decide(team.ann, a, :mark_ready)
    hand_over(team.marta, a, team.id("Bo"))
    var mail = watch_mail()
    decide(team.marta, a, each(Step.put_back, Step.make_permanent, Step.withdraw))
    decide(team.marta, b, :withdraw)
    decide(team.marta, b, :reinstate)
    expect mail.read() == []
    decide(team.marta, a, :reinstate)
    expect mail.read() == ["bo, Left over: A (3 days)"]
  })
}

test "nobody is told again about a measure that was already left over" with scenarios {
  play(() => {
    team = cast()
    (a, other) = (left_over_measure(team.ann, "A"), open_problem(team.bo, "Other"))
    var mail = watch_mail()
    close_problem(team.bo, other)
    link(team.bo, a, other)
    unlink(team.bo, a, other)
    decide(team.bo, a, :mark_ready)
    decide(team.bo, a, :unmark)
    expect mail.read() == []
  })
}

test "each lead gets one mail for their own measures and those with no owner" with scenarios {
  play(() => {
    team = cast()
    problem = open_problem(team.ann, "Timeouts")
    _ = record_measure(team.ann, "A", [problem])
    _ = record_measure(team.marta, "B", [problem])
    team.set_absent("Ann", each(Absence.all), true)
    var mail = watch_mail()
    close_problem(team.bo, problem, ago: days(1))
    expect mail.read()
      == ["kim, Left over: A (1 day, No owner)", "marta, Left over: A (1 day, No owner); B (1 day)"]
  })
}

fn expect_one_plain_mail(title: Title) {
  team = cast()
  problem = open_problem(team.ann, "Timeouts")
  id = record_measure(team.ann, title, [problem])
  var mail = watch_mail()
  close_problem(team.bo, problem)
  [letter] = mail.arrived() else panic("there should be one mail")
  expect letter.body.lines()[3..] == ["Left over for 0 days", "https://app.example/measures/{id}"]
}

test "no title stops a mail, or adds a line to it" (title: Title) with scenarios {
  play(() => expect_one_plain_mail(title))
}

test "nor does one with line breaks, a lone dot or control characters" with scenarios {
  title: Title = each("A\r\n.\r\nBcc: x@example.com", ".", "\u{0}\u{1b}\u{85}\u{2028}é")
  play(() => expect_one_plain_mail(title))
}
