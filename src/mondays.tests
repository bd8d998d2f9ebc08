import server/scenarios { TestClient, checkpoint, kill, move_clock, set_peer, start, wait }
import ./cast { Absence, cast }
import ./helpers {
  close_problem, days, decide, hand_over, left_over_measure, open_problem, record_measure,
  send_invitation, signed_in,
}
import ./inboxes { watch_mail }
import ./main { play }

// That's 2027-03-08 at 09:00 UTC. A scene starts just after the one before.
const first_monday = Moment.from_seconds(1_804_496_400)

// This moves the server's clock, and `Clock.now()` here with it, without letting any time pass.
fn move_to(time: Moment) { move_clock(time - Moment.from_ms(checkpoint().at)) }

fn open_by_then(who: TestClient, title: Str, length: Duration) -> Text {
  open_problem(who, title, ago: Clock.now() - (first_monday - length))
}

test "each person is sent their own measures, and the leads what has lingered" with scenarios {
  play(() => {
    team = cast()
    c = left_over_measure(team.ann, "C", since: first_monday - days(14) + 1h)
    b = left_over_measure(team.ann, "B", since: first_monday - days(14))
    a = left_over_measure(team.ann, "A", since: first_monday - days(20))
    decide(team.ann, a, :mark_ready)
    d = record_measure(team.ann, "D", [open_by_then(team.ann, "Timeouts", days(30))])
    _ = record_measure(team.ann, "E", [open_by_then(team.ann, "Fraud", days(29))])
    f = left_over_measure(team.marta, "F", since: first_monday - days(16))

    var mail = watch_mail()
    move_to(first_monday - 6s)
    expect mail.read() == []
    [anns, kims, martas] = mail.arrived() else panic("there should be three mails")
    expect [anns, kims, martas].map(it => (it.header("to"), it.header("subject"))) == [
      ("ann@example.com", "Monday: 4 measures to look at"),
      ("kim@example.com", "Monday: 3 measures to look at"),
      ("marta@example.com", "Monday: 3 measures to look at"),
    ]
    expect anns.body.lines().join("\n") == """
      Left over, with every problem closed. Put each back, or ask a lead to make it permanent:

      A
      Left over for 20 days, and marked ready to undo
      https://app.example/measures/{a}

      B
      Left over for 14 days
      https://app.example/measures/{b}

      C
      Left over for 13 days
      https://app.example/measures/{c}

      Waiting on a problem that began 30 days ago or more. If that's over, close it:

      D
      “Timeouts” began 30 days ago
      https://app.example/measures/{d}
      """
    expect martas.body.lines().join("\n") == """
      Left over, with every problem closed. Put each back, or ask a lead to make it permanent:

      F
      Left over for 16 days
      https://app.example/measures/{f}

      Other people's, left over for 14 days or more:

      A
      Left over for 20 days, and marked ready to undo
      Owner: Ann
      https://app.example/measures/{a}

      B
      Left over for 14 days
      Owner: Ann
      https://app.example/measures/{b}
      """
    expect inboxes.in_brief(kims)
      == "kim, Monday: A (20 days, and marked ready to undo, Owner: Ann); F (16 days, Owner: Marta); B (14 days, Owner: Ann)"
  })
}

test "each measure names its oldest open problem, and the oldest comes first" with scenarios {
  play(() => {
    team = cast()
    [young, old, older, closed] = [5, 40, 50, 90].map(
      age => open_by_then(team.ann, "P{age}", days(age + 7))
    ) else panic("there are four")
    _ = record_measure(team.ann, "A", [closed, young, old])
    _ = record_measure(team.ann, "B", [old, older])
    _ = record_measure(team.ann, "C", [old])
    _ = record_measure(team.ann, "D", [closed, young])
    decide(team.ann, record_measure(team.ann, "E", [older]), :withdraw)
    close_problem(team.ann, closed)

    var mail = watch_mail()
    move_to(first_monday)
    expect mail.read() == [
      "ann, Monday: B (“P50” began 57 days ago); A (“P40” began 47 days ago); C (“P40” began 47 days ago)",
    ]
  })
}

test "the active leads stand in for an owner who isn't active, until they're back" with scenarios {
  play(() => {
    (team, how) = (cast(), each(Absence.all))
    _ = send_invitation(team.marta, "cy", :lead)
    (first, second) = (open_problem(team.ann, "Timeouts"), open_problem(team.ann, "Fraud"))
    (a, _) = (record_measure(team.ann, "A", [first]), record_measure(team.ann, "B", [second]))
    close_problem(team.ann, first, ago: days(1) + 1h)
    team.set_absent("Ann", how, true)
    var mail = watch_mail()
    close_problem(team.kim, second)
    expect mail.read() == ["marta, Left over: B (0 days, No owner)"]

    // By the second of these, both would also be among those that have lingered for 14 days.
    for (week, listed) in [
      (0, "A (8 days, No owner); B (6 days, No owner)"),
      (2, "A (22 days, No owner); B (20 days, No owner)"),
    ] {
      move_to(first_monday + days(7 * week))
      expect mail.read() == ["kim, Monday: {listed}", "marta, Monday: {listed}"]
    }

    hand_over(team.bo, a, team.id("Bo"))
    team.set_absent("Ann", how, false)
    move_to(first_monday + days(21))
    expect mail.read() == [
      "ann, Monday: B (27 days)",
      "bo, Monday: A (29 days)",
      "kim, Monday: A (29 days, Owner: Bo); B (27 days, Owner: Ann)",
      "marta, Monday: A (29 days, Owner: Bo); B (27 days, Owner: Ann)",
    ]
  })
}

test "a measure misses one Monday if its owner is back while the mail waits" with scenarios {
  play(() => {
    team = cast()
    _ = left_over_measure(team.ann, "A", since: first_monday - days(10))
    team.set_absent("Ann", :moved_to_support, true)
    var mail = watch_mail()
    set_peer("smtp", :down)
    move_to(first_monday)
    expect mail.read() == []
    team.set_absent("Ann", :moved_to_support, false)
    set_peer("smtp", :ok)
    wait(10m)
    expect mail.read() == []
    move_to(first_monday + days(7))
    expect mail.read().has("ann, Monday: A (17 days)")
  })
}

test "Mondays that the server missed make one mail, and the next comes on time" with scenarios {
  play(() => {
    _ = left_over_measure(signed_in("lead"), "A", since: first_monday - days(10))
    var mail = watch_mail()
    move_to(first_monday - days(1))
    expect mail.read() == []
    kill()
    move_to(first_monday + days(9))
    start([])
    expect mail.read() == ["lead, Monday: A (19 days)"]

    kill()
    start([])
    move_to(first_monday + days(14) - 6s)
    expect mail.read() == []
    expect mail.read() == ["lead, Monday: A (24 days)"]
  })
}

test "a Monday mail that's still waiting gives way to the next" with scenarios {
  play(() => {
    _ = left_over_measure(signed_in("lead"), "A", since: first_monday - days(10))
    var mail = watch_mail()
    set_peer("smtp", :down, optional: true)
    move_to(first_monday)
    expect mail.read() == []
    kill()
    set_peer("smtp", :ok)
    move_to(first_monday + days(8))
    start([])
    wait(10m)
    expect mail.read() == ["lead, Monday: A (18 days)"]
  })
}

// The days are counted as the mail goes, so the measure is hours from a whole day, in case the
// clock is moved just then.
fn expect_mail_despite_faults(replay: Str = "") {
  _ = left_over_measure(signed_in("lead"), "A", since: first_monday - days(10) - 12h)
  var mail = watch_mail()
  move_to(first_monday - 3s)
  simulate(replay: replay, () => wait(5s))
  wait(30m)
  mails = mail.read()
  expect not mails.is_empty() and mails.all(it => it == "lead, Monday: A (10 days)")
}

test "whatever fails on Monday morning, the mail goes" with scenarios {
  set_time_limit(5m)
  play(() => expect_mail_despite_faults())
}

test "the mail goes if the clock is set back just after nine" with scenarios {
  play(() => expect_mail_despite_faults(replay: "jump_back(date, 21)"))
}

fn set_clock_for_a_minute(ahead_by: Duration) {
  move_clock(ahead_by)
  wait(1m)
  move_clock(-ahead_by)
}

test "the mail goes each Monday after the clock was a year ahead for a minute" with scenarios {
  play(() => {
    _ = left_over_measure(signed_in("lead"), "A", since: first_monday - days(26) + 3h)
    move_to(first_monday - days(7) + 1h)
    set_clock_for_a_minute(days(365))
    if each(false, true) { start([]) }

    var mail = watch_mail()
    wait(days(7) - 1h - 2m)
    expect mail.read() == []
    wait(1m)
    expect mail.read() == ["lead, Monday: A (25 days)"]
    wait(days(7))
    expect mail.read() == ["lead, Monday: A (32 days)"]
  })
}

test "a server that starts with its Monday a year away mails on the next one" with scenarios {
  play(() => {
    _ = left_over_measure(signed_in("lead"), "A", since: first_monday - days(26) + 3h)
    move_clock(days(365))
    var mail = watch_mail()
    kill()
    move_to(first_monday - days(2))
    start([])
    expect mail.read() == []

    // That Monday counts even if the server is down for it.
    kill()
    move_to(first_monday + days(1))
    start([])
    expect mail.read() == ["lead, Monday: A (26 days)"]
  })
}

test "setting the clock back an hour doesn't repeat a week's mail" with scenarios {
  play(() => {
    _ = left_over_measure(signed_in("lead"), "A", since: first_monday - days(26) + 3h)
    var mail = watch_mail()
    move_to(first_monday)
    expect mail.read() == ["lead, Monday: A (25 days)"]
    wait(each(0s, 30m))
    move_clock(-1h)
    if each(false, true) { start([]) }

    wait(days(7))
    expect mail.read() == []
    wait(1h)
    expect mail.read() == ["lead, Monday: A (32 days)"]
  })
}

test "a week's mail is repeated only if the clock is set back by over 90 minutes" with scenarios {
  play(() => {
    _ = left_over_measure(signed_in("lead"), "A", since: first_monday - days(26) + 3h)
    var mail = watch_mail()
    move_to(first_monday)
    expect mail.read() == ["lead, Monday: A (25 days)"]
    wait(30m)
    (step, is_repeated) = each((80m, false), (2h, true))
    move_clock(-step)

    wait(first_monday - 6s - Clock.now())
    expect mail.read() == []
    expect mail.read() == if is_repeated { ["lead, Monday: A (25 days)"] } else { [] }
    wait(days(7))
    expect mail.read() == ["lead, Monday: A (32 days)"]
  })
}

test "a stray mail doesn't stand for a Monday's that's half an hour away" with scenarios {
  play(() => {
    _ = left_over_measure(signed_in("lead"), "A", since: first_monday - days(26) + 3h)
    move_to(first_monday - 30m)
    set_clock_for_a_minute(each(2h, days(1), days(7), days(365)))
    var mail = watch_mail()
    wait(30m)
    expect mail.read() == ["lead, Monday: A (25 days)"]
  })
}

test "mail that's waiting for the relay still goes after the clock was wrong" with scenarios {
  play(() => {
    team = cast()
    problem = open_problem(team.ann, "Timeouts")
    _ = record_measure(team.ann, "A", [problem])
    var mail = watch_mail()
    set_peer("smtp", :down)
    close_problem(team.bo, problem)
    move_to(first_monday)
    wait(1h)
    set_clock_for_a_minute(each(days(365), days(3)))
    if each(false, true) { start([]) }

    set_peer("smtp", :ok)
    wait(15m)
    expect mail.read().sorted() == ["ann, Left over: A (7 days)", "ann, Monday: A (7 days)"]
  })
}

table Unit | length: Duration {
  minutes  | 1m
  hours    | 1h
  days     | 24h
  weeks    | 168h
  years    | 8_760h
}

type Count = Int where -50 <= it <= 50
type Hours = Int where 0 <= it <= 200
type Upset = set_wrong(Count, Unit) | pass(Hours) | restart
type Upsets = List<Upset> where it.size <= 5

fn expect_mondays_after(upsets: [Upset]) {
  _ = left_over_measure(signed_in("lead"), "A", since: first_monday - days(10))
  var wrong_by = 0s
  for upset in upsets {
    match upset {
      :set_wrong(count, unit) => {
        move_clock(unit.length * count - wrong_by)
        wrong_by = unit.length * count
        wait(1m)
      }
      :pass(hours) => wait(1h * hours)
      :restart => start([])
    }
  }

  // Just before a Monday's mail, one that went early may stand for it, as tested above.
  right_time = Clock.now() - wrong_by
  if dates.next_monday_at_nine(right_time) - right_time <= 90m { wait(90m) }
  move_clock(-wrong_by)
  wait(1m)

  var mail = watch_mail(), monday = first_monday
  while monday < Clock.now() { monday += days(7) }
  for due in [monday, monday + days(7)] {
    wait(due - 6s - Clock.now())
    expect mail.read() == []
    expect mail.read() == ["lead, Monday: A ({10 + (due - first_monday) / 24h} days)"]
  }
}

test "whatever the clock said before, each Monday has one mail once it's right" (upsets: Upsets)
    with scenarios {
  set_time_limit(5m)
  play(() => expect_mondays_after(upsets))
}

// A quick run has only a few of those. This one is two hours before a Monday's mail.
test "each Monday has one mail after the clock was ahead or behind by any length" with scenarios {
  set_time_limit(2m)
  play(() => expect_mondays_after([:pass(166), :set_wrong(each(3, -3), each(Unit.all))]))
}
