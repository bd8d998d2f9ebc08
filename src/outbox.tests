// What becomes of mail that can't be sent at once.
import calls { Seen }
import server/scenarios { kill, listen_at, set_peer, start, wait, write }
import ./cast { Cast, cast }
import ./helpers {
  close_problem, days, decide, hand_over, left_over_measure, link, open_problem, put_back,
  record_measure, summary,
}
import ./inboxes { watch_mail }
import ./main { play }
import ./problems

type Meanwhile = nothing | needed_again | put_back | handed_over | disabled | moved_to_support

fn happen(team: Cast, id: Str, meanwhile: Meanwhile) {
  match meanwhile {
    :nothing => {}
    :needed_again => link(team.bo, id, open_problem(team.bo, "Fraud"))
    :put_back => put_back(team.bo, id)
    :handed_over => hand_over(team.bo, id, team.id("Bo"))
    :disabled => team.set_disabled("Ann", true)
    :moved_to_support => team.set_role("Ann", :support)
  }
}

test "mail outlasts an outage and a restart, and leaves out what's no longer true" with scenarios {
  set_time_limit(2m)
  play(() => {
    (team, meanwhile) = (cast(), each(Meanwhile.all))
    var mail = watch_mail()
    set_peer("smtp", :down)
    problem = open_problem(team.ann, "Timeouts")
    (a, b) = (record_measure(team.ann, "A", [problem]), record_measure(team.ann, "B", [problem]))
    close_problem(team.bo, problem)
    link(team.bo, b, open_problem(team.bo, "Card testing"))
    happen(team, a, meanwhile)

    kill()
    start([])
    wait(days(1))
    set_peer("smtp", :ok, optional: true)
    wait(10m)
    expect mail.read() == if meanwhile is :nothing { ["ann, Left over: A (1 day)"] } else { [] }
  })
}

test "mail that's waiting when the server is killed goes once it's started again" with scenarios {
  play(() => {
    team = cast()
    var mail = watch_mail()
    set_peer("smtp", :down)
    _ = left_over_measure(team.bo, "B", since: Clock.now(), closed_by: team.ann)
    expect mail.read() == []
    kill()
    set_peer("smtp", :ok)
    start([])
    wait(10m)
    expect mail.read() == ["bo, Left over: B (0 days)"]
  })
}

test "a Stop mail that has waited reaches only those whom it still concerns" with scenarios {
  play(() => {
    team = cast()
    a = left_over_measure(team.ann, "A")
    decide(team.bo, a, :mark_ready)
    (testing, fraud) = (open_problem(team.kim, "Card testing"), open_problem(team.kim, "Fraud"))
    var mail = watch_mail()
    set_peer("smtp", :down)
    link(team.marta, a, testing)
    hand_over(team.kim, a, team.id("Kim"))
    is_still_needed = each(false, true)
    if is_still_needed { link(team.kim, a, fraud) }
    close_problem(team.kim, testing)

    set_peer("smtp", :ok, optional: true)
    wait(1m)
    expect mail.read()
      == if is_still_needed { ["bo, Stop: A (Needed for “Fraud”, which Kim linked)"] } else { [] }
  })
}

test "a Yours now mail that has waited says where the measure stands, if it's still theirs"
    with scenarios {
  play(() => {
    (team, meanwhile) = (cast(), each(Meanwhile.all))
    a = left_over_measure(team.kim, "A")
    var mail = watch_mail()
    set_peer("smtp", :down)
    hand_over(team.marta, a, team.id("Ann"))
    happen(team, a, meanwhile)
    set_peer("smtp", :ok, optional: true)
    wait(1m)
    expect mail.read() == match meanwhile {
      :nothing => ["ann, Yours now: A (3 days)"]
      :needed_again => ["ann, Yours now: A"]
      else => []
    }
  })
}

// This plays the relay by hand, since a slow fake one takes the mail at once.
test "mail that goes out of date while the relay is slow to take it isn't sent" with scenarios {
  play(() => {
    (team, meanwhile) = (cast(), each(Meanwhile.all))
    listen_at("relay", 2525)
    start(["SMTP=127.0.0.1:2525"])
    a = left_over_measure(team.ann, "A", since: Clock.now(), closed_by: team.bo)
    expect relay_says("220 relay").starts_with("EHLO")
    expect relay_says("250 relay").starts_with("MAIL FROM")
    expect relay_says("250 ok").starts_with("RCPT TO:<ann@example.com>")
    expect relay_says("250 ok").starts_with("DATA")
    happen(team, a, meanwhile)

    // A relay discards a mail that doesn't end with a dot.
    expect relay_says("354 go on").ends_with("\r\n.\r\n") == (meanwhile is :nothing)
  })
}

fn relay_says(line: Str) -> Text {
  write("relay", "{line}\r\n", 2s).map(reply => reply.body).join("")
}

test "mail is still tried after three days, even if the relay has refused it outright"
    with scenarios {
  set_time_limit(2m)
  play(() => {
    team = cast()
    set_peer("smtp", each(:down, :status(451), :status(550)))
    _ = left_over_measure(team.ann, "A", since: Clock.now(), closed_by: team.bo)
    wait(days(3), jumps: 500)
    var mail = watch_mail()
    set_peer("smtp", :ok)
    wait(10m)
    expect mail.read() == ["ann, Left over: A (3 days)"]
  })
}

test "mail that hangs holds up nobody else's" with scenarios {
  play(() => {
    team = cast()
    set_peer("smtp", :stall)
    for _ in 0..20 {
      _ = left_over_measure(team.ann, "A", since: Clock.now(), closed_by: team.bo)
    }

    var mail = watch_mail()
    set_peer("smtp", :ok)
    problem = open_problem(team.kim, "Fraud")
    _ = record_measure(team.kim, "K", [problem])
    close_problem(team.bo, problem)
    expect mail.read() == ["kim, Left over: K (0 days)"]
  })
}

test "mail waits for a start that has its settings" with scenarios {
  play(() => {
    team = cast()
    start(["MAIL_FROM="])
    var mail = watch_mail()
    _ = left_over_measure(team.ann, "A", since: Clock.now(), closed_by: team.bo)
    expect mail.read() == []
    start(["MAIL_FROM=app@example.com"])
    expect mail.read() == ["ann, Left over: A (0 days)"]
  })
}

test "whatever fails, a closing is mailed if it was saved, and not otherwise" with scenarios {
  set_time_limit(5m)
  play(() => {
    team = cast()
    problem = open_problem(team.ann, "Timeouts")
    a = record_measure(team.ann, "A", [problem])
    seen = Seen.of(team.bo.send(Server.problems.one(problem)).version)
    var mail = watch_mail()
    simulate(() => {
      _ = team.bo.post_call(Server.problems.close(seen, none, ""))
      wait(1s)
    })

    wait(30m)
    mails = mail.read()
    expect mails.all(it => it == "ann, Left over: A (0 days)")
    expect mails.is_empty() == (summary(team.ann, a).standing is :needed)
  })
}
