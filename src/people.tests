import calls { Edit }
import tasks
import test_tabs { open_tab, wait }
import server/scenarios { TestClient, anonymous, checkpoint, consistently, kill, start }
import ./account
import ./cast { cast }
import ./helpers {
  accept, deciding, id_of, invited, left_over_measure, mailed_code, send_invitation, signed_in,
}
import ./main { play }
import ./people
import ./roles { Role }
import ./problems
import ./measures

test "the lead invites an engineer, moves them to support, and disables them"
    with scenarios, test_tabs {
  play(() => {
    (office, since) = (signed_in("lead").open_tab("/problems"), checkpoint())
    office.click("People")
    office.type("Their name", "ann")
    office.type("Their email", "ann@example.com")
    office.type("Their role", "engineer")
    office.click("Invite")
    accept(mailed_code("ann", since))

    ann = signed_in("ann")
    expect ann.send(Server.problems.list()).is_empty()
    office.click("Change ann@example.com")
    office.click("Make support")
    expect ann.send(Server.problems.list()) fails e and e.kind is :forbidden
    office.click("Change ann@example.com")
    office.click("Disable")
    expect ann.send(Server.account.me()) fails e and e.kind is :signed_out
  })
}

test "an engineer who has left gets nothing more, by an open tab, a late click or signing in"
    with scenarios, test_tabs {
  play(() => {
    ((ann, ann_id), lead) = (invited("ann", :engineer), signed_in("lead"))
    id = left_over_measure(ann, "Hid PayPal")
    (tab, late) = (ann.open_tab("/board"), deciding(ann, id, :mark_ready))
    lead.send(Server.people.set_disabled(ann_id, true))
    _ = left_over_measure(lead, "Loosened fraud checks")
    wait(10m)
    expect not tab.screen().contains("Loosened fraud checks")
    expect ann.send(late) fails e and e.kind is :signed_out
    expect anonymous().send(Server.account.sign_in("ann@example.com", "a-password")) fails _
    expect lead.send(Server.measures.one(id)).history.map(line => line.who) == ["ann"]
  })
}

test "only the lead can invite someone, give a role or disable an account" with scenarios {
  play(() => {
    ((ann, ann_id), (_, bo_id)) = (invited("ann", each(Role.support, Role.engineer)), invited("bo"))
    inviting = Server.people.invite("cy", "cy@example.com", :support)
    expect ann.send(inviting) fails e and e.kind is :forbidden
    expect ann.send(Server.people.set_role(ann_id, :lead)) fails e and e.kind is :forbidden
    expect ann.send(Server.people.set_disabled(bo_id, true)) fails e and e.kind is :forbidden
  })
}

test "a lead can disable another, even the first, but not themselves" with scenarios {
  play(() => {
    ((ann, ann_id), first) = (invited("ann", :lead), signed_in("lead"))
    ann.send(Server.people.set_disabled(id_of(ann, "lead"), true))
    expect first.send(Server.people.list()) fails e and e.kind is :signed_out
    expect ann.send(Server.people.set_disabled(ann_id, true)) fails e and e.kind is :forbidden
  })
}

test "an invitation is canceled, but not once it's accepted, so history keeps its names"
    with scenarios {
  play(() => {
    ((ann, ann_id), lead) = (invited("ann", :engineer), signed_in("lead"))
    code = send_invitation(lead, "bo", :engineer)
    lead.send(Server.people.withdraw(id_of(lead, "bo")))
    expect accept(code) fails _

    id = left_over_measure(ann, "Hid PayPal")
    expect lead.send(Server.people.withdraw(ann_id)) fails _
    expect lead.send(Server.measures.one(id)).history.map(line => line.who) == ["ann"]
    expect lead.send(Server.people.list()).map(person => person.name).sorted() == ["Lead", "ann"]
  })
}

fn names_listed_for(lead: TestClient) -> List<Text> {
  lead.send(Server.people.list()).map(person => person.name)
}

test "nobody is invited under a colleague's name, but someone can be invited again under their own"
    with scenarios {
  play(() => {
    (_, lead, since) = (invited("ann", :engineer), signed_in("lead"), checkpoint())
    as_ann = Server.people.invite("Ann", "bo@example.com", :engineer)
    expect lead.send(as_ann) fails e and e.message == "Someone else goes by that name."
    expect consistently(1m, () => since.outgoing_calls("MAIL bo@example.com").is_empty())

    for _ in 0..2 {
      lead.send(Server.people.invite("bo", "bo@example.com", :engineer))
    }

    expect lead.send(as_ann) fails f and f.message == "Someone else goes by that name."
    expect names_listed_for(lead) == ["Lead", "ann", "bo"]
  })
}

test "each lead that ADMIN_EMAIL adds has a name of their own" with scenarios {
  play(() => {
    for address in ["second@example.com", "third@example.com"] {
      kill()
      start(["ADMIN_EMAIL={address}"])
    }

    expect names_listed_for(signed_in("third")) == ["Lead", "Lead 2", "Lead 3"]
  })
}

test "a new lead's name doesn't read like a disabled lead's or an engineer's" with scenarios {
  play(() => {
    _ = cast().bo.send(Server.account.rename(Edit.of("Bo", "lead 2")))
    kill()
    start(["ADMIN_EMAIL=new@example.com"])
    expect signed_in("new").send(Server.account.me()).name == "Lead 3"
  })
}

test "a name that could pass for another, or shows nothing, is refused wherever it's given"
    with scenarios {
  play(() => {
    ((bo, _), (marta, _)) = (invited("Bo", :engineer), invited("Marta", :lead))
    (blank, taken) = ("Enter a name of up to 100 characters.", "Someone else goes by that name.")
    direction = "A name can't have a character that sets the direction of text."
    control = "A name can't have a control character, such as a line break or a tab."
    for (name, why) in [
      ("\u{202e}atraM\u{202c}", direction),
      ("B\u{200f}o", direction),
      ("B\no", control),
      ("B\u{2028}o", control),
      ("Marta\u{2800}", taken),
      ("Mar\u{fffc}ta", taken),
      ("\u{2800}", blank),
      ("\u{202e}", blank),
      ("\u{3164}\u{ad}", blank),
    ] {
      expect bo.send(Server.account.rename(Edit.of("Bo", name))) fails e and e.message == why
      expect marta.send(Server.people.invite(name, "cy@example.com", :engineer)) fails f
        and f.message == why
    }

    expect names_listed_for(marta).sorted() == ["Bo", "Lead", "Marta"]
  })
}

test "a name in any script is welcome" with scenarios {
  play(() => {
    ((bo, _), lead) = (invited("Bo", :engineer), signed_in("lead"))
    name = each("Zoë", "דנה", "علی\u{200c}رضا", "李明", "श्\u{200d}री")
    if each(true, false) {
      _ = bo.send(Server.account.rename(Edit.of("Bo", name)))
    } else {
      lead.send(Server.people.invite(name, "cy@example.com", :engineer))
    }

    expect names_listed_for(lead).has(name)
  })
}

test "an invisible character doesn't let an engineer take the lead's name" with scenarios {
  play(() => {
    (ann, _) = invited("ann", :engineer)
    expect ann.send(Server.account.rename(Edit.of("ann", "Lead\u{200b}"))) fails e
      and e.message == "Someone else goes by that name."
  })
}

test "disabling or demoting a lead cancels the unused invitations that they sent last"
    with scenarios {
  play(() => {
    ((kim, kim_id), lead) = (invited("kim", :lead), signed_in("lead"))
    lees_code = send_invitation(kim, "lee", :lead)
    accept(send_invitation(kim, "mo", :engineer))
    _ = send_invitation(kim, "pat", :support)
    pats_code = send_invitation(lead, "pat", :support)

    (removing, restoring) = each(
      (Server.people.set_disabled(kim_id, true), Server.people.set_disabled(kim_id, false)),
      (Server.people.set_role(kim_id, :engineer), Server.people.set_role(kim_id, :lead)),
    )
    lead.send(removing)
    expect accept(lees_code) fails e and e.code == "bad-link"
    expect names_listed_for(lead) == ["Lead", "kim", "mo", "pat"]
    expect signed_in("mo").send(Server.account.me()).role is :engineer
    accept(pats_code)

    lead.send(restoring)
    expect accept(lees_code) fails f and f.code == "bad-link"
    accept(send_invitation(lead, "lee", :support))
    expect signed_in("lee").send(Server.account.me()).role is :support
  })
}

test "whoever wins a race to invite and to remove the inviter, no invitation is left"
    with scenarios {
  play(() => {
    ((kim, kim_id), lead) = (invited("kim", :lead), signed_in("lead"))
    removing =
      each(Server.people.set_disabled(kim_id, true), Server.people.set_role(kim_id, :support))
    racers = [(kim, Server.people.invite("lee", "lee@example.com", :lead)), (copy lead, removing)]
    first = each(0..2)
    replies =
      tasks.map_index(2, i => racers[(first + i) % 2].0.post_call(racers[(first + i) % 2].1))
    expect replies[1 - first].status() == 200 and replies[first].status() is 200 | 401 | 403
    expect names_listed_for(lead) == ["Lead", "kim"]
  })
}
