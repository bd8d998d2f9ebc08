import test_tabs { css, open_tab }
import server/scenarios { Reply, anonymous, checkpoint, consistently }
import ./helpers { invited, sign_in_by_form, signed_in }
import ./inboxes { watch_mail }
import ./main { play }
import ./reset

fn post_join(name: Str, code: Text?) -> Reply {
  anonymous().post_call(Server.account.join(name, "{name}@example.com", "a-password", code))
}

test "signing in takes the right password, which its owner can change" with scenarios, test_tabs {
  play(() => {
    (_, tab) = (invited("ann"), open_tab("/"))
    sign_in_by_form(tab, "ann", "a-wrong-one")
    expect tab.is_visible("Those details don't match an account.")
    sign_in_by_form(tab, "ann", "a-password")
    tab.visit("/account")
    tab.type("Current password", "a-password")
    tab.type("New password", "another-password")
    tab.click("Change password")
    expect tab.is_visible("Your password has been changed.")
  })
}

test "nobody joins without an invitation" with scenarios {
  play(() => {
    since = checkpoint()
    expect post_join("bo", each(none, some(Text("123456")))).contains("You need an invitation")
    anonymous().send(Server.reset.send_link("bo@example.com"))
    expect consistently(1m, () => since.outgoing_calls("MAIL bo@example.com").is_empty())
    expect anonymous().send(Server.account.sign_in("bo@example.com", "a-password")) fails _
  })
}

test "a visitor is told to ask for an invitation, and a call to join mails nobody"
    with scenarios, test_tabs {
  play(() => {
    var mail = watch_mail()
    tab = open_tab("/")
    expect tab.is_visible("New here? Ask the checkout team's lead for an invitation.")
    expect tab.texts(css("button, a")) == ["Sign in", "Forgot your password?"]

    body = `{"name": "Cy", "email": "cy@example.com", "password": "a-password"}`
    reply = anonymous().post("/_calls/account/join", body)
    expect reply.status() == 403 and reply.contains("You need an invitation to join.")
    expect mail.read() == []
  })
}

test "the first lead gives themselves a name, but not a colleague's" with scenarios, test_tabs {
  play(() => {
    lead = signed_in("lead")
    tab = lead.open_tab("/account")
    _ = invited("ann")
    tab.type("Your name", "ANN")
    tab.click("Change name")
    expect tab.is_visible("Someone else goes by that name.")
    tab.type("Your name", "Marta")
    tab.click("Change name")
    expect lead.send(Server.account.me()).name == "Marta"
  })
}
