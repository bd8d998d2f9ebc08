// old_data/ is a store that the release before owners saved in January 2027. Ann recorded A, whose
// problem ended on the 1st, and the lead recorded B, whose problem is still open.
import test_tabs
import server/scenarios { TestClient, anonymous, checkpoint, kill, move_clock, start }
import ./account
import ./helpers { accept, days, left_over_measure, mailed_code, signed_in }
import ./inboxes { watch_mail }
import ./main { play }
import ./measures
import ./reset

const old_data = embed "old_data/"

// In this store, from before such names were refused, Bo's is "Marta" written backward.
const old_name = embed "old_name/"

// A password that was hashed outside a scene doesn't work in one.
fn signed_in_afresh(name: Str) -> TestClient {
  since = checkpoint()
  anonymous().send(Server.reset.send_link("{name}@example.com"))
  accept(mailed_code(name, since))
  signed_in(name)
}

test "saved measures are owned by their recorders, and nobody is mailed until a Monday has come"
    with scenarios {
  play(() => {
    kill()
    for (name, contents) in old_data { scenarios.write_file("old/{name}", contents) }
    var mail = watch_mail()
    start(["DATA=old"])
    expect mail.read() == []

    expect signed_in_afresh("ann").send(Server.measures.list()).map(it => (it.title, it.owner.name))
      == [("A", "Ann"), ("B", "Lead")]

    // The first Monday counts even if the server is down for it.
    mail = watch_mail()
    kill()
    move_clock(days(9))
    start([])
    expect mail.read() == [
      "ann, Monday: A (68 days)",
      "lead, Monday: B (“Fraud” began 129 days ago); A (68 days, Owner: Ann)",
    ]
  })
}

test "a saved name that would now be refused stays until its owner changes it"
    with scenarios, test_tabs {
  play(() => {
    kill()
    for (name, contents) in old_name { scenarios.write_file("old/{name}", contents) }
    start(["DATA=old"])
    bo = signed_in_afresh("bo")
    _ = left_over_measure(bo, "A")
    expect bo.send(Server.account.me()).name == "\u{202e}atraM\u{202c}"

    tab = bo.open_tab("/account")
    tab.type("Your name", "Bo")
    tab.click("Change name")
    expect bo.send(Server.account.me()).name == "Bo"
  })
}
