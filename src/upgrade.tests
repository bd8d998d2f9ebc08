// old_data/ is a store that the release before owners saved in January 2027. Ann recorded A, whose
// problem ended on the 1st, and the lead recorded B, whose problem is still open.
import server/scenarios { anonymous, checkpoint, kill, move_clock, start }
import ./account { mailed_code, signed_in }
import ./helpers { days }
import ./inboxes { watch_mail }
import ./main { play }
import ./measures
import ./reset

const old_data = embed "old_data/"

test "saved measures are owned by their recorders, and nobody is mailed until a Monday has come"
    with scenarios {
  play(() => {
    kill()
    for (name, contents) in old_data { scenarios.write_file("old/{name}", contents) }
    var mail = watch_mail()
    start(["DATA=old"])
    expect mail.read() == []

    // A password that was hashed outside a scene doesn't work in one.
    since = checkpoint()
    anonymous().send(Server.reset.send_link("ann@example.com"))
    anonymous().send(Server.reset.set_password(mailed_code("ann", since), "a-password"))
    expect signed_in("ann").send(Server.measures.list()).map(it => (it.title, it.owner.name))
      == [("A", "Ann"), ("B", "Lead")]

    // The first Monday counts even if the server is down for it.
    mail = watch_mail()
    kill()
    move_clock(days(9))
    start([])
    expect mail.read() == [
      "ann, Monday: A (68 days)",
      "lead, Monday: B (“Fraud” began 129 days ago); A (68 days, Owner: Ann)",
    ]
  })
}
