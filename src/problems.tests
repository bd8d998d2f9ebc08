import test_tabs { css }
import server/scenarios { anonymous, kill, start }
import ./main { play }
import ./people { invited }

test "a problem is recorded once, even if it's sent again after a crash" with scenarios {
  play(() => {
    (ann, _) = invited("ann", :engineer)
    same_call = ann.with_header("idempotency-key", "k1")
    recording = Server.problems.record(ProblemDetails { title: "PayPal is down" })
    id = same_call.send(recording)
    kill()
    start([])
    expect same_call.send(recording) == id
    expect ann.send(Server.problems.list()).size == 1
    expect anonymous().send(Server.problems.list()) fails e and e.kind is :signed_out
  })
}

test "a problem is recorded from the page, but not with an impossible date"
    with scenarios, test_tabs {
  play(() => {
    tab = invited("ann", :engineer).0.open_tab("/problems")
    expect tab.is_visible("No problems have been recorded.")
    tab.click("Record a problem")
    tab.type("What's wrong?", "PayPal is down")
    tab.type("Began, if not just now", "2027-03-02T08:00")
    tab.click("Record it")
    expect tab.is_visible("That time hasn't come yet.")
    tab.type("Began, if not just now", "1027-02-27T08:00")
    tab.click("Record it")
    expect tab.is_visible("That's too long ago. Check the year.")
    tab.type("Began, if not just now", "2027-02-27T08:00")
    tab.click("Record it")
    expect tab.has_text(css("tbody tr", showing: "PayPal is down"), "Feb 27, 2027")
  })
}
