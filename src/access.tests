import server/access_test { Customer }
import server/scenarios { anonymous }
import server/two_worlds
import ./account { signed_in }
import ./helpers { engineer, left_over_measure }
import ./links { Choice }
import ./main { play }
import ./measures { MeasureDetails }
import ./people { invited }
import ./rows { Notice }

// This finds each export by itself, and fails if a role can use one that isn't listed for it below.
// The whole team works on one board, so its rows are shared.
test "each role can use only its own routes" with scenarios {
  set_time_limit(5m)
  access_test.run(play, set_up_users, [
    :shared("/_calls/account/join"),
    :shared("/_calls/reset/*"),
    :shared("/_calls/problems/*"),
    :shared("/_calls/measures/*"),
    :shared("/_calls/board/*"),
    :shared("/_calls/decisions/*"),
    :shared("/_calls/links/*"),
    :shared("/_calls/history/*"),
    :shared("/_calls/shoppers/*"),
  ])
}

// This plays a scene twice, changing only a secret, and fails if any route then sends an outsider
// something different.
test "only the lead can tell what someone's email address is" with scenarios {
  set_time_limit(5m)
  two_worlds.run(play, worlds => {
    (lead, (bo, _)) = (signed_in("lead"), invited("bo", :engineer))
    _ = worlds.secretly_either(
      owner: lead,
      outsiders: [bo, anonymous()],
      () => lead.post_call(Server.people.invite("Ann", "ann@example.com", :support)),
      () => lead.post_call(Server.people.invite("Ann", "amy@example.com", :support)),
    )
  })
}

test "support can't tell what a problem is, what was done about it, or how to undo that"
    with scenarios {
  set_time_limit(5m)
  two_worlds.run(play, worlds => {
    (ann, (sam, _)) = (engineer("ann"), invited("sam", :support))
    _ = worlds.secretly_either(
      owner: ann,
      outsiders: [sam, anonymous()],
      () => ann.post_call(recording_secret("fraud checks")),
      () => ann.post_call(recording_secret("stock checks")),
    )
  })
}

// Records a measure and its problem, with `secret` in all that support isn't meant to read.
fn recording_secret(secret: Str) -> calls.ExportCall<Text> {
  notice = Notice { shoppers_cannot: "use coupons" }
  details = MeasureDetails { title: secret, area: :other, undo_steps: secret, notice }
  Server.measures.record(details, Choice { problem_ids: [], new_problem: secret })
}

// What support may use comes after `except`, so that a route that's added later is refused too.
const not_for_support = """
  /_calls/* except /_calls/account/* /_calls/reset/* /_calls/session /_calls/sign_out
  /_calls/shoppers/limits
  """

// This is called for each of two engineers, on one server.
fn set_up_users(name: Str) -> Customer {
  (lead, (engineer, _)) = (signed_in("lead"), invited(name, :engineer))
  ((support, _), (signed_out, _)) = (invited("support-{name}"), invited("old-{name}"))
  expect signed_out.post("/_calls/sign_out", "").status() == 204
  (leaver, leaver_id) = invited("left-{name}", :engineer)
  _ = (left_over_measure(engineer, "{name}'s"), left_over_measure(leaver, "The leaver's"))
  Customer {
    people: [engineer],
    staff: [copy lead],
    staff_only: ["/_calls/people/*"],
    refused: [(signed_out, "/_calls/account/me"), (support, not_for_support)],
    leavers: [(leaver, lead.new_call(Server.people.set_disabled(leaver_id, true)))],
  }
}
