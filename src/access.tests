import calls { Edit, Seen }
import server/access_test { Customer }
import server/scenarios { Reply, TestClient, anonymous }
import server/two_worlds
import ./account
import ./helpers {
  close_problem, decide, edit_measure, engineer, fold, folding, handing, invited, left_over_measure,
  open_problem, reopen_problem, signed_in,
}
import ./links { Choice }
import ./main { play }
import ./measures { MeasureDetails }
import ./people
import ./rows { Notice, ProblemDetails, Step }
import ./board
import ./owners
import ./shoppers
import ./problems
import ./history

// This finds each export by itself, and fails if a role can use one that isn't listed for it below.
// The whole team works on one board, so its rows are shared.
test "each role can use only its own routes" with scenarios {
  set_time_limit(5m)
  access_test.run(play, set_up_users, [
    :shared("/_calls/account/join"),
    :shared("/_calls/reset/*"),
    :shared("/_calls/problems/*"),
    :shared("/_calls/measures/*"),
    :shared("/_calls/board/*"),
    :shared("/_calls/decisions/*"),
    :shared("/_calls/folds/*"),
    :shared("/_calls/links/*"),
    :shared("/_calls/history/*"),
    :shared("/_calls/owners/*"),
    :shared("/_calls/shoppers/*"),
  ])
}

// This plays a scene twice, changing only a secret, and fails if any route then sends an outsider
// something different.
test "only the lead can tell what someone's email address is" with scenarios {
  set_time_limit(5m)
  two_worlds.run(play, worlds => {
    (lead, (bo, _)) = (signed_in("lead"), invited("bo", :engineer))
    _ = worlds.secretly_either(
      owner: lead,
      outsiders: [bo, anonymous()],
      () => lead.post_call(Server.people.invite("Ann", "ann@example.com", :support)),
      () => lead.post_call(Server.people.invite("Ann", "amy@example.com", :support)),
    )
  })
}

test "support can't tell what a problem is, what was done about it, or what anyone said"
    with scenarios {
  set_time_limit(5m)
  two_worlds.run(play, worlds => {
    (lead, (sam, _)) = (signed_in("lead"), invited("sam", :support))
    _ = worlds.secretly_either(
      owner: lead,
      outsiders: [sam, anonymous()],
      () => fill_board(lead, "fraud checks"),
      () => fill_board(lead, "stock checks"),
    )

    limits = sam.send(Server.shoppers.limits())
    expect (limits.off_now.size, limits.permanent.size, limits.back_on.size) == (4, 1, 1)
    try_hard_calls(lead, outsiders: [sam, anonymous()])
  })
}

// two_worlds can't make up these calls by itself.
fn try_hard_calls(insider: TestClient, outsiders: [TestClient]) {
  closed =
    insider.send(Server.problems.list()).first_where(it => not it.is_open) else panic("none is")
  version = Seen.of(insider.send(Server.problems.one(closed.id)).version)
  handover = handing(
    insider,
    insider.send(Server.board.current()).left_over[0].id,
    insider.send(Server.owners.active())[0].id,
  )
  listed = insider.send(Server.measures.list())
  a_fold = folding(insider, listed[listed.size - 1].id, listed[0].id)
  for outsider in outsiders {
    expect outsider.send(a_fold) fails _
    expect outsider.send(Server.problems.search("fraud", [])) fails _
    expect outsider.send(Server.problems.reopen(version, "")) fails _
    expect outsider.send(handover) fails _
    _ = outsider.post_call(Server.account.rename(Edit.of("sam", "sam")))
  }
}

// Takes a measure to each standing, with `secret` in all that support isn't meant to read. That
// includes a notice's earlier versions, and that of a measure that's folded into another.
fn fill_board(lead: TestClient, secret: Str) -> Reply {
  details = ProblemDetails { title: secret, ticket: secret, description: secret }
  problem = lead.send(Server.problems.record(details))
  version = Seen.of(lead.send(Server.problems.one(problem)).version)
  lead.send(Server.problems.close(version, none, secret))

  paths: List<List<Step>> = [
    [],
    [:mark_ready],
    [:mark_ready, :put_back],
    [:make_permanent],
    [:withdraw, :reinstate],
    [:withdraw],
  ]
  for i, path in paths {
    // The last ends up withdrawn, so even its notice is secret.
    notice = Notice { shoppers_cannot: if i == paths.size - 1 { secret } else { "do thing {i}" } }
    earlier = Notice { shoppers_cannot: secret, advice: secret }
    id = lead.send(recording(secret, earlier, Choice { problem_ids: [problem] }))
    edit_measure(lead, id, it => it.notice = notice)
    for step in path { decide(lead, id, step, note: secret) }
    lead.send(Server.history.add_note(id, secret))
    if path.is_empty() {
      fold(lead, lead.send(recording(secret, earlier, Choice { problem_ids: [problem] })), id)
    }
  }

  still_open = Choice { problem_ids: [], new_problem: secret }
  _ = lead.send(recording(secret, none, still_open))
  switched_off =
    lead.send(recording(secret, Notice { shoppers_cannot: secret, advice: secret }, still_open))
  edit_measure(lead, switched_off, it => it.notice = none)
  lead.post_call(recording(secret, Notice { shoppers_cannot: "use coupons" }, still_open))
}

fn recording(secret: Str, notice: Notice?, choice: Choice) -> calls.ExportCall<Text> {
  details = MeasureDetails { title: secret, area: :other, undo_steps: secret, notice }
  Server.measures.record(details, choice)
}

test "support can't tell that there's a measure which shoppers don't notice" with scenarios {
  set_time_limit(5m)
  two_worlds.run(play, worlds => {
    (ann, (sam, _)) = (engineer("ann"), invited("sam", :support))
    _ = left_over_measure(ann, "Hid PayPal", shoppers_cannot: "pay with PayPal")
    choice = Choice { problem_ids: [], new_problem: "Card testing" }
    _ = worlds.secretly(
      owner: ann,
      outsiders: [sam, anonymous()],
      () => ann.post_call(recording("Tightened fraud checks", none, choice)),
    )

    try_hard_calls(ann, outsiders: [sam, anonymous()])
  })
}

// What support may use comes after `except`, so that a route that's added later is refused too.
const not_for_support = """
  /_calls/* except /_calls/account/* /_calls/reset/* /_calls/session /_calls/sign_out
  /_calls/shoppers/limits
  """

// Someone who isn't signed in can only try to get in.
const not_for_outsiders = """
  /_calls/* except /_calls/account/join /_calls/account/sign_in /_calls/reset/* /_calls/session
  /_calls/sign_out
  """

// This is called for each of two engineers, on one server.
fn set_up_users(name: Str) -> Customer {
  (lead, (engineer, _)) = (signed_in("lead"), invited(name, :engineer))
  ((support, _), (signed_out, _)) = (invited("support-{name}"), invited("old-{name}"))
  expect signed_out.post("/_calls/sign_out", "").status() == 204
  (leaver, leaver_id) = invited("left-{name}", :engineer)
  _ = (left_over_measure(engineer, "{name}'s"), left_over_measure(leaver, "The leaver's"))

  // The test can't make up a reopening that works by itself.
  problem = open_problem(engineer, "{name}'s")
  close_problem(engineer, problem)
  reopen_problem(engineer, problem)

  // `leavers` may go on using what's shared, which is everything here, so they go in `refused`.
  lead.send(Server.people.set_disabled(leaver_id, true))
  Customer {
    people: [engineer],
    staff: [copy lead],
    staff_only: ["/_calls/people/*"],
    refused: [
      (anonymous(), not_for_outsiders),
      (signed_out, not_for_outsiders),
      (leaver, not_for_outsiders),
      (support, not_for_support),
    ],
  }
}
