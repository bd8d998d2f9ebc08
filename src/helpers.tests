// What the scenes share. Each of these makes the calls that the page would, from an up-to-date
// screen.
//
// `Server.FILE.NAME(…)` makes such a call. A client's `send` sends it and returns the result, or
// fails as it would on the page. `post_call` returns the whole reply.
import calls { Edit, ExportCall, Seen }
import test_tabs { BrowserTab }
import server/scenarios {
  Checkpoint, TestClient, anonymous, as_user, becomes_true, checkpoint, last_as_reply,
}
import ./account
import ./decisions { Step }
import ./folds
import ./links { Choice, ShownLink }
import ./measures { MeasureDetails }
import ./owners { ShownOwner }
import ./people
import ./problems { ProblemDetails }
import ./reset
import ./roles { Role }
import ./rows { Notice }
import ./summaries { Summary }

// ## People
// Everyone's address is their name at example.com, and everyone has the same password.

// The settings in `play` add a lead, who is `signed_in("lead")`.
pub fn signed_in(name: Str) -> TestClient {
  as_user(name)
    .with_login(anonymous().post_call(Server.account.sign_in(address_of(name), "a-password")))
}

pub fn sign_in_by_form(tab: BrowserTab, name: Str, password: Str) {
  tab.type("Email", address_of(name))
  tab.type("Password", password)
  tab.click("Sign in")
}

// Returns someone who has accepted the lead's invitation and signed in, and their account's id.
pub fn invited(name: Str, role: Role = :support) -> (TestClient, Text) {
  lead = signed_in("lead")
  accept(send_invitation(lead, name, role))
  (signed_in(name), id_of(lead, name))
}

pub fn engineer(name: Str) -> TestClient { invited(name, :engineer).0 }

// Returns the code in their link.
pub fn send_invitation(lead: TestClient, name: Str, role: Role) -> Text {
  since = checkpoint()
  lead.send(Server.people.invite(name, address_of(name), role))
  mailed_code(name, since)
}

// Follows a mailed link, and chooses the password.
pub fn accept(code: Str) {
  anonymous().send(Server.reset.set_password(code, "a-password"))
}

// Returns the code in the newest mail to them, which starts with a link that ends in it.
pub fn mailed_code(name: Str, since: Checkpoint) -> Text {
  to_them: Text = "MAIL {address_of(name)}"
  expect becomes_true(20s, () => not since.outgoing_calls(to_them).is_empty())
  line = copy last_as_reply(since.outgoing_calls(to_them)).body.lines()[0]
  Text(line.cut('#').1 else panic("it has no link"))
}

pub fn id_of(lead: TestClient, name: Str) -> Text {
  everyone = lead.send(Server.people.list())
  copy (everyone.first_where(it => it.email == address_of(name)) else panic("not listed")).id
}

fn address_of(name: Str) -> Text { "{name.lower_ascii()}@example.com" }

// ## Problems and measures

pub fn days(count: Int) -> Duration { 24h * count }

// Returns the problem's id. It began long enough ago that a scene can close it in the past.
pub fn open_problem(who: TestClient, title: Str, ago: Duration = days(100)) -> Text {
  who.send(Server.problems.record(ProblemDetails { title, began: Clock.now() - ago }))
}

pub fn close_problem(who: TestClient, id: Str, ago: Duration? = none) {
  seen = Seen.of(who.send(Server.problems.one(id)).version)
  who.send(Server.problems.close(seen, ago.map(length => Clock.now() - length), ""))
}

pub fn reopen_problem(who: TestClient, id: Str) {
  who.send(Server.problems.reopen(Seen.of(who.send(Server.problems.one(id)).version), ""))
}

// Returns the measure's id.
pub fn record_measure(
  who: TestClient,
  title: Str,
  problem_ids: List<Text>,
  shoppers_cannot: Str = "",
) -> Text {
  notice = if shoppers_cannot.is_empty() { none } else { some(Notice { shoppers_cannot }) }
  details = MeasureDetails { title, area: :payments, notice }
  who.send(Server.measures.record(details, Choice { problem_ids }))
}

// Records a measure, closes its only problem, and returns the measure's id. Unless you say
// otherwise, its recorder does the closing, and it has been left over for three days.
pub fn left_over_measure(
  who: TestClient,
  title: Str,
  shoppers_cannot: Str = "",
  since: Moment? = none,
  closed_by: TestClient? = none,
) -> Text {
  problem = open_problem(who, "An old problem")
  id = record_measure(who, title, [problem], shoppers_cannot: shoppers_cannot)
  ago = if since is some(closing) { Clock.now() - closing } else { days(3) }
  close_problem(closed_by else who, problem, ago: ago)
  id
}

pub fn edit_measure(who: TestClient, id: Str, change: fn(edit MeasureDetails)) {
  saved = who.send(Server.measures.one(id)).details
  var edited = copy saved
  change(edit edited)
  _ = who.send(Server.measures.update(id, Edit.of(saved, edited)))
}

pub fn summary(who: TestClient, id: Str) -> Summary { who.send(Server.measures.one(id)).summary }

pub fn history_of(who: TestClient, id: Str) -> List<Text> {
  who.send(Server.measures.one(id)).history.map(line => Text("{line.who} {line.what}"))
}

// ## Changing a measure
// `deciding` makes the call without sending it, so that a scene can let it go out of date or race
// it against another, and `decide` sends it at once. The other pairs do the same.

pub fn deciding(who: TestClient, id: Str, step: Step, note: Str = "Because.") -> ExportCall<()> {
  Server.decisions.take_step(Seen.of(summary(who, id).version), step, note)
}

pub fn decide(who: TestClient, id: Str, step: Step, note: Str = "Because.") {
  who.send(deciding(who, id, step, note: note))
}

pub fn put_back(who: TestClient, id: Str) {
  decide(who, id, :mark_ready)
  decide(who, id, :put_back)
}

pub fn handing(who: TestClient, id: Str, to_id: Str) -> ExportCall<()> {
  measure = summary(who, id)
  is_active = who.send(Server.owners.active()).has(measure.owner)
  Server.owners.hand_over(Seen.of(ShownOwner { measure: measure.version, is_active }), to_id)
}

pub fn hand_over(who: TestClient, id: Str, to_id: Str) { who.send(handing(who, id, to_id)) }

pub fn folding(who: TestClient, extra_id: Str, kept_id: Str) -> ExportCall<()> {
  Server.folds.fold(Seen.of(summary(who, extra_id).version), Seen.of(summary(who, kept_id).version))
}

pub fn fold(who: TestClient, extra_id: Str, kept_id: Str) {
  who.send(folding(who, extra_id, kept_id))
}

pub fn linking(id: Str, problem_id: Str) -> ExportCall<()> {
  Server.links.add(id, Choice { problem_ids: [problem_id] })
}

pub fn link(who: TestClient, id: Str, problem_id: Str) { who.send(linking(id, problem_id)) }

pub fn unlinking(who: TestClient, id: Str, problem_id: Str) -> ExportCall<()> {
  measure = summary(who, id)
  is_open = measure.reasons.any(reason => reason.id == problem_id and reason.closed_at is none)
  Server.links.remove(Seen.of(ShownLink { measure: measure.version, problem_id, is_open }))
}

pub fn unlink(who: TestClient, id: Str, problem_id: Str) {
  who.send(unlinking(who, id, problem_id))
}
