// Hands a measure to Kim, lets `forge` change it further, and returns the rule that's broken.
fn broken_by_handing(id: Str, from_id: Str, forge: fn(edit Measure)) -> Text {
  var handed = sample().measures.get(id) else measure(["closed"])
  handed.handed_to = "kim"
  forge(edit handed)
  event = Event.handed_over(from_id, "kim")
  broken_rule(:lead, db => force_measure(edit db, id, handed, event: event))
}

// Kim has no account, so a handover that keeps this rule breaks the next.
test "a measure's owner only changes on the board, by a handover that changes nothing else" {
  rule = "a measure's owner only changes on the board, by a handover that changes nothing else"
  expect broken_by_handing(each("left over", "ready", "needed"), "ann", _ => {}) == active_rule
  expect broken_by_handing("bo's", "bo", _ => {}) == active_rule
  expect broken_by_handing("bo's", "ann", _ => {}) == rule
  expect broken_by_handing("left over", "ann", it => it.handed_to = "bo") == rule
  expect broken_by_handing("left over", "ann", it => it.links = measure(["closed", "open"]).links)
    == rule
  for id in ["new", "put back", "permanent", "withdrawn"] {
    expect broken_by_handing(id, "ann", _ => {}) == rule
  }
}

const active_rule = "a measure is only handed to someone who is active"

test "a measure is only handed to someone who is active" {
  var tx = saved_state.fake_tx("ann", now, Role.lead.rank()), after = sample()
  kim = members.add_account(edit tx, "kim@example.com", members.no_password(), database).id
  members.set_role(edit tx, kim, Role.engineer.rank(), members.allowed_by_app(), database)
  handed = Measure { ..measure(["closed"]), handed_to: kim }
  force_measure(edit after, "left over", handed, event: Event.handed_over("ann", kim))
  saved_state.run_rules(sample(), after, edit tx)
  expect tx.broken_rule.map(rule => "{rule.text()}") == some(Text(active_rule))
}
