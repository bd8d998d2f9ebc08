// What may happen to names and invitations.
part of state

fn people_rules(before: State, after: State, edit tx: saved_state.Tx) {
  is_lead = tx.role >= Role.lead.rank()

  only_own_name = after.names.all_changes(before.names, (id, _, _) => id == tx.user_id)
  kept_names = tx.keeps_rule("only the lead sets someone else's name", is_lead or only_own_name)
  proved require kept_names

  kept_apart = tx.keeps_rule(
    "nobody is given a name that reads like someone else's",
    gives_distinct_names(before, after),
  )
  proved require kept_apart

  kept_plain = tx.keeps_rule(
    "nobody is given a name that shows nothing, or has a control or direction character",
    after.names.all_new_values(before.names, name => name, name => reading.flaw_in(name) is none),
  )
  proved require kept_plain

  only_own_invitations = after.invited_by.all_new_values(
    before.invited_by,
    sender => sender,
    sender => sender == tx.user_id,
  )
  kept_senders = tx.keeps_rule("an invitation is sent in one's own name", only_own_invitations)
  proved require kept_senders

  // This one is only tested, since a rule can't see the accounts as they were before the change.
  tx.guard_rule(
    "an unused invitation's sender is still a lead",
    has_no_orphaned_invitation(after, tx.members),
  )
}

fn gives_distinct_names(before: State, after: State) -> Bool {
  after.names.all_changes(before.names, (id, was, is_now) => {
    name = is_now else return true
    was == name or after.names.all()
      .to_list()
      .all(((other_id, other)) => { other_id == id or reading.key(other) != reading.key(name) })
  })
}

// This reads every row, since a rule isn't told which accounts have changed.
fn has_no_orphaned_invitation(db: State, accounts: Members) -> Bool {
  db.invited_by.all().to_list().all(((id, sender_id)) => {
    accounts.get(id)?.invited != true
      or (accounts.get(sender_id) is some(sender)
        and sender.role >= Role.lead.rank()
        and not sender.disabled)
  })
}
