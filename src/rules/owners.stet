// How a measure's owner may change.
part of state

fn owner_rules(before: State, after: State, edit tx: saved_state.Tx) {
  kept_owners = tx.keeps_rule(
    "a measure's owner only changes on the board, by a handover that changes nothing else",
    changes_owners_by_handovers(before, after),
  )
  proved require kept_owners

  kept_active = tx.keeps_rule(
    "a measure is only handed to someone who is active",
    hands_only_to_active(before, after, tx.members),
  )
  proved require kept_active
}

fn changes_owners_by_handovers(before: State, after: State) -> Bool {
  after.measures.all_changes(before.measures, (id, was, is_now) => {
    measure = is_now else return true
    earlier = was else return measure.handed_to is none
    if measure.handed_to == earlier.handed_to { return true }

    to_id = measure.handed_to else return false
    handover = Event.handed_over(earlier.handed_to else earlier.recorded.user_id, to_id)
    earlier.status is :in_place | :ready
      and after.history.get((id, measure.revision))?.event == handover
      and measure == Measure { ..earlier, handed_to: to_id, revision: measure.revision }
  })
}

fn hands_only_to_active(before: State, after: State, accounts: Members) -> Bool {
  after.measures.all_new_values(
    before.measures,
    measure => measure.handed_to,
    handed_to => {
      id = handed_to else return true
      accounts.get(id) is some(member)
        and member.role >= Role.engineer.rank()
        and not member.invited
        and not member.disabled
    },
  )
}
