// When the next Monday mail may be due.
part of state

fn monday_rules(before: State, after: State, edit tx: saved_state.Tx) {
  is_monday_kept = after.mondays.all_changes(before.mondays, (_, _, next) => {
    next is some(due) and tx.now < due <= tx.now + 168h
  })

  kept_monday = tx.keeps_rule("the next Monday mail is never over a week away", is_monday_kept)
  proved require kept_monday
}
