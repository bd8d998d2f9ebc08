// The rules that every change has to follow. Each is tested as a change is saved, and a
// `proved require` shows that no mutation can break it, including any that's added later.
part of state

pub State is saved_state.Stored {
  keeps_members = true
  keeps_jobs = true
  staff_role = Role.lead.rank()

  fn rules(before: State, after: State, edit tx: saved_state.Tx) {
    // A new table won't compile until it's listed here, as a reminder to give it rules.
    State { names, problems } = after
    is_lead = tx.role >= Role.lead.rank()

    only_own_name = names.all_changes(before.names, (id, _, _) => id == tx.user_id)
    tx.guard_rule("only the lead sets someone else's name", is_lead or only_own_name)

    is_board_unchanged = problems.all_changes(before.problems, (_, _, _) => false)
    kept_engineers_only = tx.keeps_rule(
      "support changes nothing on the board",
      tx.role >= Role.engineer.rank() or is_board_unchanged,
    )
    proved require kept_engineers_only
  }
}
