// The rules that every change has to follow. Each is tested as a change is saved, and a
// `proved require` shows that no mutation can break it, including any that's added later.
part of state

pub State is saved_state.Stored {
  keeps_members = true
  keeps_jobs = true
  staff_role = Role.lead.rank()

  fn rules(before: State, after: State, edit tx: saved_state.Tx) {
    // A new table won't compile until it's listed here, as a reminder to give it rules.
    State { names, problems, measures, history } = after
    is_lead = tx.role >= Role.lead.rank()

    only_own_name = names.all_changes(before.names, (id, _, _) => id == tx.user_id)
    tx.guard_rule("only the lead sets someone else's name", is_lead or only_own_name)

    is_board_unchanged = problems.all_changes(before.problems, (_, _, _) => false)
      and measures.all_changes(before.measures, (_, _, _) => false)
      and history.all_changes(before.history, (_, _, _) => false)
    kept_engineers_only = tx.keeps_rule(
      "support changes nothing on the board",
      tx.role >= Role.engineer.rank() or is_board_unchanged,
    )
    proved require kept_engineers_only

    is_closed_in_past = problems.all_new_values(
      before.problems,
      problem => problem.closed_at,
      closed_at => (closed_at else tx.now) <= tx.now,
    )
    kept_past = tx.keeps_rule("no problem is closed at a time that hasn't come", is_closed_in_past)
    proved require kept_past

    kept_rows = tx.keeps_rule("nothing is deleted", deletes_nothing(before, after))
    proved require kept_rows

    kept_record = tx.keeps_rule("every change goes in the history", records_changes(before, after))
    proved require kept_record

    is_only_added_to = history.all_old_rows(before.history, _ => false)
      and history.all_new_values(
        before.history,
        entry => entry.stamp.user_id,
        id => id == tx.user_id,
      )
    kept_history = tx.keeps_rule("history is only added to, in one's own name", is_only_added_to)
    proved require kept_history
  }

  // These run after every change too, and a new release tests them on all the rows that it finds.
  fn invariants(before: State, after: State, edit checks: saved_state.Checks) {
    links_exist = after.measures.all_new_values(
      before.measures,
      measure => measure.links,
      links => links.all(link => after.problems.has(link.problem_id)),
    )
    checks.guard_rule("a measure's problems exist", links_exist)
  }
}

fn deletes_nothing(before: State, after: State) -> Bool {
  after.problems.all_changes(before.problems, (_, _, problem) => problem is not none)
    and after.measures.all_changes(before.measures, (_, _, measure) => measure is not none)
}

fn records_changes(before: State, after: State) -> Bool {
  after.problems.all_changes(before.problems, (id, _, _) => has_new_entry(before, after, id))
    and after.measures.all_changes(before.measures, (id, _, _) => has_new_entry(before, after, id))
}

fn has_new_entry(before: State, after: State, id: Str) -> Bool {
  after.history.count_under(id) > before.history.count_under(id)
}
