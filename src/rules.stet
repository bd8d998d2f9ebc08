// The rules that every change has to follow. Each is tested as a change is saved, and a
// `proved require` shows that no mutation can break it, including any that's added later.
//
// Each subject has a file in rules/, with its rules, their helpers in the same order, and its tests
// beside it. This file runs them all.
part of state

pub State is saved_state.Stored {
  keeps_members = true
  keeps_jobs = true
  staff_role = Role.lead.rank()

  // If a change breaks several, the first is the one that's reported.
  fn rules(before: State, after: State, edit tx: saved_state.Tx) {
    // A new table won't compile until it's listed here, as a reminder to give it rules.
    State { names: _, invited_by: _, problems, measures, history, mondays: _ } = after

    // This covers every subject. It also has to stay here, since only a function with a
    // `proved require` of its own passes on those below for each mutation to prove.
    is_board_unchanged = problems.all_changes(before.problems, (_, _, _) => false)
      and measures.all_changes(before.measures, (_, _, _) => false)
      and history.all_changes(before.history, (_, _, _) => false)
    kept_engineers_only = tx.keeps_rule(
      "support changes nothing on the board",
      tx.role >= Role.engineer.rank() or is_board_unchanged,
    )
    proved require kept_engineers_only

    people_rules(before, after, edit tx)
    status_rules(before, after, edit tx)
    record_rules(before, after, edit tx)
    closing_rules(before, after, edit tx)
    link_rules(before, after, edit tx)
    owner_rules(before, after, edit tx)
    fold_rules(before, after, edit tx)
    monday_rules(before, after, edit tx)
  }

  // These run after every change too, and a new release tests them on all the rows that it finds.
  fn invariants(before: State, after: State, edit checks: saved_state.Checks) {
    checks.guard_rule("a measure's problems exist", links_exist(before, after))

    kept_ready = checks.keeps_rule(
      "a measure that's marked ready has no open problem",
      keeps_ready_safe(before, after),
    )
    proved require kept_ready
  }
}

// The mutations don't use these, so one slip can't change both them and the rules that check them.
fn State.are_all_closed(self, links: [Link]) -> Bool {
  links.all(link => @is_closed(link.problem_id))
}

fn State.is_closed(self, problem_id: Str) -> Bool {
  @problems.get(problem_id) is some(problem) and problem.closed_at is not none
}
