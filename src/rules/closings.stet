// When a problem may be closed, and how its closing may change.
part of state

fn closing_rules(before: State, after: State, edit tx: saved_state.Tx) {
  is_closed_in_past = after.problems.all_new_values(
    before.problems,
    problem => problem.closed_at,
    closed_at => (closed_at else tx.now) <= tx.now,
  )
  kept_past = tx.keeps_rule("no problem is closed at a time that hasn't come", is_closed_in_past)
  proved require kept_past

  ends_after_beginning = after.problems.all_new_values(
    before.problems,
    problem => (problem.details.began else problem.recorded.at, problem.closed_at),
    ((began, closed_at)) => began <= (closed_at else began),
  )
  kept_length = tx.keeps_rule("no problem ends before it began", ends_after_beginning)
  proved require kept_length

  kept_closings = tx.keeps_rule(
    "a closing only changes by closing or reopening, as the problem's history says",
    records_closings(before, after),
  )
  proved require kept_closings
}

// A measure's days are counted from these, so moving one unseen would hide how long it has
// lingered.
fn records_closings(before: State, after: State) -> Bool {
  after.problems.all_changes(before.problems, (id, was, is_now) => {
    problem = is_now else return true
    event = after.history.get((id, problem.revision))?.event
    match (was?.closed_at, problem.closed_at) {
      (none, some(ended)) => event == Event.closed(ended)
      (some(_), none) => event == Event.reopened
      (earlier, later) => earlier == later
    }
  })
}
