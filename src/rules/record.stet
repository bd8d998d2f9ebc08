// What keeps the record true: who recorded each row, what's written on it, and its history.
part of state

fn record_rules(before: State, after: State, edit tx: saved_state.Tx) {
  own_stamp = Stamp { user_id: tx.user_id, at: tx.now }

  // Otherwise an engineer could make a colleague's measure their own, and then withdraw it.
  kept_recorder = tx.keeps_rule(
    "a problem or a measure is recorded in one's own name, which never changes",
    keeps_recorders(before, after, own_stamp),
  )
  proved require kept_recorder

  kept_starts = tx.keeps_rule(
    "a measure's start isn't moved to after it left the board",
    moves_no_start_past_end(before, after),
  )
  proved require kept_starts

  kept_rows = tx.keeps_rule("nothing is deleted", deletes_nothing(before, after))
  proved require kept_rows

  kept_record = tx.keeps_rule("every change goes in the history", records_changes(before, after))
  proved require kept_record

  is_only_added_to = after.history.all_old_rows(before.history, _ => false)
    and after.history.all_new_values(
      before.history,
      entry => entry.stamp,
      stamp => stamp == own_stamp,
    )
  kept_history = tx.keeps_rule("history is only added to, in one's own name", is_only_added_to)
  proved require kept_history

  kept_versions = tx.keeps_rule(
    "an edit's entry in the history has all that was written, before and after",
    keeps_earlier_versions(before, after),
  )
  proved require kept_versions
}

fn keeps_recorders(before: State, after: State, own_stamp: Stamp) -> Bool {
  after.problems.all_changes(before.problems, (_, was, is_now) => {
    problem = is_now else return true
    problem.recorded == (was?.recorded else own_stamp)
  })
    and after.measures.all_changes(before.measures, (_, was, is_now) => {
      measure = is_now else return true
      measure.recorded == (was?.recorded else own_stamp)
    })
}

// An earlier release may have saved such a start, and that measure can still be changed otherwise.
fn moves_no_start_past_end(before: State, after: State) -> Bool {
  after.measures.all_changes(before.measures, (_, was, is_now) => {
    (some(earlier), some(measure)) = (was, is_now) else return true
    start = measure.details.since else measure.recorded.at
    start == (earlier.details.since else earlier.recorded.at)
      or measure.status is :in_place | :ready
      or start <= (measure.decision?.stamp.at else start)
  })
}

fn deletes_nothing(before: State, after: State) -> Bool {
  after.problems.all_changes(before.problems, (_, _, problem) => problem is not none)
    and after.measures.all_changes(before.measures, (_, _, measure) => measure is not none)
}

fn records_changes(before: State, after: State) -> Bool {
  after.problems.all_changes(before.problems, (id, _, problem) => {
    is_new_entry(before, after, id, problem?.revision else "")
  })
    and after.measures.all_changes(before.measures, (id, _, measure) => {
      is_new_entry(before, after, id, measure?.revision else "")
    })
}

fn is_new_entry(before: State, after: State, id: Str, entry_id: Str) -> Bool {
  after.history.has((id, entry_id)) and not before.history.has((id, entry_id))
}

fn keeps_earlier_versions(before: State, after: State) -> Bool {
  after.problems.all_changes(before.problems, (id, was, is_now) => {
    (some(earlier), some(problem)) = (was, is_now) else return true
    event = after.history.get((id, problem.revision))?.event
    problem.details == earlier.details
      or event == Event.edited_problem(earlier.details, problem.details)
  })
    and after.measures.all_changes(before.measures, (id, was, is_now) => {
      (some(earlier), some(measure)) = (was, is_now) else return true
      event = after.history.get((id, measure.revision))?.event
      measure.details == earlier.details
        or event == Event.edited_measure(earlier.details, measure.details)
    })
}
