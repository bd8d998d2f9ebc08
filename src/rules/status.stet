// How a measure's status may change, and who may change it.
part of state

fn status_rules(before: State, after: State, edit tx: saved_state.Tx) {
  is_lead = tx.role >= Role.lead.rank()
  own_stamp = Stamp { user_id: tx.user_id, at: tx.now }

  kept_permanent = tx.keeps_rule(
    "only the lead makes a measure permanent, or changes one that is",
    is_lead or leaves_permanent_alone(before, after),
  )
  proved require kept_permanent

  kept_withdrawal = tx.keeps_rule(
    "only the lead withdraws someone else's measure",
    is_lead or withdraws_only_own(before, after, tx.user_id),
  )
  proved require kept_withdrawal

  kept_left_over = tx.keeps_rule(
    "a left-over measure leaves the board only by being put back, or by the lead's decision",
    is_lead or clears_left_over_only_by_putting_back(before, after),
  )
  proved require kept_left_over

  kept_while_needed = tx.keeps_rule(
    "a measure isn't marked ready, put back or made permanent while a problem is open",
    decides_only_left_over(before, after),
  )
  proved require kept_while_needed

  kept_order = tx.keeps_rule(
    "a measure is marked ready before it's put back",
    puts_back_only_ready(before, after),
  )
  proved require kept_order

  kept_steps = tx.keeps_rule(
    "a measure's status changes by a step or a fold in its history, in one's own name",
    changes_status_by_steps(before, after, own_stamp),
  )
  proved require kept_steps

  kept_reasons = tx.keeps_rule(
    "making a measure permanent or withdrawing it takes a reason",
    gives_reasons(before, after),
  )
  proved require kept_reasons
}

fn leaves_permanent_alone(before: State, after: State) -> Bool {
  after.measures.all_changes(before.measures, (_, was, is_now) => {
    was?.status != :permanent and is_now?.status != :permanent
  })
}

fn withdraws_only_own(before: State, after: State, user_id: Str) -> Bool {
  after.measures.all_changes(before.measures, (_, was, is_now) => {
    is_now?.status != :withdrawn or was?.status == :withdrawn or was?.recorded.user_id == user_id
  })
}

fn clears_left_over_only_by_putting_back(before: State, after: State) -> Bool {
  after.measures.all_changes(before.measures, (_, was, is_now) => {
    (some(earlier), some(measure)) = (was, is_now) else return true
    was_left_over = earlier.status is :in_place | :ready and before.are_all_closed(earlier.links)
    not was_left_over or measure.status is :in_place | :ready | :put_back
  })
}

fn decides_only_left_over(before: State, after: State) -> Bool {
  after.measures.all_changes(before.measures, (_, was, is_now) => {
    measure = is_now else return true
    is_decided = measure.status is :ready | :put_back | :permanent and was?.status != measure.status
    not is_decided or after.are_all_closed(measure.links)
  })
}

fn puts_back_only_ready(before: State, after: State) -> Bool {
  after.measures.all_changes(before.measures, (_, was, is_now) => {
    is_now?.status != :put_back or was?.status == :ready or was?.status == :put_back
  })
}

// So nothing else, such as reopening a problem, brings back a measure that has left the board.
fn changes_status_by_steps(before: State, after: State, own_stamp: Stamp) -> Bool {
  after.measures.all_changes(before.measures, (id, was, is_now) => {
    measure = is_now else return true
    earlier = was else return measure.status is :in_place and measure.decision is none
    if measure.status == earlier.status { return measure.decision == earlier.decision }

    entry = after.history.get((id, measure.revision)) else return false
    match entry.event {
      :step(step) => leads_to(step, measure.status)
        and measure.decision == Decision { stamp: own_stamp, note: entry.note }
      :folded_into(kept_id) => measure.status is :withdrawn
        and measure.decision == Decision { stamp: own_stamp, note: "", folded_into: kept_id }
      :needed_again(_) =>
        earlier.status is :ready and measure.status is :in_place and measure.decision is none
      else => false
    }
  })
}

// This doesn't ask steps.stet, for the same reason as `are_all_closed`.
table leads_to(step: Step, status: Status) -> Bool {
  :mark_ready           | :ready     => true
  :put_back             | :put_back  => true
  :make_permanent       | :permanent => true
  :withdraw             | :withdrawn => true
  :unmark or :reinstate | :in_place  => true
  _                     | _          => false
}

// A fold's reason is the measure that was kept.
fn gives_reasons(before: State, after: State) -> Bool {
  after.measures.all_new_values(
    before.measures,
    measure => (measure.status, measure.decision),
    ((status, decision)) => status is not :permanent | :withdrawn
      or (decision is some(made) and not made.note.is_blank())
      or (status is :withdrawn and decision?.folded_into is not none),
  )
}

// For `State.invariants`, in rules.stet. This can be broken from either side: by marking or linking
// a measure, or by reopening a problem.
fn keeps_ready_safe(before: State, after: State) -> Bool {
  after.measures.all_new_values(
    before.measures,
    measure => (measure.status, measure.links),
    ((status, links)) => status is not :ready or after.are_all_closed(links),
  )
    and after.problems.all_changes(before.problems, (_, was, is_now) => {
      is_reopened = was?.closed_at is not none and is_now?.closed_at is none
      not is_reopened or after.are_all_ready_safe()
    })
}

fn State.are_all_ready_safe(self) -> Bool {
  @measures.all()
    .values()
    .all(measure => measure.status is not :ready or @are_all_closed(measure.links))
}
