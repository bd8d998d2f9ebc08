// What may happen to the links between a measure and its problems.
part of state

fn link_rules(before: State, after: State, edit tx: saved_state.Tx) {
  is_lead = tx.role >= Role.lead.rank()
  own_stamp = Stamp { user_id: tx.user_id, at: tx.now }

  kept_links = tx.keeps_rule(
    "a measure's links only change while it's on the board",
    relinks_only_on_board(before, after),
  )
  proved require kept_links

  kept_open_links = tx.keeps_rule(
    "only the lead, or whoever linked it, takes an open problem off a measure",
    is_lead or unlinks_only_own_or_closed(before, after, tx.user_id),
  )
  proved require kept_open_links

  kept_new_links = tx.keeps_rule(
    "a new link is to a problem that exists, and in one's own name",
    adds_sound_links(before, after, own_stamp),
  )
  proved require kept_new_links

  kept_old_links = tx.keeps_rule(
    "a measure only loses a problem by an unlinking in its history",
    loses_only_unlinked(before, after),
  )
  proved require kept_old_links
}

// Nor can the change that takes a measure off the board drop an open problem on the way.
fn relinks_only_on_board(before: State, after: State) -> Bool {
  after.measures.all_changes(before.measures, (_, was, is_now) => {
    (some(earlier), some(measure)) = (was, is_now) else return true
    measure.links == earlier.links
      or (earlier.status is :in_place | :ready and measure.status is :in_place | :ready)
  })
}

// The problem has to be closed on both sides, so a change can't close or reopen it on the way.
fn unlinks_only_own_or_closed(before: State, after: State, user_id: Str) -> Bool {
  after.measures.all_changes(before.measures, (_, was, is_now) => {
    (some(earlier), some(measure)) = (was, is_now) else return true
    earlier.links.all(link => {
      measure.links.has(link)
        or link.made.user_id == user_id
        or (before.is_closed(link.problem_id) and after.is_closed(link.problem_id))
    })
  })
}

fn adds_sound_links(before: State, after: State, own_stamp: Stamp) -> Bool {
  after.measures.all_changes(before.measures, (_, was, is_now) => {
    measure = is_now else return true
    measure.links.all(link => {
      is_old = was is some(earlier) and earlier.links.has(link)
      is_old or (link.made == own_stamp and after.problems.has(link.problem_id))
    })
  })
}

// A measure that lost an open problem unseen would be offered for undoing while it's still needed.
fn loses_only_unlinked(before: State, after: State) -> Bool {
  after.measures.all_changes(before.measures, (id, was, is_now) => {
    (some(earlier), some(measure)) = (was, is_now) else return true
    earlier.links.all(link => {
      measure.links.has(link) or adds_event(before, after, id, :unlinked(link.problem_id))
    })
  })
}

fn adds_event(before: State, after: State, id: Str, event: Event) -> Bool {
  not after.history.all_changes(
    before.history,
    (key, _, entry) => key.0 != id or entry?.event != event,
  )
}

// For `State.invariants`, in rules.stet.
fn links_exist(before: State, after: State) -> Bool {
  after.measures.all_new_values(
    before.measures,
    measure => measure.links,
    links => links.all(link => after.problems.has(link.problem_id)),
  )
}
