// The rules that every change has to follow. Each is tested as a change is saved, and a
// `proved require` shows that no mutation can break it, including any that's added later.
part of state

pub State is saved_state.Stored {
  keeps_members = true
  keeps_jobs = true
  staff_role = Role.lead.rank()

  fn rules(before: State, after: State, edit tx: saved_state.Tx) {
    // A new table won't compile until it's listed here, as a reminder to give it rules.
    State { names, invited_by, problems, measures, history, mondays } = after
    is_lead = tx.role >= Role.lead.rank()
    own_stamp = Stamp { user_id: tx.user_id, at: tx.now }

    only_own_name = names.all_changes(before.names, (id, _, _) => id == tx.user_id)
    kept_names = tx.keeps_rule("only the lead sets someone else's name", is_lead or only_own_name)
    proved require kept_names

    kept_apart = tx.keeps_rule(
      "nobody is given a name that reads like someone else's",
      gives_distinct_names(before, after),
    )
    proved require kept_apart

    kept_plain = tx.keeps_rule(
      "nobody is given a name that shows nothing, or has a control or direction character",
      names.all_new_values(before.names, name => name, name => reading.flaw_in(name) is none),
    )
    proved require kept_plain

    only_own_invitations =
      invited_by.all_new_values(before.invited_by, sender => sender, sender => sender == tx.user_id)
    kept_senders = tx.keeps_rule("an invitation is sent in one's own name", only_own_invitations)
    proved require kept_senders

    // This one is only tested, since a rule can't see the accounts as they were before the change.
    tx.guard_rule(
      "an unused invitation's sender is still a lead",
      has_no_orphaned_invitation(after, tx.members),
    )

    is_board_unchanged = problems.all_changes(before.problems, (_, _, _) => false)
      and measures.all_changes(before.measures, (_, _, _) => false)
      and history.all_changes(before.history, (_, _, _) => false)
    kept_engineers_only = tx.keeps_rule(
      "support changes nothing on the board",
      tx.role >= Role.engineer.rank() or is_board_unchanged,
    )
    proved require kept_engineers_only

    kept_permanent = tx.keeps_rule(
      "only the lead makes a measure permanent, or changes one that is",
      is_lead or leaves_permanent_alone(before, after),
    )
    proved require kept_permanent

    kept_withdrawal = tx.keeps_rule(
      "only the lead withdraws someone else's measure",
      is_lead or withdraws_only_own(before, after, tx.user_id),
    )
    proved require kept_withdrawal

    kept_left_over = tx.keeps_rule(
      "a left-over measure leaves the board only by being put back, or by the lead's decision",
      is_lead or clears_left_over_only_by_putting_back(before, after),
    )
    proved require kept_left_over

    // Otherwise an engineer could make a colleague's measure their own, and then withdraw it.
    kept_recorder = tx.keeps_rule(
      "a problem or a measure is recorded in one's own name, which never changes",
      keeps_recorders(before, after, own_stamp),
    )
    proved require kept_recorder

    kept_links = tx.keeps_rule(
      "a measure's links only change while it's on the board",
      relinks_only_on_board(before, after),
    )
    proved require kept_links

    kept_open_links = tx.keeps_rule(
      "only the lead, or whoever linked it, takes an open problem off a measure",
      is_lead or unlinks_only_own_or_closed(before, after, tx.user_id),
    )
    proved require kept_open_links

    kept_new_links = tx.keeps_rule(
      "a new link is to a problem that exists, and in one's own name",
      adds_sound_links(before, after, own_stamp),
    )
    proved require kept_new_links

    kept_while_needed = tx.keeps_rule(
      "a measure isn't marked ready, put back or made permanent while a problem is open",
      decides_only_left_over(before, after),
    )
    proved require kept_while_needed

    kept_order = tx.keeps_rule(
      "a measure is marked ready before it's put back",
      puts_back_only_ready(before, after),
    )
    proved require kept_order

    is_closed_in_past = problems.all_new_values(
      before.problems,
      problem => problem.closed_at,
      closed_at => (closed_at else tx.now) <= tx.now,
    )
    kept_past = tx.keeps_rule("no problem is closed at a time that hasn't come", is_closed_in_past)
    proved require kept_past

    ends_after_beginning = problems.all_new_values(
      before.problems,
      problem => (problem.details.began else problem.recorded.at, problem.closed_at),
      ((began, closed_at)) => began <= (closed_at else began),
    )
    kept_length = tx.keeps_rule("no problem ends before it began", ends_after_beginning)
    proved require kept_length

    kept_starts = tx.keeps_rule(
      "a measure's start isn't moved to after it left the board",
      moves_no_start_past_end(before, after),
    )
    proved require kept_starts

    kept_rows = tx.keeps_rule("nothing is deleted", deletes_nothing(before, after))
    proved require kept_rows

    kept_record = tx.keeps_rule("every change goes in the history", records_changes(before, after))
    proved require kept_record

    is_only_added_to = history.all_old_rows(before.history, _ => false)
      and history.all_new_values(before.history, entry => entry.stamp, stamp => stamp == own_stamp)
    kept_history = tx.keeps_rule("history is only added to, in one's own name", is_only_added_to)
    proved require kept_history

    kept_versions = tx.keeps_rule(
      "an edit's entry in the history has all that was written, before and after",
      keeps_earlier_versions(before, after),
    )
    proved require kept_versions

    kept_old_links = tx.keeps_rule(
      "a measure only loses a problem by an unlinking in its history",
      loses_only_unlinked(before, after),
    )
    proved require kept_old_links

    kept_steps = tx.keeps_rule(
      "a measure's status changes by a step or a fold in its history, in one's own name",
      changes_status_by_steps(before, after, own_stamp),
    )
    proved require kept_steps

    kept_reasons = tx.keeps_rule(
      "making a measure permanent or withdrawing it takes a reason",
      gives_reasons(before, after),
    )
    proved require kept_reasons

    kept_closings = tx.keeps_rule(
      "a closing only changes by closing or reopening, as the problem's history says",
      records_closings(before, after),
    )
    proved require kept_closings

    kept_owners = tx.keeps_rule(
      "a measure's owner only changes on the board, by a handover that changes nothing else",
      changes_owners_by_handovers(before, after),
    )
    proved require kept_owners

    kept_active = tx.keeps_rule(
      "a measure is only handed to someone who is active",
      hands_only_to_active(before, after, tx.members),
    )
    proved require kept_active

    kept_folds = tx.keeps_rule(
      "a fold happens whole, and the kept measure has every problem that either had",
      all_folds(
        before,
        after,
        (extra_id, kept_id) => is_whole_fold(before, after, extra_id, kept_id),
      ),
    )
    proved require kept_folds

    kept_safe_folds = tx.keeps_rule(
      "a fold doesn't withdraw a measure that's marked ready, or support's only notice",
      all_folds(before, after, (extra_id, kept_id) => is_safe_fold(before, extra_id, kept_id)),
    )
    proved require kept_safe_folds

    is_monday_kept = mondays.all_changes(before.mondays, (_, _, next) => {
      next is some(due) and tx.now < due <= tx.now + 168h
    })

    kept_monday = tx.keeps_rule("the next Monday mail is never over a week away", is_monday_kept)
    proved require kept_monday
  }

  // These run after every change too, and a new release tests them on all the rows that it finds.
  fn invariants(before: State, after: State, edit checks: saved_state.Checks) {
    links_exist = after.measures.all_new_values(
      before.measures,
      measure => measure.links,
      links => links.all(link => after.problems.has(link.problem_id)),
    )
    checks.guard_rule("a measure's problems exist", links_exist)

    kept_ready = checks.keeps_rule(
      "a measure that's marked ready has no open problem",
      keeps_ready_safe(before, after),
    )
    proved require kept_ready
  }
}

fn gives_distinct_names(before: State, after: State) -> Bool {
  after.names.all_changes(before.names, (id, was, is_now) => {
    name = is_now else return true
    was == name or after.names.all()
      .to_list()
      .all(((other_id, other)) => { other_id == id or reading.key(other) != reading.key(name) })
  })
}

// This reads every row, since a rule isn't told which accounts have changed.
fn has_no_orphaned_invitation(db: State, accounts: Members) -> Bool {
  db.invited_by.all().to_list().all(((id, sender_id)) => {
    accounts.get(id)?.invited != true
      or (accounts.get(sender_id) is some(sender)
        and sender.role >= Role.lead.rank()
        and not sender.disabled)
  })
}

fn leaves_permanent_alone(before: State, after: State) -> Bool {
  after.measures.all_changes(before.measures, (_, was, is_now) => {
    was?.status != :permanent and is_now?.status != :permanent
  })
}

fn withdraws_only_own(before: State, after: State, user_id: Str) -> Bool {
  after.measures.all_changes(before.measures, (_, was, is_now) => {
    is_now?.status != :withdrawn or was?.status == :withdrawn or was?.recorded.user_id == user_id
  })
}

fn clears_left_over_only_by_putting_back(before: State, after: State) -> Bool {
  after.measures.all_changes(before.measures, (_, was, is_now) => {
    (some(earlier), some(measure)) = (was, is_now) else return true
    was_left_over = earlier.status is :in_place | :ready and before.are_all_closed(earlier.links)
    not was_left_over or measure.status is :in_place | :ready | :put_back
  })
}

fn keeps_recorders(before: State, after: State, own_stamp: Stamp) -> Bool {
  after.problems.all_changes(before.problems, (_, was, is_now) => {
    problem = is_now else return true
    problem.recorded == (was?.recorded else own_stamp)
  })
    and after.measures.all_changes(before.measures, (_, was, is_now) => {
      measure = is_now else return true
      measure.recorded == (was?.recorded else own_stamp)
    })
}

// Nor can the change that takes a measure off the board drop an open problem on the way.
fn relinks_only_on_board(before: State, after: State) -> Bool {
  after.measures.all_changes(before.measures, (_, was, is_now) => {
    (some(earlier), some(measure)) = (was, is_now) else return true
    measure.links == earlier.links
      or (earlier.status is :in_place | :ready and measure.status is :in_place | :ready)
  })
}

// The problem has to be closed on both sides, so a change can't close or reopen it on the way.
fn unlinks_only_own_or_closed(before: State, after: State, user_id: Str) -> Bool {
  after.measures.all_changes(before.measures, (_, was, is_now) => {
    (some(earlier), some(measure)) = (was, is_now) else return true
    earlier.links.all(link => {
      measure.links.has(link)
        or link.made.user_id == user_id
        or (before.is_closed(link.problem_id) and after.is_closed(link.problem_id))
    })
  })
}

fn adds_sound_links(before: State, after: State, own_stamp: Stamp) -> Bool {
  after.measures.all_changes(before.measures, (_, was, is_now) => {
    measure = is_now else return true
    measure.links.all(link => {
      is_old = was is some(earlier) and earlier.links.has(link)
      is_old or (link.made == own_stamp and after.problems.has(link.problem_id))
    })
  })
}

// A measure that lost an open problem unseen would be offered for undoing while it's still needed.
fn loses_only_unlinked(before: State, after: State) -> Bool {
  after.measures.all_changes(before.measures, (id, was, is_now) => {
    (some(earlier), some(measure)) = (was, is_now) else return true
    earlier.links.all(link => {
      measure.links.has(link) or adds_event(before, after, id, :unlinked(link.problem_id))
    })
  })
}

fn adds_event(before: State, after: State, id: Str, event: Event) -> Bool {
  not after.history.all_changes(
    before.history,
    (key, _, entry) => key.0 != id or entry?.event != event,
  )
}

fn decides_only_left_over(before: State, after: State) -> Bool {
  after.measures.all_changes(before.measures, (_, was, is_now) => {
    measure = is_now else return true
    is_decided = measure.status is :ready | :put_back | :permanent and was?.status != measure.status
    not is_decided or after.are_all_closed(measure.links)
  })
}

fn puts_back_only_ready(before: State, after: State) -> Bool {
  after.measures.all_changes(before.measures, (_, was, is_now) => {
    is_now?.status != :put_back or was?.status == :ready or was?.status == :put_back
  })
}

// This can be broken from either side: by marking or linking a measure, or by reopening a problem.
fn keeps_ready_safe(before: State, after: State) -> Bool {
  after.measures.all_new_values(
    before.measures,
    measure => (measure.status, measure.links),
    ((status, links)) => status is not :ready or after.are_all_closed(links),
  )
    and after.problems.all_changes(before.problems, (_, was, is_now) => {
      is_reopened = was?.closed_at is not none and is_now?.closed_at is none
      not is_reopened or after.are_all_ready_safe()
    })
}

fn State.are_all_ready_safe(self) -> Bool {
  @measures.all()
    .values()
    .all(measure => measure.status is not :ready or @are_all_closed(measure.links))
}

// The mutations don't use these, so one slip can't change both them and the rules that check them.
fn State.are_all_closed(self, links: [Link]) -> Bool {
  links.all(link => @is_closed(link.problem_id))
}

fn State.is_closed(self, problem_id: Str) -> Bool {
  @problems.get(problem_id) is some(problem) and problem.closed_at is not none
}

// An earlier release may have saved such a start, and that measure can still be changed otherwise.
fn moves_no_start_past_end(before: State, after: State) -> Bool {
  after.measures.all_changes(before.measures, (_, was, is_now) => {
    (some(earlier), some(measure)) = (was, is_now) else return true
    start = measure.details.since else measure.recorded.at
    start == (earlier.details.since else earlier.recorded.at)
      or measure.status is :in_place | :ready
      or start <= (measure.decision?.stamp.at else start)
  })
}

fn deletes_nothing(before: State, after: State) -> Bool {
  after.problems.all_changes(before.problems, (_, _, problem) => problem is not none)
    and after.measures.all_changes(before.measures, (_, _, measure) => measure is not none)
}

fn records_changes(before: State, after: State) -> Bool {
  after.problems.all_changes(before.problems, (id, _, problem) => {
    is_new_entry(before, after, id, problem?.revision else "")
  })
    and after.measures.all_changes(before.measures, (id, _, measure) => {
      is_new_entry(before, after, id, measure?.revision else "")
    })
}

fn is_new_entry(before: State, after: State, id: Str, entry_id: Str) -> Bool {
  after.history.has((id, entry_id)) and not before.history.has((id, entry_id))
}

fn keeps_earlier_versions(before: State, after: State) -> Bool {
  after.problems.all_changes(before.problems, (id, was, is_now) => {
    (some(earlier), some(problem)) = (was, is_now) else return true
    event = after.history.get((id, problem.revision))?.event
    problem.details == earlier.details
      or event == Event.edited_problem(earlier.details, problem.details)
  })
    and after.measures.all_changes(before.measures, (id, was, is_now) => {
      (some(earlier), some(measure)) = (was, is_now) else return true
      event = after.history.get((id, measure.revision))?.event
      measure.details == earlier.details
        or event == Event.edited_measure(earlier.details, measure.details)
    })
}

// So nothing else, such as reopening a problem, brings back a measure that has left the board.
fn changes_status_by_steps(before: State, after: State, own_stamp: Stamp) -> Bool {
  after.measures.all_changes(before.measures, (id, was, is_now) => {
    measure = is_now else return true
    earlier = was else return measure.status is :in_place and measure.decision is none
    if measure.status == earlier.status { return measure.decision == earlier.decision }

    entry = after.history.get((id, measure.revision)) else return false
    match entry.event {
      :step(step) => leads_to(step, measure.status)
        and measure.decision == Decision { stamp: own_stamp, note: entry.note }
      :folded_into(kept_id) => measure.status is :withdrawn
        and measure.decision == Decision { stamp: own_stamp, note: "", folded_into: kept_id }
      :needed_again(_) =>
        earlier.status is :ready and measure.status is :in_place and measure.decision is none
      else => false
    }
  })
}

// This doesn't ask steps.stet, for the same reason as `are_all_closed`.
table leads_to(step: Step, status: Status) -> Bool {
  :mark_ready           | :ready     => true
  :put_back             | :put_back  => true
  :make_permanent       | :permanent => true
  :withdraw             | :withdrawn => true
  :unmark or :reinstate | :in_place  => true
  _                     | _          => false
}

// A fold's reason is the measure that was kept.
fn gives_reasons(before: State, after: State) -> Bool {
  after.measures.all_new_values(
    before.measures,
    measure => (measure.status, measure.decision),
    ((status, decision)) => status is not :permanent | :withdrawn
      or (decision is some(made) and not made.note.is_blank())
      or (status is :withdrawn and decision?.folded_into is not none),
  )
}

// A measure's days are counted from these, so moving one unseen would hide how long it has
// lingered.
fn records_closings(before: State, after: State) -> Bool {
  after.problems.all_changes(before.problems, (id, was, is_now) => {
    problem = is_now else return true
    event = after.history.get((id, problem.revision))?.event
    match (was?.closed_at, problem.closed_at) {
      (none, some(ended)) => event == Event.closed(ended)
      (some(_), none) => event == Event.reopened
      (earlier, later) => earlier == later
    }
  })
}

fn changes_owners_by_handovers(before: State, after: State) -> Bool {
  after.measures.all_changes(before.measures, (id, was, is_now) => {
    measure = is_now else return true
    earlier = was else return measure.handed_to is none
    if measure.handed_to == earlier.handed_to { return true }

    to_id = measure.handed_to else return false
    handover = Event.handed_over(earlier.handed_to else earlier.recorded.user_id, to_id)
    earlier.status is :in_place | :ready
      and after.history.get((id, measure.revision))?.event == handover
      and measure == Measure { ..earlier, handed_to: to_id, revision: measure.revision }
  })
}

fn hands_only_to_active(before: State, after: State, accounts: Members) -> Bool {
  after.measures.all_new_values(
    before.measures,
    measure => measure.handed_to,
    handed_to => {
      id = handed_to else return true
      accounts.get(id) is some(member)
        and member.role >= Role.engineer.rank()
        and not member.invited
        and not member.disabled
    },
  )
}

// Tests the extra's id and the kept measure's, for each fold that either one's history now shows.
// `changes_status_by_steps` lets no measure be folded without that.
fn all_folds(before: State, after: State, holds: fn(Str, Str) -> Bool) -> Bool {
  after.history.all_changes(before.history, (key, _, entry) => match entry?.event {
    some(:folded_into(kept_id)) => holds(key.0, kept_id)
    some(:took_in(extra_id, _)) => holds(extra_id, key.0)
    else => true
  })
}

fn is_whole_fold(before: State, after: State, extra_id: Str, kept_id: Str) -> Bool {
  (some(old_extra), some(extra)) =
    (before.measures.get(extra_id), after.measures.get(extra_id)) else return false
  (some(old_kept), some(kept)) =
    (before.measures.get(kept_id), after.measures.get(kept_id)) else return false
  is_withdrawn = old_extra.status is :in_place | :ready
    and extra.status is :withdrawn
    and extra.decision?.folded_into == kept_id
  is_kept = old_kept.status is :in_place | :ready
    and kept.status is :in_place | :ready
    and kept.details == old_kept.details
    and kept.handed_to == old_kept.handed_to
  has_problems = old_kept.links.all(link => kept.links.has(link))
    and old_extra.links.all(link => kept.links.any(it => it.problem_id == link.problem_id))
  is_withdrawn and is_kept and has_problems and shows_taking_in(before, after, extra_id, kept_id)
}

fn shows_taking_in(before: State, after: State, extra_id: Str, kept_id: Str) -> Bool {
  not after.history.all_changes(before.history, (key, _, entry) => {
    not (key.0 == kept_id and entry?.event is some(:took_in(id, _)) and id == extra_id)
  })
}

fn is_safe_fold(before: State, extra_id: Str, kept_id: Str) -> Bool {
  (some(extra), some(kept)) =
    (before.measures.get(extra_id), before.measures.get(kept_id)) else return false
  extra.status is not :ready and (extra.details.notice is none or kept.details.notice is not none)
}
