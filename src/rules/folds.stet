// What a fold has to do, and what it mustn't. It withdraws a measure and may add links, so it
// follows status.stet and links.stet too.
part of state

fn fold_rules(before: State, after: State, edit tx: saved_state.Tx) {
  kept_folds = tx.keeps_rule(
    "a fold happens whole, and the kept measure has every problem that either had",
    all_folds(
      before,
      after,
      (extra_id, kept_id) => is_whole_fold(before, after, extra_id, kept_id),
    ),
  )
  proved require kept_folds

  kept_safe_folds = tx.keeps_rule(
    "a fold doesn't withdraw a measure that's marked ready, or support's only notice",
    all_folds(before, after, (extra_id, kept_id) => is_safe_fold(before, extra_id, kept_id)),
  )
  proved require kept_safe_folds
}

// Tests the extra's id and the kept measure's, for each fold that either one's history now shows.
// `changes_status_by_steps` lets no measure be folded without that.
fn all_folds(before: State, after: State, holds: fn(Str, Str) -> Bool) -> Bool {
  after.history.all_changes(before.history, (key, _, entry) => match entry?.event {
    some(:folded_into(kept_id)) => holds(key.0, kept_id)
    some(:took_in(extra_id, _)) => holds(extra_id, key.0)
    else => true
  })
}

fn is_whole_fold(before: State, after: State, extra_id: Str, kept_id: Str) -> Bool {
  (some(old_extra), some(extra)) =
    (before.measures.get(extra_id), after.measures.get(extra_id)) else return false
  (some(old_kept), some(kept)) =
    (before.measures.get(kept_id), after.measures.get(kept_id)) else return false
  is_withdrawn = old_extra.status is :in_place | :ready
    and extra.status is :withdrawn
    and extra.decision?.folded_into == kept_id
  is_kept = old_kept.status is :in_place | :ready
    and kept.status is :in_place | :ready
    and kept.details == old_kept.details
    and kept.handed_to == old_kept.handed_to
  has_problems = old_kept.links.all(link => kept.links.has(link))
    and old_extra.links.all(link => kept.links.any(it => it.problem_id == link.problem_id))
  is_withdrawn and is_kept and has_problems and shows_taking_in(before, after, extra_id, kept_id)
}

fn shows_taking_in(before: State, after: State, extra_id: Str, kept_id: Str) -> Bool {
  not after.history.all_changes(before.history, (key, _, entry) => {
    not (key.0 == kept_id and entry?.event is some(:took_in(id, _)) and id == extra_id)
  })
}

fn is_safe_fold(before: State, extra_id: Str, kept_id: Str) -> Bool {
  (some(extra), some(kept)) =
    (before.measures.get(extra_id), before.measures.get(kept_id)) else return false
  extra.status is not :ready and (extra.details.notice is none or kept.details.notice is not none)
}
