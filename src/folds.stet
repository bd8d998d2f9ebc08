// Folding a measure that was recorded twice into the record that's kept.
import calls { Seen }
import server/backend { Tx }
import ./history { Version }
import ./links { Choice }
import ./outbox
import ./rows { Decision, Measure, Stamp }
import ./state { Engineer, State }

export mutation fold(
  edit db: State,
  edit tx: Tx,
  extra_seen: Seen<Version>,
  kept_seen: Seen<Version>,
) {
  spec extra_shown = extra_seen.value
  spec kept_shown = kept_seen.value
  claim if succeeds {
    (old db).saved_measure(extra_shown.id)?.revision == extra_shown.revision
      and (old db).saved_measure(kept_shown.id)?.revision == kept_shown.revision
  }

  // State.rules has the rest, for any measure that's folded.
  claim if succeeds {
    db.saved_measure(extra_shown.id) is some(folded)
      and folded.status is :withdrawn
      and folded.decision?.folded_into == kept_shown.id
  }

  // The harm to avoid is that the switch is offered for undoing while either record needed it.
  claim if succeeds {
    every id in [extra_shown.id, kept_shown.id] {
      if (old db).saved_measure(id) is some(was) and (old db).is_needed(was) {
        db.saved_measure(kept_shown.id) is some(saved)
          and db.is_needed(saved)
          and saved.status is not :ready
      }
    }
  }

  (engineer, extra_id, kept_id) = (Engineer.changing(tx), extra_seen.value.id, kept_seen.value.id)
  var extra = db.measure_to_fold(engineer, extra_id), kept = db.measure(engineer, kept_id)
  if extra_id == kept_id { fail calls.invalid("A measure can't be folded into itself.") }
  check_pair(extra, kept)
  extra_seen.check_unchanged(Version { id: extra_id, revision: extra.revision })
  kept_seen.check_unchanged(
    Version { id: kept_id, revision: kept.revision },
    message: "“{kept.details.title}” has changed since you picked it. Look again, and then confirm.",
  )

  choice = Choice { problem_ids: extra.links.map(link => link.problem_id) }
  gained = links.make(edit db, edit tx, choice, none)
    .filter(link => not kept.is_linked_to(link.problem_id))
  kept.links.extend(gained)
  prove every link in extra.links { kept.is_linked_to(link.problem_id) }
  prove if db.has_open_problem(extra) { db.has_open_problem(kept) }
  db.save_links(edit tx, kept_id, kept, :took_in(extra_id, gained.map(link => link.problem_id)))

  stamp = Stamp { user_id: engineer.id, at: tx.now }
  extra.status = :withdrawn
  extra.decision = Decision { stamp, note: "", folded_into: kept_id }
  db.save_measure(edit tx, extra_id, extra, :folded_into(kept_id))
  outbox.tell_to_stop(db, edit tx, [(kept_id, kept)])
}

fn check_pair(extra: Measure, kept: Measure) {
  if not kept.status.is_on_board() {
    fail calls.invalid(
      "“{kept.details.title}” has left the board, so nothing can be folded into it."
    )
  }

  if extra.status is :ready {
    fail calls.invalid(
      "“{extra.details.title}” is marked ready to undo, so someone may be putting it back."
    )
  }

  if extra.details.notice is not none and kept.details.notice is none {
    fail calls.invalid(
      "Support is told about this measure, but not about the one to keep. Give “{kept.details.title}” a notice first."
    )
  }
}
