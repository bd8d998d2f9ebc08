// Folding a measure that was recorded twice into the record that's kept.
import calls { Seen }
import server/backend { Tx }
import ./history { Version }
import ./outbox
import ./rows { Decision, Link, Measure, Stamp }
import ./state { Engineer, State }

export mutation fold(
  edit db: State,
  edit tx: Tx,
  extra_seen: Seen<Version>,
  kept_seen: Seen<Version>,
) {
  (engineer, extra_id, kept_id) = (Engineer.changing(tx), extra_seen.value.id, kept_seen.value.id)
  var extra = db.measure_to_fold(engineer, extra_id), kept = db.measure(engineer, kept_id)
  if extra_id == kept_id { fail calls.invalid("A measure can't be folded into itself.") }
  check_pair(extra, kept)
  extra_seen.check_unchanged(Version { id: extra_id, revision: extra.revision })
  kept_seen.check_unchanged(
    Version { id: kept_id, revision: kept.revision },
    message: "“{kept.details.title}” has changed since you picked it. Look again, and then confirm.",
  )

  stamp = Stamp { user_id: engineer.id, at: tx.now }
  gained = extra.links.map(link => link.problem_id).filter(id => not kept.is_linked_to(id))
  kept.links.extend(gained.map(problem_id => Link { problem_id, made: stamp }))
  db.save_links(edit tx, kept_id, kept, :took_in(extra_id, gained))

  extra.status = :withdrawn
  extra.decision = Decision { stamp, note: "", folded_into: kept_id }
  db.save_measure(edit tx, extra_id, extra, :folded_into(kept_id))
  outbox.tell_to_stop(db, edit tx, [(kept_id, kept)])
}

fn check_pair(extra: Measure, kept: Measure) {
  if not kept.status.is_on_board() {
    fail calls.invalid(
      "“{kept.details.title}” has left the board, so nothing can be folded into it."
    )
  }

  if extra.status is :ready {
    fail calls.invalid(
      "“{extra.details.title}” is marked ready to undo, so someone may be putting it back."
    )
  }

  if extra.details.notice is not none and kept.details.notice is none {
    fail calls.invalid(
      "Support is told about this measure, but not about the one to keep. Give “{kept.details.title}” a notice first."
    )
  }
}
