// Handing a measure from one owner to another.
import calls { Seen }
import server/backend { Tx, User }
import ./history { Version }
import ./outbox
import ./reading
import ./rows { Event }
import ./state { database, Engineer, State }
import ./summaries { Owner }

// Lists by name everyone who can own a measure. One whose owner isn't listed shows "No owner".
export query active(user: User) -> List<Owner> {
  (engineer, db) = (Engineer.reading(user), database.state())
  Engineer.all_active(database.members())
    .map(person => summaries.owner(db, engineer, person.id))
    .sorted_by(person => reading.key(person.name))
}

// A measure's owner as someone saw it. If it had none and they're back, they have to look again.
pub data ShownOwner { measure: Version, is_active: Bool }

export mutation hand_over(edit db: State, edit tx: Tx, seen: Seen<ShownOwner>, to_id: Text) {
  spec shown = seen.value.measure
  claim if succeeds { (old db).saved_measure(shown.id)?.revision == shown.revision }
  claim if succeeds {
    db.saved_measure(shown.id) is some(saved) and saved.owner_id() == to_id
  }

  id = seen.value.measure.id
  var measure = db.measure(Engineer.changing(tx), id)
  if not measure.status.is_on_board() {
    fail calls.invalid("This measure has left the board, so it can't be handed over.")
  }

  seen.check_unchanged(ShownOwner {
    measure: Version { id, revision: measure.revision },
    is_active: Engineer.if_active(tx.members, measure.owner_id()) is not none,
  })

  if Engineer.if_active(tx.members, to_id) is none {
    fail calls.invalid("Only an active engineer or lead can own a measure.", field: "to_id")
  }

  if to_id == measure.owner_id() { return }

  event = Event.handed_over(measure.owner_id(), to_id)
  measure.handed_to = to_id
  db.save_measure(edit tx, id, measure, event)
  outbox.tell(edit tx, to_id, :yours_now(id, tx.user_id))
}
