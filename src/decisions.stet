// Deciding what becomes of a measure.
import calls { CallError, Seen }
import server/backend { Tx }
import ./account
import ./history { Version }
import ./outbox
import ./rows { Decision, Measure, Prose, Stamp }
import ./state { Engineer, State }
import ./steps { Refusal }
import ./summaries

pub type Step = rows.Step

// The step is judged by the measure and its problems as they are now, whatever the screen showed.
export mutation take_step(
  edit db: State,
  edit tx: Tx,
  seen: Seen<Version>,
  step: Step,
  note: Prose = "",
) {
  spec saved = (old db).saved_measure(seen.value.id)
  claim if succeeds { saved?.revision == seen.value.revision }
  claim if succeeds {
    db.saved_measure(seen.value.id)?.status == steps.status_after(step)
  }

  (engineer, id) = (Engineer.changing(tx), seen.value.id)
  var measure = db.measure(engineer, id)
  if db.step_refusal(engineer, measure, step) is some(refusal) {
    fail explain(db, engineer, measure, refusal)
  }

  seen.check_unchanged(Version { id, revision: measure.revision })
  if step is :make_permanent | :withdraw and note.is_blank() {
    fail calls.invalid("Say why, for whoever wonders later.", field: "note")
  }

  measure.status = steps.status_after(step)
  measure.decision = Decision { stamp: Stamp { user_id: engineer.id, at: tx.now }, note }
  db.save_measure(edit tx, id, measure, :step(step), note: note)
  if step is :reinstate { outbox.tell_left_over(db, edit tx, [(id, measure)]) }
}

fn explain(db: State, engineer: Engineer, measure: Measure, refusal: Refusal) -> CallError {
  match refusal {
    :lead_only => calls.forbidden("Only the lead decides what's permanent.")
    :recorder_only =>
      calls.forbidden("Only the lead, or whoever recorded it, can withdraw a measure.")
    :left_over => calls.forbidden(
      "“{measure.details.title}” is left over, so only the lead can withdraw it. Put it back, or ask the lead."
    )
    :still_needed => calls.invalid(why_needed(db, engineer, measure))
    :wrong_status => calls.invalid(where_it_stands(db, measure))
  }
}

fn why_needed(db: State, engineer: Engineer, measure: Measure) -> Text {
  reasons = measure.links.map(link => summaries.reason(db, engineer, link))
  open = reasons.last_where(reason => reason.closed_at is none) else panic("a problem is open")
  "“{measure.details.title}” is still needed. {open.linked_by} linked it to “{open.title}”, which is open."
}

fn where_it_stands(db: State, measure: Measure) -> Text {
  who = account.name_of(db, measure.decision?.stamp.user_id else "")
  title: Text = "“{measure.details.title}”"
  match measure.status {
    :in_place => "{title} is in place, and isn't marked ready to undo."
    :ready => "{who} has already marked {title} ready to undo."
    :put_back => "{who} has already confirmed that {title} was put back."
    :permanent => "{who} has made {title} permanent."
    :withdrawn => "{who} has withdrawn {title}."
  }
}
