// Recording measures, and looking them up.
import calls { Edit }
import server/backend { Now, Tx, User }
import ../share/areas { Area }
import ../share/standing { Standing }
import ./dates
import ./history
import ./links
import ./rows { Event, Measure, Stamp }
import ./state { Engineer, State }
import ./summaries { Owner, Summary, summarize }

pub type MeasureDetails = rows.MeasureDetails

// `days` is how long it has been left over, if it is.
pub data ListedMeasure {
  key id: Text,
  title: Text,
  shoppers_cannot: Text?,
  standing: Standing,
  owner: Owner,
  area: Area,
  taken: Moment,
  days: Int?,
}

export query list(user: User, db: State, now: Now) -> List<ListedMeasure> {
  engineer = Engineer.reading(user)
  db.all_measures(engineer)
    .map(((id, measure)) => listed(summarize(db, engineer, id, measure, now)))
}

fn listed(measure: Summary) -> ListedMeasure {
  ListedMeasure {
    id: measure.id,
    title: measure.title,
    shoppers_cannot: measure.shoppers_cannot,
    standing: measure.standing,
    owner: measure.owner,
    area: measure.area,
    taken: measure.in_place_since,
    days: measure.lingering?.days,
  }
}

// The measure that another was folded into.
pub data Kept { id: Text, title: Text }

pub data MeasurePage {
  summary: Summary,
  details: MeasureDetails,
  folded_into: Kept?,
  may_edit: Bool,
  now: Moment,
  history: List<history.Line>,
}

export query one(user: User, db: State, now: Now, id: Text) -> MeasurePage {
  claim if succeeds {
    db.saved_measure(id) is some(measure) and result.summary.is_true_of(db, measure, now)
  }

  engineer = Engineer.reading(user)
  measure = db.measure(engineer, id)
  MeasurePage {
    summary: summarize(db, engineer, id, measure, now),
    details: measure.details,
    folded_into: measure.decision?.folded_into.map(kept_id => Kept {
      id: kept_id,
      title: db.measure(engineer, kept_id).details.title,
    }),
    may_edit: engineer.may_edit(measure),
    now,
    history: history.lines(db, engineer, id),
  }
}

// Returns the new measure's id.
export mutation record(
  edit db: State,
  edit tx: Tx,
  details: MeasureDetails,
  choice: links.Choice,
) -> Text {
  claim if succeeds {
    db.saved_measure(result) is some(saved)
      and saved.details == details
      and choice.is_among(saved.links)
  }

  recorded = Stamp { user_id: Engineer.changing(tx).id, at: tx.now }
  dates.check_past(details.since, tx.now, "since")
  measure = Measure {
    details,
    recorded,
    links: links.make(edit db, edit tx, choice, details.since),
  }

  db.add_measure(edit tx, measure)
}

export mutation update(
  edit db: State,
  edit tx: Tx,
  id: Text,
  change: Edit<MeasureDetails>,
) -> MeasureDetails {
  var measure = db.measure_to_edit(Engineer.changing(tx), id)
  details = change.over(measure.details)
  if details == measure.details { return details }

  dates.check_past(details.since, tx.now, "since")
  (event, old_start) = (Event.edited_measure(measure.details, details), measure.in_place_since())
  measure.details = details
  if measure.in_place_since() != old_start { check_start(measure) }

  db.save_measure(edit tx, id, measure, event)
  details
}

// Refuses a start that's after the measure left the board.
fn check_start(measure: Measure) {
  ending = match measure.status {
    :in_place | :ready => return
    :put_back => "put back"
    :permanent => "made permanent"
    :withdrawn => "withdrawn"
  }

  if measure.decision is some(decision) and measure.in_place_since() > decision.stamp.at {
    fail calls.invalid("It can't have started after it was {ending}.", field: "since")
  }
}
