// The problems that justify measures.
import calls { Edit, Seen }
import server/backend { Now, Tx, User }
import ../share/searching { Search }
import ./dates
import ./history { Version }
import ./outbox
import ./rows { Event, Problem, Prose, Stamp }
import ./state { Engineer, State }
import ./summaries { Summary, summarize }

pub type ProblemDetails = rows.ProblemDetails

// `in_place` counts its measures that are still on the board.
pub data ListedProblem {
  key id: Text,
  title: Text,
  ticket: Text,
  is_open: Bool,
  began: Moment,
  closed_at: Moment?,
  in_place: Int,
}

export query list(user: User, db: State) -> List<ListedProblem> {
  open_first(db, Engineer.reading(user))
}

const max_suggestions = 20

// Suggests problems to link a measure to, leaving out those that it's already `linked` to.
export query search(
  user: User,
  db: State,
  typed: Search,
  linked: List<Text>,
) -> List<ListedProblem> {
  var found = open_first(db, Engineer.reading(user))
  left_out = Set.of(linked)
  found.retain(problem => not left_out.has(problem.id))
  found.retain(problem => searching.matches("{problem.title} {problem.ticket}", typed))
  found.truncate(max_suggestions)
  found
}

// The open problems come first, and then those that were closed most recently.
fn open_first(db: State, engineer: Engineer) -> List<ListedProblem> {
  in_place = count_in_place(db, engineer)
  var listed = db.all_problems(engineer).map(((id, problem)) => ListedProblem {
    id,
    title: problem.details.title,
    ticket: problem.details.ticket,
    is_open: problem.is_open(),
    began: problem.began(),
    closed_at: problem.closed_at,
    in_place: in_place.get(id) else 0,
  })

  listed.sort_by(problem => (problem.is_open, problem.closed_at else problem.began))
  listed.reversed()
}

// Counts the measures that are on the board, by problem id.
fn count_in_place(db: State, engineer: Engineer) -> Map<Text, Int> {
  var counts = Map<Text, Int>()
  for (_, measure) in db.all_measures(engineer) {
    if not measure.status.is_on_board() { continue }
    for link in measure.links { counts.get_or_insert(link.problem_id, 0) += 1 }
  }

  counts
}

pub data ProblemPage {
  version: Version,
  details: ProblemDetails,
  began: Moment,
  closed_at: Moment?,
  measures: List<Summary>,
  history: List<history.Line>,
}

export query one(user: User, db: State, now: Now, id: Text) -> ProblemPage {
  engineer = Engineer.reading(user)
  problem = db.problem(engineer, id)
  ProblemPage {
    version: Version { id, revision: problem.revision },
    details: problem.details,
    began: problem.began(),
    closed_at: problem.closed_at,
    measures: db.measures_for(engineer, id)
      .map(((measure_id, measure)) => summarize(db, engineer, measure_id, measure, now)),
    history: history.lines(db, engineer, id),
  }
}

// Returns the new problem's id.
export mutation record(edit db: State, edit tx: Tx, details: ProblemDetails) -> Text {
  engineer = Engineer.changing(tx)
  dates.check_past(details.began, tx.now, "began")
  recorded = Stamp { user_id: engineer.id, at: tx.now }
  db.add_problem(edit tx, Problem { details, recorded })
}

export mutation update(
  edit db: State,
  edit tx: Tx,
  id: Text,
  change: Edit<ProblemDetails>,
) -> ProblemDetails {
  var problem = db.problem(Engineer.changing(tx), id)
  details = change.over(problem.details)
  if details == problem.details { return details }

  dates.check_past(details.began, tx.now, "began")
  event = Event.edited_problem(problem.details, details)
  problem.details = details
  if problem.closed_at is some(ended) and problem.began() > ended {
    fail calls.invalid("It can't have begun after it was closed.", field: "began")
  }

  db.save_problem(edit tx, id, problem, event)
  details
}

// A measure's days are counted from `ended`, so it can be given for a problem that's closed late.
export mutation close(
  edit db: State,
  edit tx: Tx,
  seen: Seen<Version>,
  ended: Moment? = none,
  note: Prose = "",
) {
  claim if succeeds {
    (old db).saved_problem(seen.value.id)?.revision == seen.value.revision
  }

  claim if succeeds {
    db.saved_problem(seen.value.id)?.closed_at == (ended else tx.now)
  }

  (engineer, id) = (Engineer.changing(tx), seen.value.id)
  var problem = db.problem(engineer, id)
  if not problem.is_open() {
    fail calls.invalid("Someone has already closed this problem.")
  }

  seen.check_unchanged(Version { id, revision: problem.revision })

  dates.check_past(ended, tx.now, "ended")
  closed_at = ended else tx.now
  if closed_at < problem.began() {
    fail calls.invalid(
      "That's before it began. If it began earlier, edit it first.",
      field: "ended",
    )
  }

  problem.closed_at = closed_at
  db.save_problem(edit tx, id, problem, :closed(closed_at), note: note)
  outbox.tell_left_over(db, edit tx, db.measures_for(engineer, id))
}

export mutation reopen(edit db: State, edit tx: Tx, seen: Seen<Version>, note: Prose = "") {
  claim if succeeds {
    (old db).saved_problem(seen.value.id)?.revision == seen.value.revision
  }

  (engineer, id) = (Engineer.changing(tx), seen.value.id)
  var problem = db.problem(engineer, id)
  if problem.is_open() {
    fail calls.invalid("Someone has already reopened this problem.")
  }

  seen.check_unchanged(Version { id, revision: problem.revision })

  problem.closed_at = none
  db.save_problem(edit tx, id, problem, :reopened, note: note)
  outbox.tell_to_stop(db, edit tx, db.measures_for(engineer, id))
  db.unmark_all_needed(edit tx)
}
