// The problems that justify measures.
import fields
import server/backend { Tx, User }
import ./dates
import ./rows { Problem, Stamp }
import ./state { Engineer, State }

pub type ProblemDetails = rows.ProblemDetails

pub data ListedProblem {
  key id: Text,
  title: Text,
  ticket: Text,
  began: Moment,
  closed_at: Moment?,
}

pub ListedProblem is fields.Fields

// The open problems come first, and then those that were closed most recently.
export query list(user: User, db: State) -> List<ListedProblem> {
  var listed = db.all_problems(Engineer.reading(user)).map(((id, problem)) => ListedProblem {
    id,
    title: problem.details.title,
    ticket: problem.details.ticket,
    began: problem.began(),
    closed_at: problem.closed_at,
  })

  listed.sort_by(problem => (problem.closed_at is none, problem.closed_at else problem.began))
  listed.reversed()
}

// Returns the new problem's id.
export mutation record(edit db: State, edit tx: Tx, details: ProblemDetails) -> Text {
  engineer = Engineer.changing(tx)
  dates.check_past(details.began, tx.now, "began")
  id = tx.new_id()
  db.save_problem(engineer, id, Problem {
    details,
    recorded: Stamp { user_id: engineer.id, at: tx.now },
  })

  id
}
