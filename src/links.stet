// The links between a measure and the problems that need it.
import calls
import server/backend { Tx }
import ./rows { Link, Problem, ProblemDetails, Stamp, Title }
import ./state { Engineer, State }

// The problems that someone has picked. During an incident, they can name a new one at the same
// time.
pub data Choice { problem_ids: List<Text>, new_problem: Title? = none }

// Returns a link to each chosen problem. If one is new, this records it as beginning at `began`.
pub fn make(edit db: State, edit tx: Tx, choice: Choice, began: Moment?) -> List<Link> {
  engineer = Engineer.changing(tx)
  made = Stamp { user_id: engineer.id, at: tx.now }
  var links = List<Link>()
  for problem_id in choice.problem_ids {
    _ = db.problem(engineer, problem_id)
    if not links.any(link => link.problem_id == problem_id) {
      links.push(Link { problem_id, made })
    }
  }

  if choice.new_problem is some(title) {
    problem = Problem { details: ProblemDetails { title, began }, recorded: made }
    problem_id = db.add_problem(edit tx, problem)
    links.push(Link { problem_id, made })
  }

  if links.is_empty() {
    fail calls.invalid("Pick the problem that needs this, or name a new one.", field: "problem_ids")
  }

  links
}
