// The links between a measure and the problems that need it.
import calls { Seen }
import server/backend { Tx }
import ./account
import ./history { Version }
import ./outbox
import ./rows { Link, Problem, ProblemDetails, Stamp, Title }
import ./state { Engineer, State }

// The problems that someone has picked. During an incident, they can name a new one at the same
// time.
pub data Choice { problem_ids: List<Text>, new_problem: Title? = none }

// Whether the links have each problem that was picked.
pub spec fn Choice.is_among(self, links: [Link]) -> Bool {
  every id in @problem_ids {
    any link in links { link.problem_id == id }
  }
}

// Returns a link to each chosen problem. If one is new, this records it as beginning at `began`.
pub fn make(edit db: State, edit tx: Tx, choice: Choice, began: Moment?) -> List<Link> {
  claim if succeeds { result.size >= 1 and choice.is_among(result) }

  engineer = Engineer.changing(tx)
  made = Stamp { user_id: engineer.id, at: tx.now }
  var links = List<Link>()
  for done, problem_id in choice.problem_ids {
    invariant every i in 0..done {
      any link in links { link.problem_id == choice.problem_ids[i] }
    }

    invariant every link in links { link.made == made and db.has_problem(link.problem_id) }

    _ = db.problem(engineer, problem_id)
    if not links.any(link => link.problem_id == problem_id) {
      links.push(Link { problem_id, made })
    }
  }

  if choice.new_problem is some(title) {
    problem = Problem { details: ProblemDetails { title, began }, recorded: made }
    problem_id = db.add_problem(edit tx, problem)
    links.push(Link { problem_id, made })
  }

  if links.is_empty() {
    fail calls.invalid("Pick the problem that needs this, or name a new one.", field: "problem_ids")
  }

  links
}

// This takes no Seen, since another reason for a measure is true whatever else has changed.
export mutation add(edit db: State, edit tx: Tx, id: Text, choice: Choice) {
  claim if succeeds {
    db.saved_measure(id) is some(saved) and choice.is_among(saved.links)
  }

  var measure = db.measure_to_link(Engineer.changing(tx), id)
  added =
    make(edit db, edit tx, choice, none).filter(link => not measure.is_linked_to(link.problem_id))
  if added.is_empty() { return }

  measure.links.extend(added)
  db.save_links(edit tx, id, measure, :linked(added.map(link => link.problem_id)))
  outbox.tell_to_stop(db, edit tx, [(id, measure)])
}

// A link as someone saw it. If its problem has been reopened since, they have to look again.
pub data ShownLink { measure: Version, problem_id: Text, is_open: Bool }

export mutation remove(edit db: State, edit tx: Tx, seen: Seen<ShownLink>) {
  (engineer, id, problem_id) = (Engineer.changing(tx), seen.value.measure.id, seen.value.problem_id)
  var measure = db.measure_to_link(engineer, id)
  if not measure.is_linked_to(problem_id) { return }

  problem = db.problem(engineer, problem_id)
  is_open = problem.is_open()
  barred = measure.links.first_where(
    link => link.problem_id == problem_id and not engineer.may_unlink(link, is_open)
  )
  if barred is some(link) {
    who = account.name_of(db, link.made.user_id)
    fail calls.forbidden(
      "{who} linked “{problem.details.title}”, which is open, so only they or the lead can unlink it."
    )
  }

  seen.check_unchanged(ShownLink {
    measure: Version { id, revision: measure.revision },
    problem_id,
    is_open,
  })

  others = measure.links.filter(link => link.problem_id != problem_id)
  if others.is_empty() {
    fail calls.invalid("That's this measure's only problem. Link the right one first.")
  }

  measure.links = others
  db.save_links(edit tx, id, measure, :unlinked(problem_id))
  if is_open { outbox.tell_left_over(db, edit tx, [(id, measure)]) }
}
