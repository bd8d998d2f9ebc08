// The board: the measures that are in place, with those that are left over ranked first.
import server/backend { Now, User }
import ./state { Engineer, State }
import ./summaries { Summary, summarize }

pub data Board { left_over: List<Summary>, needed: List<Summary> }

export query current(user: User, db: State, now: Now) -> Board {
  engineer = Engineer.reading(user)
  in_place = db.all_measures(engineer)
    .filter(((_, measure)) => measure.status.is_on_board())
    .map(((id, measure)) => summarize(db, engineer, id, measure, now))
  Board {
    left_over: ranked(in_place),
    needed: in_place.filter(measure => measure.lingering is none).reversed(),
  }
}

// Returns the measures that are left over, with the one that has lingered longest first.
fn ranked(measures: [Summary]) -> List<Summary> {
  claim is_permutation(result, measures.filter(measure => measure.lingering is not none))
  claim every i in 1..result.size {
    result[i - 1].lingering is some(higher)
      and result[i].lingering is some(lower)
      and higher.since <= lower.since
  }

  measures
    .filter(measure => measure.lingering is not none)
    .sorted_by(measure => measure.lingering?.since else Moment.epoch())
}
