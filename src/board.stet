// The board: the measures that are in place, with those that are left over ranked first.
import server/backend { Now, User }
import ./roles { Role }
import ./rows { Measure }
import ./state { Engineer, State }
import ./summaries { Summary, summarize }

pub data Board { left_over: List<Summary>, needed: List<Summary> }

export query current(user: User, db: State, now: Now) -> Board {
  // An engineer is never refused, as long as the measures' problems exist.
  claim if user.role >= Role.engineer.rank() and db.has_all_problems() { succeeds }

  // Each measure that's still in place is in the right list, once, and nothing else is in either.
  claim if succeeds {
    is_permutation(result.left_over.map(it => it.id), left_over_ids(db, db.saved_measures()))
      and is_permutation(result.needed.map(it => it.id), needed_ids(db, db.saved_measures()))
  }

  // Days are counted from the last closing, and the longest comes first.
  claim if succeeds { are_true(result.left_over, db, now) }

  claim if succeeds {
    every i in 1..result.left_over.size {
      result.left_over[i - 1].lingering is some(higher)
        and result.left_over[i].lingering is some(lower)
        and higher.since <= lower.since
        and higher.days >= lower.days
    }
  }

  in_place = summarize_board(db, Engineer.reading(user), now)
  Board {
    left_over: ranked(in_place),
    needed: in_place.filter(measure => measure.lingering is none).reversed(),
  }
}

pub fn summarize_board(db: State, engineer: Engineer, now: Moment) -> List<Summary> {
  claim if db.has_all_problems() { succeeds }
  claim if succeeds { splits_like(result, db, db.saved_measures()) }
  claim if succeeds { are_true(result, db, now) }
  claim if succeeds {
    every shown in result { db.saved_measure(shown.id)?.status.is_on_board() == true }
  }

  claim if succeeds {
    every (id, measure) in db.saved_measures() {
      if measure.status.is_on_board() {
        any shown in result { shown.id == id and shown.is_true_of(db, measure, now) }
      }
    }
  }

  on_board = db.all_measures(engineer).filter(((_, measure)) => measure.status.is_on_board())
  prove every i in 0..on_board.size { db.saved_measure(on_board[i].0) == on_board[i].1 }
  prove if db.has_all_problems() {
    every (_, measure) in on_board { db.has_problems_of(measure) }
  }

  shown = on_board.map(((id, measure)) => summarize(db, engineer, id, measure, now))
  proof none_is_off_board(db, db.saved_measures())
  proof summaries_split_alike(db, on_board, shown)
  shown
}

// Returns the measures that are left over, with the one that has lingered longest first.
pub fn ranked(measures: [Summary]) -> List<Summary> {
  claim is_permutation(result, measures.filter(measure => measure.lingering is not none))
  claim every i in 1..result.size {
    result[i - 1].lingering is some(higher)
      and result[i].lingering is some(lower)
      and higher.since <= lower.since
  }

  measures
    .filter(measure => measure.lingering is not none)
    .sorted_by(measure => measure.lingering?.since else Moment.epoch())
}

// ## For the claims

spec fn are_true(listed: [Summary], db: State, now: Moment) -> Bool {
  every shown in listed {
    db.saved_measure(shown.id) is some(measure) and shown.is_true_of(db, measure, now)
  }
}

spec fn left_over_ids(db: State, saved: [(Text, Measure)]) -> [Text] {
  saved.filter(((_, measure)) => db.is_left_over(measure)).map(((id, _)) => id)
}

spec fn needed_ids(db: State, saved: [(Text, Measure)]) -> [Text] {
  saved.filter(((_, measure)) => db.is_needed(measure)).map(((id, _)) => id)
}

// Whether splitting the summaries by `lingering` splits the measures as the brief does.
spec fn splits_like(shown: [Summary], db: State, saved: [(Text, Measure)]) -> Bool {
  shown.filter(it => it.lingering is not none).map(it => it.id) == left_over_ids(db, saved)
    and shown.filter(it => it.lingering is none).map(it => it.id) == needed_ids(db, saved)
}

// Leaving out the measures that are off the board loses none that's left over or needed.
proof fn none_is_off_board(db: State, saved: [(Text, Measure)]) {
  spec on_board = saved.filter(((_, measure)) => measure.status.is_on_board())
  claim left_over_ids(db, on_board) == left_over_ids(db, saved)
  claim needed_ids(db, on_board) == needed_ids(db, saved)

  if saved.size > 0 { none_is_off_board(db, saved[..saved.size - 1]) }
}

proof fn summaries_split_alike(db: State, saved: [(Text, Measure)], shown: [Summary]) {
  require saved.size == shown.size
  require every i in 0..saved.size {
    shown[i].id == saved[i].0
      and (shown[i].lingering is not none) == db.is_left_over(saved[i].1)
      and (shown[i].lingering is none) == db.is_needed(saved[i].1)
  }

  claim splits_like(shown, db, saved)

  last = saved.size - 1
  if last >= 0 { summaries_split_alike(db, saved[..last], shown[..last]) }
}
