// A measure as the engineers' screens show it.
import ../share/areas { Area }
import ./account
import ./dates
import ./history { Version }
import ./rows { Link, Measure }
import ./state { Engineer, State }

// One of the problems that a measure is linked to.
pub data Reason { key id: Text, title: Text, began: Moment, closed_at: Moment?, linked_by: Text }

// How long a measure has been left over. `since` is the last closing of its problems.
pub data Lingering { since: Moment, days: Int }

pub data Summary {
  key id: Text,
  version: Version,
  title: Text,
  area: Area,
  shoppers_cannot: Text?,
  in_place_since: Moment,
  reasons: List<Reason>,
  lingering: Lingering?,
}

pub fn summarize(db: State, engineer: Engineer, id: Str, measure: Measure, now: Moment) -> Summary {
  Summary {
    id,
    version: Version { id, revision: measure.revision },
    title: measure.details.title,
    area: measure.details.area,
    shoppers_cannot: measure.details.notice?.shoppers_cannot,
    in_place_since: measure.in_place_since(),
    reasons: measure.links.map(link => reason(db, engineer, link)),
    lingering: db.left_over_since(measure)
      .map(since => Lingering { since, days: dates.whole_days(since, now) }),
  }
}

pub fn reason(db: State, engineer: Engineer, link: Link) -> Reason {
  problem = db.problem(engineer, link.problem_id)
  Reason {
    id: link.problem_id,
    title: problem.details.title,
    began: problem.began(),
    closed_at: problem.closed_at,
    linked_by: account.name_of(db, link.made.user_id),
  }
}
