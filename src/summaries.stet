// A measure as the engineers' screens show it.
import ../share/areas { Area }
import ../share/standing { Standing }
import ./account
import ./dates
import ./history { Version }
import ./rows { Link, Measure, Status, Step }
import ./state { Engineer, State }

// One of the problems that a measure is linked to. `may_unlink` goes by who this engineer is, and
// not by whether the measure can spare it.
pub data Reason {
  key id: Text,
  title: Text,
  began: Moment,
  closed_at: Moment?,
  linked_by: Text,
  may_unlink: Bool,
}

// How long a measure has been left over. `since` is the last closing of its problems.
pub data Lingering { since: Moment, days: Int }

// The decision that gave a measure its standing.
pub data Decided { by: Text, at: Moment, note: Text }

// This is sent even while they aren't active, since a query of the board can't see the accounts.
// `owners.active` says who is.
pub data Owner { key id: Text, name: Text, is_me: Bool }

// `steps` are those that this engineer may take now.
pub data Summary {
  key id: Text,
  version: Version,
  title: Text,
  area: Area,
  owner: Owner,
  shoppers_cannot: Text?,
  in_place_since: Moment,
  reasons: List<Reason>,
  lingering: Lingering?,
  standing: Standing,
  decided: Decided?,
  steps: List<Step>,
}

// Whether this names the measure and its owner, and says rightly if it's left over and for how
// long.
pub spec fn Summary.is_true_of(self, db: State, measure: Measure, now: Moment) -> Bool {
  @title == measure.details.title
    and @owner.id == (measure.handed_to else measure.recorded.user_id)
    and (@standing is :left_over) == (db.is_left_over(measure) and measure.status is :in_place)
    and (@standing is :ready) == (measure.status is :ready)
    and (@lingering is not none) == db.is_left_over(measure)
    and if @lingering is some(lingering) {
      db.is_last_closing(measure, lingering.since)
        and dates.are_whole_days(lingering.days, lingering.since, now)
    }
}

pub fn summarize(db: State, engineer: Engineer, id: Str, measure: Measure, now: Moment) -> Summary {
  claim succeeds == db.has_problems_of(measure)
  claim if succeeds { result.id == id and result.is_true_of(db, measure, now) }

  left_over_since = db.left_over_since(measure)
  Summary {
    id,
    version: Version { id, revision: measure.revision },
    title: measure.details.title,
    area: measure.details.area,
    owner: owner(db, engineer, measure.owner_id()),
    shoppers_cannot: measure.details.notice?.shoppers_cannot,
    in_place_since: measure.in_place_since(),
    reasons: measure.links.map(link => reason(db, engineer, link)),
    lingering: left_over_since.map(since => Lingering {
      since,
      days: dates.whole_days(since, now),
    }),
    standing: standing_of(measure.status, is_left_over: left_over_since is not none),
    decided: measure.decision.map(decision => Decided {
      by: account.name_of(db, decision.stamp.user_id),
      at: decision.stamp.at,
      note: decision.note,
    }),
    steps: Step.all.filter(step => db.step_refusal(engineer, measure, step) is none),
  }
}

table standing_of(status: Status, is_left_over: Bool) -> Standing {
  :in_place  | true  => :left_over
  :in_place  | false => :needed
  :ready     | _     => :ready
  :put_back  | _     => :put_back
  :permanent | _     => :permanent
  :withdrawn | _     => :withdrawn
}

pub fn owner(db: State, engineer: Engineer, id: Str) -> Owner {
  Owner { id, name: account.name_of(db, id), is_me: id == engineer.id }
}

pub fn reason(db: State, engineer: Engineer, link: Link) -> Reason {
  problem = db.problem(engineer, link.problem_id)
  Reason {
    id: link.problem_id,
    title: problem.details.title,
    began: problem.began(),
    closed_at: problem.closed_at,
    linked_by: account.name_of(db, link.made.user_id),
    may_unlink: engineer.may_unlink(link, problem.is_open()),
  }
}
