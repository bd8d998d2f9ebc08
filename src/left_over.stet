// When a measure is left over, and for how long it has been.
part of state

// Returns the last of the measure's closings if it's left over, and none if it isn't.
pub fn State.left_over_since(self, measure: Measure) -> Moment? {
  claim (result is not none) == @is_left_over(measure)
  claim if result is some(since) { @is_last_closing(measure, since) }

  closings = measure.links.map(link => @problems.get(link.problem_id)?.closed_at)
  if not measure.status.is_on_board() or closings.has(none) { return none }
  closings.filter_map(closing => closing).max()
}

// Returns the id of one of the measure's problems that isn't closed, if there's any.
fn State.open_problem_of(self, measure: Measure) -> Text? {
  claim (result is not none) == @has_open_problem(measure)

  measure.links.last_where(link => @problems.get(link.problem_id)?.closed_at is none)?.problem_id
}

// ## The brief's words, for claims

pub spec fn State.is_left_over(self, measure: Measure) -> Bool {
  measure.status is :in_place | :ready and not @has_open_problem(measure)
}

pub spec fn State.is_needed(self, measure: Measure) -> Bool {
  measure.status is :in_place | :ready and @has_open_problem(measure)
}

pub spec fn State.has_open_problem(self, measure: Measure) -> Bool {
  any link in measure.links { @closing_of(link) is none }
}

pub spec fn State.is_last_closing(self, measure: Measure, time: Moment) -> Bool {
  (any link in measure.links { @closing_of(link) == time })
    and (every link in measure.links { @closing_of(link) is some(closing) and closing <= time })
}

spec fn State.closing_of(self, link: Link) -> Moment? { @problems.row(link.problem_id)?.closed_at }
