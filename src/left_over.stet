// When a measure is left over, and for how long it has been.
part of state

// Returns the last of the measure's closings if it's left over, and none if it isn't.
pub fn State.left_over_since(self, measure: Measure) -> Moment? {
  claim (result is not none)
    == (measure.status is :in_place | :ready
      and every link in measure.links { @closing_of(link) is not none })
  claim if result is some(since) {
    (any link in measure.links { @closing_of(link) == since })
      and (every link in measure.links { @closing_of(link) is some(closing) and closing <= since })
  }

  closings = measure.links.map(link => @problems.get(link.problem_id)?.closed_at)
  if not measure.status.is_on_board() or closings.has(none) { return none }
  closings.filter_map(closing => closing).max()
}

// Returns the id of one of the measure's problems that isn't closed, if there's any.
fn State.open_problem_of(self, measure: Measure) -> Text? {
  claim (result is none) == (every link in measure.links { @closing_of(link) is not none })

  measure.links.last_where(link => @problems.get(link.problem_id)?.closed_at is none)?.problem_id
}

spec fn State.closing_of(self, link: Link) -> Moment? { @problems.row(link.problem_id)?.closed_at }
