// All that support may know about the measures. It has no id, since those count the hidden rows.
part of state

// What support can expect to happen next.
pub type Outlook = problem_open | cause_over | permanent | back_on(at: Moment)

pub data ShownNotice {
  area: Area,
  shoppers_cannot: Text,
  advice: Text,
  since: Moment,
  outlook: Outlook,
}

// All that support may know, as NOTES.md lists it. Whatever this reads, they can learn.
pub spec fn State.known_to_support(self) -> [ShownNotice] {
  @saved_measures().filter_map(((_, measure)) => @known_of(measure))
}

pub spec fn State.known_of(self, measure: Measure) -> ShownNotice? {
  written = try measure.details.notice
  outlook = if @is_needed(measure) {
    Outlook.problem_open
  } else if @is_left_over(measure) {
    Outlook.cause_over
  } else if measure.status is :permanent {
    Outlook.permanent
  } else if measure.status is :put_back and measure.decision is some(decision) {
    Outlook.back_on(decision.stamp.at)
  } else {
    return none
  }

  ShownNotice {
    area: measure.details.area,
    shoppers_cannot: written.shoppers_cannot,
    advice: written.advice,
    since: measure.details.since else measure.recorded.at,
    outlook,
  }
}

// Whether the measure is in place or permanent, or this many folds lead from it to one that is.
pub spec fn State.is_off_after(self, id: Str, folds: Int) -> Bool {
  decreases max(folds, 0)

  measure = @saved_measure(id) else return false
  if measure.status is :withdrawn and measure.decision?.folded_into is some(kept_id) {
    folds > 0 and @is_off_after(kept_id, folds - 1)
  } else {
    folds == 0 and measure.status is :in_place | :ready | :permanent
  }
}

pub spec fn State.is_off(self, id: Str) -> Bool {
  any folds: Int { @is_off_after(id, folds) }
}

// Anyone who is signed in may read these.
pub fn State.notices(self, _user: User) -> List<ShownNotice> {
  claim result == @known_to_support()

  @measures.all().to_list().filter_map(((_, measure)) => @notice_of(measure))
}

fn State.notice_of(self, measure: Measure) -> ShownNotice? {
  claim result == @known_of(measure)

  // Support hears of each measure that shoppers meet, and is never told that it's back on.
  claim if measure.details.notice is some(written)
      and measure.status is :in_place | :ready | :permanent {
    result is some(shown)
      and shown.shoppers_cannot == written.shoppers_cannot
      and shown.advice == written.advice
      and shown.outlook is not :back_on(_)
  }

  // Support is never told that shoppers can't do something that they can.
  claim if measure.status is :put_back | :withdrawn and result is some(shown) {
    shown.outlook is :back_on(_)
  }

  notice = try measure.details.notice
  outlook: Outlook = match measure.status {
    :in_place | :ready => if @open_problem_of(measure) is none {
      :cause_over
    } else {
      :problem_open
    }
    :permanent => :permanent
    :put_back => :back_on(try measure.decision?.stamp.at)
    :withdrawn => return none
  }

  ShownNotice {
    area: measure.details.area,
    shoppers_cannot: notice.shoppers_cannot,
    advice: notice.advice,
    since: measure.in_place_since(),
    outlook,
  }
}
