// All that support may know about the measures. It has no id, since those count the hidden rows.
part of state

// What support can expect to happen next.
pub type Outlook = problem_open | cause_over | permanent | back_on(at: Moment)

pub data ShownNotice {
  area: Area,
  shoppers_cannot: Text,
  advice: Text,
  since: Moment,
  outlook: Outlook,
}

// Anyone who is signed in may read these.
pub fn State.notices(self, _user: User) -> List<ShownNotice> {
  claim result == @known_to_support()

  all = @measures.all().to_list().filter_map(((_, measure)) => @notice_of(measure))
  @without_falsely_back(all)
}

fn State.notice_of(self, measure: Measure) -> ShownNotice? {
  claim result == @known_of(measure)

  // Support hears of each measure that shoppers meet, and is never told that it's back on.
  claim if measure.details.notice is some(written)
      and measure.status is :in_place | :ready | :permanent {
    result is some(shown)
      and shown.shoppers_cannot == written.shoppers_cannot
      and shown.advice == written.advice
      and shown.outlook is not :back_on(_)
  }

  // Support is never told that shoppers can't do something that they can.
  claim if measure.status is :put_back | :withdrawn and result is some(shown) {
    shown.outlook is :back_on(_)
  }

  notice = try measure.details.notice
  outlook: Outlook = match measure.status {
    :in_place | :ready => if @open_problem_of(measure) is none {
      :cause_over
    } else {
      :problem_open
    }
    :permanent => :permanent
    :put_back => :back_on(try measure.decision?.stamp.at)
    :withdrawn => return none
  }

  ShownNotice {
    area: measure.details.area,
    shoppers_cannot: notice.shoppers_cannot,
    advice: notice.advice,
    since: measure.in_place_since(),
    outlook,
  }
}

// Two measures may take away the same thing, and it isn't back while either is in effect.
fn State.without_falsely_back(self, notices: [ShownNotice]) -> List<ShownNotice> {
  claim result == notices.filter(it => not @is_falsely_back(it))

  still_off = @collect_wordings_in_effect()
  proof filter_same(
    notices,
    it => not @is_falsely_back(it),
    it => it.outlook is not :back_on(_) or not still_off.has(reading.key(it.shoppers_cannot)),
  )
  notices.filter(it => {
    it.outlook is not :back_on(_) or not still_off.has(reading.key(it.shoppers_cannot))
  })
}

// ## For claims

// All that support may know, as NOTES.md lists it. Whatever this reads, they can learn.
pub spec fn State.known_to_support(self) -> [ShownNotice] {
  @saved_measures()
    .filter_map(((_, measure)) => @known_of(measure))
    .filter(notice => not @is_falsely_back(notice))
}

pub spec fn State.known_of(self, measure: Measure) -> ShownNotice? {
  written = try measure.details.notice
  outlook = if @is_needed(measure) {
    Outlook.problem_open
  } else if @is_left_over(measure) {
    Outlook.cause_over
  } else if measure.status is :permanent {
    Outlook.permanent
  } else if measure.status is :put_back and measure.decision is some(decision) {
    Outlook.back_on(decision.stamp.at)
  } else {
    return none
  }

  ShownNotice {
    area: measure.details.area,
    shoppers_cannot: written.shoppers_cannot,
    advice: written.advice,
    since: measure.details.since else measure.recorded.at,
    outlook,
  }
}

spec fn State.is_falsely_back(self, notice: ShownNotice) -> Bool {
  notice.outlook is :back_on(_) and @shoppers_still_cannot(reading.key(notice.shoppers_cannot))
}
