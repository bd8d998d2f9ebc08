// All that support may know about the measures. It has no id, since those count the hidden rows.
part of state

// What support can expect to happen next.
pub type Outlook = problem_open | cause_over | permanent | back_on(at: Moment)

pub data ShownNotice {
  area: Area,
  shoppers_cannot: Text,
  advice: Text,
  since: Moment,
  outlook: Outlook,
}

// All that support may know, as NOTES.md lists it. Whatever this reads, they can learn.
pub spec fn State.known_to_support(self) -> [ShownNotice] {
  @saved_measures()
    .filter_map(((_, measure)) => @known_of(measure))
    .filter(notice => not @is_falsely_back(notice))
}

spec fn State.is_falsely_back(self, notice: ShownNotice) -> Bool {
  notice.outlook is :back_on(_) and @is_wording_off(reading.key(notice.shoppers_cannot))
}

pub spec fn State.known_of(self, measure: Measure) -> ShownNotice? {
  written = try measure.details.notice
  outlook = if @is_needed(measure) {
    Outlook.problem_open
  } else if @is_left_over(measure) {
    Outlook.cause_over
  } else if measure.status is :permanent {
    Outlook.permanent
  } else if measure.status is :put_back and measure.decision is some(decision) {
    Outlook.back_on(decision.stamp.at)
  } else {
    return none
  }

  ShownNotice {
    area: measure.details.area,
    shoppers_cannot: written.shoppers_cannot,
    advice: written.advice,
    since: measure.details.since else measure.recorded.at,
    outlook,
  }
}

// Whether the measure is in place or permanent, or any number of folds lead to one that is.
pub spec fn State.is_off(self, id: Str) -> Bool {
  any folds: Folds { @is_off_after(id, folds) }
}

// This is a record so that an `any` over it has no limit.
pub spec data Folds { count: Int }

pub spec fn State.is_off_after(self, id: Str, folds: Folds) -> Bool {
  decreases max(folds.count, 0)

  measure = @saved_measure(id) else return false
  if measure.status is :withdrawn and measure.decision?.folded_into is some(kept_id) {
    folds.count > 0 and @is_off_after(kept_id, Folds { count: folds.count - 1 })
  } else {
    folds.count == 0 and measure.status is :in_place | :ready | :permanent
  }
}

// `wording` is a `reading.key`.
pub spec fn State.is_wording_off(self, wording: Str) -> Bool {
  any (id, measure) in @saved_measures() {
    @is_off(id)
      and measure.details.notice is some(written)
      and reading.key(written.shoppers_cannot) == wording
  }
}

// Anyone who is signed in may read these.
pub fn State.notices(self, _user: User) -> List<ShownNotice> {
  claim result == @known_to_support()

  @without_false_news(@measures.all().to_list().filter_map(((_, measure)) => @notice_of(measure)))
}

fn State.notice_of(self, measure: Measure) -> ShownNotice? {
  claim result == @known_of(measure)

  // Support hears of each measure that shoppers meet, and is never told that it's back on.
  claim if measure.details.notice is some(written)
      and measure.status is :in_place | :ready | :permanent {
    result is some(shown)
      and shown.shoppers_cannot == written.shoppers_cannot
      and shown.advice == written.advice
      and shown.outlook is not :back_on(_)
  }

  // Support is never told that shoppers can't do something that they can.
  claim if measure.status is :put_back | :withdrawn and result is some(shown) {
    shown.outlook is :back_on(_)
  }

  notice = try measure.details.notice
  outlook: Outlook = match measure.status {
    :in_place | :ready => if @open_problem_of(measure) is none {
      :cause_over
    } else {
      :problem_open
    }
    :permanent => :permanent
    :put_back => :back_on(try measure.decision?.stamp.at)
    :withdrawn => return none
  }

  ShownNotice {
    area: measure.details.area,
    shoppers_cannot: notice.shoppers_cannot,
    advice: notice.advice,
    since: measure.in_place_since(),
    outlook,
  }
}

// Two measures may take away the same thing, and it isn't back until both have been undone.
fn State.without_false_news(self, notices: [ShownNotice]) -> List<ShownNotice> {
  claim result == notices.filter(it => not @is_falsely_back(it))

  still_off = @wordings_off()
  proof filter_same(
    notices,
    it => not @is_falsely_back(it),
    it => it.outlook is not :back_on(_) or not still_off.has(reading.key(it.shoppers_cannot)),
  )
  notices.filter(it => {
    it.outlook is not :back_on(_) or not still_off.has(reading.key(it.shoppers_cannot))
  })
}

fn State.wordings_off(self) -> Set<Text> {
  claim every wording: Text { result.has(wording) == @is_wording_off(wording) }

  var wordings = Set<Text>(), known = Map<Text, Bool>()
  measures = @measures.all().to_list()
  for done, (id, measure) in measures {
    invariant every key, is_off in known { is_off == @is_off(key) }
    invariant every wording: Text {
      wordings.has(wording) == any (key, it) in measures[..done] {
        @is_off(key)
          and it.details.notice is some(written)
          and reading.key(written.shoppers_cannot) == wording
      }
    }

    notice = measure.details.notice else continue
    if @leads_to_off(id, edit known) { wordings.add(reading.key(notice.shoppers_cannot)) }
  }

  wordings
}

// Follows any folds to the last measure that was kept. They can't make a ring, since each is into a
// measure that's on the board. `known` has the answers so far, so that no fold is followed twice.
fn State.leads_to_off(self, id: Str, edit known: Map<Text, Bool>) -> Bool {
  proved require every key, is_off in known { is_off == @is_off(key) }
  claim every key, is_off in known { is_off == @is_off(key) }
  claim result == @is_off(id)

  var last = Text(id), passed = List<Text>()
  while not known.has(last) {
    invariant every key, is_off in known { is_off == @is_off(key) }
    invariant @is_off(last) == @is_off(id) and every key in passed { @is_off(key) == @is_off(id) }

    measure = @measures.get(last)
    if measure?.status == :withdrawn and measure?.decision?.folded_into is some(kept_id) {
      proof fold_is_off_with_kept(self, last, kept_id)
      passed.push(last)
      last = kept_id
    } else {
      known[last] = measure?.status is some(:in_place | :ready | :permanent)
    }
  }

  answer = known[last]
  for key in passed {
    invariant every other, is_off in known { is_off == @is_off(other) }

    known[key] = answer
  }

  answer
}

proof fn fold_is_off_with_kept(db: State, id: Str, kept_id: Str) {
  require db.saved_measure(id) is some(measure)
    and measure.status is :withdrawn
    and measure.decision?.folded_into == kept_id
  claim db.is_off(id) == db.is_off(kept_id)

  prove every folds: Folds {
    if db.is_off_after(kept_id, folds) { db.is_off(id) }
  } by {
    prove db.is_off_after(id, Folds { count: folds.count + 1 })
  }
}
