// What shoppers can't do, for support to answer them from.
import server/backend { Now, User }
import ./reading
import ./rows { Measure, Notice }
import ./state { State }

pub type ShownNotice = state.ShownNotice

pub data Limits {
  off_now: List<ShownNotice>,
  permanent: List<ShownNotice>,
  back_on: List<ShownNotice>,
}

// Shoppers go on asking about something for a while after it's back.
const one_week = 168h

// What's back on has the last to be put back first, and the other lists have the last taken first.
export query limits(user: User, db: State, now: Now) -> Limits {
  spec known = db.known_to_support()
  claim succeeds
    and is_permutation(
      result.off_now,
      known.filter(it => it.outlook is :problem_open | :cause_over),
    )
    and is_permutation(result.permanent, known.filter(it => it.outlook is :permanent))
  claim succeeds
    and is_permutation(result.back_on, known.filter(it => was_put_back_within_a_week(it, now)))
  claim succeeds
    and is_newest_first(result.off_now)
    and is_newest_first(result.permanent)
    and is_newest_first(result.back_on)

  notices = db.notices(user).sorted_by(notice => notice.since).reversed()
  proof filter_same(notices, it => is_recent(it, now), it => was_put_back_within_a_week(it, now))
  Limits {
    off_now: notices.filter(notice => notice.outlook is :problem_open | :cause_over),
    permanent: notices.filter(notice => notice.outlook is :permanent),
    back_on: last_back_first(notices.filter(notice => is_recent(notice, now))),
  }
}

fn last_back_first(back: [ShownNotice]) -> List<ShownNotice> {
  proved require every notice in back { notice.outlook is :back_on(_) }
  claim is_permutation(result, back) and is_newest_first(result)

  back.sorted_by(notice => {
    :back_on(at) = notice.outlook else panic("each is back on")
    -at.micros()
  })
}

fn is_recent(notice: ShownNotice, now: Moment) -> Bool {
  notice.outlook is :back_on(at) and now - at < one_week
}

// Whether the times that the page shows beside these go from the latest to the earliest.
spec fn is_newest_first(listed: [ShownNotice]) -> Bool {
  every i in 1..listed.size { shown_time(listed[i - 1]) >= shown_time(listed[i]) }
}

spec fn shown_time(notice: ShownNotice) -> Moment {
  if notice.outlook is :back_on(at) { at } else { notice.since }
}

spec fn was_put_back_within_a_week(notice: ShownNotice, now: Moment) -> Bool {
  notice.outlook is :back_on(at) and now.micros() - at.micros() < 7 * 86_400_000_000
}

// However long ago a measure was taken, support can answer a shopper who meets it.
pub proof fn support_hears_of_each_measure(
  user: User,
  db: State,
  now: Now,
  id: Str,
  measure: Measure,
  written: Notice,
) {
  require db.saved_measure(id) == measure and measure.details.notice == written
  require measure.status is not :put_back | :withdrawn

  spec sent = limits(user, db, now)
  claim any shown in (if measure.status is :permanent { sent.permanent } else { sent.off_now }) {
    shown.shoppers_cannot == written.shoppers_cannot and shown.advice == written.advice
  }

  prove db.known_of(measure) is some(shown) and db.known_to_support().has(shown)
}

// The harm to avoid is that support has a shopper try something that's still switched off. A
// measure that's in place or permanent is named outright, so that it's covered even if
// `is_in_effect` is wrong.
pub proof fn nothing_is_back_while_it_is_off(
  user: User,
  db: State,
  now: Now,
  id: Str,
  measure: Measure,
  written: Notice,
) {
  require db.saved_measure(id) == measure and measure.details.notice == written
  require measure.status is not :put_back | :withdrawn or db.is_in_effect(id)
  claim every back in limits(user, db, now).back_on {
    reading.key(back.shoppers_cannot) != reading.key(written.shoppers_cannot)
  }

  prove db.reaches_live_measure(id, state.Folds { count: 0 }) or db.is_in_effect(id)
  prove db.shoppers_still_cannot(reading.key(written.shoppers_cannot))
  prove every back in limits(user, db, now).back_on {
    db.known_to_support().has(back) and was_put_back_within_a_week(back, now)
  }
}
