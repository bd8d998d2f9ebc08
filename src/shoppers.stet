// What shoppers can't do, for support to answer them from.
import unicode
import server/backend { Now, User }
import ./state { State }

pub type ShownNotice = state.ShownNotice

pub data Limits {
  off_now: List<ShownNotice>,
  permanent: List<ShownNotice>,
  back_on: List<ShownNotice>,
}

// Shoppers go on asking about something for a while after it's back.
const one_week = 168h

// Each list has the newest first.
export query limits(user: User, db: State, now: Now) -> Limits {
  notices = db.notices(user).sorted_by(notice => notice.since).reversed()

  // Two measures may take away the same thing, and it isn't back until both have been undone.
  still_off = notices
    .filter(notice => notice.outlook is not :back_on(_))
    .map(notice => unicode.name_key(notice.shoppers_cannot))
  Limits {
    off_now: notices.filter(notice => notice.outlook is :problem_open | :cause_over),
    permanent: notices.filter(notice => notice.outlook is :permanent),
    back_on: notices.filter(
      notice => is_newly_back(notice, now)
        and not still_off.has(unicode.name_key(notice.shoppers_cannot))
    ),
  }
}

fn is_newly_back(notice: ShownNotice, now: Moment) -> Bool {
  notice.outlook is :back_on(at) and now - at < one_week
}
