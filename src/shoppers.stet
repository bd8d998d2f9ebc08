// What shoppers can't do, for support to answer them from.
import text_search
import server/backend { Now, User }
import ./state { State }

pub type ShownNotice = state.ShownNotice

pub data Limits {
  off_now: List<ShownNotice>,
  permanent: List<ShownNotice>,
  back_on: List<ShownNotice>,
}

// Shoppers go on asking about something for a while after it's back.
const one_week = 168h

// Each list has the newest first.
export query limits(user: User, db: State, now: Now) -> Limits {
  notices = db.notices(user).sorted_by(notice => notice.since).reversed()
  Limits {
    off_now: notices.filter(notice => notice.outlook is :problem_open | :cause_over),
    permanent: notices.filter(notice => notice.outlook is :permanent),
    back_on: notices.filter(
      notice => is_newly_back(notice, now) and not is_still_off(notice, notices)
    ),
  }
}

fn is_newly_back(notice: ShownNotice, now: Moment) -> Bool {
  notice.outlook is :back_on(at) and now - at < one_week
}

// Two measures may take away the same thing, and it isn't back until both have been undone.
fn is_still_off(notice: ShownNotice, notices: [ShownNotice]) -> Bool {
  notices.any(other => {
    other.outlook is not :back_on(_)
      and text_search.equals_no_case(other.shoppers_cannot.trim(), notice.shoppers_cannot.trim())
  })
}
