// Counting days and weeks, and checking the times that people type.
import calls
import time
import server/backend { Now }

// The start of the year 2000. Anything earlier is a slip in typing the year.
const earliest = Moment.from_seconds(946_684_800)

// Refuses a time that can't be right, with a message for the form's `field`.
pub fn check_past(typed: Moment?, now: Moment, field: Str) {
  claim succeeds == (if typed is some(time) { earliest <= time <= now })

  at = typed else return
  if at > now {
    fail calls.invalid("That time hasn't come yet.", field: field)
  }

  if at < earliest {
    fail calls.invalid("That's too long ago. Check the year.", field: field)
  }
}

// Counts the whole days from `since` to `now`. It's 0 if the server's clock has been set back.
pub fn whole_days(since: Moment, now: Moment) -> Int {
  claim are_whole_days(result, since, now)

  max(0, (now - since) / 24h)
}

pub spec fn are_whole_days(days: Int, since: Moment, now: Moment) -> Bool {
  elapsed = max(0, now.micros() - since.micros())
  days * 86_400_000_000 <= elapsed < (days + 1) * 86_400_000_000
}

// That's 09:00 UTC on 5 January 1970.
const a_monday_at_nine = Moment.from_seconds(4 * 86_400 + 9 * 3_600)

// Returns the first Monday 09:00 UTC that's later than `now`.
pub fn next_monday_at_nine(now: Now) -> Moment {
  claim now < result <= now + 168h
  claim (result.micros() - a_monday_at_nine.micros()) % (7 * 86_400_000_000) == 0

  into_week = (now.ms() - a_monday_at_nine.ms()).floor_mod(168h.ms())
  Moment.from_ms(now.ms() - into_week) + 168h
}

// The board ranks by the time of the last closing, and this shows that its days are then in order.
pub proof fn earlier_has_more_days(earlier: Moment, later: Moment, now: Moment) {
  claim if earlier <= later { whole_days(earlier, now) >= whole_days(later, now) >= 0 }
}

expect whole_days(earliest, earliest + 24h - 1s) == 0
expect whole_days(earliest, earliest + 24h) == 1
expect whole_days(earliest + 48h, earliest) == 0

test "the next Monday at nine is one by the calendar, and at most a week away" (seconds: u32) {
  now = Moment.from_seconds(seconds)
  next = next_monday_at_nine(now)
  expect time.date(next).weekday() == 1 and "{next}".ends_with("T09:00:00.000Z")
  expect now < next <= now + 168h
  expect next_monday_at_nine(next - 1ms) == next and next_monday_at_nine(next) == next + 168h
}
