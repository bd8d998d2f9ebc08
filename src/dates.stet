// Counting days, and checking the times that people type.
import calls

// The start of the year 2000. Anything earlier is a slip in typing the year.
const earliest = Moment.from_seconds(946_684_800)

// Refuses a time that can't be right, with a message for the form's `field`.
pub fn check_past(typed: Moment?, now: Moment, field: Str) {
  claim succeeds == (if typed is some(time) { earliest <= time <= now })

  at = typed else return
  if at > now {
    fail calls.invalid("That time hasn't come yet.", field: field)
  }

  if at < earliest {
    fail calls.invalid("That's too long ago. Check the year.", field: field)
  }
}

// Counts the whole days from `since` to `now`. It's 0 if the server's clock has been set back.
pub fn whole_days(since: Moment, now: Moment) -> Int {
  claim are_whole_days(result, since, now)

  max(0, (now - since) / 24h)
}

pub spec fn are_whole_days(days: Int, since: Moment, now: Moment) -> Bool {
  elapsed = max(0, now.micros() - since.micros())
  days * 86_400_000_000 <= elapsed < (days + 1) * 86_400_000_000
}

// The board ranks by the time of the last closing, and this shows that its days are then in order.
pub proof fn earlier_has_more_days(earlier: Moment, later: Moment, now: Moment) {
  claim if earlier <= later { whole_days(earlier, now) >= whole_days(later, now) >= 0 }
}

expect whole_days(earliest, earliest + 24h - 1s) == 0
expect whole_days(earliest, earliest + 24h) == 1
expect whole_days(earliest + 48h, earliest) == 0
