// Times that people type, for something that they're recording after it happened.
import calls

// The start of the year 2000. Anything earlier is a slip in typing the year.
const earliest = Moment.from_seconds(946_684_800)

// Refuses a time that can't be right, with a message for the form's `field`.
pub fn check_past(typed: Moment?, now: Moment, field: Str) {
  claim succeeds == (if typed is some(time) { earliest <= time <= now })

  at = typed else return
  if at > now {
    fail calls.invalid("That time hasn't come yet.", field: field)
  }

  if at < earliest {
    fail calls.invalid("That's too long ago. Check the year.", field: field)
  }
}
