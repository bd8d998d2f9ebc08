// When the Monday mail goes. letters.stet says what's in it.
import tasks
import server/backend { Tx }
import server/jobs
import server/rules
import ./dates
import ./outbox
import ./state { database, Engineer, State }

const only_row = "next"

pub fn run() {
  jobs.when_due(database, db => db.mondays.times(it => it.due), mail_everyone)
}

// The next one is counted from now, so that any Mondays that were missed make just one mail.
fn mail_everyone(edit db: State, edit tx: Tx, row: Str) {
  next = dates.next_monday_at_nine(tx.now)
  db.mondays.put(row, next)
  for reader in Engineer.all_active(tx.members) {
    outbox.tell(edit tx, reader.id, :monday(until: next))
  }
}

// ## Planning
// A clock that's wrongly ahead plans the next mail too late, so the mail is planned again when the
// clock is set back. There are two signs of that, and each catches what the other misses:
// - `check_plan` compares the clock with the saved plan. That works even if nobody saw the clock
//   move, as when the server was down, or if it went back by several small steps.
// - `follow_clock` compares the clock with what it said a second ago. That catches a large step
//   that lands just before a Monday's mail, which by the plan alone looks like a small one.

// Setting the clock back by up to this much repeats no mail. It's over an hour, since that may be
// done by hand. A clock that goes back further was wrong, so its Mondays haven't really come.
const small_step = 90m

const one_week = 168h

// Plans the first mail, or replaces a plan that's too far ahead. It mails nobody. This runs as the
// server starts, and then each second.
pub fn check_plan() {
  next_monday = database.state().mondays.get(only_row) else return plan_from_now()

  // A plan is always for the coming Monday, so the clock had reached this one when it was made.
  last_monday = next_monday - one_week
  if is_set_back(last_monday, Clock.now()) { plan_from_now() }
}

// Nothing announces that the clock has been put right, so this looks until the server stops.
pub fn follow_clock() {
  var last_look = Clock.now()
  while tasks.sleep(1s) is :woke {
    now = Clock.now()
    if is_set_back(last_look, now) { plan_from_now() } else { check_plan() }
    last_look = now
  }
}

// Whether the clock is more than a small step behind a time that it had already reached.
fn is_set_back(reached: Moment, now: Moment) -> Bool { reached - now > small_step }

fn plan_from_now() {
  database.change(rules.no_caller(), (db, tx) => {
    db.mondays.put(only_row, dates.next_monday_at_nine(tx.now))
  })
}
