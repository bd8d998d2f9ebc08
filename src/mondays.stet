// When the Monday mail goes. letters.stet says what's in it.
import tasks
import server/backend { Tx }
import server/jobs
import server/rules
import ./dates
import ./outbox
import ./state { database, Engineer, State }

const only_row = "next"

// Setting the clock back by up to this much repeats no mail. It's over an hour, since that may be
// done by hand. A clock that goes back further was wrong, so its Mondays haven't really come.
const small_step = 90m

// Call this at each start. It mails nobody, and plans the first mail or mends a wrong clock's plan.
pub fn plan() {
  next = database.state().mondays.get(only_row) else return plan_from_now()
  if is_set_back(next - 168h, Clock.now()) { plan_from_now() }
}

// Nothing announces that the clock has been put right, so this looks until the server stops.
pub fn follow_clock() {
  var last_look = Clock.now()
  while tasks.sleep(1s) is :woke {
    now = Clock.now()
    if is_set_back(last_look, now) { plan_from_now() } else { plan() }
    last_look = now
  }
}

fn is_set_back(reached: Moment, now: Moment) -> Bool { reached - now > small_step }

fn plan_from_now() {
  database.change(rules.no_caller(), (db, tx) => {
    db.mondays.put(only_row, dates.next_monday_at_nine(tx.now))
  })
}

pub fn run() {
  jobs.when_due(database, db => db.mondays.times(it => it.due), mail_everyone)
}

// The next one is counted from now, so that any Mondays that were missed make just one mail.
fn mail_everyone(edit db: State, edit tx: Tx, row: Str) {
  next = dates.next_monday_at_nine(tx.now)
  db.mondays.put(row, next)
  for reader in Engineer.all_active(tx.members) {
    outbox.tell(edit tx, reader.id, :monday(until: next))
  }
}
