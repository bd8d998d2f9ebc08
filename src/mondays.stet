// When the Monday mail goes. letters.stet says what's in it.
import server/backend { Tx }
import server/jobs
import server/rules
import ./dates
import ./outbox
import ./state { database, Engineer, State }

const only_row = "next"

// Call this at each start. It only does something at the first, which mails nobody.
pub fn plan_first() {
  if database.state().mondays.has(only_row) { return }
  database.change(rules.no_caller(), (db, tx) => {
    db.mondays.put(only_row, dates.next_monday_at_nine(tx.now))
  })
}

pub fn run() {
  jobs.when_due(database, db => db.mondays.times(it => it.due), mail_everyone)
}

// The next one is counted from now, so that any Mondays that were missed make just one mail.
fn mail_everyone(edit db: State, edit tx: Tx, row: Str) {
  next = dates.next_monday_at_nine(tx.now)
  db.mondays.put(row, next)
  for reader in Engineer.all_active(tx.members) {
    outbox.tell(edit tx, reader.id, :monday(until: next))
  }
}
