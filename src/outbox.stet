// The mail about the board. A change saves whom to tell, and a job then tries until it's sent.
import error
import json { Json }
import logging
import smtp
import server/backend { Tx }
import server/jobs
import server/mail
import ./letters { Topic }
import ./mail_settings { Mailer }
import ./rows { Measure }
import ./state { database, Engineer, State }
import ./wording { Letter }

data Errand { reader_id: Text, topic: Topic }
Errand is Json { is_saved = true }

data Outbox {}

Outbox is jobs.Queue {
  name = "board mail"
  Value = Errand
}

// ## Whom to tell
// A mutation calls one of these at most once, so that nobody gets two mails for it.

// Call this after a change that may have made these measures left over, if none was before it.
pub fn tell_left_over(db: State, edit tx: Tx, measures: [(Text, Measure)]) {
  left_over = measures.filter(((_, measure)) => db.left_over_since(measure) is not none)
  if left_over.is_empty() { return }

  for reader in Engineer.all_active(tx.members) {
    theirs = left_over.filter(((_, measure)) => reader.answers_for(tx.members, measure.owner_id()))
    if not theirs.is_empty() { tell(edit tx, reader.id, :left_over(ids_of(theirs))) }
  }
}

// Call this after linking or reopening a problem, with its measures as they are before their ready
// marks come off.
pub fn tell_to_stop(db: State, edit tx: Tx, measures: [(Text, Measure)]) {
  stopped = measures.filter(((_, measure)) => {
    measure.status is :ready and db.left_over_since(measure) is none
  })

  if stopped.is_empty() { return }

  for reader in Engineer.all_active(tx.members) {
    theirs = stopped.filter(((_, measure)) => {
      was_marked_by(measure, reader) or reader.answers_for(tx.members, measure.owner_id())
    })

    marked = theirs.filter(((_, measure)) => was_marked_by(measure, reader))
    if not theirs.is_empty() {
      tell(edit tx, reader.id, :stop(ids_of(theirs), ids_of(marked)))
    }
  }
}

fn was_marked_by(measure: Measure, reader: Engineer) -> Bool {
  measure.decision?.stamp.user_id == reader.id
}

fn ids_of(measures: [(Text, Measure)]) -> List<Text> { measures.map(((id, _)) => id) }

// Nobody is mailed about what they did themselves.
pub fn tell(edit tx: Tx, reader_id: Str, topic: Topic) {
  if reader_id != tx.user_id {
    Outbox {}.add(edit tx, reader_id, Errand { reader_id, topic })
  }
}

// ## Sending

// That's over three days of tries. A limit in time would give up at a relay's first refusal, which
// may only mean a full mailbox, and would count the days that this server is down.
const retries = jobs.Options {
  waits: jobs.doubling(1s, 10m),
  give_up: :after_tries(500),
  max_concurrent_per_owner: 1,
}

// Sends the mail until the server stops. Without the settings, it waits for a start that has them.
pub fn send_all() {
  (mailer, site_url) = (mail_settings.mailer(), mail_settings.site_url()) catch e {
    logging.warn("mail about the board is being kept, since it can't be sent: {e}")
    return
  }

  // With `:exact`, one mail's failures don't slow the others.
  Outbox {}.run_calls(database, :exact, job => send(mailer, site_url, job.value), options: retries)
}

fn send(mailer: Mailer, site_url: Href, errand: Errand) {
  now = Clock.now()
  letter = current_letter(site_url, errand, now) else return
  address = smtp.Address.parse_international(letter.address)
    else fail jobs.give_up(error.other("the reader's address can't be mailed"))
  message = smtp.Mail {
    sender: smtp.Mailbox { name: "Still Switched Off", address: mailer.sender },
    to: [smtp.Mailbox { name: "", address }],
    subject: letter.subject,
    text: letter.text,
  }

  // A relay can be slow. If the mail has gone out of date by its last line, it's written afresh.
  jobs.require_sent(
    mail.try_send_smtp_if(
      mailer.relay,
      "",
      message,
      () => current_letter(site_url, errand, now) == letter,
    )
  )
}

fn current_letter(site_url: Href, errand: Errand, now: Moment) -> Letter? {
  (db, accounts) = (database.state(), database.members())
  wording.write(db, accounts, site_url, errand.reader_id, errand.topic, now) catch e {
    fail error.other("the board can't be read: {e.message}")
  }
}
