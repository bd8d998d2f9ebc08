// The rows that the server saves. A form shows the message that follows each `where`.

pub type UserName = Text
  where not it.is_blank() and it.char_count() <= 100, "Enter a name of up to 100 characters."

pub type Title = Text
  where not it.is_blank() and it.char_count() <= 120, "Enter one line of up to 120 characters."

pub type Ticket = Text where it.char_count() <= 40, "Keep the ticket to 40 characters."
pub type Prose = Text where it.char_count() <= 2_000, "Keep this to 2,000 characters."

// Who did something, and when.
pub data Stamp { user_id: Text, at: Moment }

// What an engineer writes about a problem. `began` is none if it was recorded as it began.
pub data ProblemDetails {
  title: Title,
  ticket: Ticket = "",
  description: Prose = "",
  began: Moment? = none,
}

// Something that has gone wrong, and may justify some measures until it's closed. `revision` goes
// up each time that it's saved.
pub data Problem {
  details: ProblemDetails,
  recorded: Stamp,
  closed_at: Moment? = none,
  revision: Int = 0,
}

pub fn Problem.began(self) -> Moment { @details.began else @recorded.at }
pub fn Problem.is_open(self) -> Bool { @closed_at is none }

// A closing has the time that the problem ended, which may be before anyone said so.
pub type Event = recorded | edited | noted | closed(ended: Moment) | reopened

// One line in the history of a problem or a measure.
pub data Entry { stamp: Stamp, event: Event, note: Prose = "" }
