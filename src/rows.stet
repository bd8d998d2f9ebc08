// The rows that the server saves. A form shows the message that follows each `where`.
import ../share/areas { Area }

pub type UserName = Text
  where not it.is_blank() and it.char_count() <= 100, "Enter a name of up to 100 characters."

pub type Title = Text
  where not it.is_blank() and it.char_count() <= 120, "Enter one line of up to 120 characters."

pub type Ticket = Text where it.char_count() <= 40, "Keep the ticket to 40 characters."
pub type Prose = Text where it.char_count() <= 2_000, "Keep this to 2,000 characters."

// Who did something, and when.
pub data Stamp { user_id: Text, at: Moment }

// What an engineer writes about a problem. `began` is none if it was recorded as it began.
pub data ProblemDetails {
  title: Title,
  ticket: Ticket = "",
  description: Prose = "",
  began: Moment? = none,
}

// Something that has gone wrong, and may justify some measures until it's closed. `revision` is the
// id of the history entry for its last change.
pub data Problem {
  details: ProblemDetails,
  recorded: Stamp,
  closed_at: Moment? = none,
  revision: Text = "",
}

pub fn Problem.began(self) -> Moment { @details.began else @recorded.at }
pub fn Problem.is_open(self) -> Bool { @closed_at is none }

// What support is told. `shoppers_cannot` ends the sentence "Shoppers can't…".
pub data Notice { shoppers_cannot: Title, advice: Prose = "" }

// What an engineer writes about a measure. `notice` is none if shoppers can't tell that it's there,
// and `since` is none if it was recorded as it was taken.
pub data MeasureDetails {
  title: Title,
  area: Area,
  undo_steps: Prose = "",
  notice: Notice? = none,
  since: Moment? = none,
}

pub data Link { problem_id: Text, made: Stamp }

// What has been decided about a measure. Whether it's left over isn't saved, since that follows
// from its problems.
pub type Status = in_place | ready | put_back | permanent | withdrawn

pub fn Status.is_on_board(self) -> Bool { self is :in_place | :ready }

// steps.stet says where each of these leads, and who may take it.
pub type Step = mark_ready | unmark | put_back | make_permanent | withdraw | reinstate

// If a fold withdrew the measure, `folded_into` is the id of the one that was kept.
pub data Decision { stamp: Stamp, note: Prose, folded_into: Text? = none }

// A temporary workaround. `decision` is the one that gave it its status, if any did, and `revision`
// is the id of the history entry for its last change. `handed_to` is none until it's handed over.
pub data Measure {
  details: MeasureDetails,
  recorded: Stamp,
  links: List<Link>,
  status: Status = :in_place,
  decision: Decision? = none,
  revision: Text = "",
  handed_to: Text? = none,
}
  // With no problems at all, it would never have a last closing, and so would never come up.
  where links.size >= 1

pub fn Measure.in_place_since(self) -> Moment { @details.since else @recorded.at }
pub fn Measure.owner_id(self) -> Str { @handed_to else @recorded.user_id }

pub fn Measure.is_linked_to(self, problem_id: Str) -> Bool {
  @links.any(link => link.problem_id == problem_id)
}

pub type Event =
  | recorded
  | edited  // Only earlier releases saved this, and they didn't keep what had changed.
  | noted
  | closed(ended: Moment)  // The problem may have ended some time before anyone said so.
  | reopened
  | linked(problem_ids: List<Text>)
  | unlinked(problem_id: Text)
  | step(Step)
  | needed_again(problem_id: Text)  // That open problem took off the measure's ready mark.
  | edited_problem(before: ProblemDetails, after: ProblemDetails)
  | edited_measure(before: MeasureDetails, after: MeasureDetails)
  | handed_over(from_id: Text, to_id: Text)
  | folded_into(kept_id: Text)
  | took_in(extra_id: Text, problem_ids: List<Text>)  // It gained those problems by a fold.

// One line in the history of a problem or a measure.
pub data Entry { stamp: Stamp, event: Event, note: Prose = "" }
