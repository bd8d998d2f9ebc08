// The steps that move a measure from one status to another, and when each is refused.
import ./rows { Status, Step }

// How someone stands to a measure. A `colleague` is an engineer who didn't record it.
pub type Decider = lead | recorder | colleague

pub type Refusal = lead_only | recorder_only | left_over | still_needed | wrong_status

// The first row that matches wins. `is_needed` says that one of the measure's problems is open.
pub table refusal(step: Step, status: Status, who: Decider, is_needed: Bool) -> Refusal? {
  :make_permanent              | _                                     | :recorder or :colleague | _     => :lead_only
  :reinstate                   | :permanent                            | :recorder or :colleague | _     => :lead_only
  :withdraw                    | :in_place or :ready                   | :recorder or :colleague | false => :left_over
  :withdraw                    | _                                     | :colleague              | _     => :recorder_only
  :reinstate                   | :put_back or :permanent or :withdrawn | _                       | _     => none
  _                            | :put_back or :permanent or :withdrawn | _                       | _     => :wrong_status
  :mark_ready or :put_back or :make_permanent | _                      | _                       | true  => :still_needed
  :mark_ready                  | :in_place                             | _                       | _     => none
  :unmark or :put_back         | :ready                                | _                       | _     => none
  :make_permanent or :withdraw | _                                     | _                       | _     => none
  _                            | _                                     | _                       | _     => :wrong_status
}

pub table status_after(step: Step) -> Status {
  :mark_ready           => :ready
  :put_back             => :put_back
  :make_permanent       => :permanent
  :withdraw             => :withdrawn
  :unmark or :reinstate => :in_place
}

// State.rules would hold if every step were refused. This shows that a left-over measure is never
// stuck: any engineer can see it put back, and the lead can keep it.
pub proof fn left_over_can_be_settled(who: Decider) {
  claim refusal(:mark_ready, :in_place, who, false) is none
  claim refusal(:put_back, status_after(:mark_ready), who, false) is none
  claim refusal(:make_permanent, :in_place, :lead, false) is none
  claim refusal(:make_permanent, :ready, :lead, false) is none
}

// A measure that was recorded by mistake isn't stuck either.
pub proof fn mistaken_can_be_withdrawn(is_needed: Bool) {
  claim refusal(:withdraw, :in_place, :recorder, true) is none
  claim refusal(:withdraw, :in_place, :lead, is_needed) is none
  claim refusal(:withdraw, :ready, :lead, is_needed) is none
}

// The harm to avoid is a measure that's off the board while shoppers still meet it. The lead can
// bring back any that has left.
pub proof fn mistakes_can_be_corrected(status: Status, is_needed: Bool) {
  claim status.is_on_board() or refusal(:reinstate, status, :lead, is_needed) is none
  claim status_after(:reinstate).is_on_board()
}
