// A plain model of the board, written from the brief and NOTES.md, for story.tests to compare the
// server with. It calls none of the server's code. Time is in hours.
import ./rows { Status, Step }

// Ann and Bo are engineers, and Sam is in support.
pub type Who = ann | bo | lead | sam

// What a measure stops shoppers from doing. There are few, so that measures often share one.
pub type Wording = pay | sign_in

// How many days before the story each problem began.
pub const problem_ages = [23, 40, 10]

// `changes` counts the changes to each, which a note isn't. `turn` puts the closings in order.
pub data ModelProblem { closed_at: Int?, changes: Int = 0, turn: Int = 0 }

pub data ModelMeasure {
  recorder: Who,
  owner: Who,
  problems: List<Int>,
  linked_by: Map<Int, Who>,
  reopened_by: Map<Int, Who> = Map(),  // since it was linked
  wording: Wording?,
  rewordings: List<(Wording?, Wording?)> = [],
  status: Status = :in_place,
  decided_at: Int = 0,
  decided_by: Who? = none,
  folded_into: Int? = none,
  changes: Int = 0,
  history: List<Who>,
}

pub data Model {
  hour: Int = 0,
  problems: List<ModelProblem> = [],
  measures: List<ModelMeasure> = [],
  last_decided_first: List<Int> = [],
  in_support: List<Who> = [:sam],
}

pub fn Model.is_active(self, who: Who) -> Bool { not @in_support.has(who) }

pub fn ModelMeasure.is_in_place(self) -> Bool { @status is :in_place | :ready }

fn ModelMeasure.changed_by(edit self, who: Who) {
  @changes += 1
  @history.push(who)
}

fn ModelMeasure.gain(edit self, problem: Int, who: Who) {
  @problems.push(problem)
  @linked_by[problem] = who
  _ = @reopened_by.swap_remove(problem)
}

pub fn Model.is_open(self, problem: Int) -> Bool { @problems[problem].closed_at is none }

pub fn Model.is_needed(self, measure: ModelMeasure) -> Bool {
  measure.problems.any(problem => @is_open(problem))
}

pub fn Model.left_over_since(self, measure: ModelMeasure) -> Int? {
  if not measure.is_in_place() or @is_needed(measure) { return none }
  measure.problems.filter_map(problem => @problems[problem].closed_at).max()
}

pub fn Model.days(self, measure: ModelMeasure) -> Int? {
  (@hour - try @left_over_since(measure)) / 24
}

fn Model.is_off(self, measure: ModelMeasure) -> Bool {
  if measure.folded_into is some(kept) { return @is_off(@measures[kept]) }
  measure.status is not :put_back | :withdrawn
}

pub fn Model.is_newly_back(self, measure: ModelMeasure) -> Bool {
  is_still_off = @measures.any(other => other.wording == measure.wording and @is_off(other))
  measure.status is :put_back and @hour - measure.decided_at < 7 * 24 and not is_still_off
}

pub fn Model.may_unlink(self, who: Who, measure: ModelMeasure, problem: Int) -> Bool {
  if @is_open(problem) { who is :lead or measure.linked_by.get(problem) == who } else { true }
}

// Returns the status that the step leads to, or none if it should be refused.
pub fn Model.after_step(self, who: Who, measure: ModelMeasure, step: Step) -> Status? {
  is_left_over = @left_over_since(measure) is not none
  match step {
    _ if not @is_active(who) => none
    :mark_ready if is_left_over and measure.status is :in_place => :ready
    :unmark if measure.status is :ready => :in_place
    :put_back if is_left_over and measure.status is :ready => :put_back
    :make_permanent if is_left_over and who is :lead => :permanent
    :withdraw if measure.is_in_place() and who is :lead => :withdrawn
    :withdraw if measure.is_in_place() and who == measure.recorder and not is_left_over =>
      :withdrawn
    :reinstate if measure.status is :put_back | :withdrawn => :in_place
    :reinstate if measure.status is :permanent and who is :lead => :in_place
    else => none
  }
}

// ## Changes
// Each returns whether it's accepted. `seen` is the board as the person's screen shows it.

// Closes a problem that the screen shows as open, and reopens one that it shows as closed.
pub fn Model.flip(edit self, seen: Model, who: Who, problem: Int, hours_ago: Int) -> Bool {
  if not @is_active(who) or seen.problems[problem].changes != @problems[problem].changes {
    return false
  }

  @problems[problem].closed_at = if @is_open(problem) { @hour - hours_ago } else { none }
  @problems[problem].changes += 1
  @problems[problem].turn = @problems.sum(it => it.changes)
  if @is_open(problem) {
    for edit measure in @measures { measure.reopened_by[problem] = who }
  }

  @drop_unsafe_marks(who)
  true
}

pub fn Model.link(edit self, who: Who, measure: Int, problem: Int) -> Bool {
  if not @is_active(who) or not @measures[measure].is_in_place() { return false }
  if @measures[measure].problems.has(problem) { return true }
  @measures[measure].gain(problem, who)
  @measures[measure].changed_by(who)
  @drop_unsafe_marks(who)
  true
}

pub fn Model.unlink(edit self, seen: Model, who: Who, measure: Int, problem: Int) -> Bool {
  if not @is_active(who) or not @measures[measure].is_in_place() { return false }
  if not @measures[measure].problems.has(problem) { return true }
  is_stale = seen.measures[measure].changes != @measures[measure].changes
    or seen.is_open(problem) != @is_open(problem)
  if is_stale or @measures[measure].problems.size == 1 { return false }
  if not @may_unlink(who, @measures[measure], problem) { return false }
  @measures[measure].problems.retain(other => other != problem)
  @measures[measure].changed_by(who)
  true
}

pub fn Model.take_step(edit self, seen: Model, who: Who, measure: Int, step: Step) -> Bool {
  if seen.measures[measure].changes != @measures[measure].changes { return false }
  status = @after_step(who, @measures[measure], step) else return false
  @measures[measure].status = status
  @measures[measure].decided_at = @hour
  @measures[measure].decided_by = who
  @measures[measure].folded_into = none
  @last_decided_first.retain(other => other != measure)
  @last_decided_first.insert(0, measure)
  @measures[measure].changed_by(who)
  true
}

pub fn Model.reword(edit self, seen: Model, who: Who, measure: Int, wording: Wording?) -> Bool {
  if not @is_active(who) { return false }
  edit edited = @measures[measure]
  if edited.status is :permanent and who is not :lead { return false }
  if seen.measures[measure].wording != edited.wording { return false }
  if wording == edited.wording { return true }
  edited.rewordings.push((edited.wording, wording))
  edited.wording = wording
  edited.changed_by(who)
  true
}

pub fn Model.hand_over(edit self, seen: Model, who: Who, measure: Int, to: Who) -> Bool {
  if not @is_active(who) or not @is_active(to) { return false }
  owner = copy @measures[measure].owner
  if seen.is_active(owner) != @is_active(owner) { return false }
  edit handed = @measures[measure]
  if not handed.is_in_place() or seen.measures[measure].changes != handed.changes { return false }
  if to == handed.owner { return true }
  handed.owner = to
  handed.changed_by(who)
  true
}

pub fn Model.fold(edit self, seen: Model, who: Who, extra: Int, kept: Int) -> Bool {
  if extra == kept or not @is_active(who) { return false }
  for i in [extra, kept] {
    if not @measures[i].is_in_place() or seen.measures[i].changes != @measures[i].changes {
      return false
    }
  }

  folded = copy @measures[extra]
  if who is not :lead and (who != folded.recorder or not @is_needed(folded)) { return false }
  if folded.status is :ready { return false }
  if folded.wording is not none and @measures[kept].wording is none { return false }

  for problem in folded.problems {
    if not @measures[kept].problems.has(problem) { @measures[kept].gain(problem, who) }
  }

  @measures[kept].changed_by(who)
  @measures[extra].status = :withdrawn
  @measures[extra].folded_into = kept
  @measures[extra].changed_by(who)
  @drop_unsafe_marks(who)
  true
}

pub fn Model.add_note(edit self, who: Who, measure: Int) -> Bool {
  if not @is_active(who) { return false }
  @measures[measure].history.push(who)
  true
}

fn Model.drop_unsafe_marks(edit self, who: Who) {
  for i in 0..@measures.size {
    if @measures[i].status is :ready and @is_needed(@measures[i]) {
      @measures[i].status = :in_place
      @measures[i].changed_by(who)
    }
  }
}
