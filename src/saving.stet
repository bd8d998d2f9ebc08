// The only ways to write to the private tables. Each says in the history what was done.
part of state

// Returns the new problem's id.
pub fn State.add_problem(edit self, edit tx: Tx, take problem: Problem) -> Text {
  id = tx.new_id()
  problem.revision = @add_entry(edit tx, id, :recorded, "")
  @problems.insert(id, problem)
  id
}

pub fn State.save_problem(
  edit self,
  edit tx: Tx,
  id: Str,
  take problem: Problem,
  event: Event,
  note: Prose = "",
) {
  problem.revision = @add_entry(edit tx, id, event, note)
  @problems.put(id, problem)
}

// Returns the new measure's id.
pub fn State.add_measure(edit self, edit tx: Tx, take measure: Measure) -> Text {
  id = tx.new_id()
  measure.revision = @add_entry(edit tx, id, :recorded, "")
  @measures.insert(id, measure)
  id
}

pub fn State.save_measure(
  edit self,
  edit tx: Tx,
  id: Str,
  take measure: Measure,
  event: Event,
  note: Prose = "",
) {
  measure.revision = @add_entry(edit tx, id, event, note)
  @measures.put(id, measure)
}

// Saves a measure whose links have changed, which may cost it its ready mark.
pub fn State.save_links(edit self, edit tx: Tx, id: Str, take measure: Measure, event: Event) {
  @save_measure(edit tx, id, measure, event)
  @unmark_if_needed(edit tx, id)
}

// Takes the ready mark off each measure that has an open problem.
pub fn State.unmark_all_needed(edit self, edit tx: Tx) {
  claim every id: Text { @is_marked_safely(id) }

  ids = @measures.all().keys()
  for done, id in ids {
    invariant every i in 0..done { @is_marked_safely(ids[i]) }
    invariant every key: Text { @measures.row(key)?.links == (old @measures).row(key)?.links }
    invariant every key: Text {
      @measures.row(key)?.details == (old @measures).row(key)?.details
    }

    invariant every key: Text {
      @measures.row(key)?.handed_to == (old @measures).row(key)?.handed_to
    }

    invariant every key: (Text, Text) {
      if (old @history).row(key) is not none { @history.row(key) is not none }
    }

    @unmark_if_needed(edit tx, id)
  }
}

pub spec fn State.is_marked_safely(self, id: Str) -> Bool {
  if @measures.row(id) is some(measure) and measure.status is :ready {
    every link in measure.links { @closing_of(link) is not none }
  }
}

fn State.unmark_if_needed(edit self, edit tx: Tx, id: Str) {
  var measure = @measures.get(id) else return
  if measure.status is not :ready { return }
  problem_id = @open_problem_of(measure) else return
  measure.status = :in_place
  measure.decision = none
  @save_measure(edit tx, id, measure, :needed_again(problem_id))
}

// Adds a line to the history of the problem or measure that has this id, and returns the line's
// own.
pub fn State.add_entry(edit self, edit tx: Tx, id: Str, event: Event, note: Prose) -> Text {
  entry_id = tx.new_id()
  stamp = Stamp { user_id: tx.user_id, at: tx.now }
  @history.insert((id, entry_id), Entry { stamp, event, note })
  entry_id
}
