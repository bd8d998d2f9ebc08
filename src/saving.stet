// The only ways to write to the private tables. Each says in the history what was done.
part of state

pub fn State.save_problem(
  edit self,
  edit tx: Tx,
  id: Str,
  take problem: Problem,
  event: Event,
  note: Prose = "",
) {
  problem.revision += 1
  @problems.put(id, problem)
  @add_entry(edit tx, id, event, note)
}

pub fn State.save_measure(
  edit self,
  edit tx: Tx,
  id: Str,
  take measure: Measure,
  event: Event,
  note: Prose = "",
) {
  measure.revision += 1
  @measures.put(id, measure)
  @add_entry(edit tx, id, event, note)
}

pub fn State.add_entry(edit self, edit tx: Tx, id: Str, event: Event, note: Prose) {
  stamp = Stamp { user_id: tx.user_id, at: tx.now }
  @history.insert((id, tx.new_id()), Entry { stamp, event, note })
}
