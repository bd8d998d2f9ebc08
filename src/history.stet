// What has happened to a problem or a measure, and the notes that engineers leave on it.
import calls
import server/backend { Tx }
import ./account
import ./edits
import ./rows { Event, Prose }
import ./state { Engineer, State }

// A problem or a measure at one point in its history. The page passes this back with a decision,
// which is refused if the record has changed since. A note doesn't count as a change.
pub data Version { id: Text, revision: Text }

// `as_of` is when a problem ended, if it was closed later than that.
pub data Line {
  key id: Text,
  who: Text,
  what: Text,
  at: Moment,
  as_of: Moment?,
  note: Text,
  changes: List<edits.Change>,
}

// Gives the newest first.
pub fn lines(db: State, engineer: Engineer, id: Str) -> List<Line> {
  db.history_of(engineer, id).map(((entry_id, entry)) => Line {
    id: entry_id,
    who: account.name_of(db, entry.stamp.user_id),
    what: describe(db, engineer, entry.event),
    at: entry.stamp.at,
    as_of: if entry.event is :closed(ended) and ended != entry.stamp.at { ended } else { none },
    note: entry.note,
    changes: edits.changes_in(entry.event),
  })
}

fn describe(db: State, engineer: Engineer, event: Event) -> Text {
  match event {
    :recorded => "recorded it"
    :edited_measure(before, after) if before.notice is none and after.notice is not none =>
      "edited it, and switched support's notice on"
    :edited_measure(before, after) if before.notice is not none and after.notice is none =>
      "edited it, and switched support's notice off, so support is no longer told"
    :edited | :edited_problem(_, _) | :edited_measure(_, _) => "edited it"
    :noted => "added a note"
    :closed(_) => "closed it"
    :reopened => "reopened it"
    :linked(ids) => "linked it to {titles_of(db, engineer, ids)}"
    :unlinked(id) => "unlinked it from {title_of(db, engineer, id)}"
    :step(:mark_ready) => "marked it ready to undo"
    :step(:unmark) => "took off its ready mark"
    :step(:put_back) => "confirmed that it's put back"
    :step(:make_permanent) => "accepted it as permanent"
    :step(:withdraw) => "withdrew it"
    :step(:reinstate) => "returned it to the board"
    :needed_again(id) => "took off its ready mark, since {title_of(db, engineer, id)} is open"
    :handed_over(from_id, to_id) =>
      "handed it from {account.name_of(db, from_id)} to {account.name_of(db, to_id)}"
    :folded_into(id) => "folded it into {measure_title(db, engineer, id)}"
    :took_in(id, gained) if gained.is_empty() => "folded {measure_title(db, engineer, id)} into it"
    :took_in(id, gained) => "folded {measure_title(db, engineer, id)} into it, which linked it to {titles_of(db, engineer, gained)}"
  }
}

fn title_of(db: State, engineer: Engineer, problem_id: Str) -> Text {
  "“{db.problem(engineer, problem_id).details.title}”"
}

fn titles_of(db: State, engineer: Engineer, problem_ids: [Text]) -> Text {
  problem_ids.map(id => title_of(db, engineer, id)).join(" and ")
}

fn measure_title(db: State, engineer: Engineer, id: Str) -> Text {
  "“{db.measure(engineer, id).details.title}”"
}

export mutation add_note(edit db: State, edit tx: Tx, id: Text, note: Prose) {
  db.check_exists(Engineer.changing(tx), id)
  if note.is_blank() { fail calls.invalid("Write a note first.", field: "note") }
  _ = db.add_entry(edit tx, id, :noted, note)
}
