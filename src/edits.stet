// What an edit changed, field by field, for the history to show.
import ./rows { Event, MeasureDetails, ProblemDetails }

// A time is none if it was left blank, which means the time of recording.
pub type Value = text(Text) | time(Moment?)

pub data Change { key field: Text, before: Value, after: Value }

// Gives none for an event that isn't an edit, or whose versions weren't kept.
pub fn changes_in(event: Event) -> List<Change> {
  claim every change in result { change.before != change.after }

  fields = match event {
    :edited_problem(before, after) => problem_fields(before, after)
    :edited_measure(before, after) => measure_fields(before, after)
    else => return []
  }

  fields.filter(change => change.before != change.after)
}

fn problem_fields(before: ProblemDetails, after: ProblemDetails) -> List<Change> {
  [
    texts("Title", before.title, after.title),
    texts("Ticket", before.ticket, after.ticket),
    times("Began", before.began, after.began),
    texts("Details", before.description, after.description),
  ]
}

fn measure_fields(before: MeasureDetails, after: MeasureDetails) -> List<Change> {
  [
    texts("Title", before.title, after.title),
    texts("Part of checkout", before.area.label, after.area.label),
    times("In place since", before.since, after.since),
    texts("How to put it back", before.undo_steps, after.undo_steps),
    texts(
      "Shoppers can't…",
      before.notice?.shoppers_cannot else "",
      after.notice?.shoppers_cannot else "",
    ),
    texts("What to tell them", before.notice?.advice else "", after.notice?.advice else ""),
  ]
}

fn texts(field: Str, before: Str, after: Str) -> Change {
  Change { field, before: :text(before), after: :text(after) }
}

fn times(field: Str, before: Moment?, after: Moment?) -> Change {
  Change { field, before: :time(before), after: :time(after) }
}

// The harm to avoid is an entry that hides part of an edit. These show that different versions
// never give the same changes, so no field is left out or cut short, even one that's added later.
pub proof fn shows_all_of_a_measure(
  one: MeasureDetails,
  other: MeasureDetails,
  fixed: MeasureDetails,
) {
  require one != other
  claim changes_in(:edited_measure(one, fixed)) != changes_in(:edited_measure(other, fixed))
  claim changes_in(:edited_measure(fixed, one)) != changes_in(:edited_measure(fixed, other))

  proof filter_keeps_apart(measure_fields(one, fixed), measure_fields(other, fixed))
  proof filter_keeps_apart(measure_fields(fixed, one), measure_fields(fixed, other))
}

pub proof fn shows_all_of_a_problem(
  one: ProblemDetails,
  other: ProblemDetails,
  fixed: ProblemDetails,
) {
  require one != other
  claim changes_in(:edited_problem(one, fixed)) != changes_in(:edited_problem(other, fixed))
  claim changes_in(:edited_problem(fixed, one)) != changes_in(:edited_problem(fixed, other))
}

// Two lists of the same fields that agree on one side still differ without the unchanged fields.
proof fn filter_keeps_apart(one: [Change], other: [Change]) {
  require one.size == other.size and any i in 0..one.size { one[i] != other[i] }
  require every i in 0..one.size {
    (one[i].before == other[i].before or one[i].after == other[i].after)
      and every j in 0..one.size { (one[i].field == other[j].field) == (i == j) }
  }

  claim one.filter(change => change.before != change.after)
    != other.filter(change => change.before != change.after)
}
