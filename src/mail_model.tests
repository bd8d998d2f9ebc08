// A plain model of the mail, written from the ticket, for story.tests. The server decides whom to
// tell in each mutation, and this does so by comparing the board before and after.
import ./model { Model, ModelMeasure, Who, problem_ages }

type Kind = left_over | stop | yours_now | monday

// `marked` has the measures whose ready mark was the reader's.
pub data Waiting { reader: Who, kind: Kind, measures: List<Int> = [], marked: List<Int> = [] }

// The story has one lead, who is always active.
fn told_of(model: Model, measure: Int) -> Who {
  owner = model.measures[measure].owner
  if model.is_active(owner) { owner } else { :lead }
}

fn is_left_over(model: Model, measure: Int) -> Bool {
  model.left_over_since(model.measures[measure]) is not none
}

fn is_needed(model: Model, measure: Int) -> Bool {
  model.measures[measure].is_in_place() and not is_left_over(model, measure)
}

fn all(model: Model) -> List<Int> { List.filled_by(model.measures.size, i => i) }

pub fn caused(before: Model, after: Model, actor: Who) -> List<Waiting> {
  var mails = List<Waiting>()
  for reader in Who.all {
    if reader == actor or not after.is_active(reader) { continue }
    stopped = all(after).filter(i => before.measures[i].status is :ready and is_needed(after, i))
    marked = stopped.filter(i => before.measures[i].decided_by == reader)
    left_over = all(after).filter(i => is_left_over(after, i) and not is_left_over(before, i))
    handed = all(after).filter(i => before.measures[i].owner != after.measures[i].owner)
    kinds = [
      (Kind.left_over, left_over.filter(i => told_of(after, i) == reader)),
      (Kind.stop, stopped.filter(i => marked.has(i) or told_of(after, i) == reader)),
      (Kind.yours_now, handed.filter(i => after.measures[i].owner == reader)),
    ].filter(((_, measures)) => not measures.is_empty())

    expect kinds.size <= 1
    for (kind, measures) in kinds { mails.push(Waiting { reader, kind, measures, marked }) }
  }

  mails
}

pub fn after_monday(model: Model, waiting: [Waiting]) -> List<Waiting> {
  readers = Who.all.filter(who => model.is_active(who))
  waiting.filter(it => it.kind is not :monday)
    + readers.map(reader => Waiting { reader, kind: :monday })
}

// Returns the mail as inboxes.tests would read it, or none if it should be dropped.
pub fn Waiting.sent(self, model: Model) -> Text? {
  if not model.is_active(@reader) { return none }
  theirs = @measures.filter(i => told_of(model, i) == @reader)
  match @kind {
    :monday => monday(model, @reader)
    :left_over => mail(@reader, "Left over", ranked(model, theirs).map(i => entry(model, i, [])))
    :stop => {
      stopped = @measures.filter(i => is_needed(model, i) and (theirs.has(i) or @marked.has(i)))
      mail(@reader, "Stop", stopped.map(i => entry(model, i, why_needed(model, model.measures[i]))))
    }
    :yours_now => {
      kept = @measures.filter(
        i => model.measures[i].is_in_place() and model.measures[i].owner == @reader
      )
      mail(@reader, "Yours now", kept.map(i => entry(model, i, [])))
    }
  }
}

fn why_needed(model: Model, measure: ModelMeasure) -> List<Text> {
  measure.problems.filter(problem => model.is_open(problem)).map(problem => {
    cause = if measure.reopened_by.get(problem) is some(who) {
      "{name(who)} reopened"
    } else {
      "{name(measure.linked_by.get(problem) else panic("someone did"))} linked"
    }

    "Needed for “{problem}”, which {cause}"
  })
}

fn monday(model: Model, reader: Who) -> Text? {
  theirs = all(model).filter(i => told_of(model, i) == reader)
  var entries = ranked(model, theirs).map(i => entry(model, i, []))

  for i in theirs
      .filter(it => is_needed(model, it))
      .sorted_by(it => -problem_ages[oldest_open(model, it)]) {
    problem = oldest_open(model, i)
    age = problem_ages[problem] + model.hour / 24
    if age >= 30 {
      entries.push(entry(model, i, ["“{problem}” began {age} days ago"]))
    }
  }

  for i in ranked(model, all(model)) {
    if reader is :lead and not theirs.has(i) and (model.days(model.measures[i]) else 0) >= 14 {
      entries.push(entry(model, i, ["Owner: {name(model.measures[i].owner)}"]))
    }
  }

  mail(reader, "Monday", entries)
}

fn oldest_open(model: Model, measure: Int) -> Int {
  open = model.measures[measure].problems.filter(problem => model.is_open(problem))
  open.max_by(problem => problem_ages[problem]) else panic("it's needed")
}

// Of two closings that the model has in the same hour, the one that was entered first is earlier.
fn ranked(model: Model, measures: [Int]) -> List<Int> {
  measures.filter(i => is_left_over(model, i)).sorted_by(i => {
    closings = model.measures[i].problems.map(problem => model.problems[problem])
    closings.map(it => (it.closed_at else 0, it.turn)).max() else panic("it has a problem")
  })
}

fn entry(model: Model, i: Int, details: [Text]) -> Text {
  var facts = List<Text>()
  measure = model.measures[i]
  if model.days(measure) is some(days) { facts.push(days.with_noun("day", "days")) }
  if measure.status is :ready { facts.push("and marked ready to undo") }
  if not model.is_active(measure.owner) { facts.push("No owner") }
  facts.extend(details)
  if facts.is_empty() { "M{i}" } else { "M{i} ({facts.join(", ")})" }
}

fn mail(reader: Who, kind: Str, entries: [Text]) -> Text? {
  if entries.is_empty() { none } else { "{reader.name}, {kind}: {entries.join("; ")}" }
}

fn name(who: Who) -> Str {
  if who is :lead { "Lead" } else { who.name }
}
