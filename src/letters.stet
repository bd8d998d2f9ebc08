// What a mail about the board lists. That's worked out as it's sent, so it has only what's true for
// its reader then. wording.stet puts it into words.
import json { Json }
import server/members { Members }
import ./board { ranked, summarize_board }
import ./state { Engineer, State }
import ./summaries { Reason, Summary }

// What there is to tell someone, as it waits in the outbox.
pub type Topic =
  | left_over(measure_ids: List<Text>)
  | stop(measure_ids: List<Text>, marked_by_reader: List<Text>)
  | yours_now(measure_id: Text, handed_by: Text)
  | monday(until: Moment)  // At that time, the next Monday's mail takes its place.

pub Topic is Json

pub type Heading = left_over | stop | yours_now(handed_by: Text) | long_open | others_left_over

pub const long_open_days = 30
pub const others_days = 14

pub data Section { heading: Heading, measures: List<Summary> }

// Gives no section that's empty, and so none at all if nothing remains to be told.
pub fn sections(
  db: State,
  accounts: Members,
  reader: Engineer,
  topic: Topic,
  now: Moment,
) -> List<Section> {
  claim if db.has_all_problems() { succeeds }

  // Nothing is called left over, or needed, unless it is, and the days are the board's.
  claim if succeeds {
    every section in result {
      every shown in section.measures {
        db.saved_measure(shown.id) is some(measure)
          and shown.is_true_of(db, measure, now)
          and match section.heading {
            :left_over | :others_left_over => db.is_left_over(measure)
            :stop | :long_open => db.is_needed(measure)
            :yours_now(_) => measure.owner_id() == reader.id
          }
      }
    }
  }

  // No left-over measure is missing from its owner's Monday mail, or if it has none, a lead's.
  claim if succeeds and topic is :monday(until) and now < until {
    every (id, measure) in db.saved_measures() {
      is_theirs = measure.owner_id() == reader.id
        or (reader.role is :lead and not state.is_active(accounts, measure.owner_id()))
      if db.is_left_over(measure) and is_theirs {
        any section in result {
          any shown in section.measures { shown.id == id }
        }
      }
    }
  }

  on_board = summarize_board(db, reader, now)
  all = pick(on_board, accounts, reader, topic, now)
  all.filter(section => not section.measures.is_empty())
}

fn pick(
  on_board: [Summary],
  accounts: Members,
  reader: Engineer,
  topic: Topic,
  now: Moment,
) -> List<Section> {
  claim every section in result {
    every shown in section.measures {
      on_board.has(shown) and match section.heading {
        :left_over | :others_left_over => shown.lingering is not none
        :stop | :long_open => shown.lingering is none
        :yours_now(_) => shown.owner.id == reader.id
      }
    }
  }

  claim if topic is :monday(until) and now < until {
    result.size >= 1 and every shown in on_board {
      if shown.lingering is not none and reader.answers_for(accounts, shown.owner.id) {
        result[0].measures.has(shown)
      }
    }
  }

  theirs = on_board.filter(measure => reader.answers_for(accounts, measure.owner.id))
  match topic {
    :left_over(measure_ids) => {
      ids = Set.of(measure_ids)
      [Section { heading: :left_over, measures: ranked(theirs.filter(it => ids.has(it.id))) }]
    }
    :stop(measure_ids, marked_by_reader) => {
      (ids, marked) = (Set.of(measure_ids), Set.of(marked_by_reader))
      needed = on_board.filter(it => ids.has(it.id) and it.lingering is none)
      measures = needed.filter(it => marked.has(it.id) or reader.answers_for(accounts, it.owner.id))
      [Section { heading: :stop, measures }]
    }
    :yours_now(id, handed_by) => {
      measures = on_board.filter(it => it.id == id and it.owner.id == reader.id)
      [Section { heading: :yours_now(handed_by), measures }]
    }
    :monday(until) if now >= until => []
    :monday(_) => [
      Section { heading: :left_over, measures: ranked(theirs) },
      Section { heading: :long_open, measures: long_open(theirs, now) },
      Section {
        heading: :others_left_over,
        measures: others_left_over(on_board, accounts, reader),
      },
    ]
  }
}

// Returns those whose problem may be over with nobody having closed it, the oldest first.
fn long_open(measures: [Summary], now: Moment) -> List<Summary> {
  claim every shown in result { measures.has(shown) and shown.lingering is none }

  measures
    .filter(it => it.lingering is none)
    .filter(it => oldest_open(it) is some(problem) and now - problem.began >= 24h * long_open_days)
    .sorted_by(it => oldest_open(it)?.began else panic("each has an open problem"))
}

pub fn oldest_open(measure: Summary) -> Reason? {
  measure.reasons.filter(reason => reason.closed_at is none).min_by(reason => reason.began)
}

fn others_left_over(on_board: [Summary], accounts: Members, reader: Engineer) -> List<Summary> {
  claim every shown in result { on_board.has(shown) and shown.lingering is not none }

  if reader.role is not :lead { return [] }
  ranked(on_board.filter(it => {
    it.lingering is some(lingering)
      and lingering.days >= others_days
      and not reader.answers_for(accounts, it.owner.id)
  }))
}
