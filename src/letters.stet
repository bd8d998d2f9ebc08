// What a mail about the board lists. That's worked out as it's sent, so it has only what's true for
// its reader then. wording.stet puts it into words.
import json { Json }
import server/members { Members }
import ./board { ranked, summarize_board }
import ./state { Engineer, State }
import ./summaries { Summary }

// What there is to tell someone, as it waits in the outbox.
pub type Topic =
  | left_over(measure_ids: List<Text>)
  | stop(measure_ids: List<Text>, marked_by_reader: List<Text>)
  | yours_now(measure_id: Text, handed_by: Text)

pub Topic is Json

pub type Heading = left_over | stop | yours_now(handed_by: Text)

pub data Section { heading: Heading, measures: List<Summary> }

// Gives no section that's empty, and so none at all if nothing remains to be told.
pub fn sections(
  db: State,
  accounts: Members,
  reader: Engineer,
  topic: Topic,
  now: Moment,
) -> List<Section> {
  on_board = summarize_board(db, reader, now)
  theirs = on_board.filter(measure => reader.answers_for(accounts, measure.owner.id))
  all: List<Section> = match topic {
    :left_over(measure_ids) => {
      ids = Set.of(measure_ids)
      [Section { heading: :left_over, measures: ranked(theirs.filter(it => ids.has(it.id))) }]
    }
    :stop(measure_ids, marked_by_reader) => {
      (ids, marked) = (Set.of(measure_ids), Set.of(marked_by_reader))
      needed = on_board.filter(it => ids.has(it.id) and it.lingering is none)
      measures = needed.filter(it => marked.has(it.id) or reader.answers_for(accounts, it.owner.id))
      [Section { heading: :stop, measures }]
    }
    :yours_now(id, handed_by) => {
      measures = on_board.filter(it => it.id == id and it.owner.is_me)
      [Section { heading: :yours_now(handed_by), measures }]
    }
  }

  all.filter(section => not section.measures.is_empty())
}
