// What a mail about the board lists. That's worked out as it's sent, so it has only what's true for
// its reader then. wording.stet puts it into words.
import json { Json }
import server/members { Members }
import ./board { ranked, summarize_board }
import ./state { Engineer, State }
import ./summaries { Summary }

// What there is to tell someone, as it waits in the outbox.
pub type Topic = left_over(measure_ids: List<Text>)
pub Topic is Json

pub type Heading = left_over

pub data Section { heading: Heading, measures: List<Summary> }

// Gives no section that's empty, and so none at all if nothing remains to be told.
pub fn sections(
  db: State,
  accounts: Members,
  reader: Engineer,
  topic: Topic,
  now: Moment,
) -> List<Section> {
  on_board = summarize_board(db, reader, now)
  theirs = on_board.filter(measure => reader.answers_for(accounts, measure.owner.id))
  all: List<Section> = match topic {
    :left_over(measure_ids) => {
      ids = Set.of(measure_ids)
      [Section { heading: :left_over, measures: ranked(theirs.filter(it => ids.has(it.id))) }]
    }
  }

  all.filter(section => not section.measures.is_empty())
}
