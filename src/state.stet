// What the server saves. Rows are held in memory, and each change is synced to a log on disk before
// the reply is sent. rules.stet has what every change has to follow, and access.stet says who may
// see and do what.
part access, in_effect, left_over, notices, rules, saving
part rules/closings, rules/folds, rules/links, rules/mondays, rules/owners, rules/people
part rules/record, rules/status

import calls
import server/backend { Tx, User }
import server/members { Members }
import server/saved_state
import server/store
import ../share/areas { Area }
import ./reading
import ./roles
import ./roles { Role }
import ./rows {
  Decision, Entry, Event, Link, Measure, Problem, Prose, Stamp, Status, Step, UserName,
}
import ./steps { Decider }

// The board's tables are private to this module, so an export can only reach them by access.stet.
pub type State {
  // By user id. Show these to others, and not email addresses.
  pub names: store.Table<Text, UserName> = store.Table(),

  // The id of the lead who last sent each person's invitation, by that person's own. Someone who
  // was invited before this table was added has no row.
  pub invited_by: store.Table<Text, Text> = store.Table(),

  problems: store.Table<Text, Problem> = store.Table(),  // by id
  measures: store.Table<Text, Measure> = store.Table(),  // by id

  // By the id of a problem or a measure, and then the entry's own, which keeps them in order.
  history: store.Table<(Text, Text), Entry> = store.Table(),

  // When the next Monday mail is due, in a single row.
  pub mondays: store.Table<Text, Moment, store.InMemory, MondayIndexes> = store.Table(),
}

pub State is store.Tables

pub data MondayIndexes { due: store.Due }

pub MondayIndexes is store.Indexes<Text, Moment> {
  fn add_keys(edit self, _row: Text, time: Moment) { @due.add(time) }
}

pub const database = saved_state.Database<State>.new()

// Users sign in with an email address that they've shown is theirs. Their session is in a cookie.
pub const store_options: saved_state.Options = saved_state.Options {
  members: members.Options {
    token_transport: :cookie,
    names: :confirmed_emails,
    top_role: Role.lead.rank(),  // so that a lead who leaves can be removed by the next one
  },
}
