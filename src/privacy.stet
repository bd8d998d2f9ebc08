// Proves that support learns nothing of the board but `known_to_support`, by a reply or by a
// refusal. Nothing calls this code.
import calls { Edit, Seen }
import server/backend { Now, Tx, User }
import ../share/searching { Search }
import ./account
import ./board
import ./decisions
import ./folds
import ./history { Version }
import ./links
import ./measures
import ./owners
import ./problems
import ./roles { Role }
import ./rows { MeasureDetails, ProblemDetails, Prose, Step }
import ./shoppers
import ./state { State }

type Outcome<T, E> = replied(T) | refused(E)

fn outcome<T, E>(call: fn() -> T fails E) -> Outcome<T, E> {
  :replied(call() catch failure { return :refused(failure) })
}

// Every query that takes the State. Add a case for each new one.
pub type Query =
  | limits
  | me
  | board
  | measures
  | measure(id: Text)
  | problems
  | search(typed: Search, linked: List<Text>)
  | problem(id: Text)

type Reply =
  | limits(shoppers.Limits)
  | me(account.Me)
  | board(board.Board)
  | measures(List<measures.ListedMeasure>)
  | measure(measures.MeasurePage)
  | problems(List<problems.ListedProblem>)
  | problem(problems.ProblemPage)

fn ask(user: User, db: State, now: Now, query: Query) -> Reply {
  match query {
    :limits => :limits(shoppers.limits(user, db, now))
    :me => :me(account.me(user, db))
    :board => :board(board.current(user, db, now))
    :measures => :measures(measures.list(user, db, now))
    :measure(id) => :measure(measures.one(user, db, now, id))
    :problems => :problems(problems.list(user, db))
    :search(typed, linked) => :problems(problems.search(user, db, typed, linked))
    :problem(id) => :problem(problems.one(user, db, now, id))
  }
}

// Two boards may differ in any other way, even in how many problems and measures they have.
pub fn queries_keep_secrets(
  one: State,
  other: State,
  user: User,
  now: Now,
  query: Query,
) -> ProofOnly<Bool> fails nothing {
  proved require user.role < Role.engineer.rank()
  proved require identical(one.known_to_support(), other.known_to_support())
  proved require one.names.row(user.id) == other.names.row(user.id)
  claim result

  first = outcome(() => ask(user, one, now, query))
  second = outcome(() => ask(user, other, now, query))
  proof_only(identical(first, second))
}

// Every mutation of the board. Add a case for each new one.
pub type Mutation =
  | record_problem(ProblemDetails)
  | update_problem(id: Text, change: Edit<ProblemDetails>)
  | close(seen: Seen<Version>, ended: Moment?, note: Prose)
  | reopen(seen: Seen<Version>, note: Prose)
  | record_measure(details: MeasureDetails, choice: links.Choice)
  | update_measure(id: Text, change: Edit<MeasureDetails>)
  | link(id: Text, choice: links.Choice)
  | unlink(Seen<links.ShownLink>)
  | take_step(seen: Seen<Version>, step: Step, note: Prose)
  | add_note(id: Text, note: Prose)
  | hand_over(seen: Seen<owners.ShownOwner>, to_id: Text)
  | fold(extra: Seen<Version>, kept: Seen<Version>)

fn send(edit db: State, edit tx: Tx, mutation: Mutation) {
  match mutation {
    :record_problem(details) => _ = problems.record(edit db, edit tx, details)
    :update_problem(id, change) => _ = problems.update(edit db, edit tx, id, change)
    :close(seen, ended, note) => problems.close(edit db, edit tx, seen, ended: ended, note: note)
    :reopen(seen, note) => problems.reopen(edit db, edit tx, seen, note: note)
    :record_measure(details, choice) => _ = measures.record(edit db, edit tx, details, choice)
    :update_measure(id, change) => _ = measures.update(edit db, edit tx, id, change)
    :link(id, choice) => links.add(edit db, edit tx, id, choice)
    :unlink(seen) => links.remove(edit db, edit tx, seen)
    :take_step(seen, step, note) => decisions.take_step(edit db, edit tx, seen, step, note: note)
    :add_note(id, note) => history.add_note(edit db, edit tx, id, note)
    :hand_over(seen, to_id) => owners.hand_over(edit db, edit tx, seen, to_id)
    :fold(extra, kept) => folds.fold(edit db, edit tx, extra, kept)
  }
}

// Support is refused, and in the same words whatever is on the board.
pub fn mutations_keep_secrets(
  edit one: State,
  edit other: State,
  edit one_tx: Tx,
  edit other_tx: Tx,
  mutation: Mutation,
) -> ProofOnly<Bool> fails nothing {
  proved require one_tx.role < Role.engineer.rank() and other_tx.role == one_tx.role
  claim result

  first = outcome(() => send(edit one, edit one_tx, mutation))
  second = outcome(() => send(edit other, edit other_tx, mutation))
  proof_only(first is :refused(_) and identical(first, second))
}
