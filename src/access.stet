// Who may see and do what. State's tables are private, so queries and mutations get their rows from
// these functions, and don't test the caller themselves.
part of state

// An engineer or a lead. Only this module can make one, so an export can't skip the check.
pub check Engineer { pub readonly id: Text, pub readonly role: Role }

pub fn Engineer.reading(user: User) -> Engineer { check_engineer(user.id, user.role) }
pub fn Engineer.changing(tx: Tx) -> Engineer { check_engineer(tx.user_id, tx.role) }

fn check_engineer(id: Str, rank: Int) -> Engineer {
  claim succeeds == (rank >= Role.engineer.rank())

  role = roles.with_rank(rank)
  if role is :support {
    fail calls.forbidden("Only engineers and the lead can use the board.")
  }

  Engineer { id, role }
}

// ## Who is active
// These are the people who can own a measure, and be mailed about the board.

pub fn Engineer.if_active(accounts: Members, id: Str) -> Engineer? {
  claim (result is not none) == is_active(accounts, id)
  claim if result is some(it) {
    it.id == id and (it.role is :lead) == is_active_lead(accounts, id)
  }

  member = try accounts.get(id)
  role = roles.with_rank(member.role)
  if role is :support or member.invited or member.disabled { return none }
  Engineer { id, role }
}

pub fn Engineer.all_active(accounts: Members) -> List<Engineer> {
  accounts.list().items.filter_map(member => Engineer.if_active(accounts, member.id))
}

// Whether they're mailed about this owner's measures. The leads stand in for one who isn't active.
pub fn Engineer.answers_for(self, accounts: Members, owner_id: Str) -> Bool {
  @id == owner_id or (@role is :lead and Engineer.if_active(accounts, owner_id) is none)
}

// ## Problems

pub fn State.all_problems(self, _engineer: Engineer) -> List<(Text, Problem)> {
  @problems.all().to_list()
}

pub fn State.problem(self, _engineer: Engineer, id: Str) -> Problem {
  @problems.get(id) else fail calls.not_found("There's no such problem.")
}

// ## Measures

pub fn State.all_measures(self, _engineer: Engineer) -> List<(Text, Measure)> {
  @measures.all().to_list()
}

pub fn State.measures_for(self, engineer: Engineer, problem_id: Str) -> List<(Text, Measure)> {
  @all_measures(engineer).filter(((_, measure)) => measure.is_linked_to(problem_id))
}

pub fn State.measure(self, _engineer: Engineer, id: Str) -> Measure {
  @measures.get(id) else fail calls.not_found("There's no such measure.")
}

pub fn Engineer.may_edit(self, measure: Measure) -> Bool {
  measure.status is not :permanent or @role is :lead
}

pub fn State.measure_to_edit(self, engineer: Engineer, id: Str) -> Measure {
  measure = @measure(engineer, id)
  if not engineer.may_edit(measure) {
    fail calls.forbidden("This measure is permanent, so only the lead can change it.")
  }

  measure
}

pub fn State.measure_to_link(self, engineer: Engineer, id: Str) -> Measure {
  measure = @measure(engineer, id)
  if not measure.status.is_on_board() {
    fail calls.invalid("This measure has left the board. If it's needed again, record a new one.")
  }

  measure
}

// A fold withdraws the extra measure, so it's no way round the limits on who may do that.
pub fn State.measure_to_fold(self, engineer: Engineer, id: Str) -> Measure {
  measure = @measure(engineer, id)
  title: Text = "“{measure.details.title}”"
  match @step_refusal(engineer, measure, :withdraw) {
    none => measure
    some(:wrong_status) => fail calls.invalid("{title} has left the board, so it can't be folded.")
    some(:left_over) =>
      fail calls.forbidden("{title} is left over, so only the lead can fold it into another.")
    some(_) => fail calls.forbidden("Only the lead, or whoever recorded it, can fold a measure.")
  }
}

// Otherwise anyone could get round a colleague's open problem by unlinking it.
pub fn Engineer.may_unlink(self, link: Link, is_open: Bool) -> Bool {
  not is_open or @id == link.made.user_id or @role is :lead
}

// Returns why the engineer can't take this step now, or none if they can. The screens ask this too,
// so they offer only what the server would allow.
pub fn State.step_refusal(
  self,
  engineer: Engineer,
  measure: Measure,
  step: Step,
) -> steps.Refusal? {
  is_needed = @open_problem_of(measure) is not none
  steps.refusal(step, measure.status, engineer.as_decider(measure), is_needed)
}

fn Engineer.as_decider(self, measure: Measure) -> Decider {
  if @role is :lead { return :lead }
  if @id == measure.recorded.user_id { :recorder } else { :colleague }
}

// ## History

// Gives the newest first, each with its own id.
pub fn State.history_of(self, _engineer: Engineer, id: Str) -> List<(Text, Entry)> {
  @history.all().under(id).reversed().map(row => (row.key().1, row.value()))
}

pub fn State.last_reopening(self, _engineer: Engineer, problem_id: Str) -> Stamp? {
  for row in @history.all().under(problem_id).reversed() {
    entry = row.value()
    if entry.event is :reopened { return entry.stamp }
  }

  none
}

pub fn State.check_exists(self, _engineer: Engineer, id: Str) {
  if not @problems.has(id) and not @measures.has(id) { fail calls.not_found() }
}

// ## For claims
// Code can't call these, so they need no Engineer.

pub spec fn is_active(accounts: Members, id: Str) -> Bool {
  accounts.get(id) is some(member)
    and member.role >= Role.engineer.rank()
    and not (member.invited or member.disabled)
}

pub spec fn is_active_lead(accounts: Members, id: Str) -> Bool {
  is_active(accounts, id) and accounts.get(id) is some(member) and member.role >= Role.lead.rank()
}

pub spec fn State.saved_problem(self, id: Str) -> Problem? { @problems.row(id) }
pub spec fn State.saved_measure(self, id: Str) -> Measure? { @measures.row(id) }
pub spec fn State.saved_measures(self) -> [(Text, Measure)] { @measures.entries() }
pub spec fn State.has_problem(self, id: Str) -> Bool { @problems.row(id) is not none }

pub spec fn State.has_problems_of(self, measure: Measure) -> Bool {
  every link in measure.links { @has_problem(link.problem_id) }
}

pub spec fn State.has_all_problems(self) -> Bool {
  every (_, measure) in @saved_measures() { @has_problems_of(measure) }
}
