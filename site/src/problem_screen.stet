// One problem, where an engineer closes it or reopens it.
import calls
import icons { Icon }
import locale
import ../../src/problems { ProblemPage }
import ./badges { ProblemBadge, StandingBadge }
import ./forms { FormButtons, FormDialog, TextArea }
import ./history_list { History }
import ./layout { Field }
import ./problem_forms { EditProblemDialog }
import ./shell { Shell }

view ProblemScreen(id: Text) at "/problems/{id}" in Shell {
  live problem = await Server.problems.one(id)
  live details = @problem.details

  <title>{@details.title}</title>
  <header>
    <div class="record-heading">
      <h1>{@details.title}</h1>
      <p class="row muted">
        <ProblemBadge is_open={@problem.closed_at is none}/>
        if not @details.ticket.is_blank() { <code>{@details.ticket}</code> }
        <span>
          "Began {locale.date_time(@problem.began)}"
          if @problem.closed_at is some(ended) { " · Closed {locale.date_time(ended)}" }
        </span>
      </p>
    </div>
    <Actions problem={@problem}/>
  </header>
  <div class="columns record">
    <div class="wide stack">
      if not @details.description.is_blank() { <p class="prose">{@details.description}</p> }
      <Measures problem={@problem}/>
    </div>
    <History id={id} lines={@problem.history}/>
  </div>
}

view Measures(problem: ProblemPage) {
  <section class="stack">
    <div class="row">
      <h2>"Measures taken for it"</h2>
      <a class="button small end" href="/problems/{problem.version.id}/new-measure">
        <Icon name={icons.plus}/>"Record a measure for it"
      </a>
    </div>
    if problem.measures.is_empty() {
      <p class="empty">"Nothing has been switched off for this problem."</p>
    }
    <ul class="list measures">
      for measure in problem.measures {
        <li>
          <div>
            <a href="/measures/{measure.id}">{measure.title}</a>
            <small>{measure.area.label}</small>
          </div>
          <StandingBadge standing={measure.standing}/>
        </li>
      }
    </ul>
  </section>
}

type Asking = nothing | editing | closing | reopening

view Actions(problem: ProblemPage) {
  live decision = calls.deciding_on(problem.version)
  var asking = Asking.nothing

  fn dismiss() { @asking = :nothing }

  <div class="row">
    <button class="ghost" on.click={@asking = :editing}><Icon name={icons.pencil}/>"Edit"</button>
    if problem.closed_at is none {
      <button class="primary" on.click={@asking = :closing}>"Close problem"</button>
    } else {
      <button on.click={@asking = :reopening}>"Reopen"</button>
    }
  </div>
  match @asking {
    :nothing => {}
    :editing => <EditProblemDialog
      id={problem.version.id}
      details={problem.details}
      on.close={dismiss()}
    />
    :closing => <FormDialog title="Is this problem over?" on.close={dismiss()}>
      <form
        on.submit={
          await Server.problems.close(@decision.seen, form)
          dismiss()
        }
      >
        <Freed problem={problem}/>
        <Field label="Ended, if not just now" name="ended" type="datetime-local"/>
        <TextArea label="Note" name="note" placeholder="What fixed it?" autofocus/>
        <FormButtons accept="Close it" on.cancel={dismiss()}/>
      </form>
    </FormDialog>
    :reopening => <FormDialog title="Is this problem back?" on.close={dismiss()}>
      <form
        on.submit={
          await Server.problems.reopen(@decision.seen, form)
          dismiss()
        }
      >
        if problem.measures.any(measure => measure.standing is :ready) {
          <p class="alert warning">"Its measures will no longer be marked ready to undo."</p>
        }
        <TextArea label="Note" name="note" placeholder="What happened?" autofocus/>
        <FormButtons accept="Reopen it" on.cancel={dismiss()}/>
      </form>
    </FormDialog>
  }
}

// The measures for which this is the last open problem.
view Freed(problem: ProblemPage) {
  live freed = problem.measures.filter(measure => {
    measure.standing is :needed
      and measure.reasons.all(
        reason => reason.id == problem.version.id or reason.closed_at is not none
      )
  })

  if not @freed.is_empty() {
    <div class="freed">
      <p>
        "Closing it leaves {@freed.size.with_noun("measure", "measures")} with no reason to stay:"
      </p>
      <ul>
        for measure in @freed { <li>{measure.title}</li> }
      </ul>
    </div>
  }
}
