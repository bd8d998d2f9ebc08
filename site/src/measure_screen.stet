// One measure: why it's there, what shoppers see, and how to put it back.
import icons { Icon }
import locale
import ../../share/phrases { notice_sentence }
import ../../src/measures { Kept, MeasureDetails }
import ../../src/owners
import ../../src/summaries { Summary }
import ./badges { StandingBadge }
import ./fold_dialog { Fold }
import ./history_list { History }
import ./owner_parts { HandOver, OwnerName }
import ./reasons_list { Reasons }
import ./shell { Shell }
import ./step_buttons { StepButtons }
import ./step_dialog { Question, StepDialog }
import ./timeline { Timeline }

view MeasureScreen(id: Text) at "/measures/{id}" in Shell {
  live page = await Server.measures.one(id)
  live active = await Server.owners.active()
  live measure = @page.summary
  var question: Question? = none

  <title>{@measure.title}</title>
  <header>
    <div class="record-heading">
      <h1>{@measure.title}</h1>
      <p class="row muted">
        <StandingBadge standing={@measure.standing}/>
        <span>"{@measure.area.label} · Taken {locale.date_time(@measure.in_place_since)}"</span>
        <OwnerName measure={@measure} active={@active}/>
      </p>
    </div>
    <div class="row">
      <Fold measure={@measure} active={@active}/>
      <HandOver measure={@measure} active={@active}/>
      if @page.may_edit {
        <a class="button ghost" href="/measures/{id}/edit"><Icon name={icons.pencil}/>"Edit"</a>
      }
    </div>
  </header>
  <div class="verdict" class.lingering={@measure.lingering is not none} tabindex="-1">
    <Verdict measure={@measure} folded_into={@page.folded_into}/>
    <StepButtons measure={@measure} question={edit @question}/>
  </div>
  <Timeline measure={@measure} now={@page.now}/>
  <div class="columns record">
    <div class="wide stack">
      <Reasons measure={@measure}/>
      <Details details={@page.details}/>
    </div>
    <History id={id} lines={@page.history}/>
  </div>
  if @question is some(asked) {
    <StepDialog question={asked} on.close={@question = none}/>
  }
}

// Says in a sentence or two where the measure stands.
view Verdict(measure: Summary, folded_into: Kept?) {
  <div>
    if measure.lingering is some(lingering) {
      <p>
        <strong>"Left over for {length_of(lingering.days)}."</strong>
        " The last of its problems was closed on {locale.moment_date(lingering.since)}."
      </p>
    }
    if measure.standing is :needed {
      open_count = measure.reasons.count(reason => reason.closed_at is none)
      <p>
        <strong>"Still needed."</strong>
        " It has {open_count.with_noun("open problem", "open problems")}."
      </p>
    }
    if measure.standing is not :needed | :left_over and measure.decided is some(decided) {
      <p>
        <strong>"{measure.standing.label}."</strong>
        if folded_into is some(kept) {
          " {decided.by} folded it into "
          <a href="/measures/{kept.id}">{kept.title}</a>
          " on {locale.moment_date(decided.at)}."
        } else {
          " {decided.by} said so on {locale.moment_date(decided.at)}."
        }
      </p>
      if not decided.note.is_blank() { <p class="prose muted">"“{decided.note}”"</p> }
    }
  </div>
}

fn length_of(days: Int) -> Text {
  if days == 0 { "less than a day" } else { days.with_noun("day", "days") }
}

view Details(details: MeasureDetails) {
  <section class="stack">
    <h2>"How to put it back"</h2>
    if details.undo_steps.is_blank() {
      <p class="muted">"Nobody has written this down."</p>
    } else {
      <p class="prose undo-steps">{details.undo_steps}</p>
    }
  </section>
  <section class="stack">
    <h2>"What it means for shoppers"</h2>
    if details.notice is some(notice) {
      <p class="prose"><strong>{notice_sentence(notice.shoppers_cannot)}</strong></p>
      if not notice.advice.is_blank() { <p class="prose">{notice.advice}</p> }
    } else {
      <p class="muted">"Shoppers don't notice it, so support isn't told."</p>
    }
  </section>
}
