// One measure: why it's there, what shoppers see, and how to put it back.
import icons { Icon }
import locale
import ../../src/measures { MeasureDetails }
import ./history_list { History }
import ./reasons_list { Reasons }
import ./shell { Shell }

view MeasureScreen(id: Text) at "/measures/{id}" in Shell {
  live page = await Server.measures.one(id)
  live measure = @page.summary

  <title>{@measure.title}</title>
  <header>
    <div class="record-heading">
      <h1>{@measure.title}</h1>
      <p class="row muted">
        <span>"{@measure.area.label} · Taken {locale.date_time(@measure.in_place_since)}"</span>
      </p>
    </div>
    <a class="button ghost" href="/measures/{id}/edit"><Icon name={icons.pencil}/>"Edit"</a>
  </header>
  <div class="columns record">
    <div class="wide stack">
      <Reasons measure={@measure}/>
      <Details details={@page.details}/>
    </div>
    <History id={id} lines={@page.history}/>
  </div>
}

view Details(details: MeasureDetails) {
  <section class="stack">
    <h2>"How to put it back"</h2>
    if details.undo_steps.is_blank() {
      <p class="muted">"Nobody has written this down."</p>
    } else {
      <p class="prose undo-steps">{details.undo_steps}</p>
    }
  </section>
  <section class="stack">
    <h2>"What support is told"</h2>
    if details.notice is some(notice) {
      <p><strong>"Shoppers can't {notice.shoppers_cannot}"</strong></p>
      if not notice.advice.is_blank() { <p class="prose">{notice.advice}</p> }
    } else {
      <p class="muted">"Nothing, since shoppers don't notice it."</p>
    }
  </section>
}
