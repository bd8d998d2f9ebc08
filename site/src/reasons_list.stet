// The problems that a measure is linked to.
import locale
import ../../src/summaries { Reason, Summary }
import ./badges { ProblemBadge }

pub view Reasons(measure: Summary) {
  <section class="stack">
    <h2>"Why it was taken"</h2>
    <ul class="list reasons">
      for reason in measure.reasons { <ReasonRow reason={reason}/> }
    </ul>
  </section>
}

view ReasonRow(reason: Reason) {
  <li tabindex="-1">
    <div>
      <a href="/problems/{reason.id}">{reason.title}</a>
      <small>
        if reason.closed_at is some(ended) { "Closed {locale.date_time(ended)} · " }
        "Linked by {reason.linked_by}"
      </small>
    </div>
    <ProblemBadge is_open={reason.closed_at is none}/>
  </li>
}
