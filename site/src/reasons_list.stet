// The problems that a measure is linked to, with buttons to link another or unlink one.
import calls
import icons { Icon }
import locale
import widgets/dialog
import ../../src/links { ShownLink }
import ../../src/summaries { Reason, Summary }
import ./badges { ProblemBadge }
import ./forms { FormButtons, FormDialog }
import ./problem_picker { ProblemPicker }

pub view Reasons(measure: Summary) {
  var is_linking = false

  <section class="stack" tabindex="-1">
    <div class="row">
      <h2>"Why it was taken"</h2>
      if measure.standing.is_on_board() {
        <button class="small end" on.click={@is_linking = true}>
          <Icon name={icons.link}/>"Link a problem"
        </button>
      }
    </div>
    <ul class="list reasons">
      for reason in measure.reasons { <ReasonRow measure={measure} reason={reason}/> }
    </ul>
  </section>
  if @is_linking {
    <LinkDialog measure={measure} on.close={@is_linking = false}/>
  }
}

view ReasonRow(measure: Summary, reason: Reason) {
  live is_open = reason.closed_at is none
  live decision = calls.deciding_on(ShownLink {
    measure: measure.version,
    problem_id: reason.id,
    is_open: @is_open,
  })

  fn unlink() {
    detail = if @is_open {
      "This problem is still open. Unlink it only if it doesn't need the measure."
    } else {
      "Its closing will no longer count toward the measure's days."
    }

    if await dialog.confirm("Unlink “{reason.title}”?", detail: detail, accept: "Unlink it") {
      await Server.links.remove(@decision.seen)
    }
  }

  <li>
    <div>
      <a href="/problems/{reason.id}">{reason.title}</a>
      <small>
        if reason.closed_at is some(ended) { "Closed {locale.date_time(ended)} · " }
        "Linked by {reason.linked_by}"
      </small>
    </div>
    <ProblemBadge is_open={@is_open}/>
    if measure.standing.is_on_board() and measure.reasons.size > 1 and reason.may_unlink {
      <button
        class="ghost icon small"
        aria-label="Unlink {reason.title}"
        data-tip="Unlink"
        on.click={await unlink()}
      >
        <Icon name={icons.unlink}/>
      </button>
    }
  </li>
}

view LinkDialog(measure: Summary, on.close) {
  <FormDialog title="What else needs this measure?" on.close={on.close()}>
    // allow(unchecked-edit): the form only adds links, and shows none that it would replace.
    <form
      on.submit={
        await Server.links.add(measure.id, form)
        on.close()
      }
    >
      <ProblemPicker linked={measure.reasons.map(reason => reason.id)}/>
      if measure.standing is :ready {
        <p class="alert warning">
          "It's marked ready to undo, and an open problem will take that mark off. Warn whoever is putting it back."
        </p>
      }
      <FormButtons accept="Link it" on.cancel={on.close()}/>
    </form>
  </FormDialog>
}
