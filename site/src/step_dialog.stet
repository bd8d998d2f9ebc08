// Asks before a measure leaves the board or returns to it.
import calls { Seen }
import widgets/toasts
import ../../src/decisions { Step }
import ../../src/history { Version }
import ../../src/measures
import ../../src/summaries { Summary }
import ./forms { FormButtons, FormDialog, TextArea }

// `measure` and `seen` are as they were when its button was pressed.
pub data Question { measure: Summary, seen: Seen<Version>, step: Step }

// `for_support` is only shown for a measure that shoppers notice.
data Wording {
  title: Text,
  detail: Text,
  for_support: Text,
  note_label: Text = "Note",
  accept: Text,
  done: Text,
}

fn wording_of(step: Step) -> Wording {
  match step {
    :put_back => Wording {
      title: "Has this been put back?",
      detail: "Confirm only once the change is live.",
      for_support: "Support will be told that it works again.",
      accept: "Yes, it's back",
      done: "Put back",
    }
    :make_permanent => Wording {
      title: "Accept this as permanent?",
      detail: "It leaves the board, and only a lead can then change it.",
      for_support: "Support will be told that it isn't coming back.",
      note_label: "Why is it staying?",
      accept: "Make it permanent",
      done: "Made permanent",
    }
    :withdraw => Wording {
      title: "Withdraw this measure?",
      detail: "This is for one that was recorded by mistake, or was lifted before its problems ended.",
      for_support: "Support will stop seeing it.",
      note_label: "Why?",
      accept: "Withdraw it",
      done: "Withdrawn",
    }
    :reinstate => Wording {
      title: "Return this to the board?",
      detail: "This is for a measure that turns out to be in place after all, or is no longer meant to stay.",
      for_support: "Support will be told that it's switched off for now.",
      accept: "Return it",
      done: "Back on the board",
    }
    :mark_ready | :unmark => panic("these steps aren't asked about")
  }
}

// The screen draws this, and not the measure's row, since a colleague's change can take the row
// away just when the person most needs to be told.
pub view StepDialog(question: Question, on.close) {
  live latest = Server.measures.one(question.measure.id)
  live measure = @latest?.summary else question.measure
  live wording = wording_of(question.step)

  // The button's Seen knows of a change from before this opened, and this one's of any since.
  live decision = calls.deciding_on(@measure.version)
  live seen = if @measure.version == question.seen.value { question.seen } else { @decision.seen }

  <FormDialog title={@wording.title} on.close={on.close()}>
    <form
      on.submit={
        done: Text = "{@wording.done}: {@measure.title}"
        await Server.decisions.take_step(@seen, question.step, form)
        toasts.show(done, kind: :success)
        on.close()
      }
    >
      <p><strong>{@measure.title}</strong></p>
      if @measure.standing is :needed and question.step is :put_back | :make_permanent {
        <p class="alert danger" role="alert">
          "Stop. One of its problems is now open, so it's needed again."
        </p>
      }
      if question.step is :put_back
          and @latest is some(page)
          and not page.details.undo_steps.is_blank() {
        <p class="prose undo-steps">{page.details.undo_steps}</p>
      }
      <p class="muted">
        {@wording.detail}
        if @measure.shoppers_cannot is not none { " {@wording.for_support}" }
      </p>
      <TextArea label={@wording.note_label} name="note" autofocus/>
      <FormButtons accept={@wording.accept} on.cancel={on.close()}/>
    </form>
  </FormDialog>
}
