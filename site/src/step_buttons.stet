// The buttons for deciding what becomes of a measure. The server says which steps to offer.
import calls
import icons { Icon }
import widgets/menus { Menu, MenuItem }
import widgets/toasts
import ../../src/decisions { Step }
import ../../src/summaries { Summary }
import ./step_dialog { Question }

table label_of(step: Step) -> Str {
  :mark_ready     => "Mark ready to undo"
  :unmark         => "Not ready after all"
  :put_back       => "Confirm put back"
  :make_permanent => "Make permanent"
  :withdraw       => "Withdraw"
  :reinstate      => "Return to the board"
}

// The usual next step is a button, and the rest are in a menu. Most of them set `question`, for the
// screen to ask.
pub view StepButtons(measure: Summary, edit question: Question?) {
  live decision = calls.deciding_on(measure.version)
  live usual = measure.steps.first_where(step => step is :mark_ready | :put_back | :reinstate)
  live others = measure.steps.filter(step => step != @usual)

  // The ready mark is easy to take back, so it goes on and off with no question.
  fn begin(step: Step) {
    if step is not :mark_ready | :unmark {
      @question = Question { measure, seen: @decision.seen, step }
      return
    }

    await Server.decisions.take_step(@decision.seen, step, "")
    if step is :mark_ready {
      toasts.show("Marked ready. Confirm here once you've put it back.")
    }
  }

  <div class="row step-buttons">
    if @usual is some(step) {
      <button
        class.primary={step is :put_back}
        aria-label="{label_of(step)}: {measure.title}"
        on.click={await begin(step)}
      >
        {label_of(step)}
      </button>
    }
    if not @others.is_empty() {
      <Menu class="ghost icon" aria-label="More for {measure.title}">
        view label() { <Icon name={icons.ellipsis}/> }
        for step in @others key step {
          <MenuItem on.click={await begin(step)}>{label_of(step)}</MenuItem>
        }
      </Menu>
    }
  </div>
}
