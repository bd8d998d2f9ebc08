// Folding a measure that was recorded twice into the record that's kept.
import calls { Seen }
import icons { Icon }
import locale
import text_search
import widgets/combobox { Combobox }
import widgets/toasts
import ../../share/phrases { notice_sentence }
import ../../share/searching
import ../../src/board
import ../../src/folds
import ../../src/history { Version }
import ../../src/measures
import ../../src/summaries { Owner, Summary }
import ./badges { StandingBadge }
import ./forms { FormButtons, FormDialog }
import ./owner_parts { OwnerName }

// A fold withdraws the measure, so it's offered to whoever may do that.
pub view Fold(measure: Summary, active: [Owner]) {
  var is_asking = false
  live decision = calls.deciding_on(measure.version)

  if measure.steps.has(:withdraw) {
    <button class="ghost" on.click={@is_asking = true}>
      <Icon name={icons.merge}/>"Fold into another"
    </button>
  }
  if @is_asking {
    <FoldDialog
      extra={measure}
      seen={@decision.seen}
      active={active}
      on.close={@is_asking = false}
    />
  }
}

view FoldDialog(extra: Summary, seen: Seen<Version>, active: [Owner], on.close) {
  var picked: Summary? = none
  live latest = Server.board.current()
  live others = @latest.map(it => (it.left_over + it.needed).filter(other => other.id != extra.id))

  <FormDialog title="Fold this into another measure" on.close={on.close()}>
    // If a pick removed the field, the page would warn that its text may not have been saved.
    <div hidden={@picked is not none}>
      <Picker others={@others} active={active} on.pick={@picked = value}/>
    </div>
    if @picked is some(kept) {
      // If it leaves the board, it stays here as it was picked, and the server's refusal says so.
      <Confirmation
        key={kept.id}
        extra={extra}
        seen={seen}
        kept={@others?.first_where(other => other.id == kept.id) else kept}
        active={active}
        on.close={on.close()}
      />
    } else {
      <footer><button type="button" on.click={on.close()}>"Cancel"</button></footer>
    }
  </FormDialog>
}

view Picker(others: List<Summary>?, active: [Owner], on.pick: Summary) {
  var typed = ""
  live by_title = (others else []).sorted_by(other => text_search.fold(other.title))
  live found =
    @by_title.filter(other => searching.matches(other.title, searching.shortened(@typed)))

  <div class="picker">
    <label for="measure-picker">"The measure to keep"</label>
    <Combobox
      id="measure-picker"
      placeholder="Search by title"
      autofocus
      mode={:always_open}
      text={@typed}
      options={@found}
      on.input={@typed = value}
      on.pick={on.pick(value)}
    >
      view row(other) { <Candidate measure={other} active={active}/> }
    </Combobox>
    if others?.is_empty() == true {
      <p class="empty">"There's no other measure on the board."</p>
    }
  </div>
}

// Two records of one switch may well have the same title, so this says more.
view Candidate(measure: Summary, active: [Owner]) {
  <div class="candidate">
    <strong>{measure.title}</strong>
    <div class="row">
      <StandingBadge standing={measure.standing}/>
      <span class="muted">"Taken {locale.moment_date(measure.in_place_since)}"</span>
      <OwnerName measure={measure} active={active}/>
    </div>
  </div>
}

view Confirmation(extra: Summary, seen: Seen<Version>, kept: Summary, active: [Owner], on.close) {
  // `calls.deciding_on` forgets an old change when a call also decides on something else, as this
  // does on the extra. So the version that was picked is sent, until a press is refused as stale.
  var kept_version = kept.version
  live gained = extra.reasons.filter(reason => not kept.reasons.any(it => it.id == reason.id))

  <form
    on.submit={
      done: Text = "Folded into: {kept.title}"
      // allow(unchecked-edit): no refresh changes `kept_version`.
      await Server.folds.fold(seen, Seen.of(@kept_version)) catch error {
        if error.code == "changed_elsewhere" {
          page = await Server.measures.one(kept.id)
          @kept_version = page.summary.version
        }

        fail error
      }

      toasts.show(done, kind: :success)
      on.close()
    }
  >
    // The picker is hidden. With the focus here and not on a button, a second Enter folds nothing.
    <p tabindex="-1" autofocus>"“{extra.title}” will be withdrawn. This is the measure to keep:"</p>
    <Candidate measure={kept} active={active}/>
    <p class="outcome">
      if @gained.is_empty() {
        "It already has all of the other's problems."
      } else {
        "It will be linked to {@gained.map(reason => Text("“{reason.title}”")).join(" and ")}."
      }
      if kept.shoppers_cannot is some(cannot) {
        " Support will see only its notice: “{notice_sentence(cannot)}”."
      }
    </p>
    if kept.standing is :ready and @gained.any(reason => reason.closed_at is none) {
      <p class="alert warning">"It's marked ready to undo, and this will take that mark off."</p>
    }
    <FormButtons accept="Fold it in" on.cancel={on.close()}/>
  </form>
}
