// Showing a measure's owner, and handing it to another.
import calls
import icons { Icon }
import ../../share/phrases { no_owner }
import ../../share/standing { Standing }
import ../../src/owners { ShownOwner }
import ../../src/summaries { Owner, Summary }
import ./forms { FormButtons, FormDialog }

// A measure that has left the board needs nobody, so it goes on showing its last owner.
pub fn is_ownerless(owner: Owner, standing: Standing, active: [Owner]) -> Bool {
  standing.is_on_board() and not active.any(person => person.id == owner.id)
}

pub view OwnerName(measure: Summary, active: [Owner]) {
  if is_ownerless(measure.owner, measure.standing, active) {
    <span class="owner badge danger">{no_owner}</span>
  } else {
    <span class="owner muted">"Owner: {measure.owner.name}"</span>
  }
}

pub view HandOver(measure: Summary, active: [Owner]) {
  var is_asking = false

  if measure.standing.is_on_board() {
    <button class="ghost" on.click={@is_asking = true}>
      <Icon name={icons.user_round}/>"Hand over"
    </button>
  }
  if @is_asking {
    <HandOverDialog measure={measure} active={active} on.close={@is_asking = false}/>
  }
}

view HandOverDialog(measure: Summary, active: [Owner], on.close) {
  live decision = calls.deciding_on(ShownOwner {
    measure: measure.version,
    is_active: active.any(person => person.id == measure.owner.id),
  })

  <FormDialog title="Who should own this?" on.close={on.close()}>
    <form
      on.submit={
        await Server.owners.hand_over(@decision.seen, form)
        on.close()
      }
    >
      <p class="row">
        <strong>{measure.title}</strong><OwnerName measure={measure} active={active}/>
      </p>
      <label>
        "New owner"
        <select name="to_id" required autofocus>
          <option value="">"Choose someone"</option>
          for person in active { <option value={person.id}>{person.name}</option> }
        </select>
        <small>"The owner is mailed about it, and gets no extra powers."</small>
      </label>
      <FormButtons accept="Hand it over" on.cancel={on.close()}/>
    </form>
  </FormDialog>
}
