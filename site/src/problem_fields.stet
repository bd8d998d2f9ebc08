// The fields for recording a problem or editing one.
import editing { Draft }
import ../../src/problems { ProblemDetails }
import ./layout { Field }

pub view ProblemFields(edit draft: Draft<ProblemDetails>) {
  <Field
    label="What's wrong?"
    value={edit @draft.title}
    placeholder="PayPal is timing out"
    required
    autofocus
  />
  <div class="columns pair">
    <Field label="Ticket, if any" value={edit @draft.ticket} placeholder="INC-2041"/>
    <Field label="Began, if not just now" type="datetime-local" value={edit @draft.began}/>
  </div>
  <div><label>"Details" <textarea value={edit @draft.description} rows="3"></textarea></label></div>
}
