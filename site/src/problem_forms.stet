// The dialogs that record a problem and edit one.
import editing { Draft }
import router
import ../../src/problems { ProblemDetails }
import ./forms { FormButtons, FormDialog, TextArea }
import ./layout { Field }

pub view NewProblemDialog(on.close) {
  var draft = Draft<ProblemDetails>.blank()

  <FormDialog title="Record a problem" on.close={on.close()}>
    <form
      edits={edit @draft}
      key={1}
      on.submit={
        id = await Server.problems.record(form)
        router.push("/problems/{id}")
      }
    >
      <ProblemFields draft={edit @draft}/>
      <FormButtons accept="Record it" on.cancel={on.close()}/>
    </form>
  </FormDialog>
}

pub view EditProblemDialog(id: Text, details: ProblemDetails, on.close) {
  var draft = Draft.of(details)

  <FormDialog title="Edit this problem" on.close={on.close()}>
    <form
      edits={edit @draft}
      key={id}
      on.submit={
        await Server.problems.update(id, form)
        on.close()
      }
    >
      <ProblemFields draft={edit @draft}/>
      <FormButtons accept="Save" on.cancel={on.close()}/>
    </form>
  </FormDialog>
}

view ProblemFields(edit draft: Draft<ProblemDetails>) {
  <Field
    label="What's wrong?"
    value={edit @draft.title}
    placeholder="PayPal is timing out"
    required
    autofocus
  />
  <div class="columns pair">
    <Field label="Ticket, if any" value={edit @draft.ticket} placeholder="INC-2041"/>
    <Field label="Began, if not just now" type="datetime-local" value={edit @draft.began}/>
  </div>
  <TextArea label="Details" value={edit @draft.description}/>
}
