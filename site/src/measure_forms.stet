// The screens that record a measure and edit one.
import editing { Draft }
import router
import widgets/combobox { Option }
import ../../share/areas { Area }
import ../../src/measures { MeasureDetails }
import ../../src/problems
import ./forms { FormButtons, TextArea }
import ./layout { Field }
import ./problem_picker { ProblemPicker }
import ./shell { Shell }

view NewMeasure() at "/measures/new" in Shell {
  // This isn't shown, but it's refused for support, who then don't get a form that they can't send.
  live _ = await Server.problems.search("", [])

  <NewMeasureForm problems={[]}/>
}

view NewMeasureForProblem(id: Text) at "/problems/{id}/new-measure" in Shell {
  live problem = await Server.problems.one(id)

  <NewMeasureForm problems={[Option { value: id, label: @problem.details.title }]}/>
}

view NewMeasureForm(problems: List<Option>) {
  // Most measures are noticed, and it's worse for support not to hear of one that is.
  var draft = Draft<MeasureDetails>.blank().preset((edit new) => new.notice.switch(true))

  <title>"Record a measure"</title>
  <hgroup>
    <h1>"Record a measure"</h1>
    <p>"Write it down now, and the board will bring it up when its reasons have ended."</p>
  </hgroup>
  <form
    class="long-form"
    edits={edit @draft}
    key={1}
    on.submit={
      id = await Server.measures.record(form)
      form.reset()
      router.replace("/measures/{id}")
    }
  >
    <MeasureFields draft={edit @draft}><ProblemPicker initial={problems}/></MeasureFields>
    <FormButtons accept="Record it" on.cancel={router.push("/")}/>
  </form>
}

view EditMeasure(id: Text) at "/measures/{id}/edit" in Shell {
  live measure = await Server.measures.one(id)
  var draft = Draft.of(@measure.details)

  <title>"Edit this measure"</title>
  <h1>"Edit this measure"</h1>
  <form
    class="long-form"
    edits={edit @draft}
    key={id}
    on.submit={
      await Server.measures.update(id, form)
      router.return_to("/measures/{id}")
    }
  >
    <MeasureFields draft={edit @draft}/>
    <FormButtons accept="Save" on.cancel={router.return_to("/measures/{id}")}/>
  </form>
}

// `children` goes after the fields that say what was done.
view MeasureFields(edit draft: Draft<MeasureDetails>, children: view()) {
  <Field
    label="What did you change?"
    value={edit @draft.title}
    placeholder="Hid the PayPal button"
    required
    autofocus
  />
  <div class="columns pair">
    <div>
      <label>
        "Part of checkout"
        <select value={edit @draft.area} required>
          <option value="">"Choose one"</option>
          for area in Area.all { <option value={area.name}>{area.label}</option> }
        </select>
      </label>
    </div>
    <Field label="In place since, if not just now" type="datetime-local" value={edit @draft.since}/>
  </div>
  children()
  <TextArea
    label="How to put it back"
    value={edit @draft.undo_steps}
    placeholder="Which flag or setting, and what to check afterward"
  />
  <div class="card stack">
    <label>
      <input type="checkbox" role="switch" checked={edit @draft.notice}/>
      "Shoppers will notice, so tell support"
    </label>
    if @draft.notice.is_on() {
      <Field
        label="Shoppers can't…"
        value={edit @draft.notice.shoppers_cannot}
        placeholder="pay with PayPal"
        required
      />
      <TextArea
        label="What to tell them"
        value={edit @draft.notice.advice}
        placeholder="You can still pay by card, and your cart has been saved."
      />
    }
  </div>
}
