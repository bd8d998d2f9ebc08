// The fields for choosing a measure's problems. A form reads them as a `links.Choice`.
import widgets/combobox { MultiSelect, Option }
import ../../share/searching
import ../../src/problems
import ./layout { Field }

// `linked` has the ids of those that the measure already has, which aren't offered.
pub view ProblemPicker(initial: List<Option> = [], linked: List<Text> = []) {
  var chosen = initial
  var typed = ""
  live found = Server.problems.search(searching.shortened(@typed), linked)
  live options = @found.map(matches => matches.map(option_for))

  <fieldset class="picker" name="problem_ids">
    <label for="problem-picker">"Problems that need it"</label>
    <MultiSelect
      id="problem-picker"
      name="problem_ids"
      placeholder="Search by title or ticket"
      chosen={@chosen}
      options={@options}
      on.search={@typed = value}
      on.change={@chosen = value}
    />
    // This stops the form, which would otherwise leave off a problem that was typed but not picked.
    if not @typed.is_blank() {
      <input
        type="hidden"
        name="problem_ids"
        form-problem="Pick one from the list, or clear what you've typed."
      />
    }
  </fieldset>
  <Field label="Or a problem that isn't recorded yet" name="new_problem" autocomplete="off"/>
}

fn option_for(problem: problems.ListedProblem) -> Option {
  ticket = if problem.ticket.is_blank() { "" } else { " · {problem.ticket}" }
  state = if problem.is_open { "" } else { " (closed)" }
  Option { value: problem.id, label: "{problem.title}{ticket}{state}" }
}
