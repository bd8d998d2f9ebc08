// Every problem, and the dialog that records another.
import icons { Icon }
import locale
import extra/data_table { DataTable, FilterOption }
import ../../src/problems
import ./badges { ProblemBadge }
import ./problem_forms { NewProblemDialog }
import ./shell { Shell }

view ProblemsScreen() at "/problems" in Shell {
  live listed = await Server.problems.list()
  live columns = [
    data_table.column("title", "Problem", cell_class: "wrap"),
    data_table.column("is_open", "Status", options: [
      FilterOption { value: "true", label: "Open" },
      FilterOption { value: "false", label: "Closed" },
    ]),
    data_table.column("ticket", "Ticket"),
    data_table.column("began", "Began"),
    data_table.column("closed_at", "Closed"),
    data_table.column("in_place", "Measures on the board"),
  ]
  live table = data_table.table(@listed, problem => problem.id, @columns)
  var is_recording = false

  <title>"Problems"</title>
  <header>
    <hgroup>
      <h1>"Problems"</h1>
      <p>"The reasons for switching things off. Close each one as soon as it's over."</p>
    </hgroup>
    <button class="primary" on.click={@is_recording = true}>
      <Icon name={icons.plus}/>"Record a problem"
    </button>
  </header>
  <DataTable table={@table} label="Problems" empty="No problems have been recorded.">
    view cell(problem, field) {
      match field {
        "title" => <a class="row-link" href="/problems/{problem.id}">{problem.title}</a>
        "is_open" => <ProblemBadge is_open={problem.is_open}/>
        "began" => "{locale.moment_date(problem.began)}"
        "closed_at" => if problem.closed_at is some(at) { {locale.moment_date(at)} }
        else => "{@table.cell_text(problem, field)}"
      }
    }
  </DataTable>
  if @is_recording { <NewProblemDialog on.close={@is_recording = false}/> }
}
