// Every problem, and the dialog that records another.
import fields
import icons { Icon }
import locale
import extra/data_table { DataTable, FilterOption }
import ../../src/problems { ListedProblem }
import ./badges { ProblemBadge, problem_status }
import ./problem_forms { NewProblemDialog }
import ./shell { Shell }

// The table searches by the row, so that has to have all the words that its cells show.
data Row { problem: ListedProblem, status: Text }
Row is fields.Fields

view ProblemsScreen() at "/problems" in Shell {
  live listed = await Server.problems.list()
  live rows = @listed.map(problem => Row { problem, status: problem_status(problem.is_open) })
  live columns = [
    data_table.column("problem.title", "Problem", cell_class: "wrap"),
    data_table.column("status", "Status", options: [
      FilterOption { value: "Open", label: "Open" },
      FilterOption { value: "Closed", label: "Closed" },
    ]),
    data_table.column("problem.ticket", "Ticket"),
    data_table.column("problem.began", "Began"),
    data_table.column("problem.closed_at", "Closed"),
    data_table.column("problem.in_place", "Measures on the board"),
  ]
  live table = data_table.table(@rows, row => row.problem.id, @columns)
  var is_recording = false

  <title>"Problems"</title>
  <header>
    <hgroup>
      <h1>"Problems"</h1>
      <p>"The reasons for switching things off. Close each one as soon as it's over."</p>
    </hgroup>
    <button class="primary" on.click={@is_recording = true}>
      <Icon name={icons.plus}/>"Record a problem"
    </button>
  </header>
  <DataTable table={@table} label="Problems" empty="No problems have been recorded.">
    view cell(row, field) {
      problem = row.problem
      match field {
        "problem.title" => <a class="row-link" href="/problems/{problem.id}">{problem.title}</a>
        "status" => <ProblemBadge is_open={problem.is_open}/>
        "problem.began" => "{locale.moment_date(problem.began)}"
        "problem.closed_at" => if problem.closed_at is some(at) { {locale.moment_date(at)} }
        else => "{@table.cell_text(row, field)}"
      }
    }
  </DataTable>
  if @is_recording { <NewProblemDialog on.close={@is_recording = false}/> }
}
