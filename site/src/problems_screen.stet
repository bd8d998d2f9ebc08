// Every problem, and the dialog that records another.
import fields
import icons { Icon }
import locale
import extra/data_table { DataTable, FilterOption }
import ../../src/problems { ListedProblem }
import ./badges { ProblemBadge, problem_status }
import ./problem_forms { NewProblemDialog }
import ./shell { Shell }

// The table searches and sorts by the row, so that has all the words that its cells show.
data Row {
  id: Text,
  title: Text,
  is_open: Bool,
  status: Text,
  ticket: Text,
  began: Moment,
  closed_at: Moment?,
  in_place: Int,
}

Row is fields.Fields

fn row_for(problem: ListedProblem) -> Row {
  Row {
    id: problem.id,
    title: problem.title,
    is_open: problem.is_open,
    status: problem_status(problem.is_open),
    ticket: problem.ticket,
    began: problem.began,
    closed_at: problem.closed_at,
    in_place: problem.in_place,
  }
}

view ProblemsScreen() at "/problems" in Shell {
  live listed = await Server.problems.list()
  live rows = @listed.map(problem => row_for(problem))
  live statuses = [true, false].map(is_open => {
    status = problem_status(is_open)
    FilterOption { value: status, label: status }
  })

  live columns = [
    data_table.column("title", "Problem", cell_class: "wrap"),
    data_table.column("status", "Status", options: @statuses),
    data_table.column("ticket", "Ticket"),
    data_table.column("began", "Began"),
    data_table.column("closed_at", "Closed"),
    data_table.column("in_place", "Measures on the board"),
  ]
  live table = data_table.table(@rows, row => row.id, @columns)
  var is_recording = false

  <title>"Problems"</title>
  <header>
    <hgroup>
      <h1>"Problems"</h1>
      <p>"The reasons for switching things off. Close each one as soon as it's over."</p>
    </hgroup>
    <button class="primary" on.click={@is_recording = true}>
      <Icon name={icons.plus}/>"Record a problem"
    </button>
  </header>
  <DataTable table={@table} label="Problems" empty="No problems have been recorded.">
    view cell(row, field) {
      match field {
        "title" => <a class="row-link" href="/problems/{row.id}">{row.title}</a>
        "status" => <ProblemBadge is_open={row.is_open}/>
        "began" => "{locale.moment_date(row.began)}"
        "closed_at" => if row.closed_at is some(at) { {locale.moment_date(at)} }
        else => "{@table.cell_text(row, field)}"
      }
    }
  </DataTable>
  if @is_recording { <NewProblemDialog on.close={@is_recording = false}/> }
}
