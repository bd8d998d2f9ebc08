// Every measure that has ever been recorded.
import icons { Icon }
import locale
import extra/data_table { DataTable, FilterOption, Query }
import ../../share/areas { Area }
import ../../share/standing { Standing }
import ../../src/measures { ListedMeasure }
import ../../src/owners
import ../../src/summaries { Owner }
import ./badges { StandingBadge }
import ./owner_parts { is_ownerless }
import ./shell { Shell }

view MeasuresScreen(
  edit search: Text = "",
  edit filter: Text = "",
  edit sort: Text = "",
  edit page: Int = 1,
  edit page_size: Int = 25,
) at "/measures" in Shell {
  live all = await Server.measures.list()
  live active = await Server.owners.active()
  live listed = @all.map(measure => as_shown(measure, @active))
  live standings = Standing.all.map(it => FilterOption { value: it.name, label: it.label })
  live parts = Area.all.map(it => FilterOption { value: it.name, label: it.label })
  live columns = [
    data_table.column("title", "Measure", cell_class: "wrap", also_shows: ["shoppers_cannot"]),
    data_table.column("standing", "Status", options: @standings),
    data_table.column("owner.name", "Owner", cell_class: "wrap"),
    data_table.column("area", "Part of checkout", options: @parts),
    data_table.column("taken", "Taken"),
    data_table.column("days", "Days left over"),
  ]
  live query = Query {
    search: @search,
    filter: @filter,
    sort: @sort,
    page: @page,
    page_size: @page_size,
  }

  live table = data_table.table(
    @listed,
    measure => measure.id,
    @columns,
    @query,
    default_sort: "-taken",
    on.query: (@search, @filter, @sort, @page, @page_size) = value.parts(),
  )

  <title>"Measures"</title>
  <header>
    <hgroup>
      <h1>"Measures"</h1>
      <p>"Every workaround that the team has taken, and what became of it."</p>
    </hgroup>
    <a class="button primary" href="/measures/new"><Icon name={icons.plus}/>"Record a measure"</a>
  </header>
  <DataTable table={@table} label="Measures" empty="No measures have been recorded.">
    view cell(measure, field) {
      match field {
        "title" => <div>
          <a class="row-link" href="/measures/{measure.id}">{measure.title}</a>
          if measure.shoppers_cannot is some(sentence) {
            <small class="under">{sentence}</small>
          }
        </div>
        "standing" => <StandingBadge standing={measure.standing}/>
        "taken" => "{locale.moment_date(measure.taken)}"
        else => "{@table.cell_text(measure, field)}"
      }
    }
  </DataTable>
}

// The table searches and sorts by the row, so that has to have all the words that its cells show.
fn as_shown(take measure: ListedMeasure, active: [Owner]) -> ListedMeasure {
  if is_ownerless(measure.owner, measure.standing, active) { measure.owner.name = "No owner" }
  measure.shoppers_cannot = measure.shoppers_cannot.map(effect => "Shoppers can't {effect}")
  measure
}
