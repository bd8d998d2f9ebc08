// Every measure that has ever been recorded.
import fields
import icons { Icon }
import locale
import extra/data_table { DataTable, FilterOption, Query }
import ../../share/areas { Area }
import ../../share/phrases { no_owner, notice_sentence }
import ../../share/standing { Standing }
import ../../src/measures { ListedMeasure }
import ../../src/owners
import ../../src/summaries { Owner }
import ./badges { StandingBadge }
import ./owner_parts { is_ownerless }
import ./shell { Shell }

// The table searches and sorts by the row, so that has all the words that its cells show. A
// column's field is also its name in the address, so renaming one would break people's bookmarks.
data Row {
  id: Text,
  title: Text,
  notice: Text?,
  standing: Standing,
  owner: OwnerCell,
  area: Area,
  taken: Moment,
  days: Int?,
}

Row is fields.Fields

data OwnerCell { name: Text }

fn row_for(measure: ListedMeasure, active: [Owner]) -> Row {
  has_no_owner = is_ownerless(measure.owner, measure.standing, active)
  Row {
    id: measure.id,
    title: measure.title,
    notice: measure.shoppers_cannot.map(effect => notice_sentence(effect)),
    standing: measure.standing,
    owner: OwnerCell { name: if has_no_owner { no_owner } else { measure.owner.name } },
    area: measure.area,
    taken: measure.taken,
    days: measure.days,
  }
}

view MeasuresScreen(
  edit search: Text = "",
  edit filter: Text = "",
  edit sort: Text = "",
  edit page: Int = 1,
  edit page_size: Int = 25,
) at "/measures" in Shell {
  live listed = await Server.measures.list()
  live active = await Server.owners.active()
  live rows = @listed.map(measure => row_for(measure, @active))
  live standings = Standing.all.map(it => FilterOption { value: it.name, label: it.label })
  live parts = Area.all.map(it => FilterOption { value: it.name, label: it.label })
  live columns = [
    data_table.column("title", "Measure", cell_class: "wrap", also_shows: ["notice"]),
    data_table.column("standing", "Status", options: @standings),
    data_table.column("owner.name", "Owner", cell_class: "wrap"),
    data_table.column("area", "Part of checkout", options: @parts),
    data_table.column("taken", "Taken"),
    data_table.column("days", "Days left over"),
  ]
  live query = Query {
    search: @search,
    filter: @filter,
    sort: @sort,
    page: @page,
    page_size: @page_size,
  }

  live table = data_table.table(
    @rows,
    row => row.id,
    @columns,
    @query,
    default_sort: "-taken",
    on.query: (@search, @filter, @sort, @page, @page_size) = value.parts(),
  )

  <title>"Measures"</title>
  <header>
    <hgroup>
      <h1>"Measures"</h1>
      <p>"Every workaround that the team has taken, and what became of it."</p>
    </hgroup>
    <a class="button primary" href="/measures/new"><Icon name={icons.plus}/>"Record a measure"</a>
  </header>
  <DataTable table={@table} label="Measures" empty="No measures have been recorded.">
    view cell(row, field) {
      match field {
        "title" => <div>
          <a class="row-link" href="/measures/{row.id}">{row.title}</a>
          if row.notice is some(sentence) {
            <small class="under">{sentence}</small>
          }
        </div>
        "standing" => <StandingBadge standing={row.standing}/>
        "taken" => "{locale.moment_date(row.taken)}"
        else => "{@table.cell_text(row, field)}"
      }
    }
  </DataTable>
}
