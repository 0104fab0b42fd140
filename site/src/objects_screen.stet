// Every object in the lab, to search, filter and sort.
import icons { Icon }
import extra/data_table { Query }
import ../../src/account
import ../../src/overview
import ./batch_controls { BatchControls }
import ./choosing { ChoiceBar, Tick }
import ./layout { Shell }
import ./object_table { ObjectCell }
import ./out_of_search { rows_to_search }

view ObjectsScreen(
  edit search: Text = "",
  edit filter: Text = "",
  edit sort: Text = "",
  edit page: Int = 1,
  edit page_size: Int = 25,
) at "/objects" in Shell {
  live me = await Server.account.me()
  live objects = await Server.overview.objects()
  live columns = [
    data_table.column("number", "Number"),
    data_table.column("name", "Object", cell_class: "wrap", also_shows: ["wood", "site"]),
    data_table.column("tank", "Tank", filter: true),
    data_table.column("strength", "Strength"),
    data_table.column("days", "Days"),
    data_table.column("weight", "Weight", has_data: false),
    data_table.column("status", "Status", filter: true),
  ]
  live query = Query {
    search: @search,
    filter: @filter,
    sort: @sort,
    page: @page,
    page_size: @page_size,
  }

  live table = data_table.table(
    rows_to_search(@objects, @query),
    row => row.object.id,
    @columns,
    @query,
    on.query: (@search, @filter, @sort, @page, @page_size) = value.parts(),
  )
  live chosen = choosing.ticks(@objects)

  <title>"Objects"</title>
  <header>
    <h1>"Objects"</h1>
    if @me.is_conservator {
      <a class="button" href="/objects/paste">
        <Icon name={icons.clipboard_paste}/>"Register a list"
      </a>
      <a class="button primary" href="/objects/new">
        <Icon name={icons.plus}/>"Register an object"
      </a>
    }
  </header>
  <data_table.Toolbar table={@table}/>
  if @me.is_conservator {
    <ChoiceBar chosen={@chosen} matching={@table.matching_rows().map(row => row.object.id)}>
      <BatchControls chosen={@chosen} offers_put_back={true}/>
    </ChoiceBar>
  }
  <data_table.Table table={@table} label="Objects" empty="No objects have been registered yet.">
    view cell(row, field) {
      if field == "number" and @me.is_conservator { <Tick object={row.object} chosen={@chosen}/> }
      <ObjectCell object={row.object} field={field}/>
    }
  </data_table.Table>
  <data_table.Footer table={@table}/>
}
