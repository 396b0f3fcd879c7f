// Everyone's pumpkins. The server sends them a page at a time.
import locale
import extra/data_table { DataTable, Query }
import ../../src/registry
import ./pumpkin_views { PumpkinTitle }
import ./shell { Shell }

view RegistryScreen(
  edit search: Text = "",
  edit sort: Text = "",
  edit page: Int = 1,
  edit page_size: Int = 25,
) at "/pumpkins" in Shell {
  live query = query_of(@search, @sort, @page, @page_size)

  // An awaited query runs before the view is drawn, so it can use the parameters, but not `@query`.
  live found = await Server.registry.list(query_of(@search, @sort, @page, @page_size))

  live columns = [
    data_table.column("name", "Pumpkin", sortable: false),
    data_table.column("grower", "Grower", sortable: false),
    data_table.column("year", "Year"),
    data_table.column("weight", "Pounds"),
  ]
  live table = data_table.table(
    @found.rows,
    pumpkin => pumpkin.id,
    @columns,
    @query,
    default_sort: "-weight",
    server_total: @found.total,
    is_loading: @found.query != @query,
    on.query: (@search, _, @sort, @page, @page_size) = value.parts(),
  )

  <title>"Pumpkins"</title>
  <header>
    <hgroup>
      <h1>"Pumpkins"</h1><p>"Every giant on record, whether or not it has seeds to spare."</p>
    </hgroup>
  </header>
  <DataTable table={@table} label="Pumpkins" empty="Nobody has recorded a pumpkin yet.">
    view cell(pumpkin, field) {
      match field {
        "name" => <PumpkinTitle pumpkin={pumpkin}/>
        "year" => "{pumpkin.year}"
        "weight" => "{locale.number(pumpkin.weight, decimals: 1)}"
        else => "{@table.cell_text(pumpkin, field)}"
      }
    }
  </DataTable>
}

fn query_of(search: Str, sort: Str, page: Int, page_size: Int) -> Query {
  Query { search, sort, page, page_size }
}
