// The first screen: every offer, and how it's related to what the grower plans to grow.
import extra/data_table { DataTable, Query }
import ../../share/figures { percent }
import ../../src/plans { Listing }
import ./kinship_views { SharedCount }
import ./plan_views { PlanBed }
import ./pumpkin_views { PumpkinTitle }
import ./shell { Shell }

view SeedsScreen(
  edit search: Text = "",
  edit sort: Text = "",
  edit page: Int = 1,
  edit page_size: Int = 25,
) at "/" in Shell {
  live query = Query { search: @search, sort: @sort, page: @page, page_size: @page_size }
  live plan = await Server.plans.mine()
  live listings = await Server.plans.offers_against()
  live columns = [
    data_table.column("pumpkin.weight", "Seeds from", also_shows: [
      "pumpkin.name", "pumpkin.cross",
    ]),
    data_table.column(
      "most_shared",
      "Ancestors shared with my plan",
      cell_class: "wrap",
      searchable: false,
    ),
    data_table.column("highest_inbreeding", "Highest inbreeding", searchable: false),
    data_table.column("pumpkin.grower", "Grower", cell_class: "wide-only"),
    data_table.column("seeds_left", "Seeds left", searchable: false),
  ].filter(column => column.field != "highest_inbreeding" or not @plan.is_empty())

  // The table numbers its headings if it sorts by two columns. So in the opening order it sorts by
  // one, and ties stay as they're given here, with the heaviest first.
  live sorted_by = data_table.read_sorts(@sort).map(it => it.field)
  live is_opening_order = not @columns.any(column => @sorted_by.has(column.field))
  live rows = if @is_opening_order {
    @listings.sorted_by(it => -it.pumpkin.weight.units)
  } else {
    @listings
  }

  live table = data_table.table(
    @rows,
    listing => listing.pumpkin.id,
    @columns,
    @query,
    default_sort: "-most_shared",
    on.query: (@search, _, @sort, @page, @page_size) = value.parts(),
  )

  <title>"Seeds on offer"</title>
  <header>
    <hgroup>
      <h1>"Seeds on offer"</h1>
      <p>"Spare seeds from giant pumpkins, offered by the people who grew them."</p>
    </hgroup>
    <a class="button" href="/patch">"Offer your own"</a>
  </header>
  <PlanBed plan={@plan}/>
  <DataTable table={@table} label="Offers" class="offers" empty="No seeds are on offer right now.">
    view cell(listing, field) {
      match field {
        "pumpkin.weight" => <PumpkinTitle pumpkin={listing.pumpkin}/>
        "most_shared" => <Relatives listing={listing} has_plan={not @plan.is_empty()}/>
        "highest_inbreeding" => <span class="highest">{percent(listing.highest_inbreeding)}</span>
        else => "{@table.cell_text(listing, field)}"
      }
    }
  </DataTable>
}

view Relatives(listing: Listing, has_plan: Bool) {
  <div class="relatives">
    for relative in listing.relatives {
      <a href="/cross/{relative.id}?offer={listing.pumpkin.id}">
        <SharedCount count={relative.shared_count}/>
        <span>
          " " <strong>{percent(relative.inbreeding)}</strong> " inbreeding with {relative.name}"
        </span>
      </a>
    }
    if listing.relatives.is_empty() {
      <span class="muted">
        if has_plan { "None known" } else { "No plan yet" }
      </span>
    }
  </div>
}
