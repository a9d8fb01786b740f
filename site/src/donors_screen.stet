// The list of donors.
import icons { Icon }
import extra/data_table { DataTable, Query }
import ../../share/money { dollars }
import ../../src/account
import ../../src/donors
import ./layout { Shell }

view DonorsScreen(
  edit search: Text = "",
  edit filter: Text = "",
  edit sort: Text = "",
  edit page: Int = 1,
  edit page_size: Int = 25,
) at "/donors" in Shell {
  live me = await Server.account.me()
  live query = Query {
    search: @search,
    filter: @filter,
    sort: @sort,
    page: @page,
    page_size: @page_size,
  }

  live found = await Server.donors.list(Query {
    search: @search,
    filter: @filter,
    sort: @sort,
    page: @page,
    page_size: @page_size,
  })

  live columns = [
    data_table.column("name", "Name"),
    data_table.column("email", "Email", sortable: false),
    data_table.column("gift_count", "Gifts", sortable: false, numeric: true),
    data_table.column("given", "Given", numeric: true),
    data_table.column("unlocked", "Matched", sortable: false, numeric: true),
  ]
  live table = data_table.table(
    @found.rows,
    row => row.id,
    @columns,
    @query,
    default_sort: "name",
    server_total: @found.total,
    is_loading: @found.query != @query,
    on.query: (@search, @filter, @sort, @page, @page_size) = value.parts(),
  )

  <title>"Donors"</title>
  <header>
    <hgroup>
      <h1>"Donors"</h1>
      <p>"Each is added with their first gift, or by an import. Sponsors never see this list."</p>
    </hgroup>
    if @me.is_manager {
      <a class="button" href="/donors/import"><Icon name={icons.upload}/>"Import past donors"</a>
    }
  </header>
  <DataTable table={@table} label="Donors" empty="Nobody has given yet.">
    view cell(row, field) {
      match field {
        "name" => <a class="row-link" href="/donors/{row.id}">{row.name}</a>
        "given" => "{dollars(row.given)}"
        "unlocked" => "{dollars(row.unlocked)}"
        else => "{@table.cell_text(row, field)}"
      }
    }
  </DataTable>
}
